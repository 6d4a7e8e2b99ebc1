// Finds rulings by what was written about them, as when a source turns out to be wrong.
import extra/text_order
import server/backend { Now, User }
import ../share/statuses { Status }
import ./access { Discussions }
import ./phrases { Phrase, read_phrase }
import ./state { RulingId, State }

const max_lines = 50

pub data Line { key id: RulingId, term: Text, wording: Text, status: Status }

// `more` counts the rulings that come after these lines.
pub data Mentions { lines: List<Line> = [], more: Size = 0 }

// Someone who isn't on a shift is given no remarks, so they search the guidance alone.
export query search(user: User, db: State, now: Now, typed: Text) -> Mentions {
  phrase = read_phrase(typed) else return Mentions {}
  discussions = access.remarks_on(db, user.id, db.terms.all().keys())
  found = in_order(lines_for(db, discussions, phrase, now))
  shown = min(found.size, max_lines)
  Mentions { lines: found[..shown], more: found.size - shown }
}

fn lines_for(db: State, discussions: Discussions, phrase: Phrase, now: Moment) -> List<Line> {
  var lines = List<Line>()
  for ((term_id, number), saved) in db.rulings.all().to_list() {
    remarks = discussions.get((term_id, number)) else []
    if phrase.is_in(saved.posting.guidance) or remarks.any(((_, it)) => phrase.is_in(it.text)) {
      lines.push(Line {
        id: RulingId { term_id, number },
        term: access.term(db, term_id).name,
        wording: saved.posting.wording,
        status: saved.status(now),
      })
    }
  }

  lines
}

// By term name, as in the table, and then newest first. Two names may sort alike, as "Cafe" and
// "Café" do, so the term's id keeps each one's rulings together.
fn in_order(lines: [Line]) -> List<Line> {
  var keyed = lines.map(line => (text_order.sort_key(line.term), line))
  keyed.sort_by(((name, line)) => (name[..], line.id.term_id[..], -line.id.number))
  keyed.map(((_, line)) => line)
}
