// Finds rulings by what was written about them, as when a source turns out to be wrong.
import extra/text_order
import server/backend { Now, User }
import ../share/statuses { Status }
import ./access { Discussions }
import ./phrases { Phrase, read_phrase }
import ./state { RemarkKey, RulingId, State }

const max_lines = 50

pub data Line { key id: RulingId, term: Text, wording: Text, status: Status }

// `more` counts the rulings that come after these lines.
pub data Mentions { lines: List<Line> = [], more: Size = 0 }

// Someone who isn't on a shift is given no remarks, so they search the guidance alone.
export query search(user: User, db: State, now: Now, typed: Text) -> Mentions {
  claim if db.is_valid() { succeeds }

  // A ruling is listed only if one of its own texts has what was typed, and never twice.
  claim if succeeds {
    result.lines.all_distinct(line => line.id) and every line in result.lines {
      is_true_line(line, db, now)
        and read_phrase(typed) is some(it)
        and mentions(db, user.id, line.id, it)
    }
  }

  // None is passed over. One that's left out comes after 50 lines, and there are said to be more.
  claim if succeeds and db.is_valid() and read_phrase(typed) is some(it) {
    every id: RulingId {
      if mentions(db, user.id, id, it) {
        is_listed(result.lines, id) or (result.lines.size == 50 and result.more > 0)
      }
    }
  }

  claim if succeeds {
    result.lines.size <= 50 and (result.more == 0 or result.lines.size == 50)
  }

  phrase = read_phrase(typed) else return Mentions {}
  discussions = access.remarks_on(db, user.id, db.term_ids())
  found = in_order(lines_for(db, user.id, discussions, phrase, now))
  prove every id: RulingId {
    if db.is_valid() and mentions(db, user.id, id, phrase) { is_listed(found, id) }
  }

  shown = min(found.size, max_lines)
  Mentions { lines: found[..shown], more: found.size - shown }
}

// The phrase is in the ruling's guidance or, for someone on a shift, in a remark on that ruling.
spec fn mentions(db: State, user_id: Str, id: RulingId, phrase: Phrase) -> Bool {
  saved = db.rulings.row((id.term_id, id.number)) else return false
  phrase.is_in(saved.posting.guidance)
    or (db.roster.row(user_id) is not none and any place: Int {
      access.remark_at(db, (id.term_id, id.number, place)) is some(it) and phrase.is_in(it.text)
    })
}

spec fn is_true_line(line: Line, db: State, now: Moment) -> Bool {
  db.rulings.row((line.id.term_id, line.id.number)) is some(saved)
    and line.term == db.terms.row(line.id.term_id)?.name
    and line.wording == saved.posting.wording
    and line.status == saved.status(now)
}

spec fn is_listed(lines: [Line], id: RulingId) -> Bool {
  any line in lines { line.id == id }
}

fn lines_for(
  db: State,
  user_id: Str,
  discussions: Discussions,
  phrase: Phrase,
  now: Moment,
) -> List<Line> {
  proved require are_readable(discussions, db, user_id)
  claim if db.is_valid() { succeeds }
  claim if succeeds { result.all_distinct(line => line.id) }
  claim if succeeds {
    every line in result {
      is_true_line(line, db, now) and mentions(db, user_id, line.id, phrase)
    }
  }

  claim if succeeds and db.is_valid() {
    every id: RulingId {
      if mentions(db, user_id, id, phrase) { is_listed(result, id) }
    }
  }

  rows = db.rulings.all().to_list()
  var lines = List<Line>()
  for done, ((term_id, number), saved) in rows {
    invariant lines.all_distinct(line => line.id)
    invariant every line in lines {
      is_true_line(line, db, now)
        and mentions(db, user_id, line.id, phrase)
        and any i in 0..done { rows[i].0 == line.id.key() }
    }

    invariant every i in 0..done {
      id = RulingId { term_id: rows[i].0.0, number: rows[i].0.1 }
      if db.is_valid() and mentions(db, user_id, id, phrase) { is_listed(lines, id) }
    }

    id = RulingId { term_id, number }
    is_found = phrase.is_in(saved.posting.guidance)
      or (discussions.get(id.key()) is some(remarks)
        and remarks.any(((_, it)) => phrase.is_in(it.text)))
    prove if is_found { mentions(db, user_id, id, phrase) }
    prove if db.is_valid() and mentions(db, user_id, id, phrase) { is_found }
    if not is_found { continue }
    term = access.term(db, term_id).name
    lines.push(Line { id, term, wording: saved.posting.wording, status: saved.status(now) })
  }

  lines
}

// These are all the remarks that the user may read, each under its own ruling.
spec fn are_readable(discussions: Discussions, db: State, user_id: Str) -> Bool {
  access.are_in_place(discussions, db)
    and if db.roster.row(user_id) is none {
      discussions.is_empty()
    } else {
      every key: RemarkKey {
        if db.terms.row(key.0) is not none { access.has_remark(discussions, db, key) }
      }
    }
}

// By term name, as in the table, and then newest first. Two names may sort alike, as "Cafe" and
// "Café" do, so the term's id keeps each one's rulings together.
fn in_order(lines: [Line]) -> List<Line> {
  claim is_permutation(result, lines)

  var keyed = lines.map(line => (text_order.sort_key(line.term), line))
  keyed.sort_by(((name, line)) => (name[..], line.id.term_id[..], -line.id.number))
  keyed.map(((_, line)) => line)
}
