// What has happened lately, for someone who has just come on. It's all worked out from the rulings.
import server/backend { Now, User }
import ../share/limits { recent_days }
import ./access
import ./account { name_of }
import ./history { in_force, wording_at }
import ./ruling { Ruling }
import ./state { State }

pub type Event =
  | posted(author: Text, replaced: Text?)
  | ratified
  | lapsed(returned: Text?)
  // These two change nothing for a reporter, since a newer ruling was in force at the time.
  | ratified_in_reserve
  | lapsed_in_reserve

pub data Change { at: Moment, term_id: Text, term: Text, wording: Text, event: Event }

// The newest comes first.
export query recent(_: User, db: State, now: Now) -> List<Change> {
  since = now - 24h * recent_days
  changes = db.terms_open_after(since).flat_map(term_id => changes_to(db, term_id, since, now))
  changes.filter(change => change.at > since).sorted_by(change => change.at).reversed()
}

fn changes_to(db: State, term_id: Str, since: Moment, now: Moment) -> List<Change> {
  (term, rulings) = (access.term(db, term_id).name, db.history_of(term_id))
  var changes = List<Change>()
  for position, saved in rulings {
    if saved.closes_at() <= since { continue }
    (wording, at) = (saved.posting.wording, saved.posting.posted_at)
    event = Event.posted(name_of(db, saved.posting.author_id), wording_at(rulings[..position], at))
    changes.push(Change { at, term_id, term, wording, event })
    if saved.status(now) is not :provisional {
      changes.push(Change {
        at: saved.closes_at(),
        term_id,
        term,
        wording,
        event: closing(rulings, position),
      })
    }
  }

  changes
}

// How the voting on a ruling ended, going by the rulings that had been posted by then.
fn closing(rulings: [Ruling], position: Size) -> Event {
  at = rulings[position].closes_at()
  newer = rulings[position + 1..]
  earlier = rulings[..position + 1 + newer.partition_point(other => other.posting.posted_at < at)]
  was_in_force = in_force(earlier, at - 1us) == position
  if rulings[position].ratified_at is not none {
    return if was_in_force { :ratified } else { :ratified_in_reserve }
  }

  if was_in_force { :lapsed(wording_at(earlier, at)) } else { :lapsed_in_reserve }
}
