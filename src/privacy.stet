// Proves that no query tells someone who isn't on a shift anything about the editors' discussion,
// not even that there is one. Nothing calls this code. It covers each query that isn't only for
// chiefs, so add a function for any new one.
import server/backend { Now, User }
import ./account
import ./changes
import ./handover
import ./mentions
import ./posting
import ./state { Remarks, State }
import ./stylebook
import ./terms

pub type Proved = ProofOnly<Bool>

type Outcome<T, E> = replied(T) | refused(E)

fn outcome<T: Owned, E: Owned>(db: State, query: fn(State) -> T fails E) -> Outcome<T, E> {
  :replied(query(db) catch refusal { return :refused(refusal) })
}

// Swapping the whole discussion for any other changes neither the reply nor the refusal.
fn hides<T: Owned, E: Owned>(
  edit db: State,
  take other: Remarks,
  user: User,
  query: fn(State) -> T fails E,
) -> Proved {
  // This doesn't ask access.stet, or a mistake there would change the rule along with the code.
  if db.roster.has(user.id) { return proof_only(true) }

  before = outcome(db, query)
  db.remarks = other
  after = outcome(db, query)
  proof_only(identical(before, after))
}

pub fn hidden_in_me(edit db: State, take other: Remarks, user: User) -> Proved fails nothing {
  claim result

  hides(edit db, other, user, it => account.me(user, it))
}

pub fn hidden_in_entries(edit db: State, take other: Remarks, user: User, now: Now) -> Proved
    fails nothing {
  claim result

  hides(edit db, other, user, it => stylebook.entries(user, it, now))
}

pub fn hidden_in_detail(
  edit db: State,
  take other: Remarks,
  user: User,
  now: Now,
  id: Text,
) -> Proved fails nothing {
  claim result

  hides(edit db, other, user, it => terms.detail(user, it, now, id))
}

pub fn hidden_in_open_rulings(edit db: State, take other: Remarks, user: User, now: Now) -> Proved
    fails nothing {
  claim result

  hides(edit db, other, user, it => handover.open_rulings(user, it, now))
}

pub fn hidden_in_count_awaiting_me(
  edit db: State,
  take other: Remarks,
  user: User,
  now: Now,
) -> Proved fails nothing {
  claim result

  hides(edit db, other, user, it => handover.count_awaiting_me(user, it, now))
}

pub fn hidden_in_day_ahead(edit db: State, take other: Remarks, user: User, now: Now) -> Proved
    fails nothing {
  claim result

  hides(edit db, other, user, it => handover.day_ahead(user, it, now))
}

pub fn hidden_in_recent(edit db: State, take other: Remarks, user: User, now: Now) -> Proved
    fails nothing {
  claim result

  hides(edit db, other, user, it => changes.recent(user, it, now))
}

pub fn hidden_in_later_stints(edit db: State, take other: Remarks, user: User, now: Now) -> Proved
    fails nothing {
  claim result

  hides(edit db, other, user, it => posting.later_stints(user, it, now))
}

pub fn hidden_in_search(
  edit db: State,
  take other: Remarks,
  user: User,
  now: Now,
  typed: Text,
) -> Proved fails nothing {
  claim result

  hides(edit db, other, user, it => mentions.search(user, it, now, typed))
}
