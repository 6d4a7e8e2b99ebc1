// Who may do what. Everyone who is signed in may read terms, rulings and votes, and an export
// that's only for chiefs takes `Staff`. Every other test of who the user is goes here.
import calls
import server/private_rows
import ../share/shifts { Shift }
import ./ruling { Ruling }
import ./state { Remark, RemarkKey, RulingId, RulingKey, State, Term }

// Only this module can make one, so code that takes an Editor can't skip the check.
pub check Editor { pub readonly id: Text, pub readonly shift: Shift }

pub fn find_editor(db: State, user_id: Str) -> Editor? {
  Editor { id: user_id, shift: try db.roster.get(user_id) }
}

pub fn as_editor(db: State, user_id: Str) -> Editor {
  find_editor(db, user_id)
    else fail calls.forbidden("Only editors can do that. A desk chief can put you on a shift.")
}

// Whether a ruling is open to someone's vote, for claims.
pub spec fn may_vote(db: State, user_id: Str, saved: Ruling, now: Moment) -> Bool {
  db.roster.row(user_id) is some(shift)
    and saved.posting.is_outsider(user_id, shift)
    and saved.ratified_at is none
    and now < saved.posting.expires_at
}

pub fn term(db: State, id: Str) -> Term {
  db.terms.get(id) else fail calls.not_found("There's no such term.")
}

pub fn saved_ruling(db: State, id: RulingId) -> Ruling {
  db.rulings.get(id.key()) else fail calls.not_found("There's no such ruling.")
}

// Each ruling's remarks in order, with their authors' ids.
pub type Discussions = Map<RulingKey, List<(Text, Remark)>>

// What a saved remark says, for claims.
pub spec fn remark_at(db: State, key: RemarkKey) -> Remark? {
  stored = try db.remarks.row(key)
  stored.read(private_rows.read_as(stored.owner))
}

// `discussions` has this saved remark, under its own ruling.
pub spec fn has_remark(discussions: Discussions, db: State, key: RemarkKey) -> Bool {
  remark = remark_at(db, key) else return true
  discussions.get((key.0, key.1)) is some(remarks) and any (_, it) in remarks { it == remark }
}

// Each ruling has only its own remarks.
pub spec fn are_in_place(discussions: Discussions, db: State) -> Bool {
  every key, remarks in discussions {
    every (_, remark) in remarks {
      any place: Int { remark_at(db, (key.0, key.1, place)) == remark }
    }
  }
}

// This is the only way to read a remark. Call it once, and not in a loop, so that privacy.stet can
// prove that the rest of a query doesn't depend on the saved discussion.
pub fn remarks_on(db: State, user_id: Str, term_ids: [Text]) -> Discussions {
  claim if db.roster.row(user_id) is none { identical(result, Map()) }
  claim are_in_place(result, db)
  claim if db.roster.row(user_id) is not none {
    every key: RemarkKey {
      if term_ids.has(key.0) { has_remark(result, db, key) }
    }
  }

  var discussions: Discussions = Map()
  if not db.roster.has(user_id) { return discussions }
  for done, term_id in term_ids {
    invariant are_in_place(discussions, db)
    invariant every key: RemarkKey {
      if term_ids[..done].has(key.0) { has_remark(discussions, db, key) }
    }

    rows = db.remarks.all().under(term_id).to_list()
    for at, ((_, number, place), stored) in rows {
      invariant are_in_place(discussions, db)
      invariant every key: RemarkKey {
        if term_ids[..done].has(key.0) { has_remark(discussions, db, key) }
      }

      invariant every i in 0..at { has_remark(discussions, db, rows[i].0) }

      remark = stored.read(private_rows.read_as(stored.owner)) else continue
      prove remark_at(db, (term_id, number, place)) == remark
      discussions.get_or_insert((term_id, number), []).push((stored.owner, remark))
    }
  }

  discussions
}
