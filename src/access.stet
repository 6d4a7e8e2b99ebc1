// Who may do what. Everyone who is signed in may read terms, rulings and votes, and an export
// that's only for chiefs takes `Staff`. Every other test of who the user is goes here.
import calls
import server/private_rows
import ../share/shifts { Shift }
import ./ruling { Ruling }
import ./state { Remark, RulingId, RulingKey, State, Term }

// Only this module can make one, so code that takes an Editor can't skip the check.
pub check Editor { pub readonly id: Text, pub readonly shift: Shift }

pub fn find_editor(db: State, user_id: Str) -> Editor? {
  Editor { id: user_id, shift: try db.roster.get(user_id) }
}

pub fn as_editor(db: State, user_id: Str) -> Editor {
  find_editor(db, user_id)
    else fail calls.forbidden("Only editors can do that. A desk chief can put you on a shift.")
}

// Whether a ruling is open to someone's vote, for claims.
pub spec fn may_vote(db: State, user_id: Str, saved: Ruling, now: Moment) -> Bool {
  db.roster.row(user_id) is some(shift)
    and saved.posting.is_outsider(user_id, shift)
    and saved.ratified_at is none
    and now < saved.posting.expires_at
}

pub fn term(db: State, id: Str) -> Term {
  db.terms.get(id) else fail calls.not_found("There's no such term.")
}

pub fn saved_ruling(db: State, id: RulingId) -> Ruling {
  db.rulings.get(id.key()) else fail calls.not_found("There's no such ruling.")
}

// Each ruling's remarks in order, with their authors' ids.
pub type Discussions = Map<RulingKey, List<(Text, Remark)>>

// This is the only way to read a remark. Call it once, and not in a loop, so that privacy.stet can
// prove that the rest of a query doesn't depend on the saved discussion.
pub fn remarks_on(db: State, user_id: Str, term_ids: [Text]) -> Discussions {
  claim if db.roster.row(user_id) is none { result.is_empty() }

  var discussions: Discussions = Map()
  if not db.roster.has(user_id) { return discussions }
  for term_id in term_ids {
    for ((_, number, _), stored) in db.remarks.all().under(term_id).to_list() {
      remark = stored.read(private_rows.read_as(stored.owner)) else continue
      discussions.get_or_insert((term_id, number), []).push((stored.owner, remark))
    }
  }

  discussions
}
