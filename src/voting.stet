// Supporting a ruling, objecting to it, and changing one's mind.
import calls { Seen }
import server/backend { Tx }
import ../share/statuses { Status }
import ./access { Editor, may_vote }
import ./discussion { add_remark }
import ./ruling { Ruling, Stance, VoteRefusal }
import ./state { Remark, RulingId, State }
import ./texts { NewRemark }

// What an editor knew when they chose to support a ruling. Ratification is final, so they're
// stopped if an objection has come in that they haven't seen. More support doesn't stop them.
// `reasons` counts the reasons that those editors have given, since one may come back with another.
pub data Ballot { id: RulingId, objector_ids: List<Text> = [], reasons: Size = 0 }

pub fn Ballot.new(id: RulingId, saved: Ruling, remarks: [(Text, Remark)]) -> Ballot {
  objections = saved.votes.filter((_, vote) => vote.stance is :object)
  reasons =
    remarks.count(((author_id, remark)) => remark.kind is :objection and objections.has(author_id))
  Ballot { id, objector_ids: objections.keys().sorted(), reasons }
}

fn ballot_on(db: State, user_id: Str, id: RulingId) -> Ballot {
  discussions = access.remarks_on(db, user_id, [id.term_id])
  Ballot(id, access.saved_ruling(db, id), discussions.get(id.key()) else [])
}

// This and `take_back` return the ruling's status afterward, since either can ratify it.
export mutation support(edit db: State, edit tx: Tx, seen: Seen<Ballot>) -> Status {
  spec asked = seen.value.id
  claim succeeds
    == (is_open_to(old db, asked, tx.user_id, tx.now)
      and seen.value == ballot_on(old db, tx.user_id, asked))
  claim if succeeds { is_recorded(db, asked, tx.user_id, :support) }

  (voter, id) = (access.as_editor(db, tx.user_id), seen.value.id)
  current = ballot_on(db, voter.id, id)
  voted = cast(edit db, voter, id, :support, tx.now)

  // This comes last, so that nobody is asked to vote again on a ruling that has closed.
  seen.check_unchanged(
    current,
    message: "The objections have changed since you looked. Read them, and then vote again.",
  )

  voted.status(tx.now)
}

export mutation object(edit db: State, edit tx: Tx, id: RulingId, reason: NewRemark) {
  claim succeeds == is_open_to(old db, id, tx.user_id, tx.now)
  claim if succeeds { is_recorded(db, id, tx.user_id, :object) }

  voter = access.as_editor(db, tx.user_id)
  _ = cast(edit db, voter, id, :object, tx.now)
  add_remark(edit db, voter, id, :objection, reason, tx.now)
}

export mutation take_back(edit db: State, edit tx: Tx, id: RulingId) -> Status {
  claim succeeds == is_open_to(old db, id, tx.user_id, tx.now)
  claim if succeeds { is_recorded(db, id, tx.user_id, none) }

  cast(edit db, access.as_editor(db, tx.user_id), id, none, tx.now).status(tx.now)
}

spec fn is_open_to(db: State, id: RulingId, user_id: Str, now: Moment) -> Bool {
  db.rulings.row((id.term_id, id.number)) is some(saved) and may_vote(db, user_id, saved, now)
}

spec fn is_recorded(db: State, id: RulingId, user_id: Str, stance: Stance?) -> Bool {
  db.rulings.row((id.term_id, id.number)) is some(saved)
    and saved.votes.get(user_id)?.stance == stance
}

fn cast(edit db: State, voter: Editor, id: RulingId, stance: Stance?, now: Moment) -> Ruling {
  saved = access.saved_ruling(db, id)
  voted = saved.with_vote(voter.id, voter.shift, stance, now) catch refusal {
    fail calls.forbidden(explain(refusal))
  }

  db.rulings.put(id.key(), voted)
  voted
}

table explain(refusal: VoteRefusal) -> Str {
  :lapsed     => "Too late: that ruling has lapsed. If it's still right, post it again."
  :ratified   => "That ruling has already been ratified. To change it, propose a replacement."
  :own_ruling => "You can't vote on your own ruling."
  :own_shift  => "That ruling came from your shift, so it's for the other shifts to decide."
}
