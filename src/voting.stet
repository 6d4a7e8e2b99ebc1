// Supporting a ruling, objecting to it, and changing one's mind.
import calls { Seen }
import server/backend { Tx }
import ../share/statuses { Status }
import ./access { Editor, may_vote }
import ./contradictions
import ./discussion { add_remark }
import ./ruling { Ruling, Stance, VoteRefusal }
import ./state { Remark, RulingId, State }
import ./texts { NewRemark }

// The objections that an editor saw when they chose to support or ratify a ruling. Ratification is
// final, so they're stopped if one has come in that they haven't seen.
// `reasons` counts the reasons that those editors have given, since one may come back with another.
pub data Ballot { id: RulingId, objector_ids: List<Text> = [], reasons: Size = 0 }

pub fn Ballot.new(id: RulingId, saved: Ruling, remarks: [(Text, Remark)]) -> Ballot {
  objections = saved.votes.filter((_, vote) => vote.stance is :object)
  reasons =
    remarks.count(((author_id, remark)) => remark.kind is :objection and objections.has(author_id))
  Ballot { id, objector_ids: objections.keys().sorted(), reasons }
}

fn ballot_on(db: State, user_id: Str, id: RulingId) -> Ballot {
  discussions = access.remarks_on(db, user_id, [id.term_id])
  Ballot(id, access.saved_ruling(db, id), discussions.get(id.key()) else [])
}

// This and `take_back` return the ruling's status afterward, since either can ratify it.
// If the editor has agreed to "Ratify?", `agreed_to` is the ballot that they were then shown.
export mutation support(
  edit db: State,
  edit tx: Tx,
  seen: Seen<Ballot>,
  agreed_to: Ballot?,
) -> Status {
  spec asked = seen.value.id
  claim succeeds
    == (is_open_to(old db, asked, tx.user_id, tx.now)
      and seen.value == ballot_on(old db, tx.user_id, asked)
      and (agreed_to == seen.value
        or not would_ratify(old db, asked, tx.user_id, :support, tx.now)))
  claim if succeeds { is_recorded(db, asked, tx.user_id, :support) }
  claim if succeeds and is_ratified(db, asked) { agreed_to == ballot_on(old db, tx.user_id, asked) }

  (voter, id) = (access.as_editor(db, tx.user_id), seen.value.id)
  current = ballot_on(db, voter.id, id)
  voted = cast(edit db, voter, id, :support, agreed_to, tx.now)

  // This comes last, so that nobody is asked to vote again on a ruling that has closed.
  seen.check_unchanged(current, message: objections_changed)
  voted.status(tx.now)
}

export mutation object(edit db: State, edit tx: Tx, id: RulingId, reason: NewRemark) {
  claim succeeds == is_open_to(old db, id, tx.user_id, tx.now)
  claim if succeeds {
    is_recorded(db, id, tx.user_id, :object) and not is_ratified(db, id)
  }

  voter = access.as_editor(db, tx.user_id)
  _ = cast(edit db, voter, id, :object, none, tx.now)
  add_remark(edit db, voter, id, :objection, reason, tx.now)
}

export mutation take_back(edit db: State, edit tx: Tx, id: RulingId, agreed_to: Ballot?) -> Status {
  claim succeeds
    == (is_open_to(old db, id, tx.user_id, tx.now)
      and (not would_ratify(old db, id, tx.user_id, none, tx.now)
        or agreed_to == ballot_on(old db, tx.user_id, id)))
  claim if succeeds { is_recorded(db, id, tx.user_id, none) }
  claim if succeeds and is_ratified(db, id) { agreed_to == ballot_on(old db, tx.user_id, id) }

  cast(edit db, access.as_editor(db, tx.user_id), id, none, agreed_to, tx.now).status(tx.now)
}

spec fn is_open_to(db: State, id: RulingId, user_id: Str, now: Moment) -> Bool {
  db.rulings.row((id.term_id, id.number)) is some(saved) and may_vote(db, user_id, saved, now)
}

spec fn would_ratify(db: State, id: RulingId, user_id: Str, stance: Stance?, now: Moment) -> Bool {
  db.rulings.row((id.term_id, id.number)) is some(saved)
    and db.roster.row(user_id) is some(shift)
    and saved.with_vote(user_id, shift, stance, now) returns voted
    and voted.ratified_at is not none
}

spec fn is_recorded(db: State, id: RulingId, user_id: Str, stance: Stance?) -> Bool {
  db.rulings.row((id.term_id, id.number)) is some(saved)
    and saved.votes.get(user_id)?.stance == stance
}

spec fn is_ratified(db: State, id: RulingId) -> Bool {
  db.rulings.row((id.term_id, id.number))?.ratified_at is not none
}

// Every vote is saved here, so none can ratify a ruling unless its editor agreed to.
fn cast(
  edit db: State,
  voter: Editor,
  id: RulingId,
  stance: Stance?,
  agreed_to: Ballot?,
  now: Moment,
) -> Ruling {
  claim if succeeds { contradictions.is_allowed_change(old db, db, now) }

  saved = access.saved_ruling(db, id)
  voted = saved.with_vote(voter.id, voter.shift, stance, now) catch refusal {
    fail calls.forbidden(explain(refusal))
  }

  if voted.status(now) is :ratified {
    message = if agreed_to is none { now_deciding } else { objections_changed }
    Seen.of(agreed_to).check_unchanged(ballot_on(db, voter.id, id), message: message)
  }

  db.rulings.put(id.key(), voted)
  voted
}

const objections_changed =
  "The objections have changed since you looked. Read them, and then vote again."

const now_deciding =
  "Yours has become the deciding vote, so it wasn't recorded. Read the others, and vote again."

table explain(refusal: VoteRefusal) -> Str {
  :lapsed     => "Too late: that ruling has lapsed. If it's still right, post it again."
  :ratified   => "That ruling has already been ratified. To change it, propose a replacement."
  :own_ruling => "You can't vote on your own ruling."
  :own_shift  => "That ruling came from your shift, so it's for the other shifts to decide."
}
