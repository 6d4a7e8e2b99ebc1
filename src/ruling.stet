// One ruling, and how it comes to be ratified.
import ../share/limits { quorum }
import ../share/shifts { Shift }
import ../share/statuses { Status }
import ./texts { Guidance, Wording }

// The part of a ruling that never changes. `crew` has the ids of everyone who was on the author's
// shift at the time, so that a later change to the roster can't let that shift ratify its own work.
pub data Posting {
  wording: Wording,
  guidance: Guidance,
  dont_write: List<Wording> = [],
  author_id: Text,
  shift: Shift,
  crew: List<Text>,
  posted_at: Moment,
  expires_at: Moment,
}

pub fn Posting.is_outsider(self, editor_id: Str, shift: Shift) -> Bool {
  claim result
    == not (shift == @shift or editor_id == @author_id or any id in @crew { id == editor_id })

  shift != @shift and editor_id != @author_id and not @crew.has(editor_id)
}

pub type Stance = support | object

// `shift` is the one that the editor was on when they voted.
pub data Vote { stance: Stance, shift: Shift }

// By editor id, so that nobody has two.
pub type Votes = Map<Text, Vote>

pub data Ruling { posting: Posting, votes: Votes = Map(), ratified_at: Moment? = none }
  where votes.all((editor_id, vote) => posting.is_outsider(editor_id, vote.shift))
    and (ratified_at is not none) == (support_needed(votes) == 0)
    and not (ratified_at is some(at) and at >= posting.expires_at)

fn tally(votes: Votes, stance: Stance) -> Size {
  votes.values().count(vote => vote.stance == stance)
}

// How many more supporters it would take to ratify a ruling.
pub fn support_needed(votes: Votes) -> Int {
  spec support = votes.values().count(vote => vote.stance == :support)
  spec objections = votes.values().count(vote => vote.stance == :object)
  claim result >= 0 and is_enough(support + result, objections)
  claim result == 0 or not is_enough(support + result - 1, objections)

  max(0, max(quorum, tally(votes, :object) + 1) - tally(votes, :support))
}

spec fn is_enough(support: Int, objections: Int) -> Bool { support >= 2 and support > objections }

pub fn Ruling.status(self, now: Moment) -> Status {
  if @ratified_at is not none { return :ratified }
  if now < @posting.expires_at { :provisional } else { :lapsed }
}

// When the voting ended, or is due to.
pub fn Ruling.closes_at(self) -> Moment { @ratified_at else @posting.expires_at }

pub type VoteRefusal = lapsed | ratified | own_ruling | own_shift

// Returns why this editor may not vote now, or none if they may.
fn Ruling.vote_refusal(self, editor_id: Str, shift: Shift, now: Moment) -> VoteRefusal? {
  match @status(now) {
    :lapsed => :lapsed
    :ratified => :ratified
    :provisional if editor_id == @posting.author_id => :own_ruling
    :provisional if not @posting.is_outsider(editor_id, shift) => :own_shift
    :provisional => none
  }
}

// Casts or changes an editor's vote, or takes it back if `stance` is none. Any of those can be what
// ratifies the ruling.
pub fn Ruling.with_vote(
  self,
  editor_id: Str,
  shift: Shift,
  stance: Stance?,
  now: Moment,
) -> Ruling {
  claim succeeds
    == (@ratified_at is none
      and now < @posting.expires_at
      and @posting.is_outsider(editor_id, shift))
  claim if succeeds {
    result.posting == @posting and result.votes.get(editor_id)?.stance == stance
  }

  claim if succeeds {
    (result.ratified_at is not none)
      == is_enough(tally(result.votes, :support), tally(result.votes, :object))
  }

  if @vote_refusal(editor_id, shift, now) is some(refusal) { fail refusal }

  var votes = copy @votes
  match stance {
    some(chosen) => votes[editor_id] = Vote { stance: chosen, shift }
    none => _ = votes.swap_remove(editor_id)
  }

  ratified_at = if support_needed(votes) == 0 { some(now) } else { none }
  Ruling { posting: @posting, votes, ratified_at }
}

// However the votes came in, no editor and no shift settles a wording alone.
pub proof fn ratification_takes_outsiders(ruling: Ruling) {
  require ruling.ratified_at is not none
  claim ruling.votes.values().count(vote => vote.stance == :support) >= 2
  claim every id, vote in ruling.votes {
    id != ruling.posting.author_id and vote.shift != ruling.posting.shift
  }
}
