// A ruling as the page shows it, with its votes and its place among the term's other rulings.
import ../share/shifts { Shift }
import ../share/statuses { Status }
import ./access { Discussions, Editor, may_vote }
import ./account { name_of }
import ./history { Period, forecast, in_force, is_forecast, is_undecided, stays_out, wording_at }
import ./reposts { VotedOn, earlier_objections }
import ./ruling { Ruling, Stance, support_needed }
import ./state { Remark, RemarkKind, RulingId, State }
import ./stylebook { Deadline, Lapse, next_lapse }
import ./voting { Ballot }

pub data Byline { name: Text, shift: Shift }

pub data ShownRemark { author: Text, kind: RemarkKind, text: Text, at: Moment }

// Only editors are given the reason.
pub data EarlierObjector { person: Byline, reason: Text? }

pub type Standing =
  | in_force(lapse: Lapse?)
  | returns(at: Moment)  // It comes back then, unless a newer ruling is ratified.
  | covered  // It would lapse before the newer rulings do, but could come back if it's ratified.
  | over  // It has lapsed, or a newer ruling has been ratified, so it can never come back.

// The reader's own vote, on a ruling that's open to them.
pub data MyVote {
  ballot: Ballot,
  stance: Stance?,
  support_ratifies: Bool,
  taking_back_ratifies: Bool,
}

pub data Card {
  id: RulingId,
  wording: Text,
  guidance: Text,
  dont_write: List<Text>,
  author: Byline,
  posted_at: Moment,
  deadline: Deadline,
  ratified_at: Moment?,
  status: Status,
  standing: Standing,
  supporters: List<Byline>,
  objectors: List<Byline>,
  objected_before: List<EarlierObjector>,
  support_needed: Int,
  remarks: List<ShownRemark>,
  is_for_editor: Bool,
  my_vote: MyVote?,
}

// A term's rulings, newest first.
pub fn cards_of(
  db: State,
  user_id: Str,
  term_id: Str,
  discussions: Discussions,
  now: Moment,
) -> List<Card> {
  spec all = db.history_of(term_id)
  claim result.size == all.size
  claim every i, card in result {
    card.id == RulingId { term_id, number: all.size - i }
      and is_true_card(card, db, user_id, all, now)
  }

  rulings = db.history_of(term_id)
  periods = forecast(rulings, now)
  objected_on = earlier_objections(rulings)
  reader = access.find_editor(db, user_id)
  var cards = List<Card>()
  for position, saved in reverse rulings {
    invariant cards.size == rulings.size - position
    invariant every i, card in cards {
      card.id == RulingId { term_id, number: rulings.size - i }
        and is_true_card(card, db, user_id, rulings, now)
    }

    (id, posting) = (RulingId { term_id, number: position + 1 }, saved.posting)
    remarks = discussions.get(id.key()) else []
    cards.push(Card {
      id,
      wording: posting.wording,
      guidance: posting.guidance,
      dont_write: posting.dont_write,
      author: Byline { name: name_of(db, posting.author_id), shift: posting.shift },
      posted_at: posting.posted_at,
      deadline: Deadline(posting.expires_at, now),
      ratified_at: saved.ratified_at,
      status: saved.status(now),
      standing: standing_of(rulings, position, periods, now),
      supporters: voters(db, saved, :support),
      objectors: voters(db, saved, :object),
      objected_before: if saved.status(now) is :provisional {
        earlier_objectors(db, term_id, rulings, objected_on[position], discussions)
      } else {
        []
      },
      support_needed: support_needed(saved.votes),
      remarks: discussion_of(db, remarks),
      is_for_editor: reader is not none,
      my_vote: my_vote(reader, id, saved, remarks, now),
    })
  }

  cards
}

// The card says what's true of the ruling that it names, and offers a vote just if one is allowed.
pub spec fn is_true_card(
  card: Card,
  db: State,
  user_id: Str,
  rulings: [Ruling],
  now: Moment,
) -> Bool {
  saved = rulings.get(card.id.number - 1) else return false
  card.wording == saved.posting.wording
    and card.dont_write == saved.posting.dont_write
    and card.deadline.at == saved.posting.expires_at
    and card.status == saved.status(now)
    and card.support_needed == support_needed(saved.votes)
    and is_true_standing(card.standing, rulings, card.id.number - 1, now)
    and (card.my_vote is not none) == may_vote(db, user_id, saved, now)
    and if card.my_vote is some(vote) {
      vote.ballot.id == card.id and vote.stance == saved.votes.get(user_id)?.stance
    }
}

spec fn is_true_standing(
  standing: Standing,
  rulings: [Ruling],
  position: Size,
  now: Moment,
) -> Bool {
  saved = rulings.get(position) else return false
  match standing {
    :in_force(none) => in_force(rulings, now) == position and saved.ratified_at is not none
    :in_force(some(due)) => in_force(rulings, now) == position
      and saved.ratified_at is none
      and due.deadline.at == saved.posting.expires_at
      and due.returning == wording_at(rulings, due.deadline.at)
    :returns(at) =>
      now < at and in_force(rulings, at) == position and stays_out(rulings, position, now, at)
    :covered => stays_out(rulings, position, now, none) and is_undecided(rulings, position, now)
    :over => stays_out(rulings, position, now, none) and not is_undecided(rulings, position, now)
  }
}

fn standing_of(rulings: [Ruling], position: Size, periods: [Period], now: Moment) -> Standing {
  proved require position < rulings.size and is_forecast(periods, rulings, now)
  claim is_true_standing(result, rulings, position, now)

  if periods.find_where(period => period.position == position) is some(turn) {
    proof history.waits_its_turn(rulings, position, periods, now, turn)
    from = periods[turn].from
    return if from == now { :in_force(next_lapse(rulings, now)) } else { :returns(from) }
  }

  proof history.waits_its_turn(rulings, position, periods, now, periods.size)
  is_replaced = rulings[position + 1..].any(newer => newer.status(now) is :ratified)
  if is_replaced or rulings[position].status(now) is :lapsed { :over } else { :covered }
}

fn my_vote(
  reader: Editor?,
  id: RulingId,
  saved: Ruling,
  remarks: [(Text, Remark)],
  now: Moment,
) -> MyVote? {
  voter = try reader
  supported = saved.with_vote(voter.id, voter.shift, :support, now) catch _ { return none }
  taken_back = saved.with_vote(voter.id, voter.shift, none, now) catch _ { return none }
  MyVote {
    ballot: Ballot(id, saved, remarks),
    stance: saved.votes.get(voter.id)?.stance,
    support_ratifies: supported.status(now) is :ratified,
    taking_back_ratifies: taken_back.status(now) is :ratified,
  }
}

fn voters(db: State, saved: Ruling, stance: Stance) -> List<Byline> {
  var found = List<Byline>()
  for editor_id, vote in saved.votes {
    if vote.stance == stance {
      found.push(Byline { name: name_of(db, editor_id), shift: vote.shift })
    }
  }

  found
}

fn earlier_objectors(
  db: State,
  term_id: Str,
  rulings: [Ruling],
  objected_on: VotedOn,
  discussions: Discussions,
) -> List<EarlierObjector> {
  objected_on.map((editor_id, position) => {
    remarks = discussions.get((term_id, position + 1)) else []
    latest = remarks.last_where(
      ((author_id, remark)) => author_id == editor_id and remark.kind is :objection
    )
    EarlierObjector {
      person: Byline {
        name: name_of(db, editor_id),
        shift: rulings[position].votes[editor_id].shift,
      },
      reason: latest?.1.text,
    }
  })
}

fn discussion_of(db: State, remarks: [(Text, Remark)]) -> List<ShownRemark> {
  remarks.map(((author_id, remark)) => ShownRemark {
    author: name_of(db, author_id),
    kind: remark.kind,
    text: remark.text,
    at: remark.at,
  })
}
