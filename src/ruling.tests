pub fn hour(number: Int) -> Moment { Moment.epoch() + 1h * number }

// Dana posts this at hour 0, while she and Dev are on the day shift.
pub fn provisional(wording: Str, expires: Int) -> Ruling {
  posting = Posting {
    wording,
    guidance: "",
    author_id: "dana",
    shift: :day,
    crew: ["dana", "dev"],
    posted_at: hour(0),
    expires_at: hour(expires),
  }

  Ruling { posting }
}

pub fn ratified(wording: Str) -> Ruling {
  after_votes(provisional(wording, 1), [:support, :support])
}

// Each vote is by another evening editor, whose id is its position.
fn after_votes(take ruling: Ruling, stances: [Stance]) -> Ruling {
  var voted = ruling
  for i, stance in stances { voted = voted.with_vote("{i}", :evening, stance, hour(0)) }
  voted
}

fn kyiv(stances: [Stance]) -> Ruling { after_votes(provisional("Kyiv", 8), stances) }

test "ratification takes two supporters, and more support than objections" {
  expect kyiv([:support]).status(hour(1)) is :provisional
  expect kyiv([:support, :support]).status(hour(1)) is :ratified
  expect kyiv([:object, :support, :support]).status(hour(1)) is :ratified
  expect kyiv([:object, :object, :support, :support]).status(hour(1)) is :provisional
  expect kyiv([:object, :object, :support, :support, :support]).status(hour(1)) is :ratified
}

test "supporting twice counts once" {
  twice = kyiv([:support]).with_vote("0", each(Shift.evening, :overnight), :support, hour(1))
  expect support_needed(twice.votes) == 1
}

test "dropping an objection breaks a tie" {
  tied = kyiv([:object, :object, :support, :support])
  expect tied.with_vote("0", :evening, none, hour(2)).ratified_at == hour(2)
}

test "a vote counts until the instant of expiry, and not at it" {
  ruling = kyiv([:support])
  expect ruling.with_vote("eve", :evening, :support, hour(8) - 1us).status(hour(99)) is :ratified
  expect ruling.with_vote("eve", :evening, :support, hour(8)) fails VoteRefusal.lapsed
  expect ruling.status(hour(8)) is :lapsed
}

test "nobody votes on their own shift's ruling, even after moving to another" {
  ruling = kyiv([])
  stance = each(Stance.support, :object)
  expect ruling.with_vote("dana", :evening, stance, hour(1)) fails VoteRefusal.own_ruling
  expect ruling.with_vote("dev", :evening, stance, hour(1)) fails VoteRefusal.own_shift
  expect ruling.with_vote("newcomer", :day, stance, hour(1)) fails VoteRefusal.own_shift
}

test "ratification closes the vote" {
  expect ratified("Kyiv").with_vote("omar", :overnight, :object, hour(0)) fails VoteRefusal.ratified
}
