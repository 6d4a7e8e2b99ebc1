// What a shift finds when it comes on: the rulings that will lapse unless someone acts.
part proofs/handover

import server/backend { Now, User }
import ../share/outlook { Outlook }
import ./access { Discussions, may_vote }
import ./cards { Card, cards_of, is_true_card }
import ./history { is_undecided }
import ./ruling { Ruling }
import ./schedule { Stint }
import ./state { RulingId, State }
import ./terms { outlook_of }

pub data OpenRuling { term: Text, card: Card, awaits_me: Bool }

// The soonest to lapse comes first. One that can never be in force again isn't worth a vote, so
// it's left out.
export query open_rulings(user: User, db: State, now: Now) -> List<OpenRuling> {
  // No ruling lapses unseen, and none is listed that's already settled.
  claim if db.is_valid() {
    succeeds and every id: RulingId { is_listed(result, id) == needs_deciding(db, id, now) }
  }

  claim if succeeds and db.is_valid() {
    every open in result { is_true_item(open, db, user.id, now) }
  }

  claim if succeeds {
    every i in 1..result.size { result[i - 1].card.deadline.at <= result[i].card.deadline.at }
  }

  term_ids = db.terms_open_after(now)
  queue_of(db, user.id, term_ids, access.remarks_on(db, user.id, term_ids), now)
}

fn queue_of(
  db: State,
  user_id: Str,
  term_ids: [Text],
  discussions: Discussions,
  now: Moment,
) -> List<OpenRuling> {
  var found = List<OpenRuling>()
  for done, term_id in term_ids {
    invariant if db.is_valid() {
      every id: RulingId {
        is_listed(found, id) == (term_ids[..done].has(id.term_id) and needs_deciding(db, id, now))
      }
    }

    found.append(open_rulings_of(db, user_id, term_id, discussions, now))
  }

  found.sort_by(open => open.card.deadline.at)
  found
}

fn open_rulings_of(
  db: State,
  user_id: Str,
  term_id: Str,
  discussions: Discussions,
  now: Moment,
) -> List<OpenRuling> {
  claim succeeds == (db.terms.row(term_id) is not none)
  claim if succeeds and db.is_valid() {
    every id: RulingId {
      if id.term_id == term_id and needs_deciding(db, id, now) { is_listed(result, id) }
    }
  }

  claim if succeeds and db.is_valid() {
    every open in result {
      open.card.id.term_id == term_id
        and needs_deciding(db, open.card.id, now)
        and is_true_item(open, db, user_id, now)
    }
  }

  term = access.term(db, term_id).name
  term_cards = cards_of(db, user_id, term_id, discussions, now)
  proof open_cards_need_deciding(term_cards, db, user_id, term_id, db.history_of(term_id), now)
  term_cards.into_filtered(is_open).map(card => OpenRuling {
    term,
    card,
    awaits_me: card.my_vote is some(vote) and vote.stance is none,
  })
}

fn is_open(card: Card) -> Bool { card.status is :provisional and card.standing is not :over }

// The ruling hasn't expired, and neither it nor a newer one on its term has been ratified.
spec fn needs_deciding(db: State, id: RulingId, now: Moment) -> Bool {
  db.rulings.row((id.term_id, id.number)) is some(saved)
    and now < saved.posting.expires_at
    and every number: Int {
      if number >= id.number { db.rulings.row((id.term_id, number))?.ratified_at is none }
    }
}

spec fn is_listed(listed: [OpenRuling], id: RulingId) -> Bool {
  any open in listed { open.card.id == id }
}

// A ruling awaits just the editors who may vote on it and haven't.
spec fn is_true_item(open: OpenRuling, db: State, user_id: Str, now: Moment) -> Bool {
  id = open.card.id
  saved = db.rulings.row((id.term_id, id.number)) else return false
  open.awaits_me == (may_vote(db, user_id, saved, now) and not saved.votes.has(user_id))
    and open.term == db.terms.row(id.term_id)?.name
    and is_true_card(open.card, db, user_id, db.history_of(id.term_id), now)
}

export query count_awaiting_me(user: User, db: State, now: Now) -> Int {
  open_rulings(user, db, now).count(open => open.awaits_me)
}

pub data Track { key term_id: Text, term: Text, outlook: List<Outlook> }
pub data DayAhead { from: Moment, stints: List<Stint>, tracks: List<Track> }

// There's a track for each term whose wording is due to change, and the soonest comes first.
export query day_ahead(_: User, db: State, now: Now) -> DayAhead {
  claim if db.is_valid() { succeeds }
  claim if succeeds {
    result.from <= now and every track in result.tracks {
      track.term == db.terms.row(track.term_id)?.name
        and track.outlook == outlook_of(db.history_of(track.term_id), now)
    }
  }

  // No change comes without warning: a term has a track if any of its rulings needs deciding.
  claim if succeeds and db.is_valid() {
    every id: RulingId {
      if needs_deciding(db, id, now) {
        any track in result.tracks { track.term_id == id.term_id }
      }
    }
  }

  term_ids = db.terms_open_after(now)
  var tracks = term_ids.map(term_id => track_of(db, term_id, now))
  prove every id: RulingId {
    if db.is_valid() and needs_deciding(db, id, now) {
      term_ids.find(id.term_id) is some(i)
        and tracks[i].term_id == id.term_id
        and tracks[i].outlook.size > 1
    }
  }

  tracks.retain(track => track.outlook.size > 1)
  tracks.sort_by(track => track.outlook[0].until else now)
  DayAhead { from: now.round_down(1m), stints: db.schedule.stints(now), tracks }
}

fn track_of(db: State, term_id: Str, now: Moment) -> Track {
  claim if succeeds and db.is_valid() {
    every id: RulingId {
      if id.term_id == term_id and needs_deciding(db, id, now) { result.outlook.size > 1 }
    }
  }

  rulings = db.history_of(term_id)
  proof agrees_with_history(db, term_id, rulings, now)
  Track { term_id, term: access.term(db, term_id).name, outlook: outlook_of(rulings, now) }
}
