// What a shift finds when it comes on: the rulings that will lapse unless someone acts.
import server/backend { Now, User }
import ../share/outlook { Outlook }
import ./access
import ./cards { Card, cards_of }
import ./schedule { Stint }
import ./state { State }
import ./terms { outlook_of }

pub data OpenRuling { term: Text, card: Card, awaits_me: Bool }

// The soonest to lapse comes first. One that can never be in force again isn't worth a vote, so
// it's left out.
export query open_rulings(user: User, db: State, now: Now) -> List<OpenRuling> {
  var found = List<OpenRuling>()
  for term_id in db.terms_open_after(now) {
    term = access.term(db, term_id).name
    for card in cards_of(db, user.id, term_id, now) {
      if card.status is not :provisional or card.standing is :over { continue }
      awaits_me = card.my_vote is some(vote) and vote.stance is none
      found.push(OpenRuling { term, card, awaits_me })
    }
  }

  found.sorted_by(open => open.card.deadline.at)
}

export query count_awaiting_me(user: User, db: State, now: Now) -> Int {
  open_rulings(user, db, now).count(open => open.awaits_me)
}

pub data Track { key term_id: Text, term: Text, outlook: List<Outlook> }
pub data DayAhead { from: Moment, stints: List<Stint>, tracks: List<Track> }

// There's a track for each term whose wording is due to change, and the soonest comes first.
export query day_ahead(_: User, db: State, now: Now) -> DayAhead {
  var tracks = db.terms_open_after(now).map(term_id => Track {
    term_id,
    term: access.term(db, term_id).name,
    outlook: outlook_of(db.history_of(term_id), now),
  })

  tracks.retain(track => track.outlook.size > 1)
  tracks.sort_by(track => track.outlook[0].until else now)
  DayAhead { from: now.round_down(1m), stints: db.schedule.stints(now), tracks }
}
