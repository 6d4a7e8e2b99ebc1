// One term: what's in force, what follows, and how it came to that.
import server/backend { Now, User }
import ./access
import ./cards { Card, cards_of }
import ./history { forecast }
import ./ruling { Ruling, Status }
import ./state { State }
import ./stylebook { Entry }

// One step of a term's forecast. The last has no end.
pub data Outlook { wording: Text?, status: Status, until: Moment? }

pub fn outlook_of(rulings: [Ruling], now: Moment) -> List<Outlook> {
  forecast(rulings, now).map(period => {
    current = period.position.map(position => rulings[position])
    Outlook {
      wording: current?.posting.wording,
      status: current?.status(now) else :lapsed,
      until: period.until,
    }
  })
}

pub data TermDetail { entry: Entry, outlook: List<Outlook>, rulings: List<Card> }

export query detail(user: User, db: State, now: Now, id: Text) -> TermDetail {
  rulings = db.history_of(id)
  TermDetail {
    entry: Entry(id, access.term(db, id), rulings, now),
    outlook: outlook_of(rulings, now),
    rulings: cards_of(db, user.id, id, now),
  }
}
