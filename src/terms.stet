// One term: what's in force, what follows, and how it came to that.
import server/backend { Now, User }
import ./access
import ./cards { Card, cards_of }
import ./history { forecast }
import ./state { State }
import ./stylebook { Entry }

// One step of a term's forecast. The last has no end.
pub data Outlook { wording: Text?, until: Moment? }

pub data TermDetail { entry: Entry, outlook: List<Outlook>, rulings: List<Card> }

export query detail(user: User, db: State, now: Now, id: Text) -> TermDetail {
  rulings = db.history_of(id)
  TermDetail {
    entry: Entry(id, access.term(db, id), rulings, now),
    outlook: forecast(rulings, now).map(period => Outlook {
      wording: period.position.map(position => Text(rulings[position].posting.wording)),
      until: period.until,
    }),
    rulings: cards_of(db, user.id, id, now),
  }
}
