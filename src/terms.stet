// One term: what's in force, what follows, and how it came to that.
import calls { Edit }
import server/backend { Now, Staff, User }
import ../share/kinds { Kind }
import ./access
import ./cards { Card, cards_of }
import ./history { forecast }
import ./ruling { Ruling, Status }
import ./state { State, Term }
import ./stylebook { Entry }
import ./texts { TermName, tidy }

// One step of a term's forecast. The last has no end.
pub data Outlook { wording: Text?, status: Status, until: Moment? }

pub fn outlook_of(rulings: [Ruling], now: Moment) -> List<Outlook> {
  forecast(rulings, now).map(period => {
    current = period.position.map(position => rulings[position])
    Outlook {
      wording: current?.posting.wording,
      status: current?.status(now) else :lapsed,
      until: period.until,
    }
  })
}

pub data TermDetail { entry: Entry, outlook: List<Outlook>, rulings: List<Card> }

export query detail(user: User, db: State, now: Now, id: Text) -> TermDetail {
  rulings = db.history_of(id)
  TermDetail {
    entry: Entry(id, access.term(db, id), rulings, now),
    outlook: outlook_of(rulings, now),
    rulings: cards_of(db, user.id, id, now),
  }
}

pub data Heading { name: TermName, kind: Kind }

// This is only for chiefs, since a new name changes what the term's ratified wordings are about.
export mutation correct(_: Staff, edit db: State, id: Text, change: Edit<Heading>) -> Heading {
  saved = access.term(db, id)
  typed = change.over(Heading { name: saved.name, kind: saved.kind })
  if db.term_named(typed.name) is some(other) and other != id {
    fail calls.invalid("Another term already has that name.")
  }

  name = tidy(typed.name)
  db.terms.put(id, Term { name, kind: typed.kind })
  Heading { name, kind: typed.kind }
}
