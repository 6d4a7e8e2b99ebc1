// The one current wording for each term, which is what reporters look up.
import server/backend { Now, User }
import ../share/kinds { Kind }
import ./history { in_force }
import ./ruling { Ruling, Status }
import ./state { State, Term }

// When a provisional wording runs out, and the one that would then return, if any would.
pub data Lapse { at: Moment, returning: Text? }

// `wording` is none if all the term's rulings have lapsed.
pub data Entry {
  key id: Text,
  term: Text,
  kind: Kind,
  status: Status,
  wording: Text?,
  guidance: Text,
  lapse: Lapse?,
}

// This doesn't depend on who asks, so the server runs it once for all the pages that follow it.
export query entries(_: User, db: State, now: Now) -> List<Entry> {
  db.terms.all().map(row => Entry(row.key(), row.value(), db.history_of(row.key()), now))
}

pub fn Entry.new(id: Str, term: Term, rulings: [Ruling], now: Moment) -> Entry {
  current = in_force(rulings, now).map(position => rulings[position])
  Entry {
    id,
    term: term.name,
    kind: term.kind,
    status: current?.status(now) else :lapsed,
    wording: current?.posting.wording,
    guidance: current?.posting.guidance else "",
    lapse: next_lapse(rulings, now),
  }
}

fn next_lapse(rulings: [Ruling], now: Moment) -> Lapse? {
  at = try history.period_from(rulings, now).until
  Lapse { at, returning: history.wording_at(rulings, at) }
}
