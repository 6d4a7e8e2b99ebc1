// One term: what's in force, what follows, and how it came to that.
import calls { Edit }
import server/backend { Now, Staff, User }
import ../share/characters { is_visible }
import ../share/kinds { Kind }
import ../share/outlook { Outlook, bars_of, covers, is_in_order, returning_at }
import ../share/sameness { name_key, strict_name_key }
import ../share/tidying { tidy }
import ./access
import ./cards { Card, cards_of }
import ./history { forecast, in_force, is_undecided, wording_at }
import ./ruling { Ruling }
import ./state { State, Term }
import ./stylebook { Entry }
import ./texts { TermName }

pub fn outlook_of(rulings: [Ruling], now: Moment) -> List<Outlook> {
  claim is_in_order(result, now)
  claim every position in 0..rulings.size {
    if is_undecided(rulings, position, now) { result.size > 1 }
  }

  // If nobody acts, each step comes true at every instant in it.
  claim every i, step in result {
    every time: Moment {
      if now <= time and covers(result, i, time) { describes(step, rulings, time) }
    }
  }

  forecast(rulings, now).map(period => {
    current = period.position.map(position => rulings[position])
    Outlook {
      wording: current?.posting.wording,
      status: current?.status(now) else :lapsed,
      until: period.until,
    }
  })
}

spec fn describes(step: Outlook, rulings: [Ruling], time: Moment) -> Bool {
  match in_force(rulings, time) {
    some(position) => step.wording == rulings[position].posting.wording
      and step.status
        == if rulings[position].ratified_at is none { :provisional } else { :ratified }
    none => step.wording is none and step.status is :lapsed
  }
}

// The replacement form says what would return before its ruling exists. Here that ruling has been
// posted, as the last of `rulings`.
pub proof fn replacement_form_comes_true(rulings: [Ruling], now: Moment) {
  require rulings.size > 0

  spec (earlier, added) = (rulings[..rulings.size - 1], rulings[rulings.size - 1])
  spec expiry = added.posting.expires_at
  claim if added.ratified_at is none and now < expiry and outlook_of(earlier, now) returns shown {
    returning_at(shown, expiry) == wording_at(rulings, expiry)
  }
}

// If nobody acts, each bar on the Handover timeline comes true for all of its length.
pub proof fn timeline_comes_true(rulings: [Ruling], from: Moment, now: Moment, to: Moment) {
  require from <= now < to
  claim if outlook_of(rulings, now) returns shown and bars_of(shown, from, to) returns bars {
    every bar in bars {
      every time: Moment {
        if now <= time and bar.starts_at <= time < bar.ends_at {
          describes(bar.step, rulings, time)
        }
      }
    }
  }
}

pub data TermDetail { entry: Entry, outlook: List<Outlook>, rulings: List<Card> }

export query detail(user: User, db: State, now: Now, id: Text) -> TermDetail {
  claim succeeds == (db.terms.row(id) is not none)
  claim if succeeds and db.terms.row(id) is some(term) {
    result.entry == Entry(id, term, db.history_of(id), now)
      and result.outlook == outlook_of(db.history_of(id), now)
      and result.rulings == cards_of(db, user.id, id, access.remarks_on(db, user.id, [id]), now)
  }

  rulings = db.history_of(id)
  TermDetail {
    entry: Entry(id, access.term(db, id), rulings, now),
    outlook: outlook_of(rulings, now),
    rulings: cards_of(db, user.id, id, access.remarks_on(db, user.id, [id]), now),
  }
}

pub data Heading { name: TermName, kind: Kind }

// This is only for chiefs, since a new name changes what the term's ratified wordings are about.
export mutation correct(_: Staff, edit db: State, id: Text, change: Edit<Heading>) -> Heading {
  saved = access.term(db, id)
  typed = change.over(Heading { name: saved.name, kind: saved.kind })
  name = corrected_name(typed.name, saved)
  if is_taken(db, name, saved) { fail calls.invalid("Another term already has that name.") }
  db.terms.put(id, Term { name, kind: typed.kind })
  Heading { name, kind: typed.kind }
}

// A name that wasn't touched stays as it was saved, since tidying it might make it another term's.
fn corrected_name(typed: TermName, saved: Term) -> TermName {
  if typed == saved.name { return typed }
  if not is_visible(typed) { fail calls.invalid("Give the term a name.") }
  tidy(typed)
}

// Two terms that already share a name may each keep it, so long as they aren't spelled the same.
fn is_taken(db: State, name: Str, saved: Term) -> Bool {
  if name_key(name) != name_key(saved.name) { return db.has_term_named(name) }
  key = strict_name_key(name)
  key != strict_name_key(saved.name) and db.terms.count_by(it => it.strict_name, key) > 0
}
