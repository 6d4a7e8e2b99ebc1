// The one current wording for each term, which is what reporters look up.
import server/backend { Now, User }
import ../share/kinds { Kind }
import ../share/limits { warning_time }
import ../share/sameness { appearance, spelling_of }
import ../share/statuses { Status }
import ./history { in_force, period_from, wording_at }
import ./ruling { Ruling }
import ./spellings { is_fair_list }
import ./state { State, Term }

// A countdown goes by the server's clock, since that's the one that decides.
pub data Deadline { at: Moment, minutes_left: Int, is_soon: Bool }

pub fn Deadline.new(at: Moment, now: Moment) -> Deadline {
  claim result.at == at and result.is_soon == (at - now <= 2h)

  Deadline { at, minutes_left: (at - now).round_up(1m) / 1m, is_soon: at - now <= warning_time }
}

// When a provisional wording runs out, and the one that would then return, if any would.
pub data Lapse { deadline: Deadline, returning: Text? }

// `wording` is none if all the term's rulings have lapsed. `avoid` has the list of the ruling in
// force, and then the term's other wordings. `change` is the first lapse that a reporter would
// notice, since one may only bring back the same wording.
pub data Entry {
  key id: Text,
  term: Text,
  kind: Kind,
  status: Status,
  wording: Text?,
  guidance: Text,
  lapse: Lapse?,
  change: Lapse?,
  avoid: List<Text>,
}

// This doesn't depend on who asks, so the server runs it once for all the pages that follow it.
export query entries(_: User, db: State, now: Now) -> List<Entry> {
  // Each term has exactly one entry, which is made from its own rulings.
  spec terms = db.terms.entries()
  claim succeeds
    and result.size == terms.size
    and every i, (id, term) in terms { result[i] == Entry(id, term, db.history_of(id), now) }

  db.terms.all().to_list().map(((id, term)) => Entry(id, term, db.history_of(id), now))
}

pub fn Entry.new(id: Str, term: Term, rulings: [Ruling], now: Moment) -> Entry {
  claim result.wording == wording_at(rulings, now)

  // A reporter is never caught out. The wording holds until the time shown, or for good if none is,
  // and what's said to return then does.
  claim every time: Moment {
    if now <= time and not (result.lapse is some(due) and due.deadline.at <= time) {
      wording_at(rulings, time) == result.wording
    }
  }

  claim if result.lapse is some(due) { due.returning == wording_at(rulings, due.deadline.at) }

  claim is_next_change(result.change, rulings, now)

  claim result.id == id and result.term == term.name and result.kind == term.kind

  // The status and the guidance are those of the ruling in force.
  claim match in_force(rulings, now) {
    some(position) => result.guidance == rulings[position].posting.guidance
      and result.status
        == if rulings[position].ratified_at is none { :provisional } else { :ratified }
    none => result.guidance == "" and result.status is :lapsed
  }

  // A wording has a countdown exactly when it's called provisional.
  claim (result.lapse is not none) == (result.status is :provisional)
  claim if result.lapse is some(due) {
    in_force(rulings, now) is some(position)
      and due.deadline == Deadline(rulings[position].posting.expires_at, now)
  }

  // A list counts exactly while its ruling is in force.
  claim match in_force(rulings, now) {
    some(position) =>
      is_what_to_avoid(result.avoid, rulings[position].posting.dont_write, rulings, result.wording)
    none => is_what_to_avoid(result.avoid, [], rulings, none)
  }

  // With any list that a post lets in, nothing comes twice, and nobody is told to avoid the wording
  // that's in force.
  spec posting = in_force(rulings, now).map(position => rulings[position].posting)
  claim if not (posting is some(it) and not is_fair_list(it.dont_write, it.wording)) {
    result.avoid.all_distinct(wording => appearance(wording))
      and every wording in result.avoid { not looks_like(wording, result.wording) }
  }

  current = in_force(rulings, now).map(position => rulings[position])
  Entry {
    id,
    term: term.name,
    kind: term.kind,
    status: current?.status(now) else :lapsed,
    wording: current?.posting.wording,
    guidance: current?.posting.guidance else "",
    lapse: next_lapse(rulings, now),
    change: next_change(rulings, now),
    avoid: what_to_avoid(current?.posting.dont_write else [], rulings, current?.posting.wording),
  }
}

pub fn next_lapse(rulings: [Ruling], now: Moment) -> Lapse? {
  at = try period_from(rulings, now).until
  Lapse { deadline: Deadline(at, now), returning: wording_at(rulings, at) }
}

// The wording in force looks the same until the time given, or for good if none is. What follows
// then is as it's said to be, and looks different.
spec fn is_next_change(change: Lapse?, rulings: [Ruling], now: Moment) -> Bool {
  current = wording_at(rulings, now) else return change is none
  (every time: Moment {
    if now <= time and not (change is some(due) and due.deadline.at <= time) {
      looks_like(current, wording_at(rulings, time))
    }
  })
    and if change is some(due) {
      now < due.deadline.at
        and due.deadline == Deadline(due.deadline.at, now)
        and due.returning == wording_at(rulings, due.deadline.at)
        and not looks_like(current, due.returning)
    }
}

fn next_change(rulings: [Ruling], now: Moment) -> Lapse? {
  claim is_next_change(result, rulings, now)

  look = appearance(try wording_at(rulings, now))
  var at = now
  for position, earlier in reverse rulings {
    invariant now <= at and every newer in rulings[position..] { newer.status(at) is :lapsed }
    invariant every time: Moment {
      if now <= time < at {
        wording_at(rulings, time) is some(it) and appearance(it) == look
      }
    }

    if earlier.status(at) is :lapsed { continue }
    wording = earlier.posting.wording
    if appearance(wording) != look {
      return Lapse { deadline: Deadline(at, now), returning: wording }
    }

    if earlier.ratified_at is not none { return none }
    at = earlier.posting.expires_at
  }

  Lapse { deadline: Deadline(at, now), returning: none }
}

spec fn looks_like(wording: Str, other: Text?) -> Bool {
  other is some(text) and appearance(wording) == appearance(text)
}

// The list comes first, as it is. Each other wording follows once, unless the list has it, and
// none of those is the one in force. Wordings that look the same count as one.
spec fn is_what_to_avoid(avoid: [Text], list: [Text], rulings: [Ruling], current: Text?) -> Bool {
  if avoid.size < list.size { return false }
  others = avoid[list.size..]
  avoid[..list.size] == list
    and others.all_distinct(wording => appearance(wording))
    and (every wording in others {
      not looks_like(wording, current)
        and not is_on(list, wording)
        and any saved in rulings { saved.posting.wording == wording }
    })
    and every saved in rulings {
      looks_like(saved.posting.wording, current)
        or is_on(list, saved.posting.wording)
        or any wording in others { looks_like(saved.posting.wording, wording) }
    }
}

spec fn is_on(list: [Text], wording: Str) -> Bool {
  any spelling in list { spelling_of(spelling) == spelling_of(wording) }
}

fn what_to_avoid(list: [Text], rulings: [Ruling], current: Text?) -> List<Text> {
  claim is_what_to_avoid(result, list, rulings, current)

  others = other_wordings(rulings, current)
  if others.is_empty() or list.is_empty() { return list + others }
  listed = list.map(spelling => spelling_of(spelling))
  unlisted = others.filter(wording => not listed.has(spelling_of(wording)))
  prove every wording in others { is_on(list, wording) or unlisted.has(wording) }
  prove every saved in rulings {
    looks_like(saved.posting.wording, current)
      or is_on(list, saved.posting.wording)
      or any wording in unlisted { looks_like(saved.posting.wording, wording) }
  }

  list + unlisted
}

// The newest comes first.
fn other_wordings(rulings: [Ruling], current: Text?) -> List<Text> {
  claim every saved in rulings {
    looks_like(saved.posting.wording, current)
      or any wording in result { looks_like(saved.posting.wording, wording) }
  }

  claim every wording in result {
    not looks_like(wording, current) and any saved in rulings { saved.posting.wording == wording }
  }

  claim result.all_distinct(wording => appearance(wording))

  var others = List<Text>(), seen = Set<Text>()
  if current is some(wording) { _ = seen.add(appearance(wording)) }
  for position, earlier in reverse rulings {
    invariant every look: Text {
      seen.has(look)
        == ((current is some(text) and appearance(text) == look)
          or any other in others { appearance(other) == look })
    }

    invariant every other in others {
      not looks_like(other, current) and any saved in rulings { saved.posting.wording == other }
    }

    invariant every saved in rulings[position..] { seen.has(appearance(saved.posting.wording)) }
    invariant others.all_distinct(other => appearance(other))

    wording = earlier.posting.wording
    if seen.add(appearance(wording)) { others.push(wording) }
  }

  others
}
