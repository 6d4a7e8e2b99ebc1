// Which of a term's rulings is in force, now and later. A history is a term's rulings, oldest
// first. Nothing is saved when a ruling lapses, so a server that was down is never behind.
import ./ruling { Ruling }

// The position of the newest ruling that is either ratified or still unexpired.
pub fn in_force(history: [Ruling], now: Moment) -> Size? {
  claim match result {
    some(found) => found < history.size
      and stands(history[found], now)
      and every newer in found + 1..history.size { not stands(history[newer], now) }
    none => every ruling in history { not stands(ruling, now) }
  }

  history.find_last_where(ruling => ruling.status(now) is not :lapsed)
}

spec fn stands(ruling: Ruling, now: Moment) -> Bool {
  ruling.ratified_at is not none or now < ruling.posting.expires_at
}

pub fn wording_at(history: [Ruling], time: Moment) -> Text? {
  claim match in_force(history, time) {
    some(position) => result == history[position].posting.wording
    none => result is none
  }

  history[try in_force(history, time)].posting.wording
}

// A stretch of time in which one ruling is in force, or none is. The last has no end.
pub data Period { position: Size?, from: Moment, until: Moment? }

// What will be in force from now on, if nobody posts or ratifies anything.
pub fn forecast(history: [Ruling], now: Moment) -> List<Period> {
  // The periods cover all the time to come, and each is right for every instant in it.
  claim result.first()?.from == now and result.last() is some(last) and last.until is none
  claim every i in 1..result.size { result[i - 1].until == result[i].from }
  claim every period in result { comes_true(history, period) }
  claim every period in result {
    now <= period.from and not (period.until is some(end) and end <= period.from)
  }

  var periods = List<Period>(), from = now
  loop {
    period = period_from(history, from)
    periods.push(period)
    from = period.until else return periods
  }
}

pub fn period_from(history: [Ruling], from: Moment) -> Period {
  claim result.from == from and comes_true(history, result)

  position = in_force(history, from)
  if position is some(found) and history[found].ratified_at is none {
    return Period { position, from, until: history[found].posting.expires_at }
  }

  Period { position, from, until: none }
}

spec fn comes_true(history: [Ruling], period: Period) -> Bool {
  every time: Moment {
    if period.from <= time and not (period.until is some(end) and end <= time) {
      in_force(history, time) == period.position
    }
  }
}

// Once a wording is ratified, reporters never go back to an older one, or to none at all.
pub proof fn never_falls_behind_ratified(history: [Ruling], position: Size, now: Moment) {
  require position < history.size and history[position].ratified_at is not none
  claim in_force(history, now) is some(found) and found >= position
}
