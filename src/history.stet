// Which of a term's rulings is in force, now and later. A history is a term's rulings, oldest
// first. Nothing is saved when a ruling lapses, so a server that was down is never behind.
import ./ruling { Ruling }

// The position of the newest ruling that is either ratified or still unexpired.
pub fn in_force(history: [Ruling], now: Moment) -> Size? {
  claim match result {
    some(found) => found < history.size
      and stands(history[found], now)
      and every newer in found + 1..history.size { not stands(history[newer], now) }
    none => every ruling in history { not stands(ruling, now) }
  }

  history.find_last_where(ruling => ruling.status(now) is not :lapsed)
}

spec fn stands(ruling: Ruling, now: Moment) -> Bool {
  ruling.ratified_at is not none or now < ruling.posting.expires_at
}

// Ratifying this ruling would matter: it's still provisional, and no newer one has been ratified.
pub spec fn is_undecided(history: [Ruling], position: Int, now: Moment) -> Bool {
  history.get(position) is some(ruling)
    and now < ruling.posting.expires_at
    and every i in position..history.size { history[i].ratified_at is none }
}

pub fn wording_at(history: [Ruling], time: Moment) -> Text? {
  claim match in_force(history, time) {
    some(position) => result == history[position].posting.wording
    none => result is none
  }

  history[try in_force(history, time)].posting.wording
}

// A stretch of time in which one ruling is in force, or none is. The last has no end.
pub data Period { position: Size?, from: Moment, until: Moment? }

// What will be in force from now on, if nobody posts or ratifies anything.
pub fn forecast(history: [Ruling], now: Moment) -> List<Period> {
  claim is_forecast(result, history, now)

  var periods = List<Period>(), from = now
  loop {
    invariant now <= from and (periods.first()?.from else from) == now
    invariant if periods.last() is some(last) { last.until == from }
    invariant every i in 1..periods.size { periods[i - 1].until == periods[i].from }
    invariant every past in periods { is_true_period(past, history, now) }

    period = period_from(history, from)
    periods.push(period)
    from = period.until else return periods
  }
}

// The periods cover all the time to come, none is empty, and each is right for every instant in it.
// The last has a ratified ruling, or none.
pub spec fn is_forecast(periods: [Period], history: [Ruling], now: Moment) -> Bool {
  periods.first()?.from == now
    and (periods.last() is some(last) and last.until is none)
    and not (periods.last()?.position is some(final) and history.get(final)?.ratified_at is none)
    and (every i in 1..periods.size { periods[i - 1].until == periods[i].from })
    and every period in periods { is_true_period(period, history, now) }
}

spec fn is_true_period(period: Period, history: [Ruling], now: Moment) -> Bool {
  now <= period.from
    and not (period.until is some(end) and end <= period.from)
    and comes_true(history, period)
}

pub fn period_from(history: [Ruling], from: Moment) -> Period {
  claim result.from == from and comes_true(history, result)

  position = in_force(history, from)
  if position is some(found) and history[found].ratified_at is none {
    return Period { position, from, until: history[found].posting.expires_at }
  }

  Period { position, from, until: none }
}

spec fn comes_true(history: [Ruling], period: Period) -> Bool {
  every time: Moment {
    if period.from <= time and not (period.until is some(end) and end <= time) {
      in_force(history, time) == period.position
    }
  }
}

// The ruling isn't in force at any time in this stretch.
pub spec fn stays_out(history: [Ruling], position: Size, from: Moment, until: Moment?) -> Bool {
  every time: Moment {
    if from <= time and not (until is some(end) and end <= time) {
      in_force(history, time) != position
    }
  }
}

// A ruling that has none of the first `count` periods isn't in force before the next one begins.
pub proof fn waits_its_turn(
  history: [Ruling],
  position: Size,
  periods: [Period],
  now: Moment,
  count: Size,
) {
  require count <= periods.size and is_forecast(periods, history, now)
  require every i in 0..count { periods[i].position != position }
  claim stays_out(history, position, now, periods.get(count)?.from)

  if count > 0 { waits_its_turn(history, position, periods, now, count - 1) }
}

// Once a wording is ratified, reporters never go back to an older one, or to none at all.
pub proof fn never_falls_behind_ratified(history: [Ruling], position: Size, now: Moment) {
  require position < history.size and history[position].ratified_at is not none
  claim in_force(history, now) is some(found) and found >= position
}
