// A term's forecast, as the server sends it and the page reads it. It's shared so that
// src/terms.stet can prove that what the page makes of it comes true.
import ./statuses { Status }

// One step of a term's forecast. The last has no end.
pub data Outlook { wording: Text?, status: Status, until: Moment? }

// Only the last step has no end, and each of the others lasts for a while.
pub spec fn is_in_order(outlook: [Outlook], from: Moment) -> Bool {
  outlook.size > 0 and every i, step in outlook {
    (step.until is none) == (i == outlook.size - 1)
      and if step.until is some(end) {
        from < end and (i == 0 or (outlook[i - 1].until is some(start) and start < end))
      }
  }
}

// How a person reads a forecast: each step lasts from the end of the one before until its own.
pub spec fn covers(outlook: [Outlook], i: Int, time: Moment) -> Bool {
  0 <= i < outlook.size
    and (i == 0 or (outlook[i - 1].until is some(start) and start <= time))
    and not (outlook[i].until is some(end) and end <= time)
}

// What would return if a replacement were posted now, and lapsed at `expires_at`.
pub fn returning_at(outlook: [Outlook], expires_at: Moment) -> Text? {
  outlook.first_where(step => not (step.until is some(until) and until <= expires_at))?.wording
}

// The part of a step that the Handover timeline draws.
pub data Bar { step: Outlook, starts_at: Moment, ends_at: Moment }

pub fn bars_of(outlook: [Outlook], from: Moment, to: Moment) -> List<Bar> {
  // The bars fill the timeline, with no gap or overlap, and each lies within its own step.
  claim if from < to and is_in_order(outlook, from) {
    result.last()?.ends_at == to
      and every i in 0..result.size { is_in_place(result, i, outlook, from) }
  }

  var bars = List<Bar>(), starts_at = from
  for done, step in outlook {
    invariant bars.size == done and starts_at == (bars.last()?.ends_at else from)
    invariant done == 0 or (outlook[done - 1].until == starts_at and starts_at < to)
    invariant if from < to and is_in_order(outlook, from) {
      every i in 0..done { is_in_place(bars, i, outlook, from) }
    }

    ends_at = min(step.until else to, to)
    bars.push(Bar { step, starts_at, ends_at })
    if ends_at == to { break }
    starts_at = ends_at
  }

  bars
}

spec fn is_in_place(bars: [Bar], i: Size, outlook: [Outlook], from: Moment) -> Bool {
  bar = bars.get(i) else return false
  bar.starts_at == (bars.get(i - 1)?.ends_at else from)
    and bar.starts_at < bar.ends_at
    and bar.step == outlook.get(i)
    and every time: Moment {
      if bar.starts_at <= time < bar.ends_at { covers(outlook, i, time) }
    }
}
