// A term's forecast, as the server sends it and the page reads it. It's shared so that
// src/terms.stet can prove that what the page makes of it comes true.
import ./statuses { Status }

// One step of a term's forecast. The last has no end.
pub data Outlook { wording: Text?, status: Status, until: Moment? }

// How a person reads a forecast: each step lasts from the end of the one before until its own.
pub spec fn covers(outlook: [Outlook], i: Int, time: Moment) -> Bool {
  0 <= i < outlook.size
    and (i == 0 or (outlook[i - 1].until is some(start) and start <= time))
    and not (outlook[i].until is some(end) and end <= time)
}

// What would return if a replacement were posted now, and lapsed at `expires_at`.
pub fn returning_at(outlook: [Outlook], expires_at: Moment) -> Text? {
  outlook.first_where(step => not (step.until is some(until) and until <= expires_at))?.wording
}
