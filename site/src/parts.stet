// Small pieces that several screens draw.
import icons { Icon }
import locale
import widgets/toasts
import ../../share/shifts { Shift }
import ../../share/statuses { Status }
import ../../src/stylebook { Deadline }

// This needn't follow the clock, since falling behind only makes more times show their date.
var opened_at = Clock.now()

// A time in the coming week, in the reader's own zone, such as "Mon 10:00 PM". Late in that week it
// has its date too, or next Monday would read as today.
pub fn day_and_time(at: Moment) -> Text {
  date: Text = if at < @opened_at + 24h * 5 {
    ""
  } else {
    " {locale.moment_date(at, :month_and_day)},"
  }

  "{locale.moment_date(at, :short_weekday)}{date} {locale.moment_time(at)}"
}

pub view StatusBadge(status: Status) {
  match status {
    :provisional => <span class="badge warning"><Icon name={icons.hourglass}/>"Provisional"</span>
    :ratified => <span class="badge success"><Icon name={icons.check}/>"Ratified"</span>
    :lapsed => <span class="badge">"Lapsed"</span>
  }
}

pub view ShiftBadge(shift: Shift) {
  <span class="badge shift-{shift.name}">{shift.label}</span>
}

pub view Countdown(deadline: Deadline) {
  <span class.danger={deadline.is_soon}>
    "Lapses in {locale.duration(1m * deadline.minutes_left)}"
  </span>
}

pub fn what_follows(returning: Text?) -> Text {
  if returning is some(wording) { "“{wording}” returns" } else { "no wording is left" }
}

pub view GuidanceLines(guidance: Str) {
  for i, line in guidance.lines() key i {
    if i > 0 { <br/> }
    <span class="guidance-line">{line}</span>
  }
}

pub view CopyButton(wording: Str) {
  <button
    class="ghost icon small"
    aria-label="Copy {wording}"
    on.click={
      if await Clipboard.write(wording) {
        toasts.show("Copied “{wording}”")
      } else {
        toasts.show("Your browser wouldn't copy that.", kind: :error)
      }
    }
  >
    <Icon name={icons.clipboard}/>
  </button>
}
