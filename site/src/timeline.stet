// A drawing of the next 24 hours, with the shifts along the top and each term's wordings below.
import locale
import ../../share/outlook { Bar, bars_of }
import ../../src/handover { DayAhead, Track }
import ./parts { day_and_time }
import ./show_more { ShowMore, batch_size }

const span = 24h

pub view Timeline(day: DayAhead) {
  var shown: Size = batch_size

  <h2>"The next 24 hours, if nobody acts"</h2>
  <div class="timeline">
    <span class="muted">"On the desk"</span>
    <div class="bars shifts">
      for stint in day.stints key stint.starts_at {
        <div
          class="bar shift-{stint.shift.name}"
          style.width="{share(day.from, stint.starts_at, stint.ends_at)}%"
        >
          <b>{stint.shift.label}</b>
          <small>"until {locale.moment_time(stint.ends_at)}"</small>
        </div>
      }
    </div>
    for track in day.tracks[..min(@shown, day.tracks.size)] {
      <div class="term">
        <a href="/terms/{track.term_id}">{track.term}</a>
        <small class="muted">"Now “{track.outlook.first()?.wording else ""}”"</small>
      </div>
      <Wordings track={track} from={day.from}/>
    }
    <p class="row legend">
      <span><i class="provisional"></i>"Provisional"</span>
      <span><i class="ratified"></i>"Ratified"</span>
      <span><i class="lapsed"></i>"No wording"</span>
    </p>
  </div>
  <ShowMore shown={edit @shown} total={day.tracks.size} singular="term" plural="terms"/>
}

view Wordings(track: Track, from: Moment) {
  <div class="bars wordings">
    for i, bar in bars_of(track.outlook, from, from + span) key i {
      Bar { step, starts_at, ends_at } = bar
      wording = step.wording else "No wording"
      ending = if step.until is some(until) {
        "until {day_and_time(until)}"
      } else {
        "from {day_and_time(starts_at)}"
      }
      <div
        class="bar {step.status.name}"
        style.width="{share(from, starts_at, ends_at)}%"
        data-tip="{wording}, {ending}"
      >
        <b>{wording}</b>
        <small>{ending}</small>
      </div>
    }
  </div>
}

// The percentage of the drawing's width that lies between two times.
fn share(from: Moment, starts_at: Moment, ends_at: Moment) -> F64 {
  shown = min(ends_at, from + span) - max(starts_at, from)
  (shown.float_seconds() / span.float_seconds() * 10_000.0).round() / 100.0
}
