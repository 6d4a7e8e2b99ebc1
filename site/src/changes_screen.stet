// The desk's log, which catches someone up at the start of their shift.
import icons { Icon }
import locale
import ../../share/limits { recent_days }
import ../../src/changes { Change, Event }
import ./layout { Shell }

view ChangesScreen() at "/changes" in Shell {
  live recent = await Server.changes.recent()

  <title>"Changes"</title>
  <header>
    <hgroup>
      <h1>"Changes"</h1>
      <p>"What has been posted, ratified or left to lapse in the last {recent_days} days."</p>
    </hgroup>
  </header>
  if @recent.is_empty() { <p class="empty">"Nothing has changed."</p> }
  <div>
    for i, change in @recent key i {
      if i == 0 or day_of(@recent[i - 1]) != day_of(change) { <h2>{day_of(change)}</h2> }
      <div class="change">
        <span class="muted time">{locale.moment_time(change.at)}</span>
        <EventIcon happened={change.event}/>
        <a href="/terms/{change.term_id}">{change.term}</a>
        <p>{describe(change)}</p>
      </div>
    }
  </div>
}

fn day_of(change: Change) -> Text { locale.moment_date(change.at, :full) }

view EventIcon(happened: Event) {
  match happened {
    :posted(_, _) => <span class="warning"><Icon name={icons.pen_line}/></span>
    :ratified | :ratified_in_reserve => <span class="success"><Icon name={icons.check}/></span>
    :lapsed(_) => <span class="danger"><Icon name={icons.undo_2}/></span>
    :lapsed_in_reserve => <span class="muted"><Icon name={icons.hourglass}/></span>
  }
}

fn describe(change: Change) -> Text {
  wording = "“{change.wording}”"
  match change.event {
    :posted(author, none) => "{author} posted {wording}."
    :posted(author, some(replaced)) => "{author} posted {wording} in place of “{replaced}”."
    :ratified => "{wording} was ratified."
    :lapsed(none) => "{wording} lapsed, which left no wording."
    :lapsed(some(returned)) => "{wording} lapsed, and “{returned}” returned."
    :ratified_in_reserve => "{wording} was ratified, but a newer ruling stayed in force."
    :lapsed_in_reserve => "{wording} lapsed, but had already been replaced."
  }
}
