// The first screen, where everyone looks up what to write.
import fields
import icons { Icon }
import extra/data_table { Query, column }
import ../../share/kinds { Kind }
import ../../share/statuses { Status }
import ../../src/account
import ../../src/stylebook { Entry }
import ./layout { Shell }
import ./mentioned_in { WithMentions }
import ./parts { CopyButton, Countdown, GuidanceLines, StatusBadge, day_and_time, what_follows }

view WordingsScreen() at "/" in Shell {
  live me = await Server.account.me()
  live entries = await Server.stylebook.entries()
  live lapsing = @entries
    .filter(entry => entry.lapse?.deadline.is_soon == true)
    .sorted_by(entry => entry.lapse?.deadline.at else Moment.epoch())

  <title>"Wordings in force"</title>
  <header>
    <hgroup>
      <h1>"Wordings in force"</h1>
      <p>"What to write right now. This page keeps itself up to date."</p>
    </hgroup>
    if @me.shift is not none {
      <a class="button primary" href="/post"><Icon name={icons.plus}/>"Post a ruling"</a>
    }
  </header>
  if not @lapsing.is_empty() {
    <h2>"About to lapse"</h2>
    <ul class="lapsing">
      for entry in @lapsing { <LapseWarning entry={entry}/> }
    </ul>
  }
  if @entries.is_empty() {
    <div class="empty">
      <p>"The desk hasn't ruled on anything yet."</p>
      if @me.is_chief {
        <a href="/people">"Invite your editors, or put yourself on a shift"</a>
      }
    </div>
  } else {
    <WordingTable entries={@entries}/>
  }
}

view LapseWarning(entry: Entry) {
  lapse = entry.lapse else return

  <li>
    <a href="/terms/{entry.id}">
      <small>
        <b><Countdown deadline={lapse.deadline}/></b> " · {day_and_time(lapse.deadline.at)}"
      </small>
      <span class="wording">{entry.wording else ""}</span>
      <small>{entry.term}</small>
      <span>"Then {what_follows(lapse.returning)}"</span>
    </a>
  </li>
}

// The parts of an entry that the table searches, sorts and filters by.
data Row {
  id: Text,
  position: Size,
  term: Text,
  wording: Text,
  avoid: Text,
  kind: Kind,
  status: Status,
}

Row is fields.Fields

fn Row.new(position: Size, entry: Entry) -> Row {
  Entry { id, term, kind, status, .. } = entry
  Row {
    id,
    position,
    term,
    wording: entry.wording else "",
    avoid: entry.avoid.join(" "),
    kind,
    status,
  }
}

view WordingTable(entries: List<Entry>) {
  live rows = List.filled_by(entries.size, i => Row(i, entries[i]))
  live columns = [
    column("term", "Term", cell_class: "wrap"),
    column("wording", "Write", cell_class: "wrap", also_shows: ["avoid"]),
    column("status", "Status", filter: true, cell_class: "wrap"),
    column("kind", "Kind", filter: true, cell_class: "wide-only"),
  ]
  live table = data_table.table(@rows, row => row.id, @columns, default_sort: "term")
  live typed = @table.shown_query.search

  <div class="row finder">
    <data_table.Search table={@table} label="Find a term or any spelling"/>
    <data_table.Filter table={@table} field="status"/>
    <data_table.Filter table={@table} field="kind"/>
  </div>
  if @typed.is_blank() {
    <TermRows table={@table} entries={entries}/>
  } else {
    <WithMentions typed={@typed} has_terms={@table.total != 0}>
      <TermRows table={@table} entries={entries}/>
    </WithMentions>
  }
}

view TermRows(table: data_table.table<Row>, entries: List<Entry>) {
  <data_table.Table table={table} label="Wordings in force" class="wordings">
    view cell(row, field) {
      entry = entries.get(row.position) else return
      match field {
        "term" => <a class="term" href="/terms/{entry.id}">{entry.term}</a>
        "wording" => <WordingCell entry={entry}/>
        "status" => <StatusCell entry={entry}/>
        else => <span class="muted">{entry.kind.label}</span>
      }
    }
  </data_table.Table>
  <data_table.Footer table={table}/>
}

view WordingCell(entry: Entry) {
  <div class="cell">
    if entry.wording is some(wording) {
      <p><span class="wording">{wording}</span><CopyButton wording={wording}/></p>
      if not entry.guidance.is_empty() { <small><GuidanceLines guidance={entry.guidance}/></small> }
      if not entry.avoid.is_empty() {
        <small class="avoid">"Not: {entry.avoid.join(" · ")}"</small>
      }
    } else {
      <p class="muted">"No wording is in force. Ask the desk."</p>
    }
  </div>
}

view StatusCell(entry: Entry) {
  <div class="cell">
    <StatusBadge status={entry.status}/>
    if entry.lapse is some(lapse) {
      <small><Countdown deadline={lapse.deadline}/> ", then {what_follows(lapse.returning)}"</small>
    }
  </div>
}
