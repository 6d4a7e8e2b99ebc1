// One term's wording, its forecast, and every ruling that there has been on it.
import icons { Icon }
import ../../share/outlook { Outlook }
import ../../src/account
import ../../src/stylebook { Entry }
import ../../src/terms { TermDetail }
import ./correct_term { CorrectTermButton }
import ./layout { Shell }
import ./parts { CopyButton, Countdown, GuidanceLines, StatusBadge, day_and_time }
import ./ruling_card { RulingCard }

view TermScreen(id: Text) at "/terms/{id}" in Shell {
  live me = await Server.account.me()
  live detail = await Server.terms.detail(id)
  live entry = @detail.entry

  <title>{@entry.term}</title>
  <header>
    <hgroup><h1>{@entry.term}</h1><p>{@entry.kind.label}</p></hgroup>
    if @me.is_chief { <CorrectTermButton entry={@entry}/> }
    if @me.shift is not none {
      <a class="button" href="/terms/{id}/replace">
        <Icon name={icons.pen_line}/>"Propose a replacement"
      </a>
    }
  </header>
  <div class="with-panel">
    <WordingPanel detail={@detail}/>
    <div class="stack">
      <h2>"Rulings, newest first"</h2>
      for card in @detail.rulings key card.id.number { <RulingCard card={card}/> }
    </div>
  </div>
}

pub view WordingPanel(detail: TermDetail) {
  <aside class="stack">
    <CurrentWording entry={detail.entry}/>
    if detail.outlook.size > 1 { <Forecast outlook={detail.outlook}/> }
  </aside>
}

view CurrentWording(entry: Entry) {
  <h2>"Write this"</h2>
  <div class="current">
    if entry.wording is some(wording) {
      <p><span class="wording">{wording}</span><CopyButton wording={wording}/></p>
      if not entry.guidance.is_empty() { <p><GuidanceLines guidance={entry.guidance}/></p> }
      <p class="row">
        <StatusBadge status={entry.status}/>
        if entry.lapse is some(lapse) { <Countdown deadline={lapse.deadline}/> }
      </p>
    } else {
      <p>"Every ruling on this term has lapsed, so no wording is in force. Ask the desk."</p>
    }
  </div>
}

view Forecast(outlook: List<Outlook>) {
  <h2>"If nobody acts"</h2>
  <ol class="forecast">
    for i, step in outlook key i {
      <li>
        if step.wording is some(wording) {
          <span class="wording">{wording}</span>
        } else {
          <span>"No wording"</span>
        }
        <small>
          if step.until is some(until) { "until {day_and_time(until)}" } else { "from then on" }
        </small>
      </li>
    }
  </ol>
}
