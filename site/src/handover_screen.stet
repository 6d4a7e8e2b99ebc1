// What's due to lapse, and the rulings that are waiting for votes.
import widgets/tabs
import ../../src/account
import ../../src/handover { OpenRuling }
import ./layout { Shell }
import ./parts { day_and_time }
import ./ruling_card { RulingCard }
import ./show_more { ShowMore, batch_size }
import ./timeline { Timeline }

view HandoverScreen(edit show_all: Bool = false) at "/handover" in Shell {
  live me = await Server.account.me()
  live day = await Server.handover.day_ahead()
  live open = await Server.handover.open_rulings()
  live awaiting = @open.filter(ruling => ruling.awaits_me)
  var shown: Size = batch_size

  <title>"Handover"</title>
  <header>
    <hgroup>
      <h1>"Handover"</h1>
      if @day.stints.first() is some(current) {
        <p>"The {current.shift.label} shift has the desk until {day_and_time(current.ends_at)}."</p>
      }
    </hgroup>
  </header>
  if not @day.tracks.is_empty() { <Timeline day={@day}/> }
  <section>
    <h2>"Open rulings, soonest to lapse first"</h2>
    if @open.is_empty() {
      <p class="empty">"Nothing is waiting to be ratified."</p>
    } else if @me.shift is none {
      <OpenRulings rulings={@open} shown={edit @shown}/>
    } else {
      <tabs.Tabs
        id="queue"
        aria-label="Open rulings"
        items={[false, true]}
        selected={@show_all}
        on.select={
          @show_all = value
          @shown = batch_size
        }
      >
        view label(is_all) {
          if is_all { "All ({@open.size})" } else { "Waiting for your vote ({@awaiting.size})" }
        }
      </tabs.Tabs>
      <tabs.Panel id="queue">
        <OpenRulings rulings={if @show_all { @open } else { @awaiting }} shown={edit @shown}/>
      </tabs.Panel>
    }
  </section>
}

view OpenRulings(rulings: List<OpenRuling>, edit shown: Size) {
  if rulings.is_empty() { <p class="empty">"Nothing is waiting for your vote."</p> }
  for open in rulings[..min(@shown, rulings.size)] key (open.card.id.term_id, open.card.id.number) {
    term_id = open.card.id.term_id
    <div class="open">
      <div class="about">
        <a class="term" href="/terms/{term_id}">{open.term}</a>
        if open.card.is_for_editor {
          <a href="/terms/{term_id}/replace">"Propose a replacement"</a>
        }
      </div>
      <RulingCard card={open.card}/>
    </div>
  }
  <ShowMore shown={edit @shown} total={rulings.size} singular="ruling" plural="rulings"/>
}
