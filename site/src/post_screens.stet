// The forms for posting a ruling, on a new term or in place of a wording.
import calls
import router
import text_search
import widgets/combobox { Combobox }
import ../../share/kinds { Kind }
import ../../src/cards { Card }
import ../../src/posting
import ../../src/state { RulingId }
import ../../src/stylebook { Entry }
import ../../src/terms
import ./layout { Shell }
import ./proposal_fields { ProposalFields }
import ./term_screen { WordingPanel }
import ./typed_ruling { CarriedRuling, TypedRuling, carry_to, replacement_form_id }

view NewRulingScreen() at "/post" in Shell {
  live stints = await Server.posting.later_stints()
  live entries = await Server.stylebook.entries()
  var typed = TypedRuling { expires_at: @stints.first()?.ends_at }

  <title>"Post a ruling"</title>
  <header class="new-ruling">
    <hgroup><h1>"Post a ruling"</h1><p>"Reporters will see it at once."</p></hgroup>
  </header>
  <form
    class="card new-ruling"
    on.submit={
      // allow(unchecked-edit): this only adds a term, and the form only suggests an expiry.
      id = await Server.posting.open_term(form)
      router.push("/terms/{id}")
    }
  >
    <div class="term-and-kind">
      <TermField entries={@entries} on.pick={carry_to(value.id, @typed)}/>
      <label>
        "Kind"
        <select name="kind">
          for kind in Kind.all { <option value={kind}>{kind.label}</option> }
        </select>
      </label>
    </div>
    <ProposalFields typed={edit @typed} stints={@stints} outlook={[]} on.cancel={router.push("/")}/>
  </form>
}

// Offers the terms that the desk already has, so that one thing doesn't end up with two wordings.
view TermField(entries: List<Entry>, on.pick: Entry) {
  var typed = ""

  // Folding every spelling takes too long to do at each keystroke, or whenever a countdown changes.
  live texts = entries.map(entry => [entry.term, entry.wording else ""] + entry.avoid)
  live folded = @texts.map(group => group.map(text => text_search.fold(text)))
  live similar = if @typed.is_blank() { [] } else { first_matches(entries, @folded, @typed) }

  <div>
    <label>
      "Term"
      <Combobox
        name="name"
        placeholder="What needs a wording, such as “Capital of Ukraine”"
        required
        text={@typed}
        options={@similar}
        no_options=""
        on.input={@typed = value}
        on.pick={on.pick(value)}
      >
        view row(entry) { "Replace the wording for {entry.term}" }
      </Combobox>
    </label>
  </div>
}

fn first_matches(entries: [Entry], folded: [List<Text>], typed: Str) -> List<Entry> {
  wanted = Text(text_search.fold(typed).trim())
  var found = List<Entry>()
  for i, texts in folded {
    if found.size < 8 and texts.any(text => text.contains(wanted)) { found.push(entries[i]) }
  }

  found
}

view ReplacementScreen(id: Text) at "/terms/{id}/replace" in Shell {
  live stints = await Server.posting.later_stints()
  live detail = await Server.terms.detail(id)
  live decision = calls.deciding_on(RulingId { term_id: id, number: @detail.rulings.size })
  live starting_list = list_to_start_with(@detail.rulings)

  // The list doesn't follow a lapse, or an editor could post one that she has never read.
  var typed = TypedRuling {
    dont_write: @starting_list.join("\n"),
    expires_at: @stints.first()?.ends_at,
  }

  <title>"Propose a replacement"</title>
  <header>
    <hgroup><h1>"Propose a replacement"</h1><p>{@detail.entry.term}</p></hgroup>
  </header>
  <div class="with-panel">
    <WordingPanel detail={@detail}/>
    <form
      id={replacement_form_id}
      class="card"
      on.submit={
        await Server.posting.replace_wording(@decision.seen, form)
        router.push("/terms/{id}")
      }
    >
      <CarriedRuling term_id={id} starting_list={@starting_list} typed={edit @typed}/>
      <ProposalFields
        typed={edit @typed}
        stints={@stints}
        outlook={@detail.outlook}
        on.cancel={router.push("/terms/{id}")}
      />
    </form>
  </div>
}

// The list of the ruling in force, or of the newest if none is.
fn list_to_start_with(newest_first: [Card]) -> List<Text> {
  in_force = newest_first.find_where(card => card.standing is :in_force(_))
  newest_first[in_force else 0].dont_write
}
