// A chief's way to mend a slip in a term's name or kind.
import editing { Draft }
import widgets/dialog
import ../../share/kinds { Kind }
import ../../src/stylebook { Entry }
import ../../src/terms { Heading }
import ./layout { Field }

pub view CorrectTermButton(entry: Entry) {
  var is_open = false

  <button class="ghost" on.click={@is_open = true}>"Correct the term"</button>
  if @is_open {
    <dialog.Dialog aria-label="Correct the term" on.close={@is_open = false}>
      <HeadingForm key={entry.id} entry={entry} on.close={@is_open = false}/>
    </dialog.Dialog>
  }
}

view HeadingForm(entry: Entry, on.close) {
  var draft = Draft.of(Heading { name: entry.term, kind: entry.kind })

  <form
    edits={edit @draft}
    key={entry.id}
    on.submit={
      await Server.terms.correct(entry.id, form)
      on.close()
    }
  >
    <h2>"Correct the term"</h2>
    <Field label="Term" value={edit @draft.name} required/>
    <label>
      "Kind"
      <select value={edit @draft.kind}>
        for kind in Kind.all { <option value={kind}>{kind.label}</option> }
      </select>
    </label>
    <footer>
      <button class="primary">"Save"</button>
      <button type="button" on.click={on.close()}>"Cancel"</button>
    </footer>
  </form>
}
