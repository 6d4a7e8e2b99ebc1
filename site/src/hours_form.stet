// The chief's form for the times at which the shifts hand over.
import editing { Draft }
import widgets/toasts
import ../../src/hours
import ../../src/schedule { Schedule }
import ./layout { Field }

pub view HoursForm(saved: Schedule) {
  var draft = Draft.of(saved)

  <form
    class="card"
    edits={edit @draft}
    key="hours"
    on.submit={
      await Server.hours.change(form)
      toasts.show("The hours are saved.", kind: :success)
    }
  >
    <h2>"Shift hours"</h2>
    <p class="muted">
      "These suggest expiry times for new rulings. They don't move any that's set."
    </p>
    <div class="columns" style.--column-width="7rem" style.--gap="0.75rem">
      <Field label="Day starts" type="time" value={edit @draft.day} required/>
      <Field label="Evening starts" type="time" value={edit @draft.evening} required/>
      <Field label="Overnight starts" type="time" value={edit @draft.overnight} required/>
    </div>
    <Field label="The desk's time zone" value={edit @draft.zone_name} required/>
    <footer><button>"Save hours"</button></footer>
  </form>
}
