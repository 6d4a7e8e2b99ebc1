// The chief's list of accounts. For anyone else the query is refused, and they get the error page.
import ../../share/shifts { Shift, job_title }
import ../../src/hours
import ../../src/people { Person }
import ../../src/roles { Role }
import ./hours_form { HoursForm }
import ./layout { Field, Shell }

view PeopleScreen() at "/people" in Shell {
  live everyone = await Server.people.list()
  live schedule = await Server.hours.saved()

  <title>"People"</title>
  <h1>"People"</h1>
  <ul class="list">
    for person in @everyone { <PersonRow person={person}/> }
  </ul>
  <h2>"Invite someone"</h2>
  <form
    class="card"
    on.submit={
      await Server.people.invite(form)
      form.reset()
    }
  >
    <Field label="Their name" name="name" required autocomplete="off"/>
    <Field label="Their email" name="email" type="email" required autocomplete="off"/>
    <label>
      "Their job"
      <select name="shift">
        <option value="">{job_title(none)}</option>
        for shift in Shift.all { <option value={shift}>{job_title(shift)}</option> }
      </select>
    </label>
    <button class="primary">"Invite"</button>
  </form>
  <HoursForm saved={@schedule}/>
}

view PersonRow(person: Person) {
  <li tabindex="-1">
    <div>
      "{person.name} ({person.email})"
      <small>
        {job_title(person.shift)}
        if person.is_invited { ", invited" }
      </small>
    </div>
    if person.may_change {
      for role in Role.all.filter(it => it != person.role) key role {
        <button
          aria-label="Make {person.email} {role.name}"
          on.click={await Server.people.set_role(person.id, role)}
        >
          "Make {role.name}"
        </button>
      }
      verb = if person.is_disabled { "Enable" } else { "Disable" }
      <button
        aria-label="{verb} {person.email}"
        on.click={await Server.people.set_disabled(person.id, not person.is_disabled)}
      >
        {verb}
      </button>
      if person.is_invited {
        <button
          aria-label="Delete {person.email}"
          on.click={await Server.people.withdraw(person.id)}
        >
          "Delete"
        </button>
      }
    }
  </li>
}
