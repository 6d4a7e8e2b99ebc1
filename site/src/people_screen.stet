// A chief's list of who is on the desk. For anyone else the queries are refused.
import icons { Icon }
import extra/data_table { column }
import widgets/dialog
import widgets/menus { Menu, MenuItem }
import widgets/toasts
import ../../share/limits { quorum }
import ../../share/shifts { Shift, job_title }
import ../../src/hours
import ../../src/people { Person }
import ./hours_form { HoursForm }
import ./layout { Field, Shell }

view PeopleScreen() at "/people" in Shell {
  live everyone = await Server.people.list()
  live schedule = await Server.hours.saved()

  <title>"People"</title>
  <header>
    <hgroup><h1>"People"</h1><p>"Anyone who is on a shift is an editor."</p></hgroup>
  </header>
  for shift in Shift.all if count_outside(@everyone, shift) < quorum {
    <div class="alert warning">
      "The {shift.label} shift's rulings can't be ratified until the other shifts have {quorum} editors between them."
    </div>
  }
  <PeopleTable everyone={@everyone}/>
  <div class="columns">
    <InvitationForm/>
    <HoursForm saved={@schedule}/>
  </div>
}

fn count_outside(everyone: [Person], shift: Shift) -> Int {
  everyone.count(person => {
    person.shift is some(own) and own != shift and not person.is_disabled and not person.is_invited
  })
}

view PeopleTable(everyone: List<Person>) {
  live columns = [
    column("name", "Name", cell_class: "wrap"),
    column("email", "Email", cell_class: "wrap"),
    column("shift", "Job"),
    data_table.actions_column("Actions"),
  ]
  live table = data_table.table(everyone, person => person.id, @columns, default_sort: "name")

  <div class="row"><data_table.Search table={@table}/></div>
  <data_table.Table table={@table} label="People">
    view cell(person, field) {
      match field {
        "name" => <NameCell person={person}/>
        "email" => "{person.email}"
        "shift" => <JobMenu person={person}/>
        else => if person.may_change { <AccountMenu person={person}/> }
      }
    }
  </data_table.Table>
  <data_table.Footer table={@table}/>
}

view NameCell(person: Person) {
  <span class="row">
    {person.name}
    if person.role is :chief { <span class="badge primary">"Chief"</span> }
    if person.is_invited { <span class="badge">"Invited"</span> }
    if person.is_disabled { <span class="badge danger">"Disabled"</span> }
  </span>
}

view JobMenu(person: Person) {
  <Menu class="ghost small" aria-label="Job of {person.name}">
    view label() {
      {job_title(person.shift)} <Icon name={icons.chevron_down}/>
    }
    <JobItem person={person} shift={none}/>
    for shift in Shift.all { <JobItem person={person} shift={shift}/> }
  </Menu>
}

view JobItem(person: Person, shift: Shift?) {
  <menus.RadioItem
    checked={person.shift == shift}
    on.click={await Server.people.set_shift(person.id, shift)}
  >
    {job_title(shift)}
  </menus.RadioItem>
}

view AccountMenu(person: Person) {
  <Menu class="ghost icon small" aria-label="Account of {person.name}">
    view label() { <Icon name={icons.ellipsis}/> }
    if person.role is :chief {
      <MenuItem on.click={await Server.people.set_role(person.id, :member)}>
        "Remove as chief"
      </MenuItem>
    } else {
      <MenuItem on.click={promote(person)}>"Make a chief"</MenuItem>
    }
    <MenuItem on.click={await Server.people.set_disabled(person.id, not person.is_disabled)}>
      if person.is_disabled { "Enable" } else { "Disable" }
    </MenuItem>
    if person.is_invited {
      <MenuItem on.click={await Server.people.withdraw(person.id)}>"Withdraw invitation"</MenuItem>
    }
  </Menu>
}

action promote(person: Person) {
  skip if running

  warning = "A chief can demote or disable any other chief, including you."
  if await dialog.confirm("Make {person.name} a chief?", detail: warning, accept: "Promote") {
    await Server.people.set_role(person.id, :chief)
  }
}

view InvitationForm() {
  <form
    class="card"
    on.submit={
      await Server.people.invite(form)
      form.reset()
      toasts.show("The invitation is on its way.", kind: :success)
    }
  >
    <h2>"Invite someone"</h2>
    <Field label="Their name" name="name" required autocomplete="off"/>
    <Field label="Their email" name="email" type="email" required autocomplete="off"/>
    <label>
      "Their job"
      <select name="shift">
        <option value="">{job_title(none)}</option>
        for shift in Shift.all { <option value={shift}>{job_title(shift)}</option> }
      </select>
    </label>
    <footer><button class="primary">"Invite"</button></footer>
  </form>
}
