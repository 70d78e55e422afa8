// The lead's list of accounts. For anyone else the query is refused, and they get the error page.
import avatar { Avatar }
import icons { Icon }
import widgets/menus
import widgets/toasts
import ../../share/disciplines { Discipline }
import ../../share/roles { Role }
import ../../src/people { Person }
import ./layout { Field, Shell }

view PeopleScreen() at "/people" in Shell {
  live everyone = await Server.people.list()
  live unstaffed = Discipline.all.filter(discipline => {
    not @everyone.any(person => person.role.discipline == discipline and not person.is_disabled)
  })

  <title>"Team"</title>
  <main class="flow">
    <hgroup>
      <h1>"Team"</h1>
      <p>"Specialists state limits, lead engineers narrow the range, and observers only read."</p>
    </hgroup>
    if not @unstaffed.is_empty() {
      <p class="alert warning">
        "Nobody speaks for {@unstaffed.map(it => Text(it.title)).join(" or ")} yet."
      </p>
    }
    <div class="beside">
      <ul class="list">
        // Whoever is waiting to be let in comes first.
        for person in @everyone.sorted_by(it => (it.is_disabled, it.role.rank)) {
          <PersonRow person={person}/>
        }
      </ul>
      <InviteForm/>
    </div>
  </main>
}

view PersonRow(person: Person) {
  <li tabindex="-1">
    <Avatar name={person.name}/>
    <div>{person.name} <small>{person.email}</small></div>
    if person.is_invited { <span class="badge">"Invited"</span> }
    if person.is_disabled { <span class="badge danger">"Disabled"</span> }
    if person.may_change {
      <PersonMenu person={person}/>
    } else {
      <button disabled title="Nobody can change their own role.">
        "{person.role.title} (you)"
      </button>
    }
  </li>
}

view PersonMenu(person: Person) {
  live is_waiting = person.role is :waiting and not person.is_disabled

  <menus.Menu aria-label="Change {person.email}" class.primary={@is_waiting}>
    view label() {
      if @is_waiting { "Let in as" } else { {person.role.title} }
      <Icon name={icons.chevron_down}/>
    }
    for role in Role.all if role is not :waiting {
      <menus.RadioItem
        checked={role == person.role}
        on.click={await Server.people.set_role(person.id, role)}
      >
        {role.title}
      </menus.RadioItem>
    }
    <hr/>
    <menus.MenuItem on.click={await Server.people.set_disabled(person.id, not person.is_disabled)}>
      if person.is_disabled { "Enable account" } else { "Disable account" }
    </menus.MenuItem>
    if person.is_invited {
      <menus.MenuItem on.click={await Server.people.withdraw(person.id)}>
        "Withdraw invitation"
      </menus.MenuItem>
    }
  </menus.Menu>
}

view InviteForm() {
  <form
    class="card"
    on.submit={
      _ = await Server.people.invite(form)
      form.reset()
      toasts.show("The invitation is on its way.", kind: :success)
    }
  >
    <h2>"Invite someone"</h2>
    <Field label="Their name" name="name" required autocomplete="off"/>
    <Field label="Their email" name="email" type="email" required autocomplete="off"/>
    <label>
      "Their role"
      <select name="role">
        for role in Role.all if role is not :waiting { <option value={role}>{role.title}</option> }
      </select>
    </label>
    <small class="muted">"A lead engineer can demote or disable any other, including you."</small>
    <button class="primary">"Invite"</button>
  </form>
}
