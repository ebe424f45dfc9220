// The teachers' list of accounts. Anyone else is refused, and gets the error page.
import avatar { Avatar }
import icons { Icon }
import extra/data_table { DataTable, column }
import widgets/dialog
import widgets/menus { Menu, MenuItem }
import widgets/toasts
import ../../src/account
import ../../src/people { Person }
import ../../src/roles { Role }
import ./layout { Field }
import ./shell { Shell }

const given_roles: List<Role> = [:student, :teacher, :admin]

view PeopleScreen() at "/people" in Shell {
  live everyone = await Server.people.list()
  live me = await Server.account.me()
  live is_admin = @me.role is :admin
  live waiting = @everyone.filter(person => person.role is :waiting and not person.is_disabled)
  live columns = [
    column("name", "Name"),
    column("email", "Email"),
    column("role", "Role", filter: true),
    data_table.actions_column("Changes"),
  ]
  live table = data_table.table(@everyone, person => person.id, @columns, default_sort: "name")

  <title>"People"</title>
  <header>
    <hgroup>
      <h1>"People"</h1>
      <p>"Give students this site's address, and let them in here once they've joined."</p>
    </hgroup>
  </header>
  if not @waiting.is_empty() { <WaitingList waiting={@waiting}/> }
  <div class="with-aside">
    <DataTable table={@table} label="Accounts">
      view cell(person, field) {
        match field {
          "role" => <RoleCell person={person}/>
          "actions" => if person.may_change { <Changes person={person} is_admin={@is_admin}/> }
          else => "{@table.cell_text(person, field)}"
        }
      }
    </DataTable>
    <InvitationForm is_admin={@is_admin}/>
  </div>
}

view WaitingList(waiting: [Person]) {
  <div class="card stack">
    <hgroup>
      <h2>"Waiting to be let in"</h2>
      <p>
        "Let in one account for each student. With two, they could give up in one and solve in the other."
      </p>
    </hgroup>
    <ul class="list">
      for person in waiting {
        <li>
          <Avatar name={person.name}/>
          <div>{person.name}<small>{person.email}</small></div>
          <button
            class="ghost"
            aria-label="Turn away {person.email}"
            on.click={await Server.people.set_disabled(person.id, true)}
          >
            "Turn away"
          </button>
          <button
            aria-label="Let in {person.email}"
            on.click={await Server.people.let_in(person.id)}
          >
            "Let in"
          </button>
        </li>
      }
    </ul>
  </div>
}

view RoleCell(person: Person) {
  <span class="row">
    {person.role.name}
    if person.is_invited { <span class="badge">"Invited"</span> }
    if person.is_disabled { <span class="badge danger">"Disabled"</span> }
  </span>
}

view Changes(person: Person, is_admin: Bool) {
  fn is_sure(role: Role) -> Bool {
    if role is :student or person.role is :teacher | :admin { return true }
    start = if person.is_invited { "Once they've accepted their invitation, this" } else { "This" }
    await dialog.confirm(
      "Make {person.name} ({person.email}) {if role is :admin { "an admin" } else { "a teacher" }}?",
      detail: "{start} can't be undone. They'll be able to read every solution, so they can never be a student afterwards.",
      accept: "Change their role",
      is_destructive: true,
    )
  }

  <Menu class="ghost icon small" aria-label="Change {person.email}">
    view label() { <Icon name={icons.ellipsis}/> }
    for role in given_roles.filter(it => is_admin and it != person.role) key role {
      <MenuItem on.click={if await is_sure(role) { await Server.people.set_role(person.id, role) }}>
        "Make {role.name}"
      </MenuItem>
    }
    <MenuItem on.click={Server.people.set_disabled(person.id, not person.is_disabled)}>
      if person.is_disabled { "Enable" } else { "Disable" }
    </MenuItem>
    if person.is_invited {
      <MenuItem on.click={Server.people.withdraw(person.id)}>"Withdraw the invitation"</MenuItem>
    }
  </Menu>
}

view InvitationForm(is_admin: Bool) {
  <form
    class="card"
    on.submit={
      await Server.people.invite(form)
      form.reset()
      toasts.show("The invitation is on its way.", kind: :success)
    }
  >
    <h2>"Invite someone"</h2>
    <Field label="Their name" name="name" required autocomplete="off"/>
    <Field label="Their email" name="email" type="email" required autocomplete="off"/>
    <label>
      "Their role"
      <select name="role">
        for role in given_roles.filter(it => is_admin or it is :student) key role {
          <option value={role}>{role.name}</option>
        }
      </select>
    </label>
    if is_admin {
      <p class="muted">"An admin can demote or disable any other admin, including you."</p>
    }
    <button class="primary">"Invite"</button>
  </form>
}
