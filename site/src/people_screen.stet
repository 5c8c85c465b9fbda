// The treasurer's list of accounts. For anyone else the query is refused, and they get the error
// page.
import avatar { Avatar }
import icons { Icon }
import extra/data_table
import widgets/menus
import widgets/toasts
import ../../src/account
import ../../src/people { Person }
import ../../src/roles { Role }
import ./layout { Field, Shell }

const club_roles: List<Role> = [:member, :treasurer, :admin]

view PeopleScreen() at "/people" in Shell {
  live everyone = await Server.people.list()
  live me = await Server.account.me()
  live newcomers = @everyone.filter(is_newcomer)

  <title>"People"</title>
  <main class="flow">
    <hgroup><h1>"People"</h1><p>"Each member has an equal say in every budget."</p></hgroup>
    <div class="with-aside">
      <div class="stack">
        if not @newcomers.is_empty() { <Newcomers people={@newcomers}/> }
        <PeopleTable people={@everyone.filter(it => not is_newcomer(it))} is_admin={@me.is_admin}/>
      </div>
      <InviteForm is_admin={@me.is_admin}/>
    </div>
  </main>
}

fn is_newcomer(person: Person) -> Bool { person.role is :waiting and not person.is_disabled }

view Newcomers(people: List<Person>) {
  <section class="card stack">
    <h2>"Waiting to be let in"</h2>
    <ul class="list">
      for person in people {
        <li>
          <Avatar name={person.name}/>
          <div>{person.name}<small>{person.email}</small></div>
          <button
            aria-label="Let in {person.email}"
            on.click={await Server.people.let_in(person.id)}
          >
            "Let in"
          </button>
          <button
            class="ghost"
            aria-label="Turn away {person.email}"
            on.click={await Server.people.turn_away(person.id)}
          >
            "Turn away"
          </button>
        </li>
      }
    </ul>
  </section>
}

view PeopleTable(people: List<Person>, is_admin: Bool) {
  live columns = [
    data_table.column("name", "Name", cell_class: "wrap"),
    data_table.column("email", "Email", cell_class: "wrap"),
    data_table.column("role", "Role"),
    data_table.actions_column("Actions"),
  ]
  live table = data_table.table(people, person => person.id, @columns, default_sort: "name")

  <data_table.Search table={@table}/>
  <data_table.Table table={@table} label="People">
    view cell(person, field) {
      match field {
        "role" => <RoleBadges person={person}/>
        "actions" => if person.may_change { <PersonMenu person={person} is_admin={is_admin}/> }
        else => "{@table.cell_text(person, field)}"
      }
    }
  </data_table.Table>
  if @table.page_count > 1 { <data_table.Footer table={@table}/> }
}

view RoleBadges(person: Person) {
  <span class="row">
    <span class="badge" class.primary={person.role is :treasurer | :admin}>{person.role.name}</span>
    if person.is_invited { <span class="badge warning">"invited"</span> }
    if person.is_disabled { <span class="badge danger">"disabled"</span> }
  </span>
}

view PersonMenu(person: Person, is_admin: Bool) {
  <menus.Menu class="ghost icon small" aria-label="Change {person.email}">
    view label() { <Icon name={icons.ellipsis}/> }
    for role in club_roles.filter(it => is_admin and it != person.role) key role {
      <menus.MenuItem on.click={await Server.people.set_role(person.id, role)}>
        "Make {role.name}"
      </menus.MenuItem>
    }
    <menus.MenuItem on.click={await Server.people.set_disabled(person.id, not person.is_disabled)}>
      if person.is_disabled { "Enable" } else { "Disable" }
    </menus.MenuItem>
    if person.is_invited {
      <menus.MenuItem on.click={await Server.people.withdraw(person.id)}>
        "Withdraw the invitation"
      </menus.MenuItem>
    }
  </menus.Menu>
}

view InviteForm(is_admin: Bool) {
  <form
    class="card"
    on.submit={
      await Server.people.invite(form)
      form.reset()
      toasts.show("The invitation is on its way.", kind: :success)
    }
  >
    <h2>"Invite someone"</h2>
    <Field label="Their name" name="name" required autocomplete="off"/>
    <Field label="Their email" name="email" type="email" required autocomplete="off"/>
    <label>
      "Their role"
      <select name="role">
        for role in club_roles.filter(it => is_admin or it is :member) key role {
          <option value={role}>{role.name}</option>
        }
      </select>
    </label>
    if is_admin {
      <small class="muted">"An admin can demote or disable any other admin, including you."</small>
    }
    <button class="primary">"Invite"</button>
    <small class="muted">
      "Or share this site's address, and let people in here when they join."
    </small>
  </form>
}
