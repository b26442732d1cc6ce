// The leaders' list of accounts. For anyone else the query is refused, and they get the error page.
import avatar { Avatar }
import extra/data_table
import widgets/toasts
import ../../src/account
import ../../src/people { Person }
import ./layout { Field }
import ./person_menu { PersonMenu, roles_to_give }
import ./shell { Shell }

view PeopleScreen() at "/people" in Shell {
  live everyone = await Server.people.list()
  live me = await Server.account.me()
  live newcomers = @everyone.filter(person => person.role is :waiting and not person.is_disabled)

  <title>"People"</title>
  <hgroup>
    <h1>"People"</h1>
    <p>"Give your students this site's address, and let them in here once they've signed up."</p>
  </hgroup>
  if not @newcomers.is_empty() {
    <div class="card stack">
      <h2>"Waiting to be let in"</h2>
      <ul class="list" tabindex="-1">
        for person in @newcomers { <NewcomerRow person={person}/> }
      </ul>
    </div>
  }
  <PeopleTable
    everyone={@everyone.filter(person => not @newcomers.has(person))}
    is_admin={@me.is_admin}
  />
  <section>
    <h2>"Invite someone by email"</h2>
    <InviteForm is_admin={@me.is_admin}/>
  </section>
}

view NewcomerRow(person: Person) {
  <li>
    <Avatar name={person.name}/>
    <div>{person.name}<small>{person.email}</small></div>
    <button
      class="ghost"
      aria-label="Turn {person.email} away"
      on.click={await Server.people.turn_away(person.id)}
    >
      "Turn away"
    </button>
    <button
      class="primary"
      aria-label="Let {person.email} in"
      on.click={await Server.people.let_in(person.id)}
    >
      "Let in"
    </button>
  </li>
}

view PeopleTable(everyone: List<Person>, is_admin: Bool) {
  live columns = [
    data_table.column("name", "Name"),
    data_table.column("email", "Email"),
    data_table.column("role", "Role"),
    data_table.actions_column("Changes"),
  ]
  live table = data_table.table(everyone, person => person.id, @columns, default_sort: "name")

  <data_table.Table table={@table} label="People">
    view cell(person, field) {
      match field {
        "role" => <RoleBadge person={person}/>
        "actions" => if person.may_rename { <PersonMenu person={person} is_admin={is_admin}/> }
        else => "{@table.cell_text(person, field)}"
      }
    }
  </data_table.Table>
  if @table.page_count > 1 { <data_table.Footer table={@table}/> }
}

view RoleBadge(person: Person) {
  <span
    class="badge"
    class.primary={person.role is :leader | :admin}
    class.danger={person.is_disabled}
  >
    {person.role.name}
    if person.is_invited { ", invited" }
    if person.is_disabled { ", disabled" }
  </span>
}

view InviteForm(is_admin: Bool) {
  <form
    class="card short-form"
    on.submit={
      _ = await Server.people.invite(form)
      form.reset()
      toasts.show("The invitation is on its way.", kind: :success)
    }
  >
    <Field label="Their name" name="name" required autocomplete="off"/>
    <Field label="Their email" name="email" type="email" required autocomplete="off"/>
    <label>
      "Their role"
      <select name="role">
        for role in roles_to_give.filter(it => is_admin or it is :student) key role {
          <option value={role}>{role.name}</option>
        }
      </select>
    </label>
    if is_admin {
      <p class="muted">"An admin can demote or disable any other admin, including you."</p>
    }
    <button>"Invite"</button>
  </form>
}
