// The curators' list of accounts. Anyone else is refused, and gets the error page.
import avatar { Avatar }
import icons { Icon }
import extra/data_table
import widgets/menus
import widgets/toasts
import ../../src/account
import ../../src/people { Person }
import ../../src/roles { Role }
import ./layout { Field, Shell }

table role_label(role: Role) -> Str {
  :reviewer => "Reviewer"
  :curator  => "Curator"
  :admin    => "Admin"
}

view PeopleScreen() at "/people" in Shell {
  live everyone = await Server.people.list()
  live is_admin = await Server.account.is_admin()

  <title>"People · Too Close to Call"</title>
  <header>
    <hgroup>
      <h1>"People"</h1>
      <p>
        "Reviewers see only the rounds that they're seated in. Curators run any in which they have no seat or tie."
      </p>
    </hgroup>
  </header>
  <div class="with-aside">
    <PeopleTable everyone={@everyone} is_admin={@is_admin}/>
    <InvitationForm is_admin={@is_admin}/>
  </div>
}

view PeopleTable(everyone: List<Person>, is_admin: Bool) {
  live columns = [
    data_table.column("name", "Name", cell_class: "wrap", also_shows: ["email"]),
    data_table.column("role", "Role", width: 190),
    data_table.actions_column("Changes"),
  ]
  live table = data_table.table(everyone, person => person.id, @columns, default_sort: "name")

  <div class="stack">
    <data_table.Search table={@table} label="Search people"/>
    <data_table.Table table={@table} label="People">
      view cell(person, field) {
        match field {
          "name" => <NameAndEmail person={person}/>
          "role" => <Standing person={person}/>
          else => if person.may_change { <PersonMenu person={person} is_admin={is_admin}/> }
        }
      }
    </data_table.Table>
    <data_table.Footer table={@table}/>
  </div>
}

view NameAndEmail(person: Person) {
  <div class="account">
    <Avatar name={person.name}/>
    <div class="two-lines">{person.name}<small class="muted">{person.email}</small></div>
  </div>
}

view Standing(person: Person) {
  "{role_label(person.role)} "
  if person.is_disabled {
    <span class="badge danger">"Disabled"</span>
  } else if person.is_invited {
    <span class="badge">"Invited"</span>
  }
}

view PersonMenu(person: Person, is_admin: Bool) {
  <menus.Menu class="ghost icon" aria-label="Change {person.email}">
    view label() { <Icon name={icons.ellipsis}/> }
    for role in Role.all.filter(it => is_admin and it != person.role) key role {
      <menus.MenuItem on.click={await Server.people.set_role(person.id, role)}>
        "Make {role.name}"
      </menus.MenuItem>
    }
    <menus.MenuItem on.click={await Server.people.set_disabled(person.id, not person.is_disabled)}>
      if person.is_disabled { "Enable" } else { "Disable" }
    </menus.MenuItem>
    if person.is_invited {
      <menus.MenuItem on.click={await Server.people.withdraw(person.id)}>
        "Withdraw invitation"
      </menus.MenuItem>
    }
  </menus.Menu>
}

view InvitationForm(is_admin: Bool) {
  <form
    class="card"
    on.submit={
      await Server.people.invite(form)
      form.reset()
      toasts.show("The invitation is on its way.", kind: :success)
    }
  >
    <h2>"Invite someone"</h2>
    <Field label="Their name" name="name" required autocomplete="off"/>
    <Field label="Their email" name="email" type="email" required autocomplete="off"/>
    <label>
      "Their role"
      <select name="role">
        for role in Role.all.filter(it => is_admin or it is :reviewer) key role {
          <option value={role}>{role_label(role)}</option>
        }
      </select>
    </label>
    if is_admin {
      <p class="muted">"An admin can demote or disable any other admin, including you."</p>
    }
    <footer><button class="primary">"Invite"</button></footer>
  </form>
}
