// The registrar's list of accounts. Anyone else's query is refused, and they get the error page.
import fields
import icons { Icon }
import extra/data_table
import widgets/menus
import ../../src/account
import ../../src/people { Person }
import ../../src/roles { Role }
import ./layout { Field, Shell }
import ./parts { searching_only_shown }

// A badge is empty unless it's shown. They're fields so that the search finds them.
data Row { person: Person, invited: Text, disabled: Text, waiting: Text }

Row is fields.Fields

fn Row.new(person: Person) -> Row {
  Row {
    person,
    invited: if person.is_invited { "Invited" } else { "" },
    disabled: if person.is_disabled { "Disabled" } else { "" },
    waiting: if person.is_waiting { "No group yet" } else { "" },
  }
}

view PeopleScreen() at "/people" in Shell {
  live everyone = await Server.people.list()
  live me = await Server.account.me()
  live rows = @everyone.map(person => Row(person))
  live choices = data_table.column_choices()
  live declared = [
    data_table.column("person.name", "Name", also_shows: ["invited", "disabled"]),
    data_table.column("person.email", "Email"),
    data_table.column("person.role", "Role"),
    data_table.column("person.group_name", "Group", cell_class: "wrap", also_shows: ["waiting"]),
    data_table.actions_column("Actions"),
  ]
  live columns = searching_only_shown(@choices.arrange(@declared))
  live table = data_table.table(
    @rows,
    row => row.person.id,
    @columns,
    default_sort: "person.name",
    choices: @choices,
  )

  <title>"People"</title>
  <header>
    <hgroup>
      <h1>"People"</h1><p>"Everyone who can sign in. Put people in a group from its own screen."</p>
    </hgroup>
  </header>
  <data_table.DataTable table={@table} label="People">
    view cell(row, field) {
      person = row.person
      match field {
        "person.name" => {
          "{person.name} "
          if person.is_invited { <span class="badge">{row.invited}</span> }
          if person.is_disabled { <span class="badge danger">{row.disabled}</span> }
        }
        "person.group_name" if person.is_waiting => <span class="badge warning">{row.waiting}</span>
        "actions" => if person.may_change { <Actions person={person} is_admin={@me.is_admin}/> }
        else => "{@table.cell_text(row, field)}"
      }
    }
  </data_table.DataTable>
  <InviteSection is_admin={@me.is_admin}/>
}

view Actions(person: Person, is_admin: Bool) {
  <menus.Menu aria-label="Change {person.email}" class="ghost icon small">
    view label() { <Icon name={icons.ellipsis}/> }
    for role in Role.all.filter(it => is_admin and it != person.role) key role {
      <menus.MenuItem on.click={Server.people.set_role(person.id, role)}>
        "Make {role.name}"
      </menus.MenuItem>
    }
    <menus.MenuItem on.click={Server.people.set_disabled(person.id, not person.is_disabled)}>
      if person.is_disabled { "Enable" } else { "Disable" }
    </menus.MenuItem>
    if person.is_invited {
      <menus.MenuItem on.click={Server.people.withdraw(person.id)}>
        "Withdraw the invitation"
      </menus.MenuItem>
    }
  </menus.Menu>
}

view InviteSection(is_admin: Bool) {
  <section>
    <h2>"Invite someone"</h2>
    <form
      class="short-form"
      on.submit={
        await Server.people.invite(form)
        form.reset()
      }
    >
      <Field label="Their name" name="name" required autocomplete="off"/>
      <Field label="Their email" name="email" type="email" required autocomplete="off"/>
      <label>
        "Their role"
        <select name="role">
          for role in Role.all.filter(it => is_admin or it is :participant) key role {
            <option value={role}>{role.name}</option>
          }
        </select>
      </label>
      if is_admin {
        <p class="muted">
          "An admin is a registrar who can also demote or disable any other, including you."
        </p>
      }
      <button class="primary">"Invite"</button>
    </form>
  </section>
}
