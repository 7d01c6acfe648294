// The editors' list of accounts. For anyone else the query is refused, and they get the error page.
import fields
import icons { Icon }
import extra/data_table
import widgets/menus
import ../../share/searching { standard_form }
import ../../src/account
import ../../src/people { Person }
import ../../src/roles { Role }
import ../../src/setup { ListedBureau }
import ./people_dialogs { InviteDialog, PostingDialog }
import ./searchable_table { SearchableTable }
import ./shell { Shell, role_title }

view PeopleScreen() at "/people" in Shell {
  live everyone = await Server.people.list()
  live bureaus = await Server.setup.bureaus()
  live me = await Server.account.me()
  live is_admin = @me.role is :admin
  var is_inviting = false
  var posting_id: Text? = none

  live columns = [
    data_table.column("person.name", "Name", also_shows: ["person.email", "labels"]),
    data_table.column("person.role", "Role"),
    data_table.column("person.bureau_name", "Bureau", filter: true),
    data_table.actions_column("Change"),
  ]

  <title>"People"</title>
  <header>
    <hgroup>
      <h1>"People"</h1>
      <p>"Each person records printings for the bureau that they're posted to."</p>
    </hgroup>
    <button class="primary" on.click={@is_inviting = true}>
      <Icon name={icons.user_plus}/>"Invite someone"
    </button>
  </header>
  <SearchableTable
    rows={@everyone.map(person => PersonRow { person, labels: labels(person) })}
    id_of={row => row.person.id}
    standardize={standardize}
    columns={@columns}
    default_sort="person.name"
    label="People"
  >
    view cell(row, field) {
      person = row.person
      match field {
        "person.name" => <PersonName person={person}/>
        "person.role" => "{role_title(person.role)}"
        "person.bureau_name" => "{person.bureau_name}"
        else => <PersonMenu person={person} is_admin={@is_admin} on.post={@posting_id = person.id}/>
      }
    }
  </SearchableTable>
  if @is_inviting {
    <InviteDialog bureaus={@bureaus} is_admin={@is_admin} on.close={@is_inviting = false}/>
  }
  if @everyone.first_where(person => person.id == @posting_id) is some(person) {
    <PostingDialog person={person} bureaus={@bureaus} on.close={@posting_id = none}/>
  }
}

// `labels` has the role and the badges as they're drawn, for the search.
data PersonRow { person: Person, labels: Text }

PersonRow is fields.Fields

fn labels(person: Person) -> Text {
  var shown: Text = role_title(person.role)
  if person.is_invited { shown.add(" Invited") }
  if person.is_disabled { shown.add(" Disabled") }
  shown
}

fn standardize(row: PersonRow) -> PersonRow {
  var standard = copy row
  standard.person.name = standard_form(row.person.name)
  standard.person.email = standard_form(row.person.email)
  standard.person.bureau_name = standard_form(row.person.bureau_name)
  standard
}

view PersonName(person: Person) {
  <div class="two-lines">
    <span>
      "{person.name} "
      if person.is_invited { <span class="badge">"Invited"</span> }
      if person.is_disabled { <span class="badge danger">"Disabled"</span> }
    </span>
    <small>{person.email}</small>
  </div>
}

view PersonMenu(person: Person, is_admin: Bool, on.post) {
  <menus.Menu class="ghost icon" aria-label="Change {person.email}">
    view label() { <Icon name={icons.ellipsis}/> }
    <menus.MenuItem on.click={on.post()}>"Post to a bureau"</menus.MenuItem>
    if person.may_change {
      for role in Role.all.filter(it => is_admin and it != person.role) key role {
        <menus.MenuItem on.click={await Server.people.set_role(person.id, role)}>
          "Make {role_title(role).lower_ascii()}"
        </menus.MenuItem>
      }
      <menus.MenuItem
        on.click={await Server.people.set_disabled(person.id, not person.is_disabled)}
      >
        if person.is_disabled { "Enable account" } else { "Disable account" }
      </menus.MenuItem>
      if person.is_invited {
        <menus.MenuItem on.click={await Server.people.withdraw(person.id)}>
          "Withdraw invitation"
        </menus.MenuItem>
      }
    }
  </menus.Menu>
}
