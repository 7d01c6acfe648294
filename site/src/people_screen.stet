// The editors' list of accounts. For anyone else the query is refused, and they get the error page.
import icons { Icon }
import extra/data_table
import widgets/menus
import ../../share/searching { standard_form }
import ../../src/account
import ../../src/people { Person }
import ../../src/roles { Role }
import ../../src/setup { ListedBureau }
import ./people_dialogs { InviteDialog, PostingDialog }
import ./searchable_table { SearchableTable }
import ./shell { Shell, role_title }

view PeopleScreen() at "/people" in Shell {
  live everyone = await Server.people.list()
  live bureaus = await Server.setup.bureaus()
  live me = await Server.account.me()
  live is_admin = @me.role is :admin
  var is_inviting = false
  var posting_id: Text? = none

  live columns = [
    data_table.column("name", "Name", also_shows: ["email"]),
    data_table.column("role", "Role"),
    data_table.column("bureau_name", "Bureau", filter: true),
    data_table.actions_column("Change"),
  ]

  <title>"People"</title>
  <header>
    <hgroup>
      <h1>"People"</h1>
      <p>"Each person records printings for the bureau that they're posted to."</p>
    </hgroup>
    <button class="primary" on.click={@is_inviting = true}>
      <Icon name={icons.user_plus}/>"Invite someone"
    </button>
  </header>
  <SearchableTable
    rows={@everyone}
    id_of={person => person.id}
    standardize={standardize}
    columns={@columns}
    default_sort="name"
    label="People"
  >
    view cell(person, field) {
      match field {
        "name" => <PersonName person={person}/>
        "role" => "{role_title(person.role)}"
        "bureau_name" => "{person.bureau_name}"
        else => <PersonMenu person={person} is_admin={@is_admin} on.post={@posting_id = person.id}/>
      }
    }
  </SearchableTable>
  if @is_inviting {
    <InviteDialog bureaus={@bureaus} is_admin={@is_admin} on.close={@is_inviting = false}/>
  }
  if @everyone.first_where(person => person.id == @posting_id) is some(person) {
    <PostingDialog person={person} bureaus={@bureaus} on.close={@posting_id = none}/>
  }
}

fn standardize(person: Person) -> Person {
  Person {
    ..person,
    name: standard_form(person.name),
    email: standard_form(person.email),
    bureau_name: standard_form(person.bureau_name),
  }
}

view PersonName(person: Person) {
  <div class="two-lines">
    <span>
      "{person.name} "
      if person.is_invited { <span class="badge">"Invited"</span> }
      if person.is_disabled { <span class="badge danger">"Disabled"</span> }
    </span>
    <small>{person.email}</small>
  </div>
}

view PersonMenu(person: Person, is_admin: Bool, on.post) {
  <menus.Menu class="ghost icon" aria-label="Change {person.email}">
    view label() { <Icon name={icons.ellipsis}/> }
    <menus.MenuItem on.click={on.post()}>"Post to a bureau"</menus.MenuItem>
    if person.may_change {
      for role in Role.all.filter(it => is_admin and it != person.role) key role {
        <menus.MenuItem on.click={await Server.people.set_role(person.id, role)}>
          "Make {role_title(role).lower_ascii()}"
        </menus.MenuItem>
      }
      <menus.MenuItem
        on.click={await Server.people.set_disabled(person.id, not person.is_disabled)}
      >
        if person.is_disabled { "Enable account" } else { "Disable account" }
      </menus.MenuItem>
      if person.is_invited {
        <menus.MenuItem on.click={await Server.people.withdraw(person.id)}>
          "Withdraw invitation"
        </menus.MenuItem>
      }
    }
  </menus.Menu>
}
