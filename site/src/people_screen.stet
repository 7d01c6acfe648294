// The editors' list of accounts. For anyone else the query is refused, and they get the error page.
import icons { Icon }
import extra/data_table
import widgets/menus
import ../../src/account
import ../../src/people { Person }
import ../../src/roles { Role }
import ../../src/setup { ListedBureau }
import ./people_dialogs { InviteDialog, PostingDialog }
import ./searchable_table { RowWords, SearchableTable }
import ./shell { Shell, role_title }

view PeopleScreen() at "/people" in Shell {
  live everyone = await Server.people.list()
  live bureaus = await Server.setup.bureaus()
  live me = await Server.account.me()
  live is_admin = @me.role is :admin
  var is_inviting = false
  var posting_id: Text? = none

  live columns = [
    data_table.column("title", "Name", also_shows: ["labels"]),
    data_table.column("record.role", "Role"),
    data_table.column("place", "Bureau", filter: true),
    data_table.actions_column("Change"),
  ]

  <title>"People"</title>
  <header>
    <hgroup>
      <h1>"People"</h1>
      <p>"Each person records printings for the bureau that they're posted to."</p>
    </hgroup>
    <button class="primary" on.click={@is_inviting = true}>
      <Icon name={icons.user_plus}/>"Invite someone"
    </button>
  </header>
  <SearchableTable
    rows={@everyone}
    id_of={(person, _) => person.id}
    words_of={words_of}
    columns={@columns}
    default_sort="title"
    label="People"
  >
    view cell(person, field) {
      match field {
        "title" => <PersonName person={person}/>
        "record.role" => "{role_title(person.role)}"
        "place" => "{person.bureau_name}"
        else => <PersonMenu person={person} is_admin={@is_admin} on.post={@posting_id = person.id}/>
      }
    }
  </SearchableTable>
  if @is_inviting {
    <InviteDialog bureaus={@bureaus} is_admin={@is_admin} on.close={@is_inviting = false}/>
  }
  if @everyone.first_where(person => person.id == @posting_id) is some(person) {
    <PostingDialog person={person} bureaus={@bureaus} on.close={@posting_id = none}/>
  }
}

fn words_of(person: Person) -> RowWords {
  var labels: List<Text> = [person.email, role_title(person.role)]
  for badge in badges(person) { labels.push(badge.title) }
  RowWords { title: person.name, place: person.bureau_name, labels }
}

table Badge | title: Str | class: Literal {
  invited   | "Invited"  | "badge"
  disabled  | "Disabled" | "badge danger"
}

fn badges(person: Person) -> List<Badge> {
  Badge.all.filter(badge => match badge {
    :invited => person.is_invited
    :disabled => person.is_disabled
  })
}

view PersonName(person: Person) {
  <div class="two-lines">
    <span>
      "{person.name} "
      for badge in badges(person) key badge { <span class={badge.class}>{badge.title}</span> }
    </span>
    <small>{person.email}</small>
  </div>
}

view PersonMenu(person: Person, is_admin: Bool, on.post) {
  <menus.Menu class="ghost icon" aria-label="Change {person.email}">
    view label() { <Icon name={icons.ellipsis}/> }
    <menus.MenuItem on.click={on.post()}>"Post to a bureau"</menus.MenuItem>
    if person.may_change {
      for role in Role.all.filter(it => is_admin and it != person.role) key role {
        <menus.MenuItem on.click={await Server.people.set_role(person.id, role)}>
          "Make {role_title(role).lower_ascii()}"
        </menus.MenuItem>
      }
      <menus.MenuItem
        on.click={await Server.people.set_disabled(person.id, not person.is_disabled)}
      >
        if person.is_disabled { "Enable account" } else { "Disable account" }
      </menus.MenuItem>
      if person.is_invited {
        <menus.MenuItem on.click={await Server.people.withdraw(person.id)}>
          "Withdraw invitation"
        </menus.MenuItem>
      }
    }
  </menus.Menu>
}
