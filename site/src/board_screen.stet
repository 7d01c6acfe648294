// Which editions still owe a correction, and which have buried one.
import fields
import extra/data_table
import ../../share/searching { standard_form }
import ../../src/board { Debt, EditionAccount }
import ./edition_parts { DueNote, StandingBadge, standing_look }
import ./searchable_table { SearchableTable }
import ./shell { Shell }
import ./summary_parts { HeadlineLink }
import ./words { days_ago_text }

view BoardScreen() at "/editions" in Shell {
  live accounts = await Server.board.editions()
  live owing = @accounts.count(account => account.owed > 0)
  live columns = [
    data_table.column("account.name", "Edition"),
    data_table.column("account.bureau", "Bureau", filter: true),
    data_table.column("account.owed", "Owed"),
    data_table.column("account.buried", "Of those, buried"),
    data_table.column("account.overdue", "Overdue"),
    data_table.column("account.longest_days", "Oldest error"),
    data_table.column("stories", "Stories", sortable: false, cell_class: "wrap"),
  ]

  <title>"Editions"</title>
  <header>
    <hgroup>
      <h1>"Editions"</h1>
      <p>"Editions that owe a correction: {@owing} of {@accounts.size}."</p>
    </hgroup>
  </header>
  <SearchableTable
    rows={@accounts.map(account => AccountRow { account, stories: stories_text(account.debts) })}
    id_of={row => row.account.id}
    standardize={standardize}
    complaints_in={complaints_in}
    columns={@columns}
    default_sort="-account.longest_days"
    label="Editions"
    empty="No editions have been set up yet."
  >
    view cell(row, field) { <AccountCell account={row.account} field={field}/> }
  </SearchableTable>
}

// `stories` has the headlines and outcomes that `Debts` draws, for the search.
data AccountRow { account: EditionAccount, stories: Text }

AccountRow is fields.Fields

const nothing_owed = "Nothing owed"

fn stories_text(debts: [Debt]) -> Text {
  if debts.is_empty() { return nothing_owed }
  stories = debts.map(debt => {
    lateness = if debt.due?.is_overdue() == true { "overdue" } else { "" }
    "{standing_look(debt.standing).0} {lateness} {debt.headline}"
  })

  stories.join(" ")
}

fn standardize(row: AccountRow) -> AccountRow {
  var standard = copy row
  standard.account.name = standard_form(row.account.name)
  standard.account.bureau = standard_form(row.account.bureau)
  standard.stories = standard_form(row.stories)
  standard
}

fn complaints_in(row: AccountRow) -> List<Int> { row.account.debts.map(it => it.number) }

view AccountCell(account: EditionAccount, field: Str) {
  match field {
    "account.name" => <b>{account.name}</b>
    "account.bureau" => "{account.bureau}"
    "account.owed" => <span class.muted={account.owed == 0}>"{account.owed}"</span>
    "account.buried" => <span class.muted={account.buried == 0}>"{account.buried}"</span>
    "account.overdue" => <span class={if account.overdue == 0 { "muted" } else { "danger" }}>
      "{account.overdue}"
    </span>
    "account.longest_days" => if account.longest_days is some(days) { "{days_ago_text(days)}" }
    else => <Debts debts={account.debts}/>
  }
}

view Debts(debts: [Debt]) {
  <div class="debts">
    if debts.is_empty() { <span class="status success">{nothing_owed}</span> }
    for debt in debts {
      <p>
        <span class="standing">
          <StandingBadge standing={debt.standing}/><DueNote due={debt.due}/>
        </span>
        <HeadlineLink number={debt.number} headline={debt.headline}/>
      </p>
    }
  </div>
}
