// Which editions still owe a correction, and which have buried one.
import extra/data_table
import ../../share/searching { standard_form }
import ../../src/board { Debt, EditionAccount }
import ./edition_parts { DueNote, StandingBadge }
import ./searchable_table { SearchableTable }
import ./shell { Shell }
import ./summary_parts { HeadlineLink }
import ./words { days_ago_text }

view BoardScreen() at "/editions" in Shell {
  live accounts = await Server.board.editions()
  live owing = @accounts.count(account => account.owed > 0)
  live columns = [
    data_table.column("name", "Edition"),
    data_table.column("bureau", "Bureau", filter: true),
    data_table.column("owed", "Owed"),
    data_table.column("buried", "Of those, buried"),
    data_table.column("overdue", "Overdue"),
    data_table.column("longest_days", "Oldest error"),
    data_table.column("stories", "Stories", cell_class: "wrap", has_data: false),
  ]

  <title>"Editions"</title>
  <header>
    <hgroup>
      <h1>"Editions"</h1>
      <p>"Editions that owe a correction: {@owing} of {@accounts.size}."</p>
    </hgroup>
  </header>
  <SearchableTable
    rows={@accounts}
    id_of={account => account.id}
    standardize={standardize}
    columns={@columns}
    default_sort="-longest_days"
    label="Editions"
    empty="No editions have been set up yet."
  >
    view cell(account, field) { <AccountCell account={account} field={field}/> }
  </SearchableTable>
}

fn standardize(account: EditionAccount) -> EditionAccount {
  EditionAccount {
    ..account,
    name: standard_form(account.name),
    bureau: standard_form(account.bureau),
  }
}

view AccountCell(account: EditionAccount, field: Str) {
  match field {
    "name" => <b>{account.name}</b>
    "bureau" => "{account.bureau}"
    "owed" => <span class.muted={account.owed == 0}>"{account.owed}"</span>
    "buried" => <span class.muted={account.buried == 0}>"{account.buried}"</span>
    "overdue" => <span class={if account.overdue == 0 { "muted" } else { "danger" }}>
      "{account.overdue}"
    </span>
    "longest_days" => if account.longest_days is some(days) { "{days_ago_text(days)}" }
    else => <Debts debts={account.debts}/>
  }
}

view Debts(debts: [Debt]) {
  <div class="debts">
    if debts.is_empty() { <span class="status success">"Nothing owed"</span> }
    for debt in debts {
      <p>
        <span class="standing">
          <StandingBadge standing={debt.standing}/><DueNote due={debt.due}/>
        </span>
        <HeadlineLink number={debt.number} headline={debt.headline}/>
      </p>
    }
  </div>
}
