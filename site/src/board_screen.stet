// The Editions screen: which editions still owe a correction, and which have buried one.
import extra/data_table
import ../../src/board { Debt, EditionAccount }
import ./edition_parts { DueNote, StandingBadge, standing_look }
import ./searchable_table { RowWords, SearchableTable }
import ./shell { Shell }
import ./summary_parts { HeadlineLink }
import ./words { days_ago_text, overdue }

view BoardScreen() at "/editions" in Shell {
  live accounts = await Server.board.editions()
  live owing = @accounts.count(account => account.owed > 0)
  live columns = [
    data_table.column("title", "Edition"),
    data_table.column("place", "Bureau", filter: true),
    data_table.column("record.owed", "Owed"),
    data_table.column("record.buried", "Of those, buried"),
    data_table.column("record.overdue", "Overdue"),
    data_table.column("record.longest_days", "Oldest error"),
    data_table.column("labels", "Stories", sortable: false, cell_class: "wrap"),
  ]

  <title>"Editions"</title>
  <header>
    <hgroup>
      <h1>"Editions"</h1>
      <p>"Editions that owe a correction: {@owing} of {@accounts.size}."</p>
    </hgroup>
  </header>
  <SearchableTable
    rows={@accounts}
    id_of={(account, _) => account.id}
    words_of={words_of}
    complaints_in={complaints_in}
    columns={@columns}
    default_sort="-record.longest_days"
    label="Editions"
    empty="No editions have been set up yet."
  >
    view cell(account, field) { <AccountCell account={account} field={field}/> }
  </SearchableTable>
}

fn complaints_in(account: EditionAccount) -> List<Int> { account.debts.map(it => it.number) }

const nothing_owed = "Nothing owed"

fn words_of(account: EditionAccount) -> RowWords {
  var labels = List<Text>()
  if account.debts.is_empty() { labels.push(nothing_owed) }
  if account.overdue > 0 { labels.push(overdue) }
  for debt in account.debts {
    labels.push(standing_look(debt.standing).0)
    labels.push(debt.headline)
  }

  RowWords { title: account.name, place: account.bureau, labels }
}

view AccountCell(account: EditionAccount, field: Str) {
  match field {
    "title" => <b>{account.name}</b>
    "place" => "{account.bureau}"
    "record.owed" => <span class.muted={account.owed == 0}>"{account.owed}"</span>
    "record.buried" => <span class.muted={account.buried == 0}>"{account.buried}"</span>
    "record.overdue" => <span class={if account.overdue == 0 { "muted" } else { "danger" }}>
      "{account.overdue}"
    </span>
    "record.longest_days" => if account.longest_days is some(days) { "{days_ago_text(days)}" }
    else => <Debts debts={account.debts}/>
  }
}

view Debts(debts: [Debt]) {
  <div class="debts">
    if debts.is_empty() { <span class="status success">{nothing_owed}</span> }
    for debt in debts {
      <p>
        <span class="standing">
          <StandingBadge standing={debt.standing}/><DueNote due={debt.due}/>
        </span>
        <HeadlineLink number={debt.number} headline={debt.headline}/>
      </p>
    }
  </div>
}
