// Each bureau's record for a month, and the entries behind it.
import icons { Icon }
import time { YearMonth }
import extra/data_table
import ../../share/days { date_text, month_text }
import ../../src/records { ListedEntry, Outcome, Tally }
import ./searchable_table { RowWords, SearchableTable }
import ./shell { Shell }
import ./summary_parts { HeadlineLink }
import ./words { language_of }

view RecordScreen(edit month: YearMonth? = none) at "/record" in Shell {
  live record = await Server.records.bureaus(@month)
  live columns = [
    data_table.column("title", "Bureau"),
    data_table.column("record.met", "Deadlines met"),
    data_table.column("record.missed", "Deadlines missed"),
    data_table.column("record.burials", "Burials"),
  ]

  <title>"Record"</title>
  <header>
    <hgroup>
      <h1>"Record for {month_text(@record.month)}"</h1>
      <p>"A deadline is entered once its day has ended. Open a bureau to see its entries."</p>
    </hgroup>
    <MonthPicker month={@record.month} on.choose={@month = value}/>
  </header>
  <SearchableTable
    rows={@record.bureaus}
    id_of={(tally, _) => tally.id}
    words_of={tally => RowWords { title: tally.name }}
    columns={@columns}
    default_sort="title"
    label="Bureaus"
    empty="No bureaus have been set up yet."
  >
    view cell(tally, field) {
      match field {
        "title" => <a class="row-link" href="/record/{tally.id}?month={@record.month}">
          {tally.name}
        </a>
        "record.met" => <Count count={tally.met}/>
        "record.missed" => <Count count={tally.missed}/>
        else => <Count count={tally.burials}/>
      }
    }
  </SearchableTable>
}

view Count(count: Int) { <span class.muted={count == 0}>"{count}"</span> }

view MonthPicker(month: YearMonth, on.choose: YearMonth) {
  <div class="row month-picker">
    if month.plus_months(-1) is some(earlier) {
      <button class="icon" aria-label="Previous month" on.click={on.choose(earlier)}>
        <Icon name={icons.chevron_left}/>
      </button>
    }
    <input type="month" aria-label="Month" value={month} on.change={on.choose(value)}/>
    if month.plus_months(1) is some(later) {
      <button class="icon" aria-label="Next month" on.click={on.choose(later)}>
        <Icon name={icons.chevron_right}/>
      </button>
    }
  </div>
}

view EntriesScreen(
  bureau_id: Text,
  edit month: YearMonth? = none,
) at "/record/{bureau_id}" in Shell {
  live record = await Server.records.entries(bureau_id, @month)
  live columns = [
    data_table.column("record.date", "Date", searchable: false),
    data_table.column("title", "Complaint", sortable: false, cell_class: "wrap"),
    data_table.column("place", "Edition"),
    data_table.column("labels", "Outcome", sortable: false, cell_class: "wrap"),
  ]

  <title>"{@record.name} bureau's record"</title>
  <header>
    <hgroup>
      <h1>"{@record.name} bureau, {month_text(@record.month)}"</h1>
      <p><a href="/record?month={@record.month}">"All bureaus"</a></p>
    </hgroup>
    <MonthPicker month={@record.month} on.choose={@month = value}/>
  </header>

  // Two entries can be alike in every part, so a row is known by its position.
  <SearchableTable
    rows={@record.entries}
    id_of={(_, position) => "{position}"}
    words_of={words_of}
    complaints_in={complaints_in}
    columns={@columns}
    default_sort="record.date"
    label="Entries"
    empty="There are no entries for this month."
  >
    view cell(entry, field) {
      match field {
        "record.date" => "{date_text(entry.date)}"
        "title" => {
          <HeadlineLink number={entry.number} headline={entry.headline}/>
          <small class="muted">" #{entry.number}"</small>
        }
        "place" => "{entry.edition}"
        else => <OutcomeNote outcome={entry.outcome}/>
      }
    }
  </SearchableTable>
}

fn complaints_in(entry: ListedEntry) -> List<Int> { [entry.number] }

fn words_of(entry: ListedEntry) -> RowWords {
  var labels: List<Text> = [outcome_look(entry.outcome).0]
  if entry.outcome is :struck_out(who, reason) { labels.append([struck_out_text(who), reason]) }
  RowWords { title: entry.headline, place: entry.edition, labels }
}

table outcome_look(outcome: Outcome) -> (Str, Literal) {
  :met              => ("Met", "success")
  :missed           => ("Missed", "danger")
  :buried           => ("Buried", "warning")
  :struck_out(_, _) => ("Buried", "neutral")
}

fn struck_out_text(who: Str) -> Text { "Struck out by {who}" }

view OutcomeNote(outcome: Outcome) {
  (title, tone) = outcome_look(outcome)

  if outcome is :struck_out(who, reason) {
    <span class="badge {tone}"><s>{title}</s></span>
    <div class="struck-out">
      <p>"{struck_out_text(who)}"</p>
      <blockquote class="typed" lang={language_of(reason)}>{reason}</blockquote>
    </div>
  } else {
    <span class="badge {tone}">{title}</span>
  }
}
