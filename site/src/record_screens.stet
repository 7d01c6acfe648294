// Each bureau's record for a month, and the entries behind it.
import fields
import icons { Icon }
import time { YearMonth }
import extra/data_table
import ../../share/days { date_text, month_text }
import ../../share/searching { standard_form }
import ../../src/records { Outcome, RecordEntry, Tally }
import ./searchable_table { SearchableTable }
import ./shell { Shell }
import ./summary_parts { HeadlineLink }
import ./words { language_of }

view RecordScreen(edit month: YearMonth? = none) at "/record" in Shell {
  live record = await Server.records.bureaus(@month)
  live columns = [
    data_table.column("name", "Bureau"),
    data_table.column("met", "Deadlines met"),
    data_table.column("missed", "Deadlines missed"),
    data_table.column("burials", "Burials"),
  ]

  <title>"Record"</title>
  <header>
    <hgroup>
      <h1>"Record for {month_text(@record.month)}"</h1>
      <p>"A deadline is entered once its day has ended. Open a bureau to see its entries."</p>
    </hgroup>
    <MonthPicker month={@record.month} on.choose={@month = value}/>
  </header>
  <SearchableTable
    rows={@record.bureaus}
    id_of={tally => tally.id}
    standardize={tally => Tally { ..tally, name: standard_form(tally.name) }}
    columns={@columns}
    default_sort="name"
    label="Bureaus"
    empty="No bureaus have been set up yet."
  >
    view cell(tally, field) {
      match field {
        "name" => <a class="row-link" href="/record/{tally.id}?month={@record.month}">
          {tally.name}
        </a>
        "met" => <Count count={tally.met}/>
        "missed" => <Count count={tally.missed}/>
        else => <Count count={tally.burials}/>
      }
    }
  </SearchableTable>
}

view Count(count: Int) { <span class.muted={count == 0}>"{count}"</span> }

view MonthPicker(month: YearMonth, on.choose: YearMonth) {
  <div class="row month-picker">
    if month.plus_months(-1) is some(earlier) {
      <button class="icon" aria-label="Previous month" on.click={on.choose(earlier)}>
        <Icon name={icons.chevron_left}/>
      </button>
    }
    <input type="month" aria-label="Month" value={month} on.change={on.choose(value)}/>
    if month.plus_months(1) is some(later) {
      <button class="icon" aria-label="Next month" on.click={on.choose(later)}>
        <Icon name={icons.chevron_right}/>
      </button>
    }
  </div>
}

view EntriesScreen(
  bureau_id: Text,
  edit month: YearMonth? = none,
) at "/record/{bureau_id}" in Shell {
  live record = await Server.records.entries(bureau_id, @month)
  live columns = [
    data_table.column("date", "Date", searchable: false),
    data_table.column("headline", "Complaint", sortable: false, cell_class: "wrap"),
    data_table.column("edition", "Edition"),
    data_table.column("outcome_text", "Outcome", sortable: false, cell_class: "wrap"),
  ]

  <title>"{@record.name} bureau's record"</title>
  <header>
    <hgroup>
      <h1>"{@record.name} bureau, {month_text(@record.month)}"</h1>
      <p><a href="/record?month={@record.month}">"All bureaus"</a></p>
    </hgroup>
    <MonthPicker month={@record.month} on.choose={@month = value}/>
  </header>
  <SearchableTable
    rows={numbered(@record.entries)}
    id_of={row => "{row.position}"}
    standardize={standardize}
    complaints_in={complaints_in}
    columns={@columns}
    default_sort="date"
    label="Entries"
    empty="There are no entries for this month."
  >
    view cell(row, field) {
      match field {
        "date" => "{date_text(row.date)}"
        "headline" => {
          <HeadlineLink number={row.number} headline={row.headline}/>
          <small class="muted">" #{row.number}"</small>
        }
        "edition" => "{row.edition}"
        else => <OutcomeNote outcome={row.outcome}/>
      }
    }
  </SearchableTable>
}

// Two entries can be alike in every part, so a row is known by its position. `outcome_text` has
// the words that `OutcomeNote` draws, for the search.
data EntryRow {
  position: Int,
  date: time.Date,
  number: Int,
  headline: Text,
  edition: Text,
  outcome: Outcome,
  outcome_text: Text,
}

EntryRow is fields.Fields

fn numbered(entries: [RecordEntry]) -> List<EntryRow> {
  List.filled_by(entries.size, position => {
    RecordEntry { date, number, headline, edition, outcome } = entries[position]
    EntryRow {
      position,
      date,
      number,
      headline,
      edition,
      outcome,
      outcome_text: outcome_text(outcome),
    }
  })
}

fn standardize(row: EntryRow) -> EntryRow {
  EntryRow {
    ..row,
    headline: standard_form(row.headline),
    edition: standard_form(row.edition),
    outcome_text: standard_form(row.outcome_text),
  }
}

fn complaints_in(row: EntryRow) -> List<Int> { [row.number] }

table outcome_text(outcome: Outcome) -> Text {
  :met                     => "Met"
  :missed                  => "Missed"
  :buried                  => "Buried"
  :struck_out(who, reason) => "Buried Struck out by {who} {reason}"
}

view OutcomeNote(outcome: Outcome) {
  match outcome {
    :met => <span class="badge success">"Met"</span>
    :missed => <span class="badge danger">"Missed"</span>
    :buried => <span class="badge warning">"Buried"</span>
    :struck_out(who, reason) => {
      <span class="badge neutral"><s>"Buried"</s></span>
      <div class="struck-out">
        <p>"Struck out by {who}"</p>
        <blockquote class="typed" lang={language_of(reason)}>{reason}</blockquote>
      </div>
    }
  }
}
