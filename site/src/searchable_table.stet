// A data table whose search doesn't depend on which way a letter was typed, and can go by a
// complaint's number.
import fields
import extra/data_table { Column, Query, Row }
import ../../share/searching

// A table's own search would find #12 for #1. So the table is given a search for a number as this
// filter, and only the rows that have that complaint.
const by_number = "complaint"

// The search reads a row's fields, and not what `cell` draws, so a badge's words need a field too.
// `standardize` puts each of a row's searched texts in `searching.standard_form`. The table only
// searches those copies, and `cell` is given the row as it was saved. `complaints_in` is for
// rows that have complaints, and gives their numbers.
pub view SearchableTable<T: fields.Fields + Owned + Copy>(
  rows: List<T>,
  id_of: fn(T) -> Text,
  standardize: fn(T) -> T,
  columns: [Column],
  default_sort: Str,
  label: Str,
  empty: Str = "",
  complaints_in: (fn(T) -> List<Int>)? = none,
  cell: view(T, Text),
) {
  var query = Query {}
  live saved = Map.of(rows, row => (id_of(row), copy row))
  live standard_rows = rows.map(row => standardize(row))
  live number = if complaints_in is none { none } else { searching.complaint_number(@query.search) }
  live listed_rows = if @number is some(wanted) and complaints_in is some(numbers_of) {
    @standard_rows.filter(row => numbers_of(row).has(wanted))
  } else {
    @standard_rows
  }

  live table = data_table.table(
    @listed_rows,
    id_of,
    columns,
    for_table(@query, @number),
    default_sort: default_sort,
    own_filters: [by_number],
    on.query: @query = from_table(value, @query.search),
  )

  // The table's own toolbar would put the standard form in the search box in the middle of a word,
  // which moves the caret and upsets an input method. So this one has a box of its own, with the id
  // by which the table gives it the focus.
  live search_id: HtmlName = "table-search-{@table.id}"

  <div class="table-layout">
    <div class="table-toolbar">
      <input
        id={@search_id}
        type="search"
        aria-label="Search"
        placeholder="Search"
        value={@query.search}
        on.input={@table.show(@query.with_search(value))}
      />
      for column in columns.filter(it => it.filter) key column.field {
        <data_table.Filter table={@table} field={column.field}/>
      }
      if @query.is_filtered() {
        <button
          type="button"
          class="table-quiet-button"
          on.click={
            @table.show(@query.unfiltered())
            Window.focus(@search_id)
          }
        >
          "Reset"
        </button>
      }
      <div class="table-toolbar-end"><data_table.ColumnChooser table={@table}/></div>
    </div>
    <data_table.Table table={@table} label={label} empty={empty}>
      // `stet build` refuses a `cell` or a `row` here that calls our `cell`, so this draws the
      // body.
      view body() {
        <data_table.Rows table={@table}>
          view row(index, row) {
            <data_table.TableRow
              table={@table}
              index={index}
              row={Row { ..row, record: @saved[row.id] }}
              cell={cell}
            />
          }
        </data_table.Rows>
      }
    </data_table.Table>
    <data_table.Footer table={@table}/>
  </div>
}

fn for_table(query: Query, number: Int?) -> Query {
  wanted = number else return Query { ..query, search: searching.standard_form(query.search) }
  Query { ..query, search: "", filter: query.with_filter_value(by_number, "{wanted}").filter }
}

// A search for a number stays as it was typed, until the table clears its filters.
fn from_table(query: Query, typed: Str) -> Query {
  if query.filter_value(by_number).is_empty() { return query }
  Query { ..query, search: typed, filter: query.with_filter_value(by_number, "").filter }
}
