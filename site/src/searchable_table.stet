// A data table whose search doesn't depend on which way a letter was typed, and can go by a
// complaint's number.
import fields
import extra/data_table { Column, Query }
import ../../share/searching { standard_form }

// The words by which a row is found. `place` is its bureau or its edition, and `labels` are the
// rest, such as badges. Take them from whatever its cells take them from, so that the two agree.
pub data RowWords { title: Text, place: Text = "", labels: List<Text> = [] }

// What the data table sorts, filters and searches. The texts are in their standard form. So a
// column names one of those, or else a number, a date or a case in the record, as in "record.owed".
data Listed<T: Owned> { id: Text, record: T, title: Text, place: Text, labels: Text }

Listed<T: fields.Fields + Owned> is fields.Fields

fn listed<T: Owned>(id: Str, take record: T, words: RowWords) -> Listed<T> {
  Listed {
    id,
    record,
    title: standard_form(words.title),
    place: standard_form(words.place),
    labels: standard_form(words.labels.join(" ")),
  }
}

// `id_of` is given a row and its position, and `cell` is given the row as it was saved.
// `complaints_in` is for rows that have complaints, and gives their numbers.
pub view SearchableTable<T: fields.Fields + Owned + Copy>(
  rows: List<T>,
  id_of: fn(T, Int) -> Text,
  words_of: fn(T) -> RowWords,
  columns: [Column],
  default_sort: Str,
  label: Str,
  empty: Str = "",
  complaints_in: (fn(T) -> List<Int>)? = none,
  cell: view(T, Text),
) {
  var query = Query {}
  live search = standard_form(@query.search)
  live all_rows =
    List.filled_by(rows.size, i => listed(id_of(rows[i], i), rows[i], words_of(rows[i])))

  // The table's own search would find #12 for #1. So it only gets the rows that have the complaint,
  // each labelled with the number as it was typed.
  live searched_rows = if complaints_in is some(numbers_of)
      and searching.complaint_number(@search) is some(number) {
    @all_rows
      .filter(row => numbers_of(row.record).has(number))
      .map(row => Listed { ..row, labels: @search })
  } else {
    @all_rows
  }

  live table = data_table.table(
    @searched_rows,
    row => row.id,
    columns,
    Query { ..@query, search: @search },
    default_sort: default_sort,
    on.query: @query = value,
  )

  // The table's own toolbar would put the standard form in the search box in the middle of a word,
  // which moves the caret and upsets an input method. So this one has a box of its own, with the id
  // by which the table gives it the focus.
  live search_id: HtmlName = "table-search-{@table.id}"

  <div class="table-layout">
    <div class="table-toolbar">
      <input
        id={@search_id}
        type="search"
        aria-label="Search"
        placeholder="Search"
        value={@query.search}
        on.input={@table.show(@query.with_search(value))}
      />
      for column in columns.filter(it => it.filter) key column.field {
        <data_table.Filter table={@table} field={column.field}/>
      }
      if @query.is_filtered() {
        <button
          type="button"
          class="table-quiet-button"
          on.click={
            @table.show(@query.unfiltered())
            Window.focus(@search_id)
          }
        >
          "Reset"
        </button>
      }
      <div class="table-toolbar-end"><data_table.ColumnChooser table={@table}/></div>
    </div>
    <data_table.Table table={@table} label={label} empty={empty}>
      // `stet build` refuses a `cell` or a `row` here that calls our `cell`, so this draws the
      // body.
      view body() {
        <data_table.Rows table={@table}>
          view row(index, row) {
            <data_table.TableRow table={@table} index={index} row={row}>
              view cell(shown, field) { cell(shown.record, field) }
            </data_table.TableRow>
          }
        </data_table.Rows>
      }
    </data_table.Table>
    <data_table.Footer table={@table}/>
  </div>
}
