// The Complaints screen: every complaint, to search and filter. The address keeps the search, so it
// can be shared.
import icons { Icon }
import extra/data_table { DataTable, FilterOption, Query }
import ../../share/days { date_text }
import ../../src/complaint { Stage }
import ../../src/register
import ./shell { Shell }
import ./summary_parts { HeadlineLink, Progress, StageNote }
import ./words { stage_title }

view RegisterScreen(
  edit search: Text = "",
  edit filter: Text = "",
  edit sort: Text = "",
  edit page: Int = 1,
  edit page_size: Int = 25,
) at "/complaints" in Shell {
  live query = Query {
    search: @search,
    filter: @filter,
    sort: @sort,
    page: @page,
    page_size: @page_size,
  }

  live found = await Server.register.list(Query {
    search: @search,
    filter: @filter,
    sort: @sort,
    page: @page,
    page_size: @page_size,
  })

  live table = data_table.table(
    @found.rows,
    summary => "{summary.number}",
    columns(),
    @query,
    default_sort: "-number",
    server_total: @found.total,
    is_loading: @found.query != @query,
    on.query: (@search, @filter, @sort, @page, @page_size) = value.parts(),
  )

  <title>"Complaints"</title>
  <header>
    <hgroup>
      <h1>"Complaints"</h1>
      <p>"Search by words from the headline or the complaint, or by #number."</p>
    </hgroup>
    <a class="button primary" href="/new-complaint"><Icon name={icons.plus}/>"New complaint"</a>
  </header>
  <DataTable table={@table} label="Complaints" empty="No complaint has been passed on yet.">
    view cell(summary, field) {
      match field {
        "headline" => <HeadlineLink number={summary.number} headline={summary.headline}/>
        "number" => "#{summary.number}"
        "stage" => <StageNote summary={summary}/>
        "progress" => if summary.stage is :being_corrected | :resolved {
          <Progress summary={summary}/>
        }
        "source" => "{summary.source}"
        else => "{date_text(summary.received_on)}"
      }
    }
  </DataTable>
}

fn columns() -> List<data_table.Column> {
  stages = Stage.all.map(stage => FilterOption { value: stage.name, label: stage_title(stage) })
  [
    data_table.column("headline", "Story", sortable: false, cell_class: "wrap"),
    data_table.column("number", "Number"),
    data_table.column("stage", "Stage", sortable: false, options: stages),
    data_table.column("progress", "Editions corrected", has_data: false),
    data_table.column("source", "From", sortable: false),
    data_table.column("received_on", "Received", sortable: false),
  ]
}
