// Every backup in the log, to search and filter.
import extra/data_table { DataTable, FilterOption, Query, column }
import ../../src/backups
import ../../src/calendar
import ../../src/databases
import ./layout { Shell }
import ./record_backups { RecordBackups }

view BackupsScreen(
  edit search: Text = "",
  edit filter: Text = "",
  edit sort: Text = "",
  edit page: Int = 1,
  edit page_size: Int = 25,
) at "/backups" in Shell {
  live found = await Server.backups.list(Query {
    search: @search,
    filter: @filter,
    sort: @sort,
    page: @page,
    page_size: @page_size,
  })

  live choices = await Server.databases.list()
  live today = await Server.calendar.today()
  live query = Query {
    search: @search,
    filter: @filter,
    sort: @sort,
    page: @page,
    page_size: @page_size,
  }

  live table = data_table.table(
    @found.rows,
    backup => backup.id,
    columns(@choices),
    @query,
    default_sort: "-day",
    server_total: @found.total,
    is_loading: @found.query != @query,
    on.query: (@search, @filter, @sort, @page, @page_size) = value.parts(),
  )

  <title>"Backups"</title>
  <header>
    <hgroup>
      <h1>"Backups"</h1>
      <p>"Open one to see its trials, or to add yours."</p>
    </hgroup>
    <RecordBackups today={@today}/>
  </header>
  <DataTable table={@table} label="Backups" empty="No backups have been recorded yet."/>
}

fn columns(choices: [databases.Listed]) -> List<data_table.Column> {
  names = choices.map(database => FilterOption { value: database.id, label: database.details.name })
  [
    column("database", "Database", sortable: false, options: names),
    column("day", "Day"),
    column("location", "Kept at", sortable: false, cell_class: "wrap"),
    column("recorded_by", "Recorded by", sortable: false, cell_class: "wide-only"),
  ]
}
