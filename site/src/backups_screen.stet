// Every backup in the log, to search and filter.
import locale
import extra/data_table { DataTable, FilterOption, Query, column }
import ../../src/backups
import ../../src/calendar
import ../../src/databases
import ../../src/standing { Standing }
import ./layout { Shell }
import ./marks { PastFailures, StandingBadge, word_for }
import ./record_backups { RecordBackups }

view BackupsScreen(
  edit search: Text = "",
  edit filter: Text = "",
  edit sort: Text = "",
  edit page: Int = 1,
  edit page_size: Int = 25,
) at "/backups" in Shell {
  live found = await Server.backups.list(Query {
    search: @search,
    filter: @filter,
    sort: @sort,
    page: @page,
    page_size: @page_size,
  })

  live choices = await Server.databases.list()
  live today = await Server.calendar.today()
  live query = Query {
    search: @search,
    filter: @filter,
    sort: @sort,
    page: @page,
    page_size: @page_size,
  }

  live table = data_table.table(
    @found.rows,
    backup => backup.id,
    columns(@choices),
    @query,
    default_sort: "-day",
    server_total: @found.total,
    is_loading: @found.query != @query,
    on.query: (@search, @filter, @sort, @page, @page_size) = value.parts(),
  )

  <title>"Backups"</title>
  <header>
    <hgroup>
      <h1>"Backups"</h1>
      <p>"Open one to see its trials, or to add yours."</p>
    </hgroup>
    <RecordBackups today={@today}/>
  </header>
  <DataTable table={@table} label="Backups" empty="No backups have been recorded yet.">
    view cell(backup, field) {
      match field {
        "database" => <a class="row-link" href="/backups/{backup.id}">{backup.database}</a>
        "day" => "{locale.date(backup.day)}"
        "standing" => {
          <StandingBadge standing={backup.standing}/>
          <PastFailures standing={backup.standing} count={backup.failures}/>
        }
        else => "{@table.cell_text(backup, field)}"
      }
    }
  </DataTable>
}

fn columns(choices: [databases.Listed]) -> List<data_table.Column> {
  names = choices.map(database => FilterOption { value: database.id, label: database.details.name })
  standings = Standing.all.map(it => FilterOption { value: it.name, label: word_for(it) })
  [
    column("database", "Database", sortable: false, options: names),
    column("day", "Day"),
    column("standing", "Standing", sortable: false, options: standings),
    column("location", "Kept at", sortable: false, cell_class: "wrap"),
    column("recorded.name", "Recorded by", sortable: false, cell_class: "wide-only"),
  ]
}
