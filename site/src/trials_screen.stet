// Every trial in the log, to search and filter.
import locale
import extra/data_table { DataTable, FilterOption, Query, column }
import ../../share/backup_name
import ../../src/trial_log { Entry }
import ./layout { Shell }
import ./marks { OutcomeBadge, word_for }

view TrialsScreen(
  edit search: Text = "",
  edit filter: Text = "",
  edit sort: Text = "",
  edit page: Int = 1,
  edit page_size: Int = 25,
) at "/trials" in Shell {
  live found = await Server.trial_log.list(Query {
    search: @search,
    filter: @filter,
    sort: @sort,
    page: @page,
    page_size: @page_size,
  })

  live query = Query {
    search: @search,
    filter: @filter,
    sort: @sort,
    page: @page,
    page_size: @page_size,
  }

  live table = data_table.table(
    @found.rows,
    entry => entry.id,
    columns(),
    @query,
    server_total: @found.total,
    is_loading: @found.query != @query,
    on.query: (@search, @filter, @sort, @page, @page_size) = value.parts(),
  )

  <title>"Trials"</title>
  <header>
    <hgroup>
      <h1>"Trials"</h1>
      <p>"Every trial restore, the last recorded first. None is ever deleted."</p>
    </hgroup>
  </header>
  <DataTable table={@table} label="Trials" empty="No trials have been recorded yet.">
    view cell(entry, field) {
      match field {
        "database" => {
          <a class="row-link" href="/backups/{entry.backup_id}">
            {backup_name.write(entry.database, entry.backup_day)}
          </a>
        }
        "outcome" => <Result entry={entry}/>
        "tried_on" => "{locale.date(entry.tried_on)}"
        "standing" => <span class="verdict is-{entry.standing.name}">
          {word_for(entry.standing)}
        </span>
        else => "{@table.cell_text(entry, field)}"
      }
    }
  </DataTable>
}

fn columns() -> List<data_table.Column> {
  outcomes = [
    FilterOption { value: "worked", label: "Worked" },
    FilterOption { value: "failed", label: "Failed" },
  ]
  [
    column("database", "Backup", sortable: false),
    column("outcome", "Result", sortable: false, options: outcomes, cell_class: "card-top"),
    column("tried_on", "Tried on", sortable: false),
    column("engineer", "By", sortable: false),
    column("notes", "Notes", sortable: false, cell_class: "wrap"),
    column("standing", "Backup is now", sortable: false),
  ]
}

view Result(entry: Entry) {
  <OutcomeBadge outcome={entry.outcome}/>
  if entry.is_withdrawn {
    <small class="muted">" withdrawn"</small>
  } else if entry.is_corrected {
    <small class="muted">" corrected"</small>
  }
}
