// The places that backups are kept in, and for how long.
import icons { Icon }
import locale
import extra/data_table { actions_column, column }
import ../../src/account
import ../../src/places { Listed }
import ./layout { Shell }
import ./marks { days }
import ./period_editor { PeriodEditor }

view PlacesScreen() at "/places" in Shell {
  live all = await Server.places.list()
  live is_lead = await Server.account.is_lead()
  live table = data_table.table(@all, place => place.id, columns(@is_lead))
  var editing_id: Text? = none

  <title>"Places"</title>
  <header>
    <hgroup>
      <h1>"Places"</h1>
      <p>"Where backups are kept, and how long it is before they expire."</p>
    </hgroup>
  </header>
  <data_table.Table table={@table} label="Places" empty="No backups have been recorded yet.">
    view cell(place, field) {
      match field {
        "period" => <PeriodOf place={place}/>
        "changed" => <LastChange place={place}/>
        "actions" => <button
          class="ghost icon small"
          aria-label="Change the period of {place.name}"
          on.click={@editing_id = place.id}
        >
          <Icon name={icons.pencil}/>
        </button>
        else => <strong>{place.name}</strong>
      }
    }
  </data_table.Table>
  if @table.page_count > 1 { <data_table.Footer table={@table}/> }
  if @all.first_where(place => place.id == @editing_id) is some(place) {
    <PeriodEditor place={place} on.close={@editing_id = none}/>
  }
}

fn columns(is_lead: Bool) -> List<data_table.Column> {
  var shown: List<data_table.Column> = [
    column("name", "Place", cell_class: "wrap"),
    column("period", "Period"),
    column("changed", "Last changed", cell_class: "wrap", has_data: false),
  ]

  if is_lead { shown.push(actions_column("Actions", width: 96)) }
  shown
}

view PeriodOf(place: Listed) {
  if place.period is some(period) { {days(period)} } else { <span class="muted">"None"</span> }
}

view LastChange(place: Listed) {
  if place.changed is some(changed) {
    "By {changed.name} on {locale.date_time(changed.at)}"
  } else {
    <span class="muted">"Never"</span>
  }
}
