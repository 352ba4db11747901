// An application's days, drawn like the log of a drill core: today is at the surface, and the
// recovery day is the first solid bed on the way down.
import icons { Icon }
import locale
import time { Date }
import extra/data_table { column }
import ../../share/backup_name
import ../../src/day_log { Cell, Day, DayLog }
import ../../src/standing { Standing }
import ./marks { StandingIcon, word_for }

pub view DayLogTable(id: Text, log: DayLog, recovery_day: Date?) {
  live table = data_table.table(log.days, row => "{row.day}", columns(log.databases))

  <section class="day-log">
    <header class="row">
      <h2>"Day by day"</h2>
      <Pager id={id} log={log} recovery_day={recovery_day}/>
    </header>
    <data_table.Table table={@table} label="Day by day" cards={false}>
      view cell(row, field) {
        if field.to_int() is some(position) {
          name = backup_name.write(log.databases.get(position) else "", row.day)
          <Tile cell={row.cells.get(position) else none} name={name}/>
        } else if field == "day" {
          <span class="weekday">{locale.date(row.day, :short_weekday)}</span>
          " {locale.date(row.day, :month_and_day)}"
        } else {
          <Together row={row} recovery_day={recovery_day}/>
        }
      }
    </data_table.Table>
    <Legend/>
  </section>
}

// A database's column is named by its position.
fn columns(databases: [Text]) -> List<data_table.Column> {
  var all: List<data_table.Column> = [column("day", "Day", sortable: false)]
  for position, name in databases {
    all.push(column("{position}", name, cell_class: "tile-cell", has_data: false))
  }

  all.push(column("verdict", "Together", sortable: false))
  all
}

view Tile(cell: Cell?, name: Str) {
  if cell is some(found) {
    is_flagged = found.has_failure and found.standing is not :failed
    label = "{name}: {word_for(found.standing)}{if is_flagged { ", with a failure on record" } else { "" }}"
    <a
      class="tile is-{found.standing.name}"
      class.flagged={is_flagged}
      href="/backups/{found.backup_id}"
      aria-label={label}
      data-tip={label}
    >
      <StandingIcon standing={found.standing}/>
    </a>
  } else {
    <span class="tile is-missing" role="img" aria-label="{name}: No backup"></span>
  }
}

view Together(row: Day, recovery_day: Date?) {
  live is_lost = recovery_day.map(day => day < row.day) else true
  live to_test = row.cells.count(cell => cell?.standing == :untested)

  match row.verdict {
    :proven if row.day == recovery_day => <strong class="verdict is-proven recovery-day">
      "Recovery day"
    </strong>
    :proven => <span class="verdict is-proven">"Proven"</span>
    :untested if @is_lost => <strong class="verdict is-untested">"{@to_test} to test"</strong>
    :untested => <span class="verdict">"Untested"</span>
    :failed => <span class="verdict is-failed">"Trial failed"</span>
    :incomplete => <span class="verdict">"Backup missing"</span>
  }
}

view Pager(id: Text, log: DayLog, recovery_day: Date?) {
  <nav class="row end" aria-label="Days">
    if log.days.first() is some(top) { <span class="muted">"Up to {locale.date(top.day)}"</span> }
    if recovery_day is some(day) and not log.days.any(row => row.day == day) {
      <a class="button ghost small" href="/applications/{id}?until={day}">
        "Find the recovery day"
      </a>
    }
    if log.later is some(day) {
      <a class="button small" href="/applications/{id}?until={day}">
        <Icon name={icons.chevron_up}/>"Later"
      </a>
    }
    if log.earlier is some(day) {
      <a class="button small" href="/applications/{id}?until={day}">
        <Icon name={icons.chevron_down}/>"Earlier"
      </a>
    }
  </nav>
}

view Legend() {
  <p class="legend">
    for standing in Standing.all {
      <span>
        <span class="tile is-{standing.name}"><StandingIcon standing={standing}/></span>
        {word_for(standing)}
      </span>
    }
    <span><span class="tile is-missing"></span>"No backup"</span>
    <span><span class="tile is-proven flagged"></span>"Failure on record"</span>
  </p>
}
