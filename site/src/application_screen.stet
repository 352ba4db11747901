// One application: how far it can be recovered, and how to improve on that.
import calls
import icons { Icon }
import router
import time { Date }
import widgets/dialog
import ../../src/account
import ../../src/applications { Details }
import ../../src/calendar
import ../../src/day_log
import ../../src/outlook
import ./application_forms { ApplicationEditor }
import ./day_log_table { DayLogTable }
import ./layout { Shell }
import ./outlook_parts { Chances, Figures, RestoreSet }
import ./record_backups { RecordBackups }

view ApplicationScreen(id: Text, until: Date? = none) at "/applications/{id}" in Shell {
  live found = await Server.outlook.of(id)
  live log = await Server.day_log.of(id, until)
  live today = await Server.calendar.today()
  live is_lead = await Server.account.is_lead()
  live details = @found.details

  <title>{@details.name}</title>
  <header>
    <hgroup>
      <h1>{@details.name}</h1>
      <p>{@details.description}</p>
    </hgroup>
    <div class="row">
      if @is_lead { <LeadActions id={id} details={@details}/> }
      <RecordBackups today={@today} ticked={@details.needs}/>
    </div>
  </header>
  <Figures outlook={@found} today={@today}/>
  <div class="two-columns">
    <DayLogTable id={id} log={@log} recovery_day={@found.recovery_day}/>
    <div class="sections">
      <RestoreSet outlook={@found}/>
      <Chances outlook={@found} today={@today}/>
    </div>
  </div>
}

view LeadActions(id: Text, details: Details) {
  live decision = calls.deciding_on(details)
  var is_editing = false

  action remove() {
    skip if running

    detail = "Its databases stay in the log, with their backups and trials."
    question = "Remove {details.name}?"
    if await dialog.confirm(question, detail, accept: "Remove it", is_destructive: true) {
      await Server.applications.remove(id, @decision.seen)
      router.replace("/")
    }
  }

  <button class="ghost" on.click={remove()}>"Remove"</button>
  <button on.click={@is_editing = true}><Icon name={icons.pencil}/>"Edit"</button>
  if @is_editing {
    <ApplicationEditor id={id} details={details} on.close={@is_editing = false}/>
  }
}
