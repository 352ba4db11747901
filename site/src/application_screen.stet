// One application.
import calls
import icons { Icon }
import router
import widgets/dialog
import ../../src/account
import ../../src/applications { Details }
import ./application_forms { ApplicationEditor }
import ./layout { Shell }

view ApplicationScreen(id: Text) at "/applications/{id}" in Shell {
  live details = await Server.applications.one(id)
  live is_lead = await Server.account.is_lead()

  <title>{@details.name}</title>
  <header>
    <hgroup>
      <h1>{@details.name}</h1>
      <p>{@details.description}</p>
    </hgroup>
    if @is_lead { <LeadActions id={id} details={@details}/> }
  </header>
}

view LeadActions(id: Text, details: Details) {
  live decision = calls.deciding_on(details)
  var is_editing = false

  action remove() {
    skip if running

    detail = "Its databases stay in the log, with their backups and trials."
    question = "Remove {details.name}?"
    if await dialog.confirm(question, detail, accept: "Remove it", is_destructive: true) {
      await Server.applications.remove(id, @decision.seen)
      router.replace("/")
    }
  }

  <div class="row">
    <button on.click={@is_editing = true}><Icon name={icons.pencil}/>"Edit"</button>
    <button class="ghost" on.click={remove()}>"Remove"</button>
  </div>
  if @is_editing {
    <ApplicationEditor id={id} details={details} on.close={@is_editing = false}/>
  }
}
