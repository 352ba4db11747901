// The first screen, which has every application.
import icons { Icon }
import ../../src/account
import ../../src/applications
import ./application_forms { NewApplication }
import ./layout { Shell }

view OverviewScreen() at "/" in Shell {
  live all = await Server.applications.list()
  live is_lead = await Server.account.is_lead()
  var is_adding = false

  <title>"Overview"</title>
  <header>
    <h1>"Overview"</h1>
    if @is_lead {
      <button on.click={@is_adding = true}><Icon name={icons.plus}/>"Add an application"</button>
    }
  </header>
  for listed in @all {
    <h2><a href="/applications/{listed.id}">{listed.details.name}</a></h2>
  }
  if @is_adding { <NewApplication on.close={@is_adding = false}/> }
}
