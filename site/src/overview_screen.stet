// The first screen, which has every application.
import icons { Icon }
import ../../src/account
import ../../src/applications
import ../../src/calendar
import ./application_forms { NewApplication }
import ./layout { Shell }
import ./time_zone { Today }

view OverviewScreen() at "/" in Shell {
  live all = await Server.applications.list()
  live today = await Server.calendar.today()
  live zone = await Server.calendar.zone()
  live is_lead = await Server.account.is_lead()
  var is_adding = false

  <title>"Overview"</title>
  <header>
    <hgroup>
      <h1>"Overview"</h1>
      <Today today={@today} zone={@zone} may_change={@is_lead}/>
    </hgroup>
    if @is_lead {
      <button on.click={@is_adding = true}><Icon name={icons.plus}/>"Add an application"</button>
    }
  </header>
  for listed in @all {
    <h2><a href="/applications/{listed.id}">{listed.details.name}</a></h2>
  }
  if @is_adding { <NewApplication on.close={@is_adding = false}/> }
}
