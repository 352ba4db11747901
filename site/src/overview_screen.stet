// The first screen: where every application stands, and what to test next.
import icons { Icon }
import time { Date }
import ../../share/loss { Health, is_expiring }
import ../../src/account
import ../../src/calendar
import ../../src/day_log
import ../../src/outlook { Named }
import ./application_card { ApplicationCard, StripLegend }
import ./application_forms { NewApplication }
import ./layout { Shell }
import ./record_backups { RecordBackups }
import ./test_next { TestNext }
import ./time_zone { Today }

view OverviewScreen() at "/" in Shell {
  live all = await Server.outlook.all()
  live strips = await Server.day_log.strips()
  live today = await Server.calendar.today()
  live zone = await Server.calendar.zone()
  live is_lead = await Server.account.is_lead()
  var is_adding = false

  <title>"Overview"</title>
  <header>
    <hgroup>
      <h1>{headline(@all, @today)}</h1>
      <Today today={@today} zone={@zone} may_change={@is_lead}/>
    </hgroup>
    <div class="row">
      if @is_lead {
        <button on.click={@is_adding = true}>"Add an application"</button>
      }
      if not @all.is_empty() { <RecordBackups today={@today}/> }
    </div>
  </header>
  if @all.is_empty() {
    <FirstSteps is_lead={@is_lead}/>
  } else {
    <div class="two-columns">
      <section>
        <h2>"Applications"</h2>
        for named in @all.sorted_by(
          it => (Int(health_of(it, @today)), not needs_attention(it, @today))
        ) {
          days = @strips.first_where(strip => strip.application_id == named.id)?.days else []
          <ApplicationCard id={named.id} outlook={named.outlook} strip={days} today={@today}/>
        }
        <StripLegend/>
      </section>
      <TestNext all={@all}/>
    </div>
  }
  if @is_adding { <NewApplication on.close={@is_adding = false}/> }
}

fn health_of(named: Named, today: Date) -> Health {
  Health(named.outlook.recovery_day, today, named.outlook.details.target_days)
}

fn needs_attention(named: Named, today: Date) -> Bool {
  health_of(named, today) is not :within_target or is_expiring(named.outlook.lapse?.last_day, today)
}

fn headline(all: [Named], today: Date) -> Text {
  if all.is_empty() { return "Nothing is tracked yet" }
  match all.count(named => needs_attention(named, today)) {
    0 => "Every application is within its target"
    1 => "1 application needs attention"
    count => "{count} applications need attention"
  }
}

view FirstSteps(is_lead: Bool) {
  <ol class="first-steps">
    <li class="card">
      <Icon name={icons.database}/>
      <h2>"List the databases"</h2>
      <p>"A lead adds each one, such as drill holes or laboratory results."</p>
      if is_lead { <a href="/databases">"Start with the databases"</a> }
    </li>
    <li class="card">
      <Icon name={icons.layers}/>
      <h2>"Say what belongs together"</h2>
      <p>
        "A lead adds each application, with the databases that have to be restored to the same day."
      </p>
    </li>
    <li class="card">
      <Icon name={icons.flask_conical}/>
      <h2>"Record backups and trials"</h2>
      <p>
        "Once each of its databases has a backup from one day that restores, that day is proven."
      </p>
    </li>
  </ol>
}
