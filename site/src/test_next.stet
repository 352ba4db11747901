// The trials that would do the most good, across all of the applications.
import time { Date }
import ../../share/backup_name
import ../../src/outlook { Chance, Copies, Named }
import ./marks { OtherFailure, PastFailures, describe_last_day }

// One database and day to try, and what that would do for each application.
data Errand { day: Date, copies: Copies, gains: List<Gain> = [] }
data Gain { application: Text, trials: Int }

// An application's latest chance gains the most, and its quickest takes the fewest trials.
fn best_chances(chances: [Chance]) -> List<Chance> {
  latest = chances.first() else return []
  quickest = chances.min_by(chance => chance.to_test.size) else return []
  if quickest.day == latest.day { [latest] } else { [latest, quickest] }
}

// Puts first those that are closest to paying off, and then those that help more applications.
fn errands(all: [Named]) -> List<Errand> {
  var found = Map<(Date, Text), Errand>()
  for named in all {
    for chance in best_chances(named.outlook.chances) {
      gain = Gain { application: named.outlook.details.name, trials: chance.to_test.size }
      for copies in chance.to_test {
        errand = Errand { day: chance.day, copies }
        found.get_or_insert((chance.day, copies.database), errand).gains.push(gain)
      }
    }
  }

  found.values().sorted_by(errand => {
    (
      errand.gains.map(gain => gain.trials).min() else 0,
      -errand.gains.size,
      -errand.day.day_number(),
    )
  })
}

pub view TestNext(all: List<Named>) {
  live shown = errands(all)

  <section class="test-next">
    <h2>"Test next"</h2>
    if @shown.is_empty() {
      <p class="empty">"No untested backup could improve a recovery day."</p>
    }
    <ol class="list">
      for errand in @shown key (errand.day, errand.copies.database) { <ErrandRow errand={errand}/> }
    </ol>
  </section>
}

view ErrandRow(errand: Errand) {
  live name = backup_name.write_without_year(errand.copies.database, errand.day)
  live offered = errand.copies.backups.first()

  <li>
    <div>
      <strong>{@name}</strong>
      if @offered is some(backup) {
        <small>"At {backup.location} ({describe_last_day(backup.last_day)})"</small>
        <PastFailures standing={backup.standing} count={backup.failures}/>
        <OtherFailure has_failure={errand.copies.has_failure} shown={[backup]}/>
      }
      for gain in errand.gains key gain.application { <small>{describe(gain)}</small> }
    </div>
    if @offered is some(backup) {
      <a class="button small" href="/backups/{backup.id}" aria-label="Record a trial of {@name}">
        "Record trial"
      </a>
    }
  </li>
}

fn describe(gain: Gain) -> Text {
  if gain.trials == 1 { return "Would prove that day for {gain.application}" }
  "One of {gain.trials} trials for {gain.application}"
}
