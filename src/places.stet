// The places that backups are kept in, and for how long. Everyone sees them, and a lead sets the
// periods.
import calls { Seen }
import fields
import time { Date }
import server/backend { Now, Staff, Tx, User }
import ./brief
import ./effect { Effect }
import ./place_names
import ./records { Backup, Period, Place, last_day_of }
import ./signatures { Signature }
import ./state { Logbook, State }

pub data Listed { key id: Text, name: Text, period: Period?, changed: Signature? }

pub Listed is fields.Fields

// Gives them in the order of their names.
export query list(user: User, db: State) -> List<Listed> {
  book = db.logbook(user)
  place_names.all_listed(book).map(((id, name)) => {
    saved = book.places.get(id)
    changed = saved.map(place => Signature(db, place.changed))
    Listed { id, name, period: saved?.period, changed }
  })
}

export query effect_of(
  lead: Staff,
  db: State,
  now: Now,
  place_id: Text,
  period: Period?,
) -> Effect {
  book = db.logbook(User.of_staff(lead))
  Effect(book, book.today(now), place_id, period)
}

// The server's log shows any parameter that's called `id`, and shouldn't say where backups are.
export mutation set_period(
  lead: Staff,
  edit db: State,
  edit tx: Tx,
  place_id: Text,
  period: Period?,
  seen: Seen<Effect>,
) {
  claim if succeeds {
    user = User.of_staff(lead)
    (before, after) = ((old db).logbook(user), db.logbook(user))
    after.places.row(place_id)?.period == period
      and identical(after.trials, before.trials)
      and identical(after.links, before.links)
      and brief.follows_period(before, after, before.today(old tx.now), place_id, period)
  }

  edit book = db.logbook_to_edit(User.of_staff(lead))
  place_names.check_listed(book, place_id)
  today = book.today(tx.now)
  seen.check_unchanged(Effect(book, today, place_id, period))
  if period != book.places.get(place_id)?.period {
    book.places.put(place_id, Place { period, changed: state.stamp(tx) })
  }

  apply(edit book, today, place_id, period)
}

fn apply(edit book: Logbook, today: Date, place_id: Str, period: Period?) {
  claim brief.follows_period(old book, book, today, place_id, period)

  spec before = book
  kept_there = book.backups_at(place_id)
  for done, (id, backup) in kept_there {
    invariant every key: Text {
      book.backups.row(key)
        == if kept_there[..done].any(row => row.0 == key) {
          before.backups.row(key).map(it => brief.with_period(it, today, place_id, period))
        } else {
          before.backups.row(key)
        }
    }

    // One that has expired is gone, and a longer period can't bring it back.
    if backup.is_expired(today) { continue }
    book.backups.put(id, Backup { ..backup, last_day: last_day_of(backup.day, period) })
  }
}
