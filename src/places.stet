// The places that backups are kept in, and for how long. Everyone sees them, and a lead sets the
// periods.
import calls { Seen }
import fields
import server/backend { Now, Staff, Tx, User }
import ./effect { Effect }
import ./records { Backup, Period, Place, last_day_of, reading_of }
import ./signatures { Signature }
import ./state { Logbook, State }

pub data Listed { key id: Text, name: Text, period: Period?, changed: Signature? }

pub Listed is fields.Fields

// Gives each place that has a backup, in the order of their names.
export query list(user: User, db: State) -> List<Listed> {
  book = db.logbook(user)
  var found = List<Listed>()
  while place_after(book, found.last()?.id) is some(id) {
    saved = book.places.get(id)
    changed = saved.map(place => Signature(db, place.changed))
    found.push(Listed { id, name: book.place_name(id), period: saved?.period, changed })
  }

  found
}

// This skips the rest of a place's backups without reading them.
fn place_after(book: Logbook, id: Text?) -> Text? {
  next = try book.backups.all_by(it => it.kept_at).after(id).limit(1).values().first()
  reading_of(next.location)
}

export query effect_of(
  lead: Staff,
  db: State,
  now: Now,
  place_id: Text,
  period: Period?,
) -> Effect {
  book = db.logbook(User.of_staff(lead))
  Effect(book, book.today(now), place_id, period)
}

// The server's log shows any parameter that's called `id`, and shouldn't say where backups are.
export mutation set_period(
  lead: Staff,
  edit db: State,
  edit tx: Tx,
  place_id: Text,
  period: Period?,
  seen: Seen<Effect>,
) {
  edit book = db.logbook_to_edit(User.of_staff(lead))
  _ = book.place_name(place_id)
  today = book.today(tx.now)
  seen.check_unchanged(Effect(book, today, place_id, period))
  if period != book.places.get(place_id)?.period {
    book.places.put(place_id, Place { period, changed: state.stamp(tx) })
  }

  for (id, backup) in book.backups.all_with_key(it => it.kept_at, place_id).to_list() {
    // One that has expired is gone, and a longer period can't bring it back.
    if backup.is_expired(today) { continue }
    book.backups.put(id, Backup { ..backup, last_day: last_day_of(backup.day, period) })
  }
}
