// Which day it is for the team. At a mine in Perth, a morning's backup is from UTC's tomorrow.
import calls
import text_search
import time { Date }
import tzdata
import server/backend { Now, Staff, Tx, User }
import ./state { State }

// An open page asks this every few seconds, since it takes `now`.
export query today(user: User, db: State, now: Now) -> Date { db.logbook(user).today(now) }

export query zone(user: User, db: State) -> Text { db.logbook(user).time_zone }

export query find_zones(_user: User, _db: State, search: Text) -> List<Text> {
  var found = tzdata.names().filter(name => text_search.contains(name, search.replace(" ", "_")))
  found.truncate(8)
  found
}

export mutation set_zone(lead: Staff, edit db: State, edit tx: Tx, zone: Text) {
  if tzdata.load(zone) is none {
    fail calls.invalid("There's no such time zone.", field: "zone")
  }

  edit book = db.logbook_to_edit(User.of_staff(lead))
  today = book.today(tx.now)
  book.time_zone = zone
  day = book.today(tx.now)
  if not book.ends_by(day) {
    fail calls.invalid(
      "It's still {day} there, and the log has entries from a later day. Try again once that zone has caught up.",
      field: "zone",
    )
  }

  if book.would_revive(today, day) {
    fail calls.invalid(
      "It's still {day} there, so a backup that has expired would come back. Try again once that zone has caught up.",
      field: "zone",
    )
  }
}
