// The server's routes.
import server/backend
import server/http
import ./account
import ./account_mail
import ./applications
import ./backups
import ./bearing
import ./calendar
import ./databases
import ./day_log
import ./outlook
import ./people
import ./places
import ./reset
import ./state { database }
import ./trial_log
import ./trials

pub fn config() -> http.Config {
  http.Config {
    logged_params: ["id"],  // The log shows each mutation's id, so it mustn't be a secret.
  }
}

// A file's add_routes serves its queries and mutations.
pub fn add(edit router: backend.Router) {
  account.add_routes(edit router)
  applications.add_routes(edit router)
  backups.add_routes(edit router)
  bearing.add_routes(edit router)
  calendar.add_routes(edit router)
  databases.add_routes(edit router)
  day_log.add_routes(edit router)
  outlook.add_routes(edit router)
  people.add_routes(edit router)
  places.add_routes(edit router)
  reset.add_routes(edit router)
  trial_log.add_routes(edit router)
  trials.add_routes(edit router)
  backend.add_sign_out(edit router, database)
  router.background(() => account_mail.send_links(database))
}

// Says who sent each request.
pub fn identify(request: backend.Credentials) -> backend.Identity {
  backend.identify(request, database.members())
}
