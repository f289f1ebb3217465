// The server's routes.
import server/backend
import server/http
import ./account
import ./account_mail
import ./assignments
import ./courses
import ./marking
import ./my_courses
import ./my_work
import ./people
import ./progress
import ./reset
import ./returning
import ./roster
import ./state { database }
import ./zeros

pub fn config() -> http.Config {
  http.Config {
    logged_params: ["id"],  // The log shows each mutation's id, so it mustn't be a secret.
  }
}

// A file's add_routes serves its queries and mutations.
pub fn add(edit router: backend.Router) {
  account.add_routes(edit router)
  assignments.add_routes(edit router)
  courses.add_routes(edit router)
  marking.add_routes(edit router)
  my_courses.add_routes(edit router)
  my_work.add_routes(edit router)
  people.add_routes(edit router)
  progress.add_routes(edit router)
  reset.add_routes(edit router)
  returning.add_routes(edit router)
  roster.add_routes(edit router)
  zeros.add_routes(edit router)
  backend.add_sign_out(edit router, database)
  router.background(() => account_mail.send_codes(database))
  router.background(() => account_mail.send_links(database))
}

// Says who sent each request.
pub fn identify(request: backend.Credentials) -> backend.Identity {
  backend.identify(request, database.members())
}
