// The server's routes.
import server/backend
import server/http
import server/jobs
import ./account
import ./account_mail
import ./catalog
import ./contests
import ./families
import ./papers
import ./people
import ./planning
import ./practice
import ./problems
import ./records
import ./regrouping
import ./reset
import ./results
import ./samples
import ./scores
import ./sitting
import ./stages
import ./state { database }
import ./students

// To keep one user from filling the server, add `calls_per_tenant` (`stet doc OVERLOAD`).
pub fn config() -> http.Config {
  http.Config {
    logged_params: ["id"],  // The log shows each mutation's id, so it mustn't be a secret.
  }
}

// A file's add_routes serves its queries and mutations.
pub fn add(edit router: backend.Router) {
  account.add_routes(edit router)
  catalog.add_routes(edit router)
  contests.add_routes(edit router)
  families.add_routes(edit router)
  papers.add_routes(edit router)
  people.add_routes(edit router)
  planning.add_routes(edit router)
  practice.add_routes(edit router)
  problems.add_routes(edit router)
  records.add_routes(edit router)
  regrouping.add_routes(edit router)
  reset.add_routes(edit router)
  results.add_routes(edit router)
  samples.add_routes(edit router)
  scores.add_routes(edit router)
  sitting.add_routes(edit router)
  stages.add_routes(edit router)
  students.add_routes(edit router)
  backend.add_sign_out(edit router, database)
  router.background(() => account_mail.send_codes(database))
  router.background(() => account_mail.send_links(database))
  router.background(
    () => jobs.when_due(database, db => db.stages.times(it => it.ends), stages.save_end)
  )
}

// Says who sent each request.
pub fn identify(request: backend.Credentials) -> backend.Identity {
  backend.identify(request, database.members())
}
