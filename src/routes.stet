// The server's routes.
import server/backend
import server/http
import ./account
import ./account_mail
import ./book
import ./borrowing
import ./gaps
import ./lists
import ./measurements
import ./people
import ./price_list
import ./prices
import ./renames
import ./reset
import ./review
import ./seasons
import ./state { database }
import ./submissions
import ./workings

pub fn config() -> http.Config {
  http.Config {
    logged_params: ["id"],  // The log shows each mutation's id, so it mustn't be a secret.
  }
}

// A file's add_routes serves its queries and mutations.
pub fn add(edit router: backend.Router) {
  account.add_routes(edit router)
  book.add_routes(edit router)
  borrowing.add_routes(edit router)
  gaps.add_routes(edit router)
  lists.add_routes(edit router)
  measurements.add_routes(edit router)
  people.add_routes(edit router)
  price_list.add_routes(edit router)
  prices.add_routes(edit router)
  renames.add_routes(edit router)
  reset.add_routes(edit router)
  review.add_routes(edit router)
  seasons.add_routes(edit router)
  submissions.add_routes(edit router)
  workings.add_routes(edit router)
  backend.add_sign_out(edit router, database)
  router.background(() => account_mail.send_codes(database))
  router.background(() => account_mail.send_links(database))
}

// Says who sent each request.
pub fn identify(request: backend.Credentials) -> backend.Identity {
  backend.identify(request, database.members())
}
