// The server's routes.
import server/backend
import server/http
import ../share/limits { Limit }
import ./account
import ./account_mail
import ./actor_accounts
import ./bookings
import ./cast
import ./catching_up
import ./drafts
import ./history
import ./overview
import ./pasting
import ./people
import ./reset
import ./run_sheet
import ./script
import ./script_table
import ./sessions
import ./shortfall
import ./state { database }
import ./ticks

// To keep one user from filling the server, add `calls_per_tenant` (`stet doc OVERLOAD`).
pub fn config() -> http.Config {
  http.Config {
    logged_params: ["id"],  // The log shows each mutation's id, so it mustn't be a secret.
  }
}

const for_a_paste = http.Options { max_body: Limit.paste_cell_bytes.most }

// A draft may be the whole script, and "Tick down to here" may send a whole list.
const for_many_lines = http.Options { max_body: Limit.draft_cell_bytes.most }

const for_whole_script = http.Options { memory: limits.whole_script_memory }

// A file's add_routes serves its queries and mutations.
pub fn add(edit router: backend.Router) {
  account.add_routes(edit router)
  actor_accounts.add_routes(edit router)
  bookings.add_routes(edit router)
  cast.add_routes(edit router)
  router.with(for_many_lines, group => catching_up.add_routes(edit group))
  history.add_routes(edit router)
  people.add_routes(edit router)
  reset.add_routes(edit router)
  script.add_routes(edit router)
  ticks.add_routes(edit router)
  router.with(for_whole_script, group => {
    group.with(for_many_lines, inner => drafts.add_routes(edit inner))
    overview.add_routes(edit group)
    group.with(for_a_paste, inner => pasting.add_routes(edit inner))
    run_sheet.add_routes(edit group)
    script_table.add_routes(edit group)
    sessions.add_routes(edit group)
    shortfall.add_routes(edit group)
  })

  backend.add_sign_out(edit router, database)
  router.background(() => account_mail.send_links(database))
}

// Says who sent each request.
pub fn identify(request: backend.Credentials) -> backend.Identity {
  backend.identify(request, database.members())
}
