// A service that finds a customer's door by asking about landmarks, and gives couriers directions
// to it. NOTES.md lists the rules that must always hold, and README.md says what checks each one.

import cores
import settings
import system
import server/auth
import server/config
import server/http
import server/members
import server/private_rows
import server/saved_state
import ./access
import ./accounts
import ./addresses
import ./areas
import ./confirming
import ./corrections
import ./deliveries
import ./mapping
import ./privacy
import ./state { admin_role, database }

// An address and its finds can only be opened by these, whose own claims say for whom.
claim never uses private_rows.read_as except [
  access.address_to_read,
  access.address_to_change,
  access.finds_to_read,
  access.delivery,
]

fn add_routes(edit router: http.Router<Text>) {
  accounts.add_routes(edit router)
  areas.add_routes(edit router)
  mapping.add_routes(edit router)
  addresses.add_routes(edit router)
  deliveries.add_routes(edit router)
  confirming.add_routes(edit router)
  corrections.add_routes(edit router)
  router.health("/healthz", () => true)
}

fn sign_in(request: http.SignInRequest) -> auth.SignIn<Text> {
  members.identify_caller(request, database.members())
}

// HOSTS lists the names that the server answers to, and DATA is the folder for its data.
fn main() {
  system.private_file_modes()  // so that this machine's other users can't read what it saves
  host = settings.host("HOST") else "127.0.0.1"
  port = settings.port("PORT") else 8080

  http_config = http.Config {
    max_body: 65_536,
    staff_role: admin_role,
    logged_params: ["area", "landmark"],
  }

  // Check the settings first, since opening the data may upgrade it, and that can't be undone.
  http_config.validate(host)
  with saved_state.Store = database.open() {
    members.add_admin_from_env("ADMIN_NAME", "ADMIN_PASSWORD", database, role: admin_role)
    cores.each(config.core_count(port), _ => {
      http.serve(
        host,
        port,
        http_config,
        sign_in,
        http.coded_errors,
        add_routes,
        store: database.upkeep(),
      )
    })
  }
}
