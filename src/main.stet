// A sewing pattern store that works out which sheets a sewer has to print. NOTES.md lists what must
// always hold, and README.md says what makes sure of each rule.

import cores
import settings
import system
import server/auth
import server/config
import server/http
import server/members
import server/private_rows
import server/saved_state
import ./access
import ./accounts
import ./drafts
import ./patterns
import ./pieces
import ./plans
import ./prints
import ./proofs/privacy
import ./proofs/removal
import ./sheets
import ./state { database }
import ./writes

// What a member has printed or staged can only be read for them, or by the rules.
claim never uses private_rows.read_as except [
  access.draft_for_caller,
  access.draft_for_writer,
  access.printed_by_caller,
  access.printed_by_writer,
  state.State.rules,
]

const store_options = saved_state.Options { files: sheets.quotas }

fn add_routes(edit router: http.Router<Text>) {
  accounts.add_routes(edit router)
  patterns.add_routes(edit router)
  sheets.add_routes(edit router)
  pieces.add_routes(edit router)
  drafts.add_routes(edit router)
  plans.add_routes(edit router)
  prints.add_routes(edit router)
  router.health("/healthz", () => true)
}

fn sign_in(request: http.SignInRequest) -> auth.SignIn<Text> {
  members.identify_caller(request, database.members())
}

// HOSTS lists the names that the server answers to, and DATA is the folder for its data.
fn main() {
  system.private_file_modes()  // so that this machine's other users can't read what it saves
  host = settings.host("HOST") else "127.0.0.1"
  port = settings.port("PORT") else 8080

  http_config = http.Config {
    max_body: 65_536,
    logged_params: ["id"],  // The log shows each write's :id, so it mustn't be a secret.
  }

  // Check the settings first, since opening the data may upgrade it, and that can't be undone.
  http_config.validate(host)
  with saved_state.Store = database.open(store_options) {
    // Up to four cores serve requests. They share what's provided above, and each has its own
    // copy of anything that's created inside this call.
    cores.each(config.core_count(port), _ => {
      http.serve(
        host,
        port,
        http_config,
        sign_in,
        http.coded_errors,
        add_routes,
        store: database.upkeep(),
        order: writes.NothingIgnored { max_body: http_config.max_body },
      )
    })
  }
}
