// A service that merges the reference lists of an edited volume's chapters into one bibliography,
// and rewrites the chapters' citations to match. NOTES.md lists the rules that must always hold.

import cores
import settings
import system
import server/auth
import server/config
import server/http
import server/members
import server/private_rows
import server/saved_state
import ./access
import ./routes/accounts
import ./routes/chapters
import ./routes/house_style
import ./routes/merges
import ./routes/people
import ./routes/queries
import ./routes/reviews
import ./routes/volumes
import ./rulings
import ./state { database }

// A saved row can only be read for the press that owns it. That takes this claim and those in
// access.stet. It trusts sign-in, and doesn't follow a row's contents once they've been read.
claim never uses private_rows.read_as except [access.viewer_for, access.writer_for]

// Only the editor's own ruling can merge references.
claim never uses rulings.Rulings.record except [reviews.rule_on_duplicates]

fn add_routes(edit router: http.Router<Text>) {
  accounts.add_routes(edit router)
  house_style.add_routes(edit router)
  volumes.add_routes(edit router)
  chapters.add_routes(edit router)
  people.add_routes(edit router)
  reviews.add_routes(edit router)
  queries.add_routes(edit router)
  merges.add_routes(edit router)
  router.health("/healthz", () => true)
}

fn sign_in(request: http.SignInRequest) -> auth.SignIn<Text> {
  members.identify_caller(request, database.members())
}

// HOSTS lists the names that the server answers to, and DATA is the folder for its data.
fn main() {
  system.private_file_modes()  // so that this machine's other users can't read what it saves
  host = settings.host("HOST") else "127.0.0.1"
  port = settings.port("PORT") else 8080

  http_config = http.Config {
    max_body: 65_536,
    logged_params: ["id"],  // The log shows each write's :id, so it mustn't be a secret.
  }

  // Check the settings first, since opening the data may upgrade it, and that can't be undone.
  http_config.validate(host)
  with saved_state.Store = database.open() {
    // Up to four cores serve requests. They share what's provided above, and each has its own
    // copy of anything that's created inside this call.
    cores.each(config.core_count(port), _ => {
      http.serve(
        host,
        port,
        http_config,
        sign_in,
        http.coded_errors,
        add_routes,
        store: database.upkeep(),
      )
    })
  }
}
