// A server for shared dashboards, which merges edits that were made on stale copies.
//
// An edit comes in by edits.stet, as actions or as a whole layout whose moves intent.stet works
// out. merge.stet replays it on the Board of board.stet, whose claims hold the rules about tiles,
// and view.stet shows the result. The geometry is in grid.stet (rising), arrange.stet (pushing) and
// flow.stet (wrapping), and hand_order.stet keeps the order that was set by hand.
//
// history.stet says what each revision did. undo.stet takes one back, through the Board's methods
// in restore.stet, and restack.stet fits a tile back into its old order, on wide or any other
// screen.
//
// A file whose name ends in _terms or _lemmas is for claims and their proofs.

import cores
import settings
import system
import server/auth
import server/config
import server/http
import server/members
import server/private_rows
import server/saved_state
import ./access
import ./accounts
import ./dashboards
import ./edits
import ./state { database }
import ./team

// A dashboard's rows can only be read for one of its members, or by the rules that check a change.
// That takes this claim and the two in src/access.stet.
claim never uses private_rows.read_as except [access.reader_of, access.writer_of, state.State.rules]

fn add_routes(edit router: http.Router<Text>) {
  accounts.add_routes(edit router)
  dashboards.add_routes(edit router)
  edits.add_routes(edit router)
  team.add_routes(edit router)
  router.health("/healthz", () => true)
}

fn sign_in(request: http.SignInRequest) -> auth.SignIn<Text> {
  members.identify_caller(request, database.members())
}

// HOSTS lists the names that the server answers to, and DATA is the folder for its data.
fn main() {
  system.private_file_modes()  // so that this machine's other users can't read what it saves
  host = settings.host("HOST") else "127.0.0.1"
  port = settings.port("PORT") else 8080

  http_config = http.Config {
    max_body: 65_536,
    logged_params: ["id"],  // The log shows each write's :id, so it mustn't be a secret.
  }

  // Check the settings first, since opening the data may upgrade it, and that can't be undone.
  http_config.validate(host)
  with saved_state.Store = database.open() {
    // Up to four cores serve requests. They share what's provided above, and each has its own
    // copy of anything that's created inside this call.
    cores.each(config.core_count(port), _ => {
      http.serve(
        host,
        port,
        http_config,
        sign_in,
        http.coded_errors,
        add_routes,
        store: database.upkeep(),
      )
    })
  }
}
