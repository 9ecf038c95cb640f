// A service that offers a journal's manuscripts to referees, in waves.
//
// NOTES.md lists what must never happen, and `State.rules` checks every change against that. The
// decisions are made in conflicts.stet, panel.stet and waves.stet, and recruiting.stet acts on
// them. AGENTS.md says where everything else is.

import cores
import settings
import system
import server/auth
import server/config
import server/http
import server/members
import server/saved_state
import ./access
import ./accounts
import ./candidates
import ./manuscripts
import ./offers
import ./old_data
import ./people
import ./privacy
import ./recruiting
import ./referees
import ./state { database }

fn add_routes(edit router: http.Router<Text>) {
  accounts.add_routes(edit router)
  people.add_routes(edit router)
  referees.add_routes(edit router)
  manuscripts.add_routes(edit router)
  candidates.add_routes(edit router)
  offers.add_routes(edit router)
  router.background(() => recruiting.keep_advancing())
  router.health("/healthz", () => true)
}

fn sign_in(request: http.SignInRequest) -> auth.SignIn<Text> {
  members.identify_caller(request, database.members())
}

pub fn main() {
  system.private_file_modes()  // so that this machine's other users can't read what it saves
  host = settings.host("HOST") else "127.0.0.1"
  port = settings.port("PORT") else 8080
  http_config = http.Config {
    max_body: 262_144,
    staff_role: access.editor_role,
    logged_params: ["id"],  // A person's id may be an email address, so it isn't logged.
  }

  // Check the settings first, since opening the data may upgrade it, and that can't be undone.
  http_config.validate(host)
  with saved_state.Store = database.open() {
    members.add_admin_from_env("CHIEF_NAME", "CHIEF_PASSWORD", database, role: access.chief_role)
    old_data.mend()
    cores.each(config.core_count(port), _ => {
      http.serve(
        host,
        port,
        http_config,
        sign_in,
        http.coded_errors,
        add_routes,
        store: database.upkeep(),
      )
    })
  }
}
