// A file store that rolls each client's folder forward to a new financial year. NOTES.md lists the
// rules that must always hold, and `State.rules` in state.stet holds every route to them.

import cores
import settings
import system
import server/attachments
import server/auth
import server/config
import server/http
import server/members
import server/saved_state
import ./account_routes
import ./client_routes
import ./folder_routes
import ./privacy
import ./roles { Role }
import ./roll_routes
import ./state { Admin, database }

// No route can call the roll without naming its preview.
claim never uses state.State.roll_forward except [roll_routes.roll_as_previewed]

// Nor can one remove an account without the check of who may.
claim never uses members.remove_account except [state.remove_account]
claim never uses members.delete_account

const client_quota = attachments.Options { max_bytes_per_owner: 50 << 30 }

fn add_routes(edit router: http.Router<Text>) {
  // A new route is for staff alone, until privacy.stet accounts for it.
  claim before http.Router.adds(_, route, _) {
    route.entry is :staff or privacy.accounts_for(route.text)
  }

  account_routes.add_routes(edit router)
  client_routes.add_routes(edit router)
  folder_routes.add_routes(edit router)
  roll_routes.add_routes(edit router)
  router.health("/healthz", () => true)
}

fn sign_in(request: http.SignInRequest) -> auth.SignIn<Text> {
  members.identify_caller(request, database.members())
}

fn find_admin() -> Admin {
  name = settings.text("ADMIN_NAME") else return Admin { id: none }
  Admin { id: database.members().by_name(name)?.id }
}

pub fn main() {
  system.private_file_modes()  // so that this machine's other users can't read what it saves
  host = settings.host("HOST") else "127.0.0.1"
  port = settings.port("PORT") else 8080
  http_config = http.Config {
    max_body: 65_536,
    staff_role: Role.accountant.rank,
    logged_params: ["client", "year", "id"],
  }

  // Check the settings first, since opening the data may upgrade it, and that can't be undone.
  http_config.validate(host)
  with saved_state.Store = database.open(saved_state.Options { files: client_quota }) {
    members.add_admin_from_env("ADMIN_NAME", "ADMIN_PASSWORD", database, Role.managing_partner.rank)
    with settings.Given = settings.give(find_admin()) {
      cores.each(config.core_count(port), _ => {
        http.serve(
          host,
          port,
          http_config,
          sign_in,
          http.coded_errors,
          add_routes,
          store: database.upkeep(),
        )
      })
    }
  }
}
