// Just Enough Temporary Access: a help desk that turns refused actions into temporary roles.
// NOTES.md lists the rules that must always hold.

import cores
import settings
import system
import server/auth
import server/config
import server/http
import server/members
import server/saved_state
import ./accounts
import ./backlog
import ./catalog_routes
import ./check_routes
import ./elevation_routes
import ./headroom { cpu_per_request, max_change_bytes }
import ./offer_routes
import ./policy { Rank }
import ./state { database }
import ./team_routes

fn add_routes(edit router: http.Router<Text>) {
  accounts.add_routes(edit router)
  check_routes.add_routes(edit router)

  // Searching or weighing the largest catalog takes most of a second. The report on missing roles
  // and taking a role from very many holders can each take several.
  router.with(http.Options { time_limit: 60s }, group => {
    catalog_routes.add_routes(edit group)
    team_routes.add_routes(edit group)
    offer_routes.add_routes(edit group)
    elevation_routes.add_routes(edit group)
  })

  router.background(() => backlog.work_through())
  router.health("/healthz", () => true)
}

fn sign_in(request: http.SignInRequest) -> auth.SignIn<Text> {
  members.identify_caller(request, database.members())
}

fn main() {
  system.private_file_modes()  // so that this machine's other users can't read what it saves
  host = settings.host("HOST") else "127.0.0.1"
  port = settings.port("PORT") else 8080
  http_config = http.Config {
    max_body: 65_536,
    cpu: cpu_per_request,
    staff_role: Rank.admin.level,
    logged_params: ["id"],
  }

  // Check the settings first, since opening the data may upgrade it, and that can't be undone.
  http_config.validate(host)
  with saved_state.Store = database.open(saved_state.Options { max_change_bytes }) {
    members.add_admin_from_env("ADMIN_NAME", "ADMIN_PASSWORD", database, role: Rank.admin.level)
    cores.each(config.core_count(port), _ => {
      http.serve(
        host,
        port,
        http_config,
        sign_in,
        http.coded_errors,
        add_routes,
        store: database.upkeep(),
      )
    })
  }
}
