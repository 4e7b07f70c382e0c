// A service that moves olympiad workstations through a contest. NOTES.md lists the rules that must
// always hold, and README.md says what checks each of them.

import cores
import settings
import system
import server/config
import server/http
import server/saved_state
import ./access
import ./check_in
import ./contest_routes
import ./judging
import ./release
import ./secrets
import ./state { database, upgrade_old_data }
import ./workstation_routes

fn add_routes(edit router: http.Router<Text>) {
  workstation_routes.add_routes(edit router)
  check_in.add_routes(edit router)
  contest_routes.add_routes(edit router)
  judging.add_routes(edit router)
  release.add_routes(edit router)
}

pub fn main() {
  system.private_file_modes()  // Other users of this machine mustn't read the solutions.
  host = settings.host("HOST") else "127.0.0.1"
  port = settings.port("PORT") else 8080
  staff = access.read_staff_tokens()
  http_config = http.Config { max_body: 65_536, calls_per_tenant: access.calls_per_workstation }

  // Check the settings first, since opening the data may upgrade it, and that can't be undone.
  http_config.validate(host)
  with saved_state.Store = database.open() {
    upgrade_old_data()
    cores.each(config.core_count(port), _ => {
      http.serve(
        host,
        port,
        http_config,
        request => access.sign_in(staff, request),
        http.coded_errors,
        add_routes,
        store: database.upkeep(),
      )
    })
  }
}
