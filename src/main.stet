// Starts the slitting register. NOTES.md lists the rules that must always hold, state.stet and
// state/ have the data, rules.stet checks each change to it, and access.stet says who may do what.

import cores
import settings
import system
import server/config
import server/http
import server/saved_state
import ./access
import ./cuts
import ./defects
import ./reels
import ./releases
import ./roll_search
import ./rolls
import ./staff
import ./state { database }

fn add_routes(edit router: http.Router<Text>, staff_file: Path) {
  reels.add_routes(edit router)
  cuts.add_routes(edit router)
  rolls.add_routes(edit router)
  roll_search.add_routes(edit router)
  defects.add_routes(edit router)
  releases.add_routes(edit router)
  router.health("/healthz", () => not staff.current_tokens(staff_file).names().is_empty())
  router.background(() => staff.watch(staff_file))
}

fn main() {
  // Only the health check is open to someone who hasn't signed in.
  claim before http.Router.adds(_, route, _) {
    route.entry is :credential or route.text == "GET /healthz"
  }

  system.private_file_modes()  // so that this machine's other users can't read what it saves
  host = settings.host("HOST") else "127.0.0.1"
  port = settings.port("PORT") else 8080
  staff_file = settings.path("STAFF_FILE") else "staff.txt"
  http_config = http.Config { max_body: 65_536, logged_params: ["id"] }

  // Check the settings first, since opening the data may upgrade it, and that can't be undone.
  http_config.validate(host)

  // An invalid file stops the start. One that only lists nobody doesn't, as staff may be added
  // later.
  _ = staff.read_valid(staff_file)
  with staff.Latest = staff.LatestReading(), saved_state.Store = database.open() {
    cores.each(config.core_count(port), _ => {
      http.serve(
        host,
        port,
        http_config,
        request => access.sign_in(request, staff_file),
        http.coded_errors,
        router => add_routes(edit router, staff_file),
        store: database.upkeep(),
      )
    })
  }
}
