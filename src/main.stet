// Beds on the Platform books work teams onto an offshore platform. NOTES.md lists what must always
// hold, and README.md says what's proved and what's only tested.
import cores
import settings
import system
import server/auth
import server/config
import server/http
import server/members
import server/saved_state
import ./absence_routes
import ./access { manager_role }
import ./accounts
import ./duty_routes
import ./flight_routes
import ./grounding_routes
import ./job_routes
import ./night_routes
import ./outage_routes
import ./refusal
import ./site_routes
import ./state { database }
import ./worker_routes

// Only a manager removes an account, by any route.
claim before members.remove_account(_, _, _, _) inside http.run_route {
  access.require_manager returned _
}

fn add_routes(edit router: http.Router<Text>) {
  accounts.add_routes(edit router)
  site_routes.add_routes(edit router)
  worker_routes.add_routes(edit router)
  absence_routes.add_routes(edit router)
  duty_routes.add_routes(edit router)
  flight_routes.add_routes(edit router)
  job_routes.add_routes(edit router)
  outage_routes.add_routes(edit router)
  grounding_routes.add_routes(edit router)
  night_routes.add_routes(edit router)
  router.health("/healthz", () => true)
}

fn sign_in(request: http.SignInRequest) -> auth.SignIn<Text> {
  members.identify_caller(request, database.members())
}

// One change may rewrite two years of lists, and has to be saved whole. It's the limits in NOTES.md
// that bound its size.
const store_options = saved_state.Options { max_change_bytes: system.no_limit }

pub fn main() {
  system.private_file_modes()  // so that this machine's other users can't read what it saves
  host = settings.host("HOST") else "127.0.0.1"
  port = settings.port("PORT") else 8080
  http_config = http.Config {
    max_body: 65_536,
    staff_role: manager_role,
    // One change may replan two years of a full platform. That usually takes a second or two, but
    // can take 15 with every limit reached at once.
    cpu: 60s,
    time_limit: 2m,
    // A change holds all that it writes, so this goes with `store_options`.
    memory: system.no_limit,
    logged_params: ["name", "badge", "id", "date"],
  }

  // Check the settings first, since opening the data may upgrade it, and that can't be undone.
  http_config.validate(host)
  with saved_state.Store = database.open(store_options) {
    accounts.add_manager_from_settings()
    cores.each(config.core_count(port), _ => {
      http.serve(
        host,
        port,
        http_config,
        sign_in,
        refusal.respond,
        add_routes,
        store: database.upkeep(),
      )
    })
  }
}
