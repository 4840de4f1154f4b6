// A service that hands out water main shutoff jobs. NOTES.md lists what must never happen.
import cores
import settings
import system
import server/auth
import server/config
import server/http
import server/members
import server/saved_state
import ./accounts { planner_role }
import ./board { Board }
import ./bypassing
import ./claiming
import ./overview
import ./planning
import ./state { database, State }
import ./steps

// Each of these steps is somebody's word about the street, so only its own route may take it.
claim never uses Board.confirm_shut except [steps.confirm_shut]
claim never uses Board.confirm_called_back except [steps.confirm_shut]
claim never uses Board.clear_to_dig except [steps.clear_to_dig]
claim never uses Board.finish except [steps.finish]
claim never uses Board.report_stuck except [steps.report_stuck]
claim never uses Board.postpone except [steps.postpone, Board.report_stuck]
claim never uses Board.cancel except [steps.cancel]
claim never uses Board.release except [Board.finish, Board.postpone]
claim never uses Board.confirm_open except [steps.confirm_open]
claim never uses Board.mark_repaired except [planning.record_repair]
claim never uses Board.order_bypass except [bypassing.order]
claim never uses Board.connect_bypass except [bypassing.connect]
claim never uses Board.fail_bypass except [bypassing.report_failure]
claim never uses Board.release_bypass except [bypassing.release]
claim never uses Board.remove_bypass except [bypassing.remove]

// Only a cancellation gives that outcome.
claim before State.record_outcome(_, id, outcome) {
  outcome is not :cancelled or Board.cancel(_, id) returned _
}

// A claim never counts an ordered or failed bypass.
claim never uses Board.with_ordered_and_failed_connected except [claiming.show_plan]

// This permission covers every account, so it's kept to the route that checks for itself.
claim never uses members.allowed_by_app except [accounts.remove_planner]

// Searching a long list is slow, and in a change it would hold up every other crew's steps.
claim never uses Board.first_available except [claiming.search_for_work]

fn add_routes(edit router: http.Router<Text>) {
  accounts.add_routes(edit router)
  planning.add_routes(edit router)
  claiming.add_routes(edit router)
  overview.add_routes(edit router)
  steps.add_routes(edit router)
  bypassing.add_routes(edit router)
  router.health("/healthz", () => true)
}

fn sign_in(request: http.SignInRequest) -> auth.SignIn<Text> {
  members.identify_caller(request, database.members())
}

fn main() {
  system.private_file_modes()  // so that this machine's other users can't read what it saves
  host = settings.host("HOST") else "127.0.0.1"
  port = settings.port("PORT") else 8080
  http_config = http.Config { max_body: 65_536, staff_role: planner_role, logged_params: ["id"] }

  // Check the settings first, since opening the data may upgrade it, and that can't be undone.
  http_config.validate(host)
  with saved_state.Store = database.open() {
    members.add_admin_from_env("PLANNER_NAME", "PLANNER_PASSWORD", database, role: planner_role)
    cores.each(config.core_count(port), _ => {
      http.serve(
        host,
        port,
        http_config,
        sign_in,
        http.coded_errors,
        add_routes,
        store: database.upkeep(),
      )
    })
  }
}
