// A service that checks how pallets are stacked, and seals the plans that pass. inspection.stet
// does the checking, with geometry.stet and crush.stet. The routes call plans.stet, which has what
// can be done to a plan, and state.stet has the stored data.
//
// What must never happen, and what stops it:
//
// In the check, which is proved:
// - A fault is missed, a sound box is blamed, or a figure is wrong. See `inspection.inspect`.
// - Weight is lost or counted twice. See `crush.all_weight_reaches_the_bottom`.
// - A pallet passes with a box in mid-air, inside another, or on one that isn't given its weight.
//   Or it passes though it breaks the warehouse's limits or its customer's. See guarantees.stet.
//
// In the stored data, where `State.rules` stops every route:
// - A plan is sealed though it fails under its own limits, or a sealed plan changes.
// - A loader reopens a plan or sets the warehouse's limits.
// - A revision drops a customer's limits just by leaving them out.
// - A change goes unrecorded, or a record is false or rewritten.
//
// In a request:
// - A plan that passes is refused, or a refusal goes unrecorded. See `plans.seal`.
// - A change that names a revision acts on another. See the claims in plans.stet, and inputs.stet.
// - A reply is false or out of date. See `check_routes.report`, `seal_routes.try_to_seal` and
//   repeats.stet.
// - Setting one of the warehouse's limits changes another. See `limit_routes.set`.
// - A token gets the wrong role, or one of under 16 bytes signs someone in. See access.stet.

import cores
import settings
import system
import server/config
import server/http
import server/saved_state
import server/saved_state_disk
import ./access { Roster }
import ./check_routes
import ./history_routes
import ./limit_routes
import ./plan_routes
import ./plans
import ./seal_routes
import ./state { database }

// Sealing has one way in, which is proved to keep a refusal and to reply with it.
claim never uses plans.seal except [seal_routes.try_to_seal]

fn add_routes(edit router: http.Router<Text>) {
  limit_routes.add_routes(edit router)
  plan_routes.add_routes(edit router)
  check_routes.add_routes(edit router)
  seal_routes.add_routes(edit router)
  history_routes.add_routes(edit router)
  router.health("/healthz", () => true)
}

fn main() {
  system.private_file_modes()  // so that this machine's other users can't read what it saves
  host = settings.host("HOST") else "127.0.0.1"
  port = settings.port("PORT") else 8080
  roster = Roster.from_settings()
  http_config = http.Config {
    max_body: 2_000_000,  // The largest plan fits, even with indentation and escaped ids.
    staff_role: access.supervisor_role,
    logged_params: ["id"],
  }

  // Check the settings first, since opening the data may upgrade it, and that can't be undone.
  http_config.validate(host)
  with saved_state.Store = saved_state_disk.open(database) {
    cores.each(config.core_count(port), _ => {
      http.serve(
        host,
        port,
        http_config,
        request => roster.sign_in(request),
        http.coded_errors,
        add_routes,
        store: database.upkeep(),
      )
    })
  }
}
