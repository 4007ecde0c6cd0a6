// A service that checks how pallets are stacked, and seals the plans that pass. inspection.stet
// does the checking, with geometry.stet and crush.stet. plans.stet has what can be done to a plan,
// and state.stet has the stored data.
//
// What must never happen, and what stops it:
// - A box's fault is missed, or a sound box is blamed. See the claims on `inspection.inspect`.
// - Rounding blames a box that can bear its true load, or passes one that's a milligram over. See
//   `inspection.is_crush_right`, and drift.stet for why.
// - A finding shows a wrong figure, or a figure overflows. See `inspection.has_true_figures`, and
//   `never panics` on `inspect`.
// - A part of a base that's on two boxes counts twice as support. See `geometry.held_up`, which
//   those claims go by, and cover_proofs.stet and contact_proofs.stet for why the code meets it.
// - A box that's hidden under a higher one is given weight. See `geometry.touches`, and
//   exposure_proofs.stet for why the code meets it.
// - Weight is lost or counted twice. See `crush.all_weight_reaches_the_bottom`.
// - A pallet passes with a box in mid-air, or inside another. See `inspection.nothing_floats` and
//   `nothing_collides`.
// - A pallet passes with a box on one that isn't given its weight. See
//   `inspection.no_contact_is_missed`.
// - A pallet passes with a box held up where it passes no weight, across too wide a gap, or through
//   another box. Or a tolerance of 0 changes what touches what. See guarantees.stet.
// - A pallet passes though it breaks its customer's limits, or a customer's limits loosen the
//   warehouse's. See `inspection.customer_limits_are_met` and `warehouse_limits_are_met`.
// - A plan is judged by another plan's customer limits. See the claims on `Limits.tightened_by`,
//   `plans.seal` and `check_routes.report`.
// - A plan that passes is refused, or a refusal goes unrecorded. See the claims on `plans.seal`.
// - A change that names a revision acts on another. See the claims in plans.stet, and inputs.stet
//   for a revision that's named in the wrong way.
// - A repeated seal or reopening gets a reply that's out of date. See repeats.stet.
// - Setting one of the warehouse's limits changes another. See `limit_routes.set`.
// - A seal's reply differs from what was recorded. See `seal_routes.try_to_seal`.
// - A token gets the role of another list. See the claim on `Roster.sign_in`.
// - A token of under 16 bytes signs someone in. See `access.read_tokens`.
// - A plan that fails its check is sealed, or a sealed plan changes. `State.rules` rules out these
//   and those below, whichever route tries.
// - A recorded refusal leaves out a box at fault, or names another.
// - A revision drops a customer's limits just by leaving them out.
// - A loader reopens a plan or sets the warehouse's limits.
// - A change goes unrecorded, or the record is false or rewritten.

import cores
import settings
import system
import server/config
import server/http
import server/saved_state
import server/saved_state_disk
import ./access { Roster }
import ./check_routes
import ./history_routes
import ./limit_routes
import ./plan_routes
import ./plans
import ./seal_routes
import ./state { database }

// Sealing has one way in, which is proved to keep a refusal and to reply with it.
claim never uses plans.seal except [seal_routes.try_to_seal]

fn add_routes(edit router: http.Router<Text>) {
  limit_routes.add_routes(edit router)
  plan_routes.add_routes(edit router)
  check_routes.add_routes(edit router)
  seal_routes.add_routes(edit router)
  history_routes.add_routes(edit router)
  router.health("/healthz", () => true)
}

fn main() {
  system.private_file_modes()  // so that this machine's other users can't read what it saves
  host = settings.host("HOST") else "127.0.0.1"
  port = settings.port("PORT") else 8080
  roster = Roster.from_settings()
  http_config = http.Config {
    max_body: 2_000_000,  // The largest plan fits, even with indentation and escaped ids.
    staff_role: access.supervisor_role,
    logged_params: ["id"],
  }

  // Check the settings first, since opening the data may upgrade it, and that can't be undone.
  http_config.validate(host)
  with saved_state.Store = saved_state_disk.open(database) {
    cores.each(config.core_count(port), _ => {
      http.serve(
        host,
        port,
        http_config,
        request => roster.sign_in(request),
        http.coded_errors,
        add_routes,
        store: database.upkeep(),
      )
    })
  }
}
