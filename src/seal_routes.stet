// The routes that seal a plan and reopen it.
import json { Json }
import server/http { Request, Response, SignedIn }
import server/saved_state { Tx }
import server/verbs { Verbs }
import ./access { Supervisor }
import ./check_routes { time_to_inspect }
import ./inputs { OnlyRevision, Seen }
import ./plan_views { view_of }
import ./plans
import ./refusals
import ./repeats
import ./state { database, Reason, State }

pub fn add_routes(edit router: http.Router<Text>) {
  router.with(time_to_inspect, group => group.write("POST /plans/:id/seal", seal))
  router.write("POST /plans/:id/reopen", reopen)
}

fn seal(
  caller: SignedIn<Text>,
  request: Request,
  id: Str,
  _: OnlyRevision,
  seen: Seen,
  body: http.Body,
) -> Response {
  claim before plans.seal(seen_revision: named) { named == seen.revision }
  claim if succeeds {
    any saved_state.Database<State>.write returned saved { refusals.is_sent_form(result, saved) }
  }

  inputs.check_no_fields(body)
  response = database.write(request, caller, (state, tx) => try_to_seal(edit state, tx, id, seen))
  is_repeat = response.is_repeat
  reply = refusals.to_send(response)
  if is_repeat { repeats.check_still_true(request, id, reply) }
  reply
}

fn try_to_seal(edit state: State, tx: Tx, id: Str, seen: Seen) -> Response {
  claim succeeds == plans.may_change(old state, id, seen.revision)

  // The store keeps the change, whichever the verdict is.
  claim if succeeds { 200 <= result.status < 300 }

  // The reply says what was recorded, which `State.rules` shows to be true.
  claim if succeeds {
    match plans.added_action(old state, state, id) {
      some(:sealed(_)) => result.status == 200
      some(:refused(limits, at_fault)) => state.plans.row(id) is some(plan)
        and refusals.is_saved_form(result, plan.revision, limits, at_fault)
      else => false
    }
  }

  match plans.seal(edit state, tx, id, seen.revision) {
    :sealed(_) => http.json_of(200, view_of(state, id))
    :refused(limits, at_fault) => refusals.to_save(plans.find(state, id).revision, limits, at_fault)
  }
}

data Reopening is Json { reason: Reason }

fn reopen(
  caller: Supervisor,
  request: Request,
  id: Str,
  _: OnlyRevision,
  seen: Seen,
  reopening: Reopening,
) -> Response {
  claim before plans.reopen(seen_revision: named) { named == seen.revision }

  response = database.write(request, caller, (state, tx) => {
    plans.reopen(edit state, tx, id, seen.revision, reopening.reason)
    http.json_of(200, view_of(state, id))
  })

  if response.is_repeat { repeats.check_still_true(request, id, response) }
  response
}
