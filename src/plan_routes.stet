// The routes for stacking plans.
import error
import json { Json }
import server/http { Created, Reply, Request, Response, SignedIn }
import server/saved_state { Tx }
import server/verbs { Verbs }
import ./access { Supervisor }
import ./inputs { OnlyRevision, Seen }
import ./inspection { Finding }
import ./limits { Limits }
import ./paging { Page, PageSize }
import ./plan_views { PlanView, view, view_of }
import ./plans
import ./refusals
import ./repeats
import ./stack { Stack }
import ./state { database, Plan, Reason, State, Status }

pub fn add_routes(edit router: http.Router<Text>) {
  // allow(mass-assignment): a Stack is only what the loader describes.
  router.write("POST /plans", create)

  // allow(mass-assignment): as above.
  router.write("PUT /plans/:id", revise)
  router.read("GET /plans", list)
  router.read("GET /plans/:id", show)
  router.read("GET /plans/:id/revisions/:revision", show_revision)
  router.write("POST /plans/:id/reopen", reopen)

  // The slowest plan takes about 1.5 s to inspect, and by default a change is stopped after 1 s.
  // The limits on a plan are what bound the work, so this leaves room for a slow machine.
  router.with(http.Options { cpu: 30s }, group => {
    group.read("GET /plans/:id/check", check_plan)
    group.write("POST /plans/:id/seal", seal)
  })
}

fn create(caller: SignedIn<Text>, request: Request, stack: Stack) -> Response {
  database.write(request, caller, (state, tx) => {
    id = plans.create(edit state, edit tx, stack)
    Created(view_of(state, id)).respond()
  })
}

fn revise(
  caller: SignedIn<Text>,
  request: Request,
  id: Str,
  _: OnlyRevision,
  seen: Seen,
  stack: Stack,
) -> Response {
  claim before plans.revise(seen_revision: named) { named == seen.revision }

  database.write(request, caller, (state, tx) => {
    plans.revise(edit state, tx, id, seen.revision, stack)
    http.json_of(200, view_of(state, id))
  })
}

data Search is http.Query { status: Status?, from: Text = "", limit: PageSize = 50 }

// The newest plan comes first.
fn list(_: SignedIn<Text>, request: Request, search: Search) -> Page<PlanView> {
  database.read(request, state => {
    Search { status, from, limit } = search
    page = if status is some(wanted) {
      state.plans.all_with_key(it => it.status, wanted.name).reversed().page(from, limit, view)
    } else {
      state.plans.all().reversed().page(from, limit, view)
    }

    Page { items: page.items, next: page.next }
  })
}

fn show(_: SignedIn<Text>, request: Request, id: Str) -> PlanView {
  database.read(request, state => {
    plan = plans.find(state, id)
    PlanView { ..view(id, plan), stack: plans.current_stack(state, id, plan) }
  })
}

fn show_revision(_: SignedIn<Text>, request: Request, id: Str, revision: Int) -> Stack {
  database.read(request, state => error.found(state.stacks.get((id, revision))))
}

data Report is Json {
  revision: Int,
  passes: Bool,
  limits: Limits,
  at_fault: List<Finding>,
  boxes: List<Finding>,
}

// Checks the plan against today's limits and its customer's, and changes nothing.
fn check_plan(_: SignedIn<Text>, request: Request, id: Str) -> Report {
  database.read(request, state => report(state, id))
}

fn report(state: State, id: Str) -> Report {
  // It agrees with what `plans.seal` would decide.
  claim if succeeds {
    plans.stack_of(state, id) is some(stack)
      and state.plans.row(id)?.revision == some(result.revision)
      and result.limits == state.limits.tightened_by(stack.customer_limits)
      and result.boxes == inspection.inspect(stack, result.limits)
      and result.at_fault == inspection.at_fault(result.boxes)
      and result.passes == result.at_fault.is_empty()
  }

  plan = plans.find(state, id)
  stack = plans.current_stack(state, id, plan)
  limits = plans.limits_for(state, stack)
  findings = inspection.inspect(stack, limits)
  Report {
    revision: plan.revision,
    passes: inspection.passes(findings),
    limits,
    at_fault: inspection.at_fault(findings),
    boxes: findings,
  }
}

fn seal(
  caller: SignedIn<Text>,
  request: Request,
  id: Str,
  _: OnlyRevision,
  seen: Seen,
  body: http.Body,
) -> Response {
  claim before plans.seal(seen_revision: named) { named == seen.revision }
  claim if succeeds {
    any saved_state.Database<State>.write returned saved { refusals.is_sent_form(result, saved) }
  }

  inputs.check_no_fields(body)
  response = database.write(request, caller, (state, tx) => try_to_seal(edit state, tx, id, seen))
  is_repeat = response.is_repeat
  reply = refusals.to_send(response)
  if is_repeat { repeats.check_still_true(request, id, reply) }
  reply
}

fn try_to_seal(edit state: State, tx: Tx, id: Str, seen: Seen) -> Response {
  claim succeeds == plans.may_change(old state, id, seen.revision)

  // The store keeps the change, whichever the verdict is.
  claim if succeeds { 200 <= result.status < 300 }

  // The reply says what was recorded, which `State.rules` shows to be true.
  claim if succeeds {
    match plans.added_action(old state, state, id) {
      some(:sealed(_)) => result.status == 200
      some(:refused(limits, at_fault)) => state.plans.row(id) is some(plan)
        and refusals.is_saved_form(result, plan.revision, limits, at_fault)
      else => false
    }
  }

  match plans.seal(edit state, tx, id, seen.revision) {
    :sealed(_) => http.json_of(200, view_of(state, id))
    :refused(limits, at_fault) => refusals.to_save(plans.find(state, id).revision, limits, at_fault)
  }
}

data Reopening is Json { reason: Reason }

fn reopen(
  caller: Supervisor,
  request: Request,
  id: Str,
  _: OnlyRevision,
  seen: Seen,
  reopening: Reopening,
) -> Response {
  claim before plans.reopen(seen_revision: named) { named == seen.revision }

  response = database.write(request, caller, (state, tx) => {
    plans.reopen(edit state, tx, id, seen.revision, reopening.reason)
    http.json_of(200, view_of(state, id))
  })

  if response.is_repeat { repeats.check_still_true(request, id, response) }
  response
}
