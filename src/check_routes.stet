// The route that checks a plan without sealing it.
import json { Json }
import server/http { Request, SignedIn }
import server/verbs { Verbs }
import ./inspection { Finding }
import ./limits { Limits }
import ./plans
import ./state { database, State }

// For a route that inspects a plan. That can take over 5 s, and by default a change is stopped
// after 1 s. The limits on a plan are what bound the work, so this leaves room for a slow machine.
pub const time_to_inspect = http.Options { cpu: 30s }

pub fn add_routes(edit router: http.Router<Text>) {
  router.with(time_to_inspect, group => group.read("GET /plans/:id/check", check_plan))
}

data Report is Json {
  revision: Int,
  passes: Bool,
  limits: Limits,
  at_fault: List<Finding>,
  boxes: List<Finding>,
}

// Checks the plan against today's limits and its customer's, and changes nothing.
fn check_plan(_: SignedIn<Text>, request: Request, id: Str) -> Report {
  database.read(request, state => report(state, id))
}

fn report(state: State, id: Str) -> Report {
  // It agrees with what `plans.seal` would decide.
  claim if succeeds {
    plans.stack_of(state, id) is some(stack)
      and state.plans.row(id)?.revision == some(result.revision)
      and result.limits == state.limits.tightened_by(stack.customer_limits)
      and result.boxes == inspection.inspect(stack, result.limits)
      and result.at_fault == inspection.at_fault(result.boxes)
      and result.passes == result.at_fault.is_empty()
  }

  plan = plans.find(state, id)
  stack = plans.current_stack(state, id, plan)
  limits = plans.limits_for(state, stack)
  findings = inspection.inspect(stack, limits)
  Report {
    revision: plan.revision,
    passes: inspection.passes(findings),
    limits,
    at_fault: inspection.at_fault(findings),
    boxes: findings,
  }
}
