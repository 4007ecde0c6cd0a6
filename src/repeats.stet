// The store gives a repeated request its first reply, whatever has become of the plan since. This
// keeps a seal or a reopening from sending one that's no longer true.
import error
import json
import server/http { Request, Response }
import ./plan_views { PlanView, view_of }
import ./plans
import ./refusals { Refusal }
import ./state { database, State }

// Fails unless the first reply to a seal or a reopening, as it was sent, is still true of the plan.
pub fn check_still_true(request: Request, id: Str, reply: Response) {
  is_true = database.read(request, state => {
    body = reply.bytes()?.utf8() else panic("a stored reply has no body")
    if reply.status == 422 {
      is_refusal_current(state, id, body)
    } else {
      is_view_current(state, id, body)
    }
  })

  if not is_true {
    fail error.new_with_cause(
      409,
      "the reply to this key is out of date, so use a new key",
      :key_conflict,
      code: "key_reused",
    )
  }
}

// Whether the body shows the plan as it stands.
fn is_view_current(state: State, id: Str, body: Str) -> Bool {
  // allow(mass-assignment): this is our own reply, and it's only compared.
  json.try_decode<PlanView>(body) == some(view_of(state, id))
}

// Whether a seal would be refused again, for the same revision and under the same limits.
fn is_refusal_current(state: State, id: Str, body: Str) -> Bool {
  plan = plans.find(state, id)

  // An older build's refusal has no revision, so there's no telling.
  // allow(mass-assignment): as above.
  refusal = json.try_decode<Refusal>(body) else return false
  plan.seal is none
    and refusal.revision == plan.revision
    and refusal.limits == plans.limits_for(state, plans.current_stack(state, id, plan))
}
