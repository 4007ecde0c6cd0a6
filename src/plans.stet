// What can be done to a plan. Each of these runs inside one change to the store, and a refusal
// fails with the error to send.
import error
import server/saved_state { Tx }
import ./inspection { Finding }
import ./stack { Stack }
import ./state { Action, Event, Plan, Reason, Seal, State }

pub fn find(state: State, id: Str) -> Plan { error.found(state.plans.get(id)) }

pub fn current_stack(state: State, id: Str, plan: Plan) -> Stack {
  state.stacks.get((id, plan.revision)) else panic("a plan's revision isn't saved")
}

// Returns the new plan's id.
pub fn create(edit state: State, edit tx: Tx, stack: Stack) -> Text {
  id = tx.new_id()
  state.plans.insert(id, Plan { reference: stack.reference, revision: 1 })
  state.stacks.insert((id, 1), stack)
  record(edit state, tx, id, 1, :created)
  id
}

pub fn revise(edit state: State, tx: Tx, id: Str, seen_revision: Int?, stack: Stack) {
  revision = find_to_change(state, id, seen_revision).revision + 1
  state.plans.put(id, Plan { reference: stack.reference, revision })
  state.stacks.insert((id, revision), stack)
  record(edit state, tx, id, revision, :revised)
}

pub type Verdict = sealed | refused(List<Finding>)

// Seals the plan if it passes. Otherwise it stays open, and the verdict has the boxes at fault.
pub fn seal(edit state: State, tx: Tx, id: Str, seen_revision: Int?) -> Verdict {
  plan = find_to_change(state, id, seen_revision)
  findings = inspection.inspect(current_stack(state, id, plan), state.limits)
  if not inspection.passes(findings) {
    at_fault = inspection.at_fault(findings)
    record(edit state, tx, id, plan.revision, :refused(state.limits, at_fault))
    return :refused(at_fault)
  }

  state.plans.put(id, Plan {
    ..plan,
    seal: Seal { at: tx.now, by: tx.user_id, limits: state.limits },
  })

  record(edit state, tx, id, plan.revision, :sealed(state.limits))
  :sealed
}

pub fn reopen(edit state: State, tx: Tx, id: Str, reason: Reason) {
  plan = find(state, id)
  if plan.seal is none {
    fail error.conflict("the plan isn't sealed", code: "not_sealed")
  }

  state.plans.put(id, Plan { ..plan, seal: none })
  record(edit state, tx, id, plan.revision, :reopened(reason))
}

// A caller may say which revision they saw, so as not to act on a colleague's later one.
fn find_to_change(state: State, id: Str, seen_revision: Int?) -> Plan {
  plan = find(state, id)
  if plan.seal is not none { fail error.conflict("the plan is sealed", code: "sealed") }
  if seen_revision is some(seen) and seen != plan.revision {
    fail error.conflict("that isn't the plan's current revision", code: "stale_revision")
  }

  plan
}

fn record(edit state: State, tx: Tx, id: Str, revision: Int, take action: Action) {
  event = Event { at: tx.now, by: tx.user_id, revision, action }
  state.history.insert((id, state.history.count_under(id)), event)
}
