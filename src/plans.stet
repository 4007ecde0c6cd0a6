// What can be done to a plan. Each of these runs inside one change to the store, and a refusal
// fails with the error to send.
import error
import server/saved_state { Tx }
import ./inspection { Finding }
import ./limits { CustomerLimits, Limits }
import ./stack { Stack }
import ./state { Action, Event, Plan, Reason, Seal, State }

pub fn find(state: State, id: Str) -> Plan { error.found(state.plans.get(id)) }

pub fn current_stack(state: State, id: Str, plan: Plan) -> Stack {
  state.stacks.get((id, plan.revision)) else panic("a plan's revision isn't saved")
}

// The limits that a plan with this stack is judged by today.
pub fn limits_for(state: State, stack: Stack) -> Limits {
  state.limits.tightened_by(stack.customer_limits)
}

// Returns the new plan's id.
pub fn create(edit state: State, edit tx: Tx, stack: Stack) -> Text {
  claim succeeds and stack_of(state, result) == some(stack)

  id = tx.new_id()
  state.plans.insert(id, Plan { reference: stack.reference, revision: 1 })
  state.stacks.insert((id, 1), stack)
  record(edit state, tx, id, 1, :created)
  id
}

pub fn revise(edit state: State, tx: Tx, id: Str, seen_revision: Int?, stack: Stack) {
  claim succeeds
    == (may_change(old state, id, seen_revision) and not omits_limits(old state, id, stack))
  claim if succeeds { stack_of(state, id) == some(stack) }
  claim state.plans.differs_only_at((old state).plans, id)

  plan = find_to_change(state, id, seen_revision)
  if stack.customer_limits is none and current_stack(state, id, plan).gives_a_limit() {
    fail error.conflict(
      "the plan has customer_limits, so send them again, or send an empty object to drop them",
      code: "customer_limits_missing",
    )
  }

  revision = plan.revision + 1
  state.plans.put(id, Plan { reference: stack.reference, revision })
  state.stacks.insert((id, revision), stack)
  record(edit state, tx, id, revision, :revised)
}

// Either has the limits that the plan was judged by.
pub type Verdict = sealed(Limits) | refused(limits: Limits, at_fault: List<Finding>)

// Seals the plan if it passes. Otherwise it stays open, and the verdict has the boxes at fault.
pub fn seal(edit state: State, tx: Tx, id: Str, seen_revision: Int?) -> Verdict {
  claim succeeds == may_change(old state, id, seen_revision)
  claim state.plans.differs_only_at((old state).plans, id)
  claim state.limits == (old state).limits

  // The verdict is the inspection's, so a plan that passes is never refused.
  claim if succeeds {
    stack_of(old state, id) is some(stack) and match result {
      :sealed(limits) => limits == state.limits.tightened_by(stack.customer_limits)
        and inspection.passes(inspection.inspect(stack, limits))
      :refused(limits, at_fault) => limits == state.limits.tightened_by(stack.customer_limits)
        and not at_fault.is_empty()
        and at_fault == inspection.at_fault(inspection.inspect(stack, limits))
    }
  }

  // Either way it's carried out, and recorded.
  claim if succeeds { is_sealed(state, id) == (result is :sealed(_)) }
  claim if succeeds {
    added_action(old state, state, id) == some(match result {
      :sealed(limits) => Action.sealed(limits)
      :refused(limits, at_fault) => Action.refused(limits, at_fault)
    })
  }

  plan = find_to_change(state, id, seen_revision)
  stack = current_stack(state, id, plan)
  limits = limits_for(state, stack)
  findings = inspection.inspect(stack, limits)
  if not inspection.passes(findings) {
    at_fault = inspection.at_fault(findings)
    record(edit state, tx, id, plan.revision, :refused(limits, at_fault))
    return :refused(limits, at_fault)
  }

  state.plans.put(id, Plan { ..plan, seal: Seal { at: tx.now, by: tx.user_id, limits } })
  record(edit state, tx, id, plan.revision, :sealed(limits))
  :sealed(limits)
}

pub fn reopen(edit state: State, tx: Tx, id: Str, seen_revision: Int?, reason: Reason) {
  claim succeeds == (is_sealed(old state, id) and is_as_seen(old state, id, seen_revision))
  claim state.plans.differs_only_at((old state).plans, id)
  claim if succeeds {
    not is_sealed(state, id) and added_action(old state, state, id) == some(Action.reopened(reason))
  }

  // A reopening that names a revision never opens a different one.
  claim if seen_revision is some(seen) and is_sealed(old state, id) and not is_sealed(state, id) {
    state.plans.row(id)?.revision == some(seen)
  }

  plan = find(state, id)
  if plan.seal is none {
    fail error.conflict("the plan isn't sealed", code: "not_sealed")
  }

  check_revision(plan, seen_revision)
  state.plans.put(id, Plan { ..plan, seal: none })
  record(edit state, tx, id, plan.revision, :reopened(reason))
}

fn find_to_change(state: State, id: Str, seen_revision: Int?) -> Plan {
  plan = find(state, id)
  if plan.seal is not none { fail error.conflict("the plan is sealed", code: "sealed") }
  check_revision(plan, seen_revision)
  plan
}

// A caller may say which revision they saw, so as not to act on a colleague's later one.
fn check_revision(plan: Plan, seen_revision: Int?) {
  if seen_revision is some(seen) and seen != plan.revision {
    fail error.conflict("that isn't the plan's current revision", code: "stale_revision")
  }
}

fn record(edit state: State, tx: Tx, id: Str, revision: Int, take action: Action) {
  event = Event { at: tx.now, by: tx.user_id, revision, action }
  state.history.insert((id, state.history.count_under(id)), event)
}

pub spec fn may_change(state: State, id: Str, seen_revision: Int?) -> Bool {
  not is_sealed(state, id) and is_as_seen(state, id, seen_revision)
}

// The plan exists, and it's at the revision that the caller saw, if they named one.
spec fn is_as_seen(state: State, id: Str, seen_revision: Int?) -> Bool {
  plan = state.plans.row(id) else return false
  seen_revision is none or seen_revision == some(plan.revision)
}

// The plan has a customer limit, and this stack for it has no `customer_limits` at all.
spec fn omits_limits(state: State, id: Str, stack: Stack) -> Bool {
  terms = stack_of(state, id)?.customer_limits else return false
  stack.customer_limits is none and terms != CustomerLimits {}
}

pub spec fn is_sealed(state: State, id: Str) -> Bool {
  state.plans.row(id) is some(plan) and plan.seal is not none
}

pub spec fn stack_of(state: State, id: Str) -> Stack? {
  plan = try state.plans.row(id)
  state.stacks.row((id, plan.revision))
}

// What a change put at the end of the plan's history.
pub spec fn added_action(before: State, after: State, id: Str) -> Action? {
  after.history.row((id, before.history.count_in(:under(id))))?.action
}
