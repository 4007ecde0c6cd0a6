// The stored data, and the rules that every change to it has to pass. Each change is synced to disk
// before its response is sent.
import server/saved_state { Tx }
import server/store
import ./access { supervisor_role }
import ./inspection { Finding }
import ./limits { Limits, strictest }
import ./stack { Label, Stack }

// `limits` are those that the plan passed under.
pub data Seal { at: Moment, by: Text, limits: Limits }

// `revision` is the one in force. Its reference is repeated here, so that a list reads no stacks.
pub data Plan { reference: Label, revision: Int, seal: Seal? = none }

pub type Status = open | sealed

pub fn Plan.status(self) -> Status {
  if @seal is none { :open } else { :sealed }
}

pub data PlanIndexes { status: store.Index<Text> }

pub PlanIndexes is store.Indexes<Text, Plan> {
  fn add_keys(edit self, _id: Text, plan: Plan) { @status.add(plan.status().name) }
}

pub type Reason = Text
  where it.char_count() <= 500 and not it.is_blank(), "must be 1 to 500 characters"

pub type Action =
  | created
  | revised
  | refused(limits: Limits, at_fault: List<Finding>)
  | sealed(Limits)
  | reopened(Reason)

// `revision` is the plan's once the action is done.
pub data Event { at: Moment, by: Text, revision: Int, action: Action }

// Whether this is what happened to a plan that went from `earlier` to `changed`.
fn Event.tells_of(self, earlier: Plan?, changed: Plan?) -> Bool {
  plan = changed else return false
  if plan.revision != @revision { return false }
  was = earlier else return @action is :created and plan.revision == 1 and plan.seal is none

  match @action {
    :created => false
    :revised => was.seal is none and plan.seal is none and was.revision.checked_add(1) == @revision
    :refused(_, _) => was.seal is none and plan == was
    :sealed(limits) => was.seal is none
      and plan == Plan { ..was, seal: Seal { at: @at, by: @by, limits } }
    :reopened(_) => was.seal is not none and plan == Plan { ..was, seal: none }
  }
}

pub data LimitChange { at: Moment, by: Text, limits: Limits }

pub type State {
  pub limits: Limits = strictest,
  pub limit_changes: store.Table<Int, LimitChange> = store.Table(),  // numbered from 0
  pub plans: store.Table<Text, Plan, store.InMemory, PlanIndexes> = store.Table(),

  // Every revision of every plan, by the plan's id and the revision's number. It only grows, so
  // it's kept on disk.
  pub stacks: store.Table<(Text, Int), Stack, store.OnDisk> = store.Table(),

  // By the plan's id, and numbered from 0. It's on disk for the same reason.
  pub history: store.Table<(Text, Int), Event, store.OnDisk> = store.Table(),
}

pub State is store.Tables

pub const database = saved_state.Database<State>.new()

pub State is saved_state.Stored {
  // Each rule is tested before a change is saved, and it's also proved that no route breaks it.
  fn rules(before: State, after: State, edit tx: Tx) {
    // A new table won't compile until it's listed here.
    State { limits, limit_changes, plans, stacks, history } = after
    is_supervisor = tx.role >= supervisor_role

    has_same_limits = limits == before.limits
    kept_limits =
      tx.keeps_rule("only a supervisor sets the limits", has_same_limits or is_supervisor)
    proved require kept_limits

    are_limits_recorded = limit_changes.all_old_rows(before.limit_changes, _ => false)
      and (has_same_limits
        or limit_changes.get(before.limit_changes.size())
          == some(LimitChange { at: tx.now, by: tx.user_id, limits }))
    kept_limit_changes =
      tx.keeps_rule("each change to the limits is recorded for good", are_limits_recorded)
    proved require kept_limit_changes

    are_limit_changes_true = limit_changes.all_changes(before.limit_changes, (number, _, added) => {
      is_supervisor
        and number == before.limit_changes.size()
        and added == some(LimitChange { at: tx.now, by: tx.user_id, limits })
    })

    kept_true_limit_changes =
      tx.keeps_rule("each record of the limits says what happened", are_limit_changes_true)
    proved require kept_true_limit_changes

    are_stacks_fixed = stacks.all_old_rows(before.stacks, _ => false)
    kept_stacks = tx.keeps_rule("a saved revision never changes", are_stacks_fixed)
    proved require kept_stacks

    // A revision that the plan already had is still there, by the rule above.
    has_stack = plans.all_changes(before.plans, (id, earlier, changed) => {
      plan = changed else return false
      earlier?.revision == some(plan.revision) or stacks.has((id, plan.revision))
    })

    kept_plans = tx.keeps_rule("a plan is never removed, and its revision is saved", has_stack)
    proved require kept_plans

    // So a revision can't be saved unrecorded, and the list shows the reference that the stack has.
    are_stacks_in_force = stacks.all_changes(before.stacks, ((id, revision), _, added) => {
      stack = added else return true
      plans.get(id) is some(plan)
        and plan.revision == revision
        and plan.reference == stack.reference
    })

    kept_new_stacks = tx.keeps_rule("a new revision becomes its plan's own", are_stacks_in_force)
    proved require kept_new_stacks

    are_terms_kept = plans.all_changes(before.plans, (id, earlier, changed) => {
      was = earlier else return true
      plan = changed else return true
      plan.revision == was.revision
        or stacks.get((id, plan.revision))?.customer_limits is not none
        or not (before.stacks.get((id, was.revision)) is some(last) and last.gives_a_limit())
    })

    kept_terms = tx.keeps_rule("a customer's limits are only dropped on purpose", are_terms_kept)
    proved require kept_terms

    seals_are_earned = plans.all_changes(before.plans, (id, _, changed) => {
      plan = changed else return true
      seal = plan.seal else return true
      stacks.get((id, plan.revision)) is some(stack)
        and seal.limits == limits.tightened_by(stack.customer_limits)
        and inspection.passes(inspection.inspect(stack, seal.limits))
    })

    kept_sealing = tx.keeps_rule(
      "a plan is sealed only if it passes under the limits in force",
      seals_are_earned,
    )
    proved require kept_sealing

    seals_hold = plans.all_changes(before.plans, (_, earlier, changed) => {
      plan = earlier else return true
      plan.seal is none or changed == some(Plan { ..plan, seal: none })
    })

    kept_seals = tx.keeps_rule("a sealed plan doesn't change until it's reopened", seals_hold)
    proved require kept_seals

    may_reopen = is_supervisor or plans.all_old_rows(before.plans, plan => plan.seal is none)
    kept_reopening = tx.keeps_rule("only a supervisor reopens a plan", may_reopen)
    proved require kept_reopening

    is_recorded = plans.all_changes(before.plans, (id, earlier, changed) => {
      history.get((id, before.history.count_under(id))) is some(event)
        and event.by == tx.user_id
        and event.at == tx.now
        and event.tells_of(earlier, changed)
    })

    kept_recording = tx.keeps_rule("each change to a plan is recorded", is_recorded)
    proved require kept_recording

    is_history_fixed = history.all_old_rows(before.history, _ => false)
    kept_history = tx.keeps_rule("the history never changes", is_history_fixed)
    proved require kept_history

    // A change adds at most one event to a plan's history, at its end.
    are_events_true = history.all_changes(before.history, ((id, number), _, added) => {
      event = added else return true
      number == before.history.count_under(id)
        and event.by == tx.user_id
        and event.at == tx.now
        and event.tells_of(before.plans.get(id), plans.get(id))
    })

    kept_events = tx.keeps_rule("each event says what happened", are_events_true)
    proved require kept_events

    // This one is only proved, since testing it would inspect each refused stack a second time.
    if not tx.skips_proof {
      proved require are_refusals_earned(before, after)
    }
  }
}

spec fn are_refusals_earned(before: State, after: State) -> Bool {
  every id: Text, number: Int {
    if before.history.row((id, number)) is none
        and after.history.row((id, number)) is some(event)
        and event.action is :refused(limits, at_fault) {
      after.stacks.row((id, event.revision)) is some(stack)
        and limits == after.limits.tightened_by(stack.customer_limits)
        and is_earned_refusal(at_fault, stack, limits)
    }
  }
}

// The stack fails, and these are just its boxes at fault, with their figures.
fn is_earned_refusal(at_fault: [Finding], stack: Stack, limits: Limits) -> Bool {
  not at_fault.is_empty() and at_fault == inspection.at_fault(inspection.inspect(stack, limits))
}
