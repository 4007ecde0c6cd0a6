// These tests break each rule in `State.rules` on purpose. The routes never do, so nothing else
// would notice if a rule were weakened or removed.
import ./access { loader_role }
import ./limits { CustomerLimits, Percent }
import ./samples { box_in_row, sound_stack, stack_of, staggered_stack }

// Returns the name of the rule that refuses this edit, or "" if none does.
fn broken_rule(before: State, role: Int, make_edit: fn(edit State)) -> Text {
  var after = copy before, tx = saved_state.fake_tx("ann", Moment.epoch(), role)
  make_edit(edit after)
  saved_state.run_rules(before, after, edit tx)
  if tx.broken_rule is some(failure) { "{failure.text()}" } else { "" }
}

// A State with one open plan, "p".
fn with_plan(stack: Stack) -> State {
  var state = State {}
  state.plans.insert("p", Plan { reference: stack.reference, revision: 1 })
  state.stacks.insert(("p", 1), stack)
  state
}

test "a saved revision never changes" {
  before = with_plan(sound_stack())
  other = stack_of([[box_in_row("c", 0, 100)]])
  rule = "a saved revision never changes"
  expect broken_rule(before, supervisor_role, state => state.stacks.put(("p", 1), other)) == rule
  expect broken_rule(before, supervisor_role, state => state.stacks.remove(("p", 1))) == rule
}

test "a new revision becomes its plan's own" {
  before = with_plan(sound_stack())
  rule = "a new revision becomes its plan's own"
  for key in [("p", 2), ("other", 1)] {
    expect broken_rule(before, loader_role, state => state.stacks.put(key, sound_stack())) == rule
  }

  for (reference, expected) in [("order 17", ""), ("order 18", rule)] {
    expect broken_rule(before, loader_role, state => {
      state.stacks.put(("p", 2), sound_stack())
      state.plans.put("p", Plan { reference, revision: 2 })
      record(edit state, "ann", 2, :revised)
    }) == expected
  }
}

test "a plan is never removed, and its revision is saved" {
  before = with_plan(sound_stack())
  rule = "a plan is never removed, and its revision is saved"
  expect broken_rule(before, supervisor_role, state => state.plans.remove("p")) == rule
  expect broken_rule(before, supervisor_role, state => {
    _ = state.plans.update("p", plan => { plan.revision = 2 })
  }) == rule
}

const relaxed = Limits { min_support_percent: 50, max_overhang_mm: 20 }

fn relax_limits(edit state: State, by: Str) {
  state.limits = relaxed
  state.limit_changes.put(0, LimitChange { at: Moment.epoch(), by, limits: relaxed })
}

test "only a supervisor sets the limits" {
  rule = "only a supervisor sets the limits"
  expect broken_rule(State {}, loader_role, state => relax_limits(edit state, "ann")) == rule
  expect broken_rule(State {}, supervisor_role, state => relax_limits(edit state, "ann")) == ""
}

test "each change to the limits is recorded for good" {
  rule = "each change to the limits is recorded for good"
  expect broken_rule(State {}, supervisor_role, state => { state.limits = relaxed }) == rule
  expect broken_rule(State {}, supervisor_role, state => relax_limits(edit state, "bo")) == rule

  var before = State {}
  relax_limits(edit before, "ann")
  expect broken_rule(before, supervisor_role, state => state.limit_changes.remove(0)) == rule
}

test "each record of the limits says what happened" {
  rule = "each record of the limits says what happened"
  change = LimitChange { at: Moment.epoch(), by: "ann", limits: strictest }
  for (role, number, added, expected) in [
    (supervisor_role, 0, change, ""),
    (loader_role, 0, change, rule),
    (supervisor_role, 1, change, rule),
    (supervisor_role, 0, LimitChange { ..change, by: "bo" }, rule),
    (supervisor_role, 0, LimitChange { ..change, at: change.at + 1ms }, rule),
    (supervisor_role, 0, LimitChange { ..change, limits: relaxed }, rule),
  ] {
    expect broken_rule(State {}, role, state => state.limit_changes.put(number, added)) == expected
  }
}

fn record(edit state: State, by: Str, revision: Int, action: Action) {
  event = Event { at: Moment.epoch(), by, revision, action }
  state.history.insert(("p", state.history.count_under("p")), event)
}

fn seal_under(edit state: State, limits: Limits) {
  record(edit state, "ann", 1, :sealed(limits))
  _ = state.plans.update("p", plan => {
    plan.seal = Seal { at: Moment.epoch(), by: "ann", limits }
  })
}

fn with_sealed_plan() -> State {
  var state = with_plan(sound_stack())
  seal_under(edit state, strictest)
  state
}

test "a plan is sealed only if it passes under the limits in force" {
  (sound, staggered) = (with_plan(sound_stack()), with_plan(staggered_stack()))
  rule = "a plan is sealed only if it passes under the limits in force"
  expect broken_rule(sound, loader_role, state => seal_under(edit state, strictest)) == ""
  expect broken_rule(sound, loader_role, state => seal_under(edit state, relaxed)) == rule
  expect broken_rule(staggered, supervisor_role, state => seal_under(edit state, strictest)) == rule
  expect broken_rule(staggered, supervisor_role, state => seal_under(edit state, relaxed)) == rule
}

test "a seal can't ignore a customer's stricter limit, or go by a laxer one" {
  rule = "a plan is sealed only if it passes under the limits in force"

  // The stack has 75% support.
  cases: List<(Percent, Percent, Percent, Text)> = [
    (50, 75, 75, ""),
    (50, 75, 50, rule),
    (50, 76, 50, rule),
    (50, 76, 76, rule),
    (75, 50, 75, ""),
    (76, 50, 50, rule),
    (76, 50, 76, rule),
  ]
  for (warehouse, customer, sealed_at, expected) in cases {
    customer_limits = CustomerLimits { min_support_percent: customer }
    var before = with_plan(Stack { ..staggered_stack(), customer_limits })
    before.limits = Limits { ..relaxed, min_support_percent: warehouse }
    limits = Limits { ..relaxed, min_support_percent: sealed_at }
    expect broken_rule(before, loader_role, state => seal_under(edit state, limits)) == expected
  }
}

test "a customer's limits are only dropped on purpose" {
  rule = "a customer's limits are only dropped on purpose"
  (support, overhang) =
    (CustomerLimits { min_support_percent: 1 }, CustomerLimits { max_overhang_mm: 0 })
  cases: List<(CustomerLimits?, CustomerLimits?, Text)> = [
    (support, none, rule),
    (overhang, none, rule),
    (support, overhang, ""),
    (support, CustomerLimits {}, ""),
    (CustomerLimits {}, none, ""),
    (none, none, ""),
  ]
  for (first, second, expected) in cases {
    before = with_plan(Stack { ..sound_stack(), customer_limits: first })
    expect broken_rule(before, loader_role, state => {
      state.stacks.insert(("p", 2), Stack { ..sound_stack(), customer_limits: second })
      _ = state.plans.update("p", plan => { plan.revision = 2 })
      record(edit state, "ann", 2, :revised)
    }) == expected
  }
}

test "a sealed plan doesn't change, even to a stack that passes" {
  seal = each(none, some(Seal { at: Moment.epoch(), by: "ann", limits: strictest }))
  expect broken_rule(with_sealed_plan(), supervisor_role, state => {
    state.stacks.insert(("p", 2), sound_stack())
    state.plans.put("p", Plan { reference: "order 17", revision: 2, seal })
  }) == "a sealed plan doesn't change until it's reopened"
}

fn add_revision(edit state: State) {
  state.stacks.insert(("p", 2), sound_stack())
  _ = state.plans.update("p", plan => { plan.revision = 2 })
}

test "each change to a plan is recorded, with who made it and the revision" {
  before = with_plan(sound_stack())
  rule = "each change to a plan is recorded"
  expect broken_rule(before, loader_role, state => add_revision(edit state)) == rule
  for (by, revision, expected) in [("ann", 2, ""), ("bo", 2, rule), ("ann", 1, rule)] {
    expect broken_rule(before, loader_role, state => {
      add_revision(edit state)
      record(edit state, by, revision, :revised)
    }) == expected
  }
}

test "the history never changes" {
  before = with_sealed_plan()
  rule = "the history never changes"
  expect broken_rule(before, supervisor_role, state => state.history.remove(("p", 0))) == rule
  expect broken_rule(before, supervisor_role, state => {
    _ = state.history.update(("p", 0), event => { event.by = "bo" })
  }) == rule
}

fn reopen(edit state: State) {
  record(edit state, "ann", 1, :reopened("a box is torn"))
  _ = state.plans.update("p", plan => { plan.seal = none })
}

test "only a supervisor reopens a plan" {
  rule = "only a supervisor reopens a plan"
  expect broken_rule(with_sealed_plan(), loader_role, state => reopen(edit state)) == rule
  expect broken_rule(with_sealed_plan(), supervisor_role, state => reopen(edit state)) == ""
}

// What can happen to plan "p".
type Deed = created | revised | refused | sealed | reopened

fn state_before(deed: Deed) -> State {
  match deed {
    :created => State {}
    :revised | :sealed => with_plan(sound_stack())
    :refused => with_plan(staggered_stack())
    :reopened => with_sealed_plan()
  }
}

fn do_unrecorded(edit state: State, deed: Deed) {
  match deed {
    :created => {
      state.plans.insert("p", Plan { reference: "order 17", revision: 1 })
      state.stacks.insert(("p", 1), sound_stack())
    }
    :revised => add_revision(edit state)
    :refused => {}
    :sealed => _ = state.plans.update("p", plan => {
      plan.seal = Seal { at: Moment.epoch(), by: "ann", limits: strictest }
    })
    :reopened => _ = state.plans.update("p", plan => { plan.seal = none })
  }
}

fn action_for(deed: Deed) -> Action {
  match deed {
    :created => :created
    :revised => :revised
    :refused =>
      :refused(strictest, inspection.at_fault(inspection.inspect(staggered_stack(), strictest)))
    :sealed => :sealed(strictest)
    :reopened => :reopened("a box is torn")
  }
}

fn true_event(deed: Deed) -> Event {
  revision = if deed is :revised { 2 } else { 1 }
  Event { at: Moment.epoch(), by: "ann", revision, action: action_for(deed) }
}

// Does the deed, and records it with this event.
fn rule_broken_by(deed: Deed, event: Event) -> Text {
  broken_rule(state_before(deed), supervisor_role, state => {
    do_unrecorded(edit state, deed)
    state.history.insert(("p", state.history.count_under("p")), event)
  })
}

// A refusal leaves the plan as it was, so only the rule about events sees it.
fn rule_for_false_event(deed: Deed) -> Text {
  if deed is :refused {
    "each event says what happened"
  } else {
    "each change to a plan is recorded"
  }
}

test "one action can't be recorded as another" {
  (deed, told) = (each(Deed.all), each(Deed.all))
  expect rule_broken_by(deed, Event { ..true_event(deed), action: action_for(told) })
    == if told == deed { "" } else { rule_for_false_event(deed) }
}

test "an event can't have the wrong person, time or revision" {
  deed = each(Deed.all)
  event = true_event(deed)
  for false_event in [
    Event { ..event, by: "bo" },
    Event { ..event, at: event.at + 1ms },
    Event { ..event, revision: event.revision + 1 },
  ] {
    expect rule_broken_by(deed, false_event) == rule_for_false_event(deed)
  }
}

test "an event can't be made up, or put anywhere but at the end" {
  (rule, deed) = ("each event says what happened", each(Deed.all))
  for before in [State {}, with_sealed_plan()] {
    expect broken_rule(
      before,
      supervisor_role,
      state => record(edit state, "ann", 1, action_for(deed)),
    ) == rule
  }

  expect broken_rule(state_before(:refused), loader_role, state => {
    state.history.insert(("p", each(-1, 1)), true_event(:refused))
  }) == rule
}

test "a seal has the person, time and limits of its event" {
  rule = "each change to a plan is recorded"
  expect rule_broken_by(:sealed, Event { ..true_event(:sealed), action: :sealed(relaxed) }) == rule
  for (at, by) in [(Moment.epoch(), "bo"), (Moment.epoch() + 1ms, "ann")] {
    expect broken_rule(state_before(:sealed), loader_role, state => {
      record(edit state, "ann", 1, :sealed(strictest))
      _ = state.plans.update("p", plan => { plan.seal = Seal { at, by, limits: strictest } })
    }) == rule
  }
}

test "a plan can't go back to an earlier revision" {
  var before = with_plan(sound_stack())
  add_revision(edit before)
  expect broken_rule(before, loader_role, state => {
    _ = state.plans.update("p", plan => { plan.revision = 1 })
    record(edit state, "ann", 1, :revised)
  }) == "each change to a plan is recorded"
}

test "a refusal has to name just the boxes at fault" {
  // The floor box is sound, and each of the others has too little support.
  stack = stack_of([
    [box_in_row("floor", 0, 400)],
    [box_in_row("a", -300, 400), box_in_row("b", 300, 400)],
  ])
  [floor, a, b] = inspection.inspect(stack, strictest) else panic("there are three boxes")
  expect is_earned_refusal([a, b], stack, strictest)
  expect not is_earned_refusal([a], stack, strictest)
  expect not is_earned_refusal([floor, a, b], stack, strictest)
  expect not is_earned_refusal([a, a, b], stack, strictest)
  expect not is_earned_refusal([a, Finding { ..b, support_percent: 99 }], stack, strictest)
  expect not is_earned_refusal([], sound_stack(), strictest)
}
