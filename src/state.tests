// These tests break each rule in `State.rules` on purpose. The routes never do, so nothing else
// would notice if a rule were weakened or removed.
import ./access { supervisor_role }
import ./samples { box, sound_stack, stack_of }

// Returns the name of the rule that refuses this edit, or "" if none does.
fn broken_rule(before: State, role: Int, make_edit: fn(edit State)) -> Text {
  var after = copy before, tx = saved_state.fake_tx("ann", Moment.epoch(), role)
  make_edit(edit after)
  saved_state.run_rules(before, after, edit tx)
  if tx.broken_rule is some(failure) { "{failure.text()}" } else { "" }
}

// A State with one open plan, "p".
fn with_plan(stack: Stack) -> State {
  var state = State {}
  state.plans.insert("p", Plan { reference: stack.reference, revision: 1 })
  state.stacks.insert(("p", 1), stack)
  state
}

test "a saved revision never changes" {
  before = with_plan(sound_stack())
  other = stack_of([[box("c", 0, 100)]])
  rule = "a saved revision never changes"
  expect broken_rule(before, supervisor_role, state => state.stacks.put(("p", 1), other)) == rule
  expect broken_rule(before, supervisor_role, state => state.stacks.remove(("p", 1))) == rule
  expect broken_rule(before, supervisor_role, state => state.stacks.put(("p", 2), other)) == ""
}

test "a plan is never removed, and its revision is saved" {
  before = with_plan(sound_stack())
  rule = "a plan is never removed, and its revision is saved"
  expect broken_rule(before, supervisor_role, state => state.plans.remove("p")) == rule
  expect broken_rule(before, supervisor_role, state => {
    _ = state.plans.update("p", plan => { plan.revision = 2 })
  }) == rule
}
