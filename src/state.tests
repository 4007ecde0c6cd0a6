// These tests break each rule in `State.rules` on purpose. The routes never do, so nothing else
// would notice if a rule were weakened or removed.
import ./access { supervisor_role }
import ./samples { box, sound_stack, stack_of }

// Returns the name of the rule that refuses this edit, or "" if none does.
fn broken_rule(before: State, role: Int, make_edit: fn(edit State)) -> Text {
  var after = copy before, tx = saved_state.fake_tx("ann", Moment.epoch(), role)
  make_edit(edit after)
  saved_state.run_rules(before, after, edit tx)
  if tx.broken_rule is some(failure) { "{failure.text()}" } else { "" }
}

test "a saved revision never changes" {
  var before = State {}
  before.stacks.insert(("p", 1), sound_stack())
  other = stack_of([[box("c", 0, 100)]])
  rule = "a saved revision never changes"
  expect broken_rule(before, supervisor_role, state => state.stacks.put(("p", 1), other)) == rule
  expect broken_rule(before, supervisor_role, state => state.stacks.remove(("p", 1))) == rule
  expect broken_rule(before, supervisor_role, state => state.stacks.put(("p", 2), other)) == ""
}
