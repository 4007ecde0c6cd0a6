import server/saved_state
import ./access { loader_role }
import ./samples { staggered_stack }

test "a refusal that was stored without its revision isn't repeated" {
  var state = State {}, tx = saved_state.fake_tx("lee", Moment.epoch(), loader_role)
  id = plans.create(edit state, edit tx, staggered_stack())
  :refused(limits, at_fault) = plans.seal(edit state, tx, id, none) else panic("it was sealed")
  refusal = refusals.to_save(1, limits, at_fault)
  body = refusal.bytes()?.utf8() else panic("a refusal has no body")
  expect is_refusal_current(state, id, body)
  expect not is_refusal_current(state, id, body.replace(`"revision":1,`, ""))
}
