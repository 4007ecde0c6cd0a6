import server/saved_state
import ./access { loader_role }
import ./samples { staggered_stack }

test "a refusal that was stored without its revision isn't repeated" {
  var state = State {}, tx = saved_state.fake_tx("lee", Moment.epoch(), loader_role)
  id = plans.create(edit state, edit tx, staggered_stack())
  refusal = refusals.to_send(try_to_seal(edit state, tx, id, Seen { revision: none }))
  expect is_still_true(state, id, refusal)

  body = refusal.bytes()?.utf8() else panic("a refusal has no body")
  expect not is_still_true(state, id, http.json(422, body.replace(`"revision":1,`, "")))
}
