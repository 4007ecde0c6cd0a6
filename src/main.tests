// Tests of the whole service, which cut across its routes. Those of each subject are in scenes/.
import json
import server/access_test { Customer }
import server/request_search
import server/scenarios { power_loss, start }
import ./samples { box_in_row, sound_stack, stack_of, staggered_stack }
import ./scenes/helpers {
  add_customer_plan, add_plan, history_of, is_conflict, limits_json, person, torn, with_server,
  with_terms,
}

type Person = lee | sue

// A customer's support limit of 75 is lax, and 76 is strict.
type Terms = absent | empty | lax | strict

type Deed =
  | revise(is_staggered: Bool, terms: Terms)
  | seal
  | reopen
  | set_limits(is_lax: Bool)
  | cut_power

type Steps = List<(Person, Deed)> where it.size <= 16

test "a plan's life agrees with a plain model" (steps: Steps) with scenarios {
  with_server(() => {
    plan = add_plan(sound_stack())
    var is_sealed = false, staggered = false, lax = false, revision = 1, history = "lee created 1"
    var terms_in_force = Terms.absent
    for (who, deed) in steps {
      client = person(who.name)
      match deed {
        :revise(is_staggered, terms) => {
          stack = if is_staggered { staggered_stack() } else { sound_stack() }
          body = match terms {
            :absent => json.encode(stack)
            :empty => with_terms(stack, `{}`)
            :lax => with_terms(stack, `{"min_support_percent":75}`)
            :strict => with_terms(stack, `{"min_support_percent":76}`)
          }

          reply = client.put(plan, body)
          if is_sealed {
            expect is_conflict(reply, "sealed")
          } else if terms is :absent and terms_in_force is :lax | :strict {
            expect is_conflict(reply, "customer_limits_missing")
          } else {
            expect reply.status() == 200
            staggered = is_staggered
            terms_in_force = terms
            revision += 1
            history += ", {who.name} revised {revision}"
          }
        }
        :seal => {
          is_unsafe = staggered and (not lax or terms_in_force is :strict)
          expected = if is_sealed { 409 } else if is_unsafe { 422 } else { 200 }
          expect client.post("{plan}/seal", "").status() == expected
          if expected == 422 { history += ", {who.name} refused {revision}" }
          if expected == 200 {
            is_sealed = true
            history += ", {who.name} sealed {revision}"
          }
        }
        :reopen => {
          expected = if who is :lee { 403 } else if is_sealed { 200 } else { 409 }
          expect client.post("{plan}/reopen", torn).status() == expected
          if expected == 200 {
            is_sealed = false
            history += ", sue reopened {revision}"
          }
        }
        :set_limits(is_lax) => {
          reply = client.put("/limits", limits_json(if is_lax { 75 } else { 76 }, 0))
          expect reply.status() == if who is :lee { 403 } else { 200 }
          if who is :sue { lax = is_lax }
        }
        :cut_power => {
          power_loss()
          start([])
        }
      }

      saved = client.get(plan)
      expect saved.text_at("status") == if is_sealed { "sealed" } else { "open" }
      expect saved.int_at("stack.layers.1.boxes.0.x_mm") == if staggered { 100 } else { 0 }
      expect history_of(plan) == history
    }
  })
}

// The access test and the request search find each route by themselves.
fn set_up_warehouse(name: Str) -> Customer {
  (sue, lee) = (person("sue"), person("lee"))
  sealed = add_plan(stack_of([[box_in_row("box of {name}", 0, 400)]]))
  _ = lee.post("{sealed}/seal", "")
  _ = sue.post("{sealed}/reopen", torn)
  _ = lee.post("{sealed}/seal", "")
  _ = lee.put(add_plan(sound_stack()), json.encode(staggered_stack()))
  _ = add_customer_plan(staggered_stack(), `{"min_support_percent":90,"max_overhang_mm":5}`)
  _ = sue.put("/limits", limits_json(70, 25))
  Customer { people: [sue, lee], refused: [(lee, "PUT /limits"), (lee, "POST /plans/:id/reopen")] }
}

test "each route refuses those who may not use it" with scenarios {
  set_time_limit(5m)
  access_test.run(with_server, set_up_warehouse, [:shared("/*")])
}

test "no sequence of requests breaks a rule" (seed: request_search.Seed) with scenarios {
  request_search.run(with_server, seed, set_up_warehouse)
}
