// Requests that are repeated under an idempotency key, also after a crash or a disk fault.
import json
import tasks
import server/scenarios { Call, Reply, power_loss, start }
import ../samples { one_box_at, sound_stack, staggered_stack }
import ./helpers {
  add_customer_plan, add_plan, history_of, is_conflict, limits_json, named_in, person, torn,
  with_key, with_server, with_terms, with_usual_limits,
}

fn seal_once(plan: Str) -> Reply { with_key("lee", plan).post("{plan}/seal", "") }

fn is_same(reply: Reply, first: Reply) -> Bool {
  reply.status() == first.status() and reply.body == first.body
}

fn asks_for_new_key(reply: Reply) -> Bool {
  is_conflict(reply, "key_reused") and reply.text_at("message").contains("new key")
}

test "a refused seal that's repeated under its idempotency key is recorded once" with scenarios {
  with_server(() => {
    (lee, plan) = (with_key("lee", "k"), add_plan(staggered_stack()))
    (first, second) = (lee.post("{plan}/seal", ""), lee.post("{plan}/seal", ""))
    expect first.status() == 422 and second.status() == 422 and second.body == first.body
    expect history_of(plan) == "lee created 1, lee refused 1"
  })
}

test "twins that are sent at once get the same reply, and are recorded once" with scenarios {
  (x, status, action) = each((0, 200, "sealed"), (-100, 422, "refused"))
  with_usual_limits(() => {
    plan = add_plan(one_box_at(x))
    replies = simulate(only: [], () => tasks.map_index(3, _ => seal_once(plan)))
    expect replies[0].status() == status and replies.all(reply => is_same(reply, replies[0]))
    expect history_of(plan) == "lee created 1, lee {action} 1"
  })
}

test "a repeated seal doesn't say that a reopened plan is sealed" with scenarios {
  query = each("", "?revision=1")
  with_usual_limits(() => {
    plan = add_plan(one_box_at(0))
    (k1, path) = (with_key("lee", "k1"), "{plan}/seal{query}")
    first = k1.post(path, "")
    expect first.status() == 200 and is_same(k1.post(path, ""), first)

    _ = person("sue").post("{plan}/reopen", torn)
    expect asks_for_new_key(k1.post(path, ""))
    _ = person("lee").put(plan, json.encode(one_box_at(-100)))
    expect asks_for_new_key(k1.post(path, ""))
    power_loss()
    start([])
    expect asks_for_new_key(k1.post(path, ""))

    saved = person("lee").get(plan)
    expect saved.text_at("status") == "open" and saved.int_at("revision") == 2
    expect history_of(plan) == "lee created 1, lee sealed 1, sue reopened 1, lee revised 2"

    refusal = with_key("lee", "new").post("{plan}/seal", "")
    expect named_in(refusal) == `a["overhang"]` and refusal.int_at("revision") == 2
    expect refusal.int_at("at_fault.0.overhang_mm") == 100
    expect refusal.int_at("at_fault.0.support_percent") == 75
  })
}

test "a refusal isn't repeated once the plan or its limits have changed" with scenarios {
  with_usual_limits(() => {
    (sue, plan) = (person("sue"), add_plan(one_box_at(-100)))
    (k2, k3, k4) = (with_key("lee", "k2"), with_key("lee", "k3"), with_key("lee", "k4"))
    path = "{plan}/seal"
    first = k2.post(path, "")
    expect first.status() == 422 and is_same(k2.post(path, ""), first)
    expect history_of(plan) == "lee created 1, lee refused 1"

    _ = person("lee").put(plan, json.encode(one_box_at(-30)))
    expect asks_for_new_key(k2.post(path, ""))
    second = k3.post(path, "")
    expect second.status() == 422
    expect first.int_at("revision") == 1 and second.int_at("revision") == 2

    _ = sue.put("/limits", limits_json(70, 30))
    expect asks_for_new_key(k3.post(path, ""))
    sealed = k4.post(path, "")
    _ = sue.put("/limits", limits_json(70, 20))
    expect sealed.status() == 200 and is_same(k4.post(path, ""), sealed)

    // The revision and the limits are those of k3's refusal again, but now the plan is sealed.
    expect asks_for_new_key(k3.post(path, ""))
  })
}

test "a refusal is repeated again once its limits are put back" with scenarios {
  with_usual_limits(() => {
    (sue, k2, plan) = (person("sue"), with_key("lee", "k2"), add_plan(one_box_at(-30)))
    first = k2.post("{plan}/seal", "")
    _ = sue.put("/limits", `{"height_tolerance_mm":3}`)
    expect first.status() == 422 and asks_for_new_key(k2.post("{plan}/seal", ""))

    _ = sue.put("/limits", `{"height_tolerance_mm":0}`)
    expect is_same(k2.post("{plan}/seal", ""), first)
    expect history_of(plan) == "lee created 1, lee refused 1"
  })
}

test "a repeated reopening doesn't say that a resealed plan is open" with scenarios {
  with_usual_limits(() => {
    (lee, k5, plan) = (person("lee"), with_key("sue", "k5"), add_plan(one_box_at(0)))
    _ = lee.post("{plan}/seal", "")
    first = k5.post("{plan}/reopen", torn)
    expect first.status() == 200 and is_same(k5.post("{plan}/reopen", torn), first)

    _ = lee.post("{plan}/seal", "")
    expect asks_for_new_key(k5.post("{plan}/reopen", torn))
    expect lee.get(plan).text_at("status") == "sealed"
    expect history_of(plan) == "lee created 1, lee sealed 1, sue reopened 1, lee sealed 1"
  })
}

test "a reopening that's turned away doesn't use up its key" with scenarios {
  with_usual_limits(() => {
    (k1, plan) = (with_key("sue", "k1"), add_plan(one_box_at(0)))
    expect is_conflict(k1.post("{plan}/reopen", torn), "not_sealed")

    _ = person("lee").post("{plan}/seal", "")
    again = k1.post("{plan}/reopen", torn)
    expect again.status() == 200 and again.text_at("status") == "open"
    expect history_of(plan) == "lee created 1, lee sealed 1, sue reopened 1"
  })
}

test "other repeated writes get their first reply, whatever has changed since" with scenarios {
  with_server(() => {
    (sue, plan) = (person("sue"), add_plan(sound_stack()))
    calls = [
      with_key("sue", "plan").new_request("PUT", plan, json.encode(sound_stack())),
      with_key("sue", "limits").new_request("PUT", "/limits", limits_json(70, 20)),
    ]

    replies = calls.map(call => call.send())
    _ = sue.put(plan, json.encode(staggered_stack()))
    _ = sue.put("/limits", limits_json(80, 0))
    for i, call in calls {
      expect replies[i].status() == 200 and is_same(call.send(), replies[i])
    }

    expect sue.get(plan).int_at("revision") == 3 and sue.get("/limits").body == limits_json(80, 0)
  })
}

// What can come between a request and its repeat.
type Interlude = seal | reopen | revise(is_sound: Bool) | allow(is_lax: Bool) | cut_power
type Interludes = List<Interlude> where it.size <= 8

// A seal or a reopening that was carried out, with the plan and its limits as they were just after.
data Answered { call: Call, reply: Reply, plan: Text, limits: Text }

test "whatever has happened since, a repeat gets its first reply just while that's true" (
  has_terms: Bool,
  steps: Interludes,
) with scenarios {
  with_usual_limits(() => {
    // Under the customer's 5 mm, a change to the warehouse's overhang limit makes no difference.
    terms = if has_terms { `{"max_overhang_mm":5}` } else { `{}` }
    (sue, plan) = (person("sue"), add_customer_plan(one_box_at(-30), terms))
    var answered = List<Answered>()
    for i, step in [Interlude.seal] + steps {
      var call: Call? = none
      match step {
        :seal => call = with_key("lee", "k{i}").new_request("POST", "{plan}/seal", "")
        :reopen => call = with_key("sue", "k{i}").new_request("POST", "{plan}/reopen", torn)
        :revise(is_sound) =>
          _ = sue.put(plan, with_terms(one_box_at(if is_sound { 0 } else { -30 }), terms))
        :allow(is_lax) => _ = sue.put("/limits", limits_json(70, if is_lax { 30 } else { 20 }))
        :cut_power => {
          power_loss()
          start([])
        }
      }

      first = call.map(it => it.send())
      (shown, history) = (sue.get(plan).body, history_of(plan))
      limits = sue.get("{plan}/check").json_at("limits")
      if call is some(sent) and first is some(reply) and reply.status() != 409 {
        answered.push(Answered { call: sent, reply, plan: shown, limits })
      }

      for earlier in answered {
        is_true =
          earlier.plan == shown and (earlier.reply.status() == 200 or earlier.limits == limits)
        again = earlier.call.send()
        expect if is_true { is_same(again, earlier.reply) } else { asks_for_new_key(again) }
      }

      expect sue.get(plan).body == shown and history_of(plan) == history
    }
  })
}

// This runs many times, with a crash, a power loss, a full disk or a failed sync at each write.
test "whatever fails, an acknowledged seal is kept, and a retry is recorded once" with scenarios {
  set_time_limit(5m)
  with_server(() => {
    paths = [add_plan(sound_stack()), add_plan(staggered_stack())]
    replies = simulate(() => tasks.map_index(2, i => seal_once(paths[i])))

    // A call that was cut off has no status, so this matches on how it ended.
    if replies[0].end is :status(200) {
      expect person("lee").get(paths[0]).text_at("status") == "sealed"
    }

    if replies[1].end is :status(422) {
      expect history_of(paths[1]) == "lee created 1, lee refused 1"
    }

    expect seal_once(paths[0]).status() == 200 and seal_once(paths[1]).status() == 422
    expect history_of(paths[0]) == "lee created 1, lee sealed 1"
    expect history_of(paths[1]) == "lee created 1, lee refused 1"
  })
}

test "whatever fails, a reopening and new limits are kept whole, and each is recorded once"
    with scenarios {
  set_time_limit(5m)
  with_server(() => {
    (lee, plan) = (person("lee"), add_plan(sound_stack()))
    _ = lee.post("{plan}/seal", "")
    reopener = with_key("sue", "reopen")
    setter = with_key("sue", "limits")
    (reopening, setting) = simulate(
      () => tasks.all(
        () => reopener.post("{plan}/reopen", torn),
        () => setter.put("/limits", limits_json(70, 25)),
      )
    )

    // Whether or not they were acknowledged, each is saved with its record or not at all.
    is_open = lee.get(plan).text_at("status") == "open"
    are_set = lee.get("/limits").body == limits_json(70, 25)
    expect history_of(plan).ends_with("sue reopened 1") == is_open
    expect lee.get("/limits/history").int_at("items.size") == if are_set { 1 } else { 0 }
    expect is_open or reopening.end is not :status(200)
    expect are_set or setting.end is not :status(200)

    expect reopener.post("{plan}/reopen", torn).status() == 200
    expect setter.put("/limits", limits_json(70, 25)).status() == 200
    expect history_of(plan) == "lee created 1, lee sealed 1, sue reopened 1"
    expect lee.get("/limits/history").int_at("items.size") == 1
  })
}
