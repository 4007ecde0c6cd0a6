// A plan's own limits, which its customer gives.
import json
import tasks
import server/scenarios { power_loss, start }
import ../samples { box_at, one_box_at, sound_stack, stack_of }
import ../stack { Stack }
import ./helpers {
  add_customer_plan, add_plan, history_of, is_bad_field, is_conflict, limits_json, named_in, person,
  torn, with_server, with_terms, with_usual_limits,
}

// Box a starts at `x`, and the top box has 80% of its base on it.
fn shifted_stack(x: Int) -> Stack {
  stack_of([[box_at("a", (x, 0, 400, 400))], [box_at("top", (x + 80, 0, 400, 400))]])
}

test "customer limits are shown as they were given, and belong to their revision" with scenarios {
  terms = each(
    `{}`,
    `{"min_support_percent":1}`,
    `{"max_overhang_mm":10000}`,
    `{"min_support_percent":100,"max_overhang_mm":0}`,
  )
  with_server(() => {
    (lee, plan) = (person("lee"), add_customer_plan(sound_stack(), terms))
    expect lee.get(plan).json_at("stack") == with_terms(sound_stack(), terms)

    _ = lee.put(plan, with_terms(sound_stack(), `{}`))
    expect lee.put(plan, json.encode(sound_stack())).int_at("revision") == 3
    expect lee.get("{plan}/revisions/1").json_at("customer_limits") == terms
    for path in [plan, "{plan}/revisions/3"] {
      expect not lee.get(path).contains("customer_limits")
    }
  })
}

test "bad customer limits are refused by name, and nothing is stored" with scenarios {
  with_server(() => {
    (lee, plan) = (person("lee"), add_plan(sound_stack()))
    for (terms, field) in [
      (`{"min_support_percent":0}`, "customer_limits.min_support_percent"),
      (`{"min_support_percent":101}`, "customer_limits.min_support_percent"),
      (`{"min_support_percent":null}`, "customer_limits.min_support_percent"),
      (`{"max_overhang_mm":-1}`, "customer_limits.max_overhang_mm"),
      (`{"max_overhang_mm":1.5}`, "customer_limits.max_overhang_mm"),
      (`{"max_overhang_mm":10001}`, "customer_limits.max_overhang_mm"),
      (`{"max_overhang_mm":null}`, "customer_limits.max_overhang_mm"),
      (`{"max_overhang_mm":"5"}`, "customer_limits.max_overhang_mm"),
      (`{"height_tolerance_mm":3}`, "customer_limits.height_tolerance_mm"),
      (`{"max_overhang_mm":5,"overhang":null}`, "customer_limits.overhang"),
      ("null", "customer_limits"),
      ("[]", "customer_limits"),
    ] {
      body = with_terms(sound_stack(), terms)
      for reply in [lee.post("/plans", body), lee.put(plan, body)] {
        expect is_bad_field(reply, field)
      }
    }

    expect lee.get("/plans").int_at("items.size") == 1 and history_of(plan) == "lee created 1"
    expect lee.get("{plan}/revisions/2").status() == 404
  })
}

test "a customer's limits can be dropped on purpose, but not by leaving them out" with scenarios {
  with_usual_limits(() => {
    (liz, plan) = (person("liz"), add_customer_plan(one_box_at(-10), `{"max_overhang_mm":5}`))
    bare = json.encode(one_box_at(-10))
    expect is_conflict(liz.put(plan, bare), "customer_limits_missing")
    expect is_conflict(liz.put("{plan}?revision=7", bare), "stale_revision")
    expect liz.get(plan).int_at("revision") == 1 and history_of(plan) == "lee created 1"
    refusal = liz.post("{plan}/seal", "")
    expect refusal.status() == 422 and refusal.json_at("limits") == limits_json(70, 5)

    expect liz.put(plan, with_terms(one_box_at(-10), `{}`)).int_at("revision") == 2
    expect liz.put(plan, bare).int_at("revision") == 3
    expect liz.get("{plan}/revisions/3").body == bare
    expect liz.get("{plan}/check").json_at("limits") == limits_json(70, 20)
    expect liz.post("{plan}/seal", "").json_at("seal.limits") == limits_json(70, 20)
  })
}

test "a plan is held to its customer's overhang limit, revision by revision" with scenarios {
  with_usual_limits(() => {
    (lee, sue) = (person("lee"), person("sue"))
    (nine, ten) = (`{"max_overhang_mm":9}`, `{"max_overhang_mm":10}`)
    plan = add_customer_plan(one_box_at(-10), nine)
    refusal = lee.post("{plan}/seal", "")
    expect named_in(refusal) == `a["overhang"]` and refusal.json_at("limits") == limits_json(70, 9)
    expect refusal.int_at("at_fault.0.overhang_mm") == 10
    expect refusal.int_at("at_fault.0.support_percent") == 97

    _ = lee.put(plan, with_terms(one_box_at(-10), ten))
    expect lee.post("{plan}/seal", "").json_at("seal.limits") == limits_json(70, 10)

    power_loss()
    start([])
    expect lee.get("{plan}/revisions/1").json_at("customer_limits") == nine
    expect lee.get("{plan}/revisions/2").json_at("customer_limits") == ten
    expect lee.get(plan).json_at("stack.customer_limits") == ten
    expect history_of(plan) == "lee created 1, lee refused 1, lee revised 2, lee sealed 2"
    events = lee.get("{plan}/history")
    expect events.json_at("items.1.limits") == limits_json(70, 9)
    expect events.json_at("items.3.limits") == limits_json(70, 10)

    bare = json.encode(one_box_at(-10))
    expect is_conflict(lee.put(plan, bare), "sealed")
    _ = sue.post("{plan}/reopen", torn)
    expect is_conflict(lee.put(plan, bare), "customer_limits_missing")
    expect lee.get("{plan}/revisions/3").status() == 404
    expect lee.get("{plan}/check").json_at("limits") == limits_json(70, 10)
  })
}

test "a check holds a plan to its customer's support limit" with scenarios {
  with_usual_limits(() => {
    (lee, plan) = (person("lee"), add_customer_plan(shifted_stack(0), `{"min_support_percent":81}`))
    report = lee.get("{plan}/check")
    expect report.json_at("passes") == "false" and report.json_at("limits") == limits_json(81, 20)
    expect report.int_at("at_fault.size") == 1 and report.text_at("at_fault.0.id") == "top"
    expect report.json_at("at_fault.0.faults") == `["support"]`
    expect report.int_at("at_fault.0.support_percent") == 80

    _ = lee.put(plan, with_terms(shifted_stack(0), `{"min_support_percent":80}`))
    expect lee.get("{plan}/check").json_at("passes") == "true"
  })
}

test "with empty customer limits, a plan is sealed under the warehouse's" with scenarios {
  with_usual_limits(() => {
    sealed = person("lee").post("{add_customer_plan(one_box_at(-10), `{}`)}/seal", "")
    expect sealed.json_at("seal.limits") == limits_json(70, 20)
  })
}

test "a loader can't get past the warehouse's limits by giving laxer ones" with scenarios {
  with_server(() => {
    (lee, sue) = (person("lee"), person("sue"))
    _ = sue.put("/limits", limits_json(81, 9))
    plan = add_customer_plan(shifted_stack(-10), `{"min_support_percent":75,"max_overhang_mm":15}`)
    refusal = lee.post("{plan}/seal", "")
    expect named_in(refusal) == `a["overhang"] top["support"]`
    for reply in [refusal, lee.get("{plan}/check")] {
      expect reply.json_at("limits") == limits_json(81, 9)
    }

    // The same terms count once the warehouse's are the laxer.
    _ = sue.put("/limits", limits_json(70, 20))
    expect lee.post("{plan}/seal", "").json_at("seal.limits") == limits_json(75, 15)
  })
}

test "a customer's limits affect no other plan, nor the warehouse's limits" with scenarios {
  with_server(() => {
    lee = person("lee")
    _ = person("sue").put("/limits", limits_json(70, 20, 3))
    changes = lee.get("/limits/history").body
    plan = add_customer_plan(shifted_stack(-10), `{"min_support_percent":90,"max_overhang_mm":0}`)
    refusal = lee.post("{plan}/seal", "")
    expect named_in(refusal) == `a["overhang"] top["support"]`
    expect refusal.json_at("limits") == limits_json(90, 0, 3)

    sealed = lee.post("{add_plan(shifted_stack(-10))}/seal", "")
    expect sealed.json_at("seal.limits") == limits_json(70, 20, 3)
    expect lee.get("/limits").body == limits_json(70, 20, 3)
    expect lee.get("/limits/history").body == changes
  })
}

test "a seal that races with stricter customer limits goes by the revision that it finds"
    with scenarios {
  with_usual_limits(() => {
    (plan, other) = (add_plan(one_box_at(-10)), add_plan(one_box_at(-10)))
    strict = with_terms(one_box_at(-10), `{"max_overhang_mm":9}`)
    replies = simulate(only: [], () => tasks.map_index(3, i => match i {
      0 => person("lee").post("{plan}/seal", "")
      1 => person("liz").put(plan, strict)
      else => person("sue").post("{other}/seal", "")
    }))

    if replies[1].status() == 200 {
      expect replies[0].status() == 422 and replies[0].json_at("limits") == limits_json(70, 9)
    } else {
      expect replies[1].status() == 409 and replies[0].json_at("seal.limits") == limits_json(70, 20)
    }

    expect replies[2].json_at("seal.limits") == limits_json(70, 20)
  })
}
