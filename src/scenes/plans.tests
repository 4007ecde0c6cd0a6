// Storing, revising and listing plans.
import json
import server/scenarios
import ../samples { box_in_row, one_box_at, sound_stack, stack_of }
import ../stack { Stack }
import ./helpers { add_plan, is_bad_field, person, torn, with_server, with_usual_limits }

test "a plan that makes no sense is refused, and the reply says where" with scenarios {
  with_server(() => {
    good = json.encode(sound_stack())
    pallet = `"reference":"r","pallet":{"length_mm":1,"width_mm":1}`
    for (body, field) in [
      (good.replace(`"id":"b"`, `"id":"a"`), "layers"),
      (good.replace(`"id":"b"`, `"id":" "`), "layers[1].boxes[0].id"),
      (good.replace(`"weight_g":10000`, `"weight_g":-1`), "layers[0].boxes[0].weight_g"),
      (good.replace(`"height_mm":100`, `"height_mm":0`), "layers[0].boxes[0].height_mm"),
      (good.replace(`"x_mm":0`, `"x_mm":0.5`), "layers[0].boxes[0].x_mm"),
      (good.replace(`"length_mm":1200`, `"length_mm":10001`), "pallet.length_mm"),
      ("\{{pallet},\"layers\":[]}", "layers"),
      ("\{{pallet},\"layers\":[\{\"boxes\":[]}]}", "layers[0].boxes"),
    ] {
      reply = person("lee").post("/plans", body)
      expect is_bad_field(reply, field)
    }
  })
}

test "lengths count characters, and not bytes" with scenarios {
  with_usual_limits(() => {
    (lee, sue, body) = (person("lee"), person("sue"), json.encode(one_box_at(0)))
    for (label, field) in [(`"order 17"`, "reference"), (`"a"`, "layers[0].boxes[0].id")] {
      longest = body.replace(label, json.quote("é".repeat(64)))
      too_long = body.replace(label, json.quote("é".repeat(65)))
      id = lee.post("/plans", longest).text_at("id")
      expect lee.get("/plans/{id}").json_at("stack") == longest
      expect is_bad_field(lee.post("/plans", too_long), field)
    }

    plan = add_plan(one_box_at(0))
    _ = lee.post("{plan}/seal", "")
    too_long = json.object().put("reason", "é".repeat(501)).finish()
    longest = json.object().put("reason", "é".repeat(500)).finish()
    expect is_bad_field(sue.post("{plan}/reopen", too_long), "reason")
    expect sue.post("{plan}/reopen", longest).text_at("status") == "open"
  })
}

test "two plans with one reference are sealed and reopened separately" with scenarios {
  with_usual_limits(() => {
    stack = Stack { ..one_box_at(0), reference: "order 17" }
    (lee, first, second) = (person("lee"), add_plan(stack), add_plan(stack))
    for plan in [first, second] {
      expect lee.post("{plan}/seal", "").text_at("status") == "sealed"
    }

    expect person("sue").post("{first}/reopen", torn).text_at("status") == "open"
    expect lee.get(second).text_at("status") == "sealed"
  })
}

test "a colleague can revise a plan, and its earlier revisions are kept" with scenarios {
  with_server(() => {
    (liz, plan) = (person("liz"), add_plan(sound_stack()))
    revised = json.encode(Stack { ..stack_of([[box_in_row("c", 0, 100)]]), reference: "order 18" })
    expect liz.put(plan, revised).int_at("revision") == 2
    expect liz.get(plan).json_at("stack") == revised
    expect liz.get("{plan}/check").int_at("revision") == 2
    expect liz.get("/plans").text_at("items.0.reference") == "order 18"
    expect liz.get("{plan}/revisions/1").body == json.encode(sound_stack())
    expect liz.get("{plan}/revisions/3").status() == 404
    expect liz.get("/plans/unknown").status() == 404
    expect liz.put("/plans/unknown", revised).status() == 404
    expect liz.put("{plan}?revision=", revised).status() == 400
  })
}

test "plans are listed newest first, a page at a time" with scenarios {
  with_server(() => {
    for name in ["a", "b", "c"] { _ = add_plan(Stack { ..sound_stack(), reference: name }) }
    first = person("liz").get("/plans?limit=2")
    expect first.text_at("items.0.reference") == "c" and first.text_at("items.1.reference") == "b"

    second = person("liz").get("/plans?limit=2&from={first.text_at("next")}")
    expect second.text_at("items.0.reference") == "a" and second.json_at("next") == "null"
  })
}

test "the list can be narrowed to the open plans or the sealed ones" with scenarios {
  with_server(() => {
    (sue, first, second) = (person("sue"), add_plan(sound_stack()), add_plan(sound_stack()))
    _ = sue.post("{first}/seal", "")
    for (status, plan) in [("sealed", first), ("open", second)] {
      listed = sue.get("/plans?status={status}")
      expect listed.int_at("items.size") == 1 and "/plans/{listed.text_at("items.0.id")}" == plan
    }

    _ = sue.post("{first}/reopen", torn)
    expect sue.get("/plans?status=sealed").int_at("items.size") == 0
    expect sue.get("/plans?status=shipped").status() == 400
  })
}
