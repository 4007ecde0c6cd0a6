// A change that names a revision is made to that one or not at all, even if it's named in the wrong
// way.
import json
import tasks
import server/scenarios { BodyType, served_routes }
import ../samples { one_box_at, sound_stack }
import ./helpers {
  add_plan, history_of, is_bad_field, is_conflict, person, torn, with_server, with_usual_limits,
}

// Adds a plan that's sealed, reopened, revised, and sealed again at revision 2.
fn add_resealed_plan() -> Text {
  stack = one_box_at(0)
  (lee, plan) = (person("lee"), add_plan(stack))
  _ = lee.post("{plan}/seal", "")
  _ = person("sue").post("{plan}/reopen", torn)
  _ = lee.put(plan, json.encode(stack))
  _ = lee.post("{plan}/seal", "")
  plan
}

const resealed = "lee created 1, lee sealed 1, sue reopened 1, lee revised 2, lee sealed 2"

type Change = revise | seal | reopen

test "a change that names a revision is made to that one, or not at all" with scenarios {
  (change, is_sealed) = (each(Change.all), each(false, true))
  named = each("-2", "0", "1", "2", "3", "9223372036854775807", "", "2.5", "two")
  with_server(() => {
    (sue, plan) = (person("sue"), add_resealed_plan())
    if not is_sealed { _ = sue.post("{plan}/reopen", torn) }
    (was, history) = (sue.get(plan).body, history_of(plan))
    reply = match change {
      :revise => sue.put("{plan}?revision={named}", json.encode(sound_stack()))
      :seal => sue.post("{plan}/seal?revision={named}", "")
      :reopen => sue.post("{plan}/reopen?revision={named}", torn)
    }

    if named.to_int() is none {
      expect is_bad_field(reply, "revision")
    } else if is_sealed != (change is :reopen) {
      expect is_conflict(reply, if is_sealed { "sealed" } else { "not_sealed" })
    } else if named != "2" {
      expect is_conflict(reply, "stale_revision")
    } else {
      expect reply.status() == 200
    }

    is_refused = reply.status() != 200
    expect (sue.get(plan).body == was) == is_refused and (history_of(plan) == history) == is_refused
  })
}

test "a late reopening doesn't break the seal of a later revision" with scenarios {
  with_server(() => {
    (sue, plan) = (person("sue"), add_resealed_plan())
    expect is_conflict(sue.post("{plan}/reopen?revision=1", torn), "stale_revision")
    expect sue.get(plan).text_at("status") == "sealed" and history_of(plan) == resealed
  })
}

test "a supervisor can reopen the revision that they name, if it's a number" with scenarios {
  with_server(() => {
    (sue, plan) = (person("sue"), add_resealed_plan())
    for revision in ["", "abc"] {
      expect is_bad_field(sue.post("{plan}/reopen?revision={revision}", torn), "revision")
    }

    for revision in ["2", "1", "abc"] {
      expect person("lee").post("{plan}/reopen?revision={revision}", torn).status() == 403
    }

    expect sue.post("{plan}/reopen?revision=2", torn).status() == 200
    expect sue.get(plan).text_at("status") == "open"

    expect is_conflict(sue.post("{plan}/reopen?revision=1", torn), "not_sealed")
    expect history_of(plan) == "{resealed}, sue reopened 2"
  })
}

test "a revision that's sealed a second time is reopened by the same number" with scenarios {
  with_usual_limits(() => {
    plan = add_plan(one_box_at(0))
    for _ in 0..2 {
      expect person("lee").post("{plan}/seal", "").text_at("status") == "sealed"
      expect person("sue").post("{plan}/reopen?revision=1", torn).text_at("status") == "open"
    }
  })
}

test "of two loaders who revise the same revision at once, one is told" with scenarios {
  with_server(() => {
    plan = add_plan(sound_stack())
    loaders = [person("lee"), person("liz")]
    statuses = simulate(only: [], () => tasks.map_index(2, i => {
      loaders[i].put("{plan}?revision=1", json.encode(sound_stack())).status()
    }))

    expect statuses.sorted() == [200, 409]
    expect loaders[0].get(plan).int_at("revision") == 2
  })
}

test "a reopening that races with a correction never opens the corrected plan" with scenarios {
  with_server(() => {
    (sue, lee, plan) = (person("sue"), person("lee"), add_plan(sound_stack()))
    _ = lee.post("{plan}/seal", "")
    delay = each(0ms, 1s)
    _ = simulate(
      only: [],
      () => tasks.all(
        () => {
          _ = tasks.sleep(delay)
          sue.post("{plan}/reopen?revision=1", torn)
        },
        () => {
          _ = sue.post("{plan}/reopen?revision=1", torn)
          _ = lee.put(plan, json.encode(sound_stack()))
          lee.post("{plan}/seal", "")
        },
      ),
    )

    expect sue.get(plan).text_at("status") == "sealed" and history_of(plan) == resealed
  })
}

test "a revision that's named in the wrong way is refused, and not ignored" with scenarios {
  with_usual_limits(() => {
    (lee, plan, stack) = (person("lee"), add_plan(one_box_at(0)), json.encode(one_box_at(0)))
    _ = lee.put(plan, stack)
    expect is_bad_field(lee.post("{plan}/seal?rev=1", ""), "rev")
    expect is_bad_field(lee.post("{plan}/seal?revision=2&rev=1", ""), "rev")
    expect is_bad_field(lee.post("{plan}/seal?Revision=1", ""), "Revision")
    expect is_bad_field(lee.post("{plan}/seal", `{"revision": 1}`), "revision")
    expect lee.post("{plan}/seal", "revision=1", :form).status() == 400
    expect is_bad_field(lee.put("{plan}?rev=1", stack), "rev")
    expect history_of(plan) == "lee created 1, lee revised 2"

    expect lee.post("{plan}/seal?revision=2", `{}`).text_at("status") == "sealed"
    expect is_bad_field(person("sue").post("{plan}/reopen?rev=1", torn), "rev")
    expect lee.post("{plan}/reopen?rev=1", torn).status() == 403
    expect lee.get(plan).text_at("status") == "sealed"
  })
}

type QueryName = Text where it.size <= 40 and it != "revision"

// This finds each route that changes a plan by itself.
test "no change to a plan ignores a name in its query" (name: QueryName, is_sealed: Bool)
    with scenarios {
  with_server(() => {
    (sue, plan) = (person("sue"), add_plan(sound_stack()))
    if is_sealed { _ = sue.post("{plan}/seal", "") }
    (history, sent) = (history_of(plan), name.percent_encode())
    changes = served_routes()
      .filter(((method, route)) => method != "GET" and route.starts_with("/plans/:id"))
    expect changes.size >= 3
    for (method, route) in changes {
      path = route.replace("/plans/:id", plan)
      body: Text = match route {
        "/plans/:id" => json.encode(sound_stack())
        "/plans/:id/reopen" => torn
        else => ""
      }

      for query in ["{sent}=1", "{sent}=", "revision=1&{sent}=1", "{sent}=1&revision=1"] {
        reply = sue.call(method, "{path}?{query}", body)
        expect reply.status() == 400 and reply.text_at("error") == "unknown_name"
        if not name.is_empty() { expect reply.text_at("field") == name }
      }
    }

    expect history_of(plan) == history
  })
}

test "no change to a plan ignores a name in its body" with scenarios {
  name = each("revision", "rev", "Revision", "limits")
  with_server(() => {
    (sue, plan) = (person("sue"), add_plan(sound_stack()))
    for value in ["1", "null", `{}`] {
      member = "\"{name}\":{value}"
      expect is_bad_field(sue.put(plan, "\{{member},{json.encode(sound_stack())[1..]}"), name)
      expect is_bad_field(sue.post("{plan}/reopen", "\{{member},{torn[1..]}"), name)
      for body_type in [BodyType.json, :form, :text] {
        expect is_bad_field(sue.post("{plan}/seal", "\{{member}}", body_type), name)
      }
    }

    expect history_of(plan) == "lee created 1"
  })
}

test "a seal takes an empty body or an empty object, whatever its content type, and no other"
    with scenarios {
  (body_type, good) = (each(BodyType.json, :form, :text), each("", `{}`, "\{ }\n"))
  with_server(() => {
    (lee, plan) = (person("lee"), add_plan(sound_stack()))
    for bad in ["revision=1", "1", "null", "[]", `""`, " ", `{`, `{}{}`, `{"":1}`] {
      expect lee.post("{plan}/seal", bad, body_type).status() == 400
    }

    expect history_of(plan) == "lee created 1"
    expect lee.post("{plan}/seal", good, body_type).text_at("status") == "sealed"
  })
}
