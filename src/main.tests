// These tests run the real server on a simulated network, disk and clock.
import json
import tasks
import time
import server/access_test { Customer }
import server/request_search
import server/scenarios { anonymous, power_loss, start, start_command, wait }
import ./samples { box, sound_stack, stack_of, staggered_stack }
import ./stack { Stack }
import ./scenes/helpers {
  add_customer_plan, add_plan, history_of, is_bad_field, is_conflict, limits_json, person, torn,
  with_server, with_terms,
}

test "loaders and supervisors can add a plan, and strangers can't" with scenarios {
  with_server(() => {
    body = json.encode(sound_stack())
    expect person("lee").post("/plans", body).status() == 201
    expect person("sue").post("/plans", body).status() == 201
    expect person("eve").post("/plans", body).status() == 401
    expect anonymous().post("/plans", body).status() == 401
  })
}

test "the server starts just if every token has 16 bytes, however it's listed" with scenarios {
  (setting, other) =
    each(("LOADER_TOKENS", "SUPERVISOR_TOKENS"), ("SUPERVISOR_TOKENS", "LOADER_TOKENS"))

  // A name doesn't count toward its token's size.
  list = each(
    `a-name-of-over-16-bytes:TOKEN`,
    `al:TOKEN,bo:bo-0123456789abcdef`,
    `bo:bo-0123456789abcdef,al:TOKEN`,
    `{"TOKEN":"a-name-of-over-16-bytes"}`,
    ` {"bo,0123456789abcdef": "bo", "TOKEN": "al"}`,
  )

  scenarios.run(main, autostart: false, settings: ["{other}=\{}"], () => {
    for (size, ending) in [
      (2, "zq"),
      (15, "z"),
      (15, ":z"),
      (15, "éé"),
      (16, "z"),
      (16, ":z"),
      (16, "éé"),
    ] {
      token = "z".repeat(size - ending.size) + ending
      written = if list.contains(`"`) { token.replace("z", `\u007a`) } else { token }
      server = start_command("{setting}='{list.replace("TOKEN", written)}'")
      if size < 16 {
        expect server.wait_for_exit(5s) == 2
        expect server.stderr().contains(setting) and not server.stderr().contains(other)
        expect not server.stderr().contains(token) and not server.stderr().contains(written)
      } else {
        expect server.wait_for_exit(5s) is none and server.stdout().starts_with("ready")
        server.signal(:term)
        expect server.wait_for_exit(1m) == 0
      }
    }
  })
}

test "a plan that makes no sense is refused, and the reply says where" with scenarios {
  with_server(() => {
    good = json.encode(sound_stack())
    pallet = `"reference":"r","pallet":{"length_mm":1,"width_mm":1}`
    for (body, field) in [
      (good.replace(`"id":"b"`, `"id":"a"`), "layers"),
      (good.replace(`"id":"b"`, `"id":" "`), "layers[1].boxes[0].id"),
      (good.replace(`"weight_g":10000`, `"weight_g":-1`), "layers[0].boxes[0].weight_g"),
      (good.replace(`"height_mm":100`, `"height_mm":0`), "layers[0].boxes[0].height_mm"),
      (good.replace(`"x_mm":0`, `"x_mm":0.5`), "layers[0].boxes[0].x_mm"),
      (good.replace(`"length_mm":1200`, `"length_mm":10001`), "pallet.length_mm"),
      ("\{{pallet},\"layers\":[]}", "layers"),
      ("\{{pallet},\"layers\":[\{\"boxes\":[]}]}", "layers[0].boxes"),
    ] {
      reply = person("lee").post("/plans", body)
      expect is_bad_field(reply, field)
    }
  })
}

test "a colleague can revise a plan, and its earlier revisions are kept" with scenarios {
  with_server(() => {
    (liz, plan) = (person("liz"), add_plan(sound_stack()))
    revised = json.encode(Stack { ..stack_of([[box("c", 0, 100)]]), reference: "order 18" })
    expect liz.put(plan, revised).int_at("revision") == 2
    expect liz.get(plan).json_at("stack") == revised
    expect liz.get("{plan}/check").int_at("revision") == 2
    expect liz.get("/plans").text_at("items.0.reference") == "order 18"
    expect liz.get("{plan}/revisions/1").body == json.encode(sound_stack())
    expect liz.get("{plan}/revisions/3").status() == 404
    expect liz.get("/plans/unknown").status() == 404
    expect liz.put("/plans/unknown", revised).status() == 404
    expect liz.put("{plan}?revision=", revised).status() == 400
  })
}

test "plans are listed newest first, a page at a time" with scenarios {
  with_server(() => {
    for name in ["a", "b", "c"] { _ = add_plan(Stack { ..sound_stack(), reference: name }) }
    first = person("liz").get("/plans?limit=2")
    expect first.text_at("items.0.reference") == "c" and first.text_at("items.1.reference") == "b"

    second = person("liz").get("/plans?limit=2&from={first.text_at("next")}")
    expect second.text_at("items.0.reference") == "a" and second.json_at("next") == "null"
  })
}

test "the history has each revision, refusal and seal" with scenarios {
  with_server(() => {
    (liz, plan, other) = (person("liz"), add_plan(staggered_stack()), add_plan(sound_stack()))
    refusal = liz.post("{plan}/seal", "")
    _ = liz.put(plan, json.encode(sound_stack()))
    sealed = person("sue").post("{plan}/seal", "")
    _ = liz.put(plan, json.encode(sound_stack()))
    expect history_of(plan) == "lee created 1, liz refused 1, liz revised 2, sue sealed 2"
    expect history_of(other) == "lee created 1"

    events = liz.get("{plan}/history")
    expect events.json_at("items.1.at_fault") == refusal.json_at("at_fault")
    expect events.json_at("items.3.limits") == limits_json(100, 0)
    expect events.text_at("items.3.at") == sealed.text_at("seal.at")
    expect liz.get("/plans/unknown/history").status() == 404
  })
}

test "the list can be narrowed to the open plans or the sealed ones" with scenarios {
  with_server(() => {
    (sue, first, second) = (person("sue"), add_plan(sound_stack()), add_plan(sound_stack()))
    _ = sue.post("{first}/seal", "")
    for (status, plan) in [("sealed", first), ("open", second)] {
      listed = sue.get("/plans?status={status}")
      expect listed.int_at("items.size") == 1 and "/plans/{listed.text_at("items.0.id")}" == plan
    }

    _ = sue.post("{first}/reopen", torn)
    expect sue.get("/plans?status=sealed").int_at("items.size") == 0
    expect sue.get("/plans?status=shipped").status() == 400
  })
}

test "when three people seal, reopen and revise at once, the history has the order they went in"
    with scenarios {
  with_server(() => {
    plan = add_plan(sound_stack())
    _ = person("lee").post("{plan}/seal", "")
    statuses = simulate(only: [], () => tasks.map_index(3, i => match i {
      0 => person("sue").post("{plan}/reopen", torn).status()
      1 => person("liz").put(plan, json.encode(staggered_stack())).status()
      else => person("lee").post("{plan}/seal", "").status()
    }))

    (rest, status) = match statuses {
      [200, 409, 409] => ("", "open")
      [200, 200, 409] => (", liz revised 2", "open")
      [200, 200, 422] => (", liz revised 2, lee refused 2", "open")
      [200, 409, 200] => (", lee sealed 1", "sealed")
      else => panic("no order of the three gives {statuses}")
    }

    expect history_of(plan) == "lee created 1, lee sealed 1, sue reopened 1{rest}"
    expect person("lee").get(plan).text_at("status") == status
  })
}

test "both histories come oldest first, a page at a time, with the time of each change"
    with scenarios {
  with_server(() => {
    (sue, plan) = (person("sue"), add_plan(sound_stack()))
    _ = sue.put("/limits", limits_json(1, 0))
    var times: List<Moment> = [Clock.now()]
    for percent in 2..=12 {
      wait(1h)
      _ = sue.put(plan, json.encode(sound_stack()))
      _ = sue.put("/limits", limits_json(percent, 0))
      times.push(Clock.now())
    }

    for (path, field) in [
      ("{plan}/history", "revision"),
      ("/limits/history", "limits.min_support_percent"),
    ] {
      var from = ""
      for first in 0..12 by 4 {
        page = sue.get("{path}?limit=4&from={from}")
        expect page.int_at("items.size") == 4 and (page.json_at("next") == "null") == (first == 8)
        for i in 0..4 {
          at = time.parse(page.text_at("items.{i}.at")) else panic("it isn't a time")
          expect page.int_at("items.{i}.{field}") == first + i + 1
          expect times[first + i] - 1s < at <= times[first + i]
        }

        if first < 8 { from = page.text_at("next") }
      }
    }
  })
}

type Person = lee | sue

// A customer's support limit of 75 is lax, and 76 is strict.
type Terms = absent | empty | lax | strict

type Deed =
  | revise(is_staggered: Bool, terms: Terms)
  | seal
  | reopen
  | set_limits(is_lax: Bool)
  | cut_power

type Steps = List<(Person, Deed)> where it.size <= 16

test "a plan's life agrees with a plain model" (steps: Steps) with scenarios {
  with_server(() => {
    plan = add_plan(sound_stack())
    var is_sealed = false, staggered = false, lax = false, revision = 1, history = "lee created 1"
    var terms_in_force = Terms.absent
    for (who, deed) in steps {
      client = person(who.name)
      match deed {
        :revise(is_staggered, terms) => {
          stack = if is_staggered { staggered_stack() } else { sound_stack() }
          body = match terms {
            :absent => json.encode(stack)
            :empty => with_terms(stack, `{}`)
            :lax => with_terms(stack, `{"min_support_percent":75}`)
            :strict => with_terms(stack, `{"min_support_percent":76}`)
          }

          reply = client.put(plan, body)
          if is_sealed {
            expect is_conflict(reply, "sealed")
          } else if terms is :absent and terms_in_force is :lax | :strict {
            expect is_conflict(reply, "customer_limits_missing")
          } else {
            expect reply.status() == 200
            staggered = is_staggered
            terms_in_force = terms
            revision += 1
            history += ", {who.name} revised {revision}"
          }
        }
        :seal => {
          is_unsafe = staggered and (not lax or terms_in_force is :strict)
          expected = if is_sealed { 409 } else if is_unsafe { 422 } else { 200 }
          expect client.post("{plan}/seal", "").status() == expected
          if expected == 422 { history += ", {who.name} refused {revision}" }
          if expected == 200 {
            is_sealed = true
            history += ", {who.name} sealed {revision}"
          }
        }
        :reopen => {
          expected = if who is :lee { 403 } else if is_sealed { 200 } else { 409 }
          expect client.post("{plan}/reopen", torn).status() == expected
          if expected == 200 {
            is_sealed = false
            history += ", sue reopened {revision}"
          }
        }
        :set_limits(is_lax) => {
          reply = client.put("/limits", limits_json(if is_lax { 75 } else { 76 }, 0))
          expect reply.status() == if who is :lee { 403 } else { 200 }
          if who is :sue { lax = is_lax }
        }
        :cut_power => {
          power_loss()
          start([])
        }
      }

      saved = client.get(plan)
      expect saved.text_at("status") == if is_sealed { "sealed" } else { "open" }
      expect saved.int_at("stack.layers.1.boxes.0.x_mm") == if staggered { 100 } else { 0 }
      expect history_of(plan) == history
    }
  })
}

// The access test and the request search find each route by themselves.
fn set_up_warehouse(name: Str) -> Customer {
  (sue, lee) = (person("sue"), person("lee"))
  sealed = add_plan(stack_of([[box("box of {name}", 0, 400)]]))
  _ = lee.post("{sealed}/seal", "")
  _ = sue.post("{sealed}/reopen", torn)
  _ = lee.post("{sealed}/seal", "")
  _ = lee.put(add_plan(sound_stack()), json.encode(staggered_stack()))
  _ = add_customer_plan(staggered_stack(), `{"min_support_percent":90,"max_overhang_mm":5}`)
  _ = sue.put("/limits", limits_json(70, 25))
  Customer { people: [sue, lee], refused: [(lee, "PUT /limits"), (lee, "POST /plans/:id/reopen")] }
}

test "each route refuses those who may not use it" with scenarios {
  set_time_limit(5m)
  access_test.run(with_server, set_up_warehouse, [:shared("/*")])
}

test "no sequence of requests breaks a rule" (seed: request_search.Seed) with scenarios {
  request_search.run(with_server, seed, set_up_warehouse)
}
