// The histories of a plan and of the limits.
import json
import tasks
import time
import server/scenarios { wait }
import ../samples { sound_stack, staggered_stack }
import ./helpers { add_plan, history_of, limits_json, person, torn, with_server }

test "the history has each revision, refusal and seal" with scenarios {
  with_server(() => {
    (liz, plan, other) = (person("liz"), add_plan(staggered_stack()), add_plan(sound_stack()))
    refusal = liz.post("{plan}/seal", "")
    _ = liz.put(plan, json.encode(sound_stack()))
    sealed = person("sue").post("{plan}/seal", "")
    _ = liz.put(plan, json.encode(sound_stack()))
    expect history_of(plan) == "lee created 1, liz refused 1, liz revised 2, sue sealed 2"
    expect history_of(other) == "lee created 1"

    events = liz.get("{plan}/history")
    expect events.json_at("items.1.at_fault") == refusal.json_at("at_fault")
    expect events.json_at("items.3.limits") == limits_json(100, 0)
    expect events.text_at("items.3.at") == sealed.text_at("seal.at")
    expect liz.get("/plans/unknown/history").status() == 404
  })
}

test "both histories come oldest first, a page at a time, with the time of each change"
    with scenarios {
  with_server(() => {
    (sue, plan) = (person("sue"), add_plan(sound_stack()))
    _ = sue.put("/limits", limits_json(1, 0))
    var times: List<Moment> = [Clock.now()]
    for percent in 2..=12 {
      wait(1h)
      _ = sue.put(plan, json.encode(sound_stack()))
      _ = sue.put("/limits", limits_json(percent, 0))
      times.push(Clock.now())
    }

    for (path, field) in [
      ("{plan}/history", "revision"),
      ("/limits/history", "limits.min_support_percent"),
    ] {
      var from = ""
      for first in 0..12 by 4 {
        page = sue.get("{path}?limit=4&from={from}")
        expect page.int_at("items.size") == 4 and (page.json_at("next") == "null") == (first == 8)
        for i in 0..4 {
          at = time.parse(page.text_at("items.{i}.at")) else panic("it isn't a time")
          expect page.int_at("items.{i}.{field}") == first + i + 1
          expect times[first + i] - 1s < at <= times[first + i]
        }

        if first < 8 { from = page.text_at("next") }
      }
    }
  })
}

test "when three people seal, reopen and revise at once, the history has the order they went in"
    with scenarios {
  with_server(() => {
    plan = add_plan(sound_stack())
    _ = person("lee").post("{plan}/seal", "")
    statuses = simulate(only: [], () => tasks.map_index(3, i => match i {
      0 => person("sue").post("{plan}/reopen", torn).status()
      1 => person("liz").put(plan, json.encode(staggered_stack())).status()
      else => person("lee").post("{plan}/seal", "").status()
    }))

    (rest, status) = match statuses {
      [200, 409, 409] => ("", "open")
      [200, 200, 409] => (", liz revised 2", "open")
      [200, 200, 422] => (", liz revised 2, lee refused 2", "open")
      [200, 409, 200] => (", lee sealed 1", "sealed")
      else => panic("no order of the three gives {statuses}")
    }

    expect history_of(plan) == "lee created 1, lee sealed 1, sue reopened 1{rest}"
    expect person("lee").get(plan).text_at("status") == status
  })
}
