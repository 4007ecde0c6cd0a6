// Sealing a plan and reopening it, while its stack and the limits change.
import json
import tasks
import server/scenarios { power_loss, start }
import ../samples { box_in_row, sound_stack, staggered_stack, uneven_stack }
import ./helpers {
  add_plan, history_of, is_conflict, limits_json, named_in, person, torn, with_server,
}

test "a plan is refused until it's mended, and once it's sealed nobody can change it"
    with scenarios {
  with_server(() => {
    (lee, plan) = (person("lee"), add_plan(staggered_stack()))
    refusal = lee.post("{plan}/seal", "")
    expect refusal.status() == 422 and refusal.text_at("error") == "unsafe_stack"
    expect refusal.int_at("at_fault.size") == 1 and refusal.text_at("at_fault.0.id") == "b"
    expect lee.get(plan).text_at("status") == "open"

    _ = lee.put(plan, json.encode(sound_stack()))
    expect is_conflict(lee.post("{plan}/seal?revision=1", ""), "stale_revision")
    sealed = lee.post("{plan}/seal?revision=2", "")
    expect sealed.text_at("status") == "sealed" and sealed.text_at("seal.by") == "lee"

    for client in [lee, person("sue")] {
      for reply in [client.put(plan, json.encode(sound_stack())), client.post("{plan}/seal", "")] {
        expect is_conflict(reply, "sealed")
      }
    }
  })
}

test "only a supervisor can reopen a plan, and has to say why" with scenarios {
  with_server(() => {
    (lee, sue, plan) = (person("lee"), person("sue"), add_plan(sound_stack()))
    expect is_conflict(sue.post("{plan}/reopen", torn), "not_sealed")
    _ = lee.post("{plan}/seal", "")
    expect lee.post("{plan}/reopen", torn).status() == 403
    expect sue.post("{plan}/reopen", `{"reason":" "}`).status() == 400
    expect lee.get(plan).text_at("status") == "sealed"

    expect sue.post("{plan}/reopen", torn).text_at("status") == "open"
    expect lee.put(plan, json.encode(sound_stack())).status() == 200
    expect history_of(plan) == "lee created 1, lee sealed 1, sue reopened 1, lee revised 2"
    expect lee.get("{plan}/history").text_at("items.2.reason") == "a box is torn"
  })
}

test "a reopened plan has to pass again, under the limits of the day" with scenarios {
  with_server(() => {
    (sue, plan) = (person("sue"), add_plan(staggered_stack()))
    _ = sue.put("/limits", limits_json(75, 0))
    expect sue.post("{plan}/seal", "").status() == 200
    _ = sue.put("/limits", limits_json(76, 0))
    _ = sue.post("{plan}/reopen", torn)
    expect sue.post("{plan}/seal", "").status() == 422
  })
}

test "stricter limits leave a seal as it was" with scenarios {
  with_server(() => {
    (sue, plan) = (person("sue"), add_plan(staggered_stack()))
    _ = sue.put("/limits", limits_json(75, 0))
    expect sue.post("{plan}/seal", "").status() == 200
    _ = sue.put("/limits", limits_json(76, 0))
    expect sue.get(plan).json_at("seal.limits") == limits_json(75, 0)
    expect sue.get("{plan}/check").json_at("passes") == "false"
  })
}

test "a seal and a refusal each keep the tolerance of their day" with scenarios {
  with_server(() => {
    (sue, plan) = (person("sue"), add_plan(uneven_stack()))
    (lax, strict) = (limits_json(100, 0, 3), limits_json(100, 0, 0))
    _ = sue.put("/limits", lax)
    expect sue.get("{plan}/check").int_at("boxes.2.gap_mm") == 3
    expect sue.post("{plan}/seal", "").status() == 200
    _ = sue.put("/limits", strict)
    expect sue.get(plan).text_at("status") == "sealed"
      and sue.get(plan).json_at("seal.limits") == lax
    expect sue.get("{plan}/check").json_at("passes") == "false"

    _ = sue.post("{plan}/reopen", torn)
    refusal = sue.post("{plan}/seal", "")
    expect named_in(refusal) == `top["support"]` and refusal.json_at("limits") == strict

    power_loss()
    start([])
    expect history_of(plan) == "lee created 1, sue sealed 1, sue reopened 1, sue refused 1"
    events = sue.get("{plan}/history")
    expect events.json_at("items.1.limits") == lax and events.json_at("items.3.limits") == strict
  })
}

test "a bad revision can't slip in while a plan is being sealed" with scenarios {
  with_server(() => {
    plan = add_plan(sound_stack())
    (sealing, revising) = simulate(
      only: [],
      () => tasks.all(
        () => person("lee").post("{plan}/seal", "").status(),
        () => person("liz").put(plan, json.encode(staggered_stack())).status(),
      ),
    )
    saved = person("lee").get(plan)
    expect (sealing, revising, saved.text_at("status"), saved.int_at("revision")) is (
      200,
      409,
      "sealed",
      1,
    ) | (422, 200, "open", 2)
  })
}

test "a seal that races with stricter limits passes under the old ones or fails under the new"
    with scenarios {
  with_server(() => {
    (sue, plan) = (person("sue"), add_plan(staggered_stack()))
    _ = sue.put("/limits", limits_json(75, 0))
    (sealing, _) = simulate(
      only: [],
      () => tasks.all(
        () => person("lee").post("{plan}/seal", ""),
        () => sue.put("/limits", limits_json(76, 0)),
      ),
    )
    if sealing.status() == 200 {
      expect sealing.json_at("seal.limits") == limits_json(75, 0)
    } else {
      expect sealing.status() == 422 and sealing.json_at("limits") == limits_json(76, 0)
    }
  })
}
