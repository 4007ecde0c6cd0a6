// Setting the warehouse's limits.
import tasks
import server/scenarios { power_loss, start }
import ../limits { Overhang, Percent, Tolerance }
import ./helpers { is_bad_field, limits_json, person, with_server, with_usual_limits }

const no_tolerance_given = `{"min_support_percent":80,"max_overhang_mm":0}`

const limit_names: List<Text> = ["min_support_percent", "max_overhang_mm", "height_tolerance_mm"]

test "the limits start strict, and only a supervisor can set them" with scenarios {
  with_server(() => {
    (lee, sue) = (person("lee"), person("sue"))
    expect lee.put("/limits", limits_json(70, 25)).status() == 403
    expect sue.put("/limits", limits_json(each(0, 101), 25)).status() == 400
    expect sue.put("/limits", limits_json(70, -1)).status() == 400
    expect is_bad_field(
      sue.put("/limits", limits_json(70, 25).replace("25", "null")),
      "max_overhang_mm",
    )
    expect lee.get("/limits").body == limits_json(100, 0)

    expect sue.put("/limits", limits_json(70, 25)).status() == 200
    expect lee.get("/limits").body == limits_json(70, 25)

    changes = lee.get("/limits/history")
    expect changes.int_at("items.size") == 1 and changes.text_at("items.0.by") == "sue"
    expect changes.json_at("items.0.limits") == limits_json(70, 25)
  })
}

test "the tolerance starts at 0, and stays as it is unless a supervisor sends a good one"
    with scenarios {
  with_server(() => {
    (lee, sue) = (person("lee"), person("sue"))
    expect lee.get("/limits").int_at("height_tolerance_mm") == 0
    expect sue.put("/limits", limits_json(70, 20, 3)).body == limits_json(70, 20, 3)
    expect sue.put("/limits", no_tolerance_given).body == limits_json(80, 0, 3)

    for bad in ["51", "-1", "1.5", "null", `"3"`] {
      reply = sue.put("/limits", limits_json(70, 20, 3).replace(":3", ":{bad}"))
      expect is_bad_field(reply, "height_tolerance_mm")
    }

    expect lee.put("/limits", limits_json(70, 20, 5)).status() == 403
    expect lee.get("/limits").body == limits_json(80, 0, 3)

    changes = lee.get("/limits/history")
    expect changes.int_at("items.size") == 2
    expect changes.json_at("items.0.limits") == limits_json(70, 20, 3)
    expect changes.json_at("items.1.limits") == limits_json(80, 0, 3)

    for tolerance in [50, 0] {
      expect sue.put("/limits", limits_json(80, 0, tolerance)).body == limits_json(80, 0, tolerance)
    }
  })
}

test "one limit can be set without sending the others" with scenarios {
  with_usual_limits(() => {
    sue = person("sue")
    expected = [limits_json(90, 20, 0), limits_json(90, 10, 0), limits_json(90, 10, 3)]
    expect sue.put("/limits", `{"min_support_percent": 90}`).body == expected[0]
    expect sue.put("/limits", `{"max_overhang_mm": 10}`).body == expected[1]
    expect sue.put("/limits", `{"height_tolerance_mm": 3}`).body == expected[2]
    expect sue.put("/limits", `{}`).status() == 400
    with_null = sue.put("/limits", `{"min_support_percent": null, "max_overhang_mm": 5}`)
    expect is_bad_field(with_null, "min_support_percent")

    power_loss()
    start([])
    changes = sue.get("/limits/history")
    expect sue.get("/limits").body == expected[2] and changes.int_at("items.size") == 4
    for i, limits in expected { expect changes.json_at("items.{i + 1}.limits") == limits }
  })
}

type LimitRequests = List<(Percent?, Overhang?, Tolerance?)> where it.size <= 6

test "each limit is the last figure that was given for it" (requests: LimitRequests)
    with scenarios {
  with_server(() => {
    sue = person("sue")
    var figures: List<Int> = [100, 0, 0], changes = 0
    for (support, overhang, tolerance) in requests {
      given: List<Int?> = [support, overhang, tolerance]
      var members = List<Text>()
      for i, name in limit_names {
        figures[i] = given[i] else continue
        members.push("\"{name}\":{figures[i]}")
      }

      reply = sue.put("/limits", "\{{members.join(",")}}")
      (expected, history) =
        (limits_json(figures[0], figures[1], figures[2]), sue.get("/limits/history"))
      if members.is_empty() {
        expect reply.status() == 400
      } else {
        expect reply.body == expected and history.json_at("items.{changes}.limits") == expected
        changes += 1
      }

      expect sue.get("/limits").body == expected and history.int_at("items.size") == changes
    }
  })
}

test "a request that leaves the tolerance out never undoes one that's set at the same time"
    with scenarios {
  with_server(() => {
    (sue, bodies) = (person("sue"), [no_tolerance_given, limits_json(70, 20, 3)])
    statuses =
      simulate(only: [], () => tasks.map_index(2, i => sue.put("/limits", bodies[i]).status()))
    expect statuses == [200, 200] and sue.get("/limits").int_at("height_tolerance_mm") == 3
  })
}

test "limits that are set separately, at the same time, are all kept" with scenarios {
  with_server(() => {
    statuses = simulate(only: [], () => tasks.map_index(3, i => {
      person("sue").put("/limits", "\{\"{limit_names[i]}\":{10 + i}}").status()
    }))

    expect statuses == [200, 200, 200]
      and person("sue").get("/limits").body == limits_json(10, 11, 12)
  })
}
