// Pallets that are sealed though they may not be safe. README.md warns of each of these.
import server/scenarios
import ../samples { box_at, box_with_height, box_with_weights, stack_of }
import ../stack { Carton }
import ./helpers { add_plan, limits_json, named_in, person, with_server, with_usual_limits }

test "a leaning column is sealed, since tipping isn't checked" with scenarios {
  with_usual_limits(() => {
    layers: List<List<Carton>> = List.filled_by(5, i => [box_at("{i}", (120 * i, 0, 400, 400))])
    (lee, plan) = (person("lee"), add_plan(stack_of(layers)))
    report = lee.get("{plan}/check")
    supports = List.filled_by(5, i => report.int_at("boxes.{i}.support_percent"))
    loads = List.filled_by(5, i => report.int_at("boxes.{i}.load_g"))
    expect supports == [100, 70, 70, 70, 70] and loads == [40_000, 30_000, 20_000, 10_000, 0]
    expect lee.post("{plan}/seal", "").text_at("status") == "sealed"
  })
}

test "the tolerance can clear a tall, weak box's crush fault" with scenarios {
  with_server(() => {
    tall = box_with_weights("tall", (0, 0, 100, 400), 10_000, 3_000)
    short = box_with_height("short", (100, 0, 300, 400), 197)
    plan = add_plan(stack_of([[tall, short], [box_at("top", (0, 0, 400, 400))]]))
    (lee, sue) = (person("lee"), person("sue"))

    _ = sue.put("/limits", limits_json(20, 20, 0))
    refusal = lee.post("{plan}/seal", "")
    expect named_in(refusal) == `tall["crush"]` and refusal.int_at("at_fault.0.load_g") == 10_000

    _ = sue.put("/limits", limits_json(20, 20, 3))
    report = lee.get("{plan}/check")
    expect report.int_at("boxes.0.load_g") == 2_500 and report.int_at("boxes.1.load_g") == 7_500
    expect lee.post("{plan}/seal", "").text_at("status") == "sealed"
  })
}

test "the tolerance can show full support for a box that rests on a thin edge" with scenarios {
  with_server(() => {
    (edge, low) = (box_with_height("edge", (0, 0, 10, 400), 250), box_at("low", (10, 0, 390, 400)))
    plan = add_plan(stack_of([[edge, low], [box_at("top", (0, 0, 400, 400))]]))
    (lee, sue) = (person("lee"), person("sue"))

    _ = sue.put("/limits", limits_json(100, 0, 49))
    strict = lee.get("{plan}/check")
    expect strict.json_at("boxes.2.faults") == `["support"]`
    expect strict.int_at("boxes.2.support_percent") == 2 and strict.int_at("boxes.2.gap_mm") == 0

    _ = sue.put("/limits", limits_json(100, 0, 50))
    lax = lee.get("{plan}/check")
    expect lax.int_at("boxes.2.support_percent") == 100 and lax.int_at("boxes.2.gap_mm") == 50
    expect lee.post("{plan}/seal", "").text_at("status") == "sealed"
  })
}
