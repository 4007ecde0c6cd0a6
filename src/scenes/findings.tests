// What a check and a refusal show of the boxes.
import server/scenarios { power_loss, start }
import ../samples { box_at, box_in_row, interlocked_stack, stack_of, staggered_stack, uneven_stack }
import ../stack { Carton, Stack }
import ./helpers { add_plan, limits_json, named_in, person, with_server }

// Boxes a and b are 400 mm square, and b starts at `b_x`. The top box starts where a does.
fn top_on_overlap(b_x: Int, top_length: Int) -> Stack {
  stack_of([
    [box_at("a", (0, 0, 400, 400)), box_at("b", (b_x, 0, 400, 400))],
    [box_at("top", (0, 0, top_length, 400))],
  ])
}

test "a check names the boxes at fault under the limits in force" with scenarios {
  with_server(() => {
    (lee, plan) = (person("lee"), add_plan(staggered_stack()))
    report = lee.get("{plan}/check")
    expect report.json_at("passes") == "false" and report.int_at("boxes.size") == 2
    expect report.int_at("at_fault.size") == 1 and report.text_at("at_fault.0.id") == "b"
    expect report.json_at("at_fault.0.faults") == `["support"]`
    expect report.int_at("at_fault.0.support_percent") == 75

    _ = person("sue").put("/limits", limits_json(75, 0))
    expect lee.get("{plan}/check").json_at("passes") == "true"
  })
}

test "a refusal, its event and a check all show each box at fault with its figures" with scenarios {
  with_server(() => {
    weak = Carton { ..box_in_row("weak", 0, 400), max_load_g: 9_999 }
    plan = add_plan(stack_of([
      [
        weak,
        box_in_row("sound", 400, 100),
        box_in_row("left", 600, 200),
        box_in_row("right", 700, 200),
      ],
      [box_in_row("out", -150, 400)],
    ]))

    _ = person("sue").put("/limits", limits_json(70, 25))
    at_fault = [
      `{"id":"weak","layer":1,"faults":["crush"],"bottom_mm":0,`
        + `"support_percent":100,"gap_mm":0,"overhang_mm":0,"load_g":10000,"max_load_g":9999}`,
      `{"id":"left","layer":1,"faults":["overlap"],"overlaps":"right","bottom_mm":0,`
        + `"support_percent":100,"gap_mm":0,"overhang_mm":0,"load_g":0,"max_load_g":1000000}`,
      `{"id":"right","layer":1,"faults":["overlap"],"overlaps":"left","bottom_mm":0,`
        + `"support_percent":100,"gap_mm":0,"overhang_mm":0,"load_g":0,"max_load_g":1000000}`,
      `{"id":"out","layer":2,"faults":["support","overhang"],"bottom_mm":100,`
        + `"support_percent":62,"gap_mm":0,"overhang_mm":150,"load_g":0,"max_load_g":1000000}`,
    ]

    lee = person("lee")
    refusal = lee.post("{plan}/seal", "")
    expect refusal.status() == 422 and refusal.text_at("message") == "the plan has 4 boxes at fault"
    for (reply, path) in [
      (refusal, ""),
      (lee.get("{plan}/history"), "items.1."),
      (lee.get("{plan}/check"), ""),
    ] {
      expect reply.json_at("{path}at_fault") == "[{at_fault.join(",")}]"
      expect reply.json_at("{path}limits") == limits_json(70, 25)
    }
  })
}

test "a box that's half in the air is named, though it's on two boxes in one spot" with scenarios {
  with_server(() => {
    (sue, plan) = (person("sue"), add_plan(top_on_overlap(0, 800)))
    _ = sue.put("/limits", limits_json(70, 0))
    refusal = sue.post("{plan}/seal", "")
    expect named_in(refusal) == `a["overlap"] b["overlap"] top["support"]`
    for i in 0..2 { expect refusal.int_at("at_fault.{i}.load_g") == 5_000 }
    expect refusal.int_at("at_fault.2.support_percent") == 50
    expect sue.get("{plan}/history").json_at("items.1.at_fault") == refusal.json_at("at_fault")
  })
}

test "a box that's wholly on two boxes in one spot has 100% support, and no more" with scenarios {
  with_server(() => {
    (lee, plan) = (person("lee"), add_plan(top_on_overlap(0, 400)))
    report = lee.get("{plan}/check")
    expect report.int_at("boxes.2.support_percent") == 100
    expect report.json_at("boxes.2.faults") == "[]"
    expect named_in(lee.post("{plan}/seal", "")) == `a["overlap"] b["overlap"]`
  })
}

test "over boxes that overlap, support at the limit passes, and less doesn't" with scenarios {
  with_server(() => {
    (sue, plan) = (person("sue"), add_plan(top_on_overlap(200, 800)))
    expect sue.get("{plan}/check").int_at("boxes.2.support_percent") == 75
    _ = sue.put("/limits", limits_json(75, 0))
    expect named_in(sue.post("{plan}/seal", "")) == `a["overlap"] b["overlap"]`
    _ = sue.put("/limits", limits_json(76, 0))
    expect named_in(sue.post("{plan}/seal", "")) == `a["overlap"] b["overlap"] top["support"]`
  })
}

test "an interlocked pallet is sealed at its rating, and refused a gram past it" with scenarios {
  with_server(() => {
    (lee, sound) = (person("lee"), add_plan(interlocked_stack(2, 5_000, 5_000)))
    expect lee.get("{sound}/check").json_at("passes") == "true"
    expect lee.post("{sound}/seal", "").status() == 200

    refusal = lee.post("{add_plan(interlocked_stack(2, 5_000, 4_999))}/seal", "")
    expect refusal.status() == 422 and refusal.int_at("at_fault.size") == 5
    for i in 0..5 { expect refusal.int_at("at_fault.{i}.load_g") == 5_000 }
  })
}

test "a short, weak box is crushed once the tolerance puts weight on it" with scenarios {
  with_server(() => {
    (sue, plan) = (person("sue"), add_plan(uneven_stack(b_max_load_g: 3_999)))
    _ = sue.put("/limits", limits_json(60, 0, 2))
    expect sue.get("{plan}/check").json_at("passes") == "true"
    _ = sue.put("/limits", limits_json(60, 0, 3))
    refusal = sue.post("{plan}/seal", "")
    expect named_in(refusal) == `b["crush"]` and refusal.int_at("at_fault.0.load_g") == 4_000
  })
}

test "a refusal and its event show where a box relied on the tolerance" with scenarios {
  with_server(() => {
    base = uneven_stack().layers[0].boxes
    (sue, plan) = (person("sue"), add_plan(stack_of([base, [box_at("top", (0, 0, 1200, 400))]])))
    _ = sue.put("/limits", limits_json(100, 0, 5))
    expect sue.post("{plan}/seal", "").int_at("at_fault.0.gap_mm") == 3
    power_loss()
    start([])
    expect sue.get("{plan}/history").int_at("items.1.at_fault.0.gap_mm") == 3
  })
}
