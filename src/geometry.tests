import ./samples { box_at, box_in_row, stack_of }

const pallet = Pallet { length_mm: 1200, width_mm: 800 }

fn support(boxes: [Placed], at: Int) -> Int {
  supported_area(boxes, at, contact_areas(boxes, at, 0), pallet, 0, each(SupportMethod.all))
}

test "boxes that only meet at an edge or a corner share no area" {
  expect shared_area(box_in_row("a", 0, 100), box_in_row("b", 100, 100)) == 0
  expect shared_area(box_in_row("a", 0, 100), Carton { ..box_in_row("b", 200, 100), y_mm: 200 })
    == 0
  expect shared_area(box_in_row("a", 0, 100), Carton { ..box_in_row("b", 99, 100), y_mm: -98 }) == 2
}

test "overhang is measured on all four sides" {
  expect overhang(Carton { ..box_in_row("a", 1100, 100), y_mm: 700 }, pallet) == 0
  expect overhang(box_in_row("a", -5, 100), pallet) == 5
  expect overhang(box_in_row("a", 1106, 100), pallet) == 6
  expect overhang(Carton { ..box_in_row("a", -5, 100), y_mm: -7 }, pallet) == 7
  expect overhang(Carton { ..box_in_row("a", 0, 100), y_mm: 708 }, pallet) == 8
}

test "a box across a tall box and a short one rests only on the tall one" {
  short = Carton { ..box_in_row("short", 100, 100), height_mm: 99 }
  boxes = place(stack_of([[box_in_row("tall", 0, 100), short], [box_in_row("top", 0, 200)]]))
  expect boxes[2].bottom == 100 and contact_areas(boxes, 2, 0) == [10_000, 0]
}

test "a box can bridge two columns of the same height with different numbers of boxes" {
  tall = Carton { ..box_in_row("tall", 0, 100), height_mm: 200 }
  boxes = place(stack_of([
    [tall, box_in_row("low", 100, 100)],
    [box_in_row("mid", 100, 100)],
    [box_in_row("top", 0, 200)],
  ]))
  expect boxes.map(placed => placed.bottom) == [0, 0, 100, 200]
  expect contact_areas(boxes, 3, 0) == [10_000, 0, 10_000] and support(boxes, 3) == 20_000
}

test "the deck supports only the first layer, and only the part that's over it" {
  boxes = place(stack_of([
    [box_in_row("a", -30, 100), box_in_row("off", 1200, 100)],
    [box_in_row("floating", 500, 100)],
  ]))
  expect support(boxes, 0) == 7_000 and support(boxes, 1) == 0 and support(boxes, 2) == 0
}

test "only the part of a cover that's within the base counts, at the furthest positions" {
  corner = each(-10_000, 5_000)
  base = box_at("base", (corner + 1, corner + 1, 10_000, 10_000))
  low = box_at("low", (corner, corner, 10_000, 10_000))
  high = box_at("high", (corner + 5_000, corner + 5_000, 10_000, 10_000))
  expect covered_area(base, [high, low]) == 9_999 * 9_999 + 2 * 5_001 - 1
  expect covered_area(base, [high, base, low, base]) == 100_000_000
  expect covered_area(base, []) == 0
}

test "a box that's in an overlap, but too short to be touched, adds no support" {
  short = Carton { ..box_in_row("short", 50, 150), height_mm: 99 }
  boxes = place(stack_of([
    [box_in_row("a", 0, 100), box_in_row("b", 0, 100), short],
    [box_in_row("top", 0, 200)],
  ]))
  expect supported_area(boxes, 3, contact_areas(boxes, 3, 0), pallet, 0, :by_strips) == 10_000
}
