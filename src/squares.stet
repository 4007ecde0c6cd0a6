// Facts about counting the square millimetres of a base, whatever the test is.
part of geometry

// The squares of the base that pass, and come before x = `end`.
spec fn squares_before(box: Carton, passes: fn(Int, Int) -> Bool, end: Int) -> Int {
  range_list(box.x_mm, end).sum(x => on_line_before(box, passes, x, box.y_mm + box.width_mm))
}

// The squares of the line at `x` that pass.
spec fn on_line(box: Carton, passes: fn(Int, Int) -> Bool, x: Int) -> Int {
  on_line_before(box, passes, x, box.y_mm + box.width_mm)
}

// Those of them that come before y = `end`.
spec fn on_line_before(box: Carton, passes: fn(Int, Int) -> Bool, x: Int, end: Int) -> Int {
  range_list(box.y_mm, end).count(y => passes(x, y))
}

spec fn everywhere(box: Carton, holds: fn(Int, Int) -> Bool) -> Bool {
  every x in box.x_mm..box.x_mm + box.length_mm {
    every y in box.y_mm..box.y_mm + box.width_mm { holds(x, y) }
  }
}

// If at each square `a` and `b` together pass as often as `c` does, their counts add up to its
// count.
proof fn squares_add(
  box: Carton,
  a: fn(Int, Int) -> Bool,
  b: fn(Int, Int) -> Bool,
  c: fn(Int, Int) -> Bool,
  end: Int,
) {
  require end <= box.x_mm + box.length_mm
  require everywhere(box, (x, y) => c(x, y) == (a(x, y) or b(x, y)))
  decreases end - box.x_mm
  claim squares_before(box, c, end) <= squares_before(box, a, end) + squares_before(box, b, end)
  claim if everywhere(box, (x, y) => not (a(x, y) and b(x, y))) {
    squares_before(box, c, end) == squares_before(box, a, end) + squares_before(box, b, end)
  }

  if end > box.x_mm {
    squares_add(box, a, b, c, end - 1)
    lines_add(box, a, b, c, end - 1, box.y_mm + box.width_mm)
  }
}

proof fn lines_add(
  box: Carton,
  a: fn(Int, Int) -> Bool,
  b: fn(Int, Int) -> Bool,
  c: fn(Int, Int) -> Bool,
  x: Int,
  end: Int,
) {
  require every y in box.y_mm..end { c(x, y) == (a(x, y) or b(x, y)) }
  decreases end - box.y_mm
  claim on_line_before(box, c, x, end)
    <= on_line_before(box, a, x, end) + on_line_before(box, b, x, end)
  claim if every y in box.y_mm..end { not (a(x, y) and b(x, y)) } {
    on_line_before(box, c, x, end)
      == on_line_before(box, a, x, end) + on_line_before(box, b, x, end)
  }

  if end > box.y_mm { lines_add(box, a, b, c, x, end - 1) }
}

proof fn squares_same(box: Carton, a: fn(Int, Int) -> Bool, b: fn(Int, Int) -> Bool) {
  require everywhere(box, (x, y) => a(x, y) == b(x, y))
  claim squares(box, a) == squares(box, b)
}

proof fn squares_bounds(box: Carton, passes: fn(Int, Int) -> Bool) {
  claim 0 <= squares(box, passes) <= box.length_mm * box.width_mm
  claim if everywhere(box, (x, y) => not passes(x, y)) { squares(box, passes) == 0 }
}

proof fn squares_in_common(box: Carton, other: Carton, end: Int) {
  decreases end - box.x_mm
  claim squares_before(box, (x, y) => has_square(other, x, y), end)
    == mm_shared(box.x_mm, end - box.x_mm, other.x_mm, other.length_mm)
      * mm_shared(box.y_mm, box.width_mm, other.y_mm, other.width_mm)

  if end > box.x_mm {
    squares_in_common(box, other, end - 1)
    line_in_common(box, other, end - 1, box.y_mm + box.width_mm)
  }
}

proof fn line_in_common(box: Carton, other: Carton, at_x: Int, end: Int) {
  decreases end - box.y_mm
  claim on_line_before(box, (x, y) => has_square(other, x, y), at_x, end)
    == if spans(other, at_x) {
      mm_shared(box.y_mm, end - box.y_mm, other.y_mm, other.width_mm)
    } else {
      0
    }

  if end > box.y_mm { line_in_common(box, other, at_x, end - 1) }
}
