// Proves that the open areas before a box's two edges differ by just the part of it that's touched.
part of geometry

// The strips reach from one end of the base to the other, and no box in reach starts or ends in
// one.
spec fn are_strips(cuts: [Int], upper: Placed, earlier: [Placed], tolerance: Tolerance) -> Bool {
  are_cuts(cuts)
    and cuts[0] == upper.box.x_mm
    and cuts[cuts.size - 1] == upper.box.x_mm + upper.box.length_mm
    and every i in 1..cuts.size {
      every lower in earlier {
        not is_in_reach(upper, lower, tolerance) or is_even(lower.box, cuts[i - 1], cuts[i])
      }
    }
}

spec fn is_edge_of(edge: Edge, base: Carton, lower: Placed, cuts: [Int]) -> Bool {
  edge.top == top_of(lower)
    and edge.far == across(base, lower.box.y_mm + lower.box.width_mm)
    and (edge.y == edge.far or edge.y == across(base, lower.box.y_mm))
    and 0 <= edge.first <= edge.end < cuts.size
    and every i in 0..cuts.size - 1 { (edge.first <= i < edge.end) == spans(lower.box, cuts[i]) }
}

spec fn is_edge_in_reach(
  edge: Edge,
  upper: Placed,
  earlier: [Placed],
  tolerance: Tolerance,
  cuts: [Int],
) -> Bool {
  lower = earlier.get(edge.at) else return false
  is_in_reach(upper, lower, tolerance) and is_edge_of(edge, upper.box, lower, cuts)
}

spec fn has_edge(edges: [Edge], at: Int, is_near: Bool) -> Bool {
  any edge in edges { edge.at == at and (edge.y < edge.far) == is_near }
}

// These are both edges of each box in reach, and no others.
spec fn are_edges(
  edges: [Edge],
  upper: Placed,
  earlier: [Placed],
  tolerance: Tolerance,
  cuts: [Int],
) -> Bool {
  (every edge in edges { is_edge_in_reach(edge, upper, earlier, tolerance, cuts) })
    and every at, lower in earlier {
      not is_in_reach(upper, lower, tolerance)
        or (has_edge(edges, at, true) and has_edge(edges, at, false))
    }
}

// The square is within the lower box's length, is less than `depth` across the base, and has no
// higher box under it.
spec fn is_open(
  upper: Placed,
  lower: Placed,
  earlier: [Placed],
  depth: Int,
  x: Int,
  y: Int,
) -> Bool {
  spans(lower.box, x)
    and y < upper.box.y_mm + depth
    and not has_higher(upper, earlier, top_of(lower), x, y)
}

spec fn has_higher(upper: Placed, earlier: [Placed], top: Int, x: Int, y: Int) -> Bool {
  any other in earlier { is_under(other, upper, x, y) and top_of(other) > top }
}

// The open area before the lower box's near edge, or its far one.
spec fn open_to(upper: Placed, lower: Placed, earlier: [Placed], is_near: Bool) -> Int {
  opaque

  depth = across(upper.box, lower.box.y_mm + if is_near { 0 } else { lower.box.width_mm })
  squares(upper.box, (x, y) => is_open(upper, lower, earlier, depth, x, y))
}

proof fn touching_is_between_edges(
  upper: Placed,
  lower: Placed,
  earlier: [Placed],
  tolerance: Tolerance,
) {
  claim if is_in_reach(upper, lower, tolerance) {
    touching(upper, lower, earlier, tolerance)
      == open_to(upper, lower, earlier, false) - open_to(upper, lower, earlier, true)
  }

  (near, far) =
    (across(upper.box, lower.box.y_mm), across(upper.box, lower.box.y_mm + lower.box.width_mm))
  if is_in_reach(upper, lower, tolerance) {
    squares_add(
      upper.box,
      (x, y) => is_open(upper, lower, earlier, near, x, y),
      (x, y) => touches(upper, lower, earlier, tolerance, x, y),
      (x, y) => is_open(upper, lower, earlier, far, x, y),
      upper.box.x_mm + upper.box.length_mm,
    )
  }
}

// A box that's higher than one in reach is in reach too, so the edges show all that hides a square.
proof fn edges_show_higher(
  edges: [Edge],
  upper: Placed,
  earlier: [Placed],
  tolerance: Tolerance,
  cuts: [Int],
  top: Int,
  strip: Int,
  x: Int,
  y: Int,
) {
  require are_strips(cuts, upper, earlier, tolerance),
    are_edges(edges, upper, earlier, tolerance, cuts)
  require 0 <= strip < cuts.size - 1, cuts[strip] <= x < cuts[strip + 1]
  require upper.box.y_mm <= y < upper.box.y_mm + upper.box.width_mm, upper.bottom - top <= tolerance
  claim is_hidden(edges, top, strip, y - upper.box.y_mm) == has_higher(upper, earlier, top, x, y)
}

proof fn line_is_open(
  edges: [Edge],
  edge: Edge,
  upper: Placed,
  lower: Placed,
  earlier: [Placed],
  strip: Int,
  at_x: Int,
  end: Int,
) {
  require upper.box.y_mm <= end
  require every y in upper.box.y_mm..end {
    is_hidden(edges, edge.top, strip, y - upper.box.y_mm)
      == has_higher(upper, earlier, top_of(lower), at_x, y)
  }

  decreases end - upper.box.y_mm
  claim on_line_before(upper.box, (x, y) => is_open(upper, lower, earlier, edge.y, x, y), at_x, end)
    == if spans(lower.box, at_x) {
      open_before(edges, edge.top, strip, min(end - upper.box.y_mm, edge.y))
    } else {
      0
    }

  if end > upper.box.y_mm {
    line_is_open(edges, edge, upper, lower, earlier, strip, at_x, end - 1)
  }
}

// Each line of a strip has the same open length.
proof fn strip_is_open(
  edges: [Edge],
  edge: Edge,
  upper: Placed,
  lower: Placed,
  earlier: [Placed],
  tolerance: Tolerance,
  cuts: [Int],
  strip: Int,
  end: Int,
) {
  require are_strips(cuts, upper, earlier, tolerance),
    are_edges(edges, upper, earlier, tolerance, cuts)
  require is_edge_in_reach(edge, upper, earlier, tolerance, cuts), lower == earlier[edge.at]
  require 0 <= strip < cuts.size - 1, cuts[strip] <= end <= cuts[strip + 1]
  decreases end - cuts[strip]

  spec length = if edge.first <= strip < edge.end {
    open_before(edges, edge.top, strip, edge.y)
  } else {
    0
  }

  claim squares_before(upper.box, (x, y) => is_open(upper, lower, earlier, edge.y, x, y), end)
    == squares_before(
      upper.box,
      (x, y) => is_open(upper, lower, earlier, edge.y, x, y),
      cuts[strip],
    ) + (end - cuts[strip]) * length

  if end > cuts[strip] {
    strip_is_open(edges, edge, upper, lower, earlier, tolerance, cuts, strip, end - 1)
    far_side = upper.box.y_mm + upper.box.width_mm
    prove every y in upper.box.y_mm..far_side {
      is_hidden(edges, edge.top, strip, y - upper.box.y_mm)
        == has_higher(upper, earlier, top_of(lower), end - 1, y)
    } by {
      edges_show_higher(edges, upper, earlier, tolerance, cuts, edge.top, strip, end - 1, y)
    }

    line_is_open(edges, edge, upper, lower, earlier, strip, end - 1, far_side)
  }
}

proof fn strips_are_open(
  edges: [Edge],
  edge: Edge,
  upper: Placed,
  lower: Placed,
  earlier: [Placed],
  tolerance: Tolerance,
  cuts: [Int],
  count: Int,
) {
  require are_strips(cuts, upper, earlier, tolerance),
    are_edges(edges, upper, earlier, tolerance, cuts)
  require is_edge_in_reach(edge, upper, earlier, tolerance, cuts), lower == earlier[edge.at]
  require 0 <= count < cuts.size
  decreases count
  claim squares_before(
    upper.box,
    (x, y) => is_open(upper, lower, earlier, edge.y, x, y),
    cuts[count],
  ) == open_area(edges, cuts, edge, min(count, edge.end))

  if count > 0 {
    strips_are_open(edges, edge, upper, lower, earlier, tolerance, cuts, count - 1)
    strip_is_open(edges, edge, upper, lower, earlier, tolerance, cuts, count - 1, cuts[count])
  }
}

proof fn edge_is_open(
  edges: [Edge],
  edge: Edge,
  upper: Placed,
  earlier: [Placed],
  tolerance: Tolerance,
  cuts: [Int],
) {
  require are_strips(cuts, upper, earlier, tolerance),
    are_edges(edges, upper, earlier, tolerance, cuts)
  require is_edge_in_reach(edge, upper, earlier, tolerance, cuts)
  claim open_area(edges, cuts, edge, edge.end)
    == open_to(upper, earlier[edge.at], earlier, edge.y < edge.far)

  lower = earlier[edge.at]
  strips_are_open(edges, edge, upper, lower, earlier, tolerance, cuts, cuts.size - 1)
  depth = across(upper.box, lower.box.y_mm + if edge.y < edge.far { 0 } else { lower.box.width_mm })
  prove depth == edge.y
}
