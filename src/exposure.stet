// Measures how much of each box under a base is exposed to it, and not hidden by a higher one.
//
// The base is cut into strips, as in cover.stet, and swept from its near side to its far side, once
// for each height that a box has. At both edges of each box of that height, the sweep reads off the
// area so far, within the box's length, that no higher box covers. The difference is the box's own.
// So the work grows with the number of heights, which the tolerance limits, and not with the number
// of pieces that the boxes cut each other into.
part of geometry

// The near or the far edge of the box at `at`, where it's under the base. It crosses the strips
// from `first` to `end`, and the box goes on from `y` to `far`. So at the far edge those two are
// equal.
data Edge { at: Int, top: Int, first: Int, end: Int, y: Across, far: Across }

fn exposed_areas(upper: Placed, earlier: [Placed], tolerance: Tolerance) -> List<Area> {
  require earlier.size <= max_boxes
  claim never panics
  claim result == earlier.map(lower => touching(upper, lower, earlier, tolerance))

  cuts = cuts_across(upper.box, boxes_in_reach(upper, earlier, tolerance))
  edges = edges_in_reach(upper, earlier, tolerance, cuts)
  open = open_areas(edges, cuts)
  var before_near = List.filled(earlier.size, 0), before_far = List.filled(earlier.size, 0)
  for i, edge in edges {
    invariant every at, lower in earlier {
      before_near[at]
        == if has_edge(edges[..i], at, true) { open_to(upper, lower, earlier, true) } else { 0 }
    }

    invariant every at, lower in earlier {
      before_far[at]
        == if has_edge(edges[..i], at, false) { open_to(upper, lower, earlier, false) } else { 0 }
    }

    proof edge_is_open(edges, edge, upper, earlier, tolerance, cuts)
    if edge.y < edge.far { before_near[edge.at] = open[i] } else { before_far[edge.at] = open[i] }
  }

  prove every at, lower in earlier {
    before_far[at] - before_near[at] == touching(upper, lower, earlier, tolerance)
      and 0 <= before_far[at] - before_near[at] <= 100_000_000
  } by {
    touching_is_between_edges(upper, lower, earlier, tolerance)
    touching_bounds(upper, lower, earlier, tolerance)
  }

  List.filled_by(earlier.size, at => before_far[at] - before_near[at])
}

// Returns both edges of each box that's in reach, in order of y.
fn edges_in_reach(
  upper: Placed,
  earlier: [Placed],
  tolerance: Tolerance,
  cuts: [Int],
) -> List<Edge> {
  require earlier.size <= max_boxes
  proved require are_cuts(cuts)
  claim never panics
  claim are_edges(result, upper, earlier, tolerance, cuts) and can_sweep(result, cuts)

  var edges = List<Edge>()
  for at, lower in earlier {
    invariant edges.size <= 2 * at

    if not is_in_reach(upper, lower, tolerance) { continue }
    edge = near_edge(upper.box, lower, at, cuts)
    edges.push(edge)
    edges.push(Edge { ..edge, y: edge.far })
  }

  edges.sort_by_int(edge => Int(edge.y))
  edges
}

fn near_edge(base: Carton, lower: Placed, at: Int, cuts: [Int]) -> Edge {
  proved require are_cuts(cuts)
  claim never panics
  claim is_edge_of(result, base, lower, cuts) and result.at == at
  claim if shared_area(base, lower.box) > 0 { result.y < result.far }

  (box, starts) = (lower.box, cuts[..cuts.size - 1])
  Edge {
    at,
    top: lower.top(),
    first: starts.partition_point(x => x < box.x_mm),
    end: starts.partition_point(x => x < box.x_mm + box.length_mm),
    y: across(base, box.y_mm),
    far: across(base, box.y_mm + box.width_mm),
  }
}

// Returns, for each edge, the area before it that no higher box covers.
fn open_areas(edges: [Edge], cuts: [Int]) -> List<Int> {
  proved require can_sweep(edges, cuts)
  claim never panics
  claim result.size == edges.size
  claim every i, edge in edges { result[i] == open_area(edges, cuts, edge, edge.end) }

  var tops = edges.map(edge => edge.top)
  tops.sort()
  tops.dedup()

  var open = List.filled(edges.size, 0)
  for done, top in tops {
    invariant every i, edge in edges {
      if tops[..done].has(edge.top) { open[i] == open_area(edges, cuts, edge, edge.end) }
    }

    sweep(edges, cuts, top, edit open)
  }

  open
}

// Fills in the open areas of the edges whose boxes are as high as `top`.
fn sweep(edges: [Edge], cuts: [Int], top: Int, edit open: [Int]) {
  require open.size == edges.size
  proved require can_sweep(edges, cuts)
  claim never panics
  claim every i, edge in edges {
    open[i] == if edge.top == top { open_area(edges, cuts, edge, edge.end) } else { (old open)[i] }
  }

  var lines = List.filled(cuts.size - 1, Line { covered: 0, reach: 0 })
  for done, edge in edges {
    invariant every strip, line in lines { is_swept(line, edges, top, strip, done) }

    spec before = lines
    if edge.top == top {
      prove every strip, line in lines {
        open_before(edges, top, strip, edge.y) == max(line.reach, edge.y) - line.covered
      } by {
        line_reads_right(line, edges, cuts, top, strip, done)
      }

      open[done] = read_open_area(lines, cuts, edge)
      proof reading_is_open_area(lines, edges, cuts, edge, edge.end)
    } else if edge.top > top and edge.y < edge.far {
      add_cover(edit lines[edge.first..edge.end], edge.y, edge.far)
    }

    prove every strip, line in lines { is_swept(line, edges, top, strip, done + 1) } by {
      one_more_is_swept(before[strip], line, edges, cuts, top, strip, done)
    }
  }
}

fn read_open_area(lines: [Line], cuts: [Int], edge: Edge) -> Int {
  proved require are_cuts(cuts), 0 <= edge.first <= edge.end <= lines.size < cuts.size
  claim never panics
  claim result == reading(lines, cuts, edge, edge.end)

  var area = 0
  for i in edge.first..edge.end {
    invariant 0 <= area <= 10_000 * (cuts[i] - cuts[0])

    area += (cuts[i + 1] - cuts[i]) * Int(max(lines[i].reach, edge.y) - lines[i].covered)
  }

  area
}
