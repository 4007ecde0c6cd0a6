// Proves that a sweep reads off the area that no higher box covers. It only deals in edges and
// strips, and exposure_proofs.stet ties those to the boxes.
part of geometry

// The edges are in order, and cross only strips that are there.
spec fn can_sweep(edges: [Edge], cuts: [Int]) -> Bool {
  are_cuts(cuts)
    and (every edge in edges { 0 <= edge.first <= edge.end < cuts.size })
    and every i, edge in edges {
      every earlier in edges[..i] { earlier.y <= edge.y }
    }
}

spec fn are_cuts(cuts: [Int]) -> Bool {
  cuts.size >= 2 and cuts.is_sorted() and every x in cuts { cuts[0] <= x <= cuts[0] + 10_000 }
}

// This is the near edge of a box that's higher than `top`, and crosses the strip.
spec fn is_above(edge: Edge, top: Int, strip: Int) -> Bool {
  edge.top > top and edge.first <= strip < edge.end and edge.y < edge.far
}

spec fn is_hidden(edges: [Edge], top: Int, strip: Int, y: Int) -> Bool {
  any edge in edges { is_above(edge, top, strip) and edge.y <= y < edge.far }
}

// Counts the millimetres of a strip's line that come before `end`, and aren't hidden.
spec fn open_before(edges: [Edge], top: Int, strip: Int, end: Int) -> Int {
  decreases end

  if end <= 0 { return 0 }
  open_before(edges, top, strip, end - 1)
    + if is_hidden(edges, top, strip, end - 1) { 0 } else { 1 }
}

// The open area before an edge, in those of its strips that come before `end`.
spec fn open_area(edges: [Edge], cuts: [Int], edge: Edge, end: Int) -> Int {
  decreases end

  if end <= max(edge.first, 0) or end >= cuts.size { return 0 }
  open_area(edges, cuts, edge, end - 1)
    + (cuts[end] - cuts[end - 1]) * open_before(edges, edge.top, end - 1, edge.y)
}

// The sweep has passed the first `done` edges. The line is right as far as its reach, none of those
// boxes goes further, and it's all hidden from the next edge to there.
spec fn is_swept(line: Line, edges: [Edge], top: Int, strip: Int, done: Int) -> Bool {
  opaque

  require 0 <= done <= edges.size

  line.reach - line.covered == open_before(edges, top, strip, line.reach)
    and (every edge in edges[..done] { not is_above(edge, top, strip) or edge.far <= line.reach })
    and (done == edges.size
      or every y in Int(edges[done].y)..Int(line.reach) { is_hidden(edges, top, strip, y) })
}

proof fn line_reads_right(line: Line, edges: [Edge], cuts: [Int], top: Int, strip: Int, done: Int) {
  require can_sweep(edges, cuts), 0 <= done < edges.size, is_swept(line, edges, top, strip, done)
  claim open_before(edges, top, strip, edges[done].y)
    == max(line.reach, edges[done].y) - line.covered

  next = edges[done]
  if line.reach < next.y {
    // The boxes so far end by the reach, and the rest start no sooner than this edge.
    prove every i, edge in edges {
      if is_above(edge, top, strip) { edge.far <= line.reach or edge.y >= next.y }
    }
  }
}

proof fn one_more_is_swept(
  was: Line,
  line: Line,
  edges: [Edge],
  cuts: [Int],
  top: Int,
  strip: Int,
  done: Int,
) {
  require can_sweep(edges, cuts), 0 <= done < edges.size, is_swept(was, edges, top, strip, done)
  require line
    == if is_above(edges[done], top, strip) {
      was.with_cover(edges[done].y, edges[done].far)
    } else {
      was
    }

  claim is_swept(line, edges, top, strip, done + 1)

  next = edges[done]
  if is_above(next, top, strip) and next.far > was.reach {
    line_reads_right(was, edges, cuts, top, strip, done)
  }
}

// What the lines say of the open area before an edge, in those of its strips that come before
// `end`.
spec fn reading(lines: [Line], cuts: [Int], edge: Edge, end: Int) -> Int {
  decreases end

  if end <= max(edge.first, 0) or end >= cuts.size or end > lines.size { return 0 }
  line = lines[end - 1]
  reading(lines, cuts, edge, end - 1)
    + (cuts[end] - cuts[end - 1]) * (max(line.reach, edge.y) - line.covered)
}

proof fn reading_is_open_area(lines: [Line], edges: [Edge], cuts: [Int], edge: Edge, end: Int) {
  require end <= lines.size
  require every strip, line in lines {
    open_before(edges, edge.top, strip, edge.y) == max(line.reach, edge.y) - line.covered
  }

  decreases end
  claim reading(lines, cuts, edge, end) == open_area(edges, cuts, edge, end)

  if end > 0 { reading_is_open_area(lines, edges, cuts, edge, end - 1) }
}
