// Measures how much of a box's base is covered by other boxes, which may overlap one another.
//
// The base is cut into strips wherever one of the others starts or ends along its length. Every
// line across a strip is then covered alike, so only its first line is measured.
part of geometry

fn covered_area(box: Carton, others: [Carton]) -> Area {
  require others.size <= max_boxes
  claim never panics
  claim result == squares(box, (x, y) => is_covered(others, x, y))

  cuts = cuts_across(box, others)
  in_order = others.sorted_by(other => other.y_mm)
  lines = measure_lines(box, in_order, cuts)
  var area = 0
  for i in 1..cuts.size {
    invariant area == squares_before(box, (x, y) => is_covered(others, x, y), cuts[i - 1])
    invariant 0 <= area <= 10_000 * (cuts[i - 1] - box.x_mm)

    proof strip_is_even(box, others, in_order, cuts[i - 1], cuts[i])
    area += (cuts[i] - cuts[i - 1]) * Int(lines[i - 1].covered)
  }

  area
}

// Returns each x at which the box, or one of the others within it, starts or ends, in order.
fn cuts_across(box: Carton, others: [Carton]) -> List<Int> {
  require others.size <= max_boxes
  claim never panics
  claim result.size >= 2
  claim result[0] == box.x_mm and result[result.size - 1] == box.x_mm + box.length_mm
  claim every x in result { box.x_mm <= x <= box.x_mm + box.length_mm }
  claim result.is_sorted()
  claim every i in 1..result.size {
    every other in others { is_even(other, result[i - 1], result[i]) }
  }

  (start, end) = (box.x_mm, box.x_mm + box.length_mm)
  var cuts: List<Int> = [start, end]
  for at, other in others {
    invariant cuts.has(start) and cuts.has(end)
    invariant every x in cuts { start <= x <= end }
    invariant every it in others[..at] {
      if start < it.x_mm < end { cuts.has(it.x_mm) }
    }

    invariant every it in others[..at] {
      if start < it.x_mm + it.length_mm < end { cuts.has(it.x_mm + it.length_mm) }
    }

    (other_start, other_end) = (other.x_mm, other.x_mm + other.length_mm)
    if start < other_start < end { cuts.push(other_start) }
    if start < other_end < end { cuts.push(other_end) }
  }

  cuts.sort()
  cuts.dedup()
  cuts
}

// In millimetres across a base. It's small so that the processor can work on several at once.
type Across = i16 where 0 <= it <= 10_000

// A line across a base. `covered` millimetres of it are covered, and none past `reach`.
data Line { covered: Across, reach: Across } where covered <= reach

// Measures the line at each cut. The others come in order of y, so each can only add what's past
// a line's reach.
fn measure_lines(box: Carton, others: [Carton], cuts: [Int]) -> List<Line> {
  proved require cuts.is_sorted()
  proved require every i in 1..others.size { others[i - 1].y_mm <= others[i].y_mm }
  claim never panics
  claim result.size == cuts.size
  claim every i, line in result {
    line.covered == on_line(box, (x, y) => is_covered(others, x, y), cuts[i])
  }

  var lines = List.filled(cuts.size, Line { covered: 0, reach: 0 })
  for done, other in others {
    // Every line is right for the boxes so far, and its reach says what the next one can add.
    invariant every i, line in lines { is_measured(line, box, others, done, cuts[i]) }

    first = cuts.partition_point(x => x < other.x_mm)
    end = cuts.partition_point(x => x < other.x_mm + other.length_mm)
    prove every i, x in cuts { (first <= i < end) == spans(other, x) }
    (near, far) = (across(box, other.y_mm), across(box, other.y_mm + other.width_mm))
    spec before = lines
    add_cover(edit lines[first..end], near, far)
    prove every i, line in lines { is_measured(line, box, others, done + 1, cuts[i]) } by {
      one_more_is_measured(before[i], line, box, others, done, cuts[i])
    }
  }

  lines
}

// Returns how much of the box's width comes before `y`.
fn across(box: Carton, y: Int) -> Across {
  i16(y.clamp(box.y_mm, box.y_mm + box.width_mm) - box.y_mm)
}

fn add_cover(edit lines: [Line], near: Across, far: Across) {
  claim every i, line in lines { line == (old lines)[i].with_cover(near, far) }

  for edit line in lines { line = line.with_cover(near, far) }
}

fn Line.with_cover(self, near: Across, far: Across) -> Line {
  Line { covered: @covered + max(far - max(@reach, near), 0), reach: max(@reach, far) }
}
