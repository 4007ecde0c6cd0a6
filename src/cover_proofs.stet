// Proves that measuring by strips, as cover.stet does, counts each covered square of a base once.
part of geometry

spec fn is_covered(boxes: [Carton], x: Int, y: Int) -> Bool {
  any box in boxes { has_square(box, x, y) }
}

spec fn spans(box: Carton, x: Int) -> Bool { box.x_mm <= x < box.x_mm + box.length_mm }

// The box neither starts nor ends inside this strip.
spec fn is_even(box: Carton, start: Int, end: Int) -> Bool {
  not (start < box.x_mm < end) and not (start < box.x_mm + box.length_mm < end)
}

// The line at `at_x` has been measured for the first `done` of the others. From where the next one
// starts, it's covered just as far as its reach.
spec fn is_measured(line: Line, box: Carton, others: [Carton], done: Int, at_x: Int) -> Bool {
  require 0 <= done <= others.size

  line.covered == on_line(box, (x, y) => is_covered(others[..done], x, y), at_x)
    and line.reach <= box.width_mm
    and (done == others.size or every y in box.y_mm..box.y_mm + box.width_mm {
      if y >= others[done].y_mm {
        is_covered(others[..done], at_x, y) == (y < box.y_mm + line.reach)
      }
    })
}

proof fn one_more_is_measured(
  was: Line,
  line: Line,
  box: Carton,
  others: [Carton],
  done: Int,
  x: Int,
) {
  require 0 <= done < others.size, is_measured(was, box, others, done, x)
  require done + 1 == others.size or others[done].y_mm <= others[done + 1].y_mm
  require line
    == if spans(others[done], x) {
      was.with_cover(
        across(box, others[done].y_mm),
        across(box, others[done].y_mm + others[done].width_mm),
      )
    } else {
      was
    }

  claim is_measured(line, box, others, done + 1, x)

  other = others[done]
  (near, end) = (max(other.y_mm, box.y_mm + was.reach), box.y_mm + box.width_mm)
  far = if spans(other, x) { other.y_mm + other.width_mm } else { near }

  line_gains(box, others[..done], others[..done + 1], x, near, far, end)
}

// Covering the stretch from `near` to `far` adds at most its length to a line, and adds just that
// if none of it was covered.
proof fn line_gains(
  box: Carton,
  before: [Carton],
  after: [Carton],
  at_x: Int,
  near: Int,
  far: Int,
  end: Int,
) {
  require every y in box.y_mm..end {
    is_covered(after, at_x, y) == (is_covered(before, at_x, y) or near <= y < far)
  }

  decreases end - box.y_mm

  spec gain = on_line_before(box, (x, y) => is_covered(after, x, y), at_x, end)
    - on_line_before(box, (x, y) => is_covered(before, x, y), at_x, end)
  spec stretch = max(min(far, end) - max(near, box.y_mm), 0)
  claim gain <= stretch
  claim if every y in near..far { y < box.y_mm or y >= end or not is_covered(before, at_x, y) } {
    gain == stretch
  }

  if end > box.y_mm { line_gains(box, before, after, at_x, near, far, end - 1) }
}

// No box starts or ends inside a strip, so each of its lines is covered as the first one is.
proof fn strip_is_even(box: Carton, others: [Carton], in_order: [Carton], start: Int, end: Int) {
  require box.x_mm <= start <= end
  require every other in others { is_even(other, start, end) }
  require is_permutation(in_order, others)
  decreases end - start
  claim squares_before(box, (x, y) => is_covered(others, x, y), end)
    == squares_before(box, (x, y) => is_covered(others, x, y), start)
      + (end - start) * on_line(box, (x, y) => is_covered(in_order, x, y), start)

  if end > start {
    strip_is_even(box, others, in_order, start, end - 1)

    count_same(
      range_list(box.y_mm, box.y_mm + box.width_mm),
      y => is_covered(others, end - 1, y),
      y => is_covered(in_order, start, y),
    )
  }
}
