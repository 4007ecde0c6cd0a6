// Proves that the boxes in reach give a box's support, and that its contacts add up to that.
part of geometry

// Of the boxes under a square, one is highest.
proof fn one_is_highest(upper: Placed, earlier: [Placed], x: Int, y: Int) {
  decreases earlier.size
  claim if any lower in earlier { is_under(lower, upper, x, y) } {
    any lower in earlier {
      is_under(lower, upper, x, y) and every other in earlier {
        not is_under(other, upper, x, y) or top_of(other) <= top_of(lower)
      }
    }
  }

  if earlier.size > 0 { one_is_highest(upper, earlier[..earlier.size - 1], x, y) }
}

// A box in reach may be hidden, but then one that hides it is touched in its place.
proof fn reach_gives_support(
  upper: Placed,
  earlier: [Placed],
  tolerance: Tolerance,
  others: [Carton],
) {
  require are_in_reach(others, upper, earlier, tolerance)
  claim squares(upper.box, (x, y) => is_covered(others, x, y))
    == squares(upper.box, (x, y) => is_held(upper, earlier, tolerance, x, y))

  box = upper.box
  prove every x in box.x_mm..box.x_mm + box.length_mm {
    every y in box.y_mm..box.y_mm + box.width_mm {
      is_covered(others, x, y) == is_held(upper, earlier, tolerance, x, y)
    }
  } by {
    one_is_highest(upper, earlier, x, y)
  }

  squares_same(
    box,
    (x, y) => is_covered(others, x, y),
    (x, y) => is_held(upper, earlier, tolerance, x, y),
  )
}

spec fn are_in_reach(
  others: [Carton],
  upper: Placed,
  earlier: [Placed],
  tolerance: Tolerance,
) -> Bool {
  (every lower in earlier {
    not is_in_reach(upper, lower, tolerance) or others.has(lower.box)
  })
    and every box in others {
      any lower in earlier { is_in_reach(upper, lower, tolerance) and lower.box == box }
    }
}

// A box that's out of reach isn't touched, and one that nothing hides is touched all over.
pub proof fn touching_bounds(
  upper: Placed,
  lower: Placed,
  earlier: [Placed],
  tolerance: Tolerance,
) {
  spec area = touching(upper, lower, earlier, tolerance)
  claim 0 <= area <= 100_000_000
  claim if not is_in_reach(upper, lower, tolerance) { area == 0 }
  claim if is_in_reach(upper, lower, tolerance) and every other in earlier {
    not is_in_reach(upper, other, tolerance) or top_of(other) <= top_of(lower)
  } {
    area == in_common(upper.box, lower.box)
  }

  squares_bounds(upper.box, (x, y) => touches(upper, lower, earlier, tolerance, x, y))
  if is_in_reach(upper, lower, tolerance) and every other in earlier {
    not is_in_reach(upper, other, tolerance) or top_of(other) <= top_of(lower)
  } {
    squares_same(
      upper.box,
      (x, y) => touches(upper, lower, earlier, tolerance, x, y),
      (x, y) => has_square(lower.box, x, y),
    )
    squares_in_common(upper.box, lower.box, upper.box.x_mm + upper.box.length_mm)
  }
}

// One of the first `count` boxes touches the square.
spec fn is_held_by(
  upper: Placed,
  earlier: [Placed],
  count: Int,
  tolerance: Int,
  x: Int,
  y: Int,
) -> Bool {
  any at, lower in earlier {
    at < count and touches(upper, lower, earlier, tolerance, x, y)
  }
}

// A box's contacts add up to at least what's held up, and to just that if they can't coincide.
pub proof fn contacts_add_up(upper: Placed, earlier: [Placed], tolerance: Int) {
  spec held = squares(upper.box, (x, y) => is_held(upper, earlier, tolerance, x, y))
  spec total = earlier.map(lower => touching(upper, lower, earlier, tolerance)).sum()
  claim held <= total
  claim if have_separate_tops(earlier) { held == total }

  first_contacts_add_up(upper, earlier, earlier.size, tolerance)
  squares_same(
    upper.box,
    (x, y) => is_held(upper, earlier, tolerance, x, y),
    (x, y) => is_held_by(upper, earlier, earlier.size, tolerance, x, y),
  )
}

proof fn first_contacts_add_up(upper: Placed, earlier: [Placed], count: Int, tolerance: Int) {
  require 0 <= count <= earlier.size
  decreases count

  spec held = squares(upper.box, (x, y) => is_held_by(upper, earlier, count, tolerance, x, y))
  spec total = earlier.map(lower => touching(upper, lower, earlier, tolerance))[..count].sum()
  claim held <= total
  claim if have_separate_tops(earlier) { held == total }

  if count == 0 {
    // With no boxes, no square is held.
    squares_bounds(upper.box, (x, y) => is_held_by(upper, earlier, count, tolerance, x, y))
  } else {
    first_contacts_add_up(upper, earlier, count - 1, tolerance)
    last = earlier[count - 1]
    prove if have_separate_tops(earlier) {
      everywhere(upper.box, (x, y) => {
        not (is_held_by(upper, earlier, count - 1, tolerance, x, y)
          and touches(upper, last, earlier, tolerance, x, y))
      })
    }

    squares_add(
      upper.box,
      (x, y) => is_held_by(upper, earlier, count - 1, tolerance, x, y),
      (x, y) => touches(upper, last, earlier, tolerance, x, y),
      (x, y) => is_held_by(upper, earlier, count, tolerance, x, y),
      upper.box.x_mm + upper.box.length_mm,
    )
  }
}
