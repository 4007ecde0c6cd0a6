// What's promised of a whole pallet, without regard to how it's checked: where its boxes are, what
// they touch, and which limits they meet.
part of inspection

// No weight hangs in the air on a pallet that passes, however lax the limits are: a box is either
// in the first layer and over the deck, or it rests on a box that's checked for its weight.
pub proof fn nothing_floats(stack: Stack, limits: Limits) {
  claim if passes(inspect(stack, limits)) {
    every at, placed in geometry.place(stack) {
      if placed.layer == 1 {
        placed.bottom == 0
          and geometry.held_up(geometry.place(stack), at, stack.pallet, limits.height_tolerance_mm)
            > 0
      } else {
        geometry.contacts(geometry.place(stack), at, limits.height_tolerance_mm).sum() > 0
      }
    }
  }

  (boxes, tolerance) = (geometry.place(stack), limits.height_tolerance_mm)
  prove every at, placed in boxes {
    if placed.layer != 1 {
      geometry.held_up(boxes, at, stack.pallet, tolerance)
        <= geometry.contacts(boxes, at, tolerance).sum()
    }
  } by {
    geometry.contacts_add_up(placed, boxes[..at], tolerance)
  }
}

// No two boxes of a pallet that passes take up the same space, whichever layers they're in.
pub proof fn nothing_collides(stack: Stack, limits: Limits) {
  claim if passes(inspect(stack, limits)) {
    boxes = geometry.place(stack)
    every at, later in boxes {
      every earlier in boxes[..at] {
        geometry.in_common(later.box, earlier.box) == 0
          or geometry.top_of(earlier) <= later.bottom
          or geometry.top_of(later) <= earlier.bottom
      }
    }
  }
}

// On a pallet that passes, a box that lies on another always passes weight to it, by the whole of
// their contact, whichever layers they're listed in.
pub proof fn no_contact_is_missed(stack: Stack, limits: Limits) {
  claim if passes(inspect(stack, limits)) {
    boxes = geometry.place(stack)
    every at, upper in boxes {
      every lower_at, lower in boxes {
        area = geometry.in_common(upper.box, lower.box)
        if area > 0 and geometry.top_of(lower) == upper.bottom {
          geometry.contacts(boxes, at, limits.height_tolerance_mm).get(lower_at) == some(area)
        }
      }
    }
  }

  placed = geometry.place(stack)
  prove every at, upper in placed {
    every lower_at, lower in placed[..at] {
      if lower.layer < upper.layer and geometry.top_of(lower) == upper.bottom {
        geometry.contacts(placed, at, limits.height_tolerance_mm)[lower_at]
          == geometry.in_common(upper.box, lower.box)
      }
    }
  } by {
    geometry.touching_bounds(upper, lower, placed[..at], limits.height_tolerance_mm)
  }
}

// On a pallet that passes, a box is held up by just the area through which it passes weight down.
pub proof fn support_bears_weight(stack: Stack, limits: Limits) {
  spec boxes = geometry.place(stack)
  spec tolerance = limits.height_tolerance_mm
  claim if passes(inspect(stack, limits)) {
    every at, placed in boxes {
      placed.layer == 1
        or geometry.held_up(boxes, at, stack.pallet, tolerance)
          == resting_boxes(stack, limits)[at].contacts.sum()
    }
  }

  if passes(inspect(stack, limits)) {
    prove every at in 0..boxes.size { not is_crowded(boxes, at, tolerance) }
    prove geometry.have_separate_tops(boxes)
    prove every at, placed in boxes {
      placed.layer == 1
        or geometry.held_up(boxes, at, stack.pallet, tolerance)
          == geometry.contacts(boxes, at, tolerance).sum()
    } by {
      geometry.contacts_add_up(placed, boxes[..at], tolerance)
    }
  }
}

// On a pallet that passes, one box touches another at a square just when it's above that box there,
// by no more than the tolerance, with no box of any layer between them. So nothing is held up
// through another box or across a wider gap, and no box that's lain on is spared the weight.
pub proof fn touches_what_it_lies_on(
  stack: Stack,
  limits: Limits,
  at: Int,
  lower_at: Int,
  x: Int,
  y: Int,
) {
  spec boxes = geometry.place(stack)
  spec tolerance = limits.height_tolerance_mm
  claim if passes(inspect(stack, limits)) and 0 <= at < boxes.size and 0 <= lower_at < boxes.size {
    (lower_at < at and geometry.touches(boxes[at], boxes[lower_at], boxes[..at], tolerance, x, y))
      == lies_on(boxes[at], boxes[lower_at], boxes, tolerance, x, y)
  }

  if passes(inspect(stack, limits)) and 0 <= at < boxes.size and 0 <= lower_at < boxes.size {
    prove every i in 0..boxes.size { not is_crowded(boxes, i, tolerance) }
    prove every i, a in boxes {
      every j, b in boxes {
        if i != j and geometry.has_square(a.box, x, y) and geometry.has_square(b.box, x, y) {
          if a.layer == b.layer {
            a.bottom - geometry.top_of(b) > tolerance or b.bottom - geometry.top_of(a) > tolerance
          } else if a.layer < b.layer {
            i < j and geometry.top_of(a) <= b.bottom
          } else {
            j < i and geometry.top_of(b) <= a.bottom
          }
        }
      }
    } by {
      prove geometry.in_common(a.box, b.box) > 0 and geometry.in_common(b.box, a.box) > 0
    }
  }
}

spec fn lies_on(
  upper: Placed,
  lower: Placed,
  boxes: [Placed],
  tolerance: Int,
  x: Int,
  y: Int,
) -> Bool {
  geometry.has_square(upper.box, x, y)
    and geometry.has_square(lower.box, x, y)
    and 0 <= upper.bottom - geometry.top_of(lower) <= tolerance
    and every other in boxes {
      not geometry.has_square(other.box, x, y)
        or geometry.top_of(other) <= geometry.top_of(lower)
        or other.bottom >= upper.bottom
    }
}

// In any stack, no weight is passed across a gap that's wider than the tolerance, and none is
// shown.
pub proof fn no_gap_is_too_wide(stack: Stack, limits: Limits) {
  spec boxes = geometry.place(stack)
  spec tolerance = limits.height_tolerance_mm
  claim every at, upper in boxes {
    every lower_at, area in resting_boxes(stack, limits)[at].contacts {
      area == 0 or 0 <= upper.bottom - geometry.top_of(boxes[lower_at]) <= tolerance
    }
  }

  claim every finding in inspect(stack, limits) { 0 <= finding.gap_mm <= tolerance }

  prove every at, upper in boxes {
    every lower_at, lower in boxes[..at] {
      geometry.contacts(boxes, at, tolerance)[lower_at] == 0
        or 0 <= upper.bottom - geometry.top_of(lower) <= tolerance
    }
  } by {
    geometry.touching_bounds(upper, lower, boxes[..at], tolerance)
  }
}

// With no tolerance, a box touches just the boxes of earlier layers that are level with its base,
// and each of them all over, as it did before there was one. That holds where boxes overlap too.
pub proof fn no_tolerance_is_exact(stack: Stack, at: Int, lower_at: Int, x: Int, y: Int) {
  spec boxes = geometry.place(stack)
  claim if 0 <= lower_at < at < boxes.size {
    (upper, lower) = (boxes[at], boxes[lower_at])
    is_level = lower.layer < upper.layer and geometry.top_of(lower) == upper.bottom
    is_shared = geometry.has_square(upper.box, x, y) and geometry.has_square(lower.box, x, y)
    area = if is_level { geometry.in_common(upper.box, lower.box) } else { 0 }
    geometry.touches(upper, lower, boxes[..at], 0, x, y) == (is_level and is_shared)
      and geometry.contacts(boxes, at, 0)[lower_at] == area
  }

  if 0 <= lower_at < at < boxes.size {
    geometry.touching_bounds(boxes[at], boxes[lower_at], boxes[..at], 0)
  }
}

// On a pallet that passes as a seal requires, no box breaks a limit that its customer gave.
pub proof fn customer_limits_are_met(stack: Stack, warehouse: Limits) {
  spec boxes = geometry.place(stack)
  claim if passes(inspect(stack, warehouse.tightened_by(stack.customer_limits))) {
    every at, placed in boxes {
      if stack.customer_limits?.min_support_percent is some(percent) {
        100 * geometry.held_up(boxes, at, stack.pallet, warehouse.height_tolerance_mm)
          >= percent * placed.box.length_mm * placed.box.width_mm
      }
    }
  }

  claim if passes(inspect(stack, warehouse.tightened_by(stack.customer_limits))) {
    every placed in boxes {
      if stack.customer_limits?.max_overhang_mm is some(mm) {
        geometry.is_within(placed.box, stack.pallet, mm)
      }
    }
  }
}

// Whatever a loader enters as the customer's limits, a pallet that the warehouse's refuse is
// refused.
pub proof fn warehouse_limits_are_met(stack: Stack, warehouse: Limits, customer: CustomerLimits?) {
  claim if passes(inspect(stack, warehouse.tightened_by(customer))) {
    passes(inspect(stack, warehouse))
  }
}
