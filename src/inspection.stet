// Measures each box of a stack, and says which are at fault.
part guarantees

import json { Json }
import ./crush
import ./geometry { Placed, Resting, SupportMethod }
import ./limits { CustomerLimits, Limits, Tolerance }
import ./stack { Carton, Label, Pallet, Stack }

pub type Fault = overlap | support | overhang | crush

pub data Finding is Json {
  id: Label,
  layer: Int,
  faults: List<Fault>,
  overlaps: Label?,  // The first box of its layer that it sinks into, or lies on or under.
  bottom_mm: Int,
  support_percent: Int,  // Rounded down, so that it's under the limit just when there's a fault.
  // The widest that it rests across. Refusals saved without one are read with this.
  gap_mm: Int = 0,
  overhang_mm: Int,
  load_g: Int,  // Rounded up, for the same reason.
  max_load_g: Int,
}

// Returns a finding for each box, in the order that they're listed.
pub fn inspect(stack: Stack, limits: Limits) -> List<Finding> {
  // No stack that can be stored makes a figure overflow.
  claim never panics
  claim terminates
  claim result.size == geometry.place(stack).size
  claim every at, finding in result {
    is_right(finding, geometry.place(stack), at, stack.pallet, limits)
  }

  claim every at, finding in result {
    has_true_figures(finding, geometry.place(stack), at, stack.pallet, limits.height_tolerance_mm)
  }

  claim every at, finding in result {
    crush.is_rounded_load(finding.load_g, resting_boxes(stack, limits), at)
  }

  claim every at, finding in result {
    is_crush_right(finding, geometry.place(stack)[at].box, resting_boxes(stack, limits), at)
  }

  claim every finding in result { explains_its_faults(finding, limits) }

  // No box is held up by more than its whole base.
  claim every finding in result { 0 <= finding.support_percent <= 100 }

  (boxes, tolerance) = (geometry.place(stack), limits.height_tolerance_mm)
  resting = geometry.rest(boxes, tolerance)
  loads_g = crush.loads_g(resting)
  overlaps = List.filled_by(boxes.size, at => first_collision(boxes, at, tolerance))

  // Two boxes whose tops coincide are in one layer, or one would have come to rest on the other. So
  // unless some boxes overlap, no contacts coincide.
  method: SupportMethod = if overlaps.any(it => it is not none) { :by_strips } else { :by_contacts }
  prove method is :by_strips or geometry.have_separate_tops(boxes)

  List.filled_by(boxes.size, at => {
    contacts = resting[at].contacts
    measures = Measures {
      overlaps: overlaps[at],
      supported: geometry.supported_area(boxes, at, contacts, stack.pallet, tolerance, method),
      gap_mm: geometry.widest_gap(boxes, at, contacts),
      overhang_mm: geometry.overhang(boxes[at].box, stack.pallet),
      load_g: loads_g[at],
    }

    judge(boxes[at], measures, limits)
  })
}

pub fn passes(findings: [Finding]) -> Bool {
  claim result == every finding in findings { finding.faults.size == 0 }

  findings.all(finding => finding.faults.is_empty())
}

pub fn at_fault(findings: [Finding]) -> List<Finding> {
  claim every finding in findings { result.has(finding) == (finding.faults.size > 0) }
  claim every finding in result { findings.has(finding) }

  // Each is there once, and they stay in order.
  claim result == findings.filter(finding => finding.faults.size > 0)

  findings.filter(finding => not finding.faults.is_empty())
}

// What's measured of one box. `supported` is the area of its base that rests on something.
data Measures { overlaps: Label?, supported: Size, gap_mm: Int, overhang_mm: Int, load_g: Int }

fn judge(placed: Placed, take measures: Measures, limits: Limits) -> Finding {
  claim never panics
  claim result.load_g == (old measures).load_g
  claim explains_its_faults(result, limits)

  Placed { box, layer, bottom } = placed
  Measures { overlaps, supported, gap_mm, overhang_mm, load_g } = take measures
  support_percent = 100 * supported / geometry.base_area(box)

  var faults = List<Fault>()
  if overlaps is not none { faults.push(:overlap) }
  if support_percent < limits.min_support_percent { faults.push(:support) }
  if overhang_mm > limits.max_overhang_mm { faults.push(:overhang) }
  if load_g > box.max_load_g { faults.push(:crush) }
  Finding {
    id: box.id,
    layer,
    faults,
    overlaps,
    bottom_mm: bottom,
    support_percent,
    gap_mm,
    overhang_mm,
    load_g,
    max_load_g: box.max_load_g,
  }
}

fn first_collision(boxes: [Placed], at: Int, tolerance: Tolerance) -> Label? {
  require 0 <= at < boxes.size
  claim names_first_overlap(result, boxes, at, tolerance)

  for other_at, other in boxes {
    if other_at != at and geometry.collide(boxes[at], other, tolerance) { return other.box.id }
  }

  none
}

// The finding names the box at `at`, and has a fault just when the box breaks that rule. Support is
// compared exactly, and crush goes by the load that the finding shows.
spec fn is_right(
  finding: Finding,
  boxes: [Placed],
  at: Int,
  pallet: Pallet,
  limits: Limits,
) -> Bool {
  Placed { box, .. } = boxes.get(at) else return false
  held = geometry.held_up(boxes, at, pallet, limits.height_tolerance_mm)
  least_support = limits.min_support_percent * box.length_mm * box.width_mm
  finding.id == box.id
    and finding.faults.has(:overlap) == is_crowded(boxes, at, limits.height_tolerance_mm)
    and finding.faults.has(:support) == (100 * held < least_support)
    and finding.faults.has(:overhang)
      == (not geometry.is_within(box, pallet, limits.max_overhang_mm))
    and finding.faults.has(:crush) == (finding.load_g > box.max_load_g)
    and finding.max_load_g == box.max_load_g
}

// What the true loads are worked out from. `geometry.rest` claims that these are the true contacts.
fn resting_boxes(stack: Stack, limits: Limits) -> List<Resting> {
  geometry.rest(geometry.place(stack), limits.height_tolerance_mm)
}

// A box that can bear its true load isn't blamed, and one that's a milligram or more over is.
spec fn is_crush_right(finding: Finding, box: Carton, boxes: [Resting], at: Int) -> Bool {
  per_gram = crush.true_load_parts(boxes, at)
  excess = crush.true_load(boxes, at) - box.max_load_g * per_gram
  if finding.faults.has(:crush) { excess > 0 } else { 1000 * excess < per_gram }
}

// The figures that a loader mends a pallet by. Support is rounded down, and the overhang is the
// least margin around the pallet that would hold the box.
spec fn has_true_figures(
  finding: Finding,
  boxes: [Placed],
  at: Int,
  pallet: Pallet,
  tolerance: Int,
) -> Bool {
  Placed { box, layer, bottom } = boxes.get(at) else return false
  (held, base) = (geometry.held_up(boxes, at, pallet, tolerance), box.length_mm * box.width_mm)
  finding.layer == layer
    and finding.bottom_mm == bottom
    and finding.support_percent * base <= 100 * held < (finding.support_percent + 1) * base
    and geometry.is_widest_gap(finding.gap_mm, boxes, at, geometry.contacts(boxes, at, tolerance))
    and finding.overhang_mm >= 0
    and geometry.is_within(box, pallet, finding.overhang_mm)
    and (finding.overhang_mm == 0 or not geometry.is_within(box, pallet, finding.overhang_mm - 1))
    and names_first_overlap(finding.overlaps, boxes, at, tolerance)
}

// A loader is never shown a fault beside a figure that's within its limit, or the other way round.
spec fn explains_its_faults(finding: Finding, limits: Limits) -> Bool {
  finding.faults.has(:overlap) == (finding.overlaps is not none)
    and finding.faults.has(:support) == (finding.support_percent < limits.min_support_percent)
    and finding.faults.has(:overhang) == (finding.overhang_mm > limits.max_overhang_mm)
    and finding.faults.has(:crush) == (finding.load_g > finding.max_load_g)
}

spec fn names_first_overlap(named: Label?, boxes: [Placed], at: Int, tolerance: Int) -> Bool {
  id = named else return not is_crowded(boxes, at, tolerance)
  any other_at, other in boxes {
    other.box.id == id
      and overlap(boxes, at, other_at, tolerance)
      and every earlier in 0..other_at { not overlap(boxes, at, earlier, tolerance) }
  }
}

spec fn is_crowded(boxes: [Placed], at: Int, tolerance: Int) -> Bool {
  any other_at in 0..boxes.size { overlap(boxes, at, other_at, tolerance) }
}

// Two different boxes of one layer take up some of the same space, or one lies on the other.
spec fn overlap(boxes: [Placed], at: Int, other_at: Int, tolerance: Int) -> Bool {
  placed = boxes.get(at) else return false
  other = boxes.get(other_at) else return false
  other_at != at and other.layer == placed.layer and not are_apart(placed, other, tolerance)
}

// They're side by side, or one is above the other with a gap that's wider than the tolerance.
spec fn are_apart(a: Placed, b: Placed, tolerance: Int) -> Bool {
  geometry.in_common(a.box, b.box) == 0
    or b.bottom - geometry.top_of(a) > tolerance
    or a.bottom - geometry.top_of(b) > tolerance
}
