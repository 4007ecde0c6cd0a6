// Measures each box of a stack, and says which are at fault.
import json { Json }
import ./crush { micrograms_per_gram }
import ./geometry { Placed }
import ./limits { Limits }
import ./stack { Label, Pallet, Stack }

pub type Fault = overlap | support | overhang | crush

pub data Finding is Json {
  id: Label,
  layer: Int,
  faults: List<Fault>,
  overlaps: Label?,  // The first box of its layer that takes up some of the same space.
  bottom_mm: Int,
  support_percent: Int,  // Rounded down, so that it's under the limit just when there's a fault.
  overhang_mm: Int,
  load_g: Int,  // Rounded up, for the same reason.
  max_load_g: Int,
}

// Returns a finding for each box, in the order that they're listed.
pub fn inspect(stack: Stack, limits: Limits) -> List<Finding> {
  boxes = geometry.place(stack)
  burdens = crush.burdens(boxes)
  List.filled_by(boxes.size, at => inspect_box(boxes, at, burdens[at].load, stack.pallet, limits))
}

pub fn passes(findings: [Finding]) -> Bool { findings.all(finding => finding.faults.is_empty()) }

pub fn at_fault(findings: [Finding]) -> List<Finding> {
  findings.filter(finding => not finding.faults.is_empty())
}

fn inspect_box(boxes: [Placed], at: Int, load: Int, pallet: Pallet, limits: Limits) -> Finding {
  Placed { box, layer, bottom } = boxes[at]
  overlaps = first_collision(boxes, at)
  support_percent = 100 * geometry.supported_area(boxes, at, pallet) / geometry.base_area(box)
  overhang_mm = geometry.overhang(box, pallet)
  load_g = load.ceil_div(micrograms_per_gram)

  var faults = List<Fault>()
  if overlaps is not none { faults.push(:overlap) }
  if support_percent < limits.min_support_percent { faults.push(:support) }
  if overhang_mm > limits.max_overhang_mm { faults.push(:overhang) }
  if load_g > box.max_load_g { faults.push(:crush) }
  Finding {
    id: box.id,
    layer,
    faults,
    overlaps,
    bottom_mm: bottom,
    support_percent,
    overhang_mm,
    load_g,
    max_load_g: box.max_load_g,
  }
}

fn first_collision(boxes: [Placed], at: Int) -> Label? {
  for other_at, other in boxes {
    if other_at != at and geometry.collide(boxes[at], other) { return other.box.id }
  }

  none
}
