// Where each box comes to rest, and what it touches.
//
// Boxes are rigid and may be of any height. Each one is lowered until it meets the highest box
// beneath it from an earlier layer. Each part of its base then touches the highest such box under
// that part, if the gap between them is no more than the tolerance.
part contact_proofs, cover, cover_proofs, exposure, exposure_proofs, squares, sweep_proofs

import ./limits { Tolerance }
import ./stack { Carton, Layer, Length, Pallet, Position, Stack, Weight, max_boxes }

// In square millimetres.
pub type Area = Int where 0 <= it <= 100_000_000

// Above the deck. No box is higher than a tower of all the others.
type Elevation = Int where 0 <= it <= 10_000 * max_boxes

// Layers are numbered from 1.
pub data Placed { box: Carton, layer: Int, bottom: Elevation }

pub fn Placed.top(self) -> Int { @bottom + @box.height_mm }

pub fn base_area(box: Carton) -> Area { box.length_mm * box.width_mm }

// Returns how much of two stretches of a line coincide.
fn shared_length(
  start: Position,
  length: Length,
  other_start: Position,
  other_length: Length,
) -> Int {
  claim result == mm_shared(start, length, other_start, other_length)

  max(min(start + length, other_start + other_length) - max(start, other_start), 0)
}

// Returns the area that two boxes share when they're seen from above.
pub fn shared_area(a: Carton, b: Carton) -> Area {
  shared_length(a.x_mm, a.length_mm, b.x_mm, b.length_mm)
    * shared_length(a.y_mm, a.width_mm, b.y_mm, b.width_mm)
}

fn area_over_deck(box: Carton, pallet: Pallet) -> Area {
  shared_length(box.x_mm, box.length_mm, 0, pallet.length_mm)
    * shared_length(box.y_mm, box.width_mm, 0, pallet.width_mm)
}

// Returns how far the box reaches past the pallet, on the side where that's furthest.
pub fn overhang(box: Carton, pallet: Pallet) -> Int {
  claim result >= 0 and is_within(box, pallet, result)
  claim result == 0 or not is_within(box, pallet, result - 1)

  along = max(-box.x_mm, box.x_mm + box.length_mm - pallet.length_mm)
  across = max(-box.y_mm, box.y_mm + box.width_mm - pallet.width_mm)
  max(max(along, across), 0)
}

// Returns the boxes in the order that they're listed, so each comes after all those that it rests
// on.
pub fn place(stack: Stack) -> List<Placed> {
  claim never panics
  claim result.size <= max_boxes

  // Every box is there once, with its layer's number.
  claim result.map(it => (it.box, it.layer)) == listed(stack.layers)
  claim every at, it in result { has_settled(result[..at], it.box, it.layer, it.bottom) }
  claim every at, it in result {
    it.layer >= 1 and every earlier in result[..at] { earlier.layer <= it.layer }
  }

  var placed = List<Placed>()
  for index, layer in stack.layers {
    invariant placed.map(it => (it.box, it.layer)) == listed(stack.layers[..index])
    invariant placed.size == stack.layers[..index].sum(it => it.boxes.size)
    invariant every it in placed { it.bottom <= 10_000 * placed.size }

    for done, box in layer.boxes {
      invariant placed.map(it => (it.box, it.layer))
        == listed(stack.layers[..index]) + layer.boxes[..done].map(it => (it, index + 1))

      invariant placed.size == stack.layers[..index].sum(it => it.boxes.size) + done
      invariant every it in placed { it.bottom <= 10_000 * placed.size }

      prove placed.size < max_boxes
      placed.push(Placed { box, layer: index + 1, bottom: resting_height(placed, box, index + 1) })
    }
  }

  placed
}

fn resting_height(placed: [Placed], box: Carton, layer: Int) -> Int {
  claim has_settled(placed, box, layer, result)

  var height = 0
  for lower in placed {
    if lower.layer < layer and shared_area(box, lower.box) > 0 { height = max(height, lower.top()) }
  }

  height
}

// A box's weight, and the area by which it rests on each box before it.
pub data Resting { weight_g: Weight, contacts: List<Area> }

pub fn rest(boxes: [Placed], tolerance: Tolerance) -> List<Resting> {
  require boxes.size <= max_boxes
  claim never panics
  claim terminates
  claim result.size == boxes.size
  claim every at, it in result {
    it.weight_g == boxes[at].box.weight_g and it.contacts == contacts(boxes, at, tolerance)
  }

  List.filled_by(boxes.size, at => {
    Resting { weight_g: boxes[at].box.weight_g, contacts: contact_areas(boxes, at, tolerance) }
  })
}

fn contact_areas(boxes: [Placed], at: Int, tolerance: Tolerance) -> List<Area> {
  require 0 <= at < boxes.size <= max_boxes
  claim result == contacts(boxes, at, tolerance)

  (upper, earlier) = (boxes[at], boxes[..at])
  if earlier.any(lower => lower.top() != upper.bottom and is_in_reach(upper, lower, tolerance)) {
    return exposed_areas(upper, earlier, tolerance)
  }

  // The boxes in reach are level, so none of them hides another.
  prove every lower in earlier {
    touching(upper, lower, earlier, tolerance)
      == if is_in_reach(upper, lower, tolerance) { shared_area(upper.box, lower.box) } else { 0 }
  } by {
    touching_bounds(upper, lower, earlier, tolerance)
  }

  earlier.map(lower => {
    if is_in_reach(upper, lower, tolerance) { shared_area(upper.box, lower.box) } else { 0 }
  })
}

// The upper box touches the lower one, unless higher ones hide all of it.
fn is_in_reach(upper: Placed, lower: Placed, tolerance: Tolerance) -> Bool {
  lower.layer < upper.layer
    and upper.bottom - lower.top() <= tolerance
    and shared_area(upper.box, lower.box) > 0
}

fn boxes_in_reach(upper: Placed, earlier: [Placed], tolerance: Tolerance) -> List<Carton> {
  claim result.size <= earlier.size and are_in_reach(result, upper, earlier, tolerance)

  earlier.filter(lower => is_in_reach(upper, lower, tolerance)).map(lower => lower.box)
}

// Measuring by strips is always right. Adding up a box's contacts is quicker, but it's right only
// if no two of them coincide.
pub type SupportMethod = by_strips | by_contacts

// Only the first layer stands on the deck. A later box with no box beneath it has no support, since
// the plan then has it in mid-air.
pub fn supported_area(
  boxes: [Placed],
  at: Int,
  areas: [Area],
  pallet: Pallet,
  tolerance: Tolerance,
  method: SupportMethod,
) -> Int {
  require 0 <= at < boxes.size <= max_boxes
  require areas.size == at
  claim never panics
  claim 0 <= result <= 100_000_000 * boxes.size
  claim if areas == contacts(boxes, at, tolerance)
      and (method is :by_strips or have_separate_tops(boxes)) {
    result == held_up(boxes, at, pallet, tolerance)
      and result <= boxes[at].box.length_mm * boxes[at].box.width_mm
  }

  upper = boxes[at]
  if upper.layer == 1 { return area_over_deck(upper.box, pallet) }
  earlier = boxes[..at]
  proof squares_bounds(upper.box, (x, y) => is_held(upper, earlier, tolerance, x, y))
  if method is :by_strips {
    others = boxes_in_reach(upper, earlier, tolerance)
    proof reach_gives_support(upper, boxes[..at], tolerance, others)
    return covered_area(upper.box, others)
  }

  proof contacts_add_up(upper, earlier, tolerance)
  areas.sum(area => area)
}

// Returns the widest gap between the box at `at` and one that it touches, or 0 if there's none.
pub fn widest_gap(boxes: [Placed], at: Int, areas: [Area]) -> Int {
  require 0 <= at < boxes.size, areas.size == at
  claim is_widest_gap(result, boxes, at, areas)

  var widest = 0
  for lower_at, area in areas {
    if area > 0 {
      widest = max(widest, boxes[at].bottom - boxes[lower_at].top())
    }
  }

  widest
}

// Boxes of one layer may stand at different heights, so one can reach out over another. Lying on
// it, or within the tolerance of it, counts as a collision, since weight is only passed to earlier
// layers.
pub fn collide(a: Placed, b: Placed, tolerance: Tolerance) -> Bool {
  a.layer == b.layer
    and shared_area(a.box, b.box) > 0
    and a.bottom <= b.top() + tolerance
    and b.bottom <= a.top() + tolerance
}

// Counts the millimetres of one stretch that lie in another.
spec fn mm_shared(start: Int, length: Int, other_start: Int, other_length: Int) -> Int {
  decreases length
  claim result == max(min(start + length, other_start + other_length) - max(start, other_start), 0)

  if length <= 0 { return 0 }
  is_in_other = other_start <= start + length - 1 < other_start + other_length
  mm_shared(start, length - 1, other_start, other_length) + if is_in_other { 1 } else { 0 }
}

pub spec fn in_common(a: Carton, b: Carton) -> Int {
  mm_shared(a.x_mm, a.length_mm, b.x_mm, b.length_mm)
    * mm_shared(a.y_mm, a.width_mm, b.y_mm, b.width_mm)
}

// Whether the upper box touches the lower one at the square millimetre (x, y). `earlier` is the
// boxes that are listed before the upper one.
pub spec fn touches(
  upper: Placed,
  lower: Placed,
  earlier: [Placed],
  tolerance: Int,
  x: Int,
  y: Int,
) -> Bool {
  is_under(lower, upper, x, y)
    and upper.bottom - top_of(lower) <= tolerance
    and every other in earlier {
      not is_under(other, upper, x, y) or top_of(other) <= top_of(lower)
    }
}

spec fn is_under(lower: Placed, upper: Placed, x: Int, y: Int) -> Bool {
  lower.layer < upper.layer and has_square(lower.box, x, y) and has_square(upper.box, x, y)
}

pub spec fn has_square(box: Carton, x: Int, y: Int) -> Bool {
  box.x_mm <= x < box.x_mm + box.length_mm and box.y_mm <= y < box.y_mm + box.width_mm
}

// The claims use this and not `Placed.top`, so that a slip in the code can't change them too.
pub spec fn top_of(placed: Placed) -> Int { placed.bottom + placed.box.height_mm }

// Goes through the square millimetres of a box's base, and counts those that pass the test.
spec fn squares(box: Carton, passes: fn(Int, Int) -> Bool) -> Int {
  range_list(box.x_mm, box.x_mm + box.length_mm).sum(x => {
    range_list(box.y_mm, box.y_mm + box.width_mm).count(y => passes(x, y))
  })
}

spec fn touching(upper: Placed, lower: Placed, earlier: [Placed], tolerance: Int) -> Int {
  squares(upper.box, (x, y) => touches(upper, lower, earlier, tolerance, x, y))
}

pub spec fn contacts(boxes: [Placed], at: Int, tolerance: Int) -> [Int] {
  upper = boxes.get(at) else return []
  boxes[..at].map(lower => touching(upper, lower, boxes[..at], tolerance))
}

// Counts the square millimetres of a box's base that rest on something.
pub spec fn held_up(boxes: [Placed], at: Int, pallet: Pallet, tolerance: Int) -> Int {
  Placed { box, layer, .. } = boxes.get(at) else return 0
  if layer != 1 {
    return squares(box, (x, y) => is_held(boxes[at], boxes[..at], tolerance, x, y))
  }

  mm_shared(box.x_mm, box.length_mm, 0, pallet.length_mm)
    * mm_shared(box.y_mm, box.width_mm, 0, pallet.width_mm)
}

spec fn is_held(upper: Placed, earlier: [Placed], tolerance: Int, x: Int, y: Int) -> Bool {
  any lower in earlier { touches(upper, lower, earlier, tolerance, x, y) }
}

// No box that has one of these contacts is further below, and one is just that far, unless it's 0.
pub spec fn is_widest_gap(gap: Int, boxes: [Placed], at: Int, areas: [Int]) -> Bool {
  if not (areas.size == at < boxes.size) { return false }
  gap >= 0
    and (every i, area in areas { area <= 0 or boxes[at].bottom - top_of(boxes[i]) <= gap })
    and (gap == 0
      or any i, area in areas { area > 0 and boxes[at].bottom - top_of(boxes[i]) == gap })
}

// No two boxes have their tops at one height and in one place.
pub spec fn have_separate_tops(boxes: [Placed]) -> Bool {
  every at, later in boxes {
    every earlier in boxes[..at] {
      top_of(earlier) != top_of(later) or in_common(later.box, earlier.box) == 0
    }
  }
}

// The box is inside the pallet's outline, once that's widened by `margin` on every side.
pub spec fn is_within(box: Carton, pallet: Pallet, margin: Int) -> Bool {
  -margin <= box.x_mm
    and box.x_mm + box.length_mm <= pallet.length_mm + margin
    and -margin <= box.y_mm
    and box.y_mm + box.width_mm <= pallet.width_mm + margin
}

spec fn listed(layers: [Layer]) -> [(Carton, Int)] {
  last = layers.last() else return []
  listed(layers[..layers.size - 1]) + last.boxes.map(box => (box, layers.size))
}

// A box at this height hasn't sunk into one of an earlier layer, and isn't hovering.
spec fn has_settled(earlier: [Placed], box: Carton, layer: Int, bottom: Int) -> Bool {
  bottom >= 0
    and earlier.all(it => not is_beneath(it, box, layer) or top_of(it) <= bottom)
    and (bottom == 0 or earlier.any(it => is_beneath(it, box, layer) and top_of(it) == bottom))
}

spec fn is_beneath(lower: Placed, box: Carton, layer: Int) -> Bool {
  lower.layer < layer and in_common(box, lower.box) > 0
}
