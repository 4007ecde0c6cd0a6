// How a pallet is stacked, as a loader describes it. Lengths are in millimetres and weights are in
// grams. These types refuse a description that makes no sense, but not one that's unsafe.
import json { Json }
import ./limits { CustomerLimits }

pub const max_boxes = 1_000

pub type Length = Int where 1 <= it <= 10_000
pub type Position = Int where -10_000 <= it <= 10_000
pub type Weight = Int where 1 <= it <= 10_000_000
pub type Capacity = Int where 0 <= it <= 1_000_000_000

pub type Label = Text
  where it.char_count() <= 64 and not it.is_blank(), "must be 1 to 64 characters"

// The deck reaches from (0, 0) to (length, width).
pub data Pallet is Json { length_mm: Length, width_mm: Length }

// A box, under another name since Box is the language's. Its base reaches from (x, y) to
// (x + length, y + width).
pub data Carton is Json {
  id: Label,
  x_mm: Position,
  y_mm: Position,
  length_mm: Length,
  width_mm: Length,
  height_mm: Length,
  weight_g: Weight,
  max_load_g: Capacity,  // What it can bear on top, which doesn't include its own weight.
}

pub type Cartons = List<Carton> where it.size >= 1, "must have a box"
pub data Layer is Json { boxes: Cartons }

// From the bottom up.
pub type Layers = List<Layer>
  where has_fitting_count(it) and has_distinct_ids(it),
    "must have 1 to 1000 boxes, each with its own id"

pub data Stack {
  reference: Label,
  customer_limits: CustomerLimits? = none,  // It may be left out, but it can't be null.
  pallet: Pallet,
  layers: Layers,
}

pub Stack is Json { null_is_none = false }

pub fn Stack.gives_a_limit(self) -> Bool {
  terms = @customer_limits else return false
  terms.min_support_percent is not none or terms.max_overhang_mm is not none
}

fn has_fitting_count(layers: [Layer]) -> Bool {
  1 <= layers.sum(layer => layer.boxes.size) <= max_boxes
}

// A fault names its box by id, so two boxes can't share one.
fn has_distinct_ids(layers: [Layer]) -> Bool {
  var seen = Set<Text>()
  for layer in layers {
    for box in layer.boxes {
      if seen.has(box.id) { return false }
      seen.add(box.id)
    }
  }

  true
}
