// Compares the inspection with a slow model, which cuts each box's base into squares of a
// millimetre and follows each square down. The model calls none of the code that it checks.
import big { Nat }
import random
import ./inspection { Fault }
import ./limits { Limits }
import ./samples
import ./stack { Carton, Label, Layer, Length, Pallet, Position, Stack }

const pallet = Pallet { length_mm: 5, width_mm: 4 }

// An exact number of grams.
data Fraction { over: Nat, under: Nat }

fn nat(n: Int) -> Nat { Nat.from_u64(u64(n)) }

fn fraction(over: Int, under: Int = 1) -> Fraction {
  Fraction { over: nat(over), under: nat(under) }
}

fn Fraction.plus(self, other: Fraction) -> Fraction {
  over = @over.mul(other.under).add(other.over.mul(@under))
  under = @under.mul(other.under)
  common = over.gcd(under)
  Fraction {
    over: over.div_rem(common)?.quotient else panic("a denominator is 0"),
    under: under.div_rem(common)?.quotient else panic("a denominator is 0"),
  }
}

fn Fraction.divided_by(self, n: Int) -> Fraction {
  Fraction { over: @over, under: @under.mul(nat(n)) }
}

fn Fraction.is_below(self, other: Fraction) -> Bool {
  @over.mul(other.under).compare(other.over.mul(@under)) < 0
}

data ModelBox {
  box: Carton,
  layer: Int,
  top: Int,
  rests_on: List<Int>,  // For each square that touches a box, that box's position.
  load: Fraction = fraction(0),
}

fn squares(box: Carton) -> List<(Int, Int)> {
  var all = List<(Int, Int)>()
  for dx in 0..box.length_mm {
    for dy in 0..box.width_mm { all.push((box.x_mm + dx, box.y_mm + dy)) }
  }

  all
}

fn covers(box: Carton, square: (Int, Int)) -> Bool {
  (x, y) = square
  box.x_mm <= x < box.x_mm + box.length_mm and box.y_mm <= y < box.y_mm + box.width_mm
}

fn clash(a: Carton, b: Carton) -> Bool { a.id != b.id and squares(a).any(it => covers(b, it)) }

// The heights that a box reaches, from its top face to its bottom one, and then the tolerance more.
fn levels(it: ModelBox, tolerance: Int) -> List<Int> {
  List.filled_by(it.box.height_mm + 1 + tolerance, down => it.top - down)
}

fn meet(a: ModelBox, b: ModelBox, tolerance: Int) -> Bool {
  clash(a.box, b.box) and levels(a, tolerance).any(level => levels(b, tolerance).has(level))
}

fn is_near_deck(square: (Int, Int), margin: Int) -> Bool {
  (x, y) = square
  -margin <= x < pallet.length_mm + margin and -margin <= y < pallet.width_mm + margin
}

// Returns the positions of the boxes of earlier layers whose tops have this square, at this height.
fn tops_at(square: (Int, Int), height: Int, layer: Int, below: [ModelBox]) -> List<Int> {
  var found = List<Int>()
  for at, other in below {
    if other.layer != layer and other.top == height and covers(other.box, square) { found.push(at) }
  }

  found
}

// Lowers the box a millimetre at a time, until it meets something. Then each square feels its way
// down in the same way, as far as the tolerance, and stops at the first boxes that it finds.
fn lower(box: Carton, layer: Int, below: [ModelBox], tolerance: Int) -> ModelBox {
  var height = 20, rests_on = List<Int>()
  base = squares(box)
  while height > 0 and base.all(square => tops_at(square, height, layer, below).is_empty()) {
    height -= 1
  }

  for square in base {
    for gap in 0..=tolerance {
      found = tops_at(square, height - gap, layer, below)
      rests_on.extend(found)
      if not found.is_empty() { break }
    }
  }

  ModelBox { box, layer, top: height + box.height_mm, rests_on }
}

fn model_of(stack: Stack, tolerance: Int) -> List<ModelBox> {
  var model = List<ModelBox>()
  for index, layer in stack.layers {
    for box in layer.boxes { model.push(lower(box, index + 1, model, tolerance)) }
  }

  for at in reverse 0..model.size {
    upper = copy model[at]
    for under in upper.rests_on {
      on_square = upper.load.plus(fraction(upper.box.weight_g)).divided_by(upper.rests_on.size)
      model[under].load = model[under].load.plus(on_square)
    }
  }

  model
}

// A layer leaves out a box that would clash with another, except that one layer in `clash_odds`
// keeps it.
fn random_stack(edit rng: random.Rng, clash_odds: Int, max_height: Int = 2) -> Stack {
  var layers = List<Layer>()
  for layer in 0..=rng.below(5) {
    var boxes = List<Carton>()
    allows_clashes = rng.below(clash_odds) == 0
    for number in 0..=rng.below(8) {
      box = Carton {
        id: "{layer}.{number}",
        x_mm: rng.below(6) - 1,
        y_mm: rng.below(5) - 1,
        length_mm: 1 + rng.below(4),
        width_mm: 1 + rng.below(4),
        height_mm: 1 + rng.below(max_height),
        weight_g: 1 + rng.below(20),
        max_load_g: rng.below(40),
      }

      if allows_clashes or not boxes.any(other => clash(box, other)) { boxes.push(box) }
    }

    layers.push(Layer { boxes })
  }

  Stack { reference: "random", pallet, layers }
}

fn compare(stack: Stack, limits: Limits) {
  tolerance = limits.height_tolerance_mm
  (findings, model) = (inspection.inspect(stack, limits), model_of(stack, tolerance))
  expect findings.size == model.size
  for at, ModelBox { box, layer, top, rests_on, load } in model {
    (found, base) = (findings[at], squares(box))
    expect found.id == box.id and found.layer == layer and found.bottom_mm == top - box.height_mm

    clashing =
      model.first_where(other => other.layer == layer and meet(model[at], other, tolerance))
    expect found.faults.has(Fault.overlap) == (clashing is not none)
    expect found.overlaps == clashing?.box.id

    held = base.count(square => {
      if layer == 1 { return is_near_deck(square, 0) }
      rests_on.any(under => covers(model[under].box, square))
    })

    expect found.support_percent == held * 100 / base.size
    expect found.faults.has(Fault.support) == (held * 100 < limits.min_support_percent * base.size)

    expect found.gap_mm == (rests_on.map(under => found.bottom_mm - model[under].top).max() else 0)

    sticks_out = base.any(square => not is_near_deck(square, limits.max_overhang_mm))
    expect found.faults.has(Fault.overhang) == sticks_out
    expect base.all(square => is_near_deck(square, found.overhang_mm))
    expect found.overhang_mm == 0
      or base.any(square => not is_near_deck(square, found.overhang_mm - 1))

    // The load is rounded up to a gram, and less than a milligram may be left off.
    expect fraction(found.load_g).is_below(load.plus(fraction(1)))
    expect load.is_below(fraction(found.load_g).plus(fraction(1, 1000)))
    expect found.max_load_g == box.max_load_g
    expect found.faults.has(Fault.crush) == (found.load_g > box.max_load_g)
  }
}

test "the inspection agrees with a model made of squares" (seed: u64) {
  var rng = random.new(seed)
  for _ in 0..10 {
    limits = Limits { min_support_percent: 25 * (1 + rng.below(4)), max_overhang_mm: rng.below(3) }
    compare(random_stack(edit rng, 10), limits)
  }
}

test "the inspection agrees with the model when boxes overlap in any layer" (seed: u64) {
  var rng = random.new(seed)
  for _ in 0..5 {
    limits = Limits { min_support_percent: 1 + rng.below(100), max_overhang_mm: rng.below(3) }
    compare(random_stack(edit rng, 1), limits)
  }
}

test "the inspection agrees with the model at any tolerance" (seed: u64) {
  var rng = random.new(seed)
  for clash_odds in [1, 1, 3, 10, 10] {
    limits = Limits {
      min_support_percent: 1 + rng.below(100),
      max_overhang_mm: rng.below(3),
      height_tolerance_mm: if rng.below(5) == 0 { 50 } else { 1 + rng.below(4) },
    }

    compare(random_stack(edit rng, clash_odds, max_height: 4), limits)
  }
}

// Three columns of any heights, with two boxes on them that cross when they're seen from above.
test "the inspection agrees with the model however two boxes of a layer are staggered" {
  columns = List.filled_by(3, x => small_box("column {x}", x, 1, each(1..=4)))
  (left, right) = (small_box("left", 0, 2, each(1..=3)), small_box("right", 1, 2, each(1..=3)))
  layers: List<Layer> = [Layer { boxes: columns }, Layer { boxes: [left, right] }]
  limits = Limits { min_support_percent: 50, max_overhang_mm: 0, height_tolerance_mm: each(0, 1) }
  compare(Stack { reference: "staggered", pallet, layers }, limits)
}

fn small_box(id: Label, x: Position, length: Length, height_mm: Length) -> Carton {
  Carton { ..samples.box_in_row(id, x, length), width_mm: 1, height_mm }
}
