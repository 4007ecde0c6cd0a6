// Stacks whose loads don't divide evenly, and whose boxes are at their limits or just past them.
import random
import ./inspection { Finding, at_fault, inspect, passes }
import ./limits { strictest }
import ./samples { box_with_weights, interlocked_stack, stack_on }
import ./stack { Carton, Layer, Length, Stack }

// Describes the boxes at fault, as in "p crush 334, q crush 668".
fn blamed(findings: [Finding]) -> Text {
  at_fault(findings)
    .map(it => "{it.id} {it.faults.map(fault => fault.name).join("+")} {it.load_g}")
    .join(", ")
}

test "interlocked cartons at their rating pass, in either order" {
  var stack = interlocked_stack(2, 5_000, 5_000)
  if each(false, true) {
    stack = Stack { ..stack, layers: stack.layers.map(it => Layer { boxes: it.boxes.reversed() }) }
  }

  findings = inspect(stack, strictest)
  expect blamed(findings) == ""
  expect findings.map(it => it.load_g) == List.filled(5, 5_000) + List.filled(5, 0)
}

test "interlocked cartons that are a gram over are all named, with the same load" {
  expect blamed(inspect(interlocked_stack(2, 5_000, 4_999), strictest))
    == "1a crush 5000, 1b crush 5000, 1c crush 5000, 1d crush 5000, 1e crush 5000"
}

test "each carton of a tall interlocked stack carries one carton for each layer above it" {
  (height, weight_g) = each((5, 10_000), (200, 5_000))
  findings = inspect(interlocked_stack(height, weight_g, (height - 1) * weight_g), strictest)
  for finding in findings { expect finding.load_g == (height - finding.layer) * weight_g }
  expect findings.size == 5 * height and passes(findings)
}

test "a box that's over by a third of a gram is named, and one that's under by a third isn't" {
  p = box_with_weights("p", (0, 0, 100, 300), 10_000, 333)
  q = box_with_weights("q", (100, 0, 200, 300), 10_000, 667)
  t = box_with_weights("t", (0, 0, 300, 300), 1_000, 0)
  findings = inspect(stack_on(1200, 1000, [[p, q], [t]]), strictest)
  expect findings.map(it => it.load_g) == [334, 667, 0]
  expect blamed(findings) == "p crush 334"
}

test "a hundredth of a gram crushes a box that can bear nothing" {
  p = box_with_weights("p", (0, 0, 10, 300), 10_000, 0)
  q = box_with_weights("q", (10, 0, 990, 300), 10_000, 1)
  t = box_with_weights("t", (0, 0, 1000, 300), 1, 0)
  findings = inspect(stack_on(1200, 1000, [[p, q], [t]]), strictest)
  expect findings.map(it => it.load_g) == [1, 1, 0]
  expect blamed(findings) == "p crush 1"
}

// Box p has 10 slats of 1 g, which carry a 999th of the 1,000 g that lies across all the slats. So
// its load is 11.001001 g.
test "a milligram too much is found, though it's spread over 2,000 contacts" {
  p = box_with_weights("p", (0, 0, 10, 200), 1, 11)
  q = box_with_weights("q", (10, 0, 9_980, 200), 1, 2_000)
  var slats = List<Carton>()
  for i in 0..10 {
    slats.push(box_with_weights("on p {i}", (i, 0, 1, 200), 1, 2_000))
    slats.push(box_with_weights("on q {i}", (10 + 998 * i, 0, 998, 200), 1, 2_000))
  }

  across = List.filled_by(200, i => box_with_weights("across {i}", (0, i, 9_990, 1), 5, 0))
  expect blamed(inspect(stack_on(9_990, 200, [[p, q], slats, across]), strictest)) == "p crush 12"
}

// Covers a square pallet with `count` bases of equal area, in rows of up to six that all run the
// same way. Each is (x, y, length, width), and they come in any order.
fn random_pattern(edit rng: random.Rng, count: Int, side: Length) -> List<(Int, Int, Int, Int)> {
  require side % (60 * count) == 0

  is_turned = rng.below(2) == 0
  var bases = List<(Int, Int, Int, Int)>()
  while bases.size < count {
    in_row = 1 + rng.below(min(count - bases.size, 6))
    (x, length, width) = (side / count * bases.size, side / count * in_row, side / in_row)
    for y in 0..side by width {
      bases.push(if is_turned { (y, x, width, length) } else { (x, y, length, width) })
    }
  }

  rng.shuffle(edit bases)
  bases
}

// The cartons have the same weight and area, and each layer covers the pallet. So whatever the
// patterns are, a carton carries just one carton's weight for each layer above it.
test "like cartons in any pattern pass at their rating, and not a gram past it" (seed: u64) {
  var rng = random.new(seed)
  (count, height) = (2 + rng.below(15), 2 + rng.below(12))
  (side, weight_g) = (60 * count * (1 + rng.below(10)), 1 + rng.below(10.pow(1 + rng.below(7))))
  var layers = List<List<Carton>>(), loads = List<Int>(), weak = List<Text>()
  for layer in 1..=height {
    load_g = weight_g * (height - layer)
    var boxes = List<Carton>()
    for number, base in random_pattern(edit rng, count, side) {
      (id, is_weak) = ("{layer}.{number}", load_g > 0 and rng.below(10) == 0)
      boxes.push(box_with_weights(id, base, weight_g, if is_weak { load_g - 1 } else { load_g }))
      loads.push(load_g)
      if is_weak { weak.push("{id} crush {load_g}") }
    }

    layers.push(boxes)
  }

  findings = inspect(stack_on(side, side, layers), strictest)
  expect findings.map(it => it.load_g) == loads
  expect blamed(findings) == weak.join(", ")
}
