// Boxes that rest on others of slightly different heights.
import random
import ./inspection { Finding, faults, inspect, passes }
import ./limits { Limits, Percent, Tolerance }
import ./samples {
  box_at, box_with_height, box_with_weights, interlocked_stack, stack_of, uneven_stack,
}
import ./stack { Carton, Layer, Stack }

fn checked(stack: Stack, tolerance: Tolerance, support: Percent = 100) -> List<Finding> {
  inspect(stack, Limits {
    min_support_percent: support,
    max_overhang_mm: 0,
    height_tolerance_mm: tolerance,
  })
}

fn loads(findings: [Finding]) -> List<Int> { findings.map(it => it.load_g) }

test "a gap of exactly the tolerance counts, and a millimetre more doesn't" {
  strict = checked(uneven_stack(), 2)
  expect faults(strict) == "top:support" and loads(strict) == [10_000, 0, 0]
  expect strict[2].support_percent == 60 and strict[2].gap_mm == 0

  lax = checked(uneven_stack(), each(3, 50))
  expect passes(lax) and loads(lax) == [6_000, 4_000, 0]
  expect lax[2].bottom_mm == 200 and lax[2].support_percent == 100
  expect lax.map(it => it.gap_mm) == [0, 0, 3]
}

test "each gap is measured from the base, and its size doesn't affect a share" {
  stack = stack_of([
    [
      box_at("a", (0, 0, 400, 400)),
      box_with_height("b", (400, 0, 400, 400), 197),
      box_with_height("c", (800, 0, 400, 400), 194),
    ],
    [box_with_weights("top", (0, 0, 1200, 400), 12_000, 1_000_000)],
  ])

  strict = checked(stack, 3)
  expect faults(strict) == "top:support" and loads(strict) == [6_000, 6_000, 0, 0]
  expect strict[3].support_percent == 66 and strict[3].gap_mm == 3

  lax = checked(stack, 6)
  expect passes(lax) and loads(lax) == [4_000, 4_000, 4_000, 0] and lax[3].gap_mm == 6
}

fn padded(pad_length: Int) -> Stack {
  stack_of([
    [box_at("a", (0, 0, 800, 400))],
    [Carton { ..box_with_height("pad", (0, 0, pad_length, 400), 2), weight_g: 100 }],
    [box_with_weights("top", (0, 0, 800, 400), 8_000, 1_000_000)],
  ])
}

test "a pad hides what's under it, and passes its share on down" {
  part = checked(padded(200), 3)
  expect part[2].bottom_mm == 202 and part[2].support_percent == 100 and part[2].gap_mm == 2
  expect loads(part) == [8_100, 2_000, 0]

  whole = checked(padded(800), 3)
  expect loads(whole) == [8_100, 8_000, 0] and whole[2].gap_mm == 0
}

test "the deck doesn't hold up a later box, however near it is" {
  (pad, top) = (box_with_height("pad", (0, 0, 200, 400), 2), box_at("top", (0, 0, 800, 400)))
  findings = checked(stack_of([[pad], [top]]), 3)
  expect faults(findings) == "top:support" and loads(findings) == [10_000, 0]
  expect findings[1].support_percent == 25 and findings[1].gap_mm == 0
}

test "a box gets no support from one of its own layer, until it's listed in a later one" {
  base: List<Carton> = [
    box_at("a", (0, 0, 400, 400)),
    box_with_height("b", (400, 0, 400, 400), 100),
  ]
  (c, d) = (box_with_height("c", (400, 0, 400, 400), 97), box_at("d", (0, 0, 500, 400)))
  expect passes(checked(stack_of([base, [c, d]]), 2, support: 80))

  together = checked(stack_of([base, [c, d]]), 3, support: 80)
  expect faults(together) == "c:overlap d:overlap"
  expect together[3].support_percent == 80 and together[2].load_g == 0

  later = checked(stack_of([base, [c], [d]]), 3, support: 80)
  expect passes(later) and loads(later) == [8_000, 12_000, 2_000, 0]
  expect later[3].support_percent == 100 and later[3].gap_mm == 3
}

test "overlapping boxes that tie across a gap are all touched, and hide a lower one" {
  base: List<Carton> = [
    box_at("a", (0, 0, 100, 400)),
    box_with_height("b", (100, 0, 200, 400), 198),
    box_with_height("c", (200, 0, 100, 400), 198),
    box_with_height("d", (0, 0, 400, 400), 197),
  ]

  findings = checked(stack_of([base, [box_at("top", (0, 0, 500, 400))]]), 3)
  expect loads(findings) == [2_000, 4_000, 2_000, 2_000, 0] and findings[4].support_percent == 80
}

// Each layer covers the pallet and adds at most 2 mm to the unevenness, so five make gaps of 8 mm.
test "interlocked cartons of 199 to 201 mm carry what even ones would" (seed: u64) {
  var rng = random.new(seed)
  even = interlocked_stack(5, 10_000, 40_000)
  layers = even.layers.map(layer => {
    Layer { boxes: layer.boxes.map(box => Carton { ..box, height_mm: 199 + rng.below(3) }) }
  })

  findings = checked(Stack { ..even, layers }, 8)
  expect passes(findings) and loads(findings) == loads(checked(even, 0))
}
