import ./samples { box_at, box_in_row, box_with_weights, sound_stack, stack_of, stack_on }
import ./stack { Capacity, Carton, Length }

const usual = Limits { min_support_percent: 70, max_overhang_mm: 20 }

// Describes the faults, as in "a:support b:overhang".
pub fn faults(findings: [Finding]) -> Text {
  at_fault(findings).flat_map(it => it.faults.map(fault => "{it.id}:{fault.name}")).join(" ")
}

fn faults_in(layers: [List<Carton>], tolerance: Tolerance = 0) -> Text {
  faults(inspect(stack_of(layers), Limits { ..usual, height_tolerance_mm: tolerance }))
}

test "a sound stack passes the strictest limits" {
  expect passes(inspect(sound_stack(), Limits { min_support_percent: 100, max_overhang_mm: 0 }))
}

test "support at the limit passes, and a hair less doesn't" {
  expect faults_in([[box_in_row("a", 0, 700)], [box_in_row("b", 0, 1000)]]) == ""
  expect faults_in([[box_in_row("a", 0, 699)], [box_in_row("b", 0, 1000)]]) == "b:support"
}

test "support from several boxes adds up" {
  expect faults_in([
    [box_in_row("a", 0, 350), box_in_row("b", 650, 350)],
    [box_in_row("c", 0, 1000)],
  ]) == ""
}

test "overhang at the limit passes, and a millimetre more doesn't" {
  expect faults_in([[box_in_row("a", -20, 400), box_in_row("b", 821, 400)]]) == "b:overhang"
}

test "overhang is measured from the pallet, so layers can't creep outward" {
  expect faults_in([[box_in_row("a", -15, 400)], [box_in_row("b", -30, 400)]]) == "b:overhang"
}

test "boxes that overlap are both named, so they can't pass for twice the support" {
  layers: List<List<Carton>> = [
    [box_in_row("a", 0, 400), box_in_row("b", 0, 400)],
    [box_in_row("c", 0, 800)],
  ]
  expect faults_in(layers) == "a:overlap b:overlap c:support"
  expect inspect(stack_of(layers), usual).map(finding => finding.overlaps else "") == ["b", "a", ""]
}

test "a patch that three boxes share counts once for support, and for each of them for load" {
  base: List<Carton> = [
    box_at("a", (0, 0, 400, 400)),
    box_at("b", (200, 0, 400, 400)),
    box_at("c", (100, 200, 400, 400)),
  ]
  top = box_with_weights("top", (0, 0, 600, 600), 12_000, 1_000_000)
  findings =
    inspect(stack_of([base, [top]]), Limits { min_support_percent: 89, max_overhang_mm: 0 })
  expect findings[3].support_percent == 88 and findings[3].faults == [:support]
  expect findings.map(it => it.load_g) == [4_000, 4_000, 4_000, 0]
}

test "each of 500 boxes on 500 that overlap has its true support" {
  base = List.filled_by(500, i => box_at("low {i}", (10 * i, 10 * i, 2_000, 2_000)))
  tops = List.filled_by(500, i => box_at("top {i}", (0, 0, 7_000, 7_000)))
  findings = inspect(stack_on(10_000, 10_000, [base, tops]), usual)
  for low in findings[..500] { expect low.load_g == 10_000 }
  for top in findings[500..] {
    expect top.support_percent == 48 and top.faults == [:overlap, :support]
  }
}

test "a box is named for each of its faults" {
  expect faults_in([[box_in_row("a", -300, 400)], [box_in_row("b", 500, 100)]])
    == "a:support a:overhang b:support"
}

fn bearing(max_load_g: Capacity, carton: Carton) -> Carton { Carton { ..carton, max_load_g } }

test "a load at a box's limit passes, and a gram more doesn't" {
  (b, c) = (box_in_row("b", 0, 100), bearing(0, box_in_row("c", 0, 100)))
  expect faults_in([[bearing(20_000, box_in_row("a", 0, 100))], [b], [c]]) == ""
  expect faults_in([[bearing(19_999, box_in_row("a", 0, 100))], [b], [c]]) == "a:crush"
}

test "a third of a gram too much is still too much" {
  base: List<Carton> = [
    bearing(3_333, box_in_row("a", 0, 100)),
    bearing(6_667, box_in_row("b", 100, 200)),
  ]
  expect faults_in([base, [box_in_row("c", 0, 300)]]) == "a:crush"
}

test "in a brick pattern, a third and two thirds make exactly one box's weight" {
  base = List.filled_by(3, i => bearing(10_000, box_in_row("low {i}", i * 300, 300)))
  expect faults_in([base, [box_in_row("a", 100, 300), box_in_row("b", 400, 300)]]) == ""
}

// The lid is 500 mm up, on the tall box, and reaches 100 mm out over the low one.
fn lid_over_low_box(low_height: Length) -> List<List<Carton>> {
  [
    [Carton { ..box_in_row("tall", 0, 400), height_mm: 500 }, box_in_row("short", 400, 400)],
    [box_in_row("lid", 0, 500), Carton { ..box_in_row("low", 400, 400), height_mm: low_height }],
  ]
}

test "a box may reach out over a lower one of its own layer" {
  expect faults_in(lid_over_low_box(each(100, 399))) == ""
}

test "but it can't lie on that box, which wouldn't get its weight, or sink into it" {
  expect faults_in(lid_over_low_box(each(400, 401))) == "lid:overlap low:overlap"
}

test "a box that's within the tolerance of one of its own layer lies on it" {
  tolerance = each(1, 3, 50)
  expect faults_in(lid_over_low_box(400 - tolerance), tolerance) == "lid:overlap low:overlap"
  expect faults_in(lid_over_low_box(399 - tolerance), tolerance) == ""
}
