import ./samples { box, sound_stack, stack_of }
import ./stack { Carton }

const usual = Limits { min_support_percent: 70, max_overhang_mm: 20 }

// Describes the faults in these layers, as in "a:support b:overhang".
fn faults_in(layers: [List<Carton>]) -> Text {
  at_fault(inspect(stack_of(layers), usual))
    .flat_map(finding => finding.faults.map(fault => "{finding.id}:{fault.name}"))
    .join(" ")
}

test "a sound stack passes the strictest limits" {
  expect passes(inspect(sound_stack(), Limits { min_support_percent: 100, max_overhang_mm: 0 }))
}

test "support at the limit passes, and a hair less doesn't" {
  expect faults_in([[box("a", 0, 700)], [box("b", 0, 1000)]]) == ""
  expect faults_in([[box("a", 0, 699)], [box("b", 0, 1000)]]) == "b:support"
}

test "support from several boxes adds up" {
  expect faults_in([[box("a", 0, 350), box("b", 650, 350)], [box("c", 0, 1000)]]) == ""
}

test "overhang at the limit passes, and a millimetre more doesn't" {
  expect faults_in([[box("a", -20, 400), box("b", 821, 400)]]) == "b:overhang"
}

test "overhang is measured from the pallet, so layers can't creep outward" {
  expect faults_in([[box("a", -15, 400)], [box("b", -30, 400)]]) == "b:overhang"
}

test "boxes that overlap are both named, so they can't pass for twice the support" {
  layers: List<List<Carton>> = [[box("a", 0, 400), box("b", 0, 400)], [box("c", 0, 800)]]
  expect faults_in(layers) == "a:overlap b:overlap"
  expect inspect(stack_of(layers), usual).map(finding => finding.overlaps else "") == ["b", "a", ""]
}

test "a box is named for each of its faults" {
  expect faults_in([[box("a", -300, 400)], [box("b", 500, 100)]])
    == "a:support a:overhang b:support"
}
