import ./samples { box_in_row, stack_of }
import ./stack { Carton }

const kg: i128 = 1_000_000_000_000_000

fn loads(layers: [List<Carton>]) -> List<i128> {
  burdens(geometry.rest(geometry.place(stack_of(layers)), 0)).map(burden => burden.load)
}

test divide {
  100, [1, 3]       => [25, 75]
  100, [1, 0, 1, 1] => [33, 0, 33, 34]
  1, [5, 5, 5]      => [0, 0, 1]
  100, [0, 0]       => [0, 0]
}

test "a box bears all the boxes above it, but not itself" {
  expect loads([[box_in_row("a", 0, 100)], [box_in_row("b", 0, 100)], [box_in_row("c", 0, 100)]])
    == [20 * kg, 10 * kg, 0]
}

test "a box divides its weight and its burden by contact area" {
  base: List<Carton> = [box_in_row("a", 0, 100), box_in_row("b", 100, 300)]
  expect loads([base, [box_in_row("c", 0, 400)], [box_in_row("d", 0, 50)]])
    == [5 * kg, 15 * kg, 10 * kg, 0]
}

test "the part of a box that rests on nothing still weighs on what holds it up" {
  expect loads([[box_in_row("a", 0, 100)], [box_in_row("b", 0, 400)]]) == [10 * kg, 0]
}

test "weight that takes three ways down is counted once where they meet" {
  middle: List<Carton> = [
    box_in_row("b", 0, 100),
    box_in_row("c", 100, 100),
    box_in_row("d", 200, 100),
  ]
  expect loads([[box_in_row("a", 0, 300)], middle, [box_in_row("e", 0, 300)]])[0] == 40 * kg
}

test "a box that's too short to be touched bears nothing" {
  short = Carton { ..box_in_row("short", 100, 100), height_mm: 99 }
  expect loads([[box_in_row("tall", 0, 100), short], [box_in_row("top", 0, 200)]])
    == [10 * kg, 0, 0]
}
