// Boxes and stacks for the other tests to start from.
import ./stack { Capacity, Carton, Label, Layer, Length, Pallet, Position, Stack, Weight }

// A strong box of 10 kg, which is 100 mm wide and high, in a row along the pallet's near edge.
pub fn box_in_row(id: Label, x: Position, length: Length) -> Carton {
  Carton {
    id,
    x_mm: x,
    y_mm: 0,
    length_mm: length,
    width_mm: 100,
    height_mm: 100,
    weight_g: 10_000,
    max_load_g: 1_000_000,
  }
}

// A strong box of 10 kg, which is 200 mm high. Its base is (x, y, length, width).
pub fn box_at(id: Label, base: (Int, Int, Int, Int)) -> Carton {
  box_with_weights(id, base, 10_000, 1_000_000)
}

// As `box_at`, but with its own height.
pub fn box_with_height(id: Label, base: (Int, Int, Int, Int), height_mm: Length) -> Carton {
  Carton { ..box_at(id, base), height_mm }
}

// As `box_at`, but with its own weight and the load that it can bear.
pub fn box_with_weights(
  id: Label,
  base: (Int, Int, Int, Int),
  weight_g: Weight,
  max_load_g: Capacity,
) -> Carton {
  (x_mm, y_mm, length_mm, width_mm) = base
  Carton { id, x_mm, y_mm, length_mm, width_mm, height_mm: 200, weight_g, max_load_g }
}

pub fn stack_on(length_mm: Length, width_mm: Length, layers: [List<Carton>]) -> Stack {
  Stack {
    reference: "order 17",
    pallet: Pallet { length_mm, width_mm },
    layers: layers.map(boxes => Layer { boxes }),
  }
}

pub fn stack_of(layers: [List<Carton>]) -> Stack { stack_on(1200, 800, layers) }

// Box a is 400 mm square, and starts at `x`.
pub fn one_box_at(x: Int) -> Stack { stack_of([[box_at("a", (x, 0, 400, 400))]]) }

// This passes under any limits.
pub fn sound_stack() -> Stack {
  stack_of([[box_in_row("a", 0, 400)], [box_in_row("b", 0, 400)]])
}

// Box b has 75% of its base on box a.
pub fn staggered_stack() -> Stack {
  stack_of([[box_in_row("a", 0, 400)], [box_in_row("b", 100, 400)]])
}

// The top box has 60% of its base on a, and the rest 3 mm above b.
pub fn uneven_stack(b_max_load_g: Capacity = 1_000_000) -> Stack {
  b = Carton { ..box_with_height("b", (400, 0, 400, 400), 197), max_load_g: b_max_load_g }
  stack_of([[box_at("a", (0, 0, 400, 400)), b], [box_at("top", (100, 0, 500, 400))]])
}

// Layers of five like cartons, "1a" to "1e" and so on, each turned about from the layer below.
pub fn interlocked_stack(height: Int, weight_g: Weight, max_load_g: Capacity) -> Stack {
  odd = [
    (0, 0, 600, 400),
    (600, 0, 600, 400),
    (0, 400, 400, 600),
    (400, 400, 400, 600),
    (800, 400, 400, 600),
  ]
  even = [
    (0, 0, 400, 600),
    (400, 0, 400, 600),
    (800, 0, 400, 600),
    (0, 600, 600, 400),
    (600, 600, 600, 400),
  ]
  letters = ["a", "b", "c", "d", "e"]
  layers = List.filled_by(height, below => {
    bases = if below % 2 == 0 { odd } else { even }
    List.filled_by(
      5,
      i => box_with_weights("{below + 1}{letters[i]}", bases[i], weight_g, max_load_g),
    )
  })

  stack_on(1200, 1000, layers)
}
