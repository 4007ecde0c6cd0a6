// Boxes and stacks for the other tests to start from.
import ./stack { Carton, Label, Layer, Length, Pallet, Position, Stack }

// A strong box of 10 kg, which is 100 mm wide and high, on the pallet's near edge.
pub fn box(id: Label, x: Position, length: Length) -> Carton {
  Carton {
    id,
    x_mm: x,
    y_mm: 0,
    length_mm: length,
    width_mm: 100,
    height_mm: 100,
    weight_g: 10_000,
    max_load_g: 1_000_000,
  }
}

// These layers, on a pallet of 1200 by 800 mm.
pub fn stack_of(layers: [List<Carton>]) -> Stack {
  Stack {
    reference: "order 17",
    pallet: Pallet { length_mm: 1200, width_mm: 800 },
    layers: layers.map(boxes => Layer { boxes }),
  }
}

// This passes under any limits.
pub fn sound_stack() -> Stack { stack_of([[box("a", 0, 400)], [box("b", 0, 400)]]) }

// Box b has 75% of its base on box a.
pub fn staggered_stack() -> Stack { stack_of([[box("a", 0, 400)], [box("b", 100, 400)]]) }
