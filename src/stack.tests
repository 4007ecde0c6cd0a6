import ./samples { box_in_row }

// A finding names its box, and the box that it overlaps, by id alone.
test "a stack is refused just when two boxes share an id, wherever they are" {
  (a, b, c, d) = (each(0..4), each(0..4), each(0..4), each(0..4))
  boxes = [a, b, c, d].map(id => box_in_row("{id}", 0, 100))
  layers = boxes.chunks(each(1..=4)).map(some_boxes => Layer { boxes: some_boxes })
  expect (Layers.of(layers) is not none) == ([a, b, c, d].sorted() == [0, 1, 2, 3])
}

test "a stack has 1 to 1,000 boxes, however they're layered" {
  (count, is_allowed) = each((0, false), (1, true), (1_000, true), (1_001, false))
  boxes = List.filled_by(count, id => box_in_row("{id}", 0, 100))
  layers = boxes.chunks(each(1, 7, 1_001)).map(some_boxes => Layer { boxes: some_boxes })
  expect (Layers.of(layers) is not none) == is_allowed
}
