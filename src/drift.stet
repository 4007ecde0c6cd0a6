// Proves that rounding the shares leaves each load within `max_drift` of the true one.
//
// A box passes its own drift on in proportion, so that doesn't grow on the way down. Rounding adds
// under a picogram for each share. So the drift of all the boxes together, whatever its sign, grows
// by less than `max_boxes` picograms as each box passes its weight on.
part of crush

// This is what `burdens` claims of its result.
spec fn are_burdens(boxes: [Resting], found: [Burden]) -> Bool {
  found.size == boxes.size and every at in 0..boxes.size {
    boxes[at].contacts.size == at
      and found[at].load == passed_to(found[at + 1..], at)
      and is_divided(found[at].load + weight(boxes[at]), contacts(boxes, at), found[at].shares)
  }
}

// How much more than the true amount the boxes from `first` onward pass to the box at `at`, in
// `parts(boxes, first)` to the picogram.
spec fn drift(boxes: [Resting], found: [Burden], first: Int, at: Int) -> Int {
  opaque

  require 0 <= first <= found.size

  passed_to(found[first..], at) * parts(boxes, first)
    - picograms_per_gram * exactly_passed(boxes, first, at)
}

// Adds up that drift, without its sign, for the lowest `count` boxes.
spec fn total_drift(boxes: [Resting], found: [Burden], first: Int, count: Int) -> Int {
  require 0 <= first <= found.size
  decreases count
  claim result >= 0

  if count <= 0 { return 0 }
  total_drift(boxes, found, first, count - 1) + magnitude(drift(boxes, found, first, count - 1))
}

spec fn magnitude(n: Int) -> Int { max(n, -n) }

// Taking `max_drift` off a load leaves no more than the true one, and far less than a milligram
// under.
proof fn rounds_right(grams: Int, boxes: [Resting], found: [Burden], at: Int) {
  require are_burdens(boxes, found), 0 <= at < boxes.size <= max_boxes
  require (grams - 1) * picograms_per_gram
    < found[at].load - max_drift
    <= grams * picograms_per_gram
  claim is_rounded_load(grams, boxes, at)

  load_is_near_true(boxes, found, at)
  (least, per_gram) = (found[at].load - max_drift, true_load_parts(boxes, at))
  scaled_le(per_gram, (grams - 1) * picograms_per_gram + 1, least)
}

proof fn load_is_near_true(boxes: [Resting], found: [Burden], at: Int) {
  require are_burdens(boxes, found), 0 <= at < boxes.size <= max_boxes
  claim (found[at].load - max_drift) * true_load_parts(boxes, at)
    <= picograms_per_gram * true_load(boxes, at)
    <= (found[at].load + max_drift) * true_load_parts(boxes, at)

  total_drift_is_small(boxes, found, at + 1)
  prove magnitude(drift(boxes, found, at + 1, at)) <= total_drift(boxes, found, at + 1, at + 1)
}

proof fn total_drift_is_small(boxes: [Resting], found: [Burden], first: Int) {
  require are_burdens(boxes, found), 0 <= first <= boxes.size <= max_boxes
  decreases boxes.size - first
  claim total_drift(boxes, found, first, first)
    <= (boxes.size - first) * max_boxes * parts(boxes, first)

  if first == boxes.size {
    // Nothing has been passed down yet.
    no_drift_at_the_top(boxes, found, first)
  } else {
    total_drift_is_small(boxes, found, first + 1)
    total_drift_grows(boxes, found, first, first)
    own = magnitude(drift(boxes, found, first + 1, first))
    rest = total_drift(boxes, found, first + 1, first)
    (whole, per) = (whole_area(boxes, first), parts(boxes, first + 1))

    // This is the claim for the boxes above.
    prove rest + own <= (boxes.size - first - 1) * max_boxes * per

    // The box's own drift has only moved down, and each of its `first` shares adds a picogram at
    // most.
    prove total_drift(boxes, found, first, first) <= whole * (rest + own + first * per)
  }
}

proof fn scaled_le(factor: Int, a: Int, b: Int) {
  require factor >= 0, a <= b
  claim factor * a <= factor * b
}

proof fn no_drift_at_the_top(boxes: [Resting], found: [Burden], count: Int) {
  require found.size == boxes.size
  decreases count
  claim total_drift(boxes, found, boxes.size, count) == 0

  if count > 0 { no_drift_at_the_top(boxes, found, count - 1) }
}

proof fn total_drift_grows(boxes: [Resting], found: [Burden], first: Int, count: Int) {
  require are_burdens(boxes, found), 0 <= count <= first < boxes.size
  decreases count
  claim total_drift(boxes, found, first, count)
    <= whole_area(boxes, first) * total_drift(boxes, found, first + 1, count)
      + count * parts(boxes, first)
      + magnitude(drift(boxes, found, first + 1, first)) * contacts(boxes, first)[..count].sum()

  if count > 0 {
    total_drift_grows(boxes, found, first, count - 1)
    drift_grows(boxes, found, first, count - 1)
  }
}

// When the box at `first` passes its weight on, a lower one keeps the drift that it had, and gains
// up to a picogram and its share of that box's drift.
proof fn drift_grows(boxes: [Resting], found: [Burden], first: Int, at: Int) {
  require are_burdens(boxes, found), 0 <= at < first < boxes.size
  claim magnitude(drift(boxes, found, first, at))
    <= whole_area(boxes, first) * magnitude(drift(boxes, found, first + 1, at))
      + parts(boxes, first)
      + magnitude(drift(boxes, found, first + 1, first)) * contacts(boxes, first)[at]

  (whole, per) = (whole_area(boxes, first), parts(boxes, first + 1))
  (area, share) = (contacts(boxes, first)[at], found[first].shares[at])
  total = found[first].load + weight(boxes[first])
  rounding = share * whole - total * area
  prove drift(boxes, found, first, at)
    == whole * drift(boxes, found, first + 1, at)
      + per * rounding
      + drift(boxes, found, first + 1, first) * area

  magnitudes_add(
    whole,
    per,
    area,
    rounding,
    drift(boxes, found, first + 1, at),
    drift(boxes, found, first + 1, first),
  )
}

proof fn magnitudes_add(whole: Int, per: Int, area: Int, rounding: Int, kept: Int, passed: Int) {
  require per >= 0, area >= 0, -whole <= rounding <= whole
  claim magnitude(whole * kept + per * rounding + passed * area)
    <= whole * magnitude(kept) + per * whole + magnitude(passed) * area
}
