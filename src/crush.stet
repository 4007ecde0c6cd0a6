// Passes weight down a stack. Exact fractions would grow with every box, so loads are counted in
// whole picograms, and dividing one loses nothing. That moves a load a little from its true value,
// which `loads_g` allows for.
part drift

import ./geometry { Area, Resting }
import ./stack { max_boxes }

const picograms_per_gram = 1_000_000_000_000

// No load is further than this from the true one, in picograms. Rounding moves less than one at
// each contact, and a box touches fewer than `max_boxes` others.
const max_drift = max_boxes * max_boxes

// The most that a box can weigh, in picograms.
const heaviest: i128 = 10_000_000 * picograms_per_gram

// Returns the load on each box, rounded up to a gram.
pub fn loads_g(boxes: [Resting]) -> List<Int> {
  require boxes.size <= max_boxes, rest_on_earlier(boxes)
  claim never panics
  claim result.size == boxes.size
  claim every at, grams in result { is_rounded_load(grams, boxes, at) }

  found = burdens(boxes)
  List.filled_by(boxes.size, at => {
    grams = whole_grams(found[at].load)
    proof rounds_right(grams, boxes, found, at)
    grams
  })
}

// The most that a load could have drifted is taken off first, so that drift never adds a gram.
fn whole_grams(load: i128) -> Int {
  Int((load - max_drift).div_round(picograms_per_gram, :ceiling) else never)
}

// `load` is the weight on a box. `shares` is what the box passes to each one before it in the list,
// out of that load and its own weight.
data Burden { load: i128, shares: List<i128> }

// Returns a burden for each box. It works from the top down, so that a box has all of its load
// before it passes any on.
fn burdens(boxes: [Resting]) -> List<Burden> {
  require boxes.size <= max_boxes, rest_on_earlier(boxes)
  claim never panics
  claim result.size == boxes.size
  claim every burden in result { 0 <= burden.load <= boxes.size * heaviest }

  // A box's load is just what the boxes above pass to it, and it passes on that and its own weight.
  claim every at in 0..boxes.size { result[at].load == passed_to(result[at + 1..], at) }
  claim every at in 0..boxes.size {
    is_divided(result[at].load + weight(boxes[at]), contacts(boxes, at), result[at].shares)
  }

  var found = List.filled(boxes.size, Burden { load: 0, shares: [] })
  for at in reverse 0..boxes.size {
    invariant every i in at..boxes.size { found[i].load == passed_to(found[i + 1..], i) }
    invariant every i in at..boxes.size {
      is_divided(found[i].load + weight(boxes[i]), contacts(boxes, i), found[i].shares)
    }

    invariant every i in at..boxes.size { found[i].shares.size == i }
    invariant every burden in found { 0 <= burden.load <= boxes.size * heaviest }
    invariant every burden in found {
      every share in burden.shares { share >= 0 }
    }

    // No more is on its way down than the boxes so far weigh.
    invariant passed_below(found[at..], at) <= (boxes.size - at) * heaviest

    proof one_more_below(found[at + 1..], at)
    prove passed_below(found[at + 1..], at) >= 0
    prove 0 <= passed_to(found[at + 1..], at) <= (boxes.size - at - 1) * heaviest
    load = found[at + 1..].sum(upper => upper.shares[at])
    total = load + i128(boxes[at].weight_g) * picograms_per_gram
    found[at] = Burden { load, shares: divide(total, boxes[at].contacts) }
  }

  found
}

// Divides `total` in proportion to the areas. It rounds the running total and not each share, so
// what one share loses the next one gains. With no area at all, every share is 0.
fn divide(total: i128, areas: [Area]) -> List<i128> {
  require total >= 0, areas.size <= max_boxes
  claim never panics
  claim is_divided(total, areas, result)

  proof sum_bounds(areas, area => area, 0, 100_000_000)
  whole = areas.sum()
  var shares = List<i128>(), covered = 0, given: i128 = 0
  for at, area in areas {
    invariant shares.size == at and covered == areas[..at].sum() and given == shares.sum()
    invariant if whole == 0 {
      given == 0
    } else {
      given * whole <= total * covered < (given + 1) * whole
    }

    invariant every i in 0..at { is_fair_share(shares[i], total, areas[i], whole) }

    if area == 0 {
      shares.push(0)
      continue
    }

    covered += area
    due = total.mul_div(covered, whole, :floor) else panic("a share is more than the total")
    prove is_fair_share(due - given, total, area, whole)
    shares.push(due - given)
    given = due
  }

  shares
}

// Each box has an area, which may be 0, for every box before it.
fn rest_on_earlier(boxes: [Resting]) -> Bool {
  every at, box in boxes { box.contacts.size == at }
}

spec fn contacts(boxes: [Resting], at: Int) -> [Int] {
  claim every area in result { area >= 0 }

  box = boxes.get(at) else return []
  box.contacts
}

// A box's true load is what dividing by contact area gives with no rounding. It's `true_load`
// grams over `true_load_parts`.
pub spec fn true_load(boxes: [Resting], at: Int) -> Int { exactly_passed(boxes, at + 1, at) }

pub spec fn true_load_parts(boxes: [Resting], at: Int) -> Int { parts(boxes, at + 1) }

// What the boxes from `first` onward pass to the box at `at`, in `parts(boxes, first)` to the gram.
// The box at `first` passes `total * area / whole`, so the parts get `whole` times finer.
spec fn exactly_passed(boxes: [Resting], first: Int, at: Int) -> Int {
  decreases boxes.size - first

  upper = boxes.get(first) else return 0
  total = exactly_passed(boxes, first + 1, first) + upper.weight_g * parts(boxes, first + 1)
  area = contacts(boxes, first).get(at) else 0
  total * area + exactly_passed(boxes, first + 1, at) * whole_area(boxes, first)
}

// A common denominator for all that the boxes from `first` onward pass down.
spec fn parts(boxes: [Resting], first: Int) -> Int {
  decreases boxes.size - first
  claim result >= 1

  if 0 <= first < boxes.size { parts(boxes, first + 1) * whole_area(boxes, first) } else { 1 }
}

// A box that rests on no other has nothing to divide by, so it counts as 1.
spec fn whole_area(boxes: [Resting], at: Int) -> Int { max(contacts(boxes, at).sum(), 1) }

// `grams` is the true load rounded up, except that less than a milligram may be left off.
pub spec fn is_rounded_load(grams: Int, boxes: [Resting], at: Int) -> Bool {
  (load, per_gram) = (true_load(boxes, at), true_load_parts(boxes, at))
  (grams - 1) * per_gram < load and 1000 * load < (1000 * grams + 1) * per_gram
}

spec fn weight(box: Resting) -> Int { box.weight_g * 1_000_000_000_000 }

spec fn passed_to(uppers: [Burden], at: Int) -> Int {
  uppers.sum(upper => upper.shares.get(at) else 0)
}

// The share is less than a picogram from `total * area / whole`, and no area means no share.
spec fn is_fair_share(share: Int, total: Int, area: Int, whole: Int) -> Bool {
  if area == 0 {
    share == 0
  } else {
    share >= 0 and (share - 1) * whole < total * area < (share + 1) * whole
  }
}

// Each area has its fair share, and if there's any area, the shares add up to the total exactly.
spec fn is_divided(total: Int, areas: [Int], shares: [Int]) -> Bool {
  shares.size == areas.size
    and shares.sum() == (if areas.sum() > 0 { total } else { 0 })
    and every i in 0..areas.size { is_fair_share(shares[i], total, areas[i], areas.sum()) }
}

// No weight is lost or counted twice: all that reaches the boxes that rest on no other box, with
// their own weight, is what the whole stack weighs.
pub proof fn all_weight_reaches_the_bottom(boxes: [Resting]) {
  require boxes.size <= max_boxes, rest_on_earlier(boxes)
  claim weight_at_bottom(boxes, burdens(boxes), 0) == boxes.sum(box => weight(box))

  found = burdens(boxes)
  weight_is_kept_from(boxes, found, 0)
}

// Adds up the weight of, and on, each box from `first` onward that rests on no other.
spec fn weight_at_bottom(boxes: [Resting], found: [Burden], first: Int) -> Int {
  decreases boxes.size - first

  box = boxes.get(first) else return 0
  burden = found.get(first) else return 0
  own = if contacts(boxes, first).sum() > 0 { 0 } else { burden.load + weight(box) }
  own + weight_at_bottom(boxes, found, first + 1)
}

spec fn passed_below(uppers: [Burden], first: Int) -> Int {
  uppers.sum(upper => upper.shares.first_items(max(first, 0)).sum())
}

// The weight of the boxes from `first` onward has reached the bottom, or is on earlier boxes.
proof fn weight_is_kept_from(boxes: [Resting], found: [Burden], first: Int) {
  require found.size == boxes.size, 0 <= first <= boxes.size
  require every at in 0..boxes.size {
    found[at].shares.size == at
      and found[at].load == passed_to(found[at + 1..], at)
      and found[at].shares.sum()
        == if contacts(boxes, at).sum() > 0 { found[at].load + weight(boxes[at]) } else { 0 }
  }

  decreases boxes.size - first
  claim weight_at_bottom(boxes, found, first) + passed_below(found[first..], first)
    == boxes[first..].sum(box => weight(box))

  if first < boxes.size {
    weight_is_kept_from(boxes, found, first + 1)
    one_more_below(found[first + 1..], first)
  }
}

proof fn one_more_below(uppers: [Burden], at: Int) {
  require at >= 0
  claim passed_below(uppers, at + 1) == passed_below(uppers, at) + passed_to(uppers, at)

  if uppers.size > 0 { one_more_below(uppers[1..], at) }
}
