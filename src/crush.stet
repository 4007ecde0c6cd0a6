// Passes weight down a stack. Loads are counted in whole micrograms, so that dividing one loses
// nothing, and rounding moves far less weight than a scale could show.
import ./geometry { Area, Placed }

pub const micrograms_per_gram = 1_000_000

// `load` is the weight on a box. `shares` is what the box passes to each one before it in the list,
// out of that load and its own weight.
pub data Burden { load: Int, shares: List<Int> }

// Returns a burden for each box. It works from the top down, so that a box has all of its load
// before it passes any on.
pub fn burdens(boxes: [Placed]) -> List<Burden> {
  var found = List.filled(boxes.size, Burden { load: 0, shares: [] })
  for at in reverse 0..boxes.size {
    load = found[at + 1..].sum(upper => upper.shares[at])
    total = load + boxes[at].box.weight_g * micrograms_per_gram
    found[at] = Burden { load, shares: divide(total, geometry.contact_areas(boxes, at)) }
  }

  found
}

// Divides `total` in proportion to the areas. It rounds the running total and not each share, so
// what one share loses the next one gains. With no area at all, every share is 0.
fn divide(total: Int, areas: [Area]) -> List<Int> {
  whole = areas.sum()
  var shares = List<Int>(), covered = 0, given = 0
  for area in areas {
    if area == 0 {
      shares.push(0)
      continue
    }

    covered += area
    due = total.mul_div(covered, whole, :floor) else panic("a share is more than the total")
    shares.push(due - given)
    given = due
  }

  shares
}
