// The limits that supervisors set for the whole warehouse, and a customer's own for one plan.
import json { Json }

// Zero isn't allowed, since that would pass a box that rests on nothing.
pub type Percent = Int where 1 <= it <= 100
pub type Overhang = Int where 0 <= it <= 10_000

// The widest gap across which a box still rests on another.
pub type Tolerance = Int where 0 <= it <= 50

pub data Limits is Json {
  min_support_percent: Percent,
  max_overhang_mm: Overhang,
  height_tolerance_mm: Tolerance = 0,  // Limits that were saved without one are read with this.
}

// These are in force until a supervisor sets others.
pub const strictest = Limits { min_support_percent: 100, max_overhang_mm: 0 }

// A customer's own terms. Either may be left out, but neither can be null.
pub data CustomerLimits { min_support_percent: Percent? = none, max_overhang_mm: Overhang? = none }
pub CustomerLimits is Json { null_is_none = false }

// The limits that a plan is judged by. A loader enters the customer's, so one that's laxer than the
// warehouse's has no effect. Otherwise a loader could overrule the supervisors.
pub fn Limits.tightened_by(self, customer: CustomerLimits?) -> Limits {
  claim is_stricter_of(result, self, customer)
  claim if customer is none { result == self }

  terms = customer else return self
  var judged = self
  if terms.min_support_percent is some(percent) {
    judged.min_support_percent = max(percent, @min_support_percent)
  }

  if terms.max_overhang_mm is some(mm) { judged.max_overhang_mm = min(mm, @max_overhang_mm) }
  judged
}

// Each figure is the customer's if they give a stricter one, and otherwise the warehouse's.
spec fn is_stricter_of(judged: Limits, warehouse: Limits, customer: CustomerLimits?) -> Bool {
  support = match customer?.min_support_percent {
    some(percent) if percent > warehouse.min_support_percent => percent
    else => warehouse.min_support_percent
  }

  overhang = match customer?.max_overhang_mm {
    some(mm) if mm < warehouse.max_overhang_mm => mm
    else => warehouse.max_overhang_mm
  }

  judged.min_support_percent == support
    and judged.max_overhang_mm == overhang
    and judged.height_tolerance_mm == warehouse.height_tolerance_mm
}
