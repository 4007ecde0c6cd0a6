// The limits that supervisors set for the whole warehouse.
import json { Json }

// Zero isn't allowed, since that would pass a box that rests on nothing.
pub type Percent = Int where 1 <= it <= 100
pub type Overhang = Int where 0 <= it <= 10_000

// The widest gap across which a box still rests on another.
pub type Tolerance = Int where 0 <= it <= 50

pub data Limits is Json {
  min_support_percent: Percent,
  max_overhang_mm: Overhang,
  height_tolerance_mm: Tolerance = 0,  // Limits that were saved without one are read with this.
}

// These are in force until a supervisor sets others.
pub const strictest = Limits { min_support_percent: 100, max_overhang_mm: 0 }
