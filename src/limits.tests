const warehouse = Limits { min_support_percent: 70, max_overhang_mm: 20, height_tolerance_mm: 3 }

test "each of a customer's limits applies just where it's stricter than the warehouse's" {
  supports: List<(Percent?, Percent)> = [
    (none, 70),
    (1, 70),
    (69, 70),
    (70, 70),
    (71, 71),
    (100, 100),
  ]
  overhangs: List<(Overhang?, Overhang)> = [
    (none, 20),
    (10_000, 20),
    (21, 20),
    (20, 20),
    (19, 19),
    (0, 0),
  ]
  for (min_support_percent, support) in supports {
    for (max_overhang_mm, overhang) in overhangs {
      expect warehouse.tightened_by(CustomerLimits { min_support_percent, max_overhang_mm })
        == Limits {
          min_support_percent: support,
          max_overhang_mm: overhang,
          height_tolerance_mm: 3,
        }
    }
  }
}

expect warehouse.tightened_by(none) == warehouse
