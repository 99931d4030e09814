fn worked(left: Amount, operator: Operator, right: Amount) -> Fraction {
  operator.apply(Fraction.of(left), Fraction.of(right)) else panic("it divides by zero")
}

test "each operator is exact" {
  expect worked(0.1, :add, 0.2).rounded(Rounding {}) == 0.3
  expect worked(0.1, :subtract, 0.3).rounded(Rounding {}) == -0.2
  expect worked(-1.5, :multiply, 0.02).negated().rounded(Rounding {}) == 0.03
  expect Operator.multiply.apply(worked(1, :divide, -3), Fraction.of(3))?.rounded(Rounding {}) == -1
}

test "nothing can be divided by zero" {
  expect Operator.divide.apply(Fraction.of(each(0, 5)), worked(2, :subtract, 2)) is none
}

test "a half goes away from zero, and down is toward zero" {
  nearest = Rounding { places: 0 }
  down = Rounding { places: 0, direction: :down }
  expect worked(5, :divide, 2).rounded(nearest) == 3 and worked(5, :divide, 2).rounded(down) == 2
  expect worked(-5, :divide, 2).rounded(nearest) == -3
    and worked(5, :divide, -2).rounded(down) == -2
}

test "a value is rounded once, to its own places" {
  just_under_half = worked(49.9999, :divide, 100)
  expect just_under_half.rounded(Rounding {}) == 0.5
  expect just_under_half.rounded(Rounding { places: 0 }) == 0

  rounded = List.filled_by(5, places => worked(2, :divide, 3).rounded(Rounding { places }))
  expect rounded == [1, 0.7, 0.67, 0.667, 0.6667]
}

test "only the rounded value has to fit" {
  largest = Amount.units(Int.max_value())
  expect Fraction.of(largest).rounded(Rounding {}) == largest
  expect Fraction.of(largest).rounded(Rounding { places: 0 }) is none
  expect worked(largest, :add, 0.0001).rounded(Rounding {}) is none
  expect worked(largest, :add, 0.0001).rounded(Rounding { places: 0, direction: :down })
    == 922_337_203_685_477
  expect worked(-largest, :subtract, 0.0001).rounded(Rounding {}) == Amount.units(Int.min_value())
}
