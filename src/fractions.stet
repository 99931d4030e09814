// Exact arithmetic for formulas. A Fraction can be of any size, and is rounded only when it's
// turned back into an Amount.
import big { Integer }
import ./values { Amount }

// It's never reduced, which would cost more than it saves in a formula of ordinary length.
pub type Fraction { numerator: Integer, denominator: Integer }

// A fraction as claims see it.
pub spec data Ratio { top: Int, bottom: Int }

pub spec fn ratio_of(amount: Amount) -> Ratio { Ratio { top: amount.units, bottom: 10_000 } }

pub spec fn Fraction.ratio(self) -> Ratio {
  Ratio { top: @numerator.value(), bottom: @denominator.value() }
}

pub fn Fraction.of(amount: Amount) -> Fraction {
  claim result.ratio() == ratio_of(amount)

  Fraction { numerator: Integer.from_int(amount.units), denominator: Integer.from_int(10_000) }
}

pub fn Fraction.negated(self) -> Fraction {
  claim result.ratio() == Ratio { top: -@ratio().top, bottom: @ratio().bottom }

  Fraction { numerator: @numerator.neg(), denominator: @denominator }
}

pub table Operator | symbol: Str {
  add              | "+"
  subtract         | "-"
  multiply         | "*"
  divide           | "/"
}

pub spec fn Operator.exact(self, left: Ratio, right: Ratio) -> Ratio? {
  bottom = left.bottom * right.bottom
  match self {
    :add => Ratio { top: left.top * right.bottom + right.top * left.bottom, bottom }
    :subtract => Ratio { top: left.top * right.bottom - right.top * left.bottom, bottom }
    :multiply => Ratio { top: left.top * right.top, bottom }
    :divide if right.top == 0 => none
    :divide => Ratio { top: left.top * right.bottom, bottom: left.bottom * right.top }
  }
}

// Returns none for a division by zero.
pub fn Operator.apply(self, left: Fraction, right: Fraction) -> Fraction? {
  claim (result is none) == (@exact(left.ratio(), right.ratio()) is none)
  claim if result is some(value) { @exact(left.ratio(), right.ratio()) == some(value.ratio()) }

  if self is :divide and right.numerator.is_zero() { return none }

  numerator = match self {
    :add => left.numerator.mul(right.denominator).add(right.numerator.mul(left.denominator))
    :subtract => left.numerator.mul(right.denominator).sub(right.numerator.mul(left.denominator))
    :multiply => left.numerator.mul(right.numerator)
    :divide => left.numerator.mul(right.denominator)
  }

  denominator =
    left.denominator.mul(if self is :divide { right.numerator } else { right.denominator })
  Fraction { numerator, denominator }
}

pub type Places = Int where 0 <= it <= 4

// `nearest` takes a half away from zero, and `down` goes toward zero.
pub type Direction = nearest | down

pub data Rounding { places: Places = 4, direction: Direction = :nearest }

// The rounded value, in ten-thousandths. To be nearest, its size gains a half before it's cut.
pub spec fn Ratio.rounded_units(self, rounding: Rounding) -> Int {
  if @bottom == 0 { return 0 }
  top = max(@top, -@top) * Int(10).power(rounding.places)
  bottom = max(@bottom, -@bottom)
  size = if rounding.direction is :down { top / bottom } else { (2 * top + bottom) / (2 * bottom) }
  (if (@top < 0) == (@bottom < 0) { size } else { -size }) * Int(10).power(4 - rounding.places)
}

pub spec fn fits(units: Int) -> Bool { Int.min_value() <= units <= Int.max_value() }

// Returns none if the rounded value doesn't fit.
pub fn Fraction.rounded(self, rounding: Rounding) -> Amount? {
  claim (result is not none) == fits(@ratio().rounded_units(rounding))
  claim if result is some(amount) { amount.units == @ratio().rounded_units(rounding) }

  step = units_in_last_place(rounding.places)
  mode: Round = if rounding.direction is :nearest { :half_up } else { :down }
  steps = @numerator.mul_int(10_000 / step).div_rounded(@denominator, mode)
    else panic("a denominator isn't zero")
  proof rounds_as_big_does(@ratio(), rounding, steps.value())
  Amount.units(try steps.mul_int(step).to_int())
}

table units_in_last_place(places: Places) -> Int {
  0 => 10_000
  1 => 1_000
  2 => 100
  3 => 10
  4 => 1
}

// `big` describes a rounded quotient by how far it is from the exact one.
proof fn rounds_as_big_does(ratio: Ratio, rounding: Rounding, steps: Int) {
  require ratio.bottom != 0
  require big.is_rounded_quotient(
    steps,
    (if ratio.bottom < 0 { -ratio.top } else { ratio.top }) * Int(10).power(rounding.places),
    max(ratio.bottom, -ratio.bottom),
    if rounding.direction is :nearest { :half_up } else { :down },
  )
  claim ratio.rounded_units(rounding) == steps * Int(10).power(4 - rounding.places)
}
