// Exact arithmetic for formulas. A Fraction can be of any size, and is rounded only when it's
// turned back into an Amount.
import big { Integer }
import ./values { Amount }

// It's never reduced, which would cost more than it saves in a formula of ordinary length.
pub type Fraction { numerator: Integer, denominator: Integer }

pub fn Fraction.of(amount: Amount) -> Fraction {
  Fraction { numerator: Integer.from_int(amount.units), denominator: Integer.from_int(10_000) }
}

pub fn Fraction.negated(self) -> Fraction {
  Fraction { numerator: @numerator.neg(), denominator: @denominator }
}

pub table Operator | symbol: Str {
  add              | "+"
  subtract         | "-"
  multiply         | "*"
  divide           | "/"
}

// Returns none for a division by zero.
pub fn Operator.apply(self, left: Fraction, right: Fraction) -> Fraction? {
  if self is :divide and right.numerator.is_zero() { return none }

  numerator = match self {
    :add => left.numerator.mul(right.denominator).add(right.numerator.mul(left.denominator))
    :subtract => left.numerator.mul(right.denominator).sub(right.numerator.mul(left.denominator))
    :multiply => left.numerator.mul(right.numerator)
    :divide => left.numerator.mul(right.denominator)
  }

  denominator =
    left.denominator.mul(if self is :divide { right.numerator } else { right.denominator })
  Fraction { numerator, denominator }
}

pub type Places = Int where 0 <= it <= 4

// `nearest` takes a half away from zero, and `down` goes toward zero.
pub type Direction = nearest | down

pub data Rounding { places: Places = 4, direction: Direction = :nearest }

// Returns none if the rounded value doesn't fit.
pub fn Fraction.rounded(self, rounding: Rounding) -> Amount? {
  step = units_in_last_place(rounding.places)
  mode: Round = if rounding.direction is :nearest { :half_up } else { :down }
  steps = @numerator.mul_int(10_000 / step).div_rounded(@denominator, mode)
    else panic("a denominator isn't zero")
  Amount.units(try steps.mul_int(step).to_int())
}

table units_in_last_place(places: Places) -> Int {
  0 => 10_000
  1 => 1_000
  2 => 100
  3 => 10
  4 => 1
}
