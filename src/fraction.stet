// Exact fractions of any size, from zero up.
import big { Nat }

// A fraction isn't kept in lowest terms, since finding them costs more than all the other
// arithmetic. So compare two with `is_at_least`, and not with `==`.
pub data Fraction { numerator: Nat, denominator: Nat } where not denominator.is_zero()

const shown_places = 4

pub fn nat(n: Int) -> Nat {
  require n >= 0
  claim result.value() == n

  Nat.from_u64(u64(n))
}

pub fn Fraction.new(numerator: Int, denominator: Int) -> Fraction {
  require numerator >= 0, denominator > 0

  Fraction { numerator: nat(numerator), denominator: nat(denominator) }
}

pub fn Fraction.is_zero(self) -> Bool { @numerator.is_zero() }

pub fn Fraction.times(self, other: Fraction) -> Fraction {
  Fraction {
    numerator: @numerator.mul(other.numerator),
    denominator: @denominator.mul(other.denominator),
  }
}

// Returns none if `other` is zero.
pub fn Fraction.divided_by(self, other: Fraction) -> Fraction? {
  if other.is_zero() { return none }
  @times(Fraction { numerator: other.denominator, denominator: other.numerator })
}

pub fn Fraction.is_at_least(self, other: Fraction) -> Bool {
  @numerator.mul(other.denominator).compare(other.numerator.mul(@denominator)) >= 0
}

pub fn quotient(dividend: Nat, divisor: Nat) -> Nat {
  require not divisor.is_zero()

  division = dividend.div_rem(divisor) else panic("the divisor isn't zero")
  division.quotient
}

// Writes it in lowest terms, as in "2/3" or "1".
pub fn Fraction.exact_text(self) -> Text {
  common = @numerator.gcd(@denominator)
  top = quotient(@numerator, common)
  if common == @denominator { "{top}" } else { "{top}/{quotient(@denominator, common)}" }
}

// Writes it with four decimal places. It's rounded down, so that a multiple that falls just short
// of 3 never reads as 3.0000. Only zero itself reads as 0.0000.
pub fn Fraction.decimal_text(self) -> Text {
  units = quotient(@numerator.mul(nat(10).pow(shown_places)), @denominator)
  if units.is_zero() and not @is_zero() { return "<0.0001" }

  digits = units.decimal().pad_start(shown_places + 1, '0')
  point = digits.size - shown_places
  "{digits[..point]}.{digits[point..]}"
}
