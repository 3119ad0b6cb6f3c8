// Exact fractions of any size, from zero up.
import big { Nat }

// A fraction isn't kept in lowest terms, since finding them costs more than all the other
// arithmetic. So compare two with `is_at_least`, and not with `==`.
pub data Fraction { numerator: Nat, denominator: Nat } where not denominator.is_zero()

const shown_places = 4

pub fn nat(n: Int) -> Nat {
  require n >= 0
  claim result.value() == n

  Nat.from_u64(u64(n))
}

pub fn Fraction.new(numerator: Int, denominator: Int) -> Fraction {
  require numerator >= 0, denominator > 0

  Fraction { numerator: nat(numerator), denominator: nat(denominator) }
}

pub fn Fraction.is_zero(self) -> Bool { @numerator.is_zero() }

pub fn Fraction.times(self, other: Fraction) -> Fraction {
  Fraction {
    numerator: @numerator.mul(other.numerator),
    denominator: @denominator.mul(other.denominator),
  }
}

// Returns none if `other` is zero.
pub fn Fraction.divided_by(self, other: Fraction) -> Fraction? {
  if other.is_zero() { return none }
  @times(Fraction { numerator: other.denominator, denominator: other.numerator })
}

pub fn Fraction.is_at_least(self, other: Fraction) -> Bool {
  @numerator.mul(other.denominator).compare(other.numerator.mul(@denominator)) >= 0
}

pub fn quotient(dividend: Nat, divisor: Nat) -> Nat {
  require not divisor.is_zero()

  division = dividend.div_rem(divisor) else panic("the divisor isn't zero")
  division.quotient
}

// Writes it in lowest terms, as in "2/3" or "1".
pub fn Fraction.exact_text(self) -> Text {
  common = @numerator.gcd(@denominator)
  top = quotient(@numerator, common)
  if common == @denominator { "{top}" } else { "{top}/{quotient(@denominator, common)}" }
}

// Writes it with four decimal places. It's rounded down, so that a multiple that falls just short
// of 3 never reads as 3.0000. Only zero itself reads as 0.0000.
pub fn Fraction.decimal_text(self) -> Text {
  units = quotient(@numerator.mul(nat(10).pow(shown_places)), @denominator)
  if units.is_zero() and not @is_zero() { return "<0.0001" }

  digits = units.decimal().pad_start(shown_places + 1, '0')
  point = digits.size - shown_places
  "{digits[..point]}.{digits[point..]}"
}

// Says that `top / bottom` is from `low` to `high`, and that both its parts are positive.
pub spec fn is_between(top: Int, bottom: Int, low: Fraction, high: Fraction) -> Bool {
  opaque

  top > 0
    and bottom > 0
    and low.numerator.value() * bottom <= top * low.denominator.value()
    and top * high.denominator.value() <= high.numerator.value() * bottom
}

// Returns the fraction from `low` to `high` that has both the least numerator and the least
// denominator. It follows their continued fractions until those part.
pub fn simplest_between(low: Fraction, high: Fraction) -> Fraction {
  require not low.is_zero()
  claim every top: Int, bottom: Int {
    if is_between(top, bottom, low, high) {
      top >= result.numerator.value() and bottom >= result.denominator.value()
    }
  }

  split = low.numerator.div_rem(low.denominator) else panic("a denominator isn't zero")
  whole = split.quotient
  ceiling = Fraction {
    numerator: if split.remainder.is_zero() { whole } else { whole.add(nat(1)) },
    denominator: nat(1),
  }

  if split.remainder.is_zero() or high.is_at_least(ceiling) { return ceiling }

  // Take the whole part from both, and turn what's left upside down.
  rest = high.numerator.checked_sub(whole.mul(high.denominator)) else panic("low is at most high")
  inner_low = Fraction { numerator: copy high.denominator, denominator: rest }
  inner_high = Fraction { numerator: copy low.denominator, denominator: split.remainder }
  inner = simplest_between(inner_low, inner_high)
  prove every top: Int, bottom: Int {
    if is_between(top, bottom, low, high) {
      is_between(bottom, top - whole.value() * bottom, inner_low, inner_high)
    }
  }

  Fraction {
    numerator: whole.mul(inner.numerator).add(inner.denominator),
    denominator: inner.numerator,
  }
}
