expect Fraction(4, 6).exact_text() == "2/3"
expect Fraction(6, 3).exact_text() == "2"
expect Fraction(0, 7).exact_text() == "0"
expect Fraction(2, 3).times(Fraction(9, 4)).exact_text() == "3/2"
expect Fraction(2, 3).divided_by(Fraction(4, 9))?.exact_text() == "3/2"
expect Fraction(2, 3).divided_by(Fraction(0, 1)) is none

test "decimals are rounded down, and only zero reads as zero" {
  expect Fraction(2, 3).decimal_text() == "0.6666"
  expect Fraction(299_999_999, 100_000_000).decimal_text() == "2.9999"
  expect Fraction(100, 1).decimal_text() == "100.0000"
  expect Fraction(1, 10_000).decimal_text() == "0.0001"
  expect Fraction(1, 10_001).decimal_text() == "<0.0001"
  expect Fraction(0, 5).decimal_text() == "0.0000"
}

test "comparing goes by value, however close two fractions are" {
  expect Fraction(1, 2).is_at_least(Fraction(2, 4)) and Fraction(2, 4).is_at_least(Fraction(1, 2))

  huge = Int.max_value()
  expect Fraction(huge - 1, huge).is_at_least(Fraction(huge - 2, huge - 1))
  expect not Fraction(huge - 2, huge - 1).is_at_least(Fraction(huge - 1, huge))
}

type Part = Int where 1 <= it <= 40

test "the simplest fraction between two is the first that counting up finds" (parts: [Part; 4]) {
  (a, b) = (Fraction(parts[0], parts[1]), Fraction(parts[2], parts[3]))
  (low, high) = if b.is_at_least(a) { (a, b) } else { (b, a) }
  for bottom in 1..=40 {
    for top in 1..=40 {
      tried = Fraction(top, bottom)
      if tried.is_at_least(low) and high.is_at_least(tried) {
        expect simplest_between(low, high) == tried
        return
      }
    }
  }

  panic("low itself is between them")
}
