fn over(top: u64, bottom: u64) -> Fraction { Fraction(Nat.from_u64(top), Nat.from_u64(bottom)) }

expect over(6, 16).text() == "3/8"
expect over(12, 4).text() == "3"
expect over(0, 7).text() == "0"
expect over(1, 6).plus(over(1, 3)).text() == "1/2"
expect over(3, 8).to_float() == 0.375

test "two fractions are compared by their worth, even if one hasn't been reduced" {
  unreduced = Fraction { numerator: Nat.from_u64(2), denominator: Nat.from_u64(4) }
  expect unreduced.is_worth(over(1, 2)) and not unreduced.is_worth(over(2, 5))
}

test "fractions that are worth the same are equal" (top: u16, bottom: u8, factor: u8) {
  (below, times) = (u64(bottom) + 1, u64(factor) + 1)
  expect over(u64(top) * times, below * times) == over(top, below)
}

test "a fraction stays exact far past 64 bits" {
  tiny = Fraction(Nat.from_u64(1), Nat.from_u64(10).pow(30))
  expect tiny.plus(Fraction.whole(1)).text() == "1{"0".repeat(29)}1/1{"0".repeat(30)}"
}
