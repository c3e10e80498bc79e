// Exact fractions that are never negative. They're made of big numbers, since every uneven split
// multiplies a denominator, and a long dilution would outgrow an Int.
import big { Nat }

pub type Fraction { pub readonly numerator: Nat, pub readonly denominator: Nat }
  claim @denominator.value() > 0

// Whether this is worth exactly `top` over `bottom`.
pub spec fn Fraction.equals(self, top: Int, bottom: Int) -> Bool {
  bottom > 0 and @numerator.value() * bottom == top * @denominator.value()
}

pub proof fn scales(fraction: Fraction, top: Int, bottom: Int, factor: Int) {
  require fraction.equals(top, bottom) and factor > 0
  claim fraction.equals(top * factor, bottom * factor)
}

// The result is in its lowest terms, so `==` compares two fractions by their worth.
pub fn Fraction.new(top: Nat, bottom: Nat) -> Fraction {
  require not bottom.is_zero()
  claim result.equals(top.value(), bottom.value())

  cancel(top, bottom, top.gcd(bottom))
}

// This is apart from `new` so that its proof doesn't have to look inside `gcd`, which is slow.
fn cancel(top: Nat, bottom: Nat, factor: Nat) -> Fraction {
  require not bottom.is_zero()
  claim result.equals(top.value(), bottom.value())

  Fraction { numerator: divide_exactly(top, factor), denominator: divide_exactly(bottom, factor) }
}

fn divide_exactly(number: Nat, factor: Nat) -> Nat {
  claim factor.value() > 0 and result.value() * factor.value() == number.value()

  division = number.div_rem(factor) else panic("a common factor is never zero")
  if not division.remainder.is_zero() { panic("a common factor leaves no remainder") }
  division.quotient
}

pub fn Fraction.whole(number: Size) -> Fraction {
  claim result.equals(number, 1)

  Fraction { numerator: Nat.from_u64(u64(number)), denominator: Nat.from_u64(1) }
}

pub spec fn Fraction.is_sum_of(self, one: Fraction, another: Fraction) -> Bool {
  (below_one, below_another) = (one.denominator.value(), another.denominator.value())
  @equals(
    one.numerator.value() * below_another + another.numerator.value() * below_one,
    below_one * below_another,
  )
}

pub proof fn adds_up(sum: Fraction, one: Fraction, another: Fraction, a: Int, b: Int, bottom: Int) {
  require sum.is_sum_of(one, another) and one.equals(a, bottom) and another.equals(b, bottom)
  claim sum.equals(a + b, bottom)

  (p, q) = (one.denominator.value(), another.denominator.value())
  top = one.numerator.value() * q + another.numerator.value() * p
  prove top * bottom == (a + b) * (p * q)
  prove sum.numerator.value() * bottom * (p * q) == (a + b) * sum.denominator.value() * (p * q)
}

pub fn Fraction.plus(self, other: Fraction) -> Fraction {
  claim result.is_sum_of(self, other)

  top = @numerator.mul(other.denominator).add(other.numerator.mul(@denominator))
  Fraction(top, @denominator.mul(other.denominator))
}

// Fractions in their lowest terms would only need `==`. The products are compared too, since that
// makes the answer right without trusting `gcd`, which isn't proved.
pub fn Fraction.is_worth(self, other: Fraction) -> Bool {
  claim result == @equals(other.numerator.value(), other.denominator.value())

  self == other or @numerator.mul(other.denominator).compare(other.numerator.mul(@denominator)) == 0
}

pub fn Fraction.is_zero(self) -> Bool { @numerator.is_zero() }

// Gives "3/8", or just "3" for a whole number.
pub fn Fraction.text(self) -> Text {
  if @denominator.to_u64() == 1 { "{@numerator}" } else { "{@numerator}/{@denominator}" }
}

// The nearest float, which is only for drawing and for rounded percentages.
pub fn Fraction.to_float(self) -> F64 {
  @numerator.to_integer().divide_to_float(@denominator.to_integer())
    else panic("no volume is too large for a float")
}
