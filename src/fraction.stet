// Exact fractions. Every rate, angle and time that the program reads or prints is one of these.
import ./proofs/divisors { divides_other_factor, reduced_is_coprime }

part proofs/fraction

pub type Natural = Int where it >= 0
pub type Positive = Int where it >= 1

// A fraction that isn't negative. It's kept in lowest terms, so that `==` compares values.
pub type Fraction { pub readonly numerator: Natural, pub readonly denominator: Positive }
  claim @numerator.gcd(@denominator) == 1

pub spec fn Fraction.equals(self, numerator: Int, denominator: Int) -> Bool {
  @numerator * denominator == numerator * @denominator
}

pub fn Fraction.new(numerator: Natural, denominator: Positive) -> Fraction {
  // Nothing is rounded.
  claim result.equals(numerator, denominator)

  proof reduced_is_coprime(numerator, denominator)
  divisor = numerator.gcd(denominator)
  Fraction { numerator: numerator / divisor, denominator: denominator / divisor }
}

pub fn Fraction.is_below(self, other: Fraction) -> Bool {
  claim result == (@numerator * other.denominator < other.numerator * @denominator)

  i128(@numerator) * other.denominator < i128(other.numerator) * @denominator
}

// Returns the fraction with the smallest denominator in a range, with both ends included. It
// follows the two continued fractions for as long as they agree.
pub fn simplest_between(low: Fraction, high: Fraction) -> Fraction {
  require not high.is_below(low)

  whole = low.numerator / low.denominator
  if low.denominator == 1 { return low }
  if whole < high.numerator / high.denominator { return Fraction(whole + 1, 1) }

  rest = simplest_between(
    Fraction(high.denominator, high.numerator % high.denominator),
    Fraction(low.denominator, low.numerator % low.denominator),
  )
  Fraction(whole * rest.numerator + rest.denominator, rest.numerator)
}

// The numerator and denominator that a text spells, however large they are.
pub spec fn spelled(text: [u8]) -> (Int, Int)? {
  if text.cut('/') is (top, some(bottom)) {
    if not (is_number(top) and is_number(bottom) and value_of_digits(bottom, 10) > 0) {
      return none
    }

    return (value_of_digits(top, 10), value_of_digits(bottom, 10))
  }

  if text.cut('.') is (whole, some(decimals)) {
    if not (is_number(whole) and is_number(decimals)) { return none }
    scale = 10.power(decimals.size)
    return (value_of_digits(whole, 10) * scale + value_of_digits(decimals, 10), scale)
  }

  if is_number(text) { (value_of_digits(text, 10), 1) } else { none }
}

pub spec fn is_readable(text: [u8]) -> Bool {
  spelled(text) is some((top, bottom)) and max(top, bottom) <= Int.max_value()
}

pub spec fn Fraction.is_spelled_by(self, text: [u8]) -> Bool {
  spelled(text) is some((top, bottom)) and @equals(top, bottom)
}

spec fn is_number(text: [u8]) -> Bool {
  text.size > 0 and every byte in text { '0' <= byte <= '9' }
}

// Reads a whole number, a decimal or a quotient, such as 14, 14.25 or 43/3. Returns none for
// anything else, or if there are too many digits to hold exactly.
pub fn parse(text: Str) -> Fraction? {
  claim (result is not none) == is_readable(text)
  claim if result is some(value) { value.is_spelled_by(text) }
  claim never panics

  if text.cut('/') is (top, some(bottom)) {
    return Fraction(try top.parse_digits(10), try Positive.of(try bottom.parse_digits(10)))
  }

  (whole, some(decimals)) = text.cut('.') else return Fraction(try text.parse_digits(10), 1)
  if whole.is_empty() or decimals.is_empty() { return none }
  proof joined_digits(whole, decimals)
  Fraction(try "{whole}{decimals}".parse_digits(10), try 10.checked_pow(decimals.size))
}

pub Fraction is Shown {
  fn text(self) -> Text {
    claim spelled(result) == (@numerator, @denominator)

    if @denominator == 1 { "{@numerator}" } else { "{@numerator}/{@denominator}" }
  }
}
