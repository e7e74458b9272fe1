// Exact fractions. Every rate, angle and time that the program reads or prints is one of these.

pub type Natural = Int where it >= 0
pub type Positive = Int where it >= 1

// A fraction that isn't negative. It's kept in lowest terms, so that `==` compares values.
pub type Fraction { pub readonly numerator: Natural, pub readonly denominator: Positive }

pub fn Fraction.new(numerator: Natural, denominator: Positive) -> Fraction {
  // Nothing is rounded.
  claim result.numerator * denominator == numerator * result.denominator

  divisor = numerator.gcd(denominator)
  Fraction { numerator: numerator / divisor, denominator: denominator / divisor }
}

pub fn Fraction.is_below(self, other: Fraction) -> Bool {
  claim result == (@numerator * other.denominator < other.numerator * @denominator)

  i128(@numerator) * other.denominator < i128(other.numerator) * @denominator
}

// Returns the fraction with the smallest denominator in a range, with both ends included. It
// follows the two continued fractions for as long as they agree.
pub fn simplest_between(low: Fraction, high: Fraction) -> Fraction {
  require not high.is_below(low)

  whole = low.numerator / low.denominator
  if low.denominator == 1 { return low }
  if whole < high.numerator / high.denominator { return Fraction(whole + 1, 1) }

  rest = simplest_between(
    Fraction(high.denominator, high.numerator % high.denominator),
    Fraction(low.denominator, low.numerator % low.denominator),
  )
  Fraction(whole * rest.numerator + rest.denominator, rest.numerator)
}

// Reads a whole number, a decimal or a quotient, such as 14, 14.25 or 43/3. Returns none for
// anything else, or if there are too many digits to hold exactly.
pub fn parse(text: Str) -> Fraction? {
  if text.cut('/') is (top, some(bottom)) {
    return Fraction(try top.parse_digits(10), try Positive.of(try bottom.parse_digits(10)))
  }

  (whole, some(decimals)) = text.cut('.') else return Fraction(try text.parse_digits(10), 1)
  if whole.is_empty() or decimals.is_empty() { return none }
  Fraction(try "{whole}{decimals}".parse_digits(10), try 10.checked_pow(decimals.size))
}

pub Fraction is Shown {
  fn text(self) -> Text {
    if @denominator == 1 { "{@numerator}" } else { "{@numerator}/{@denominator}" }
  }
}
