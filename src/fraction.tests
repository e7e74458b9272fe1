test "a fraction prints in lowest terms" {
  expect "{Fraction(86, 6)}" == "43/3"
  expect "{Fraction(30, 2)}" == "15"
  expect "{Fraction(0, 7)}" == "0"
}

test "whole numbers, decimals and quotients are read exactly" {
  expect parse("14") == Fraction(14, 1)
  expect parse("14.5625") == Fraction(233, 16)
  expect parse("0.1") == Fraction(1, 10)
  expect parse("86/6") == Fraction(43, 3)
}

test "anything else is refused" {
  expect parse(each("", "x", "-1", "1/0", "1/", "/2", "1/2/3", "1.5/2", "1.", ".5", "1.2.3", "1e3"))
    is none
}

test "a number that's too long is refused, and not rounded" {
  expect parse(each("9223372036854775808", "14.333333333333333333", "0.0000000000000000001"))
    is none
}

test "what's printed reads back" (numerator: Natural, denominator: Positive) {
  value = Fraction(numerator, denominator)
  expect value.numerator.gcd(value.denominator) == 1
  expect parse("{value}") == value
}

test "fractions that a float can't tell apart are ordered" {
  most = Int.max_value()
  expect Fraction(most - 2, most - 1).is_below(Fraction(most - 1, most))
  expect not Fraction(most - 1, most).is_below(Fraction(most - 1, most))
}

test "the simplest fraction in a range is the first that a search finds" {
  low = Fraction(each(0..=20), each(1..=12))
  for top in 0..=20 {
    for bottom in 1..=12 {
      high = Fraction(top, bottom)
      if high.is_below(low) { continue }
      var denominator = 1
      while high.is_below(round_up(low, denominator)) { denominator += 1 }
      expect simplest_between(low, high) == round_up(low, denominator)
    }
  }
}

fn round_up(value: Fraction, denominator: Positive) -> Fraction {
  Fraction((value.numerator * denominator).ceil_div(value.denominator), denominator)
}

test "a range of one fraction has only that one" (numerator: Natural, denominator: Positive) {
  value = Fraction(numerator, denominator)
  expect simplest_between(value, value) == value
}
