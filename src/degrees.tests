test "degrees are printed as a decimal, with no trailing zeros" {
  expect text(Fraction(0, 1)) == "0"
  expect text(Fraction(1, 3)) == "120"
  expect text(Fraction(1, 16)) == "22.5"
  expect text(Fraction(1, 8 * 360)) == "0.125"
  expect text(Fraction(1, 20 * 360)) == "0.05"
  expect text(Fraction(1, 125)) == "2.88"
}

test "a decimal that would never end is printed as a quotient" {
  expect text(Fraction(1, 7)) == "360/7"
  expect text(Fraction(1, 27)) == "40/3"
  expect text(Fraction(9, 58)) == "1620/29"
}

test "the finest angles are printed in full" {
  expect text(Fraction((1 << 60) - 1, 1 << 60))
    == "359.999999999999999687749774324174723005853593349456787109375"
  expect text(Fraction(Int.max_value() - 1, Int.max_value()))
    == "3320413933267719290160/9223372036854775807"
}

test "whole numbers, decimals and quotients are read as degrees" {
  expect parse(each("0", "0.0", "0/7")) == Fraction(0, 1)
  expect parse("0.5") == Fraction(1, 720)
  expect parse("010") == Fraction(1, 36)
  expect parse(each("22.5", "22.50", "45/2", "22.500000000000000000000000")) == Fraction(1, 16)
  expect parse("360/7") == Fraction(1, 7)
}

test "anything else is refused" {
  expect parse(
    each("", "x", "-1", "+1", "1/0", "0/0", "1/", "/2", "1/2/3", "1.5/2", "1.", ".5", "1.2.3", "9°")
  ) is none
}

test "an angle that's too fine to write in turns is refused, and not rounded" {
  expect parse("360/9223372036854775807") == Fraction(1, Int.max_value())
  expect parse(each("360/9223372036854775808", "1/999999999999999989", "0.000000000000000001"))
    is none
}

test "what's printed reads back" (numerator: Natural, denominator: Positive) {
  turns = Fraction(numerator, denominator)
  expect parse(text(turns)) == turns
}

test "every decimal that ends is printed as one, and reads back" {
  denominator =
    (1 << each(0..=62)).checked_mul(each(1, 3, 9))?.checked_mul(5.pow(each(0..=27))) else return
  for turns in [Fraction(1, denominator), Fraction(denominator - 1, denominator)] {
    printed = text(turns)
    expect not printed.has('/') and not (printed.has('.') and printed.ends_with("0"))
    expect parse(printed) == turns
  }
}
