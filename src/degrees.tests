test "degrees are printed as a decimal, with no trailing zeros" {
  expect text(Fraction(0, 1)) == "0"
  expect text(Fraction(1, 3)) == "120"
  expect text(Fraction(1, 16)) == "22.5"
  expect text(Fraction(1, 8 * 360)) == "0.125"
  expect text(Fraction(1, 20 * 360)) == "0.05"
  expect text(Fraction(1, 125)) == "2.88"
}

test "a decimal that would never end is printed as a quotient" {
  expect text(Fraction(1, 7)) == "360/7"
  expect text(Fraction(1, 27)) == "40/3"
  expect text(Fraction(9, 58)) == "1620/29"
}

test "the finest angles are printed in full" {
  expect text(Fraction((1 << 60) - 1, 1 << 60))
    == "359.999999999999999687749774324174723005853593349456787109375"
  expect text(Fraction(Int.max_value() - 1, Int.max_value()))
    == "3320413933267719290160/9223372036854775807"
}
