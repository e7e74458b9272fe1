part of fraction

// `==` compares values.
pub proof fn equal_values_are_equal(a: Fraction, b: Fraction) {
  claim (a == b) == a.equals(b.numerator, b.denominator)

  if a.equals(b.numerator, b.denominator) {
    divides_other_factor(a.numerator, a.denominator, b.denominator, b.numerator)
    divides_other_factor(b.numerator, b.denominator, a.denominator, a.numerator)
  }
}

pub proof fn joined_digits(left: [u8], right: [u8]) {
  decreases right.size
  claim value_of_digits(left + right, 10)
    == value_of_digits(left, 10) * 10.power(right.size) + value_of_digits(right, 10)

  if right.size > 0 { joined_digits(left, right[..right.size - 1]) }
}
