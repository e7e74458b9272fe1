// Angles as they're written in degrees. Everywhere else, an angle is a fraction of a turn.
import ./fraction { Fraction, Positive }

const per_turn = 360

// Gives a decimal, such as 120 or 22.5. If that would never end, it gives a quotient in lowest
// terms, such as 360/7, and doesn't round.
pub fn text(turns: Fraction) -> Text {
  common = per_turn.gcd(turns.denominator)
  top = i128(turns.numerator) * (per_turn / common)
  bottom = turns.denominator / common
  if divides_a_power_of_ten(bottom) { long_division(top, bottom) } else { "{top}/{bottom}" }
}

fn divides_a_power_of_ten(number: Positive) -> Bool {
  var rest = number
  while rest % 2 == 0 { rest /= 2 }
  while rest % 5 == 0 { rest /= 5 }
  rest == 1
}

// This stops when nothing is left over, so there are no trailing zeros.
fn long_division(top: i128, bottom: Positive) -> Text {
  require top >= 0

  var rest = top % bottom, decimals = ""
  while rest > 0 {
    decimals.push('0' + u8(rest * 10 / bottom))
    rest = rest * 10 % bottom
  }

  if decimals.is_empty() { "{top / bottom}" } else { "{top / bottom}.{decimals}" }
}
