// Angles as they're written in degrees. Everywhere else, an angle is a fraction of a turn.
import big { Nat }
import system
import ./fraction { Fraction, Natural, Positive, joined_digits, spelled }

const per_turn = 360

// The text is exactly this many turns, in degrees.
pub spec fn spells(text: [u8], turns: Fraction) -> Bool {
  spelled(text) is some((top, bottom)) and turns.equals(top, 360 * bottom)
}

// Gives a decimal, such as 120 or 22.5. If that would never end, it gives a quotient in lowest
// terms, such as 360/7, and doesn't round.
pub fn text(turns: Fraction) -> Text {
  claim spells(result, turns)

  common = per_turn.gcd(turns.denominator)
  top = i128(turns.numerator) * (per_turn / common)
  bottom = turns.denominator / common
  if divides_a_power_of_ten(bottom) { long_division(top, bottom) } else { "{top}/{bottom}" }
}

fn divides_a_power_of_ten(number: Positive) -> Bool {
  var rest = number
  while rest % 2 == 0 { rest /= 2 }
  while rest % 5 == 0 { rest /= 5 }
  rest == 1
}

// This stops when nothing is left over, so there are no trailing zeros.
fn long_division(top: i128, bottom: Positive) -> Text {
  require top >= 0
  claim spelled(result) is some((digits, scale)) and digits * bottom == top * scale
  claim not (result.has('.') and result.ends_with("0"))

  var rest = top % bottom, decimals = ""
  while rest > 0 {
    invariant 0 <= rest < bottom and every digit in decimals.bytes { '0' <= digit <= '9' }
    invariant value_of_digits(decimals, 10) * bottom + rest
      == top % bottom * 10.power(decimals.size)

    decimals.push('0' + u8(rest * 10 / bottom))
    rest = rest * 10 % bottom
  }

  if decimals.is_empty() { "{top / bottom}" } else { "{top / bottom}.{decimals}" }
}

// Reads degrees in the forms that `fraction.parse` takes, and returns turns. Returns none for
// anything else, or if the turns are too fine or too many for a Fraction. The numbers may have any
// length, since those that `text` gives can be too long for 64 bits, or even for 128.
pub fn parse(text: Str) -> Fraction? {
  claim if result is some(turns) { spells(text, turns) }

  (top, bottom) = try long_quotient(text)
  in_lowest_terms(top, bottom.mul(Nat.from_u64(per_turn)))
}

fn long_quotient(text: Str) -> (Nat, Nat)? {
  claim (result is not none) == (spelled(text) is not none)
  claim if result is some((top, bottom)) { spelled(text) == (top.value(), bottom.value()) }

  if text.cut('/') is (top, some(bottom)) {
    divisor = try long_number(bottom)
    return if divisor.is_zero() { none } else { (try long_number(top), divisor) }
  }

  (whole, some(decimals)) = text.cut('.') else return (try long_number(text), Nat.from_u64(1))
  if whole.is_empty() or decimals.is_empty() { return none }
  proof joined_digits(whole, decimals)
  proof powers_agree(decimals.size)
  (try long_number("{whole}{decimals}"), Nat.from_u64(10).pow(decimals.size))
}

fn long_number(digits: Str) -> Nat? { Nat.parse_decimal(digits, system.no_limit) }

fn in_lowest_terms(top: Nat, bottom: Nat) -> Fraction? {
  claim if result is some(value) { value.equals(top.value(), bottom.value()) }

  common = top.gcd(bottom)
  Fraction(try divided(top, common), try Positive.of(try divided(bottom, common)))
}

// Returns none if the answer doesn't fit in 64 bits.
fn divided(number: Nat, factor: Nat) -> Natural? {
  claim if result is some(times) { times * factor.value() == number.value() }

  // `big` doesn't prove its common divisors, so they're checked here.
  division = number.div_rem(factor) else panic("a common divisor is never 0")
  if not division.remainder.is_zero() { panic("a common divisor leaves no remainder") }
  Natural.of(try division.quotient.to_u64())
}

proof fn powers_agree(places: Int) {
  decreases places
  claim big.power(10, places) == 10.power(places)

  if places > 0 { powers_agree(places - 1) }
}
