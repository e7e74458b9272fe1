// Lemmas about common divisors.
import ../fraction { Natural, Positive }

pub proof fn divides_gcd(a: Natural, b: Positive, divisor: Int, a_part: Int, b_part: Int) {
  require divisor > 0, a == a_part * divisor, b == b_part * divisor
  claim a.gcd(b) % divisor == 0

  prove a.gcd(b) > 0 and divisor <= b
  prove a % divisor == 0 and b % divisor == 0
}

// Dividing by the greatest common divisor leaves no other.
pub proof fn reduced_is_coprime(a: Natural, b: Positive) {
  claim (a / a.gcd(b)).gcd(b / a.gcd(b)) == 1

  spec common = a.gcd(b)
  spec left = (a / common).gcd(b / common)
  prove a == a / common * common and b == b / common * common
  prove a / common == a / common / left * left and b / common == b / common / left * left
  divides_gcd(a, b, common * left, a / common / left, b / common / left)
}

// Bézout's identity, by Euclid's algorithm.
pub spec fn bezout_pair(a: Int, b: Int) -> (Int, Int, Int) {
  require a >= 0, b >= 0
  decreases b
  claim a * result.0 + b * result.1 == result.2

  if b == 0 { return (1, 0, a) }
  (x, y, common) = bezout_pair(b, a % b)
  (y, x - a / b * y, common)
}

proof fn euclid_divides(a: Int, b: Int) {
  require a >= 0, b >= 0, a + b > 0
  decreases b
  claim bezout_pair(a, b).2 > 0 and a % bezout_pair(a, b).2 == 0 and b % bezout_pair(a, b).2 == 0

  if b > 0 {
    euclid_divides(b, a % b)
    spec common = bezout_pair(b, a % b).2
    prove a == (a / b * (b / common) + a % b / common) * common
  }
}

// Euclid's lemma: if `b` divides a multiple of `a`, and shares no divisor with `a`, then it divides
// the multiplier.
pub proof fn divides_other_factor(a: Natural, b: Positive, factor: Int, times: Int) {
  require a.gcd(b) == 1, a * factor == b * times
  claim factor.floor_mod(b) == 0

  spec x = bezout_pair(a, b).0
  spec y = bezout_pair(a, b).1
  spec common = bezout_pair(a, b).2
  euclid_divides(a, b)
  divides_gcd(a, b, common, a / common, b / common)
  prove a * x + b * y == 1
  prove factor == (x * times + y * factor) * b
}

pub proof fn bezout_gives_gcd(a: Positive, b: Positive) {
  claim a * bezout_pair(a, b).0 + b * bezout_pair(a, b).1 == a.gcd(b)

  spec (x, y, common) = bezout_pair(a, b)
  spec greatest = a.gcd(b)
  euclid_divides(a, b)
  divides_gcd(a, b, common, a / common, b / common)
  prove a == a / greatest * greatest and b == b / greatest * greatest
  prove common == (a / greatest * x + b / greatest * y) * greatest
}

pub proof fn gcd_commutes(a: Positive, b: Positive) { claim a.gcd(b) == b.gcd(a) }

pub proof fn cancel(a: Int, b: Int, factor: Int) {
  require factor > 0, a * factor == b * factor
  claim a == b
}

pub proof fn parity_of_product(a: Int, b: Int) {
  claim (a * b).floor_mod(2) == if a.floor_mod(2) == 1 and b.floor_mod(2) == 1 { 1 } else { 0 }
}

pub proof fn gcd_of_complement(a: Positive, b: Positive, modulus: Positive, times: Int) {
  require a + b == times * modulus
  claim a.gcd(modulus) == b.gcd(modulus)

  spec (one, other) = (a.gcd(modulus), b.gcd(modulus))
  prove a == a / one * one and modulus == modulus / one * one
  divides_gcd(b, modulus, one, times * (modulus / one) - a / one, modulus / one)
  prove b == b / other * other and modulus == modulus / other * other
  divides_gcd(a, modulus, other, times * (modulus / other) - b / other, modulus / other)
}
