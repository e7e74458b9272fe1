// Lemmas about common divisors.
import ../fraction { Natural, Positive }

pub proof fn divides_gcd(a: Natural, b: Positive, divisor: Int, a_part: Int, b_part: Int) {
  require divisor > 0, a == a_part * divisor, b == b_part * divisor
  claim a.gcd(b) % divisor == 0
}

// Dividing by the greatest common divisor leaves no other.
pub proof fn reduced_is_coprime(a: Natural, b: Positive) {
  claim (a / a.gcd(b)).gcd(b / a.gcd(b)) == 1

  spec common = a.gcd(b)
  spec left = (a / common).gcd(b / common)
  divides_gcd(a, b, common * left, a / common / left, b / common / left)
}

// Bézout's identity, by Euclid's algorithm.
pub spec fn bezout_pair(a: Int, b: Int) -> (Int, Int, Int) {
  require a >= 0, b >= 0
  decreases b
  claim a * result.0 + b * result.1 == result.2

  if b == 0 { return (1, 0, a) }
  (x, y, common) = bezout_pair(b, a % b)
  (y, x - a / b * y, common)
}

proof fn euclid_divides(a: Int, b: Int) {
  require a >= 0, b >= 0, a + b > 0
  decreases b
  claim bezout_pair(a, b).2 > 0 and a % bezout_pair(a, b).2 == 0 and b % bezout_pair(a, b).2 == 0

  if b > 0 { euclid_divides(b, a % b) }
}

// Euclid's lemma: if `b` divides a multiple of `a`, and shares no divisor with `a`, then it divides
// the multiplier.
pub proof fn divides_other_factor(a: Natural, b: Positive, factor: Int, times: Int) {
  require a.gcd(b) == 1, a * factor == b * times
  claim factor.floor_mod(b) == 0

  euclid_divides(a, b)
}

pub proof fn bezout_gives_gcd(a: Positive, b: Positive) {
  claim a * bezout_pair(a, b).0 + b * bezout_pair(a, b).1 == a.gcd(b)

  euclid_divides(a, b)
}

pub proof fn gcd_commutes(a: Positive, b: Positive) { claim a.gcd(b) == b.gcd(a) }

pub proof fn cancel(a: Int, b: Int, factor: Int) {
  require factor > 0, a * factor == b * factor
  claim a == b
}

pub proof fn parity_of_product(a: Int, b: Int) {
  claim (a * b).floor_mod(2) == if a.floor_mod(2) == 1 and b.floor_mod(2) == 1 { 1 } else { 0 }
}

pub proof fn gcd_of_complement(a: Positive, b: Positive, modulus: Positive, times: Int) {
  require a + b == times * modulus
  claim a.gcd(modulus) == b.gcd(modulus)
}
