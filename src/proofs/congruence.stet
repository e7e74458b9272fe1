// Lemmas that turn a congruence into an equation, and back.

// If `a` and `b` are congruent, this is how many moduli apart they are.
pub spec fn laps(a: Int, b: Int, modulus: Int) -> Int {
  require modulus > 0

  a.floor_div(modulus) - b.floor_div(modulus)
}

pub proof fn to_equation(a: Int, b: Int, modulus: Int) {
  require modulus > 0, a.floor_mod(modulus) == b.floor_mod(modulus)
  claim a - b == laps(a, b, modulus) * modulus
}

pub proof fn from_equation(a: Int, b: Int, times: Int, modulus: Int) {
  require modulus > 0, a - b == times * modulus
  claim a.floor_mod(modulus) == b.floor_mod(modulus)
}

pub proof fn scaled_remainder(n: Int, scale: Int, modulus: Int) {
  require scale > 0, modulus > 0
  claim (scale * n).floor_mod(scale * modulus) == scale * n.floor_mod(modulus)
}

pub proof fn remainders_add(a: Int, b: Int, modulus: Int) {
  require modulus > 0
  claim (a.floor_mod(modulus) + b.floor_mod(modulus)).floor_mod(modulus)
    == (a + b).floor_mod(modulus)
}
