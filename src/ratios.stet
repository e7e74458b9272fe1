// Finds the repeat ratios in a range of orbit rates.
import ./bounds { Count }
import ./fraction { Positive }
import ./request { Rates }

// A satellite circles `orbits` times in `days` days, and only then does its ground track repeat.
// That period is a cycle.
pub data Ratio { orbits: Count, days: Count } where orbits.gcd(days) == 1

pub Ratio is Shown {
  fn text(self) -> Text { "{@orbits}/{@days}" }
}

// Half a cycle is then an odd number of half days and of half orbits. So a satellite that trails
// another by that much is in the opposite plane and the opposite phase, and they meet head on.
pub fn meets_halfway(ratio: Ratio) -> Bool { ratio.orbits % 2 == 1 and ratio.days % 2 == 1 }

// The ratios in a range that have one cycle, and of which all meet halfway or none does. They have
// the same best step. There may be millions, so they're found one at a time, slowest first.
pub type Family { pub readonly slowest: Ratio, most_orbits: Count }
  claim @slowest.orbits <= @most_orbits

pub spec fn Family.has(self, ratio: Ratio) -> Bool {
  is_of_kind(ratio, @slowest.days, meets_halfway(@slowest))
    and @slowest.orbits <= ratio.orbits <= @most_orbits
}

spec fn is_of_kind(ratio: Ratio, days: Count, halfway: Bool) -> Bool {
  ratio.days == days and meets_halfway(ratio) == halfway
}

// Returns none if the range has no such ratio.
pub fn family(rates: Rates, days: Count, halfway: Bool) -> Family? {
  proved require not rates.high.is_below(rates.low), rates.are_countable(days)
  claim never panics
  claim every ratio: Ratio {
    (result is some(found) and found.has(ratio))
      == (is_of_kind(ratio, days, halfway) and rates.has(ratio.orbits, days))
  }

  fewest = rates.low.numerator.mul_div(days, rates.low.denominator, :ceiling) else never
  most = rates.high.numerator.mul_div(days, rates.high.denominator, :floor) else never
  family_between(max(fewest, 1), try Count.of(most), days, halfway)
}

// Returns the family without its slowest ratio, or none if that was its only one.
pub fn Family.rest(self) -> Family? {
  claim every ratio: Ratio {
    (result is some(rest) and rest.has(ratio)) == (@has(ratio) and ratio != @slowest)
  }

  family_between(@slowest.orbits + 1, @most_orbits, @slowest.days, meets_halfway(@slowest))
}

fn family_between(fewest: Positive, most: Count, days: Count, halfway: Bool) -> Family? {
  claim every ratio: Ratio {
    (result is some(found) and found.has(ratio))
      == (is_of_kind(ratio, days, halfway) and fewest <= ratio.orbits <= most)
  }

  // No such ratio exists, and the loop would try the whole range to find that out.
  if halfway and days % 2 == 0 { return none }

  for orbits in fewest..most + 1 {
    if orbits.gcd(days) > 1 { continue }
    slowest = Ratio { orbits, days }
    if meets_halfway(slowest) == halfway { return Family { slowest, most_orbits: most } }
  }

  none
}
