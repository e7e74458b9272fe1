// Finds the repeat ratios in a range of orbit rates.
import ./request { Count, Rates }

// A satellite circles `orbits` times in `days` days, and only then does its ground track repeat.
// That period is a cycle.
pub data Ratio { orbits: Count, days: Count } where orbits.gcd(days) == 1

pub Ratio is Shown {
  fn text(self) -> Text { "{@orbits}/{@days}" }
}

// Returns the ratios whose cycle is exactly `days` long, slowest first.
pub fn with_cycle(rates: Rates, days: Count) -> List<Ratio> {
  proved require not rates.high.is_below(rates.low), rates.are_countable(days)
  claim never panics
  claim every j in 0..result.size {
    every i in 0..j { result[i].orbits < result[j].orbits }
  }

  claim every ratio in result { ratio.days == days and rates.has(ratio.orbits, days) }

  // None is missed.
  claim every orbits: Count {
    if rates.has(orbits, days) and orbits.gcd(days) == 1 {
      result.any(ratio => ratio.orbits == orbits)
    }
  }

  fewest = rates.low.numerator.mul_div(days, rates.low.denominator, :ceiling) else never
  most = rates.high.numerator.mul_div(days, rates.high.denominator, :floor) else never

  var found = List<Ratio>()
  for orbits in max(fewest, 1)..most + 1 {
    if orbits.gcd(days) == 1 { found.push(Ratio { orbits, days }) }
  }

  found
}
