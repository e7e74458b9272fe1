// Finds the repeat ratios in a range of orbit rates.
import ./request { Count, Rates, TooLarge, max_count }

// A satellite circles `orbits` times in `days` days, and only then does its ground track repeat.
// That period is a cycle.
pub data Ratio { orbits: Count, days: Count } where orbits.gcd(days) == 1

pub Ratio is Shown {
  fn text(self) -> Text { "{@orbits}/{@days}" }
}

// Returns the ratios whose cycle is exactly `days` long, slowest first.
pub fn with_cycle(rates: Rates, days: Count) -> List<Ratio> {
  proved require not rates.high.is_below(rates.low)
  claim succeeds == rates.are_countable(days)
  claim never panics
  claim if succeeds {
    every j in 0..result.size {
      every i in 0..j { result[i].orbits < result[j].orbits }
    }
  }

  claim if succeeds {
    every ratio in result { ratio.days == days and rates.has(ratio.orbits, days) }
  }

  // None is missed.
  claim if succeeds {
    every orbits: Count {
      if rates.has(orbits, days) and orbits.gcd(days) == 1 {
        result.any(ratio => ratio.orbits == orbits)
      }
    }
  }

  fewest = rates.low.numerator.mul_div(days, rates.low.denominator, :ceiling) else fail TooLarge {}
  most = rates.high.numerator.mul_div(days, rates.high.denominator, :floor) else fail TooLarge {}
  if most > max_count { fail TooLarge {} }

  var found = List<Ratio>()
  for orbits in max(fewest, 1)..most + 1 {
    if orbits.gcd(days) == 1 { found.push(Ratio { orbits, days }) }
  }

  found
}
