import random
import ./refusals
import ./request { PlaneLimits }
import ./search { Findings }

// These fleets may have too many satellites to build, so this asks whether each one's units
// fit.
pub fn is_accepted(wanted: Request) -> Bool {
  Findings { offered, rejected } = search.find(wanted)
  for pattern in offered + rejected {
    _ = pattern.motion() catch TooLarge(_) { return false }
  }

  true
}

test "one satellite is advised a longer cycle just when that keeps to the limits" (seed: u64) {
  var draw = random.new(seed)
  scale = 10.pow(2 + draw.below(12))
  rate = Fraction(10 * draw.below(2 * scale) + 1, scale)
  rates = Rates { low: rate, high: rate }
  wanted = Request { rates, satellites: 1, planes: PlaneLimits { low: 1, high: 1 }, tracks: none }

  suggestion = refusals.why_no_ratio(try for_search(wanted)).cut_text("--max-days ").1
  if Count.of(rate.denominator) is some(days)
      and rates.are_countable(days)
      and rate.numerator * days <= 1 << 59 {
    expect suggestion == "{days}"

    // The search tries every cycle, so it's only asked about the shorter ones.
    if days <= 10_000 { expect is_accepted(Request { ..wanted, max_days: days }) }
  } else {
    expect suggestion is none
  }
}
