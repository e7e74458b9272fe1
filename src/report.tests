import random
import ./request { Count, PlaneLimits, Rates }

test "a longer cycle is suggested just when the search would accept it" (seed: u64) {
  var draw = random.new(seed)
  scale = 10.pow(2 + draw.below(12))
  rate = Fraction(10 * draw.below(2 * scale) + 1, scale)
  rates = Rates { low: rate, high: rate }
  wanted = Request { rates, satellites: 1, planes: PlaneLimits { low: 1, high: 1 }, tracks: none }

  suggestion = why_no_fleet(wanted, []).cut_text("--max-days ").1
  if Count.of(rate.denominator) is some(days)
      and rates.are_countable(days)
      and rate.numerator * days <= 1 << 59 {
    expect suggestion == "{days}"
  } else {
    expect suggestion is none
  }
}
