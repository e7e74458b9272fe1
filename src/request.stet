// What the planner asks for, and how it's written on the command line.
import cli
import ./fraction { Fraction }

// A number of orbits, days, planes, tracks or satellites. The limit lets any two be multiplied.
pub const max_count = 1_000_000_000
pub type Count = Int where 1 <= it <= max_count

// The request needs numbers that exact arithmetic in 64 bits can't hold.
pub data TooLarge {}

// Spaces a fleet of satellites so that they retrace shared ground tracks.
pub data Request {
  rates: Rates,          // orbits a day, as in 14..15, 14.2..14.6 or 43/3
  max_days: Count = 10,  // the longest repeat cycle to try
}
  where rates.low.numerator > 0, "--rates has to be above 0",
    not rates.high.is_below(rates.low), "--rates has to give its lower end first"

pub Request is cli.Cli {
  rates as "-r --rates LOW..HIGH", max_days as "-d --max-days DAYS"
}

// Orbits a day, with both ends included.
pub data Rates { low: Fraction, high: Fraction }

pub spec fn Rates.has(self, orbits: Int, days: Int) -> Bool {
  @low.numerator * days <= orbits * @low.denominator
    and orbits * @high.denominator <= @high.numerator * days
}

pub Rates is Shown {
  fn text(self) -> Text { "{@low}..{@high}" }
}

pub Rates is FromText {
  misfit = "must be a rate or a range, such as 43/3 or 14..14.5, with up to 18 digits in a number"

  fn read(text: Str) -> Rates? {
    (low, high) = range_ends(text)
    Rates { low: try fraction.parse(low), high: try fraction.parse(high) }
  }
}

// Splits LOW..HIGH. A single value is both ends.
fn range_ends(text: Str) -> (Str, Str) {
  (low, high) = text.cut_text("..")
  (low, high else low)
}
