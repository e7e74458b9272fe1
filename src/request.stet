// What the planner asks a search for, and how its ranges are written on the command line.
import ./bounds { Count, max_count }
import ./fraction { Fraction, is_readable }

pub data Request {
  rates: Rates,
  satellites: Count,
  planes: PlaneLimits,
  max_days: Count = 10,
  tracks: Count?,  // use this many ground tracks, and not the fewest possible
  top: Count = 10,
}
  where rates.low.numerator > 0,
    not rates.high.is_below(rates.low),
    planes.low <= planes.high,
    planes.low <= satellites,
    (tracks else 1) <= satellites

// Orbits a day, with both ends included.
pub data Rates { low: Fraction, high: Fraction }

pub spec fn Rates.has(self, orbits: Int, days: Int) -> Bool {
  @low.numerator * days <= orbits * @low.denominator
    and orbits * @high.denominator <= @high.numerator * days
}

// The fastest rate makes no more than a billion whole orbits in this many days.
pub fn Rates.are_countable(self, days: Count) -> Bool {
  claim result == (@high.numerator * days < 1_000_000_001 * @high.denominator)

  i128(@high.numerator) * days < i128(@high.denominator) * (max_count + 1)
}

pub Rates is Shown {
  fn text(self) -> Text { "{@low}..{@high}" }
}

pub Rates is FromText {
  misfit = "must be a rate or a range, such as 43/3 or 14..14.5, with up to 18 digits in a number"

  fn read(text: Str) -> Rates? {
    spec ends = range_ends(text)
    claim (result is not none) == (is_readable(ends.0) and is_readable(ends.1))
    claim if result is some(Rates { low, high }) {
      low.is_spelled_by(ends.0) and high.is_spelled_by(ends.1)
    }

    (low, high) = range_ends(text)
    Rates { low: try fraction.parse(low), high: try fraction.parse(high) }
  }
}

pub data PlaneLimits { low: Count, high: Count }

pub PlaneLimits is Shown {
  fn text(self) -> Text { "{@low}..{@high}" }
}

pub PlaneLimits is FromText {
  misfit = "must be a count or a range, such as 4 or 2..6, between 1 and 1000000000"

  fn read(text: Str) -> PlaneLimits? {
    spec ends = range_ends(text)
    claim (result is not none) == (is_count(ends.0) and is_count(ends.1))
    claim if result is some(PlaneLimits { low, high }) {
      low == value_of_digits(ends.0, 10) and high == value_of_digits(ends.1, 10)
    }

    (low, high) = range_ends(text)
    PlaneLimits {
      low: try Count.of(try low.parse_digits(10)),
      high: try Count.of(try high.parse_digits(10)),
    }
  }
}

spec fn is_count(text: [u8]) -> Bool {
  text.parse_digits(10) is some(count) and 1 <= count <= 1_000_000_000
}

// Splits LOW..HIGH. A single value is both ends.
fn range_ends(text: Str) -> (Str, Str) {
  claim if text.contains("..") {
    text == result.0 + ".." + result.1
  } else {
    result == (text, text)
  }

  (low, high) = text.cut_text("..")
  (low, high else low)
}
