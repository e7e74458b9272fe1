import ./bounds { max_count }
import ./fraction { Fraction }

fn listed(low: Fraction, high: Fraction, days: Count) -> Text {
  var found = List<Ratio>()
  for halfway in [false, true] {
    var next = family(Rates { low, high }, days, halfway)
    while next is some(left) {
      found.push(left.slowest)
      next = left.rest()
    }
  }

  found.sorted_by(ratio => ratio.orbits).map(ratio => "{ratio}").join(" ")
}

test "both ends of the range count" {
  expect listed(Fraction(14, 1), Fraction(16, 1), 1) == "14/1 15/1 16/1"
  expect listed(Fraction(233, 16), Fraction(233, 16), 16) == "233/16"
}

test "a ratio belongs only to its shortest cycle" {
  expect listed(Fraction(14, 1), Fraction(15, 1), 4) == "57/4 59/4"
  expect listed(Fraction(14, 1), Fraction(14, 1), 2) == ""
}

test "a rate of 0 isn't an orbit" { expect listed(Fraction(0, 1), Fraction(1, 1), 1) == "1/1" }

test "too many orbits can't be counted" {
  rate = Fraction(each(max_count, Int.max_value()), 1)
  expect not Rates { low: rate, high: rate }.are_countable(2)
}
