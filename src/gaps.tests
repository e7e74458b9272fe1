import ./ratios { Ratio }

// With 14 orbits a day and a detail of 3, a turn is 84 units, and so is a day.
fn gaps_of(places: [(Units, Units)]) -> List<Units> {
  satellites = places.map(((node, phase)) => Satellite { node, phase })
  in_fleet(Fleet(Motion(Ratio { orbits: 14, days: 1 }, 3), satellites))
}

test "a satellite that's alone follows itself after a cycle" { expect gaps_of([(5, 14)]) == [84] }

test "equal gaps are perfectly even" {
  gaps = gaps_of([(0, 0), (28, 28), (56, 56)])
  expect gaps == [28, 28, 28]
  expect extremes(gaps).evenness() == Fraction(1, 1)
}

test "evenness counts the gaps on every track" {
  gaps = gaps_of([(0, 0), (0, 28), (56, 56), (14, 56), (42, 28)])
  expect gaps == [14, 28, 42, 42, 42]
  expect extremes(gaps).evenness() == Fraction(1, 3)
}
