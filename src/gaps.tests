import ./samples { fleet_at }

test "a satellite that's alone follows itself after a cycle" {
  expect in_fleet(fleet_at([(5, 14)])) == [84]
}

test "equal gaps are perfectly even" {
  gaps = in_fleet(fleet_at([(0, 0), (28, 28), (56, 56)]))
  expect gaps == [28, 28, 28]
  expect extremes(gaps).evenness() == Fraction(1, 1)
}

test "evenness counts the gaps on every track" {
  gaps = in_fleet(fleet_at([(0, 0), (0, 28), (56, 56), (14, 56), (42, 28)]))
  expect gaps == [14, 28, 42, 42, 42]
  expect extremes(gaps).evenness() == Fraction(1, 3)
}
