import ./ratios { Ratio }

// With 15 orbits a day and a detail of 2, a turn is 60 units, and so is a day.
fn fifteen_a_day() -> Motion { Motion(Ratio { orbits: 15, days: 1 }, 2) }

test "crossings alternate, and drift west as the Earth turns" {
  satellite = Satellite { node: 0, phase: 0 }
  expect [0, 1, 2].map(half => in_half_orbit(fifteen_a_day(), satellite, half)) == [
    Crossing { time: 0, longitude: 0, heading: :north },
    Crossing { time: 2, longitude: 28, heading: :south },
    Crossing { time: 4, longitude: 56, heading: :north },
  ]
}

test "a satellite that starts in the north crosses southbound first" {
  expect in_half_orbit(fifteen_a_day(), Satellite { node: 10, phase: 15 }, 0)
    == Crossing { time: 1, longitude: 39, heading: :south }
}

test "satellites in opposite planes, half an orbit apart, meet head on" {
  satellites = [
    Satellite { node: 0, phase: 15 },
    Satellite { node: 15, phase: 0 },
    Satellite { node: 30, phase: 45 },
  ]
  expect find_meeting(fifteen_a_day(), satellites)
    == Meeting { first: 0, second: 2, time: 1, longitude: 29 }
}

test "two satellites in one place meet" {
  satellite = Satellite { node: 7, phase: 0 }
  expect find_meeting(fifteen_a_day(), [satellite, satellite]) is not none
}

test "sharing only the time of a crossing, or only its place, is no meeting" {
  other = each(
    Satellite { node: 0, phase: 30 },
    Satellite { node: 30, phase: 0 },
    Satellite { node: 1, phase: 45 },
  )
  expect find_meeting(fifteen_a_day(), [Satellite { node: 0, phase: 0 }, other]) is none
}
