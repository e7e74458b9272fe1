import ./bounds { Count }
import ./flying
import ./fraction
import ./samples { from_file }

pub fn all_openings(survey: Survey, node: Units) -> List<Opening> {
  survey.gaps.map(gap => survey.opening(gap, node))
}

// Returns each gap's stops in days, for the plane of a node that's given in sixths of a turn.
fn stops_of(orbits: Count, days: Count, text: Str, sixths: Int) -> List<Text> {
  node = fraction.Fraction(sixths, 6)
  fleet = from_file(orbits, days, text, new_node: node).fleet
  all_openings(Survey(fleet), flying.in_units(fleet.motion, node))
    .map(opening => opening.stops.map(stop => "{fleet.motion.in_days(stop)}").join(" "))
}

test "a plane has a slot on a track once a day" {
  expect stops_of(44, 3, "1 0 0", 0) == ["0 1 2 3"]
  expect stops_of(44, 3, "1 0 0", 1) == ["0 1/6 7/6 13/6 3"]
}

test "each gap's slots are counted from the satellite ahead of it" {
  expect stops_of(29, 2, "1 0 0\n2 1/3 1/6", 4) == ["0 1/3", "0 1/3 4/3 5/3"]
}

test "a slot half a cycle behind a satellite can meet it head on" {
  expect stops_of(43, 3, "1 0 0", 3) == ["0 1/2 5/2 3"]
}

test "a satellite in the opposite plane can take a slot of another track" {
  expect stops_of(29, 2, "1 0 0", 0) == ["0 1 2"]
  expect stops_of(29, 2, "1 0 0\n2 1/2 0", 0) == ["0 2", "0 1/2 3/2 2"]
}
