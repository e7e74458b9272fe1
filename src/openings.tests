import random
import ./ratios { Ratio }
import ./request
import ./fraction
import ./flying
import ./roster

fn all_openings(survey: Survey, node: Units) -> List<Opening> {
  survey.gaps.map(gap => survey.opening(gap, node))
}

// Returns each gap's stops in days, for the plane of a node that's given in sixths of a turn.
fn stops_of(orbits: request.Count, days: request.Count, text: Str, sixths: Int) -> List<Text> {
  node = fraction.Fraction(sixths, 6)
  fleet = flying.fleet_of(Ratio { orbits, days }, roster.parse(text, :turns), node).fleet
  all_openings(Survey(fleet), flying.in_units(fleet.motion, node))
    .map(opening => opening.stops.map(stop => "{fleet.motion.in_days(stop)}").join(" "))
}

test "a plane has a slot on a track once a day" {
  expect stops_of(44, 3, "1 0 0", 0) == ["0 1 2 3"]
  expect stops_of(44, 3, "1 0 0", 1) == ["0 1/6 7/6 13/6 3"]
}

test "each gap's slots are counted from the satellite ahead of it" {
  expect stops_of(29, 2, "1 0 0\n2 1/3 1/6", 4) == ["0 1/3", "0 1/3 4/3 5/3"]
}

test "a slot half a cycle behind a satellite can meet it head on" {
  expect stops_of(43, 3, "1 0 0", 3) == ["0 1/2 5/2 3"]
}

test "a satellite in the opposite plane can take a slot of another track" {
  expect stops_of(29, 2, "1 0 0", 0) == ["0 1 2"]
  expect stops_of(29, 2, "1 0 0\n2 1/2 0", 0) == ["0 2", "0 1/2 3/2 2"]
}

// Up to 40 satellites on a grid, whose gaps are often equal and whose slots are often taken.
fn draw_fleet(edit draw: random.Rng, planes: Positive) -> Fleet {
  (orbits, days) = [(14, 1), (15, 1), (29, 2), (43, 3), (57, 4), (71, 5)][draw.below(6)]
  phases = days * [2, 12, 120][draw.below(3)]
  motion = motion.Motion(Ratio { orbits, days }, planes * 60)
  var fleet = Fleet(motion, [Satellite { node: 0, phase: 0 }])
  for _ in 0..draw.below(40) {
    satellite = Satellite {
      node: motion.turn / planes * draw.below(planes),
      phase: motion.turn / phases * draw.below(phases),
    }

    fleet = Fleet(motion, fleet.satellites + [satellite]) catch _ { continue }
  }

  fleet
}

// Returns the room if it's too little, and otherwise each gap that's used, with its picks.
fn launch_in(open: [Opening], count: Count) -> (Int?, List<(Gap, List<Units>)>) {
  stops = open.map(opening => opening.stops)
  if splits.room(stops) < count { return (splits.room(stops), []) }
  picks = splits.best_picks(stops, count)
  (none, List.filled_by(open.size, at => (open[at].gap, picks[at])).filter(used => used.1.size > 0))
}

test "leaving gaps out changes no launch, even where several are as good" {
  var draw = random.new(each(0..300))
  planes: Positive = [2, 4, 7, 12][draw.below(4)]
  survey = Survey(draw_fleet(edit draw, planes))
  for plane in 0..planes {
    node = survey.fleet.motion.turn / planes * plane
    count: Count = 1 + draw.below(8)
    expect launch_in(survey.in_plane(node, count), count)
      == launch_in(all_openings(survey, node), count)
  }
}
