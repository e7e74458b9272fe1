import ./motion { Satellite }
import ./openings { all_openings }
import ./ratios { Ratio }
import ./splits

// Up to 40 satellites on a grid, whose gaps are often equal and whose slots are often taken.
fn draw_fleet(edit draw: random.Rng, planes: Positive) -> Fleet {
  (orbits, days) = [(14, 1), (15, 1), (29, 2), (43, 3), (57, 4), (71, 5)][draw.below(6)]
  phases = days * [2, 12, 120][draw.below(3)]
  motion = motion.Motion(Ratio { orbits, days }, planes * 60)
  var fleet = Fleet(motion, [Satellite { node: 0, phase: 0 }])
  for _ in 0..draw.below(40) {
    satellite = Satellite {
      node: motion.turn / planes * draw.below(planes),
      phase: motion.turn / phases * draw.below(phases),
    }

    fleet = Fleet(motion, fleet.satellites + [satellite]) catch _ { continue }
  }

  fleet
}

// Returns the room if it's too little, and otherwise each gap that's used, with its picks.
fn launch_in(open: [Opening], count: Count) -> (Int?, List<(Gap, List<Units>)>) {
  stops = open.map(opening => opening.stops)
  if splits.room(stops) < count { return (splits.room(stops), []) }
  picks = splits.best_picks(stops, count)
  (none, List.filled_by(open.size, at => (open[at].gap, picks[at])).filter(used => used.1.size > 0))
}

test "leaving gaps out changes no launch, even where several are as good" {
  var draw = random.new(each(0..300))
  planes: Positive = [2, 4, 7, 12][draw.below(4)]
  sieve = Sieve(Survey(draw_fleet(edit draw, planes)))
  survey = sieve.survey
  for plane in 0..planes {
    node = survey.fleet.motion.turn / planes * plane
    count: Count = 1 + draw.below(8)
    expect launch_in(sieve.in_plane(node, count), count)
      == launch_in(all_openings(survey, node), count)
  }
}
