import ./openings { all_openings }
import ./ratios { Ratio }
import ./samples { draw_fleet }
import ./splits

// Returns the room if it's too little, and otherwise each gap that's used, with its picks.
fn launch_in(open: [Opening], count: Count) -> (Int?, List<(Gap, List<Units>)>) {
  stops = open.map(opening => opening.stops)
  if splits.room(stops) < count { return (splits.room(stops), []) }
  picks = splits.best_picks(stops, count)
  (none, List.filled_by(open.size, at => (open[at].gap, picks[at])).filter(used => used.1.size > 0))
}

test "leaving gaps out changes no launch, even where several are as good" {
  var draw = random.new(each(0..300))
  planes: Positive = [2, 4, 7, 12][draw.below(4)]
  (orbits, days) = [(14, 1), (15, 1), (29, 2), (43, 3), (57, 4), (71, 5)][draw.below(6)]
  phases = days * [2, 12, 120][draw.below(3)]
  motion = Motion(Ratio { orbits, days }, planes * 60)
  sieve = Sieve(Survey(draw_fleet(edit draw, motion, planes, phases, most: 40)))
  for plane in 0..planes {
    node = motion.turn / planes * plane
    count: Count = 1 + draw.below(8)
    expect launch_in(sieve.in_plane(node, count), count)
      == launch_in(all_openings(sieve.survey, node), count)
  }
}
