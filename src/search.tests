import ./crossings { Meeting }
import ./fraction { Fraction }
import ./model
import ./request { PlaneLimits, Rates }

fn from_14_to_15(satellites: Count, planes: PlaneLimits, tracks: Count?, top: Count) -> Request {
  rates = Rates { low: Fraction(14, 1), high: Fraction(15, 1) }
  Request { rates, satellites, planes, max_days: 3, tracks, top }
}

// Orders patterns by what their fleets are measured to be. Returns none if the fleet isn't safe.
fn measure(pattern: Pattern) -> (Int, F64, Int, Int, Int)? {
  fleet = pattern.fleet() catch Meeting(_) { return none }
  all = gaps.in_fleet(fleet)
  spread = F64(all[all.size - 1]) / F64(all[0])
  (fleet.tracks.size, spread, pattern.ratio.days, pattern.planes, pattern.ratio.orbits)
}

// Builds every fleet that `from_14_to_15` allows.
fn best_by_building(wanted: Request) -> List<Pattern> {
  var winners = List<Pattern>()
  for (orbits, days) in [(14, 1), (15, 1), (29, 2), (43, 3), (44, 3)] {
    for planes in wanted.planes.low..=min(wanted.planes.high, wanted.satellites) {
      var safe = List<Pattern>()
      for tracks in 1..=wanted.satellites {
        if wanted.tracks is some(count) and count != tracks { continue }
        for step in 1..=planes * days {
          chains = model.chains(days, planes, wanted.satellites, tracks, step)
          if not model.are_level(chains, planes) { continue }
          candidate = Pattern {
            ratio: Ratio { orbits, days },
            satellites: wanted.satellites,
            planes,
            tracks,
            step,
          }

          if measure(candidate) is not none { safe.push(candidate) }
        }
      }

      if safe.min_by(candidate => measure(candidate) else panic("it's safe")) is some(best) {
        winners.push(best)
      }
    }
  }

  winners.sorted_by(candidate => measure(candidate) else panic("it's safe")).first_items(wanted.top)
}

test "the search finds what building every fleet finds" {
  satellites = each(2..=10)
  planes = each(
    PlaneLimits { low: 1, high: 12 },
    PlaneLimits { low: 2, high: 4 },
    PlaneLimits { low: 2, high: 2 },
  )
  wanted = from_14_to_15(satellites, planes, Count.of(each(0, 1, 2)), each(1, 3, 100))
  found = find(wanted)
  expect found.offered == best_by_building(wanted)
  for candidate in found.rejected { expect candidate.fleet() fails Meeting { .. } }
}

test "one satellite is a fleet" {
  found = find(from_14_to_15(1, PlaneLimits { low: 1, high: 3 }, none, 10)).offered
  expect found.map(one => "{one.ratio}") == ["14/1", "15/1", "29/2", "43/3", "44/3"]
}

test "a rejected fleet is only mentioned if it would have been listed" {
  planes = PlaneLimits { low: 2, high: 3 }
  expect find(from_14_to_15(6, planes, none, 1)).rejected == []
  expect find(from_14_to_15(6, planes, none, 2)).rejected.map(one => "{one.ratio}") == ["43/3"]
  expect find(from_14_to_15(6, planes, none, 10)).rejected.map(one => "{one.ratio}")
    == ["43/3", "15/1"]
}
