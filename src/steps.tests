import ./crossings { Meeting }
import ./gaps
import ./pattern { Pattern }
import ./ratios { Ratio, meets_halfway }

test "a chain's gaps are those that sorting its slots gives" {
  slots = each(1..=40)
  for step in 1..=slots {
    for length in 1..=longest_chain(slots, step, false) {
      taken = List.filled_by(length, i => i * step % slots).sorted() + [slots]
      between = List.filled_by(length, i => taken[i + 1] - taken[i]).sorted()
      expect chain_gaps(slots, step, length)
        == Extremes { shortest: between[0], longest: between[length - 1] }
    }
  }
}

test "five satellites in four planes are two or three slots apart" {
  expect Shape { days: 3, planes: 4, satellites: 5, tracks: 1, avoids_halfway: false }.best_step()
    == Choice { step: 5, gaps: Extremes { shortest: 2, longest: 3 } }
}

// Builds the fleet of every step, and returns the first of the most even ones that are safe.
fn best_by_building(ratio: Ratio, shape: Shape) -> Choice? {
  var best: Choice? = none
  Shape { planes, satellites, tracks, .. } = shape
  for step in 1..=planes * ratio.days {
    if not fills_planes(step, planes, tracks, satellites) { continue }
    fleet = Pattern { ratio, satellites, planes, tracks, step }.fleet() catch Meeting(_) {
      continue
    }

    measured = gaps.extremes(gaps.in_fleet(fleet).map(gap => gap * planes / fleet.motion.day))
    if best is some(other) and not other.gaps.evenness().is_below(measured.evenness()) { continue }
    best = Choice { step, gaps: measured }
  }

  best
}

test "the chosen step is the one that building every fleet finds" {
  (orbits, days) = each((14, 1), (15, 1), (29, 2), (43, 3), (44, 3), (57, 4), (71, 5))
  satellites = each(1..=12)
  ratio = Ratio { orbits, days }
  avoids_halfway = meets_halfway(ratio)
  for planes in 1..=satellites {
    for tracks in 1..=satellites {
      shape = Shape { days, planes, satellites, tracks, avoids_halfway }
      expected = best_by_building(ratio, shape)
      expect shape.best_step() == expected
      expect (expected is none)
        == (tracks < fewest_tracks(days, planes, satellites, avoids_halfway))
      if expected is some(choice) { expect not choice.gaps.is_more_even_than(shape.ideal_gaps()) }
    }
  }
}

// Otherwise the search could never settle for the fleets that it has, and would try every step.
test "no shape promises an evenness that a fleet of its size and tracks can't have" {
  satellites = each(1..=16)
  for tracks in 1..=satellites {
    var promised = List<Extremes>(), reached = List<Extremes>()
    for planes in 1..=satellites {
      for days in 1..=satellites {
        shape = Shape { days, planes, satellites, tracks, avoids_halfway: false }
        promised.push(shape.ideal_gaps())
        if shape.best_step() is some(choice) { reached.push(choice.gaps) }
      }
    }

    for ideal in promised {
      expect reached.any(real => not ideal.is_more_even_than(real))
    }
  }
}
