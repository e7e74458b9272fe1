import ./crossings { Meeting }
import ./model

// Lists each satellite's node and phase, in turns.
fn angles(pattern: Pattern) -> Text {
  fleet = pattern.fleet()
  fleet.satellites
    .map(at => "{fleet.motion.in_turns(at.node)},{fleet.motion.in_turns(at.phase)}")
    .join(" ")
}

const fourteen = Ratio { orbits: 14, days: 1 }
const fifteen = Ratio { orbits: 15, days: 1 }

test "a chain puts each satellite a step behind the last" {
  expect angles(Pattern { ratio: fourteen, satellites: 3, planes: 3, tracks: 1, step: 1 })
    == "0,0 1/3,1/3 2/3,2/3"
}

test "Landsat 8 and 9 share a plane, and are eight days apart" {
  ratio = Ratio { orbits: 233, days: 16 }
  expect angles(Pattern { ratio, satellites: 2, planes: 1, tracks: 1, step: 8 }) == "0,0 0,1/2"
}

test "tracks are evenly spread" {
  expect angles(Pattern { ratio: fourteen, satellites: 4, planes: 1, tracks: 4, step: 1 })
    == "0,0 0,1/4 0,1/2 0,3/4"
}

test "tracks that would share their crossings are staggered" {
  expect angles(Pattern { ratio: fourteen, satellites: 4, planes: 2, tracks: 2, step: 1 })
    == "0,0 1/2,0 0,3/4 1/2,3/4"
}

test "with odd orbits and days, satellites half a cycle apart meet" {
  expect Pattern {
    ratio: fifteen,
    satellites: 4,
    planes: 4,
    tracks: 1,
    step: 1,
  }.fleet() fails Meeting { first: 0, second: 2, .. }
}

test "every small pattern that's safe has its tracks, and fills its planes equally" {
  ratio = each(fourteen, fifteen, Ratio { orbits: 29, days: 2 }, Ratio { orbits: 43, days: 3 })
  satellites = each(1..=12)
  for planes in 1..=satellites {
    for tracks in 1..=satellites {
      for step in 1..=planes * ratio.days {
        if not fills_planes(step, planes, tracks, satellites) { continue }
        fleet = Pattern { ratio, satellites, planes, tracks, step }.fleet() catch Meeting(_) {
          continue
        }

        expect fleet.tracks.size == tracks
        for plane in 0..planes {
          count = fleet.satellites.count(at => at.node * planes == plane * fleet.motion.turn)
          expect satellites / planes <= count <= satellites.ceil_div(planes)
        }
      }
    }
  }
}

test "a step is only ruled out if it would fill the planes unequally" {
  satellites = each(1..=20)
  for planes in 1..=satellites {
    for tracks in 1..=satellites {
      for step in 1..=planes {
        expect fills_planes(step, planes, tracks, satellites)
          == model.are_level(model.chains(1, planes, satellites, tracks, step), planes)
      }
    }
  }
}
