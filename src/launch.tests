import random
import ./ratios { Ratio }
import ./samples { draw_fleet }

// Tries every phase in the plane, and every safe way to add to each launch that it has so far.
fn all_launches(flying: Fleet, node: Units) -> List<Fleet> {
  motion = flying.motion
  var fleets: List<Fleet> = [flying]
  for phase in 0..motion.turn by motion.ratio.orbits {
    for at in 0..fleets.size {
      grown = Fleet(motion, fleets[at].satellites + [Satellite { node, phase }]) catch _ {
        continue
      }

      if grown.tracks.size == flying.tracks.size { fleets.push(grown) }
    }
  }

  fleets
}

// Returns the indexes of the new satellites, in order of track and then delay, with those two.
fn new_places(flying: Fleet, grown: Fleet) -> List<(Size, Units, Size)> {
  var places = List<(Size, Units, Size)>()
  for number, track in grown.tracks {
    for follower in track.followers {
      if follower.index >= flying.satellites.size {
        places.push((number, follower.delay, follower.index))
      }
    }
  }

  places
}

fn best_by_trying(flying: Fleet, node: Units, count: Count) -> Launch? {
  best = try all_launches(flying, node)
    .filter(grown => grown.satellites.size == flying.satellites.size + count)
    .min_by(
      grown => (
        gaps.in_fleet(grown).reversed(),
        new_places(flying, grown).map(place => (place.0, place.1)),
      )
    )
  added = new_places(flying, best).map(place => best.satellites[place.2])
  fleet = Fleet(flying.motion, flying.satellites + added)
  Launch { node, fleet }
}

test "the candidates are what trying every launch finds" {
  var draw = random.new(each(0..150))
  (orbits, days) = [(14, 1), (15, 1), (29, 2), (43, 3), (44, 3), (57, 4)][draw.below(6)]
  motion = Motion(Ratio { orbits, days }, 2)
  fleet = draw_fleet(edit draw, motion, planes: 4, phases: 2 * days, most: 6)
  nodes: List<Units> = [2, 0, 3, 1].map(quarter => motion.turn / 4 * quarter)
  count: Count = 1 + draw.below(5)
  top: Count = 1 + draw.below(5)

  best = nodes.filter_map(node => best_by_trying(fleet, node, count))
  if best.is_empty() {
    largest = nodes.flat_map(node => all_launches(fleet, node)).map(grown => grown.satellites.size)
    room = (largest.max() else never) - fleet.satellites.size
    expect candidates(fleet, nodes, count, top) fails NoRoom { room }
  } else {
    expect candidates(fleet, nodes, count, top)
      == best
        .sorted_by(launch => (gaps.in_fleet(launch.fleet).reversed(), launch.node))
        .first_items(top)
  }
}
