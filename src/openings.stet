// Finds where a plane has room on a fleet's tracks.
//
// The Earth turns each track under a plane once a day, so the plane has a slot on the track at one
// delay in each day. A slot is free unless a satellite there would meet one that's flying.
import ./fleet { Fleet }
import ./gaps
import ./motion { Motion, Satellite, Units }
import ./splits { Stops }

// The gap behind a flying satellite, with its stops as delays after that satellite.
pub data Opening { ahead: Satellite, stops: Stops }

// The Earth takes whole ticks to turn from this node to the plane of each of the satellites.
pub fn is_on_ticks(fleet: Fleet, node: Units) -> Bool {
  days = fleet.motion.ratio.days
  node < fleet.motion.turn
    and fleet.satellites.all(satellite => (node - satellite.node) % days == 0)
}

// Returns each of the fleet's gaps, in order of track and then delay.
pub fn in_plane(fleet: Fleet, node: Units) -> List<Opening> {
  require is_on_ticks(fleet, node)

  taken = taken_phases(fleet, node)
  var openings = List<Opening>()
  for number, track in fleet.tracks {
    for place, gap in gaps.on_track(fleet, number) {
      ahead = fleet.satellites[track.followers[place].index]
      openings.push(Opening { ahead, stops: stops_in(fleet.motion, ahead, gap, node, taken) })
    }
  }

  openings
}

// Two satellites meet if they're in one place, or if they have opposite nodes and opposite phases.
// So a slot can be taken by a satellite of another track.
fn taken_phases(fleet: Fleet, node: Units) -> Set<Units> {
  turn = fleet.motion.turn
  var taken = Set<Units>()
  for satellite in fleet.satellites {
    if satellite.node % turn == node { taken.add(satellite.phase % turn) }
    if (satellite.node + turn / 2) % turn == node { taken.add((satellite.phase + turn / 2) % turn) }
  }

  taken
}

fn stops_in(motion: Motion, ahead: Satellite, gap: Units, node: Units, taken: Set<Units>) -> Stops {
  var stops: List<Units> = [0]
  var delay = (node - ahead.node).floor_mod(motion.turn) / motion.ratio.days
  while delay < gap {
    if not taken.has(trailing(motion, ahead, delay).phase) { stops.push(delay) }
    delay += motion.day
  }

  stops.push(gap)
  stops
}

// Returns the satellite that retraces `ahead` after a delay. It leads by the rest of the cycle.
pub fn trailing(motion: Motion, ahead: Satellite, delay: Units) -> Satellite {
  require delay <= motion.turn

  motion.advance(ahead, motion.turn - delay)
}
