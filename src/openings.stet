// Finds where a plane has room on a fleet's tracks.
//
// The Earth turns each track under a plane once a day, so the plane has a slot on the track at one
// delay in each day. A slot is free unless a satellite there would meet one that's flying.
import ./crossings {
  aligned_meet, are_aligned, crosses_on_ticks, meet_at, meeting_is_aligned, never_meet,
  no_delay_meets,
}
import ./fleet { Fleet }
import ./gaps {
  are_on_tracks, indexes_on, is_wait, next_track_is_new, wait_after_is_wait, wait_is_unique,
}
import ./motion { Motion, Satellite, Units, retraces_by_laps }
import ./proofs/congruence { from_equation, laps, scaled_remainder, to_equation }
import ./proofs/divisors { cancel }
import ./splits { Stops }

part proofs/openings

// The gap behind a flying satellite, with its stops as delays after that satellite.
pub data Opening { ahead: Satellite, stops: Stops }

pub spec fn Opening.gap(self) -> Units { @stops[@stops.size - 1] }

// The opening is a real gap, and its slots are just the free ones.
pub spec fn is_opening(fleet: Fleet, node: Units, opening: Opening) -> Bool {
  fleet.satellites.has(opening.ahead)
    and opening.stops[0] == 0
    and opening.gap() <= fleet.motion.turn
    and is_wait(fleet, opening.ahead, opening.gap())
    and every delay in 1..opening.gap() {
      opening.stops.has(delay) == is_free(fleet, node, opening.ahead, delay)
    }
}

// There's one opening behind each satellite.
pub spec fn are_openings(fleet: Fleet, node: Units, openings: [Opening]) -> Bool {
  (every opening in openings { is_opening(fleet, node, opening) })
    and openings.all_distinct(opening => opening.ahead)
    and every satellite in fleet.satellites { openings.any(opening => opening.ahead == satellite) }
}

// A satellite with this delay would be in the plane, and would meet none of the fleet.
pub spec fn is_free(fleet: Fleet, node: Units, ahead: Satellite, delay: Int) -> Bool {
  opaque
  new = behind(fleet.motion, ahead, delay)
  new.node == node and is_clear(fleet, new)
}

pub spec fn is_clear(fleet: Fleet, new: Satellite) -> Bool {
  every flying in fleet.satellites { never_meet(fleet.motion, flying, new) }
}

pub spec fn behind(motion: Motion, ahead: Satellite, delay: Int) -> Satellite {
  time = motion.turn - delay
  Satellite { node: motion.node_at(ahead, time), phase: motion.phase_at(ahead, time) }
}

// The Earth takes whole ticks to turn from this node to the plane of each of the satellites.
pub fn is_on_ticks(fleet: Fleet, node: Units) -> Bool {
  days = fleet.motion.ratio.days
  node < fleet.motion.turn
    and fleet.satellites.all(satellite => (node - satellite.node) % days == 0)
}

// Returns each of the fleet's gaps, in order of track and then delay.
pub fn in_plane(fleet: Fleet, node: Units) -> List<Opening> {
  require is_on_ticks(fleet, node)
  claim are_openings(fleet, node, result)

  taken = taken_phases(fleet, node)
  var openings = List<Opening>()
  spec var seen: [Int] = []
  for number, track in fleet.tracks {
    invariant are_on_tracks(fleet, seen, number) and are_behind(fleet, openings, seen)

    for place, gap in gaps.on_track(fleet, number) {
      invariant are_behind(fleet, openings, seen + indexes_on(track)[..place])
      invariant every opening in openings { is_opening(fleet, node, opening) }

      ahead = fleet.satellites[track.followers[place].index]
      openings.push(Opening { ahead, stops: stops_in(fleet, ahead, gap, node, taken) })
    }

    spec seen = seen + indexes_on(track)
  }

  proof each_has_one_opening(fleet, openings, seen)
  openings
}

// Two satellites meet if they're in one place, or if they have opposite nodes and opposite phases.
// So a slot can be taken by a satellite of another track.
fn taken_phases(fleet: Fleet, node: Units) -> Set<Units> {
  claim are_taken(fleet, node, result)

  turn = fleet.motion.turn
  var taken = Set<Units>()
  for at, satellite in fleet.satellites {
    invariant every phase: Units {
      taken.has(phase)
        == fleet.satellites[..at].any(flying => is_in_way(fleet.motion, flying, node, phase))
    }

    if satellite.node % turn == node { taken.add(satellite.phase % turn) }
    if (satellite.node + turn / 2) % turn == node { taken.add((satellite.phase + turn / 2) % turn) }
  }

  taken
}

fn stops_in(fleet: Fleet, ahead: Satellite, gap: Units, node: Units, taken: Set<Units>) -> Stops {
  proved require fleet.satellites.has(ahead), 0 < gap <= fleet.motion.turn
  proved require is_on_ticks(fleet, node), are_taken(fleet, node, taken)
  claim result[0] == 0 and result[result.size - 1] == gap
  claim has_slots_until(fleet, node, ahead, result, gap)
  claim never panics

  motion = fleet.motion
  var stops: List<Units> = [0]
  var delay = (node - ahead.node).floor_mod(motion.turn) / motion.ratio.days
  proof one_slot_a_day(motion, ahead, node, 0)
  proof slot_is_alone(motion, ahead, node, delay)
  while delay < gap {
    invariant stops.size > 0
      and stops[0] == 0
      and every i in 1..stops.size { stops[i - 1] < stops[i] }
    invariant every stop in stops { stop < gap and (stop == 0 or stop < delay) }
    invariant has_slots_until(fleet, node, ahead, stops, min(delay, gap))

    new = trailing(motion, ahead, delay)
    proof slot_is_alone(motion, ahead, node, delay)
    proof clear_unless_taken(fleet, taken, new)
    prove delay > 0 or not is_clear(fleet, new) by {
      if delay == 0 { no_delay_meets(motion, ahead, new) }
    }

    prove is_free(fleet, node, ahead, delay) == not taken.has(new.phase)
    prove every other in delay + 1..delay + motion.day { not is_free(fleet, node, ahead, other) }
    if not taken.has(new.phase) { stops.push(delay) }
    delay += motion.day
  }

  stops.push(gap)
  stops
}

// Returns the satellite that retraces `ahead` after a delay. It leads by the rest of the cycle.
pub fn trailing(motion: Motion, ahead: Satellite, delay: Units) -> Satellite {
  require delay <= motion.turn
  claim result == behind(motion, ahead, delay)
  claim motion.retraces(ahead, result, delay) by { behind_retraces(motion, ahead, delay) }

  motion.advance(ahead, motion.turn - delay)
}
