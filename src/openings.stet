// Finds where a plane has room on a fleet's tracks.
//
// The Earth turns each track under a plane once a day, so the plane has a slot on the track at one
// delay in each day. A slot is free unless a satellite there would meet one that's flying.
import ./crossings {
  aligned_meet, are_aligned, crosses_on_ticks, meet_at, meeting_is_aligned, never_meet,
  no_delay_meets,
}
import ./fleet { Fleet }
import ./gaps {
  are_on_tracks, indexes_on, is_wait, next_track_is_new, wait_after_is_wait, wait_is_unique,
}
import ./motion { Motion, Satellite, Units, retraces_by_laps }
import ./proofs/congruence { from_equation, laps, scaled_remainder, to_equation }
import ./proofs/divisors { cancel }
import ./splits { Stops }

part proofs/launch/openings

// The wait behind a flying satellite.
pub data Gap { ahead: Satellite, length: Units }

pub spec fn is_gap(fleet: Fleet, gap: Gap) -> Bool {
  fleet.satellites.has(gap.ahead)
    and gap.length <= fleet.motion.turn
    and is_wait(fleet, gap.ahead, gap.length)
}

// There's one gap behind each satellite.
pub spec fn are_gaps(fleet: Fleet, all: [Gap]) -> Bool {
  (every gap in all { is_gap(fleet, gap) })
    and all.all_distinct(gap => gap.ahead)
    and every satellite in fleet.satellites { all.any(gap => gap.ahead == satellite) }
}

// A gap, with its stops in one plane as delays after the satellite ahead.
pub data Opening { gap: Gap, stops: Stops }

// The opening is a real gap, and its slots are just the free ones.
pub spec fn is_opening(fleet: Fleet, node: Units, opening: Opening) -> Bool {
  is_gap(fleet, opening.gap)
    and opening.stops[0] == 0
    and opening.stops[opening.stops.size - 1] == opening.gap.length
    and every delay in 1..opening.gap.length {
      opening.stops.has(delay) == is_free(fleet, node, opening.gap.ahead, delay)
    }
}

// No gap has two openings.
pub spec fn are_openings(fleet: Fleet, node: Units, openings: [Opening]) -> Bool {
  (every opening in openings { is_opening(fleet, node, opening) })
    and openings.all_distinct(opening => opening.gap.ahead)
}

// A satellite with this delay would be in the plane, and would meet none of the fleet.
pub spec fn is_free(fleet: Fleet, node: Units, ahead: Satellite, delay: Int) -> Bool {
  opaque
  new = behind(fleet.motion, ahead, delay)
  new.node == node and is_clear(fleet, new)
}

pub spec fn is_clear(fleet: Fleet, new: Satellite) -> Bool {
  every flying in fleet.satellites { never_meet(fleet.motion, flying, new) }
}

pub spec fn behind(motion: Motion, ahead: Satellite, delay: Int) -> Satellite {
  time = motion.turn - delay
  Satellite { node: motion.node_at(ahead, time), phase: motion.phase_at(ahead, time) }
}

// The Earth takes whole ticks to turn to this node.
pub fn is_on_ticks(motion: Motion, node: Units) -> Bool {
  node < motion.turn and node % motion.ratio.days == 0
}

// What a launch needs to know of the flying fleet, whichever plane it goes into.
pub type Survey {
  pub readonly fleet: Fleet,
  pub readonly gaps: List<Gap>,  // in order of track and then delay
  taken: Places,
}
  claim every satellite in @fleet.satellites { is_on_ticks(@fleet.motion, satellite.node) }
  claim are_gaps(@fleet, @gaps) and are_taken(@fleet, @taken)

pub fn Survey.new(take fleet: Fleet) -> Survey {
  require fleet.satellites.all(satellite => is_on_ticks(fleet.motion, satellite.node))
  claim result.fleet == old fleet

  Survey { gaps: gaps_in(fleet), taken: taken_places(fleet), fleet }
}

// A new satellite here would meet one that's flying.
pub fn Survey.is_taken(self, new: Satellite) -> Bool {
  proved require new.node < @fleet.motion.turn, new.phase < @fleet.motion.turn
  claim result == not is_clear(@fleet, new)

  proof clear_unless_taken(@fleet, @taken, new)
  @taken.has((new.node, new.phase))
}

// Returns the gap with all of its free slots in this plane.
pub fn Survey.opening(self, gap: Gap, node: Units) -> Opening {
  proved require @gaps.has(gap), is_on_ticks(@fleet.motion, node)
  claim result.gap == gap and is_opening(@fleet, node, result)
  claim never panics

  motion = @fleet.motion
  Gap { ahead, length } = gap
  var stops: List<Units> = [0]
  var delay = (node - ahead.node).floor_mod(motion.turn) / motion.ratio.days
  proof one_slot_a_day(motion, ahead, node, 0)
  proof slot_is_alone(motion, ahead, node, delay)
  while delay < length {
    invariant stops.size > 0
      and stops[0] == 0
      and every i in 1..stops.size { stops[i - 1] < stops[i] }
    invariant every stop in stops { stop < length and (stop == 0 or stop < delay) }
    invariant has_slots_until(@fleet, node, ahead, stops, min(delay, length))

    new = trailing(motion, ahead, delay)
    proof slot_is_alone(motion, ahead, node, delay)
    prove delay > 0 or not is_clear(@fleet, new) by {
      if delay == 0 { no_delay_meets(motion, ahead, new) }
    }

    prove is_free(@fleet, node, ahead, delay) == is_clear(@fleet, new)
    prove every other in delay + 1..delay + motion.day { not is_free(@fleet, node, ahead, other) }
    if not @is_taken(new) { stops.push(delay) }
    delay += motion.day
  }

  stops.push(length)
  Opening { gap, stops }
}

fn gaps_in(fleet: Fleet) -> List<Gap> {
  claim are_gaps(fleet, result)

  var all = List<Gap>()
  spec var seen: [Int] = []
  for number, track in fleet.tracks {
    invariant are_on_tracks(fleet, seen, number) and are_behind(fleet, all, seen)

    for place, length in gaps.on_track(fleet, number) {
      invariant are_behind(fleet, all, seen + indexes_on(track)[..place])
      invariant every gap in all { is_gap(fleet, gap) }

      all.push(Gap { ahead: fleet.satellites[track.followers[place].index], length })
    }

    spec seen = seen + indexes_on(track)
  }

  proof each_has_one_gap(fleet, all, seen)
  all
}

// Each place is a node and a phase.
type Places = Set<(Units, Units)>

// Two satellites meet if they're in one place, or if they have opposite nodes and opposite phases.
// So a slot can be taken by a satellite of another track.
fn taken_places(fleet: Fleet) -> Places {
  claim are_taken(fleet, result)

  turn = fleet.motion.turn
  var taken = Places()
  for at, satellite in fleet.satellites {
    invariant every node: Units {
      every phase: Units {
        taken.has((node, phase))
          == fleet.satellites[..at].any(flying => is_in_way(fleet.motion, flying, node, phase))
      }
    }

    taken.add((satellite.node % turn, satellite.phase % turn))
    taken.add(((satellite.node + turn / 2) % turn, (satellite.phase + turn / 2) % turn))
  }

  taken
}

// Returns the satellite that retraces `ahead` after a delay. It leads by the rest of the cycle.
pub fn trailing(motion: Motion, ahead: Satellite, delay: Units) -> Satellite {
  require delay <= motion.turn
  claim result == behind(motion, ahead, delay)
  claim motion.retraces(ahead, result, delay) by { behind_retraces(motion, ahead, delay) }

  motion.advance(ahead, motion.turn - delay)
}
