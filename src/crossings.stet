// Equator crossings: when and where they happen, and whether two satellites share one.
import ./fraction { Natural }
import ./motion { Motion, Satellite, Units }
import ./proofs/congruence { from_equation, laps, remainders_add, scaled_remainder }

part proofs/crossings

pub type Heading = north | south
pub data Crossing { time: Units, longitude: Units, heading: Heading }

pub spec fn is_on_equator(motion: Motion, satellite: Satellite, time: Int) -> Bool {
  motion.phase_at(satellite, time) == 0 or 2 * motion.phase_at(satellite, time) == motion.turn
}

// This only holds on the equator, where a satellite is at its node or opposite it.
pub spec fn longitude_at(motion: Motion, satellite: Satellite, time: Int) -> Int {
  (motion.node_at(satellite, time) + motion.phase_at(satellite, time)).floor_mod(motion.turn)
}

pub spec fn meet_at(motion: Motion, a: Satellite, b: Satellite, time: Int) -> Bool {
  is_on_equator(motion, a, time)
    and is_on_equator(motion, b, time)
    and longitude_at(motion, a, time) == longitude_at(motion, b, time)
}

// Every crossing of such a satellite falls on a tick, so none can hide between two.
pub fn crosses_on_ticks(motion: Motion, satellite: Satellite) -> Bool {
  satellite.phase % motion.ratio.orbits == 0
}

// Returns the satellite's one crossing in a half orbit. Those are counted from 0, through a cycle.
pub fn in_half_orbit(motion: Motion, satellite: Satellite, half: Natural) -> Crossing {
  require crosses_on_ticks(motion, satellite), half < 2 * motion.ratio.orbits
  claim half * motion.half_orbit <= result.time < (half + 1) * motion.half_orbit
  claim result.time == half * motion.half_orbit + first_time(motion, satellite)
  claim is_on_equator(motion, satellite, result.time)
  claim result.longitude == longitude_at(motion, satellite, result.time)
  claim (result.heading == :north) == (motion.phase_at(satellite, result.time) == 0)

  // It has no other crossing in that half orbit.
  claim every time in half * motion.half_orbit..(half + 1) * motion.half_orbit {
    if is_on_equator(motion, satellite, time) { time == result.time }
  } by {
    crosses_once_in(motion, satellite, half, time)
  }

  wait = (-satellite.phase / motion.ratio.orbits).floor_mod(motion.half_orbit)
  time = half * motion.half_orbit + wait
  Satellite { node, phase } = motion.advance(satellite, time)
  longitude = (node + phase) % motion.turn
  Crossing { time, longitude, heading: if phase == 0 { :north } else { :south } }
}

// Two satellites, by their places in a list, and the first crossing that they share.
pub data Meeting { first: Size, second: Size, time: Units, longitude: Units }

pub spec fn never_meet(motion: Motion, a: Satellite, b: Satellite) -> Bool {
  every time: Int { not meet_at(motion, a, b, time) }
}

pub spec fn all_keep_apart(motion: Motion, satellites: [Satellite]) -> Bool {
  every j in 0..satellites.size {
    every i in 0..j { never_meet(motion, satellites[i], satellites[j]) }
  }
}

// Two satellites that share one crossing share them all, so it's enough to compare their first.
pub fn find_meeting(motion: Motion, satellites: [Satellite]) -> Meeting? {
  require satellites.all(satellite => crosses_on_ticks(motion, satellite))
  claim if result is none { all_keep_apart(motion, satellites) }
  claim if result is some(Meeting { first, second, time, longitude }) {
    first < second < satellites.size
      and meet_at(motion, satellites[first], satellites[second], time)
      and longitude == longitude_at(motion, satellites[first], time)
  }

  var seen = Map<(Units, Units), Size>()
  for second, satellite in satellites {
    // No two of the earlier satellites meet, and `seen` has the first crossing of each.
    invariant all_keep_apart(motion, satellites[..second])
    invariant every i in 0..second { seen.has(first_crossing(motion, satellites[i])) }
    invariant every key, i in seen {
      i < second
        and key == first_crossing(motion, satellites[i])
        and is_on_equator(motion, satellites[i], key.0)
    }

    Crossing { time, longitude, .. } = in_half_orbit(motion, satellite, 0)
    if seen.get((time, longitude)) is some(first) {
      return Meeting { first, second, time, longitude }
    }

    prove every i in 0..second { never_meet(motion, satellites[i], satellite) } by {
      other_first_crossings_never_meet(motion, satellites[i], satellite)
    }

    seen[(time, longitude)] = second
  }

  none
}
