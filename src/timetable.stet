// A fleet's equator crossings, in order. Each satellite has one in each half orbit, so a long
// timetable is made a half orbit at a time.
import ./crossings { Crossing, is_on_equator, longitude_at }
import ./fleet { Fleet }
import ./fraction { Natural }
import ./motion { Motion, Units }

// A crossing by the satellite at this place in the fleet.
pub data Entry { index: Size, crossing: Crossing }

pub spec fn is_real(fleet: Fleet, entry: Entry) -> Bool {
  satellite = fleet.satellites.get(entry.index) else return false
  Crossing { time, longitude, heading } = entry.crossing
  is_on_equator(fleet.motion, satellite, time)
    and longitude == longitude_at(fleet.motion, satellite, time)
    and (heading == :north) == (fleet.motion.phase_at(satellite, time) == 0)
}

// Crossings at the same time are in order of satellite.
pub spec fn comes_before(a: Entry, b: Entry) -> Bool {
  (a.crossing.time, a.index) < (b.crossing.time, b.index)
}

// Returns the time at which a timetable stops, which is after one orbit or one cycle.
pub fn end(motion: Motion, whole_cycle: Bool) -> Units {
  claim if whole_cycle {
    result == motion.turn
  } else {
    result * motion.ratio.orbits == motion.turn
  }

  halves(motion, whole_cycle) * motion.half_orbit
}

fn halves(motion: Motion, whole_cycle: Bool) -> Natural {
  if whole_cycle { 2 * motion.ratio.orbits } else { 2 }
}

// Passes on the crossings one at a time, since a whole cycle may be too long to hold.
pub fn for_each<E>(fleet: Fleet, whole_cycle: Bool, visit: fn(Entry) fails E) fails E {
  // Each entry is a crossing in the period, and follows all those before it. So none is repeated.
  claim before pass_on(entry, _) {
    is_real(fleet, entry)
      and entry.crossing.time < end(fleet.motion, whole_cycle)
      and every pass_on(earlier, _) returned _ { comes_before(earlier, entry) }
  }

  claim if succeeds { has_passed_on_all(fleet, end(fleet.motion, whole_cycle)) }

  for half in 0..halves(fleet.motion, whole_cycle) {
    spec start = half * fleet.motion.half_orbit

    invariant every pass_on(earlier, _) returned _ { earlier.crossing.time < start }

    entries = in_half_orbit(fleet, half)
    for at, entry in entries {
      invariant has_passed_on_all(fleet, start)
      invariant every i in 0..at { was_passed_on(entries[i].index, entries[i].crossing.time) }
      invariant every pass_on(earlier, _) returned _ {
        earlier.crossing.time < start or entries[..at].has(earlier)
      }

      pass_on(entry, visit)
    }
  }
}

// A claim can't name a callback's calls, so they all go through this function.
fn pass_on<E>(entry: Entry, visit: fn(Entry) fails E) fails E { visit(entry) }

spec fn was_passed_on(index: Int, time: Int) -> Bool {
  any pass_on(entry, _) returned _ { entry.index == index and entry.crossing.time == time }
}

spec fn has_passed_on_all(fleet: Fleet, until: Int) -> Bool {
  every index, satellite in fleet.satellites {
    every time in 0..until {
      if is_on_equator(fleet.motion, satellite, time) { was_passed_on(index, time) }
    }
  }
}

fn in_half_orbit(fleet: Fleet, half: Natural) -> List<Entry> {
  require half < 2 * fleet.motion.ratio.orbits
  spec start = half * fleet.motion.half_orbit
  spec stop = (half + 1) * fleet.motion.half_orbit
  claim every entry in result {
    is_real(fleet, entry) and start <= entry.crossing.time < stop
  }

  claim every j in 0..result.size {
    every i in 0..j { comes_before(result[i], result[j]) }
  }

  // Every crossing is there, and only once.
  claim every index, satellite in fleet.satellites {
    every time in start..stop {
      if is_on_equator(fleet.motion, satellite, time) {
        result.any(entry => entry.index == index and entry.crossing.time == time)
      }
    }
  }

  claim every j in 0..result.size {
    every i in 0..j { result[i].index != result[j].index }
  }

  var entries = List<Entry>()
  for index, satellite in fleet.satellites {
    entries.push(Entry { index, crossing: crossings.in_half_orbit(fleet.motion, satellite, half) })
  }

  entries.sort_by(entry => entry.crossing.time)
  entries
}
