// A fleet's equator crossings, in order. Each satellite has one in each half orbit, so a long
// timetable is made a half orbit at a time.
import ./crossings { Crossing, is_on_equator, longitude_at }
import ./fleet { Fleet }
import ./fraction { Natural }

// A crossing by the satellite at this place in the fleet.
pub data Entry { index: Size, crossing: Crossing }

pub spec fn is_real(fleet: Fleet, entry: Entry) -> Bool {
  satellite = fleet.satellites.get(entry.index) else return false
  Crossing { time, longitude, heading } = entry.crossing
  is_on_equator(fleet.motion, satellite, time)
    and longitude == longitude_at(fleet.motion, satellite, time)
    and (heading == :north) == (fleet.motion.phase_at(satellite, time) == 0)
}

pub fn in_half_orbit(fleet: Fleet, half: Natural) -> List<Entry> {
  require half < 2 * fleet.motion.ratio.orbits
  spec start = half * fleet.motion.half_orbit
  spec end = (half + 1) * fleet.motion.half_orbit
  claim every entry in result { is_real(fleet, entry) and start <= entry.crossing.time < end }
  claim every i in 1..result.size { result[i - 1].crossing.time <= result[i].crossing.time }

  // Every crossing is there, and only once.
  claim every index, satellite in fleet.satellites {
    every time in start..end {
      if is_on_equator(fleet.motion, satellite, time) {
        result.any(entry => entry.index == index and entry.crossing.time == time)
      }
    }
  }

  claim every j in 0..result.size {
    every i in 0..j { result[i].index != result[j].index }
  }

  var entries = List<Entry>()
  for index, satellite in fleet.satellites {
    entries.push(Entry { index, crossing: crossings.in_half_orbit(fleet.motion, satellite, half) })
  }

  entries.sort_by(entry => entry.crossing.time)
  entries
}
