// Turns the angles in a fleet's file into whole units, without rounding them.
import ./angles { Angle }
import ./bounds { TooLarge }
import ./crossings { Meeting, longitude_at, meet_at }
import ./fleet { Fleet }
import ./fraction { Fraction, Positive }
import ./motion { Motion, Satellite, Units }
import ./numbered { Numbered, is_at }
import ./ratios { Ratio }
import ./roster { Member }

// Two satellites, by their numbers, and the day and longitude of their first shared crossing.
pub data Unsafe { first: Positive, second: Positive, day: Fraction, longitude: Fraction }

// Fails with Unsafe if two of the satellites meet. The units are fine enough for `new_node` too.
pub fn fleet_of(ratio: Ratio, members: [Member], new_node: Angle? = none) -> Numbered {
  // Nothing is rounded, and each satellite keeps its number.
  claim if succeeds {
    result.fleet.motion.ratio == ratio and result.numbers.size == members.size
  }

  claim if succeeds {
    every at, member in members {
      result.numbers[at] == member.number
        and is_at(result.fleet.motion, result.fleet.satellites[at], member)
    }
  }

  // A fleet is only called unsafe if the two that are named do meet, then and there.
  claim if fails Unsafe(meeting) {
    any motion: Motion { motion.ratio == ratio and is_real(motion, members, meeting) }
  }

  motion = motion_for(ratio, members, new_node)
  satellites = members.map(member => place(motion, member))
  fleet = Fleet(motion, satellites) catch meeting {
    unsafe = Unsafe {
      first: members[meeting.first].number,
      second: members[meeting.second].number,
      day: motion.in_days(meeting.time),
      longitude: motion.in_turns(meeting.longitude),
    }

    prove is_at(motion, satellites[meeting.first], members[meeting.first])
    prove is_at(motion, satellites[meeting.second], members[meeting.second])
    prove meet_as_told(motion, satellites[meeting.first], satellites[meeting.second], unsafe)
    prove is_real(motion, members, unsafe)
    fail unsafe
  }

  Numbered { fleet, numbers: members.map(member => member.number) }
}

pub spec fn is_real(motion: Motion, members: [Member], meeting: Unsafe) -> Bool {
  any j in 0..members.size {
    any i in 0..j {
      members[i].number == meeting.first
        and members[j].number == meeting.second
        and any a: Satellite {
          any b: Satellite {
            is_at(motion, a, members[i])
              and is_at(motion, b, members[j])
              and meet_as_told(motion, a, b, meeting)
          }
        }
    }
  }
}

spec fn meet_as_told(motion: Motion, a: Satellite, b: Satellite, meeting: Unsafe) -> Bool {
  any time: Units {
    meet_at(motion, a, b, time)
      and meeting.day.equals(time * motion.ratio.days, motion.turn)
      and meeting.longitude.equals(longitude_at(motion, a, time), motion.turn)
  }
}

fn place(motion: Motion, member: Member) -> Satellite {
  claim is_at(motion, result, member)

  Satellite { node: in_units(motion, member.node), phase: in_units(motion, member.phase) }
}

// Returns the coarsest motion in which the Earth turns to each node in whole ticks, and an orbit
// reaches each phase in whole ticks. So any fleet that was listed is coarse enough to read back.
pub fn motion_for(ratio: Ratio, members: [Member], new_node: Angle?) -> Motion {
  var detail: Positive = 1
  if new_node is some(node) { detail = refine(detail, 2 * ratio.orbits, node) }
  for member in members {
    detail = refine(detail, 2 * ratio.orbits, member.node)
    detail = refine(detail, 2 * ratio.days, member.phase)
  }

  Motion(ratio, detail)
}

// Returns the least multiple of `detail` with which the angle is whole, if a turn is cut into
// `parts * detail`.
fn refine(detail: Positive, parts: Positive, angle: Fraction) -> Positive {
  pieces = detail.checked_mul(parts) else fail TooLarge {}
  detail.checked_mul(angle.denominator / angle.denominator.gcd(pieces)) else fail TooLarge {}
}

pub fn in_units(motion: Motion, angle: Angle) -> Units {
  require motion.turn % angle.denominator == 0
  claim angle.equals(result, motion.turn)

  motion.turn / angle.denominator * angle.numerator
}

// Returns the node of each plane that's in use, going east from longitude 0.
pub fn planes(fleet: Fleet) -> List<Units> {
  claim every j in 0..result.size {
    every i in 0..j { result[i] < result[j] }
  }

  claim every satellite in fleet.satellites { result.has(satellite.node) }
  claim every node in result { fleet.satellites.any(satellite => satellite.node == node) }

  var nodes = fleet.satellites.map(satellite => satellite.node)
  nodes.sort()
  nodes.dedup()
  nodes
}
