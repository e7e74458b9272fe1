// Finds a new satellite that comes close to another, though they never meet exactly.
import ./fleet { Fleet }
import ./motion { Motion, Satellite, Units }
import ./proofs/congruence { remainders_add }

// Two angles are near if they're less than one of these parts of a turn apart, which is 0.1 degree.
const parts = 3600

// The nodes are near and so are the phases, as they stand or with half a turn added to both.
pub spec fn nearly_meet(motion: Motion, a: Satellite, b: Satellite) -> Bool {
  turn = motion.turn
  are_near(turn, a.node, b.node) and are_near(turn, a.phase, b.phase)
    or are_near(turn, a.node + turn / 2, b.node) and are_near(turn, a.phase + turn / 2, b.phase)
}

spec fn are_near(turn: Int, a: Int, b: Int) -> Bool {
  opaque
  turn > 0 and 3600 * min((b - a).floor_mod(turn), turn - (b - a).floor_mod(turn)) < turn
}

// Two satellites, by their places in a fleet.
pub data NearMiss { first: Size, second: Size }

// The fleet's new satellites come after its `flying` ones. Of the pairs that nearly meet and have a
// new one, this returns the one with the lowest second satellite, and then the lowest first.
pub fn find(fleet: Fleet, flying: Size) -> NearMiss? {
  spec motion = fleet.motion
  spec all = fleet.satellites
  claim if result is some(NearMiss { first, second }) {
    first < second < all.size and second >= flying and nearly_meet(motion, all[first], all[second])
  }

  claim every j in flying..all.size {
    every i in 0..j {
      if nearly_meet(motion, all[i], all[j]) {
        result is some(named) and (named.second, named.first) <= (j, i)
      }
    }
  }

  claim never panics

  for second in flying..fleet.satellites.size {
    new = fleet.satellites[second]
    if fleet.satellites[..second].find_where(other => is_near_miss(fleet.motion, other, new))
        is some(first) {
      return NearMiss { first, second }
    }
  }

  none
}

fn is_near_miss(motion: Motion, a: Satellite, b: Satellite) -> Bool {
  claim result == nearly_meet(motion, a, b)

  nodes = short_way(motion, a.node, b.node)
  phases = short_way(motion, a.phase, b.phase)
  limit = motion.turn.ceil_div(parts)
  max(nodes, phases) < limit or motion.turn / 2 - min(nodes, phases) < limit
}

fn short_way(motion: Motion, a: Units, b: Units) -> Units {
  spec turn = motion.turn
  claim are_near(turn, a, b) == (3600 * result < turn)
  claim are_near(turn, a + turn / 2, b) == (3600 * (turn / 2 - result) < turn)

  eastward = (b - a).floor_mod(motion.turn)
  proof remainders_add(b - a, -turn / 2, turn)
  min(eastward, motion.turn - eastward)
}
