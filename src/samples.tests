// Builds the fleets that the modules' tests start from.
import random
import ./angles { Angle, AngleUnit }
import ./bounds { Count }
import ./fleet { Fleet }
import ./flying
import ./fraction { Positive }
import ./motion { Motion, Satellite, Units }
import ./numbered { Numbered }
import ./ratios { Ratio }
import ./roster

// Each place is a node and a phase. With 14 orbits a day and a detail of 3, a turn is 84 units, and
// so is a day.
pub fn fleet_at(places: [(Units, Units)]) -> Fleet {
  Fleet(
    Motion(Ratio { orbits: 14, days: 1 }, 3),
    places.map(((node, phase)) => Satellite { node, phase }),
  )
}

// Reads the text as a fleet's file.
pub fn from_file(
  orbits: Count,
  days: Count,
  text: Str,
  unit: AngleUnit = :turns,
  new_node: Angle? = none,
) -> Numbered {
  flying.fleet_of(Ratio { orbits, days }, roster.parse(text, unit), new_node)
}

// Draws up to `most` satellites, on a grid with this many planes and phases. On a coarse one, they
// often share a track, leave equal gaps or take each other's slots.
pub fn draw_fleet(
  edit draw: random.Rng,
  motion: Motion,
  planes: Positive,
  phases: Positive,
  most: Positive,
) -> Fleet {
  var fleet = Fleet(motion, [Satellite { node: 0, phase: 0 }])
  for _ in 0..draw.below(most) {
    satellite = Satellite {
      node: motion.turn / planes * draw.below(planes),
      phase: motion.turn / phases * draw.below(phases),
    }

    fleet = Fleet(motion, fleet.satellites + [satellite]) catch _ { continue }
  }

  fleet
}
