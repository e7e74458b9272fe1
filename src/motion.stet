// How satellites move over the ground, and when one retraces another.
//
// Orbits are circles with one rate and one inclination, and the Earth turns once a day. To keep
// everything whole, a cycle is cut into `turn` ticks, and a full circle into `turn` units of angle.
// In each tick a satellite then advances by `ratio.orbits` units, and the Earth by `ratio.days`.
import ./bounds { TooLarge }
import ./fraction { Fraction, Natural, Positive }
import ./proofs/congruence { from_equation, laps, to_equation }
import ./proofs/divisors { divides_gcd }
import ./ratios { Ratio }

part proofs/motion

// This leaves room to add a few angles or times.
const max_turn = 1 << 60

// An angle or a time, in a Motion's units.
pub type Units = Int where 0 <= it <= max_turn

// Where a satellite is, at time 0 unless it's been advanced. `node` is the longitude at which its
// plane rises through the equator, and `phase` is how far the satellite has gone past that point.
pub data Satellite { node: Units, phase: Units }

pub type Motion {
  pub readonly ratio: Ratio,
  pub readonly turn: Units,
  pub readonly half_orbit: Units,  // the ticks from one equator crossing to the next
  pub readonly day: Units,         // the ticks in a day
  // The solution of `orbits * x - days * y == 1`, which solves the congruences for any delay.
  x: Units,
  y: Units,
}
  claim @half_orbit >= 1 and @turn == 2 * @ratio.orbits * @half_orbit
  claim @day >= 1 and @turn == @ratio.days * @day
  claim @ratio.orbits * @x - @ratio.days * @y == 1

// A day has `2 * ratio.orbits * detail` ticks.
pub fn Motion.new(ratio: Ratio, detail: Positive) -> Motion {
  claim succeeds == (ratio.orbits * ratio.days * detail <= 1 << 59)
  claim never panics
  claim if succeeds {
    result.ratio == ratio and result.half_orbit == ratio.days * detail
  }

  if detail > max_turn / (2 * ratio.orbits * ratio.days) { fail TooLarge {} }
  (x, y) = bezout(ratio)
  half_orbit = ratio.days * detail
  Motion {
    ratio,
    turn: 2 * ratio.orbits * half_orbit,
    half_orbit,
    day: 2 * ratio.orbits * detail,
    x,
    y,
  }
}

// Euclid's algorithm, which keeps each remainder as a combination of the two numbers.
fn bezout(ratio: Ratio) -> (Natural, Natural) {
  claim ratio.orbits * result.0 - ratio.days * result.1 == 1
  claim never panics
  claim terminates

  var a: Int = ratio.orbits, a_x = 1, a_y = 0
  var b: Int = ratio.days, b_x = 0, b_y = 1
  while a > 1 {
    invariant a >= 1 and a == ratio.orbits * a_x - ratio.days * a_y
    invariant b >= 1 and b == ratio.days * b_y - ratio.orbits * b_x
    invariant min(a_x, b_y) >= 1 and min(a_y, b_x) >= 0
    invariant ratio.orbits == a * b_y + b * a_y and ratio.days == a * b_x + b * a_x
    decreases a + b

    if a > b {
      times = (a - 1) / b
      a -= times * b
      a_x += times * b_x
      a_y += times * b_y
    } else {
      times = (b - 1) / a
      prove times > 0 by {
        if a == b {
          divides_gcd(ratio.orbits, ratio.days, a, b_y + a_y, b_x + a_x)
        }
      }

      b -= times * a
      b_x += times * a_x
      b_y += times * a_y
    }
  }

  (a_x, a_y)
}

pub fn Motion.in_turns(self, angle: Units) -> Fraction {
  claim result.numerator * @turn == angle * result.denominator

  Fraction(angle, @turn)
}

pub fn Motion.in_days(self, ticks: Units) -> Fraction {
  claim result.numerator * @turn == ticks * @ratio.days * result.denominator

  Fraction(ticks, @day)
}

// The next two functions are the laws of motion. Together they fix the point under a satellite.
pub spec fn Motion.phase_at(self, satellite: Satellite, time: Int) -> Int {
  (satellite.phase + @ratio.orbits * time).floor_mod(@turn)
}

pub spec fn Motion.node_at(self, satellite: Satellite, time: Int) -> Int {
  (satellite.node - @ratio.days * time).floor_mod(@turn)
}

// Returns where the satellite is at a later time.
pub fn Motion.advance(self, satellite: Satellite, time: Units) -> Satellite {
  claim result.node == @node_at(satellite, time) and result.phase == @phase_at(satellite, time)

  Satellite {
    node: Int((satellite.node - i128(@ratio.days) * time).floor_mod(@turn)),
    phase: Int((satellite.phase + i128(@ratio.orbits) * time).floor_mod(@turn)),
  }
}

// Wherever the leader is, the follower is there `delay` ticks later, and heading the same way.
pub spec fn Motion.retraces(self, leader: Satellite, follower: Satellite, delay: Int) -> Bool {
  every time: Int {
    @phase_at(follower, time + delay) == @phase_at(leader, time)
      and @node_at(follower, time + delay) == @node_at(leader, time)
  }
}

pub spec fn Motion.never_retraces(self, leader: Satellite, follower: Satellite) -> Bool {
  every delay: Int { not @retraces(leader, follower, delay) }
}

// Returns a number that names the satellite's ground track.
pub fn Motion.track_of(self, satellite: Satellite) -> Units {
  Int((i128(@ratio.orbits) * satellite.node + i128(@ratio.days) * satellite.phase) % @turn)
}

// Returns the ticks until the follower is where the leader is now. That's the solution of
//   orbits * delay = leader.phase - follower.phase
//     days * delay = follower.node - leader.node    (mod turn)
pub fn Motion.delay(self, leader: Satellite, follower: Satellite) -> Units {
  proved require @track_of(leader) == @track_of(follower)
  claim result < @turn and @retraces(leader, follower, result)

  lead = leader.phase - follower.phase
  shift = follower.node - leader.node
  solution = i128(@x) * lead - i128(@y) * shift
  delay = Int(solution.floor_mod(@turn))

  proof solution_retraces(self, leader, follower, solution, delay)
  delay
}
