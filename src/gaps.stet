// How evenly the satellites on a track follow one another.
import ./crossings { no_delay_meets }
import ./fleet { Fleet, Track, is_one_track }
import ./fraction { Fraction, Natural, Positive }
import ./motion {
  Motion, Satellite, Units, delay_is_unique, delays_add, followers_retrace, retraces_by_laps,
  retracing_reverses,
}

part proofs/gaps

// Some satellite of the fleet retraces this one after `wait`, and none does so any sooner. This
// doesn't depend on how the fleet has been grouped into tracks.
pub spec fn is_wait(fleet: Fleet, ahead: Satellite, wait: Int) -> Bool {
  wait > 0
    and (any behind in fleet.satellites { fleet.motion.retraces(ahead, behind, wait) })
    and every behind in fleet.satellites {
      every sooner in 1..wait { not fleet.motion.retraces(ahead, behind, sooner) }
    }
}

// The fleet's gaps, as each satellite's wait for the next one to retrace it.
pub spec fn waits(fleet: Fleet) -> [Units] {
  fleet.satellites.map(ahead => wait_after(fleet, ahead))
}

pub spec fn wait_after(fleet: Fleet, ahead: Satellite) -> Units {
  opaque
  next_pass(fleet, ahead, 1)
}

// The first delay from this one on at which `ahead` is retraced, which takes a cycle at most.
spec fn next_pass(fleet: Fleet, ahead: Satellite, delay: Units) -> Units {
  decreases fleet.motion.turn - delay
  claim result <= fleet.motion.turn

  if delay >= fleet.motion.turn { return fleet.motion.turn }
  if is_passed(fleet, ahead, delay) { delay } else { next_pass(fleet, ahead, delay + 1) }
}

pub spec fn is_passed(fleet: Fleet, ahead: Satellite, delay: Int) -> Bool {
  any behind in fleet.satellites { fleet.motion.retraces(ahead, behind, delay) }
}

// Returns the wait from each of a track's followers to the next, and from the last to the first.
pub fn on_track(fleet: Fleet, number: Size) -> List<Units> {
  require number < fleet.tracks.size
  spec track = fleet.tracks[number]
  claim result.size == track.followers.size and result.sum() == fleet.motion.turn
  claim every i in 0..result.size {
    next_retraces(fleet.motion, fleet.satellites, track, i, result[i])
      and is_wait(fleet, fleet.satellites[track.followers[i].index], result[i])
  } by {
    gap_is_wait(fleet, number, i)
  }

  followers = fleet.tracks[number].followers
  var gaps = List<Units>()
  for i in 1..followers.size {
    invariant gaps.size == i - 1 and gaps.sum() == followers[i - 1].delay - followers[0].delay
    invariant every place, gap in gaps { gap == gap_after(fleet.motion, track, place) }

    gaps.push(followers[i].delay - followers[i - 1].delay)
  }

  gaps.push(followers[0].delay + fleet.motion.turn - followers[followers.size - 1].delay)
  gaps
}

// The follower after this one retraces it after `gap`.
pub spec fn next_retraces(
  motion: Motion,
  satellites: [Satellite],
  track: Track,
  place: Int,
  gap: Int,
) -> Bool {
  next = if place + 1 == track.followers.size { 0 } else { place + 1 }
  is_one_track(motion, satellites, track)
    and 0 <= place < track.followers.size
    and motion.retraces(
      satellites[track.followers[place].index],
      satellites[track.followers[next].index],
      gap,
    )
}

// Returns the gaps on all of the fleet's tracks, shortest first.
pub fn in_fleet(fleet: Fleet) -> List<Units> {
  claim result.is_sorted() and result.sum() == fleet.tracks.size * fleet.motion.turn

  // Each satellite's gap is there once.
  claim is_permutation(result, waits(fleet))

  var gaps = List<Units>()
  spec var seen: [Int] = []
  for number in 0..fleet.tracks.size {
    invariant are_on_tracks(fleet, seen, number) and are_waits(fleet, seen, gaps)

    more = on_track(fleet, number)
    spec indexes = indexes_on(fleet.tracks[number])
    prove are_waits(fleet, indexes, more) by {
      prove every i in 0..more.size {
        more[i] == wait_after(fleet, fleet.satellites[indexes[i]])
      } by {
        wait_is_unique(fleet, fleet.satellites[indexes[i]], more[i])
      }
    }

    spec seen = seen + indexes
    gaps.append(more)
  }

  proof all_waits_are_seen(fleet, seen, gaps)
  gaps.sort()
  gaps
}

// Returns the shortest and the longest wait that any of the fleet's satellites leaves.
pub fn extremes_in(fleet: Fleet) -> Extremes {
  claim are_extremes(fleet, result.shortest, result.longest)

  prove every ahead in fleet.satellites { is_wait(fleet, ahead, wait_after(fleet, ahead)) } by {
    wait_after_is_wait(fleet, ahead)
  }

  extremes(in_fleet(fleet))
}

pub spec fn are_extremes(fleet: Fleet, shortest: Int, longest: Int) -> Bool {
  (any satellite in fleet.satellites { is_wait(fleet, satellite, shortest) })
    and (any satellite in fleet.satellites { is_wait(fleet, satellite, longest) })
    and every satellite in fleet.satellites {
      any wait in shortest..longest + 1 { is_wait(fleet, satellite, wait) }
    }
}

// The shortest and longest of some gaps, in any one unit.
pub data Extremes { shortest: Natural, longest: Positive }

pub fn extremes(gaps: [Units]) -> Extremes {
  require gaps.any(gap => gap > 0)
  claim gaps.any(gap => gap == result.shortest) and gaps.any(gap => gap == result.longest)
  claim every gap in gaps { result.shortest <= gap <= result.longest }

  Extremes { shortest: gaps.min() else never, longest: gaps.max() else never }
}

// This is 1 if all the gaps are equal, and nears 0 as the satellites bunch up.
pub fn Extremes.evenness(self) -> Fraction {
  claim result.equals(@shortest, @longest)

  Fraction(@shortest, @longest)
}

pub fn Extremes.is_more_even_than(self, other: Extremes) -> Bool {
  // Fleets are compared by the figure that the planner is shown.
  claim result == other.evenness().is_below(@evenness())

  i128(@shortest) * other.longest > i128(other.shortest) * @longest
}
