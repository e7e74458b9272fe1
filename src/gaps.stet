// How evenly the satellites on a track follow one another.
import ./fleet { Fleet, Track, is_one_track }
import ./fraction { Fraction, Natural, Positive }
import ./motion { Motion, Satellite, Units, followers_retrace }

// Returns the wait from each of a track's followers to the next, and from the last to the first.
pub fn on_track(motion: Motion, satellites: [Satellite], track: Track) -> List<Units> {
  proved require is_one_track(motion, satellites, track)
  claim result.size == track.followers.size and result.sum() == motion.turn
  claim every i in 0..result.size { is_gap(motion, satellites, track, i, result[i]) }

  followers = track.followers
  var gaps = List<Units>()
  for i in 1..followers.size {
    invariant gaps.size == i - 1 and gaps.sum() == followers[i - 1].delay - followers[0].delay

    proof followers_retrace(
      motion,
      satellites[track.leader],
      satellites[followers[i - 1].index],
      followers[i - 1].delay,
      satellites[followers[i].index],
      followers[i].delay,
      0,
    )
    gaps.push(followers[i].delay - followers[i - 1].delay)
  }

  last = followers[followers.size - 1]
  proof followers_retrace(
    motion,
    satellites[track.leader],
    satellites[last.index],
    last.delay,
    satellites[followers[0].index],
    followers[0].delay,
    1,
  )
  gaps.push(followers[0].delay + motion.turn - last.delay)
  gaps
}

// The follower after this one retraces it after `gap`.
pub spec fn is_gap(
  motion: Motion,
  satellites: [Satellite],
  track: Track,
  place: Int,
  gap: Int,
) -> Bool {
  next = if place + 1 == track.followers.size { 0 } else { place + 1 }
  is_one_track(motion, satellites, track)
    and 0 <= place < track.followers.size
    and motion.retraces(
      satellites[track.followers[place].index],
      satellites[track.followers[next].index],
      gap,
    )
}

// Returns the gaps on all of the fleet's tracks, shortest first.
pub fn in_fleet(fleet: Fleet) -> List<Units> {
  fleet.tracks.flat_map(track => on_track(fleet.motion, fleet.satellites, track)).sorted()
}

// The shortest and longest of some gaps, in any one unit.
pub data Extremes { shortest: Natural, longest: Positive }

pub fn extremes(gaps: [Units]) -> Extremes {
  require gaps.any(gap => gap > 0)
  claim gaps.any(gap => gap == result.shortest) and gaps.any(gap => gap == result.longest)
  claim every gap in gaps { result.shortest <= gap <= result.longest }

  Extremes { shortest: gaps.min() else never, longest: gaps.max() else never }
}

// This is 1 if all the gaps are equal, and nears 0 as the satellites bunch up.
pub fn Extremes.evenness(self) -> Fraction { Fraction(@shortest, @longest) }

pub fn Extremes.is_more_even_than(self, other: Extremes) -> Bool {
  i128(@shortest) * other.longest > i128(other.shortest) * @longest
}
