// A fleet that's safe to offer, with its satellites grouped by ground track. Everything here is
// worked out from where the satellites are, and doesn't rely on how they were placed.
import ./crossings { Meeting, all_keep_apart, crosses_on_ticks, longitude_at, meet_at }
import ./motion { Motion, Satellite, Units, other_tracks_never_retrace }

// A satellite, by its place in the fleet, and how long after its track's leader it comes.
pub data Follower { index: Size, delay: Units }

// The leader is among the followers, which are in order of their delays.
pub data Track { leader: Size, followers: List<Follower> }

pub spec fn Track.has(self, index: Int) -> Bool {
  @followers.any(follower => follower.index == index)
}

pub spec fn is_one_track(motion: Motion, satellites: [Satellite], track: Track) -> Bool {
  track.leader < satellites.size
    and track.followers.size > 0
    and every follower in track.followers {
      follower.index < satellites.size
        and follower.delay < motion.turn
        and motion.retraces(satellites[track.leader], satellites[follower.index], follower.delay)
    }
    and every j in 0..track.followers.size {
      every i in 0..j { track.followers[i].index != track.followers[j].index }
    }
    and every i in 1..track.followers.size {
      track.followers[i - 1].delay <= track.followers[i].delay
    }
}

pub type Fleet {
  pub readonly motion: Motion,
  pub readonly satellites: List<Satellite>,
  pub readonly tracks: List<Track>,
}
  // No two satellites are ever at the same equator crossing together.
  claim every satellite in @satellites { crosses_on_ticks(@motion, satellite) }
  claim all_keep_apart(@motion, @satellites)
  // Satellites on one track retrace each other, and those on different tracks never do.
  claim every track in @tracks { is_one_track(@motion, @satellites, track) }
  claim every j in 0..@tracks.size {
    every i in 0..j {
      @motion.never_retraces(@satellites[@tracks[i].leader], @satellites[@tracks[j].leader])
    }
  }
  // Each satellite is on exactly one track.
  claim every index in 0..@satellites.size { @tracks.any(track => track.has(index)) }
  claim every j in 0..@tracks.size {
    every i in 0..j {
      every follower in @tracks[i].followers { not @tracks[j].has(follower.index) }
    }
  }

// Fails with a Meeting if two of the satellites share an equator crossing.
pub fn Fleet.new(motion: Motion, satellites: [Satellite]) -> Fleet {
  require satellites.all(satellite => crosses_on_ticks(motion, satellite))
  claim succeeds == all_keep_apart(motion, satellites)
  claim if succeeds { result.motion == motion and result.satellites == satellites }
  claim if fails Meeting { first, second, time, longitude } {
    first < second < satellites.size
      and meet_at(motion, satellites[first], satellites[second], time)
      and longitude == longitude_at(motion, satellites[first], time)
  }

  if crossings.find_meeting(motion, satellites) is some(meeting) { fail meeting }

  tracks = by_track(motion, satellites).map(group => follow(motion, satellites, group))
  prove every j in 0..tracks.size {
    every i in 0..j {
      motion.never_retraces(satellites[tracks[i].leader], satellites[tracks[j].leader])
    }
  } by {
    other_tracks_never_retrace(motion, satellites[tracks[i].leader], satellites[tracks[j].leader])
  }

  Fleet { motion, satellites, tracks }
}

// Returns each satellite's track, by its place in `tracks`.
pub fn Fleet.track_indexes(self) -> List<Size> {
  claim result.size == @satellites.size
  claim every index, number in result { number < @tracks.size and @tracks[number].has(index) }

  var numbers: List<Size> = List.filled(@satellites.size, 0)
  for number, track in @tracks {
    invariant every earlier in 0..number {
      every follower in @tracks[earlier].followers { numbers[follower.index] == earlier }
    }

    for follower in track.followers { numbers[follower.index] = number }
  }

  numbers
}

spec fn is_group(motion: Motion, satellites: [Satellite], group: [Size]) -> Bool {
  group.size > 0
    and every j in 0..group.size {
      every i in 0..j { group[i] != group[j] }
    }
    and every index in group { index < satellites.size }
    and every index in group {
      motion.track_of(satellites[index]) == motion.track_of(satellites[group[0]])
    }
}

// Returns the indexes of each track's satellites.
fn by_track(motion: Motion, satellites: [Satellite]) -> List<List<Size>> {
  claim every group in result { is_group(motion, satellites, group) }
  claim every j in 0..result.size {
    every i in 0..j {
      motion.track_of(satellites[result[i][0]]) != motion.track_of(satellites[result[j][0]])
    }
  }

  claim every index in 0..satellites.size { result.any(group => group.has(index)) }

  indexes: List<Size> = List.filled_by(satellites.size, index => index)
  indexes.group_by(index => motion.track_of(satellites[index])).values()
}

fn follow(motion: Motion, satellites: [Satellite], group: [Size]) -> Track {
  proved require is_group(motion, satellites, group)
  claim is_one_track(motion, satellites, result) and result.leader == group[0]
  claim every index in group { result.has(index) }
  claim every follower in result.followers { group.has(follower.index) }

  leader = group[0]
  followers = group.map(index => Follower {
    index,
    delay: motion.delay(satellites[leader], satellites[index]),
  })

  Track { leader, followers: followers.sorted_by(follower => follower.delay) }
}
