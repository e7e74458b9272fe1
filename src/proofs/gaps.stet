part of gaps

spec fn next_place(track: Track, place: Int) -> Int {
  if place + 1 == track.followers.size { 0 } else { place + 1 }
}

// The difference between a follower's delay and the next one's.
spec fn gap_after(motion: Motion, track: Track, place: Int) -> Int {
  if not 0 <= place < track.followers.size { return 0 }
  lap = if place + 1 == track.followers.size { motion.turn } else { 0 }
  track.followers[next_place(track, place)].delay + lap - track.followers[place].delay
}

proof fn delays_are_in_order(fleet: Fleet, track: Track, i: Int, j: Int) {
  require is_one_track(fleet.motion, fleet.satellites, track), 0 <= i <= j < track.followers.size
  decreases j
  claim track.followers[i].delay <= track.followers[j].delay

  if i < j { delays_are_in_order(fleet, track, i, j - 1) }
}

// A satellite that retraces one of a track's followers is on that track.
proof fn retracer_is_on_track(fleet: Fleet, number: Int, index: Int, delay: Int) {
  require 0 <= number < fleet.tracks.size, 0 <= index < fleet.satellites.size
  require 0 <= delay <= 2 * fleet.motion.turn
  require fleet.motion.retraces(
    fleet.satellites[fleet.tracks[number].leader],
    fleet.satellites[index],
    delay,
  )
  claim fleet.tracks[number].has(index)

  spec motion = fleet.motion
  spec leader = fleet.satellites[fleet.tracks[number].leader]
  prove every other, track in fleet.tracks {
    every follower in track.followers {
      if follower.index == index { other == number }
    }
  } by {
    spec other_leader = fleet.satellites[track.leader]
    retracing_reverses(motion, other_leader, fleet.satellites[index], follower.delay)
    delays_add(motion, leader, fleet.satellites[index], delay, other_leader, -follower.delay)
  }
}

proof fn none_comes_sooner(fleet: Fleet, number: Int, place: Int, index: Int, sooner: Int) {
  require 0 <= number < fleet.tracks.size, 0 <= place < fleet.tracks[number].followers.size
  require 0 <= index < fleet.satellites.size
  require 0 < sooner < gap_after(fleet.motion, fleet.tracks[number], place)
  claim not fleet.motion.retraces(
    fleet.satellites[fleet.tracks[number].followers[place].index],
    fleet.satellites[index],
    sooner,
  )

  spec motion = fleet.motion
  spec track = fleet.tracks[number]
  spec leader = fleet.satellites[track.leader]
  spec ahead = track.followers[place]
  spec behind = fleet.satellites[index]
  if motion.retraces(fleet.satellites[ahead.index], behind, sooner) {
    delays_add(motion, leader, fleet.satellites[ahead.index], ahead.delay, behind, sooner)
    retracer_is_on_track(fleet, number, index, ahead.delay + sooner)
    if track.followers.find_where(follower => follower.index == index) is some(at) {
      delay_is_unique(motion, leader, behind, track.followers[at].delay, ahead.delay + sooner)
      delays_are_in_order(fleet, track, 0, at)
    }
  }
}

proof fn gap_is_wait(fleet: Fleet, number: Int, place: Int) {
  require 0 <= number < fleet.tracks.size, 0 <= place < fleet.tracks[number].followers.size

  spec track = fleet.tracks[number]
  spec gap = gap_after(fleet.motion, track, place)
  claim next_retraces(fleet.motion, fleet.satellites, track, place, gap)
  claim is_wait(fleet, fleet.satellites[track.followers[place].index], gap)

  spec motion = fleet.motion
  spec ahead = track.followers[place]
  spec behind = track.followers[next_place(track, place)]
  followers_retrace(
    motion,
    fleet.satellites[track.leader],
    fleet.satellites[ahead.index],
    ahead.delay,
    fleet.satellites[behind.index],
    behind.delay,
    if place + 1 == track.followers.size { 1 } else { 0 },
  )
  if gap == 0 {
    no_delay_meets(motion, fleet.satellites[ahead.index], fleet.satellites[behind.index])
  }

  prove every index in 0..fleet.satellites.size {
    every sooner in 1..gap {
      not motion.retraces(fleet.satellites[ahead.index], fleet.satellites[index], sooner)
    }
  } by {
    none_comes_sooner(fleet, number, place, index, sooner)
  }
}

proof fn next_pass_is_first(fleet: Fleet, ahead: Satellite, delay: Units) {
  require fleet.satellites.has(ahead), delay <= fleet.motion.turn
  decreases fleet.motion.turn - delay

  spec next = next_pass(fleet, ahead, delay)
  claim next >= delay and is_passed(fleet, ahead, next)
  claim every sooner in delay..next { not is_passed(fleet, ahead, sooner) }

  spec motion = fleet.motion
  if delay == motion.turn {
    retraces_by_laps(motion, ahead, ahead, motion.turn, motion.ratio.orbits, -motion.ratio.days)
  } else {
    next_pass_is_first(fleet, ahead, delay + 1)
  }
}

pub proof fn wait_after_is_wait(fleet: Fleet, ahead: Satellite) {
  require fleet.satellites.has(ahead)
  claim is_wait(fleet, ahead, wait_after(fleet, ahead))
    and wait_after(fleet, ahead) <= fleet.motion.turn

  next_pass_is_first(fleet, ahead, 1)
}

pub proof fn wait_is_unique(fleet: Fleet, ahead: Satellite, wait: Int) {
  require fleet.satellites.has(ahead), is_wait(fleet, ahead, wait)
  claim wait == wait_after(fleet, ahead)

  wait_after_is_wait(fleet, ahead)
}

pub spec fn indexes_on(track: Track) -> [Int] {
  track.followers.map(follower => Int(follower.index))
}

// These are the satellites of the first few tracks, once each.
pub spec fn are_on_tracks(fleet: Fleet, seen: [Int], tracks: Int) -> Bool {
  0 <= tracks <= fleet.tracks.size
    and seen.all_distinct(index => index)
    and (every index in seen {
      any number in 0..tracks { fleet.tracks[number].has(index) }
    })
    and every number in 0..tracks {
      every follower in fleet.tracks[number].followers { seen.has(follower.index) }
    }
}

spec fn are_waits(fleet: Fleet, seen: [Int], gaps: [Units]) -> Bool {
  gaps.size == seen.size and every at, index in seen {
    0 <= index < fleet.satellites.size and gaps[at] == wait_after(fleet, fleet.satellites[index])
  }
}

pub proof fn next_track_is_new(fleet: Fleet, seen: [Int], number: Int) {
  require are_on_tracks(fleet, seen, number), number < fleet.tracks.size
  claim are_on_tracks(fleet, seen + indexes_on(fleet.tracks[number]), number + 1)
}

proof fn all_waits_are_seen(fleet: Fleet, seen: [Int], gaps: [Units]) {
  require are_on_tracks(fleet, seen, fleet.tracks.size), are_waits(fleet, seen, gaps)
  claim is_permutation(gaps, waits(fleet))

  spec all = range_list(0, fleet.satellites.size)
  fills_range(seen, fleet.satellites.size)
  prove gaps == seen.map(index => wait_of(fleet, index))
  prove waits(fleet) == all.map(index => wait_of(fleet, index))
}

spec fn wait_of(fleet: Fleet, index: Int) -> Units {
  ahead = fleet.satellites.get(index) else return 0
  wait_after(fleet, ahead)
}

proof fn fills_range(indexes: [Int], size: Int) {
  require indexes.all_distinct(index => index)
  require every index in indexes { 0 <= index < size },
    every index in 0..size { indexes.has(index) }
  claim is_permutation(indexes, range_list(0, size))

  spec all = range_list(0, size)
  prove every index in indexes + all { indexes.count_of(index) == all.count_of(index) } by {
    prove all[index] == index
  }
}
