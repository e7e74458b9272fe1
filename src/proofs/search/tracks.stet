// Shows that a fleet's tracks, which are found by measuring, are its pattern's chains.
part of pattern

proof fn track_of_chain(
  pattern: Pattern,
  motion: Motion,
  satellite: Satellite,
  chain: Int,
  slot: Int,
) {
  require pattern.has_motion(motion), pattern.is_at(motion, satellite, chain, slot)
  require 0 <= chain < pattern.tracks
  claim motion.track_of(satellite)
    == pattern.half_spacings(chain) * (pattern.ratio.orbits * pattern.ratio.days * pattern.planes)

  spec (orbits, days) = (pattern.ratio.orbits, pattern.ratio.days)
  spec delay = slot * pattern.slot_ticks()
  spec node_laps = (days * delay).floor_div(motion.turn)
  spec phase_laps = (pattern.first_phase(chain) - orbits * delay).floor_div(motion.turn)
  prove satellite.node == days * delay - node_laps * motion.turn
  from_equation(
    orbits * satellite.node + days * satellite.phase,
    days * pattern.first_phase(chain),
    -(orbits * node_laps + days * phase_laps),
    motion.turn,
  )
  spec spacing = orbits * days * pattern.planes
  prove motion.turn == 2 * pattern.tracks * spacing
  prove 0 <= pattern.half_spacings(chain) * spacing < 2 * pattern.tracks * spacing
}

proof fn spacings_differ(pattern: Pattern, a: Int, b: Int) {
  require 0 <= a < pattern.tracks, 0 <= b < pattern.tracks
  claim (pattern.half_spacings(a) == pattern.half_spacings(b)) == (a == b)
}

proof fn chains_share_tracks(
  pattern: Pattern,
  motion: Motion,
  satellites: [Satellite],
  i: Int,
  j: Int,
) {
  require pattern.is_fleet(motion, satellites), 0 <= i < satellites.size, 0 <= j < satellites.size
  claim (motion.track_of(satellites[i]) == motion.track_of(satellites[j]))
    == (pattern.chain_of(i) == pattern.chain_of(j))

  chain_exists(pattern, i)
  chain_exists(pattern, j)
  track_of_chain(pattern, motion, satellites[i], pattern.chain_of(i), pattern.slot_of(i))
  track_of_chain(pattern, motion, satellites[j], pattern.chain_of(j), pattern.slot_of(j))
  spacings_differ(pattern, pattern.chain_of(i), pattern.chain_of(j))
}

// Each track has one chain, and no two have the same.
spec fn Pattern.has_a_chain_per_track(self, fleet: Fleet) -> Bool {
  fleet.tracks.all_distinct(track => @chain_of(track.leader)) and every track in fleet.tracks {
    every follower in track.followers { @chain_of(follower.index) == @chain_of(track.leader) }
  }
}

proof fn one_chain_per_track(pattern: Pattern, fleet: Fleet) {
  require pattern.is_fleet(fleet.motion, fleet.satellites)
  claim pattern.has_a_chain_per_track(fleet)

  spec (motion, satellites, tracks) = (fleet.motion, fleet.satellites, fleet.tracks)
  prove every track in tracks {
    every follower in track.followers {
      pattern.chain_of(follower.index) == pattern.chain_of(track.leader)
    }
  } by {
    retracing_shares_track(
      motion,
      satellites[track.leader],
      satellites[follower.index],
      follower.delay,
    )
    chains_share_tracks(pattern, motion, satellites, track.leader, follower.index)
  }

  prove every j in 0..tracks.size {
    every i in 0..j {
      pattern.chain_of(tracks[i].leader) != pattern.chain_of(tracks[j].leader)
    }
  } by {
    spec (a, b) = (satellites[tracks[i].leader], satellites[tracks[j].leader])
    chains_share_tracks(pattern, motion, satellites, tracks[i].leader, tracks[j].leader)
    if motion.track_of(a) == motion.track_of(b) { prove motion.retraces(a, b, motion.delay(a, b)) }
  }
}

proof fn track_is_whole_chain(pattern: Pattern, fleet: Fleet, track: Track) {
  require fleet.satellites.size == pattern.satellites,
    pattern.has_a_chain_per_track(fleet),
    fleet.tracks.has(track)
  claim track.followers.size == pattern.chain_length(pattern.chain_of(track.leader))

  spec chain = pattern.chain_of(track.leader)
  spec (start, end) = (pattern.chain_start(chain), pattern.chain_start(chain + 1))
  spec indexes = track.followers.map(follower => Int(follower.index))
  pigeonhole_in_range(indexes, index => index, start, end)
  prove every index in start..end { indexes.has(index) } by { chain_holds(pattern, chain, index) }

  pigeonhole(range_list(start, end), index => index, indexes)
}

proof fn tracks_are_chains(pattern: Pattern, fleet: Fleet) {
  require pattern.is_fleet(fleet.motion, fleet.satellites)
  claim pattern.is_spread_over_tracks(fleet)

  one_chain_per_track(pattern, fleet)
  spec chains = fleet.tracks.map(track => pattern.chain_of(track.leader))

  pigeonhole_in_range(chains, chain => chain, 0, pattern.tracks)
  prove every chain in 0..pattern.tracks { chains.has(chain) } by {
    chain_holds(pattern, chain, pattern.chain_start(chain))
    prove fleet.tracks.any(track => track.has(pattern.chain_start(chain)))
  }

  pigeonhole(range_list(0, pattern.tracks), chain => chain, chains)
  prove every track in fleet.tracks {
    is_fair_share(track.followers.size, pattern.satellites, pattern.tracks)
  } by {
    track_is_whole_chain(pattern, fleet, track)
    chain_exists(pattern, track.leader)
  }
}

proof fn track_is_unbroken(pattern: Pattern, fleet: Fleet, track: Track, index: Int) {
  require pattern.is_fleet(fleet.motion, fleet.satellites), fleet.tracks.has(track)
  require track.has(index), track.followers.any(later => later.index > index)
  claim track.has(index + 1)

  one_chain_per_track(pattern, fleet)
  spec chain = pattern.chain_of(index)
  prove every later in track.followers {
    if later.index > index { pattern.chain_of(index + 1) == chain }
  } by {
    chain_holds(pattern, chain, later.index)
    chain_holds(pattern, chain, index + 1)
  }
}

proof fn next_is_a_step_on(
  pattern: Pattern,
  fleet: Fleet,
  track: Track,
  index: Int,
  offsets: Satellite,
) {
  require pattern.is_fleet(fleet.motion, fleet.satellites), fleet.tracks.has(track)
  require track.has(index),
    track.has(index + 1),
    pattern.is_at(fleet.motion, offsets, 0, pattern.step)
  claim is_offset(fleet.motion, fleet.satellites[index], fleet.satellites[index + 1], offsets)

  one_chain_per_track(pattern, fleet)
  spec chain = pattern.chain_of(index)
  prove pattern.chain_of(index + 1) == chain
  prove pattern.slot_of(index + 1) == pattern.slot_of(index) + pattern.step
  slots_add(
    pattern,
    fleet.motion,
    fleet.satellites[index],
    fleet.satellites[index + 1],
    offsets,
    chain,
    pattern.slot_of(index),
  )
}

proof fn slots_add(
  pattern: Pattern,
  motion: Motion,
  a: Satellite,
  b: Satellite,
  offsets: Satellite,
  chain: Int,
  slot: Int,
) {
  require pattern.is_at(motion, a, chain, slot),
    pattern.is_at(motion, b, chain, slot + pattern.step)
  require pattern.is_at(motion, offsets, 0, pattern.step)
  claim is_offset(motion, a, b, offsets)

  spec (orbits, days) = (pattern.ratio.orbits, pattern.ratio.days)
  spec (delay, wait) = (slot * pattern.slot_ticks(), pattern.step * pattern.slot_ticks())
  remainders_add(days * delay, days * wait, motion.turn)
  remainders_add(pattern.first_phase(chain) - orbits * delay, -orbits * wait, motion.turn)
}

proof fn steps_are_offsets(pattern: Pattern, fleet: Fleet, offsets: Satellite) {
  require pattern.is_fleet(fleet.motion, fleet.satellites),
    pattern.is_at(fleet.motion, offsets, 0, pattern.step)
  claim is_chained(fleet, offsets)

  prove every track in fleet.tracks {
    every index in 0..fleet.satellites.size - 1 {
      if track.has(index) and track.followers.any(later => later.index > index) {
        track.has(index + 1)
          and is_offset(fleet.motion, fleet.satellites[index], fleet.satellites[index + 1], offsets)
      }
    }
  } by {
    track_is_unbroken(pattern, fleet, track, index)
    next_is_a_step_on(pattern, fleet, track, index, offsets)
  }
}
