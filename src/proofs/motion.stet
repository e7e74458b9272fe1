part of motion

// A sum of a satellite's angles that doesn't change as it moves.
spec fn Motion.track_sum(self, satellite: Satellite) -> Int {
  @ratio.orbits * satellite.node + @ratio.days * satellite.phase
}

proof fn solution_retraces(
  motion: Motion,
  leader: Satellite,
  follower: Satellite,
  solution: i128,
  delay: Int,
) {
  require motion.track_of(leader) == motion.track_of(follower)
  require solution
    == motion.x * (leader.phase - follower.phase) - motion.y * (follower.node - leader.node)
  require delay == solution.floor_mod(motion.turn)
  claim motion.retraces(leader, follower, delay)

  spec orbits = motion.ratio.orbits
  spec days = motion.ratio.days
  spec lead = leader.phase - follower.phase
  spec shift = follower.node - leader.node
  spec apart = laps(motion.track_sum(follower), motion.track_sum(leader), motion.turn)
  spec cycles = solution.floor_div(motion.turn)
  spec phase_laps = -(motion.y * apart + orbits * cycles)
  spec node_laps = motion.x * apart + days * cycles
  to_equation(motion.track_sum(follower), motion.track_sum(leader), motion.turn)
  prove delay == motion.x * lead - motion.y * shift - cycles * motion.turn
  prove orbits * shift - days * lead == apart * motion.turn
  prove orbits * delay - lead == phase_laps * motion.turn
  prove shift - days * delay == node_laps * motion.turn
  retraces_by_laps(motion, leader, follower, delay, phase_laps, node_laps)
}

// To retrace the leader for ever, it's enough to reach its starting place, whole turns aside.
pub proof fn retraces_by_laps(
  motion: Motion,
  leader: Satellite,
  follower: Satellite,
  delay: Int,
  phase_laps: Int,
  node_laps: Int,
) {
  require follower.phase + motion.ratio.orbits * delay - leader.phase == phase_laps * motion.turn
  require follower.node - motion.ratio.days * delay - leader.node == node_laps * motion.turn
  claim motion.retraces(leader, follower, delay)

  spec orbits = motion.ratio.orbits
  spec days = motion.ratio.days
  prove every time: Int {
    motion.phase_at(follower, time + delay) == motion.phase_at(leader, time)
  } by {
    from_equation(
      follower.phase + orbits * (time + delay),
      leader.phase + orbits * time,
      phase_laps,
      motion.turn,
    )
  }

  prove every time: Int {
    motion.node_at(follower, time + delay) == motion.node_at(leader, time)
  } by {
    from_equation(
      follower.node - days * (time + delay),
      leader.node - days * time,
      node_laps,
      motion.turn,
    )
  }
}

// Two followers of one leader retrace each other, after the difference of their delays.
pub proof fn followers_retrace(
  motion: Motion,
  leader: Satellite,
  a: Satellite,
  a_delay: Int,
  b: Satellite,
  b_delay: Int,
  cycles: Int,
) {
  require motion.retraces(leader, a, a_delay), motion.retraces(leader, b, b_delay)
  claim motion.retraces(a, b, b_delay - a_delay + cycles * motion.turn)

  spec orbits = motion.ratio.orbits
  spec days = motion.ratio.days
  prove motion.phase_at(a, 0 + a_delay) == motion.phase_at(leader, 0)
    and motion.phase_at(b, 0 + b_delay) == motion.phase_at(leader, 0)
  spec phase_laps =
    laps(b.phase + orbits * b_delay, a.phase + orbits * a_delay, motion.turn) + orbits * cycles
  spec node_laps =
    laps(b.node - days * b_delay, a.node - days * a_delay, motion.turn) - days * cycles
  retraces_by_laps(motion, a, b, b_delay - a_delay + cycles * motion.turn, phase_laps, node_laps)
}

// Only satellites with the same `track_of` can retrace each other, whatever the delay.
pub proof fn retracing_shares_track(motion: Motion, a: Satellite, b: Satellite, delay: Int) {
  require motion.retraces(a, b, delay)
  claim motion.track_of(a) == motion.track_of(b)

  // Matching at time 0 is enough, since the delay cancels out of `track_sum`.
  prove motion.phase_at(b, 0 + delay) == motion.phase_at(a, 0)
}

pub proof fn other_tracks_never_retrace(motion: Motion, a: Satellite, b: Satellite) {
  require motion.track_of(a) != motion.track_of(b)
  claim motion.never_retraces(a, b)

  prove every delay: Int { not motion.retraces(a, b, delay) } by {
    if motion.retraces(a, b, delay) { retracing_shares_track(motion, a, b, delay) }
  }
}

pub proof fn retracing_reverses(motion: Motion, a: Satellite, b: Satellite, delay: Int) {
  require motion.retraces(a, b, delay)
  claim motion.retraces(b, a, -delay)

  followers_retrace(motion, a, b, delay, a, 0, 0)
}

pub proof fn delays_add(
  motion: Motion,
  a: Satellite,
  b: Satellite,
  first: Int,
  c: Satellite,
  second: Int,
) {
  require motion.retraces(a, b, first), motion.retraces(b, c, second)
  claim motion.retraces(a, c, first + second)

  retracing_reverses(motion, a, b, first)
  followers_retrace(motion, b, a, -first, c, second, 0)
}

// A track repeats only after whole cycles, so there's one delay in each.
pub proof fn delay_is_unique(motion: Motion, a: Satellite, b: Satellite, one: Int, other: Int) {
  require motion.retraces(a, b, one), motion.retraces(a, b, other)
  claim one.floor_mod(motion.turn) == other.floor_mod(motion.turn)

  spec orbits = motion.ratio.orbits
  spec days = motion.ratio.days
  prove motion.phase_at(b, 0 + one) == motion.phase_at(a, 0)
    and motion.phase_at(b, 0 + other) == motion.phase_at(a, 0)

  // The two delays differ by whole turns of phase, and by whole turns of the Earth.
  spec phase_laps = laps(b.phase + orbits * one, b.phase + orbits * other, motion.turn)
  spec node_laps = laps(b.node - days * one, b.node - days * other, motion.turn)
  prove orbits * (one - other) == phase_laps * motion.turn
  prove days * (other - one) == node_laps * motion.turn

  // Orbits and days share no divisor, so those two multiples combine to give the difference itself.
  prove one - other == motion.x * (orbits * (one - other)) + motion.y * (days * (other - one))
  from_equation(one, other, motion.x * phase_laps + motion.y * node_laps, motion.turn)
}
