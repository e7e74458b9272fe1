part of crossings

spec fn first_time(motion: Motion, satellite: Satellite) -> Int {
  (-satellite.phase / motion.ratio.orbits).floor_mod(motion.half_orbit)
}

spec fn first_crossing(motion: Motion, satellite: Satellite) -> (Units, Units) {
  time = first_time(motion, satellite)
  (time, longitude_at(motion, satellite, time))
}

proof fn remainder_of_double(n: Int, modulus: Int) {
  require modulus > 0
  claim (n.floor_mod(modulus) == 0)
    == (n.floor_mod(2 * modulus) == 0 or n.floor_mod(2 * modulus) == modulus)

  spec rest = n.floor_mod(2 * modulus)
  from_equation(n, rest, 2 * n.floor_div(2 * modulus), modulus)
}

// Adding the same number to both sides doesn't change whether they're congruent.
proof fn shifted(a: Int, b: Int, shift: Int, modulus: Int) {
  require modulus > 0
  claim ((a + shift).floor_mod(modulus) == (b + shift).floor_mod(modulus))
    == (a.floor_mod(modulus) == b.floor_mod(modulus))

  if a.floor_mod(modulus) == b.floor_mod(modulus) {
    from_equation(a + shift, b + shift, laps(a, b, modulus), modulus)
  } else if (a + shift).floor_mod(modulus) == (b + shift).floor_mod(modulus) {
    from_equation(a, b, laps(a + shift, b + shift, modulus), modulus)
  }
}

proof fn crosses_each_half_orbit(motion: Motion, satellite: Satellite, time: Int) {
  require crosses_on_ticks(motion, satellite)
  claim is_on_equator(motion, satellite, time)
    == (time.floor_mod(motion.half_orbit) == first_time(motion, satellite))

  spec orbits = motion.ratio.orbits
  spec since = satellite.phase / orbits
  spec rest = (since + time).floor_mod(2 * motion.half_orbit)
  scaled_remainder(since + time, orbits, 2 * motion.half_orbit)
  prove is_on_equator(motion, satellite, time) == (rest == 0 or rest == motion.half_orbit)
  remainder_of_double(since + time, motion.half_orbit)
  prove -satellite.phase / orbits == -since
}

proof fn crosses_once_in(motion: Motion, satellite: Satellite, half: Int, time: Int) {
  require crosses_on_ticks(motion, satellite)
  require half * motion.half_orbit <= time < (half + 1) * motion.half_orbit
  claim is_on_equator(motion, satellite, time)
    == (time == half * motion.half_orbit + first_time(motion, satellite))

  crosses_each_half_orbit(motion, satellite, time)
}

proof fn longitude_drifts(motion: Motion, satellite: Satellite, time: Int) {
  claim longitude_at(motion, satellite, time)
    == (
      satellite.node + satellite.phase + (motion.ratio.orbits - motion.ratio.days) * time
    ).floor_mod(motion.turn)
}

proof fn meeting_shares_first_crossing(motion: Motion, a: Satellite, b: Satellite, time: Int) {
  require crosses_on_ticks(motion, a), crosses_on_ticks(motion, b), meet_at(motion, a, b, time)
  claim first_crossing(motion, a) == first_crossing(motion, b)

  crosses_each_half_orbit(motion, a, time)
  crosses_each_half_orbit(motion, b, time)
  spec first = first_time(motion, a)
  spec drift = motion.ratio.orbits - motion.ratio.days
  longitude_drifts(motion, a, time)
  longitude_drifts(motion, b, time)
  longitude_drifts(motion, a, first)
  longitude_drifts(motion, b, first)
  shifted(a.node + a.phase, b.node + b.phase, drift * time, motion.turn)
  shifted(a.node + a.phase, b.node + b.phase, drift * first, motion.turn)
}

proof fn other_first_crossings_never_meet(motion: Motion, a: Satellite, b: Satellite) {
  require crosses_on_ticks(motion, a), crosses_on_ticks(motion, b)
  require first_crossing(motion, a) != first_crossing(motion, b)
  claim never_meet(motion, a, b)

  prove every time: Int { not meet_at(motion, a, b, time) } by {
    if meet_at(motion, a, b, time) { meeting_shares_first_crossing(motion, a, b, time) }
  }
}

// Two satellites with no delay between them are in one place, and so meet at every crossing.
pub proof fn no_delay_meets(motion: Motion, a: Satellite, b: Satellite) {
  require crosses_on_ticks(motion, a), motion.retraces(a, b, 0)
  claim not never_meet(motion, a, b) and not never_meet(motion, b, a)

  spec time = first_time(motion, a)
  crosses_each_half_orbit(motion, a, time)
}

// `b` is some half turns from `a`, and by the same number in both node and phase.
pub spec fn are_aligned(motion: Motion, a: Satellite, b: Satellite, halves: Int) -> Bool {
  shift = halves * motion.ratio.orbits * motion.half_orbit
  (a.node + shift).floor_mod(motion.turn) == b.node.floor_mod(motion.turn)
    and (a.phase + shift).floor_mod(motion.turn) == b.phase.floor_mod(motion.turn)
}

// Only satellites that are in one place, or in opposite planes and phases, can meet.
pub proof fn meeting_is_aligned(motion: Motion, a: Satellite, b: Satellite, time: Int) {
  require meet_at(motion, a, b, time)
  claim are_aligned(motion, a, b, 0) or are_aligned(motion, a, b, 1)

  spec (orbits, days, turn) = (motion.ratio.orbits, motion.ratio.days, motion.turn)
  spec shift = if motion.phase_at(a, time) == motion.phase_at(b, time) {
    0
  } else {
    orbits * motion.half_orbit
  }

  longitude_drifts(motion, a, time)
  longitude_drifts(motion, b, time)
  shifted(a.node + a.phase, b.node + b.phase, (orbits - days) * time, turn)
  remainders_add(a.phase + orbits * time, shift, turn)
  prove (a.phase + shift + orbits * time).floor_mod(turn) == motion.phase_at(b, time)
  shifted(a.phase + shift, b.phase, orbits * time, turn)
  spec times = laps(a.node + a.phase, b.node + b.phase, turn) - laps(a.phase + shift, b.phase, turn)
  from_equation(a.node + shift, b.node, times + Int(shift > 0), turn)
}

pub proof fn aligned_meet(motion: Motion, a: Satellite, b: Satellite, halves: Int) {
  require crosses_on_ticks(motion, a), are_aligned(motion, a, b, halves), 0 <= halves <= 1
  claim not never_meet(motion, a, b)

  spec (orbits, days, turn) = (motion.ratio.orbits, motion.ratio.days, motion.turn)
  spec (time, shift) = (first_time(motion, a), halves * orbits * motion.half_orbit)
  crosses_each_half_orbit(motion, a, time)
  shifted(a.phase + shift, b.phase, orbits * time, turn)
  remainders_add(a.phase + orbits * time, shift, turn)
  prove is_on_equator(motion, b, time)
  spec times = laps(a.node + shift, b.node, turn) + laps(a.phase + shift, b.phase, turn)
  from_equation(a.node + a.phase, b.node + b.phase, times - halves, turn)
  shifted(a.node + a.phase, b.node + b.phase, (orbits - days) * time, turn)
  longitude_drifts(motion, a, time)
  prove meet_at(motion, a, b, time)
}
