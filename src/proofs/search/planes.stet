// Shows that a pattern fills its planes equally. The sets of planes get about equal shares of the
// satellites, and the chains in a set visit its planes in rotation.
part of pattern

// Counts the numbers in 0..limit that leave this remainder.
spec fn with_remainder(limit: Int, remainder: Int, modulus: Int) -> Int {
  require modulus > 0

  limit.floor_div(modulus) + if remainder < limit.floor_mod(modulus) { 1 } else { 0 }
}

proof fn one_more_number(limit: Int, remainder: Int, modulus: Int) {
  require limit >= 0, 0 <= remainder < modulus
  claim with_remainder(limit + 1, remainder, modulus)
    == with_remainder(limit, remainder, modulus) + Int(limit % modulus == remainder)
}

proof fn set_so_far(pattern: Pattern, set: Int, chains: Int) {
  spec (length, extra) = (pattern.satellites / pattern.tracks, pattern.satellites % pattern.tracks)

  require 0 <= set < pattern.sets(), chains >= 0
  decreases chains

  claim pattern.in_set(set, chains)
    == with_remainder(chains, set, pattern.sets()) * length
      + with_remainder(min(chains, extra), set, pattern.sets())

  if chains > 0 {
    set_so_far(pattern, set, chains - 1)
    one_more_number(chains - 1, set, pattern.sets())
  }
}

// The satellites that a set gets once all the chains have been dealt.
spec fn dealt(set: Int, sets: Positive, tracks: Count, satellites: Count) -> Int {
  with_remainder(tracks, set, sets) * (satellites / tracks)
    + with_remainder(satellites % tracks, set, sets)
}

proof fn first_gets_most(
  set: Int,
  sets: Positive,
  tracks: Count,
  satellites: Count,
  fewest: Int,
  most: Int,
) {
  spec (length, extra) = (satellites / tracks, satellites % tracks)

  require 0 <= set < sets, fewest == tracks / sets * length + extra / sets
  require most == tracks.ceil_div(sets) * length + extra.ceil_div(sets)

  claim fewest <= dealt(set, sets, tracks, satellites) <= most
}

proof fn rotation_is_fair(total: Int, visit: Int, round: Int, fewest: Int, most: Int) {
  require 0 <= visit < round, round * fewest <= total <= round * most
  claim fewest <= with_remainder(total, visit, round) <= most
}

// The number of planes in each set.
spec fn Pattern.round(self) -> Int { @planes / @sets() }

// How many satellites go into a plane's set before the first goes into that plane.
spec fn Pattern.first_visit(self, plane: Int) -> Int {
  (bezout_pair(@step, @planes).0 * (plane / @sets())).floor_mod(max(@round(), 1))
}

proof fn visits_rotate(pattern: Pattern, plane: Int, set: Int, count: Int) {
  require 0 <= plane < pattern.planes, 0 <= set < pattern.sets(), count >= 0
  claim pattern.round() > 0
  claim ((set + count * pattern.step) % pattern.planes == plane)
    == (set == plane % pattern.sets() and count % pattern.round() == pattern.first_visit(plane))

  spec (step, planes, sets, round) = (pattern.step, pattern.planes, pattern.sets(), pattern.round())
  spec (x, y, _) = bezout_pair(step, planes)
  spec (stride, place, slot) = (step / sets, plane / sets, set + count * step)
  bezout_gives_gcd(step, planes)
  prove step == stride * sets and planes == round * sets
  prove stride * x + round * y == 1

  // `x` undoes the stride, so the count gives the plane, and the plane gives the count.
  if slot % planes == plane {
    spec times = slot / planes
    prove plane == (count * stride - times * round) * sets + set
    division_is_unique(plane, sets, count * stride - times * round, set)
    prove count - x * place == (times * x + count * y) * round
    from_equation(count, x * place, times * x + count * y, round)
  } else if set == plane % sets and count % round == pattern.first_visit(plane) {
    spec times = laps(count, x * place, round)
    prove count == x * place + times * round
    prove count * stride - place == (times * stride - place * y) * round
    prove slot - plane == (count * stride - place) * sets
    from_equation(slot, plane, times * stride - place * y, planes)
  }
}

proof fn slot_gives_plane(
  pattern: Pattern,
  motion: Motion,
  satellite: Satellite,
  chain: Int,
  slot: Int,
) {
  require pattern.has_motion(motion), pattern.is_at(motion, satellite, chain, slot), slot >= 0
  claim every plane in 0..pattern.planes {
    pattern.is_in_plane(motion, satellite, plane) == (plane == slot % pattern.planes)
  }

  claim pattern.plane_of(motion, satellite) == slot % pattern.planes

  spec spacing = pattern.ratio.days * pattern.slot_ticks()
  motion_sizes(pattern, motion)
  scaled_remainder(slot, spacing, pattern.planes)
  prove satellite.node == spacing * (slot % pattern.planes)
}

// Counts a plane's satellites, as far as a place in a chain.
proof fn plane_so_far(
  pattern: Pattern,
  motion: Motion,
  satellites: [Satellite],
  plane: Int,
  chain: Int,
  place: Int,
) {
  spec (set, index) = (plane % pattern.sets(), pattern.chain_start(chain) + place)
  spec visits = pattern.in_set(set, chain) + if chain % pattern.sets() == set { place } else { 0 }

  require pattern.is_fleet(motion, satellites), 0 <= plane < pattern.planes, pattern.round() > 0
  require 0 <= chain < pattern.tracks,
    0 <= place <= pattern.chain_length(chain),
    0 <= index <= satellites.size
  decreases (chain, place)

  claim satellites[..index].count(satellite => pattern.is_in_plane(motion, satellite, plane))
    == with_remainder(visits, pattern.first_visit(plane), pattern.round())

  if place > 0 {
    plane_so_far(pattern, motion, satellites, plane, chain, place - 1)
    chain_holds(pattern, chain, index - 1)
    slot_gives_plane(pattern, motion, satellites[index - 1], chain, pattern.slot(chain, place - 1))
    visits_rotate(
      pattern,
      plane,
      chain % pattern.sets(),
      pattern.in_set(chain % pattern.sets(), chain) + place - 1,
    )
    if chain % pattern.sets() == set {
      one_more_number(visits - 1, pattern.first_visit(plane), pattern.round())
    }
  } else if chain > 0 {
    plane_so_far(pattern, motion, satellites, plane, chain - 1, pattern.chain_length(chain - 1))
  }
}

proof fn plane_has_fair_share(
  pattern: Pattern,
  motion: Motion,
  satellites: [Satellite],
  plane: Int,
) {
  require pattern.is_fleet(motion, satellites), 0 <= plane < pattern.planes
  claim is_fair_share(
    satellites.count(satellite => pattern.is_in_plane(motion, satellite, plane)),
    pattern.satellites,
    pattern.planes,
  )

  spec (set, last) = (plane % pattern.sets(), pattern.tracks - 1)
  prove pattern.planes == pattern.sets() * pattern.round()
  plane_so_far(pattern, motion, satellites, plane, last, pattern.chain_length(last))
  set_so_far(pattern, set, pattern.tracks)
  prove pattern.in_set(set, pattern.tracks)
    == dealt(set, pattern.sets(), pattern.tracks, pattern.satellites)
  rotation_is_fair(
    pattern.in_set(set, pattern.tracks),
    pattern.first_visit(plane),
    pattern.round(),
    pattern.satellites / pattern.planes,
    pattern.satellites.ceil_div(pattern.planes),
  )
}

proof fn planes_are_level(pattern: Pattern, fleet: Fleet) {
  require pattern.is_fleet(fleet.motion, fleet.satellites)
  claim pattern.is_spread_over_planes(fleet)

  spec (motion, satellites) = (fleet.motion, fleet.satellites)
  prove every index, satellite in satellites {
    0 <= pattern.plane_of(motion, satellite) < pattern.planes
      and pattern.is_in_plane(motion, satellite, pattern.plane_of(motion, satellite))
  } by {
    slot_gives_plane(pattern, motion, satellite, pattern.chain_of(index), pattern.slot_of(index))
  }

  prove every plane in 0..pattern.planes {
    is_fair_share(
      satellites.count(satellite => pattern.is_in_plane(motion, satellite, plane)),
      pattern.satellites,
      pattern.planes,
    )
  } by {
    plane_has_fair_share(pattern, motion, satellites, plane)
  }
}
