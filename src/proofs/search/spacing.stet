// Shows that the gaps in a built fleet are those that its chains leave in a cycle of slots.
part of pattern

spec fn Pattern.chain_for(self, chain: Int) -> Chain { @chain_of_length(@chain_length(chain)) }

proof fn placed_retraces(
  pattern: Pattern,
  motion: Motion,
  a: Satellite,
  a_slot: Int,
  b: Satellite,
  b_slot: Int,
  chain: Int,
  wait: Int,
) {
  spec slots = pattern.planes * pattern.ratio.days

  require pattern.has_motion(motion), (b_slot - a_slot).floor_mod(slots) == wait.floor_mod(slots)
  require pattern.is_at(motion, a, chain, a_slot), pattern.is_at(motion, b, chain, b_slot)

  claim motion.retraces(a, b, wait * pattern.slot_ticks())

  spec (orbits, days, ticks, turn) =
    (pattern.ratio.orbits, pattern.ratio.days, pattern.slot_ticks(), motion.turn)
  spec (first, cycles) = (pattern.first_phase(chain), laps(b_slot - a_slot, wait, slots))
  spec (a_delay, b_delay) = (a_slot * ticks, b_slot * ticks)
  spec node_laps = (days * a_delay).floor_div(turn) - (days * b_delay).floor_div(turn)
  spec phase_laps =
    (first - orbits * a_delay).floor_div(turn) - (first - orbits * b_delay).floor_div(turn)
  motion_sizes(pattern, motion)
  to_equation(b_slot - a_slot, wait, slots)
  prove b.node - a.node == days * (b_delay - a_delay) + node_laps * turn
  prove b.phase - a.phase == phase_laps * turn - orbits * (b_delay - a_delay)
  retraces_by_laps(
    motion,
    a,
    b,
    wait * ticks,
    phase_laps - orbits * cycles,
    node_laps + days * cycles,
  )
}

proof fn lead_retraces(
  pattern: Pattern,
  motion: Motion,
  satellites: [Satellite],
  i: Int,
  j: Int,
  wait: Int,
) {
  require pattern.is_fleet(motion, satellites), 0 <= i < satellites.size, 0 <= j < satellites.size
  require pattern.chain_of(i) == pattern.chain_of(j),
    pattern.chain_for(pattern.chain_of(i)).leads_by(j - i, wait)
  claim motion.retraces(satellites[i], satellites[j], wait * pattern.slot_ticks())

  placed_retraces(
    pattern,
    motion,
    satellites[i],
    pattern.slot_of(i),
    satellites[j],
    pattern.slot_of(j),
    pattern.chain_of(i),
    wait,
  )
}

proof fn no_retracing_sooner(
  pattern: Pattern,
  motion: Motion,
  satellites: [Satellite],
  i: Int,
  j: Int,
  delay: Int,
) {
  require pattern.is_fleet(motion, satellites), 0 <= i < satellites.size, 0 <= j < satellites.size
  require 0 < delay < pattern.wait_after(i) * pattern.slot_ticks()
  claim not motion.retraces(satellites[i], satellites[j], delay)

  if motion.retraces(satellites[i], satellites[j], delay) {
    spec (chain, ticks) = (pattern.chain_for(pattern.chain_of(i)), pattern.slot_ticks())
    spec start = pattern.chain_start(pattern.chain_of(i))
    spec wait = ((j - i) * pattern.step).floor_mod(chain.slots)
    retracing_shares_track(motion, satellites[i], satellites[j], delay)
    chains_share_tracks(pattern, motion, satellites, i, j)
    chain_exists(pattern, j)
    lead_retraces(pattern, motion, satellites, i, j, wait)
    delay_is_unique(motion, satellites[i], satellites[j], delay, wait * ticks)
    motion_sizes(pattern, motion)
    prove motion.turn == chain.slots * ticks
    prove delay < motion.turn and 0 <= wait * ticks < motion.turn
    prove delay == wait * ticks
    prove 0 < wait < pattern.wait_after(i)
    prove chain.is_followed(i - start, wait)
  }
}

// The slots from a satellite, by its index, to the next one.
spec fn Pattern.wait_after(self, index: Int) -> Int {
  @chain_for(@chain_of(index)).wait(index - @chain_start(@chain_of(index)))
}

proof fn wait_is_real(pattern: Pattern, fleet: Fleet, index: Int) {
  require pattern.is_fleet(fleet.motion, fleet.satellites), 0 <= index < fleet.satellites.size
  claim is_wait(fleet, fleet.satellites[index], pattern.wait_after(index) * pattern.slot_ticks())

  spec (motion, satellites, chain) = (fleet.motion, fleet.satellites, pattern.chain_of(index))
  spec (start, wait) = (pattern.chain_start(chain), pattern.wait_after(index))
  spec ticks = wait * pattern.slot_ticks()
  chain_exists(pattern, index)
  chain_fits(pattern, chain)
  prove every other in 0..pattern.chain_length(chain) {
    if pattern.chain_for(chain).leads_by(other - (index - start), wait) {
      motion.retraces(satellites[index], satellites[start + other], ticks)
    }
  } by {
    chain_holds(pattern, chain, start + other)
    lead_retraces(pattern, motion, satellites, index, start + other, wait)
  }

  prove every j in 0..satellites.size {
    every sooner in 1..ticks {
      not motion.retraces(satellites[index], satellites[j], sooner)
    }
  } by {
    no_retracing_sooner(pattern, motion, satellites, index, j, sooner)
  }
}

proof fn chain_has_wait(pattern: Pattern, fleet: Fleet, chain: Int, wait: Int) {
  require pattern.is_fleet(fleet.motion, fleet.satellites), 0 <= chain < pattern.tracks
  require any place in 0..pattern.chain_length(chain) {
    wait == pattern.chain_for(chain).wait(place)
  }

  claim any satellite in fleet.satellites { is_wait(fleet, satellite, wait * pattern.slot_ticks()) }

  chain_fits(pattern, chain)
  prove every place in 0..pattern.chain_length(chain) {
    if wait == pattern.chain_for(chain).wait(place) {
      is_wait(
        fleet,
        fleet.satellites[pattern.chain_start(chain) + place],
        wait * pattern.slot_ticks(),
      )
    }
  } by {
    chain_holds(pattern, chain, pattern.chain_start(chain) + place)
    wait_is_real(pattern, fleet, pattern.chain_start(chain) + place)
  }
}

proof fn wait_is_within(pattern: Pattern, index: Int) {
  spec (wait, ticks) = (pattern.wait_after(index), pattern.slot_ticks())

  require 0 <= index < pattern.satellites

  claim pattern.shortest_gap() * ticks <= wait * ticks <= pattern.longest_gap() * ticks

  longer_has_smaller_gaps(pattern.chain_for(pattern.tracks - 1), pattern.chain_for(0))
  prove pattern.shortest_gap() <= wait <= pattern.longest_gap()
}

proof fn gaps_are_foreseen(pattern: Pattern, fleet: Fleet) {
  require pattern.is_fleet(fleet.motion, fleet.satellites)
  claim pattern.has_its_gaps(fleet)

  spec ticks = pattern.slot_ticks()
  spec (shortest, longest) = (pattern.shortest_gap() * ticks, pattern.longest_gap() * ticks)
  motion_sizes(pattern, fleet.motion)
  chain_has_wait(pattern, fleet, 0, pattern.shortest_gap())
  chain_has_wait(pattern, fleet, pattern.tracks - 1, pattern.longest_gap())
  prove every index, satellite in fleet.satellites {
    any wait in shortest..longest + 1 { is_wait(fleet, satellite, wait) }
  } by {
    wait_is_real(pattern, fleet, index)
    wait_is_within(pattern, index)
  }
}
