// Shows that a pattern's satellites meet exactly when a chain is longer than `longest_chain`.
part of pattern

// Satellites of one chain meet if they're this many half cycles apart.
spec fn Pattern.meets_after(self, half_cycles: Int) -> Bool {
  half_cycles.floor_mod(2) == 0 or meets_halfway(@ratio)
}

// Divides the congruences of `are_aligned` by their common factors. `across` and `along` count the
// half turns between two satellites' nodes, and between their phases.
proof fn alignment_equations(
  pattern: Pattern,
  motion: Motion,
  slots: Int,
  spacings: Int,
  across: Int,
  along: Int,
) {
  spec (orbits, days, planes, tracks) =
    (pattern.ratio.orbits, pattern.ratio.days, pattern.planes, pattern.tracks)
  spec (delay, half) = (slots * pattern.slot_ticks(), orbits * motion.half_orbit)

  require pattern.has_motion(motion)
  require days * delay == across * half, spacings * orbits * planes - orbits * delay == along * half

  claim 2 * slots == across * planes and spacings == tracks * (across * orbits + along * days)

  cancel(2 * slots, across * planes, orbits * days * tracks)
  cancel(spacings, tracks * (across * orbits + along * days), orbits * planes)
}

// Staggering keeps different chains from meeting.
proof fn only_one_chain_aligns(
  pattern: Pattern,
  a: Int,
  b: Int,
  slots: Int,
  across: Int,
  along: Int,
) {
  spec sum = across * pattern.ratio.orbits + along * pattern.ratio.days

  require 0 <= a < pattern.tracks,
    0 <= b < pattern.tracks,
    across.floor_mod(2) == along.floor_mod(2)
  require 2 * slots == across * pattern.planes,
    pattern.half_spacings(b) - pattern.half_spacings(a) == pattern.tracks * sum

  claim a == b and sum == 0

  prove -1 <= sum <= 1
  parity_of_product(along, pattern.ratio.days)
  parity_of_product(across, pattern.planes)
  prove sum == 0
}

proof fn whole_half_cycles(pattern: Pattern, across: Int, along: Int) {
  spec (orbits, days) = (pattern.ratio.orbits, pattern.ratio.days)

  require across * orbits + along * days == 0, across.floor_mod(2) == along.floor_mod(2)

  claim across == across / days * days and pattern.meets_after(across / days)

  divides_other_factor(orbits, days, across, -along)
  spec half_cycles = across / days
  cancel(along, -half_cycles * orbits, days)
}

// No chain comes back to its first slot, or halfway from it, before `longest_chain` says.
pub proof fn meets_no_sooner(
  slots: Positive,
  step: Positive,
  halfway: Bool,
  steps: Int,
  half_cycles: Int,
) {
  require steps > 0,
    2 * steps * step == half_cycles * slots,
    half_cycles.floor_mod(2) == 0 or halfway
  claim steps >= longest_chain(slots, step, halfway)

  spec common = slots.gcd(step)
  spec (period, stride) = (slots / common, step / common)
  reduced_is_coprime(slots, step)
  divides_other_factor(stride, period, 2 * steps, half_cycles)
  spec times = 2 * steps / period
  prove 2 * steps == times * period and times >= 1
}

// Satellites that are placed like this meet only if they're on one chain, and far along it.
proof fn aligned_are_far_apart(
  pattern: Pattern,
  motion: Motion,
  satellites: [Satellite],
  i: Int,
  j: Int,
  halves: Int,
) {
  require pattern.is_fleet(motion, satellites), 0 <= i < j < satellites.size
  require are_aligned(motion, satellites[i], satellites[j], halves)
  claim not pattern.keeps_apart()

  spec (a, b) = (pattern.chain_of(i), pattern.chain_of(j))
  spec slots = pattern.slot_of(j) - pattern.slot_of(i)
  spec (across, along) =
    pattern.half_turns(motion, a, pattern.slot_of(i), b, pattern.slot_of(j), halves)
  chain_exists(pattern, i)
  chain_exists(pattern, j)
  aligned_by_half_turns(
    pattern,
    motion,
    satellites[i],
    a,
    pattern.slot_of(i),
    satellites[j],
    b,
    pattern.slot_of(j),
    halves,
  )
  only_one_chain_aligns(pattern, a, b, slots, across, along)
  whole_half_cycles(pattern, across, along)
  meets_no_sooner(
    pattern.planes * pattern.ratio.days,
    pattern.step,
    meets_halfway(pattern.ratio),
    j - i,
    across / pattern.ratio.days,
  )
}

// The half turns between the nodes of two aligned satellites, and between their phases.
spec fn Pattern.half_turns(
  self,
  motion: Motion,
  a: Int,
  a_slot: Int,
  b: Int,
  b_slot: Int,
  halves: Int,
) -> (Int, Int) {
  opaque
  Ratio { orbits, days } = @ratio
  (a_delay, b_delay) = (a_slot * @slot_ticks(), b_slot * @slot_ticks())
  shift = halves * motion.ratio.orbits * motion.half_orbit
  node_laps = laps(days * b_delay, days * a_delay + shift, motion.turn)
  phase_laps = laps(
    @first_phase(b) - orbits * b_delay,
    @first_phase(a) - orbits * a_delay + shift,
    motion.turn,
  )
  (halves + 2 * node_laps, halves + 2 * phase_laps)
}

// States `are_aligned` in terms of chains and slots.
spec fn Pattern.slots_align(
  self,
  motion: Motion,
  a: Int,
  a_slot: Int,
  b: Int,
  b_slot: Int,
  halves: Int,
) -> Bool {
  Ratio { orbits, days } = @ratio
  (a_delay, b_delay) = (a_slot * @slot_ticks(), b_slot * @slot_ticks())
  shift = halves * motion.ratio.orbits * motion.half_orbit
  (days * b_delay).floor_mod(motion.turn) == (days * a_delay + shift).floor_mod(motion.turn)
    and (@first_phase(b) - orbits * b_delay).floor_mod(motion.turn)
      == (@first_phase(a) - orbits * a_delay + shift).floor_mod(motion.turn)
}

proof fn aligned_by_slots(
  pattern: Pattern,
  motion: Motion,
  first: Satellite,
  a: Int,
  a_slot: Int,
  second: Satellite,
  b: Int,
  b_slot: Int,
  halves: Int,
) {
  require pattern.is_at(motion, first, a, a_slot), pattern.is_at(motion, second, b, b_slot)
  claim are_aligned(motion, first, second, halves)
    == pattern.slots_align(motion, a, a_slot, b, b_slot, halves)

  spec (delay, shift) =
    (a_slot * pattern.slot_ticks(), halves * motion.ratio.orbits * motion.half_orbit)
  remainders_add(first.node, shift, motion.turn)
  remainders_add(first.phase, shift, motion.turn)
  remainders_add(pattern.ratio.days * delay, shift, motion.turn)
  remainders_add(pattern.first_phase(a) - pattern.ratio.orbits * delay, shift, motion.turn)
}

proof fn aligned_by_half_turns(
  pattern: Pattern,
  motion: Motion,
  first: Satellite,
  a: Int,
  a_slot: Int,
  second: Satellite,
  b: Int,
  b_slot: Int,
  halves: Int,
) {
  spec turns = pattern.half_turns(motion, a, a_slot, b, b_slot, halves)
  spec (across, along) = (turns.0, turns.1)
  spec spacings = pattern.half_spacings(b) - pattern.half_spacings(a)

  require pattern.has_motion(motion), are_aligned(motion, first, second, halves)
  require pattern.is_at(motion, first, a, a_slot), pattern.is_at(motion, second, b, b_slot)

  claim across.floor_mod(2) == along.floor_mod(2)
    and 2 * (b_slot - a_slot) == across * pattern.planes
  claim spacings == pattern.tracks * (across * pattern.ratio.orbits + along * pattern.ratio.days)

  spec (orbits, days) = (pattern.ratio.orbits, pattern.ratio.days)
  spec (a_delay, b_delay) = (a_slot * pattern.slot_ticks(), b_slot * pattern.slot_ticks())
  spec shift = halves * motion.ratio.orbits * motion.half_orbit
  aligned_by_slots(pattern, motion, first, a, a_slot, second, b, b_slot, halves)
  to_equation(days * b_delay, days * a_delay + shift, motion.turn)
  to_equation(
    pattern.first_phase(b) - orbits * b_delay,
    pattern.first_phase(a) - orbits * a_delay + shift,
    motion.turn,
  )
  alignment_equations(pattern, motion, b_slot - a_slot, spacings, across, along)
}

proof fn half_cycles_align(pattern: Pattern, motion: Motion, slot: Int, half_cycles: Int) {
  require pattern.has_motion(motion), pattern.meets_after(half_cycles)
  require 2 * slot == half_cycles * pattern.planes * pattern.ratio.days
  claim pattern.slots_align(motion, 0, 0, 0, slot, half_cycles.floor_mod(2))

  spec (orbits, days) = (pattern.ratio.orbits, pattern.ratio.days)
  spec (delay, half, halves) =
    (slot * pattern.slot_ticks(), orbits * motion.half_orbit, half_cycles.floor_mod(2))
  spec (node_laps, phase_laps) =
    ((half_cycles * days).floor_div(2), (-half_cycles * orbits).floor_div(2))
  prove delay == half_cycles * half
  parity_of_product(half_cycles, days)
  parity_of_product(-half_cycles, orbits)
  prove half_cycles * days == 2 * node_laps + halves
    and -half_cycles * orbits == 2 * phase_laps + halves
  from_equation(days * delay, halves * half, node_laps, motion.turn)
  from_equation(-orbits * delay, halves * half, phase_laps, motion.turn)
}

// The first chain is a longest one. If that's too long, its first satellite meets a later one.
proof fn long_chain_meets(pattern: Pattern, motion: Motion, satellites: [Satellite]) {
  require pattern.is_fleet(motion, satellites), not pattern.keeps_apart()
  claim not all_keep_apart(motion, satellites)

  spec (slots, room) = (pattern.planes * pattern.ratio.days, pattern.room())
  spec common = slots.gcd(pattern.step)
  spec (period, stride) = (slots / common, pattern.step / common)
  spec half_cycles = if room == period { 2 * stride } else { stride }
  chain_fits(pattern, 0)
  chain_holds(pattern, 0, 0)
  chain_holds(pattern, 0, room)
  prove pattern.slot_of(0) == 0 and pattern.slot_of(room) == room * pattern.step
  half_cycles_align(pattern, motion, room * pattern.step, half_cycles)
  aligned_by_slots(
    pattern,
    motion,
    satellites[0],
    0,
    0,
    satellites[room],
    0,
    room * pattern.step,
    half_cycles.floor_mod(2),
  )
  aligned_meet(motion, satellites[0], satellites[room], half_cycles.floor_mod(2))
}

proof fn meeting_is_foreseen(pattern: Pattern, motion: Motion, satellites: [Satellite]) {
  require pattern.is_fleet(motion, satellites)
  claim all_keep_apart(motion, satellites) == pattern.keeps_apart()

  if pattern.keeps_apart() {
    prove every j in 0..satellites.size {
      every i in 0..j {
        every time: Int { not meet_at(motion, satellites[i], satellites[j], time) }
      }
    } by {
      if meet_at(motion, satellites[i], satellites[j], time) {
        meeting_is_aligned(motion, satellites[i], satellites[j], time)
        aligned_are_far_apart(
          pattern,
          motion,
          satellites,
          i,
          j,
          Int(not are_aligned(motion, satellites[i], satellites[j], 0)),
        )
      }
    }
  } else {
    long_chain_meets(pattern, motion, satellites)
  }
}
