// Shows that a plane has one slot a day on each track, and which of them are free.
part of openings

pub proof fn behind_retraces(motion: Motion, ahead: Satellite, delay: Int) {
  spec new = behind(motion, ahead, delay)
  claim motion.retraces(ahead, new, delay)
  claim if crosses_on_ticks(motion, ahead) { crosses_on_ticks(motion, new) }

  spec (orbits, days, turn) = (motion.ratio.orbits, motion.ratio.days, motion.turn)
  spec phase_laps = (ahead.phase + orbits * (turn - delay)).floor_div(turn)
  spec node_laps = (ahead.node - days * (turn - delay)).floor_div(turn)
  retraces_by_laps(motion, ahead, new, delay, orbits - phase_laps, -days - node_laps)
}

spec fn is_in_way(motion: Motion, flying: Satellite, node: Int, phase: Int) -> Bool {
  turn = motion.turn
  flying.node % turn == node and flying.phase % turn == phase
    or (flying.node + turn / 2) % turn == node and (flying.phase + turn / 2) % turn == phase
}

proof fn meets_if_in_way(motion: Motion, flying: Satellite, new: Satellite) {
  require crosses_on_ticks(motion, flying), new.node < motion.turn, new.phase < motion.turn
  claim never_meet(motion, flying, new) == not is_in_way(motion, flying, new.node, new.phase)

  prove is_in_way(motion, flying, new.node, new.phase)
    == (are_aligned(motion, flying, new, 0) or are_aligned(motion, flying, new, 1))

  if are_aligned(motion, flying, new, 0) {
    aligned_meet(motion, flying, new, 0)
  } else if are_aligned(motion, flying, new, 1) {
    aligned_meet(motion, flying, new, 1)
  } else {
    prove every time: Int { not meet_at(motion, flying, new, time) } by {
      if meet_at(motion, flying, new, time) { meeting_is_aligned(motion, flying, new, time) }
    }
  }
}

spec fn are_taken(fleet: Fleet, taken: Places) -> Bool {
  every node: Units {
    every phase: Units {
      taken.has((node, phase))
        == fleet.satellites.any(flying => is_in_way(fleet.motion, flying, node, phase))
    }
  }
}

proof fn clear_unless_taken(fleet: Fleet, taken: Places, new: Satellite) {
  require are_taken(fleet, taken), new.node < fleet.motion.turn, new.phase < fleet.motion.turn
  claim is_clear(fleet, new) == not taken.has((new.node, new.phase))

  prove every flying in fleet.satellites {
    never_meet(fleet.motion, flying, new)
      == not is_in_way(fleet.motion, flying, new.node, new.phase)
  } by {
    meets_if_in_way(fleet.motion, flying, new)
  }
}

pub spec fn first_slot(motion: Motion, ahead: Satellite, node: Int) -> Int {
  (node - ahead.node).floor_mod(motion.turn) / motion.ratio.days
}

proof fn one_slot_a_day(motion: Motion, ahead: Satellite, node: Units, delay: Int) {
  require node < motion.turn, (node - ahead.node) % motion.ratio.days == 0
  claim 0 <= first_slot(motion, ahead, node) < motion.day
  claim (motion.node_at(ahead, motion.turn - delay) == node)
    == (delay.floor_mod(motion.day) == first_slot(motion, ahead, node))

  spec (days, turn) = (motion.ratio.days, motion.turn)
  spec ticks = (node - ahead.node) / days
  scaled_remainder(ticks, days, motion.day)
  prove first_slot(motion, ahead, node) == ticks.floor_mod(motion.day)
  spec moved = ahead.node - days * (turn - delay)
  if delay.floor_mod(motion.day) == ticks.floor_mod(motion.day) {
    from_equation(moved, node, laps(delay, ticks, motion.day) - days, turn)
  } else if moved.floor_mod(turn) == node {
    to_equation(moved, node, turn)
    spec times = laps(moved, node, turn) + days
    cancel(delay - ticks, times * motion.day, days)
  }
}

pub proof fn slot_is_alone(motion: Motion, ahead: Satellite, node: Units, delay: Int) {
  require node < motion.turn, (node - ahead.node) % motion.ratio.days == 0
  require delay.floor_mod(motion.day) == first_slot(motion, ahead, node)
  claim every other in delay - motion.day + 1..delay + motion.day {
    (motion.node_at(ahead, motion.turn - other) == node) == (other == delay)
  } by {
    one_slot_a_day(motion, ahead, node, other)
  }
}

// The stops so far are 0 and the free slots before this delay.
spec fn has_slots_until(
  fleet: Fleet,
  node: Units,
  ahead: Satellite,
  stops: [Units],
  until: Int,
) -> Bool {
  every delay in 1..until { stops.has(delay) == is_free(fleet, node, ahead, delay) }
}

// Two satellites of a fleet that are in one place are the same one.
pub proof fn no_two_share_a_place(fleet: Fleet, i: Int, j: Int) {
  require 0 <= i < fleet.satellites.size, 0 <= j < fleet.satellites.size
  require fleet.motion.retraces(fleet.satellites[i], fleet.satellites[j], 0)
  claim i == j

  no_delay_meets(fleet.motion, fleet.satellites[i], fleet.satellites[j])
}

spec fn are_behind(fleet: Fleet, all: [Gap], seen: [Int]) -> Bool {
  all.size == seen.size and every at, index in seen {
    0 <= index < fleet.satellites.size and all[at].ahead == fleet.satellites[index]
  }
}

proof fn each_has_one_gap(fleet: Fleet, all: [Gap], seen: [Int]) {
  require are_on_tracks(fleet, seen, fleet.tracks.size), are_behind(fleet, all, seen)
  claim all.all_distinct(gap => gap.ahead)
  claim every satellite in fleet.satellites { all.any(gap => gap.ahead == satellite) }

  prove every j in 0..seen.size {
    every i in 0..j { all[i].ahead != all[j].ahead }
  } by {
    if all[i].ahead == all[j].ahead { no_two_share_a_place(fleet, seen[i], seen[j]) }
  }
}

// Satellites in one plane can only meet by being in one place.
pub proof fn plane_mates_never_meet(motion: Motion, a: Satellite, b: Satellite) {
  require a.node == b.node,
    a != b,
    max(a.node, max(a.phase, b.phase)) < motion.turn,
    crosses_on_ticks(motion, a)
  claim never_meet(motion, a, b)
}
