// Adds up the gaps along a stretch of one track. A satellite costs its gap's weight, and a price.
part of launch

spec fn cost(fleet: Fleet, satellite: Satellite, price: Int) -> Int {
  weight(wait_after(fleet, satellite)) + price
}

spec fn is_within(
  motion: Motion,
  ahead: Satellite,
  other: Satellite,
  start: Int,
  end: Int,
) -> Bool {
  any delay in start..end { motion.retraces(ahead, other, delay) }
}

// The cost of the satellites that retrace `ahead` between two delays.
spec fn cost_within(fleet: Fleet, ahead: Satellite, start: Int, end: Int, price: Int) -> Int {
  opaque
  fleet.satellites.sum(other => if is_within(fleet.motion, ahead, other, start, end) {
    cost(fleet, other, price)
  } else {
    0
  })
}

proof fn has_one_delay(motion: Motion, ahead: Satellite, other: Satellite, one: Int, two: Int) {
  require motion.retraces(ahead, other, one), motion.retraces(ahead, other, two)
  require 0 <= one < motion.turn, 0 <= two < motion.turn
  claim one == two

  delay_is_unique(motion, ahead, other, one, two)
}

proof fn costs_add(fleet: Fleet, ahead: Satellite, start: Int, middle: Int, end: Int, price: Int) {
  require 0 <= start <= middle <= end <= fleet.motion.turn
  claim cost_within(fleet, ahead, start, end, price)
    == cost_within(fleet, ahead, start, middle, price)
      + cost_within(fleet, ahead, middle, end, price)

  spec motion = fleet.motion
  prove every other in fleet.satellites {
    every one in start..middle {
      every two in middle..end {
        not (motion.retraces(ahead, other, one) and motion.retraces(ahead, other, two))
      }
    }
  } by {
    if motion.retraces(ahead, other, one) and motion.retraces(ahead, other, two) {
      has_one_delay(motion, ahead, other, one, two)
    }
  }
}

// Just one satellite is between a pass and the next, and that's its gap.
proof fn cost_of_one(fleet: Fleet, ahead: Satellite, start: Int, next: Int, price: Int) {
  require 0 <= start < next <= fleet.motion.turn,
    is_passed(fleet, ahead, start),
    is_passed(fleet, ahead, next)
  require every delay in start + 1..next { not is_passed(fleet, ahead, delay) }
  claim cost_within(fleet, ahead, start, next, price) == weight(next - start) + price

  spec motion = fleet.motion
  if fleet.satellites.find_where(other => motion.retraces(ahead, other, start)) is some(at) {
    spec one = fleet.satellites[at]
    prove every other in fleet.satellites {
      every wait in 1..next - start + 1 {
        motion.retraces(one, other, wait) == motion.retraces(ahead, other, start + wait)
      }
    } by {
      retraces_both(motion, ahead, one, start, other, wait)
    }

    wait_is_unique(fleet, one, next - start)
    prove every i, other in fleet.satellites {
      is_within(motion, ahead, other, start, next) == (i == at)
    } by {
      retraces_both(motion, ahead, one, start, other, 0)
      if motion.retraces(one, other, 0) { no_two_share_a_place(fleet, at, i) }
    }

    sum_without(fleet.satellites, at, other => if is_within(motion, ahead, other, start, next) {
      cost(fleet, other, price)
    } else {
      0
    })
  }
}

proof fn retraces_both(
  motion: Motion,
  ahead: Satellite,
  one: Satellite,
  delay: Int,
  other: Satellite,
  wait: Int,
) {
  require motion.retraces(ahead, one, delay)
  claim motion.retraces(one, other, wait) == motion.retraces(ahead, other, delay + wait)

  if motion.retraces(one, other, wait) {
    delays_add(motion, ahead, one, delay, other, wait)
  } else if motion.retraces(ahead, other, delay + wait) {
    followers_retrace(motion, ahead, one, delay, other, delay + wait, 0)
  }
}

// These are the delays between two others at which `ahead` is retraced, in order.
spec fn are_passes(fleet: Fleet, ahead: Satellite, start: Int, end: Units, picks: [Units]) -> Bool {
  (every pick in picks { start < pick < end and is_passed(fleet, ahead, pick) })
    and (every delay in start + 1..end {
      if is_passed(fleet, ahead, delay) { picks.any(pick => pick == delay) }
    })
    and every j in 0..picks.size {
      every i in 0..j { picks[i] < picks[j] }
    }
}

proof fn cost_of_passes(
  fleet: Fleet,
  ahead: Satellite,
  start: Int,
  end: Units,
  picks: [Units],
  price: Int,
) {
  require 0 <= start < end <= fleet.motion.turn,
    is_passed(fleet, ahead, start),
    is_passed(fleet, ahead, end)
  require are_passes(fleet, ahead, start, end, picks)
  decreases picks.size
  claim cost_within(fleet, ahead, start, end, price)
    == load_left(start, picks, end) + price * picks.size + price

  if picks.size > 0 {
    cost_of_one(fleet, ahead, start, picks[0], price)
    cost_of_passes(fleet, ahead, picks[0], end, picks[1..], price)
    costs_add(fleet, ahead, start, picks[0], end, price)
  }
}
