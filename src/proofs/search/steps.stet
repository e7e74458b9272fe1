// Shows that the steps which `best_step` skips are no better than those that it tries.
part of steps

proof fn first_step_has_most_room(slots: Positive, step: Positive, avoids_halfway: Bool) {
  claim longest_chain(slots, step, avoids_halfway) <= longest_chain(slots, 1, avoids_halfway)
}

proof fn ideal_is_best(shape: Shape, step: Positive, ideal: Extremes) {
  spec (long, short) = (shape.satellites.ceil_div(shape.tracks), shape.satellites / shape.tracks)

  require shape.allows(step), ideal.shortest == shape.slots() / long
  require ideal.longest == shape.slots().ceil_div(short)
    or long > short and ideal.longest == 2 * ideal.shortest

  claim not shape.gaps_with(step).is_more_even_than(ideal)

  spec gaps = shape.gaps_with(step)
  prove chain_gaps(shape.slots(), step, long).shortest == gaps.shortest
  prove chain_gaps(shape.slots(), step, short).longest == gaps.longest
  prove gaps.shortest <= ideal.shortest and gaps.longest >= shape.slots().ceil_div(short)
  if ideal.longest != shape.slots().ceil_div(short) {
    shorter_chain_joins_gaps(
      Chain { slots: shape.slots(), step, length: short },
      Chain { slots: shape.slots(), step, length: long },
    )
    prove gaps.longest >= 2 * gaps.shortest
    prove gaps.shortest * ideal.longest <= ideal.shortest * gaps.longest
  }
}

// The satellite just ahead of the missing one has to wait for the one that's behind it.
proof fn shorter_chain_joins_gaps(short: Chain, long: Chain) {
  require short.slots == long.slots, short.step == long.step, long.length == short.length + 1
  require long.length <= longest_chain(long.slots, long.step, false)
  claim short.longest() >= 2 * long.shortest()

  spec (last, wait) = (short.length, long.wait(0))
  slots_differ(long, 1)
  prove long.leads_by(1 - 0, long.step % long.slots) and wait < long.slots
  prove every next in 0..long.length {
    if long.leads_by(next - 0, wait) { next > 0 and short.wait(last - next) >= 2 * long.shortest() }
  } by {
    spec (ahead, joined) = (last - next, short.wait(last - next))
    prove every behind in 0..last {
      if short.leads_by(behind - ahead, joined) { joined >= 2 * long.shortest() }
    } by {
      leads_add(long, next, wait, behind - ahead, joined, -1)
      leads_add(long, behind - ahead, joined, next, wait, -1)
      slots_differ(long, last - behind)

      // `behind` can't come before the missing one, or the first satellite's wait would be shorter.
      prove long.is_followed(0, wait - joined) and long.is_followed(last, joined - wait)
    }
  }
}

// Returns a step that's no further than halfway, and is just as good.
spec fn Shape.mirror(self, step: Positive) -> Positive {
  if step >= @slots() { 1 } else { min(step, @slots() - step) }
}

proof fn mirror_is_as_good(shape: Shape, step: Positive) {
  require shape.allows(step)
  claim shape.allows(shape.mirror(step))
    and shape.gaps_with(shape.mirror(step)) == shape.gaps_with(step)

  spec (slots, mirror) = (shape.slots(), shape.mirror(step))
  spec (long, short) = (shape.satellites.ceil_div(shape.tracks), shape.satellites / shape.tracks)
  if step == slots {
    prove slots.gcd(slots) == slots and long == 1 and short == 1
    alone_waits_a_cycle(Chain { slots, step, length: 1 })
  } else if mirror != step {
    gcd_of_complement(step, mirror, shape.planes, shape.days)
    gcd_of_complement(step, mirror, slots, 1)
    gcd_commutes(step, slots)
    mirror_has_same_gaps(
      Chain { slots, step, length: long },
      Chain { slots, step: mirror, length: long },
    )
    mirror_has_same_gaps(
      Chain { slots, step, length: short },
      Chain { slots, step: mirror, length: short },
    )
  }
}

proof fn half_is_enough(shape: Shape, best: Choice) {
  require shape.is_best_below(best, max(shape.slots() / 2, 1) + 1)
  claim shape.is_best(best)

  prove every step in 1..shape.slots() + 1 {
    if shape.allows(step) { shape.prefers(best, step) }
  } by {
    mirror_is_as_good(shape, step)
  }
}
