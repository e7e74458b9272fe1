// Shows that the satellites at the best picks are safe, and that no other launch is better.
part of launch

// The satellite is at one of the picks in these openings.
spec fn is_picked(motion: Motion, open: [Opening], picks: [List<Units>], new: Satellite) -> Bool {
  any at in 0..min(open.size, picks.size) {
    any delay in picks[at] { new == behind(motion, open[at].gap.ahead, delay) }
  }
}

spec fn are_all_picks(open: [Opening], picks: [List<Units>]) -> Bool {
  picks.size == open.size and every at, opening in open { are_picks(opening.stops, 0, picks[at]) }
}

// The new satellites are just those at the picks.
spec fn are_placed(
  motion: Motion,
  open: [Opening],
  picks: [List<Units>],
  added: [Satellite],
) -> Bool {
  (every new in added { is_picked(motion, open, picks, new) })
    and every at in 0..min(open.size, picks.size) {
      every delay in picks[at] { added.has(behind(motion, open[at].gap.ahead, delay)) }
    }
}

proof fn picks_are_passes(
  flying: Fleet,
  node: Units,
  open: [Opening],
  picks: [List<Units>],
  added: [Satellite],
  grown: Fleet,
  at: Int,
) {
  require are_openings(flying, node, open),
    are_all_picks(open, picks),
    are_placed(flying.motion, open, picks, added)
  require grown.motion == flying.motion,
    grown.satellites == flying.satellites + added,
    0 <= at < open.size
  claim are_passes(grown, open[at].gap.ahead, 0, open[at].gap.length, picks[at])

  spec (motion, opening) = (flying.motion, open[at])
  prove every pick in picks[at] { is_passed(grown, opening.gap.ahead, pick) } by {
    behind_retraces(motion, opening.gap.ahead, pick)
  }

  prove every delay in 1..opening.gap.length {
    every other in 0..open.size {
      every pick in picks[other] {
        if motion.retraces(opening.gap.ahead, behind(motion, open[other].gap.ahead, pick), delay) {
          other == at and pick == delay
        }
      }
    }
  } by {
    behind_retraces(motion, open[other].gap.ahead, pick)
    gaps_are_apart(
      flying,
      opening.gap,
      open[other].gap,
      behind(motion, open[other].gap.ahead, pick),
      delay,
      pick,
    )
  }
}

proof fn no_launch_is_better(
  flying: Fleet,
  node: Units,
  open: [Opening],
  picks: [List<Units>],
  added: [Satellite],
  grown: Fleet,
  price: Int,
  rival: Fleet,
) {
  require are_openings(flying, node, open),
    are_all_picks(open, picks),
    are_placed(flying.motion, open, picks, added)
  require every at, opening in open { are_best_at(opening.stops, picks[at], price) }
  require grown.satellites == flying.satellites + added, node < flying.motion.turn
  require is_launch(flying, grown, node),
    is_launch(flying, rival, node),
    rival.satellites.size == grown.satellites.size
  claim not (longest_first(rival) < longest_first(grown))

  prove every at, opening in open {
    cost_in(grown, opening.gap, price) <= cost_in(rival, opening.gap, price)
  } by {
    picks_are_passes(flying, node, open, picks, added, grown, at)
    ends_are_passed(flying, node, opening.gap, grown)
    cost_of_passes(grown, opening.gap.ahead, 0, opening.gap.length, picks[at], price)
    cost_of_slots(flying, node, opening, rival, price)
    prove are_stops(opening.stops)
    no_picks_cost_less(opening.stops, picks[at], price, slots_taken(rival, opening))
  }

  sum_le(
    open,
    opening => cost_in(grown, opening.gap, price),
    opening => cost_in(rival, opening.gap, price),
  )
  whole_cost(flying, node, open.map(opening => opening.gap), grown, price)
  whole_cost(flying, node, open.map(opening => opening.gap), rival, price)
  lighter_is_better(rival, grown)
}

proof fn lighter_is_better(a: Fleet, b: Fleet) {
  claim (longest_first(a) < longest_first(b)) == (load(waits(a)) < load(waits(b)))
  claim (longest_first(a) == longest_first(b)) == (load(waits(a)) == load(waits(b)))

  order_keeps_load(waits(a))
  order_keeps_load(waits(b))

  less_is_lighter(longest_first(a), longest_first(b))
}

spec fn is_fit(flying: Fleet, node: Units, new: Satellite) -> Bool {
  new.node == node
    and is_on_a_track(flying, new)
    and is_clear(flying, new)
    and crosses_on_ticks(flying.motion, new)
}

proof fn pick_is_fit(flying: Fleet, node: Units, opening: Opening, delay: Units) {
  require is_opening(flying, node, opening),
    0 < delay < opening.gap.length,
    opening.stops.has(delay)
  claim is_fit(flying, node, behind(flying.motion, opening.gap.ahead, delay))

  behind_retraces(flying.motion, opening.gap.ahead, delay)
}

proof fn picks_keep_apart(
  flying: Fleet,
  node: Units,
  open: [Opening],
  picks: [List<Units>],
  added: [Satellite],
) {
  require are_openings(flying, node, open),
    are_all_picks(open, picks),
    are_placed(flying.motion, open, picks, added)
  require added.all_distinct(new => new)
  claim every new in added { is_fit(flying, node, new) }
  claim all_keep_apart(flying.motion, flying.satellites + added)

  spec motion = flying.motion
  prove every at, opening in open {
    every delay in picks[at] {
      is_fit(flying, node, behind(motion, opening.gap.ahead, delay))
    }
  } by {
    pick_is_fit(flying, node, opening, delay)
  }

  prove every new in added {
    is_fit(flying, node, new) and new.node < motion.turn and new.phase < motion.turn
  }

  prove every j in 0..added.size {
    every i in 0..j { never_meet(motion, added[i], added[j]) }
  } by {
    plane_mates_never_meet(motion, added[i], added[j])
  }
}

proof fn pick_is_new(
  flying: Fleet,
  node: Units,
  open: [Opening],
  picks: [List<Units>],
  at: Int,
  place: Int,
) {
  require are_openings(flying, node, open),
    are_all_picks(open, picks),
    0 <= at < open.size,
    0 <= place < picks[at].size

  spec motion = flying.motion
  spec new = behind(motion, open[at].gap.ahead, picks[at][place])
  claim every other in 0..at + 1 {
    every i, delay in picks[other] {
      if new == behind(motion, open[other].gap.ahead, delay) { other == at and i == place }
    }
  } by {
    behind_retraces(motion, open[at].gap.ahead, picks[at][place])
    behind_retraces(motion, open[other].gap.ahead, delay)
    gaps_are_apart(flying, open[at].gap, open[other].gap, new, picks[at][place], delay)
  }
}
