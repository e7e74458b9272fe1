// Shows that the satellites at the best picks are safe, and make the change that was worked out.
part of launch

// The satellite is at one of the picks in these openings.
spec fn is_picked(motion: Motion, open: [Opening], picks: [List<Units>], new: Satellite) -> Bool {
  any at in 0..min(open.size, picks.size) {
    any delay in picks[at] { new == behind(motion, open[at].gap.ahead, delay) }
  }
}

spec fn are_all_picks(open: [Opening], picks: [List<Units>]) -> Bool {
  picks.size == open.size and every at, opening in open { are_picks(opening.stops, 0, picks[at]) }
}

// The new satellites are just those at the picks.
spec fn are_placed(
  motion: Motion,
  open: [Opening],
  picks: [List<Units>],
  added: [Satellite],
) -> Bool {
  (every new in added { is_picked(motion, open, picks, new) })
    and every at in 0..min(open.size, picks.size) {
      every delay in picks[at] { added.has(behind(motion, open[at].gap.ahead, delay)) }
    }
}

spec fn are_all_best(open: [Opening], picks: [List<Units>], price: Int) -> Bool {
  picks.size == open.size
    and every at, opening in open { are_best_at(opening.stops, picks[at], price) }
}

// The load of the pieces into which the picks cut these gaps.
spec fn load_of_pieces(open: [Opening], picks: [List<Units>]) -> Int {
  decreases open.size

  if open.size == 0 or picks.size != open.size { return 0 }
  last = open.size - 1
  load_of_pieces(open[..last], picks[..last]) + load_left(0, picks[last], open[last].gap.length)
}

spec fn change_for(open: [Opening], picks: [List<Units>]) -> Int {
  load_of_pieces(open, picks) - load(open.map(opening => opening.gap.length))
}

proof fn extras_add(open: [Opening], picks: [List<Units>], grown: Fleet, price: Int) {
  require picks.size == open.size
  require every at, opening in open {
    extra(grown, opening.gap, price) >= extra_for(opening.gap, picks[at], price)
  }

  decreases open.size

  spec least = change_for(open, picks) + price * picks.sum(delays => delays.size)
  claim open.sum(opening => extra(grown, opening.gap, price)) >= least
  claim if (every at, opening in open {
    extra(grown, opening.gap, price) == extra_for(opening.gap, picks[at], price)
  }) {
    open.sum(opening => extra(grown, opening.gap, price)) == least
  }

  if open.size > 0 {
    extras_add(open[..open.size - 1], picks[..open.size - 1], grown, price)
  }
}

// A new satellite is only in the gap that it was picked in.
proof fn only_picks_pass(
  flying: Fleet,
  node: Units,
  open: [Opening],
  picks: [List<Units>],
  added: [Satellite],
  grown: Fleet,
  gap: Gap,
) {
  require are_openings(flying, node, open),
    are_all_picks(open, picks),
    are_placed(flying.motion, open, picks, added)
  require grown.motion == flying.motion, grown.satellites == flying.satellites + added
  require is_gap(flying, gap)
  claim every delay in 1..gap.length {
    if is_passed(grown, gap.ahead, delay) {
      any at in 0..open.size { open[at].gap.ahead == gap.ahead and picks[at].has(delay) }
    }
  }

  spec motion = flying.motion
  prove every delay in 1..gap.length {
    every other in 0..open.size {
      every pick in picks[other] {
        if motion.retraces(gap.ahead, behind(motion, open[other].gap.ahead, pick), delay) {
          open[other].gap.ahead == gap.ahead and pick == delay
        }
      }
    }
  } by {
    spec new = behind(motion, open[other].gap.ahead, pick)
    behind_retraces(motion, open[other].gap.ahead, pick)
    gaps_are_apart(flying, gap, open[other].gap, new, delay, pick)
  }
}

proof fn picks_make_their_change(
  flying: Fleet,
  node: Units,
  all: [Gap],
  open: [Opening],
  picks: [List<Units>],
  added: [Satellite],
  count: Count,
  grown: Fleet,
) {
  require are_enough(flying, node, all, open, count),
    are_all_picks(open, picks),
    are_placed(flying.motion, open, picks, added)
  require is_launch(flying, grown, node), grown.satellites == flying.satellites + added
  claim change_to(flying, grown) == change_for(open, picks)

  prove every at, opening in open {
    extra(grown, opening.gap, 0) == extra_for(opening.gap, picks[at], 0)
  } by {
    prove every pick in picks[at] { is_passed(grown, opening.gap.ahead, pick) } by {
      behind_retraces(flying.motion, opening.gap.ahead, pick)
    }

    only_picks_pass(flying, node, open, picks, added, grown, opening.gap)
    extra_of_passes(flying, node, opening.gap, grown, picks[at], 0)
  }

  prove every gap in all { is_open(open, gap) or extra(grown, gap, 0) == 0 } by {
    if not is_open(open, gap) {
      prove every opening in open { opening.gap.ahead != gap.ahead }
      only_picks_pass(flying, node, open, picks, added, grown, gap)
      extra_of_passes(flying, node, gap, grown, [], 0)
    }
  }

  whole_extra(flying, node, all, grown, 0)
  sum_over_open(all, open, gap => extra(grown, gap, 0))
  extras_add(open, picks, grown, 0)
}

proof fn lighter_is_better(a: Fleet, b: Fleet) {
  claim (longest_first(a) < longest_first(b)) == (load(waits(a)) < load(waits(b)))
  claim (longest_first(a) == longest_first(b)) == (load(waits(a)) == load(waits(b)))

  order_keeps_load(waits(a))
  order_keeps_load(waits(b))

  less_is_lighter(longest_first(a), longest_first(b))
}

spec fn is_fit(flying: Fleet, node: Units, new: Satellite) -> Bool {
  new.node == node
    and is_on_a_track(flying, new)
    and is_clear(flying, new)
    and crosses_on_ticks(flying.motion, new)
}

proof fn pick_is_fit(flying: Fleet, node: Units, opening: Opening, delay: Units) {
  require is_opening(flying, node, opening),
    0 < delay < opening.gap.length,
    opening.stops.has(delay)
  claim is_fit(flying, node, behind(flying.motion, opening.gap.ahead, delay))

  behind_retraces(flying.motion, opening.gap.ahead, delay)
}

proof fn picks_keep_apart(
  flying: Fleet,
  node: Units,
  open: [Opening],
  picks: [List<Units>],
  added: [Satellite],
) {
  require are_openings(flying, node, open),
    are_all_picks(open, picks),
    are_placed(flying.motion, open, picks, added)
  require added.all_distinct(new => new)
  claim every new in added { is_fit(flying, node, new) }
  claim all_keep_apart(flying.motion, flying.satellites + added)

  spec motion = flying.motion
  prove every at, opening in open {
    every delay in picks[at] {
      is_fit(flying, node, behind(motion, opening.gap.ahead, delay))
    }
  } by {
    pick_is_fit(flying, node, opening, delay)
  }

  prove every new in added {
    is_fit(flying, node, new) and new.node < motion.turn and new.phase < motion.turn
  }

  prove every j in 0..added.size {
    every i in 0..j { never_meet(motion, added[i], added[j]) }
  } by {
    plane_mates_never_meet(motion, added[i], added[j])
  }
}

proof fn pick_is_new(
  flying: Fleet,
  node: Units,
  open: [Opening],
  picks: [List<Units>],
  at: Int,
  place: Int,
) {
  require are_openings(flying, node, open),
    are_all_picks(open, picks),
    0 <= at < open.size,
    0 <= place < picks[at].size

  spec motion = flying.motion
  spec new = behind(motion, open[at].gap.ahead, picks[at][place])
  claim every other in 0..at + 1 {
    every i, delay in picks[other] {
      if new == behind(motion, open[other].gap.ahead, delay) { other == at and i == place }
    }
  } by {
    behind_retraces(motion, open[at].gap.ahead, picks[at][place])
    behind_retraces(motion, open[other].gap.ahead, delay)
    gaps_are_apart(flying, open[at].gap, open[other].gap, new, picks[at][place], delay)
  }
}
