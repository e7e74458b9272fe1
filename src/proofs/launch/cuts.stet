// Shows that no slot of a gap is better than its best cut, so a gap that's cut off is needless.
part of cuts

spec fn best_cut_of(motion: Motion, gap: Gap, node: Units) -> Cut {
  Middle(motion, gap).best_cut(motion, ticks_to(motion, node))
}

// The slots on each side of the gap's middle are a day apart, with none between them.
proof fn slots_flank_middle(motion: Motion, gap: Gap, node: Units) {
  require is_on_ticks(motion, node), is_on_ticks(motion, gap.ahead.node)

  spec cut = best_cut_of(motion, gap, node)
  claim behind(motion, gap.ahead, cut.delay).node == node
  claim every delay: Int {
    if behind(motion, gap.ahead, delay).node == node {
      max(delay, gap.length - delay) >= max(cut.delay, gap.length - cut.delay)
    }
  }

  spec (days, day, half) = (motion.ratio.days, motion.day, (gap.length + 1) / 2)
  spec (node_ticks, ahead_ticks) = (node / days, gap.ahead.node / days)
  spec middle_ticks = Middle(motion, gap).node_ticks
  prove node_ticks < day
  scaled_remainder(node_ticks - ahead_ticks, days, day)
  prove first_slot(motion, gap.ahead, node) == (node_ticks - ahead_ticks).floor_mod(day)
  spec lap = if node_ticks < middle_ticks { 1 } else { 0 }
  spec later = half + node_ticks - middle_ticks + lap * day
  slot_is_alone(motion, gap.ahead, node, later)
  slot_is_alone(motion, gap.ahead, node, later - day)
}

// These are best cuts of some of the gaps, at free slots and best first.
spec fn are_free_cuts(survey: Survey, node: Units, cuts: [Cut]) -> Bool {
  (every cut in cuts {
    survey.gaps.has(cut.gap) and is_free_cut(survey.fleet, node, cut)
  })
    and every j in 0..cuts.size {
      every i in 0..j { cuts[i].gap != cuts[j].gap and not cuts[j].beats(cuts[i]) }
    }
}

spec fn is_free_cut(fleet: Fleet, node: Units, cut: Cut) -> Bool {
  cut == best_cut_of(fleet.motion, cut.gap, node)
    and cut.is_inside()
    and is_free(fleet, node, cut.gap.ahead, cut.delay)
}

proof fn no_free_slot_is_nearer(survey: Survey, node: Units, gap: Gap) {
  require is_on_ticks(survey.fleet.motion, node), survey.gaps.has(gap)

  spec nearest = best_cut_of(survey.fleet.motion, gap, node).delay
  claim every delay in 1..gap.length {
    if is_free(survey.fleet, node, gap.ahead, delay) {
      max(delay, gap.length - delay) >= max(nearest, gap.length - nearest)
    }
  }

  slots_flank_middle(survey.fleet.motion, gap, node)
}

proof fn cut_off_is_needless(
  survey: Survey,
  node: Units,
  best: [Cut],
  open: [Opening],
  count: Count,
  gap: Gap,
) {
  spec fleet = survey.fleet

  require is_on_ticks(fleet.motion, node), are_openings(fleet, node, open), survey.gaps.has(gap)
  require are_free_cuts(survey, node, best), best.size <= count + 1
  require every other in survey.gaps {
    open.any(opening => opening.gap == other)
      or is_cut_off(best_cut_of(fleet.motion, other, node), best.get(count))
  }

  require is_cut_off(best_cut_of(fleet.motion, gap, node), best.get(count))

  claim is_needless(fleet, node, gap, open, count)

  no_free_slot_is_nearer(survey, node, gap)
  if best_cut_of(fleet.motion, gap, node).is_inside() {
    spec better = open.filter(opening => outdoes(fleet, node, opening, gap))
    prove every cut in best { better.any(opening => opening.gap == cut.gap) } by {
      prove not is_cut_off(cut, best.get(count))
      if open.first_where(opening => opening.gap == cut.gap) is some(opening) {
        prove opening.stops.has(cut.delay)
      }
    }

    pigeonhole(best, cut => cut.gap, better.map(opening => opening.gap))
  }
}
