// Shows that no slot of a gap is better than its best cut.
part of openings

spec fn Gap.has_its_middle(self, motion: Motion) -> Bool {
  @middle == (@ahead.node / motion.ratio.days + (@length + 1) / 2) % motion.day
}

// The slots on each side of the gap's middle are a day apart, with none between them.
proof fn slots_flank_middle(motion: Motion, gap: Gap, node: Units) {
  require gap.has_its_middle(motion), is_on_ticks(motion, node), is_on_ticks(motion, gap.ahead.node)

  spec cut = gap.best_cut(motion, node / motion.ratio.days)
  claim behind(motion, gap.ahead, cut.delay).node == node
  claim every delay: Int {
    if behind(motion, gap.ahead, delay).node == node {
      max(delay, gap.length - delay) >= max(cut.delay, gap.length - cut.delay)
    }
  }

  spec (days, day, half) = (motion.ratio.days, motion.day, (gap.length + 1) / 2)
  spec (plane, start) = (node / days, gap.ahead.node / days)
  prove plane < day
  scaled_remainder(plane - start, days, day)
  prove first_slot(motion, gap.ahead, node) == (plane - start).floor_mod(day)
  spec extra = if plane < gap.middle { 1 } else { 0 }
  spec later = half + plane - gap.middle + extra * day
  slot_is_alone(motion, gap.ahead, node, later)
  slot_is_alone(motion, gap.ahead, node, later - day)
}

// These are best cuts of some of the gaps, at free slots and best first.
spec fn are_free_cuts(fleet: Fleet, node: Units, all: [Gap], cuts: [Cut]) -> Bool {
  (every cut in cuts { all.has(cut.gap) and is_free_cut(fleet, node, cut) })
    and every j in 0..cuts.size {
      every i in 0..j { cuts[i].gap != cuts[j].gap and not cuts[j].beats(cuts[i]) }
    }
}

spec fn is_free_cut(fleet: Fleet, node: Units, cut: Cut) -> Bool {
  cut == cut.gap.best_cut(fleet.motion, node / fleet.motion.ratio.days)
    and cut.is_inside()
    and is_free(fleet, node, cut.gap.ahead, cut.delay)
}

proof fn cut_is_free(survey: Survey, node: Units, gap: Gap) {
  require is_on_ticks(survey.fleet.motion, node), survey.gaps.has(gap)

  spec motion = survey.fleet.motion
  spec delay = gap.best_cut(motion, node / motion.ratio.days).delay
  claim is_free(survey.fleet, node, gap.ahead, delay)
    == not survey.taken.has((node, behind(motion, gap.ahead, delay).phase))

  slots_flank_middle(motion, gap, node)
  clear_unless_taken(survey.fleet, survey.taken, behind(motion, gap.ahead, delay))
}

proof fn no_free_slot_is_nearer(survey: Survey, node: Units, gap: Gap) {
  require is_on_ticks(survey.fleet.motion, node), survey.gaps.has(gap)

  spec nearest = gap.best_cut(survey.fleet.motion, node / survey.fleet.motion.ratio.days).delay
  claim every delay in 1..gap.length {
    if is_free(survey.fleet, node, gap.ahead, delay) {
      max(delay, gap.length - delay) >= max(nearest, gap.length - nearest)
    }
  }

  slots_flank_middle(survey.fleet.motion, gap, node)
}

proof fn cut_off_is_needless(
  survey: Survey,
  node: Units,
  best: [Cut],
  open: [Opening],
  count: Count,
  gap: Gap,
) {
  spec fleet = survey.fleet
  spec plane = node / fleet.motion.ratio.days

  require is_on_ticks(fleet.motion, node), are_openings(fleet, node, open), survey.gaps.has(gap)
  require are_free_cuts(fleet, node, survey.shuffled, best), best.size <= count + 1
  require every other in survey.gaps {
    open.any(opening => opening.gap == other)
      or is_cut_off(other.best_cut(fleet.motion, plane), best.get(count))
  }

  require is_cut_off(gap.best_cut(fleet.motion, plane), best.get(count))

  claim is_needless(fleet, node, gap, open, count)

  no_free_slot_is_nearer(survey, node, gap)
  if gap.best_cut(fleet.motion, plane).is_inside() {
    spec better = open.filter(opening => outdoes(fleet, node, opening, gap))
    prove every cut in best { better.any(opening => opening.gap == cut.gap) } by {
      prove not is_cut_off(cut, best.get(count))
      prove is_unbeaten(fleet, node, cut.gap.length, cut.delay, gap)
      if open.first_where(opening => opening.gap == cut.gap) is some(opening) {
        prove opening.stops.has(cut.delay)
        prove outdoes(fleet, node, opening, gap)
        prove better.has(opening)
      }
    }

    pigeonhole(best, cut => cut.gap, better.map(opening => opening.gap))
  }
}
