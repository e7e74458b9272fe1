// Shows that no launch gains by using a gap that was left out.
part of launch

spec fn is_open(open: [Opening], gap: Gap) -> Bool { open.any(opening => opening.gap == gap) }

// Each of the fleet's gaps is one of the openings, or isn't needed.
spec fn are_enough(flying: Fleet, node: Units, all: [Gap], open: [Opening], count: Count) -> Bool {
  are_gaps(flying, all)
    and are_openings(flying, node, open)
    and (every opening in open { all.has(opening.gap) })
    and every gap in all {
      is_open(open, gap) or is_needless(flying, node, gap, open, count)
    }
}

proof fn sum_over_open(all: [Gap], open: [Opening], f: fn(Gap) -> Int) {
  require all.all_distinct(gap => gap.ahead), open.all_distinct(opening => opening.gap.ahead)
  require every opening in open { all.has(opening.gap) }
  require every gap in all { is_open(open, gap) or f(gap) >= 0 }
  decreases open.size
  claim all.sum(f) >= open.sum(opening => f(opening.gap))
  claim if (every gap in all { is_open(open, gap) or f(gap) == 0 }) {
    all.sum(f) == open.sum(opening => f(opening.gap))
  }

  if open.last() is some(last) and all.find(last.gap) is some(at) {
    sum_over_open(all.without(at), open[..open.size - 1], f)
  }
}

proof fn outdoers_have_room(flying: Fleet, node: Units, open: [Opening], gap: Gap) {
  require every opening in open { is_opening(flying, node, opening) }
  decreases open.size
  claim open.count(opening => outdoes(flying, node, opening, gap))
    <= open.sum(opening => opening.stops.size - 2)

  if open.size > 0 { outdoers_have_room(flying, node, open[..open.size - 1], gap) }
}

proof fn an_outdoer_is_unused(
  flying: Fleet,
  node: Units,
  open: [Opening],
  picks: [List<Units>],
  gap: Gap,
) {
  require picks.size == open.size
  decreases open.size
  claim open.count(opening => outdoes(flying, node, opening, gap))
      <= picks.sum(delays => delays.size)
    or any at in 0..open.size { picks[at].size == 0 and outdoes(flying, node, open[at], gap) }

  if open.size > 0 {
    an_outdoer_is_unused(flying, node, open[..open.size - 1], picks[..open.size - 1], gap)
  }
}

proof fn load_left_is_positive(start: Int, picks: [Units], end: Int) {
  decreases picks.size
  claim load_left(start, picks, end) > 0

  if picks.size > 0 { load_left_is_positive(picks[0], picks[1..], end) }
}

// A cut that isn't worth the price is better than one pick in this gap, and two cost more than the
// whole gap weighs.
proof fn worse_cuts_dont_pay(length: Int, stop: Int, gap: Gap, picks: [Units], price: Int) {
  require 0 < stop < length, weight(length) <= weight(stop) + weight(length - stop) + price
  require gap.length < length
    or gap.length == length
      and every pick in picks { max(pick, length - pick) > max(stop, length - stop) }

  claim extra_for(gap, picks, price) >= 0

  weight_grows(stop, length)
  weight_grows(length - stop, length)
  load_left_is_positive(0, picks, gap.length)
  if gap.length < length {
    weight_grows(gap.length, length)
  } else if picks.size == 1 {
    weight_grows(stop, max(picks[0], length - picks[0]))
    weight_grows(length - stop, max(picks[0], length - picks[0]))
  }
}

proof fn outdone_gap_doesnt_pay(
  flying: Fleet,
  node: Units,
  unused: Opening,
  gap: Gap,
  picks: [Units],
  price: Int,
) {
  require is_opening(flying, node, unused), outdoes(flying, node, unused, gap)
  require are_best_at(unused.stops, [], price)
  require every pick in picks {
    0 < pick < gap.length and is_free(flying, node, gap.ahead, pick)
  }

  claim extra_for(gap, picks, price) >= 0

  spec length = unused.gap.length
  if unused.stops.first_where(
    stop => 0 < stop < length and is_unbeaten(flying, node, length, stop, gap)
  ) is some(stop) {
    no_picks_cost_less(unused.stops, [], price, [stop])
    worse_cuts_dont_pay(length, stop, gap, picks, price)
  }
}

proof fn needless_gap_doesnt_pay(
  flying: Fleet,
  node: Units,
  open: [Opening],
  picks: [List<Units>],
  gap: Gap,
  rival: Fleet,
  price: Int,
) {
  require are_openings(flying, node, open), are_all_best(open, picks, price), is_gap(flying, gap)
  require is_needless(flying, node, gap, open, picks.sum(delays => delays.size))
  require is_launch(flying, rival, node), node < flying.motion.turn
  claim extra(rival, gap, price) >= 0

  extra_of_slots(flying, node, gap, rival, price)
  an_outdoer_is_unused(flying, node, open, picks, gap)
  prove every at, opening in open {
    if picks[at].size == 0 and outdoes(flying, node, opening, gap) { extra(rival, gap, price) >= 0 }
  } by {
    if picks[at].size == 0 and outdoes(flying, node, opening, gap) {
      outdone_gap_doesnt_pay(flying, node, opening, gap, slots_taken(rival, gap), price)
    }
  }
}
