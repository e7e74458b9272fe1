// Proves both of `into_plane`'s answers. The launch's proof is best read from here.
part of launch

proof fn plane_is_full(survey: Survey, node: Units, open: [Opening], count: Count) {
  spec flying = survey.fleet
  spec room = open.sum(opening => opening.stops.size - 2)

  require are_enough(flying, node, survey.gaps, open, count), node < flying.motion.turn
  require room < count

  claim holds_at_most(flying, node, room)

  prove every grown: Fleet {
    if is_launch(flying, grown, node) { grown.satellites.size <= flying.satellites.size + room }
  } by {
    no_launch_is_larger(flying, node, survey.gaps, open, count, grown)
  }
}

proof fn plan_is_best(
  survey: Survey,
  open: [Opening],
  picks: [List<Units>],
  count: Count,
  plan: Plan,
) {
  spec (flying, node, added) = (survey.fleet, plan.node, plan.added)

  require are_enough(flying, node, survey.gaps, open, count), node < flying.motion.turn
  require are_all_picks(open, picks), picks.sum(delays => delays.size) == count
  require any price: Price { are_all_best(open, picks, price.load) }
  require are_placed(flying.motion, open, picks, added), added.all_distinct(new => new)
  require added.size == count, plan.change() == change_for(open, picks)

  claim plan.is_best(flying, count)

  // The plan is safe,
  picks_keep_apart(flying, node, open, picks, added)

  // its fleet has the change that was worked out from the picks,
  prove every grown: Fleet {
    if is_launch(flying, grown, node) and grown.satellites == flying.satellites + added {
      change_to(flying, grown) == change_for(open, picks)
    }
  } by {
    picks_make_their_change(flying, node, survey.gaps, open, picks, added, count, grown)
  }

  // and no rival has less.
  prove every rival: Fleet {
    every price: Price {
      if is_launch_of(flying, rival, node, count) and are_all_best(open, picks, price.load) {
        change_for(open, picks) <= change_to(flying, rival)
      }
    }
  } by {
    no_launch_is_better(flying, node, survey.gaps, open, picks, count, price.load, rival)
  }
}

proof fn no_launch_is_better(
  flying: Fleet,
  node: Units,
  all: [Gap],
  open: [Opening],
  picks: [List<Units>],
  count: Count,
  price: Int,
  rival: Fleet,
) {
  require are_enough(flying, node, all, open, count), node < flying.motion.turn
  require are_all_best(open, picks, price), picks.sum(delays => delays.size) == count
  require is_launch_of(flying, rival, node, count)
  claim change_for(open, picks) <= change_to(flying, rival)

  prove every at, opening in open {
    extra(rival, opening.gap, price) >= extra_for(opening.gap, picks[at], price)
  } by {
    extra_of_slots(flying, node, opening.gap, rival, price)
    prove are_stops(opening.stops)
    no_picks_cost_less(opening.stops, picks[at], price, slots_taken(rival, opening.gap))
  }

  prove every gap in all { is_open(open, gap) or extra(rival, gap, price) >= 0 } by {
    if not is_open(open, gap) {
      needless_gap_doesnt_pay(flying, node, open, picks, gap, rival, price)
    }
  }

  whole_extra(flying, node, all, rival, price)
  sum_over_open(all, open, gap => extra(rival, gap, price))
  extras_add(open, picks, rival, price)
}

// A price of 1 counts a gap's new satellites.
proof fn no_launch_is_larger(
  flying: Fleet,
  node: Units,
  all: [Gap],
  open: [Opening],
  count: Count,
  grown: Fleet,
) {
  spec room = open.sum(opening => opening.stops.size - 2)

  require are_enough(flying, node, all, open, count), room < count
  require is_launch(flying, grown, node), node < flying.motion.turn

  claim grown.satellites.size <= flying.satellites.size + room

  whole_extra(flying, node, all, grown, 0)
  whole_extra(flying, node, all, grown, 1)
  prove every gap in all {
    slots_taken(grown, gap).size == extra(grown, gap, 1) - extra(grown, gap, 0)
      and (is_open(open, gap) or slots_taken(grown, gap).size == 0)
  } by {
    extra_of_slots(flying, node, gap, grown, 0)
    extra_of_slots(flying, node, gap, grown, 1)
    outdoers_have_room(flying, node, open, gap)
  }

  prove all.sum(gap => slots_taken(grown, gap).size)
    == grown.satellites.size - flying.satellites.size
  sum_over_open(all, open, gap => slots_taken(grown, gap).size)
  prove every opening in open {
    slots_taken(grown, opening.gap).size <= opening.stops.size - 2
  } by {
    prove are_stops(opening.stops)
    picks_are_no_lighter(opening.stops, 0, slots_taken(grown, opening.gap))
  }
}
