// Shows that a launch's change is made up of each gap's extra, which only depends on its picks.
part of launch

// How much more the gap costs in a grown fleet than it did.
spec fn extra(grown: Fleet, gap: Gap, price: Int) -> Int {
  opaque
  cost_in(grown, gap, price) - weight(gap.length) - price
}

spec fn extra_for(gap: Gap, picks: [Units], price: Int) -> Int {
  load_left(0, picks, gap.length) - weight(gap.length) + price * picks.size
}

proof fn extra_of_passes(
  flying: Fleet,
  node: Units,
  gap: Gap,
  grown: Fleet,
  picks: [Units],
  price: Int,
) {
  require is_gap(flying, gap), is_launch(flying, grown, node)
  require are_passes(grown, gap.ahead, 0, gap.length, picks)
  claim extra(grown, gap, price) == extra_for(gap, picks, price)

  ends_are_passed(flying, node, gap, grown)
  cost_of_passes(grown, gap.ahead, 0, gap.length, picks, price)
}

proof fn extra_of_slots(flying: Fleet, node: Units, gap: Gap, grown: Fleet, price: Int) {
  require is_gap(flying, gap), is_launch(flying, grown, node), node < flying.motion.turn

  spec picks = slots_taken(grown, gap)
  claim extra(grown, gap, price) == extra_for(gap, picks, price)
  claim every pick in picks {
    0 < pick < gap.length and is_free(flying, node, gap.ahead, pick)
  } by {
    takes_a_slot(flying, node, gap, grown, pick)
  }

  extra_of_passes(flying, node, gap, grown, picks, price)
}

proof fn whole_extra(flying: Fleet, node: Units, all: [Gap], grown: Fleet, price: Int) {
  require are_gaps(flying, all), is_launch(flying, grown, node)
  claim change_to(flying, grown) + price * (grown.satellites.size - flying.satellites.size)
    == all.sum(gap => extra(grown, gap, price))

  whole_cost(flying, node, all, grown, price)
  whole_cost(flying, node, all, flying, price)
  prove every gap in all {
    extra(grown, gap, price) == cost_in(grown, gap, price) - cost_in(flying, gap, price)
  } by {
    extra_of_passes(flying, node, gap, flying, [], price)
  }
}
