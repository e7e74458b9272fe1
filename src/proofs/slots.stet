// Shows that any launch only cuts the old gaps at their free slots. Every satellite is in just one
// opening, so a fleet's cost can be added up an opening at a time.
part of launch

spec fn is_in(motion: Motion, opening: Opening, satellite: Satellite) -> Bool {
  is_within(motion, opening.ahead, satellite, 0, opening.gap())
}

spec fn cost_in(fleet: Fleet, opening: Opening, price: Int) -> Int {
  cost_within(fleet, opening.ahead, 0, opening.gap(), price)
}

// If both openings had the satellite, one would start inside the other.
proof fn openings_are_apart(
  flying: Fleet,
  node: Units,
  a: Opening,
  b: Opening,
  satellite: Satellite,
  in_a: Int,
  in_b: Int,
) {
  require is_opening(flying, node, a),
    is_opening(flying, node, b),
    0 <= in_a < a.gap(),
    0 <= in_b < b.gap()
  require flying.motion.retraces(a.ahead, satellite, in_a),
    flying.motion.retraces(b.ahead, satellite, in_b)
  claim a.ahead == b.ahead and in_a == in_b

  spec motion = flying.motion
  delays_add(motion, a.ahead, satellite, in_a, b.ahead, -in_b)
  retracing_reverses(motion, a.ahead, b.ahead, in_a - in_b)
  if flying.satellites.find(a.ahead) is some(i) and flying.satellites.find(b.ahead) is some(j) {
    no_two_share_a_place(flying, i, j)
  }
}

proof fn is_in_one_opening(
  flying: Fleet,
  node: Units,
  a: Opening,
  b: Opening,
  satellite: Satellite,
) {
  require is_opening(flying, node, a), is_opening(flying, node, b), a.ahead != b.ahead
  claim not (is_in(flying.motion, a, satellite) and is_in(flying.motion, b, satellite))

  spec motion = flying.motion
  prove every in_a in 0..a.gap() {
    every in_b in 0..b.gap() {
      not (motion.retraces(a.ahead, satellite, in_a) and motion.retraces(b.ahead, satellite, in_b))
    }
  } by {
    if motion.retraces(a.ahead, satellite, in_a) and motion.retraces(b.ahead, satellite, in_b) {
      openings_are_apart(flying, node, a, b, satellite, in_a, in_b)
    }
  }
}

// Going from one flying satellite to the next leads to the opening that has this one.
proof fn is_in_some_opening(
  flying: Fleet,
  node: Units,
  open: [Opening],
  ahead: Satellite,
  satellite: Satellite,
  delay: Int,
) {
  require are_openings(flying, node, open), flying.satellites.has(ahead)
  require delay >= 0, flying.motion.retraces(ahead, satellite, delay)
  decreases delay
  claim open.any(opening => is_in(flying.motion, opening, satellite))

  spec motion = flying.motion
  if open.first_where(opening => opening.ahead == ahead) is some(opening)
      and delay >= opening.gap() {
    if flying.satellites.first_where(next => motion.retraces(ahead, next, opening.gap()))
        is some(next) {
      followers_retrace(motion, ahead, next, opening.gap(), satellite, delay, 0)
      is_in_some_opening(flying, node, open, next, satellite, delay - opening.gap())
    }
  }
}

proof fn opens_no_track(flying: Fleet, node: Units, open: [Opening], satellite: Satellite) {
  require are_openings(flying, node, open), is_on_a_track(flying, satellite)
  claim open.any(opening => is_in(flying.motion, opening, satellite))

  spec motion = flying.motion
  prove every ahead in flying.satellites {
    if not motion.never_retraces(ahead, satellite) {
      open.any(opening => is_in(motion, opening, satellite))
    }
  } by {
    if motion.track_of(ahead) == motion.track_of(satellite) {
      is_in_some_opening(flying, node, open, ahead, satellite, motion.delay(ahead, satellite))
    } else {
      other_tracks_never_retrace(motion, ahead, satellite)
    }
  }
}

spec fn cost_in_any(fleet: Fleet, open: [Opening], price: Int) -> Int {
  fleet.satellites.sum(
    satellite => if open.any(opening => is_in(fleet.motion, opening, satellite)) {
      cost(fleet, satellite, price)
    } else {
      0
    }
  )
}

proof fn openings_add(flying: Fleet, node: Units, open: [Opening], grown: Fleet, price: Int) {
  require grown.motion == flying.motion, open.all_distinct(opening => opening.ahead)
  require every opening in open { is_opening(flying, node, opening) }
  decreases open.size
  claim cost_in_any(grown, open, price) == open.sum(opening => cost_in(grown, opening, price))

  if open.last() is some(last) {
    spec rest = open[..open.size - 1]
    openings_add(flying, node, rest, grown, price)
    prove every satellite in grown.satellites {
      every other in rest {
        not (is_in(grown.motion, other, satellite) and is_in(grown.motion, last, satellite))
      }
    } by {
      is_in_one_opening(flying, node, other, last, satellite)
    }

    prove cost_in_any(grown, open, price)
      == cost_in_any(grown, rest, price) + cost_in(grown, last, price)
  }
}

proof fn whole_cost(flying: Fleet, node: Units, open: [Opening], grown: Fleet, price: Int) {
  require are_openings(flying, node, open), is_launch(flying, grown, node)
  claim load(waits(grown)) + price * grown.satellites.size
    == open.sum(opening => cost_in(grown, opening, price))

  openings_add(flying, node, open, grown, price)
  prove every at, satellite in grown.satellites {
    open.any(opening => is_in(grown.motion, opening, satellite))
  } by {
    if at < flying.satellites.size {
      is_in_some_opening(flying, node, open, satellite, satellite, 0)
    } else {
      opens_no_track(flying, node, open, satellite)
    }
  }

  costs_are_load(grown, grown.satellites, price)
}

proof fn costs_are_load(fleet: Fleet, satellites: [Satellite], price: Int) {
  decreases satellites.size
  claim satellites.sum(satellite => cost(fleet, satellite, price))
    == load(satellites.map(ahead => wait_after(fleet, ahead))) + price * satellites.size

  if satellites.size > 0 {
    costs_are_load(fleet, satellites[..satellites.size - 1], price)
  }
}

// Two satellites with one delay are in one place, so they meet the same others.
proof fn meets_alike(motion: Motion, a: Satellite, b: Satellite, other: Satellite) {
  require motion.retraces(a, b, 0)
  claim never_meet(motion, other, a) == never_meet(motion, other, b)
  claim a.node.floor_mod(motion.turn) == b.node.floor_mod(motion.turn)
}

// Any safe launch can only take the free slots.
proof fn takes_a_slot(flying: Fleet, node: Units, opening: Opening, grown: Fleet, delay: Units) {
  require is_opening(flying, node, opening),
    is_launch(flying, grown, node),
    node < flying.motion.turn
  require 0 < delay < opening.gap(), is_passed(grown, opening.ahead, delay)
  claim opening.stops.has(delay)

  spec (motion, ahead) = (flying.motion, opening.ahead)
  if grown.satellites.find_where(other => motion.retraces(ahead, other, delay)) is some(at) {
    spec (new, slot) = (grown.satellites[at], behind(motion, ahead, delay))
    prove at >= flying.satellites.size
    behind_retraces(motion, ahead, delay)
    followers_retrace(motion, ahead, new, delay, slot, delay, 0)
    meets_alike(motion, new, slot, ahead)
    prove every i, other in flying.satellites { never_meet(motion, other, slot) } by {
      prove never_meet(motion, grown.satellites[i], grown.satellites[at])
      meets_alike(motion, new, slot, other)
    }

    prove is_free(flying, node, ahead, delay)
  }
}

spec fn slots_taken(grown: Fleet, opening: Opening) -> [Units] {
  opening.stops.filter(stop => 0 < stop < opening.gap() and is_passed(grown, opening.ahead, stop))
}

proof fn ends_are_passed(flying: Fleet, node: Units, opening: Opening, grown: Fleet) {
  require is_opening(flying, node, opening), is_launch(flying, grown, node)
  claim is_passed(grown, opening.ahead, 0) and is_passed(grown, opening.ahead, opening.gap())

  prove flying.motion.retraces(opening.ahead, opening.ahead, 0)
}

proof fn cost_of_slots(flying: Fleet, node: Units, opening: Opening, grown: Fleet, price: Int) {
  require is_opening(flying, node, opening),
    is_launch(flying, grown, node),
    node < flying.motion.turn

  spec picks = slots_taken(grown, opening)
  claim are_picks(opening.stops, 0, picks)
  claim cost_in(grown, opening, price)
    == load_left(0, picks, opening.gap()) + price * picks.size + price

  prove are_stops(opening.stops)
  prove every delay in 1..opening.gap() {
    if is_passed(grown, opening.ahead, delay) { picks.has(delay) }
  } by {
    takes_a_slot(flying, node, opening, grown, delay)
  }

  ends_are_passed(flying, node, opening, grown)
  cost_of_passes(grown, opening.ahead, 0, opening.gap(), picks, price)
}

proof fn no_launch_is_larger(flying: Fleet, node: Units, open: [Opening], grown: Fleet) {
  require are_openings(flying, node, open),
    is_launch(flying, grown, node),
    node < flying.motion.turn
  claim grown.satellites.size
    <= flying.satellites.size + open.sum(opening => opening.stops.size - 2)

  whole_cost(flying, node, open, grown, 0)
  whole_cost(flying, node, open, grown, 1)
  prove every opening in open {
    cost_in(grown, opening, 1) <= cost_in(grown, opening, 0) + (opening.stops.size - 2) + 1
  } by {
    cost_of_slots(flying, node, opening, grown, 0)
    cost_of_slots(flying, node, opening, grown, 1)
    prove are_stops(opening.stops)
    picks_are_no_lighter(opening.stops, 0, slots_taken(grown, opening))
  }

  sum_le(
    open,
    opening => cost_in(grown, opening, 1),
    opening => cost_in(grown, opening, 0) + (opening.stops.size - 2) + 1,
  )
  pigeonhole(open, opening => opening.ahead, flying.satellites)
}
