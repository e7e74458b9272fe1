// Shows that a grown fleet's gaps are the pieces into which its new satellites cut the old ones.
//
// Each satellite costs the weight of its gap, and a price. Every satellite is in just one opening,
// so two launches can be compared an opening at a time.
part of launch

spec fn cost(fleet: Fleet, satellite: Satellite, price: Int) -> Int {
  weight(wait_after(fleet, satellite)) + price
}

spec fn is_within(
  motion: Motion,
  ahead: Satellite,
  other: Satellite,
  start: Int,
  end: Int,
) -> Bool {
  any delay in start..end { motion.retraces(ahead, other, delay) }
}

// The cost of the satellites that retrace `ahead` between two delays.
spec fn cost_within(fleet: Fleet, ahead: Satellite, start: Int, end: Int, price: Int) -> Int {
  opaque
  fleet.satellites.sum(other => if is_within(fleet.motion, ahead, other, start, end) {
    cost(fleet, other, price)
  } else {
    0
  })
}

proof fn has_one_delay(motion: Motion, ahead: Satellite, other: Satellite, one: Int, two: Int) {
  require motion.retraces(ahead, other, one), motion.retraces(ahead, other, two)
  require 0 <= one < motion.turn, 0 <= two < motion.turn
  claim one == two

  delay_is_unique(motion, ahead, other, one, two)
}

proof fn costs_add(fleet: Fleet, ahead: Satellite, start: Int, middle: Int, end: Int, price: Int) {
  require 0 <= start <= middle <= end <= fleet.motion.turn
  claim cost_within(fleet, ahead, start, end, price)
    == cost_within(fleet, ahead, start, middle, price)
      + cost_within(fleet, ahead, middle, end, price)

  spec motion = fleet.motion
  prove every other in fleet.satellites {
    every one in start..middle {
      every two in middle..end {
        not (motion.retraces(ahead, other, one) and motion.retraces(ahead, other, two))
      }
    }
  } by {
    if motion.retraces(ahead, other, one) and motion.retraces(ahead, other, two) {
      has_one_delay(motion, ahead, other, one, two)
    }
  }
}

// Just one satellite is between a pass and the next, and that's its gap.
proof fn cost_of_one(fleet: Fleet, ahead: Satellite, start: Int, next: Int, price: Int) {
  require 0 <= start < next <= fleet.motion.turn,
    is_passed(fleet, ahead, start),
    is_passed(fleet, ahead, next)
  require every delay in start + 1..next { not is_passed(fleet, ahead, delay) }
  claim cost_within(fleet, ahead, start, next, price) == weight(next - start) + price

  spec motion = fleet.motion
  if fleet.satellites.find_where(other => motion.retraces(ahead, other, start)) is some(at) {
    spec one = fleet.satellites[at]
    prove every other in fleet.satellites {
      every wait in 1..next - start + 1 {
        motion.retraces(one, other, wait) == motion.retraces(ahead, other, start + wait)
      }
    } by {
      retraces_both(motion, ahead, one, start, other, wait)
    }

    wait_is_unique(fleet, one, next - start)
    prove every i, other in fleet.satellites {
      is_within(motion, ahead, other, start, next) == (i == at)
    } by {
      retraces_both(motion, ahead, one, start, other, 0)
      if motion.retraces(one, other, 0) { no_two_share_a_place(fleet, at, i) }
    }

    sum_without(fleet.satellites, at, other => if is_within(motion, ahead, other, start, next) {
      cost(fleet, other, price)
    } else {
      0
    })
  }
}

proof fn retraces_both(
  motion: Motion,
  ahead: Satellite,
  one: Satellite,
  delay: Int,
  other: Satellite,
  wait: Int,
) {
  require motion.retraces(ahead, one, delay)
  claim motion.retraces(one, other, wait) == motion.retraces(ahead, other, delay + wait)

  if motion.retraces(one, other, wait) {
    delays_add(motion, ahead, one, delay, other, wait)
  } else if motion.retraces(ahead, other, delay + wait) {
    followers_retrace(motion, ahead, one, delay, other, delay + wait, 0)
  }
}

// These are the delays between two others at which `ahead` is retraced, in order.
spec fn are_passes(fleet: Fleet, ahead: Satellite, start: Int, end: Units, picks: [Units]) -> Bool {
  (every pick in picks { start < pick < end and is_passed(fleet, ahead, pick) })
    and (every delay in start + 1..end {
      if is_passed(fleet, ahead, delay) { picks.any(pick => pick == delay) }
    })
    and every j in 0..picks.size {
      every i in 0..j { picks[i] < picks[j] }
    }
}

proof fn cost_of_passes(
  fleet: Fleet,
  ahead: Satellite,
  start: Int,
  end: Units,
  picks: [Units],
  price: Int,
) {
  require 0 <= start < end <= fleet.motion.turn,
    is_passed(fleet, ahead, start),
    is_passed(fleet, ahead, end)
  require are_passes(fleet, ahead, start, end, picks)
  decreases picks.size
  claim cost_within(fleet, ahead, start, end, price)
    == load_left(start, picks, end) + price * picks.size + price

  if picks.size > 0 {
    cost_of_one(fleet, ahead, start, picks[0], price)
    cost_of_passes(fleet, ahead, picks[0], end, picks[1..], price)
    costs_add(fleet, ahead, start, picks[0], end, price)
  }
}

spec fn is_in(motion: Motion, opening: Opening, satellite: Satellite) -> Bool {
  is_within(motion, opening.ahead, satellite, 0, opening.gap())
}

spec fn cost_in(fleet: Fleet, opening: Opening, price: Int) -> Int {
  cost_within(fleet, opening.ahead, 0, opening.gap(), price)
}

// If both openings had the satellite, one would start inside the other.
proof fn openings_are_apart(
  flying: Fleet,
  node: Units,
  a: Opening,
  b: Opening,
  satellite: Satellite,
  in_a: Int,
  in_b: Int,
) {
  require is_opening(flying, node, a),
    is_opening(flying, node, b),
    0 <= in_a < a.gap(),
    0 <= in_b < b.gap()
  require flying.motion.retraces(a.ahead, satellite, in_a),
    flying.motion.retraces(b.ahead, satellite, in_b)
  claim a.ahead == b.ahead and in_a == in_b

  spec motion = flying.motion
  delays_add(motion, a.ahead, satellite, in_a, b.ahead, -in_b)
  retracing_reverses(motion, a.ahead, b.ahead, in_a - in_b)
  if flying.satellites.find(a.ahead) is some(i) and flying.satellites.find(b.ahead) is some(j) {
    no_two_share_a_place(flying, i, j)
  }
}

proof fn is_in_one_opening(
  flying: Fleet,
  node: Units,
  a: Opening,
  b: Opening,
  satellite: Satellite,
) {
  require is_opening(flying, node, a), is_opening(flying, node, b), a.ahead != b.ahead
  claim not (is_in(flying.motion, a, satellite) and is_in(flying.motion, b, satellite))

  spec motion = flying.motion
  prove every in_a in 0..a.gap() {
    every in_b in 0..b.gap() {
      not (motion.retraces(a.ahead, satellite, in_a) and motion.retraces(b.ahead, satellite, in_b))
    }
  } by {
    if motion.retraces(a.ahead, satellite, in_a) and motion.retraces(b.ahead, satellite, in_b) {
      openings_are_apart(flying, node, a, b, satellite, in_a, in_b)
    }
  }
}

// Going from one flying satellite to the next leads to the opening that has this one.
proof fn is_in_some_opening(
  flying: Fleet,
  node: Units,
  open: [Opening],
  ahead: Satellite,
  satellite: Satellite,
  delay: Int,
) {
  require are_openings(flying, node, open), flying.satellites.has(ahead)
  require delay >= 0, flying.motion.retraces(ahead, satellite, delay)
  decreases delay
  claim open.any(opening => is_in(flying.motion, opening, satellite))

  spec motion = flying.motion
  if open.first_where(opening => opening.ahead == ahead) is some(opening)
      and delay >= opening.gap() {
    if flying.satellites.first_where(next => motion.retraces(ahead, next, opening.gap()))
        is some(next) {
      followers_retrace(motion, ahead, next, opening.gap(), satellite, delay, 0)
      is_in_some_opening(flying, node, open, next, satellite, delay - opening.gap())
    }
  }
}

proof fn opens_no_track(flying: Fleet, node: Units, open: [Opening], satellite: Satellite) {
  require are_openings(flying, node, open), is_on_a_track(flying, satellite)
  claim open.any(opening => is_in(flying.motion, opening, satellite))

  spec motion = flying.motion
  prove every ahead in flying.satellites {
    if not motion.never_retraces(ahead, satellite) {
      open.any(opening => is_in(motion, opening, satellite))
    }
  } by {
    if motion.track_of(ahead) == motion.track_of(satellite) {
      is_in_some_opening(flying, node, open, ahead, satellite, motion.delay(ahead, satellite))
    } else {
      other_tracks_never_retrace(motion, ahead, satellite)
    }
  }
}

spec fn cost_in_any(fleet: Fleet, open: [Opening], price: Int) -> Int {
  fleet.satellites.sum(
    satellite => if open.any(opening => is_in(fleet.motion, opening, satellite)) {
      cost(fleet, satellite, price)
    } else {
      0
    }
  )
}

proof fn openings_add(flying: Fleet, node: Units, open: [Opening], grown: Fleet, price: Int) {
  require grown.motion == flying.motion, open.all_distinct(opening => opening.ahead)
  require every opening in open { is_opening(flying, node, opening) }
  decreases open.size
  claim cost_in_any(grown, open, price) == open.sum(opening => cost_in(grown, opening, price))

  if open.last() is some(last) {
    spec rest = open[..open.size - 1]
    openings_add(flying, node, rest, grown, price)
    prove every satellite in grown.satellites {
      every other in rest {
        not (is_in(grown.motion, other, satellite) and is_in(grown.motion, last, satellite))
      }
    } by {
      is_in_one_opening(flying, node, other, last, satellite)
    }

    prove cost_in_any(grown, open, price)
      == cost_in_any(grown, rest, price) + cost_in(grown, last, price)
  }
}

proof fn whole_cost(flying: Fleet, node: Units, open: [Opening], grown: Fleet, price: Int) {
  require are_openings(flying, node, open), is_launch(flying, grown, node)
  claim load(waits(grown)) + price * grown.satellites.size
    == open.sum(opening => cost_in(grown, opening, price))

  openings_add(flying, node, open, grown, price)
  prove every at, satellite in grown.satellites {
    open.any(opening => is_in(grown.motion, opening, satellite))
  } by {
    if at < flying.satellites.size {
      is_in_some_opening(flying, node, open, satellite, satellite, 0)
    } else {
      opens_no_track(flying, node, open, satellite)
    }
  }

  costs_are_load(grown, grown.satellites, price)
}

proof fn costs_are_load(fleet: Fleet, satellites: [Satellite], price: Int) {
  decreases satellites.size
  claim satellites.sum(satellite => cost(fleet, satellite, price))
    == load(satellites.map(ahead => wait_after(fleet, ahead))) + price * satellites.size

  if satellites.size > 0 {
    costs_are_load(fleet, satellites[..satellites.size - 1], price)
  }
}

// Two satellites with one delay are in one place, so they meet the same others.
proof fn meets_alike(motion: Motion, a: Satellite, b: Satellite, other: Satellite) {
  require motion.retraces(a, b, 0)
  claim never_meet(motion, other, a) == never_meet(motion, other, b)
  claim a.node.floor_mod(motion.turn) == b.node.floor_mod(motion.turn)
}

// Any safe launch can only take the free slots.
proof fn takes_a_slot(flying: Fleet, node: Units, opening: Opening, grown: Fleet, delay: Units) {
  require is_opening(flying, node, opening),
    is_launch(flying, grown, node),
    node < flying.motion.turn
  require 0 < delay < opening.gap(), is_passed(grown, opening.ahead, delay)
  claim opening.stops.has(delay)

  spec (motion, ahead) = (flying.motion, opening.ahead)
  if grown.satellites.find_where(other => motion.retraces(ahead, other, delay)) is some(at) {
    spec (new, slot) = (grown.satellites[at], behind(motion, ahead, delay))
    prove at >= flying.satellites.size
    behind_retraces(motion, ahead, delay)
    followers_retrace(motion, ahead, new, delay, slot, delay, 0)
    meets_alike(motion, new, slot, ahead)
    prove every i, other in flying.satellites { never_meet(motion, other, slot) } by {
      prove never_meet(motion, grown.satellites[i], grown.satellites[at])
      meets_alike(motion, new, slot, other)
    }

    prove is_free(flying, node, ahead, delay)
  }
}

spec fn slots_taken(grown: Fleet, opening: Opening) -> [Units] {
  opening.stops.filter(stop => 0 < stop < opening.gap() and is_passed(grown, opening.ahead, stop))
}

proof fn ends_are_passed(flying: Fleet, node: Units, opening: Opening, grown: Fleet) {
  require is_opening(flying, node, opening), is_launch(flying, grown, node)
  claim is_passed(grown, opening.ahead, 0) and is_passed(grown, opening.ahead, opening.gap())

  prove flying.motion.retraces(opening.ahead, opening.ahead, 0)
}

proof fn cost_of_slots(flying: Fleet, node: Units, opening: Opening, grown: Fleet, price: Int) {
  require is_opening(flying, node, opening),
    is_launch(flying, grown, node),
    node < flying.motion.turn

  spec picks = slots_taken(grown, opening)
  claim are_picks(opening.stops, 0, picks)
  claim cost_in(grown, opening, price)
    == load_left(0, picks, opening.gap()) + price * picks.size + price

  prove are_stops(opening.stops)
  prove every delay in 1..opening.gap() {
    if is_passed(grown, opening.ahead, delay) { picks.has(delay) }
  } by {
    takes_a_slot(flying, node, opening, grown, delay)
  }

  ends_are_passed(flying, node, opening, grown)
  cost_of_passes(grown, opening.ahead, 0, opening.gap(), picks, price)
}

proof fn no_launch_is_larger(flying: Fleet, node: Units, open: [Opening], grown: Fleet) {
  require are_openings(flying, node, open),
    is_launch(flying, grown, node),
    node < flying.motion.turn
  claim grown.satellites.size
    <= flying.satellites.size + open.sum(opening => opening.stops.size - 2)

  whole_cost(flying, node, open, grown, 0)
  whole_cost(flying, node, open, grown, 1)
  prove every opening in open {
    cost_in(grown, opening, 1) <= cost_in(grown, opening, 0) + (opening.stops.size - 2) + 1
  } by {
    cost_of_slots(flying, node, opening, grown, 0)
    cost_of_slots(flying, node, opening, grown, 1)
    prove are_stops(opening.stops)
    picks_are_no_lighter(opening.stops, 0, slots_taken(grown, opening))
  }

  sum_le(
    open,
    opening => cost_in(grown, opening, 1),
    opening => cost_in(grown, opening, 0) + (opening.stops.size - 2) + 1,
  )
  pigeonhole(open, opening => opening.ahead, flying.satellites)
}

// The satellite is at one of the picks in these openings.
spec fn is_picked(motion: Motion, open: [Opening], picks: [List<Units>], new: Satellite) -> Bool {
  any at in 0..min(open.size, picks.size) {
    any delay in picks[at] { new == behind(motion, open[at].ahead, delay) }
  }
}

spec fn are_all_picks(open: [Opening], picks: [List<Units>]) -> Bool {
  picks.size == open.size and every at, opening in open { are_picks(opening.stops, 0, picks[at]) }
}

// The new satellites are just those at the picks.
spec fn are_placed(
  motion: Motion,
  open: [Opening],
  picks: [List<Units>],
  added: [Satellite],
) -> Bool {
  (every new in added { is_picked(motion, open, picks, new) })
    and every at in 0..min(open.size, picks.size) {
      every delay in picks[at] { added.has(behind(motion, open[at].ahead, delay)) }
    }
}

proof fn picks_are_passes(
  flying: Fleet,
  node: Units,
  open: [Opening],
  picks: [List<Units>],
  added: [Satellite],
  grown: Fleet,
  at: Int,
) {
  require are_openings(flying, node, open),
    are_all_picks(open, picks),
    are_placed(flying.motion, open, picks, added)
  require grown.motion == flying.motion,
    grown.satellites == flying.satellites + added,
    0 <= at < open.size
  claim are_passes(grown, open[at].ahead, 0, open[at].gap(), picks[at])

  spec (motion, opening) = (flying.motion, open[at])
  prove every pick in picks[at] { is_passed(grown, opening.ahead, pick) } by {
    behind_retraces(motion, opening.ahead, pick)
  }

  prove every delay in 1..opening.gap() {
    every other in 0..open.size {
      every pick in picks[other] {
        if motion.retraces(opening.ahead, behind(motion, open[other].ahead, pick), delay) {
          other == at and pick == delay
        }
      }
    }
  } by {
    behind_retraces(motion, open[other].ahead, pick)
    openings_are_apart(
      flying,
      node,
      opening,
      open[other],
      behind(motion, open[other].ahead, pick),
      delay,
      pick,
    )
  }
}

proof fn no_launch_is_better(
  flying: Fleet,
  node: Units,
  open: [Opening],
  picks: [List<Units>],
  added: [Satellite],
  grown: Fleet,
  price: Int,
  rival: Fleet,
) {
  require are_openings(flying, node, open),
    are_all_picks(open, picks),
    are_placed(flying.motion, open, picks, added)
  require every at, opening in open { are_best_at(opening.stops, picks[at], price) }
  require grown.satellites == flying.satellites + added, node < flying.motion.turn
  require is_launch(flying, grown, node),
    is_launch(flying, rival, node),
    rival.satellites.size == grown.satellites.size
  claim not (longest_first(rival) < longest_first(grown))

  prove every at, opening in open {
    cost_in(grown, opening, price) <= cost_in(rival, opening, price)
  } by {
    picks_are_passes(flying, node, open, picks, added, grown, at)
    ends_are_passed(flying, node, opening, grown)
    cost_of_passes(grown, opening.ahead, 0, opening.gap(), picks[at], price)
    cost_of_slots(flying, node, opening, rival, price)
    prove are_stops(opening.stops)
    no_picks_cost_less(opening.stops, picks[at], price, slots_taken(rival, opening))
  }

  sum_le(open, opening => cost_in(grown, opening, price), opening => cost_in(rival, opening, price))
  whole_cost(flying, node, open, grown, price)
  whole_cost(flying, node, open, rival, price)
  lighter_is_better(rival, grown)
}

proof fn lighter_is_better(a: Fleet, b: Fleet) {
  claim (longest_first(a) < longest_first(b)) == (load(waits(a)) < load(waits(b)))
  claim (longest_first(a) == longest_first(b)) == (load(waits(a)) == load(waits(b)))

  order_keeps_load(waits(a))
  order_keeps_load(waits(b))

  less_is_lighter(longest_first(a), longest_first(b))
}

spec fn is_fit(flying: Fleet, node: Units, new: Satellite) -> Bool {
  new.node == node
    and is_on_a_track(flying, new)
    and is_clear(flying, new)
    and crosses_on_ticks(flying.motion, new)
}

proof fn pick_is_fit(flying: Fleet, node: Units, opening: Opening, delay: Units) {
  require is_opening(flying, node, opening), 0 < delay < opening.gap(), opening.stops.has(delay)
  claim is_fit(flying, node, behind(flying.motion, opening.ahead, delay))

  behind_retraces(flying.motion, opening.ahead, delay)
}

proof fn picks_keep_apart(
  flying: Fleet,
  node: Units,
  open: [Opening],
  picks: [List<Units>],
  added: [Satellite],
) {
  require are_openings(flying, node, open),
    are_all_picks(open, picks),
    are_placed(flying.motion, open, picks, added)
  require added.all_distinct(new => new)
  claim every new in added { is_fit(flying, node, new) }
  claim all_keep_apart(flying.motion, flying.satellites + added)

  spec motion = flying.motion
  prove every at, opening in open {
    every delay in picks[at] { is_fit(flying, node, behind(motion, opening.ahead, delay)) }
  } by {
    pick_is_fit(flying, node, opening, delay)
  }

  prove every new in added {
    is_fit(flying, node, new) and new.node < motion.turn and new.phase < motion.turn
  }

  prove every j in 0..added.size {
    every i in 0..j { never_meet(motion, added[i], added[j]) }
  } by {
    plane_mates_never_meet(motion, added[i], added[j])
  }
}

proof fn pick_is_new(
  flying: Fleet,
  node: Units,
  open: [Opening],
  picks: [List<Units>],
  at: Int,
  place: Int,
) {
  require are_openings(flying, node, open),
    are_all_picks(open, picks),
    0 <= at < open.size,
    0 <= place < picks[at].size

  spec motion = flying.motion
  spec new = behind(motion, open[at].ahead, picks[at][place])
  claim every other in 0..at + 1 {
    every i, delay in picks[other] {
      if new == behind(motion, open[other].ahead, delay) { other == at and i == place }
    }
  } by {
    behind_retraces(motion, open[at].ahead, picks[at][place])
    behind_retraces(motion, open[other].ahead, delay)
    openings_are_apart(flying, node, open[at], open[other], new, picks[at][place], delay)
  }
}

spec fn outranks(a: Fleet, a_node: Units, b: Fleet, b_node: Units) -> Bool {
  (load(waits(a)), a_node) < (load(waits(b)), b_node)
}

proof fn ranking_is_by_load(a: Fleet, a_node: Units, b: Fleet, b_node: Units) {
  about ranks_above(a, a_node, b, b_node)
  claim ranks_above(a, a_node, b, b_node) == outranks(a, a_node, b, b_node)

  lighter_is_better(a, b)
}

proof fn ranking_partitions(listed: [Launch], launch: Launch) {
  require is_ranked(listed)
  claim listed.is_partitioned(other => other.beats(launch))
}

spec fn is_inserted(
  before: [Launch],
  launch: Launch,
  at: Int,
  top: Count,
  after: [Launch],
) -> Bool {
  0 <= at <= before.size <= top
    and after.size == min(before.size + 1, top)
    and (every i, other in after {
      other == if i < at { before[i] } else if i == at { launch } else { before[i - 1] }
    })
    and every i, other in before {
      other.node != launch.node
        and (i < at) == ranks_above(other.fleet, other.node, launch.fleet, launch.node)
    }
}

proof fn insertion_keeps_ranking(
  before: [Launch],
  launch: Launch,
  at: Int,
  top: Count,
  after: [Launch],
) {
  require is_ranked(before), is_inserted(before, launch, at, top, after)
  claim is_ranked(after)
}

proof fn insertion_accounts_for(
  before: [Launch],
  launch: Launch,
  at: Int,
  top: Count,
  after: [Launch],
  flying: Fleet,
  node: Units,
  count: Count,
) {
  require is_ranked(before), is_inserted(before, launch, at, top, after)
  require is_best(flying, launch, count), every other in before { is_best(flying, other, count) }
  require node == launch.node or accounts_for(before, flying, node, count, top)
  claim accounts_for(after, flying, node, count, top)

  if not after.any(other => other.node == node) {
    prove every grown: Fleet {
      if is_launch(flying, grown, node)
          and grown.satellites.size == flying.satellites.size + count {
        after.size == top and ranks_above(after[top - 1].fleet, after[top - 1].node, grown, node)
      }
    } by {
      if node == launch.node {
        prove at == top by {
          if at < top { prove after[at] == launch }
        }

        lighter_is_better(grown, launch.fleet)
      } else if before.find_where(other => other.node == node) is some(i) {
        prove i == top - 1 and at <= i

        lighter_is_better(grown, before[i].fleet)
      }
    }
  }
}
