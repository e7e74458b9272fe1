// The three-gap theorem, which `chain_gaps` relies on.
part of steps

// `ahead` comes its distance after the chain's first satellite, and `behind` its distance before.
// The last condition holds of the nearest such pair at each length.
spec fn are_neighbors(chain: Chain, ahead: Neighbor, behind: Neighbor) -> Bool {
  chain.leads_by(ahead.index, ahead.distance)
    and chain.leads_by(-behind.index, behind.distance)
    and max(ahead.index, behind.index) < chain.length
    and ahead.index * behind.distance + behind.index * ahead.distance == chain.slots
}

spec fn flank(chain: Chain, near: Neighbor, far: Neighbor) -> Bool {
  are_neighbors(chain, near, far) or are_neighbors(chain, far, near)
}

proof fn leads_add(chain: Chain, a: Int, a_wait: Int, b: Int, b_wait: Int, times: Int) {
  require chain.leads_by(a, a_wait), chain.leads_by(b, b_wait)
  claim chain.leads_by(a + times * b, a_wait + times * b_wait)
}

proof fn second_satellite_flanks(chain: Chain) {
  require 1 < chain.length <= longest_chain(chain.slots, chain.step, false),
    chain.step <= chain.slots
  claim chain.step < chain.slots
  claim chain.leads_by(1, chain.step) and chain.leads_by(-1, chain.slots - chain.step)
}

proof fn slots_differ(chain: Chain, places: Int) {
  require 0 < places < chain.length <= longest_chain(chain.slots, chain.step, false)
  claim not chain.leads_by(places, 0)

  if chain.leads_by(places, 0) {
    meets_no_sooner(chain.slots, chain.step, false, places, 2 * (places * chain.step / chain.slots))
  }
}

// Two neighbors at one distance would put a later satellite in the first one's slot.
proof fn distances_differ(chain: Chain, ahead: Neighbor, behind: Neighbor) {
  require are_neighbors(chain, ahead, behind), ahead.index + behind.index < chain.length
  require chain.length <= longest_chain(chain.slots, chain.step, false)
  claim ahead.distance != behind.distance

  if ahead.distance == behind.distance {
    spec places = ahead.index + behind.index
    leads_add(chain, ahead.index, ahead.distance, -behind.index, behind.distance, -1)
    slots_differ(chain, places)
  }
}

proof fn closer_one_flanks(chain: Chain, near: Neighbor, far: Neighbor, times: Int) {
  spec (index, distance) = (far.index + times * near.index, far.distance - times * near.distance)

  require flank(chain, near, far), times >= 0, index < chain.length, distance > 0

  claim flank(chain, near, Neighbor { index, distance })

  if are_neighbors(chain, near, far) {
    leads_add(chain, -far.index, far.distance, near.index, near.distance, -times)
  } else {
    leads_add(chain, far.index, far.distance, -near.index, near.distance, -times)
  }
}

// Any two satellites are apart by whole moves to one neighbor and to the other.
spec fn moves(
  chain: Chain,
  ahead: Neighbor,
  behind: Neighbor,
  places: Int,
  wait: Int,
) -> (Int, Int) {
  opaque
  cycles = laps(places * chain.step, wait, chain.slots)
  ahead_cycles = laps(ahead.index * chain.step, ahead.distance, chain.slots)
  behind_cycles = -laps(-behind.index * chain.step, behind.distance, chain.slots)
  (places * behind_cycles - cycles * behind.index, places * ahead_cycles - cycles * ahead.index)
}

proof fn moves_add_up(chain: Chain, ahead: Neighbor, behind: Neighbor, places: Int, wait: Int) {
  spec made = moves(chain, ahead, behind, places, wait)

  require are_neighbors(chain, ahead, behind), chain.leads_by(places, wait)

  claim places == made.0 * ahead.index - made.1 * behind.index
  claim wait == made.0 * ahead.distance + made.1 * behind.distance

  to_equation(places * chain.step, wait, chain.slots)
  prove made.0 * chain.slots == places * behind.distance + wait * behind.index
  prove made.1 * chain.slots == wait * ahead.index - places * ahead.distance
}

// The next satellite is a move to one neighbor, or else to the other, or else both.
spec fn one_of_three(chain: Chain, ahead: Neighbor, behind: Neighbor, place: Int) -> Int {
  if place + ahead.index < chain.length {
    ahead.distance
  } else if place >= behind.index {
    behind.distance
  } else {
    ahead.distance + behind.distance
  }
}

proof fn none_is_nearer(
  chain: Chain,
  ahead: Neighbor,
  behind: Neighbor,
  place: Int,
  other: Int,
  wait: Int,
) {
  require are_neighbors(chain, ahead, behind), ahead.index + behind.index >= chain.length
  require 0 <= place < chain.length,
    0 <= other < chain.length,
    wait > 0,
    chain.leads_by(other - place, wait)
  claim wait >= one_of_three(chain, ahead, behind, place)

  moves_add_up(chain, ahead, behind, other - place, wait)
}

proof fn wait_is_one_of_three(chain: Chain, ahead: Neighbor, behind: Neighbor, place: Int) {
  require are_neighbors(chain, ahead, behind), ahead.index + behind.index >= chain.length
  require 0 <= place < chain.length
  claim chain.wait(place) == one_of_three(chain, ahead, behind, place)

  spec wait = one_of_three(chain, ahead, behind, place)
  leads_add(chain, ahead.index, ahead.distance, -behind.index, behind.distance, 1)
  prove every other in 0..chain.length {
    if chain.leads_by(other - place, chain.wait(place)) { chain.wait(place) >= wait }
  } by {
    none_is_nearer(chain, ahead, behind, place, other, chain.wait(place))
  }
}

proof fn three_gaps(chain: Chain, ahead: Neighbor, behind: Neighbor) {
  require are_neighbors(chain, ahead, behind), ahead.index + behind.index >= chain.length
  claim chain.shortest() == min(ahead.distance, behind.distance)
  claim chain.longest()
    == if ahead.index + behind.index == chain.length {
      max(ahead.distance, behind.distance)
    } else {
      ahead.distance + behind.distance
    }

  claim chain.shortest() * chain.length <= chain.slots <= chain.longest() * chain.length

  prove every place in 0..chain.length {
    chain.wait(place) == one_of_three(chain, ahead, behind, place)
  }

  wait_is_one_of_three(chain, ahead, behind, 0)
  wait_is_one_of_three(chain, ahead, behind, chain.length - 1)
  wait_is_one_of_three(chain, ahead, behind, chain.length - ahead.index)
}
