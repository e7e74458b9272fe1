// Chooses the step that spaces a pattern's chains most evenly, without placing any satellites.
import ./bounds { Count }
import ./fraction { Positive }
import ./gaps { Extremes }
import ./pattern { fills_planes, longest_chain, meets_no_sooner }
import ./proofs/congruence { laps, to_equation }
import ./proofs/divisors { gcd_commutes, gcd_of_complement }
import ./proofs/search/chain_model { Chain, alone_waits_a_cycle, mirror_has_same_gaps }

part proofs/search/steps, proofs/search/three_gaps

// All that the choice of a step depends on. With `avoids_halfway`, no two satellites of a chain may
// be half a cycle apart.
pub data Shape {
  days: Count,
  planes: Count,
  satellites: Count,
  tracks: Count,
  avoids_halfway: Bool,
} where planes <= satellites, tracks <= satellites

// A step, and the gaps that it leaves, in slots.
pub data Choice { step: Positive, gaps: Extremes }

// A track has one slot for each plane on each day, so no fleet in these planes has fewer tracks.
pub fn fewest_tracks(days: Count, planes: Count, satellites: Count, avoids_halfway: Bool) -> Count {
  claim result <= satellites
    and satellites.ceil_div(result) <= longest_chain(days * planes, 1, avoids_halfway)
  claim every tracks in 1..result {
    every step: Positive {
      satellites.ceil_div(tracks) > longest_chain(days * planes, step, avoids_halfway)
    }
  } by {
    first_step_has_most_room(days * planes, step, avoids_halfway)
  }

  satellites.ceil_div(longest_chain(days * planes, 1, avoids_halfway))
}

// With this step, the chains reach every plane, and keep their satellites apart.
pub spec fn Shape.allows(self, step: Positive) -> Bool {
  step <= @slots()
    and fills_planes(step, @planes, @tracks, @satellites)
    and @satellites.ceil_div(@tracks) <= longest_chain(@slots(), step, @avoids_halfway)
}

pub spec fn Shape.gaps_with(self, step: Positive) -> Extremes {
  Extremes {
    shortest: Chain { slots: @slots(), step, length: @satellites.ceil_div(@tracks) }.shortest(),
    longest: Chain { slots: @slots(), step, length: @satellites / @tracks }.longest(),
  }
}

// The choice is at least as even as this step, and more so if the step is a smaller one.
pub spec fn Shape.prefers(self, choice: Choice, step: Positive) -> Bool {
  if step < choice.step {
    choice.gaps.is_more_even_than(@gaps_with(step))
  } else {
    not @gaps_with(step).is_more_even_than(choice.gaps)
  }
}

pub spec fn Shape.is_best(self, choice: Choice) -> Bool { @is_best_below(choice, @slots() + 1) }

spec fn Shape.is_best_below(self, choice: Choice, limit: Int) -> Bool {
  choice.step < limit <= @slots() + 1
    and @allows(choice.step)
    and choice.gaps == @gaps_with(choice.step)
    and every step in 1..limit {
      if @allows(step) { @prefers(choice, step) }
    }
}

// Returns the smallest of the most even steps, or none if every step makes two satellites meet.
pub fn Shape.best_step(self) -> Choice? {
  claim if result is some(choice) { @is_best(choice) }
  claim every step: Positive {
    if @allows(step) { result is not none }
  } by {
    first_step_has_most_room(@slots(), step, @avoids_halfway)
  }

  claim never panics
  claim terminates

  longest = @satellites.ceil_div(@tracks)
  if longest > longest_chain(@slots(), 1, @avoids_halfway) { return none }

  ideal = @ideal_gaps()
  var best = @with_step(1)

  // The steps past halfway mirror these.
  for step in 2..@slots() / 2 + 1 {
    // No smaller step is better than the best so far.
    invariant @is_best_below(best, step)

    if not ideal.is_more_even_than(best.gaps) { return best }
    prove @allows(step)
      == (longest <= longest_chain(@slots(), step, @avoids_halfway)
        and fills_planes(step, @planes, @tracks, @satellites))
    if longest > longest_chain(@slots(), step, @avoids_halfway) { continue }
    if not fills_planes(step, @planes, @tracks, @satellites) { continue }
    choice = @with_step(step)
    if choice.gaps.is_more_even_than(best.gaps) { best = choice }
  }

  proof half_is_enough(self, best)
  best
}

// No step is more even than this, as gaps are whole slots. The search skips what this shows can't
// be listed, so the nearer it is to the truth, the quicker the search.
pub fn Shape.ideal_gaps(self) -> Extremes {
  claim every step: Positive {
    if @allows(step) { not @gaps_with(step).is_more_even_than(result) }
  } by {
    ideal_is_best(self, step, result)
  }

  shortest = @slots() / @satellites.ceil_div(@tracks)
  longest = @slots().ceil_div(@satellites / @tracks)
  if @satellites % @tracks == 0 { return Extremes { shortest, longest } }

  // A shorter chain lacks a longer one's last satellite, and so has two of its gaps as one.
  Extremes { shortest, longest: max(longest, 2 * shortest) }
}

fn Shape.slots(self) -> Positive { @days * @planes }

// Chains differ in length by one at most, and adding a satellite only splits a gap.
fn Shape.with_step(self, step: Positive) -> Choice {
  proved require step <= @slots(),
    @satellites.ceil_div(@tracks) <= longest_chain(@slots(), step, false)
  claim result == Choice { step, gaps: @gaps_with(step) }

  shortest = chain_gaps(@slots(), step, @satellites.ceil_div(@tracks)).shortest
  longest = chain_gaps(@slots(), step, @satellites / @tracks).longest
  Choice { step, gaps: Extremes { shortest, longest } }
}

// By the three-gap theorem, a chain's gaps are its first satellite's distances to the nearest one
// on each side, and perhaps their sum. Euclid's algorithm finds those two without visiting the
// rest.
fn chain_gaps(slots: Positive, step: Positive, length: Positive) -> Extremes {
  require length <= longest_chain(slots, step, false), step <= slots
  spec chain = Chain { slots, step, length }
  claim result.shortest == chain.shortest() and result.longest == chain.longest()
  claim result.shortest * length <= slots <= result.longest * length
  claim never panics
  claim terminates

  if length == 1 { return Extremes { shortest: slots, longest: slots } }

  proof second_satellite_flanks(chain)
  var near = Neighbor { index: 1, distance: step }
  var far = Neighbor { index: 1, distance: slots - step }
  loop {
    // The two are on opposite sides of the first satellite.
    invariant flank(chain, near, far)
    decreases near.distance + far.distance

    if far.distance < near.distance { swap(edit near, edit far) }
    spec ahead = if are_neighbors(chain, near, far) { near } else { far }
    spec behind = if are_neighbors(chain, near, far) { far } else { near }
    next_index = near.index + far.index
    if next_index >= length {
      proof three_gaps(chain, ahead, behind)
      longest = if next_index == length { far.distance } else { near.distance + far.distance }
      return Extremes { shortest: near.distance, longest }
    }

    // Each `near.index` satellites later, another lands `near.distance` closer on the far side.
    times = min((far.distance - 1) / near.distance, (length - 1 - far.index) / near.index)
    proof distances_differ(chain, ahead, behind)
    proof closer_one_flanks(chain, near, far, times)
    far = Neighbor {
      index: far.index + times * near.index,
      distance: far.distance - times * near.distance,
    }
  }
}

data Neighbor { index: Positive, distance: Positive }
