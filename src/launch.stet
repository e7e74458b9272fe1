// Plans one launch, whose satellites all share a plane.
//
// proofs/README.md outlines the proof, and explains its terms, such as load, price and change.
import ./bounds { Count }
import ./crossings { Meeting, all_keep_apart, crosses_on_ticks, meet_at, never_meet }
import ./cuts { Sieve, is_needless, is_unbeaten, outdoes }
import ./fleet { Fleet }
import ./fraction { Natural }
import ./gaps { is_passed, wait_after, wait_is_unique, waits }
import ./motion {
  Motion, Satellite, Units, delay_is_unique, delays_add, followers_retrace,
  other_tracks_never_retrace, retracing_reverses,
}
import ./openings {
  Gap, Opening, Survey, are_gaps, are_openings, behind, behind_retraces, is_clear, is_free, is_gap,
  is_on_ticks, is_opening, no_two_share_a_place, plane_mates_never_meet, trailing,
}
import ./proofs/launch/loads {
  is_longest_first, less_is_lighter, load, order_keeps_load, weight, weight_grows,
}
import ./splits {
  Price, are_best_at, are_picks, are_stops, load_left, merge, no_picks_cost_less,
  picks_are_no_lighter,
}

part proofs/launch/into_plane
part proofs/launch/candidates
part proofs/launch/picks
part proofs/launch/needless
part proofs/launch/extras
part proofs/launch/slots
part proofs/launch/fleet_costs
part proofs/launch/stretch_costs

// The fleet has the flying satellites and then the new ones.
pub data Launch { node: Units, fleet: Fleet }

// Of two fleets, the one for which this list is less is the better.
pub spec fn longest_first(fleet: Fleet) -> [Units] {
  opaque
  waits(fleet).sorted().reversed()
}

// No flying satellite has moved, and each new one is in the plane and on a track that was there.
// It's safe, since every Fleet is.
pub spec fn is_launch(flying: Fleet, grown: Fleet, node: Units) -> Bool {
  grown.motion == flying.motion
    and flying.satellites.is_prefix_of(grown.satellites)
    and every at in flying.satellites.size..grown.satellites.size {
      grown.satellites[at].node == node and is_on_a_track(flying, grown.satellites[at])
    }
}

pub spec fn is_launch_of(flying: Fleet, grown: Fleet, node: Units, count: Int) -> Bool {
  is_launch(flying, grown, node) and grown.satellites.size == flying.satellites.size + count
}

pub spec fn is_on_a_track(flying: Fleet, new: Satellite) -> Bool {
  any ahead in flying.satellites { not flying.motion.never_retraces(ahead, new) }
}

// The launch has this size, and no other of that size into its plane is better.
pub spec fn is_best(flying: Fleet, launch: Launch, count: Count) -> Bool {
  is_launch_of(flying, launch.fleet, launch.node, count) and every rival: Fleet {
    if is_launch_of(flying, rival, launch.node, count) {
      not (longest_first(rival) < longest_first(launch.fleet))
    }
  }
}

// No launch into the plane has more satellites than this.
pub spec fn holds_at_most(flying: Fleet, node: Units, room: Int) -> Bool {
  every grown: Fleet {
    if is_launch(flying, grown, node) { grown.satellites.size <= flying.satellites.size + room }
  }
}

// The most satellites that one launch has room for.
pub data NoRoom { room: Natural }

// Returns the best launch into each of these planes that has room, best first.
pub fn candidates(flying: Fleet, nodes: [Units], count: Count, top: Count) -> List<Launch> {
  proved require nodes.all_distinct(node => node)
  claim if succeeds { 0 < result.size <= top and is_ranked(result) }
  claim if succeeds {
    every launch in result { nodes.has(launch.node) and is_best(flying, launch, count) }
  }

  claim if succeeds {
    every node in nodes { accounts_for(result, flying, node, count, top) }
  }

  claim if fails NoRoom { room } {
    room < count and every node in nodes { holds_at_most(flying, node, room) }
  }

  // There may be as many planes as satellites, so only the listed launches' fleets are built.
  plans = best_plans(Sieve(Survey(flying)), nodes, count, top)
  listed = plans.map(plan => plan.launch(flying))
  proof launches_follow_plans(flying, nodes, count, top, plans, listed)
  listed
}

pub spec fn ranks_above(a: Fleet, a_node: Units, b: Fleet, b_node: Units) -> Bool {
  opaque
  longest_first(a) < longest_first(b) or longest_first(a) == longest_first(b) and a_node < b_node
}

// The best is first, and no plane is listed twice.
pub spec fn is_ranked(listed: [Launch]) -> Bool {
  every j in 0..listed.size {
    every i in 0..j {
      listed[i].node != listed[j].node
        and ranks_above(listed[i].fleet, listed[i].node, listed[j].fleet, listed[j].node)
    }
  }
}

// The plane is listed, unless it has no room, or the list is full of launches that beat all of its
// own.
pub spec fn accounts_for(
  listed: [Launch],
  flying: Fleet,
  node: Units,
  count: Count,
  top: Count,
) -> Bool {
  listed.any(launch => launch.node == node) or every grown: Fleet {
    if is_launch_of(flying, grown, node, count) {
      listed.size == top and ranks_above(listed[top - 1].fleet, listed[top - 1].node, grown, node)
    }
  }
}

// A launch without its fleet. It turns the old gaps into the new ones, and leaves the rest alone.
type Plan { node: Units, added: List<Satellite>, old_gaps: List<Units>, new_gaps: List<Units> }
  claim is_longest_first(@old_gaps) and is_longest_first(@new_gaps)

// This compares the two fleets' gaps. Adding both plans' old gaps to each side changes no ranking,
// and then each has all of the flying fleet's, which can be left out.
fn Plan.beats(self, other: Plan) -> Bool {
  claim result == @outranks(other)

  mine = merge(@new_gaps, other.old_gaps)
  theirs = merge(other.new_gaps, @old_gaps)
  proof less_is_lighter(mine, theirs)
  if mine == theirs { @node < other.node } else { mine < theirs }
}

fn Plan.rank_in(self, listed: [Plan]) -> Size {
  proved require are_in_order(listed)
  claim result <= listed.size
    and every at, other in listed { (at < result) == other.outranks(self) }

  // This is `partition_point`, whose claims don't cover a test that builds lists.
  var low: Size = 0, high: Size = listed.size
  while low < high {
    invariant every at, other in listed {
      if at < low or at >= high { other.outranks(self) == (at < low) }
    }

    middle = (low + high) / 2
    if listed[middle].beats(self) { low = middle + 1 } else { high = middle }
  }

  low
}

fn Plan.launch(self, flying: Fleet) -> Launch {
  proved require @is_safe(flying)
  claim @gives(flying, result)

  fleet = Fleet(flying.motion, flying.satellites + @added) catch Meeting(_) {
    // This can't happen, so the check that `Fleet` makes never stops a launch.
    prove false
    panic("a free slot has a meeting")
  }

  Launch { node: @node, fleet }
}

fn best_plans(sieve: Sieve, nodes: [Units], count: Count, top: Count) -> List<Plan> {
  proved require nodes.all_distinct(node => node)
  spec flying = sieve.survey.fleet
  claim if succeeds {
    result.size > 0 and are_best_plans(result, flying, nodes, count, top)
  }

  claim if fails NoRoom { room } {
    room < count and every node in nodes { holds_at_most(flying, node, room) }
  }

  var listed = List<Plan>(), most_room: Natural = 0
  for done, node in nodes {
    invariant are_best_plans(listed, flying, nodes[..done], count, top) and most_room < count
    invariant listed.size > 0
      or every earlier in nodes[..done] { holds_at_most(flying, earlier, most_room) }

    plan = into_plane(sieve, node, count) catch full {
      most_room = max(most_room, full.room)
      continue
    }

    spec (before, new) = (listed, plan)
    at = plan.rank_in(listed)
    listed.insert(at, plan)
    listed.truncate(top)
    proof insertion_keeps_ranking(before, new, at, top, listed)
    prove every earlier in nodes[..done + 1] { covers(listed, flying, earlier, count, top) } by {
      insertion_covers(before, new, at, top, listed, flying, earlier, count)
    }
  }

  if listed.is_empty() { fail NoRoom { room: most_room } }
  listed
}

fn into_plane(sieve: Sieve, node: Units, count: Count) -> Plan {
  require is_on_ticks(sieve.survey.fleet.motion, node)
  claim if succeeds {
    result.node == node and result.is_best(sieve.survey.fleet, count)
  }

  claim if fails NoRoom { room } {
    room < count and holds_at_most(sieve.survey.fleet, node, room)
  }

  open = sieve.in_plane(node, count)
  all_stops = open.map(opening => opening.stops)
  room = splits.room(all_stops)
  if room < count {
    proof plane_is_full(sieve.survey, node, open, count)
    fail NoRoom { room }
  }

  picks = splits.best_picks(all_stops, count)
  plan = Plan {
    node,
    added: place(sieve.survey.fleet, node, open, picks),
    old_gaps: longest_to_shortest(open.map(opening => opening.gap.length)),
    new_gaps: longest_to_shortest(gaps_left(open, picks)),
  }

  proof plan_is_best(sieve.survey, open, picks, count, plan)
  plan
}

// Returns the pieces into which the picks cut these gaps.
fn gaps_left(open: [Opening], picks: [List<Units>]) -> List<Units> {
  proved require are_all_picks(open, picks)
  claim load(result) == load_of_pieces(open, picks)

  var pieces = List<Units>()
  for at, opening in open {
    invariant load(pieces) == load_of_pieces(open[..at], picks[..at])

    var start: Units = 0
    for i, pick in picks[at] {
      invariant load(pieces) + load_left(start, picks[at][i..], opening.gap.length)
        == load_of_pieces(open[..at + 1], picks[..at + 1])

      pieces.push(pick - start)
      start = pick
    }

    pieces.push(opening.gap.length - start)
  }

  pieces
}

fn longest_to_shortest(lengths: [Units]) -> List<Units> {
  claim is_longest_first(result) and load(result) == load(lengths)

  lengths.sorted().reversed()
}

// Returns the new satellites, in order of track and then delay.
fn place(flying: Fleet, node: Units, open: [Opening], picks: [List<Units>]) -> List<Satellite> {
  proved require are_openings(flying, node, open), are_all_picks(open, picks)
  claim are_placed(flying.motion, open, picks, result) and result.all_distinct(new => new)
  claim result.size == picks.sum(delays => delays.size)

  motion = flying.motion
  var added = List<Satellite>()
  for at, delays in picks {
    for i, delay in delays {
      invariant every new in added {
        is_picked(motion, open, picks[..at], new)
          or any j in 0..i { new == behind(motion, open[at].gap.ahead, delays[j]) }
      }

      invariant every other in 0..at {
        every pick in picks[other] { added.has(behind(motion, open[other].gap.ahead, pick)) }
      }

      proof pick_is_new(flying, node, open, picks, at, i)
      added.push(trailing(motion, open[at].gap.ahead, delay))
    }
  }

  added
}
