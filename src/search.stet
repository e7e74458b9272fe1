// Finds the best pattern for each repeat ratio and number of planes, and ranks them.
import ./bounds { Count, TooLarge, max_count }
import ./fraction { Positive }
import ./gaps { Extremes }
import ./pattern { Pattern, longest_chain }
import ./proofs/divisors { parity_of_product }
import ./ratios { Family, Ratio, meets_halfway }
import ./request { Request }
import ./steps { Choice, Shape }

part proofs/search/ranking, proofs/search/rivals, proofs/search/search

// Both lists are best first. The rejected patterns would have been offered, but two of their
// satellites meet.
pub data Findings { offered: List<Pattern>, rejected: List<Pattern> }

pub fn find(wanted: Request) -> Findings {
  claim succeeds == wanted.rates.are_countable(wanted.max_days)
  claim never panics
  claim terminates

  // A refusal comes before any of the search, so nobody has to wait for one.
  claim if fails { ratios.family never called and consider never called }

  claim if succeeds {
    is_ranked(result.offered, wanted) and is_ranked(result.rejected, wanted)
  }

  // Only safe fleets are offered, and no safe fleet is passed over for a worse one, or for none.
  claim if succeeds {
    every pattern in result.offered { is_candidate(pattern, wanted) }
  }

  claim if succeeds {
    every pattern: Pattern {
      if is_candidate(pattern, wanted) { accounts_for(result.offered, pattern, wanted) }
    }
  }

  // The same goes for the unsafe fleets that would have been listed.
  claim if succeeds {
    every pattern in result.rejected {
      not pattern.keeps_apart() and is_missed(result.offered, pattern, wanted)
    }
  }

  claim if succeeds {
    every pattern: Pattern {
      if is_missed(result.offered, pattern, wanted) {
        accounts_for(result.rejected, pattern, wanted)
      }
    }
  }

  if not wanted.rates.are_countable(wanted.max_days) { fail TooLarge {} }

  var offered = Shortlist { wanted }, rejected = Shortlist { wanted }
  for days in 1..wanted.max_days + 1 {
    invariant has_reached(wanted, offered, rejected, days, 0, 0)

    for kind, halfway in [false, true] {
      invariant has_reached(wanted, offered, rejected, days, kind, 0)

      alike = ratios.family(wanted.rates, days, halfway) else continue
      for planes in wanted.planes.low..min(wanted.planes.high, wanted.satellites) + 1 {
        invariant has_reached(wanted, offered, rejected, days, kind, planes)

        consider(alike, planes, edit offered, edit rejected)
      }
    }
  }

  findings = Findings {
    offered: offered.entries.map(entry => entry.pattern),
    rejected: rejected.entries
      .filter(entry => offered.has_room_for(entry.rank))
      .map(entry => entry.pattern),
  }

  proof offered_are_complete(offered, findings.offered)
  proof rejected_are_complete(offered, rejected, findings.rejected)
  findings
}

// Solves one number of planes, for ratios that have the same best step.
fn consider(alike: Family, planes: Count, edit offered: Shortlist, edit rejected: Shortlist) {
  proved require offered.wanted == rejected.wanted, is_group(alike, planes, offered.wanted)
  proved require every entry in offered.entries + rejected.entries {
    not is_in(entry.pattern, alike, planes)
  }

  claim offered.improves_on(old offered) and rejected.improves_on(old rejected)
  claim every entry in offered.entries {
    (old offered.entries).has(entry)
      or is_in(entry.pattern, alike, planes) and entry.pattern.keeps_apart()
  }

  claim every entry in rejected.entries {
    (old rejected.entries).has(entry)
      or is_in(entry.pattern, alike, planes) and beats_safe_rivals(entry.pattern, offered.wanted)
  }

  claim has_offers(offered, alike, planes) and has_rejections(offered, rejected, alike, planes)

  slowest = alike.slowest

  // Keeping the satellites apart can only make a fleet worse, so begin without that rule.
  free_shape = shape_for(offered.wanted, slowest.days, planes, false)
  ideal = free_shape.ideal_gaps()
  if not offered.has_room_for(Rank(free_shape, ideal, slowest)) {
    proof all_are_shut_out(offered, rejected, alike, free_shape, ideal)
    return
  }

  free = free_shape.best_step() else {
    proof none_has_slots(offered, rejected, alike, free_shape)
    return
  }

  // To meet, two satellites have to be in opposite planes.
  if not meets_halfway(slowest) or planes % 2 == 1 {
    offered.add_each(alike, free_shape, free)
    proof best_are_offered(offered, alike, free_shape, free)
    proof none_is_rejected(offered, rejected, alike, free_shape, free, free_shape, free)
    return
  }

  shape = shape_for(offered.wanted, slowest.days, planes, true)
  best_safe = shape.best_step()
  if best_safe is some(safe) {
    offered.add_each(alike, shape, safe)
    proof best_are_offered(offered, alike, shape, safe)
    if not Rank(free_shape, free.gaps, slowest).beats(Rank(shape, safe.gaps, slowest)) {
      proof none_is_rejected(offered, rejected, alike, free_shape, free, shape, safe)
      return
    }
  } else {
    proof none_is_safe(offered, alike, shape)
  }

  rejected.add_each(alike, free_shape, free)
  proof best_are_rejected(offered, rejected, alike, free_shape, free)
  proof chosen_beat_safe_rivals(offered.wanted, alike, free_shape, free, shape, best_safe)
}

// The list has at most `top` patterns, best first, and one for each ratio and number of planes.
pub spec fn is_ranked(patterns: [Pattern], wanted: Request) -> Bool {
  patterns.size <= wanted.top and every j in 0..patterns.size {
    every i in 0..j {
      ranks_above(patterns[i], patterns[j]) and not are_rivals(patterns[i], patterns[j])
    }
  }
}

// Unless the planner fixes the number of tracks, any ratio in the range is enough for a fleet.
pub proof fn any_ratio_has_a_fleet(wanted: Request, ratio: Ratio) {
  require wanted.tracks is none,
    ratio.days <= wanted.max_days,
    wanted.rates.has(ratio.orbits, ratio.days)
  claim any pattern: Pattern { is_candidate(pattern, wanted) }

  spec (satellites, planes) = (wanted.satellites, wanted.planes.low)
  prove is_candidate(Pattern { ratio, satellites, planes, tracks: satellites, step: 1 }, wanted)
}

pub spec fn is_candidate(pattern: Pattern, wanted: Request) -> Bool {
  keeps_limits(pattern, wanted) and pattern.keeps_apart()
}

// The pattern would have been listed, if it were safe.
pub spec fn is_missed(offered: [Pattern], pattern: Pattern, wanted: Request) -> Bool {
  beats_safe_rivals(pattern, wanted) and not is_crowded_out(offered, pattern, wanted)
}

// The pattern is better than every safe one that has its ratio and planes.
pub spec fn beats_safe_rivals(pattern: Pattern, wanted: Request) -> Bool {
  keeps_limits(pattern, wanted) and pattern.has_slots_for_all() and every rival: Pattern {
    if is_candidate(rival, wanted) and are_rivals(pattern, rival) { ranks_above(pattern, rival) }
  }
}

// The list has a rival that's at least as good as this pattern, or else has no room for it.
pub spec fn accounts_for(list: [Pattern], pattern: Pattern, wanted: Request) -> Bool {
  is_crowded_out(list, pattern, wanted) or any listed in list {
    are_rivals(listed, pattern) and not ranks_above(pattern, listed)
  }
}

pub spec fn is_crowded_out(list: [Pattern], pattern: Pattern, wanted: Request) -> Bool {
  list.size >= wanted.top and not ranks_above(pattern, list[list.size - 1])
}

pub spec fn ranks_above(a: Pattern, b: Pattern) -> Bool { rank_of(a).outranks(rank_of(b)) }

pub spec fn are_rivals(a: Pattern, b: Pattern) -> Bool {
  a.ratio == b.ratio and a.planes == b.planes
}

pub spec fn keeps_limits(pattern: Pattern, wanted: Request) -> Bool {
  wanted.rates.has(pattern.ratio.orbits, pattern.ratio.days)
    and pattern.ratio.days <= wanted.max_days
    and pattern.satellites == wanted.satellites
    and wanted.planes.low <= pattern.planes <= wanted.planes.high
    and (wanted.tracks is none or wanted.tracks == pattern.tracks)
}

pub fn shape_for(wanted: Request, days: Count, planes: Count, avoids_halfway: Bool) -> Shape {
  tracks = wanted.tracks else steps.fewest_tracks(days, planes, wanted.satellites, avoids_halfway)
  Shape { days, planes, satellites: wanted.satellites, tracks, avoids_halfway }
}

// The fields are in the order that they count.
data Rank { tracks: Count, gaps: Extremes, days: Count, planes: Count, orbits: Count }

fn Rank.new(shape: Shape, gaps: Extremes, ratio: Ratio) -> Rank {
  Rank { tracks: shape.tracks, gaps, days: ratio.days, planes: shape.planes, orbits: ratio.orbits }
}

fn Rank.beats(self, other: Rank) -> Bool {
  claim result == @outranks(other)

  if @tracks != other.tracks { return @tracks < other.tracks }
  if @gaps.is_more_even_than(other.gaps) { return true }
  if other.gaps.is_more_even_than(@gaps) { return false }
  (@days, @planes, @orbits) < (other.days, other.planes, other.orbits)
}

// The ranking that README.md gives, written apart from `beats` so that each checks the other.
spec fn Rank.outranks(self, other: Rank) -> Bool {
  opaque
  (mine, theirs) = (@gaps.shortest * other.gaps.longest, other.gaps.shortest * @gaps.longest)
  (@tracks, theirs, @days, @planes, @orbits)
    < (other.tracks, mine, other.days, other.planes, other.orbits)
}

// `Pattern.fleet` claims that the fleet it builds has these tracks, gaps and planes.
spec fn rank_of(pattern: Pattern) -> Rank {
  Rank {
    tracks: pattern.tracks,
    gaps: Extremes { shortest: pattern.shortest_gap(), longest: pattern.longest_gap() },
    days: pattern.ratio.days,
    planes: pattern.planes,
    orbits: pattern.ratio.orbits,
  }
}

data Entry { rank: Rank, pattern: Pattern }

// The best entries so far, best first.
type Shortlist { wanted: Request, entries: List<Entry> = [] }
  claim @entries.size <= @wanted.top and are_in_order(@entries)
  claim every entry in @entries {
    keeps_limits(entry.pattern, @wanted) and entry.rank == rank_of(entry.pattern)
  }

fn Shortlist.has_room_for(self, rank: Rank) -> Bool {
  claim result == not @shuts_out(rank)

  @entries.size < @wanted.top or rank.beats(@entries[@entries.size - 1].rank)
}

// The ratios come slowest first, so once one doesn't make the list, the rest won't.
fn Shortlist.add_each(edit self, alike: Family, shape: Shape, choice: Choice) {
  proved require is_group(alike, shape.planes, @wanted),
    is_shape_for(shape, @wanted),
    shape.days == alike.slowest.days
  proved require shape.allows(choice.step), choice.gaps == shape.gaps_with(choice.step)
  proved require every entry in @entries { not is_in(entry.pattern, alike, shape.planes) }
  claim @improves_on(old self)
  claim every ratio: Ratio {
    if alike.has(ratio) { @covers(Rank(shape, choice.gaps, ratio)) }
  }

  claim every entry in @entries {
    (old @entries).has(entry) or is_chosen(entry.pattern, alike, shape, choice)
  }

  Shape { satellites, planes, tracks, .. } = shape
  var left = alike
  loop {
    // Each ratio so far is listed, or has no need to be.
    invariant every other: Ratio {
      if left.has(other) {
        alike.has(other)
      } else if alike.has(other) {
        @covers(Rank(shape, choice.gaps, other))
      }
    }

    invariant every entry in @entries {
      (old @entries).has(entry)
        or is_chosen(entry.pattern, alike, shape, choice) and not left.has(entry.pattern.ratio)
    }

    decreases max_count - left.slowest.orbits

    ratio = left.slowest
    rank = Rank(shape, choice.gaps, ratio)
    if not @has_room_for(rank) {
      prove every faster: Ratio {
        if left.has(faster) { @shuts_out(Rank(shape, choice.gaps, faster)) }
      } by {
        worse_is_covered(self, rank, Rank(shape, choice.gaps, faster))
      }

      return
    }

    @add(Entry { rank, pattern: Pattern { ratio, satellites, planes, tracks, step: choice.step } })
    left = left.rest() else return
  }
}

fn Shortlist.add(edit self, entry: Entry) {
  proved require keeps_limits(entry.pattern, @wanted), entry.rank == rank_of(entry.pattern)
  proved require not @shuts_out(entry.rank),
    every other in @entries { not other.rank.is_rival_of(entry.rank) }
  claim @improves_on(old self) and @covers(entry.rank)
  claim every other in @entries { other == entry or (old @entries).has(other) }

  proof order_partitions(@entries, entry.rank)
  at = @entries.partition_point(other => other.rank.beats(entry.rank))
  @entries.insert(at, entry)
  @entries.truncate(@wanted.top)
  proof insertion_improves(old self, self, entry, at)
}
