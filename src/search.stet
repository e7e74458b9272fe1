// Finds the best pattern for each repeat ratio and number of planes, and ranks them.
import ./gaps { Extremes, evenness_is_transitive }
import ./pattern { Pattern, meets_halfway }
import ./ratios { Ratio }
import ./request { Count, Request }
import ./steps { Choice, Shape }

part proofs/ranking, proofs/search

// Both lists are best first. The rejected patterns would have been offered, but two of their
// satellites meet.
pub data Findings { offered: List<Pattern>, rejected: List<Pattern> }

pub fn find(wanted: Request) -> Findings {
  claim succeeds == wanted.rates.are_countable(wanted.max_days)
  claim if succeeds {
    every pattern in result.offered + result.rejected { keeps_limits(pattern, wanted) }
  }

  claim if succeeds {
    is_ranked(result.offered, wanted) and is_ranked(result.rejected, wanted)
  }

  var offered = Shortlist { wanted }, rejected = Shortlist { wanted }
  for days in 1..wanted.max_days + 1 {
    invariant has_reached(wanted, offered, rejected, days, 0, 0)
    invariant wanted.rates.are_countable(days - 1)

    found = ratios.with_cycle(wanted.rates, days)

    // Ratios with the same cycle have the same best step, unless only one of them meets halfway.
    for kind, halfway in [false, true] {
      invariant has_reached(wanted, offered, rejected, days, kind, 0)

      alike = found.filter(ratio => meets_halfway(ratio) == halfway)
      if alike.is_empty() { continue }
      for planes in wanted.planes.low..min(wanted.planes.high, wanted.satellites) + 1 {
        invariant has_reached(wanted, offered, rejected, days, kind, planes)

        consider(alike, planes, edit offered, edit rejected)
      }
    }
  }

  Findings {
    offered: offered.entries.map(entry => entry.pattern),
    rejected: rejected.entries
      .filter(entry => offered.has_room_for(entry.rank))
      .map(entry => entry.pattern),
  }
}

// Solves one number of planes, for ratios that have the same best step.
fn consider(alike: [Ratio], planes: Count, edit offered: Shortlist, edit rejected: Shortlist) {
  proved require offered.wanted == rejected.wanted, is_group(alike, planes, offered.wanted)
  proved require every entry in offered.entries + rejected.entries {
    not is_in(entry.pattern, alike, planes)
  }

  claim offered.improves_on(old offered) and rejected.improves_on(old rejected)
  claim every entry in offered.entries {
    (old offered.entries).has(entry) or is_in(entry.pattern, alike, planes)
  }

  claim every entry in rejected.entries {
    (old rejected.entries).has(entry) or is_in(entry.pattern, alike, planes)
  }

  slowest = alike[0]

  // Keeping the satellites apart can only make a fleet worse, so begin without that rule.
  free_shape = shape_for(offered.wanted, slowest.days, planes, false)
  if not offered.has_room_for(Rank(free_shape, free_shape.ideal_gaps(), slowest)) { return }
  free = free_shape.best_step() else return

  // To meet, two satellites have to be in opposite planes.
  if not meets_halfway(slowest) or planes % 2 == 1 {
    offered.add_each(alike, free_shape, free)
    return
  }

  shape = shape_for(offered.wanted, slowest.days, planes, true)
  if shape.best_step() is some(safe) {
    offered.add_each(alike, shape, safe)
    if not Rank(free_shape, free.gaps, slowest).beats(Rank(shape, safe.gaps, slowest)) { return }
  }

  rejected.add_each(alike, free_shape, free)
}

// The list has at most `top` patterns, best first, and one for each ratio and number of planes.
pub spec fn is_ranked(patterns: [Pattern], wanted: Request) -> Bool {
  patterns.size <= wanted.top and every j in 0..patterns.size {
    every i in 0..j {
      ranks_above(patterns[i], patterns[j]) and not are_rivals(patterns[i], patterns[j])
    }
  }
}

pub spec fn ranks_above(a: Pattern, b: Pattern) -> Bool { rank_of(a).outranks(rank_of(b)) }

pub spec fn are_rivals(a: Pattern, b: Pattern) -> Bool {
  a.ratio == b.ratio and a.planes == b.planes
}

pub spec fn keeps_limits(pattern: Pattern, wanted: Request) -> Bool {
  wanted.rates.has(pattern.ratio.orbits, pattern.ratio.days)
    and pattern.ratio.days <= wanted.max_days
    and pattern.satellites == wanted.satellites
    and wanted.planes.low <= pattern.planes <= wanted.planes.high
    and (wanted.tracks is none or wanted.tracks == pattern.tracks)
}

fn shape_for(wanted: Request, days: Count, planes: Count, avoids_halfway: Bool) -> Shape {
  tracks = wanted.tracks else steps.fewest_tracks(days, planes, wanted.satellites, avoids_halfway)
  Shape { days, planes, satellites: wanted.satellites, tracks, avoids_halfway }
}

// The fields are in the order that they count.
data Rank { tracks: Count, gaps: Extremes, days: Count, planes: Count, orbits: Count }

fn Rank.new(shape: Shape, gaps: Extremes, ratio: Ratio) -> Rank {
  Rank { tracks: shape.tracks, gaps, days: ratio.days, planes: shape.planes, orbits: ratio.orbits }
}

fn Rank.beats(self, other: Rank) -> Bool {
  claim result == @outranks(other)

  if @tracks != other.tracks { return @tracks < other.tracks }
  if @gaps.is_more_even_than(other.gaps) { return true }
  if other.gaps.is_more_even_than(@gaps) { return false }
  (@days, @planes, @orbits) < (other.days, other.planes, other.orbits)
}

data Entry { rank: Rank, pattern: Pattern }

// The best entries so far, best first.
type Shortlist { wanted: Request, entries: List<Entry> = [] }
  claim @entries.size <= @wanted.top and are_in_order(@entries)
  claim every entry in @entries {
    keeps_limits(entry.pattern, @wanted) and entry.rank == rank_of(entry.pattern)
  }

fn Shortlist.has_room_for(self, rank: Rank) -> Bool {
  claim result == not @shuts_out(rank)

  @entries.size < @wanted.top or rank.beats(@entries[@entries.size - 1].rank)
}

// The ratios come slowest first, so once one doesn't make the list, the rest won't.
fn Shortlist.add_each(edit self, alike: [Ratio], shape: Shape, choice: Choice) {
  proved require is_group(alike, shape.planes, @wanted),
    is_shape_for(shape, @wanted),
    shape.days == alike[0].days
  proved require shape.allows(choice.step), choice.gaps == shape.gaps_with(choice.step)
  proved require every entry in @entries { not is_in(entry.pattern, alike, shape.planes) }
  claim @improves_on(old self)
  claim every ratio in alike { @covers(Rank(shape, choice.gaps, ratio)) }
  claim every entry in @entries {
    (old @entries).has(entry) or is_chosen(entry.pattern, alike, shape, choice)
  }

  Shape { satellites, planes, tracks, .. } = shape
  for done, ratio in alike {
    invariant @improves_on(old self)
    invariant every i in 0..done { @covers(Rank(shape, choice.gaps, alike[i])) }
    invariant every entry in @entries {
      (old @entries).has(entry) or is_chosen(entry.pattern, alike[..done], shape, choice)
    }

    rank = Rank(shape, choice.gaps, ratio)
    if not @has_room_for(rank) {
      prove every i in done..alike.size { @shuts_out(Rank(shape, choice.gaps, alike[i])) } by {
        worse_is_covered(self, rank, Rank(shape, choice.gaps, alike[i]))
      }

      return
    }

    @add(Entry { rank, pattern: Pattern { ratio, satellites, planes, tracks, step: choice.step } })
  }
}

fn Shortlist.add(edit self, entry: Entry) {
  proved require keeps_limits(entry.pattern, @wanted), entry.rank == rank_of(entry.pattern)
  proved require not @shuts_out(entry.rank),
    every other in @entries { not other.rank.is_rival_of(entry.rank) }
  claim @improves_on(old self) and @covers(entry.rank)
  claim every other in @entries { other == entry or (old @entries).has(other) }

  proof order_partitions(@entries, entry.rank)
  at = @entries.partition_point(other => other.rank.beats(entry.rank))
  @entries.insert(at, entry)
  prove are_in_order(@entries)
  @entries.truncate(@wanted.top)
  proof insertion_improves(old self, self, entry, at)
}
