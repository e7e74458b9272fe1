// Finds the best pattern for each repeat ratio and number of planes, and ranks them.
import ./gaps { Extremes }
import ./pattern { Pattern, meets_halfway }
import ./ratios { Ratio }
import ./request { Count, Request }
import ./steps { Choice, Shape }

// Both lists are best first. The rejected patterns would have been offered, but two of their
// satellites meet.
pub data Findings { offered: List<Pattern>, rejected: List<Pattern> }

pub fn find(wanted: Request) -> Findings {
  claim succeeds == wanted.rates.are_countable(wanted.max_days)
  claim if succeeds {
    every pattern in result.offered { keeps_limits(pattern, wanted) }
  }

  var offered = Shortlist { wanted }, rejected = Shortlist { wanted }
  for days in 1..=wanted.max_days {
    found = ratios.with_cycle(wanted.rates, days)

    // Ratios with the same cycle have the same best step, unless only one of them meets halfway.
    for halfway in [false, true] {
      alike = found.filter(ratio => meets_halfway(ratio) == halfway)
      if alike.is_empty() { continue }
      for planes in wanted.planes.low..=min(wanted.planes.high, wanted.satellites) {
        consider(alike, planes, edit offered, edit rejected)
      }
    }
  }

  Findings {
    offered: offered.entries.map(entry => entry.pattern),
    rejected: rejected.entries
      .filter(entry => offered.has_room_for(entry.rank))
      .map(entry => entry.pattern),
  }
}

// Solves one number of planes, for ratios that have the same best step.
fn consider(alike: [Ratio], planes: Count, edit offered: Shortlist, edit rejected: Shortlist) {
  proved require offered.wanted == rejected.wanted, are_allowed(alike, planes, offered.wanted)
  claim offered.wanted == old offered.wanted and rejected.wanted == old rejected.wanted

  slowest = alike[0]

  // Keeping the satellites apart can only make a fleet worse, so begin without that rule.
  free_shape = shape_for(offered.wanted, slowest.days, planes, false)
  if not offered.has_room_for(Rank(free_shape, free_shape.ideal_gaps(), slowest)) { return }
  free = free_shape.best_step() else return

  // To meet, two satellites have to be in opposite planes.
  if not meets_halfway(slowest) or planes % 2 == 1 {
    offered.add_each(alike, free_shape, free)
    return
  }

  shape = shape_for(offered.wanted, slowest.days, planes, true)
  if shape.best_step() is some(safe) {
    offered.add_each(alike, shape, safe)
    if not Rank(free_shape, free.gaps, slowest).beats(Rank(shape, safe.gaps, slowest)) { return }
  }

  rejected.add_each(alike, free_shape, free)
}

spec fn are_allowed(alike: [Ratio], planes: Count, wanted: Request) -> Bool {
  wanted.planes.low <= planes <= wanted.planes.high and every ratio in alike {
    wanted.rates.has(ratio.orbits, ratio.days) and ratio.days <= wanted.max_days
  }
}

pub spec fn keeps_limits(pattern: Pattern, wanted: Request) -> Bool {
  wanted.rates.has(pattern.ratio.orbits, pattern.ratio.days)
    and pattern.ratio.days <= wanted.max_days
    and pattern.satellites == wanted.satellites
    and wanted.planes.low <= pattern.planes <= wanted.planes.high
    and (wanted.tracks is none or wanted.tracks == pattern.tracks)
}

fn shape_for(wanted: Request, days: Count, planes: Count, avoids_halfway: Bool) -> Shape {
  tracks = wanted.tracks else steps.fewest_tracks(days, planes, wanted.satellites, avoids_halfway)
  Shape { days, planes, satellites: wanted.satellites, tracks, avoids_halfway }
}

// The fields are in the order that they count.
data Rank { tracks: Count, gaps: Extremes, days: Count, planes: Count, orbits: Count }

fn Rank.new(shape: Shape, gaps: Extremes, ratio: Ratio) -> Rank {
  Rank { tracks: shape.tracks, gaps, days: ratio.days, planes: shape.planes, orbits: ratio.orbits }
}

fn Rank.beats(self, other: Rank) -> Bool {
  if @tracks != other.tracks { return @tracks < other.tracks }
  if @gaps.is_more_even_than(other.gaps) { return true }
  if other.gaps.is_more_even_than(@gaps) { return false }
  (@days, @planes, @orbits) < (other.days, other.planes, other.orbits)
}

data Entry { rank: Rank, pattern: Pattern }

// The best entries so far, best first.
type Shortlist { wanted: Request, entries: List<Entry> = [] }
  claim every entry in @entries { keeps_limits(entry.pattern, @wanted) }

fn Shortlist.has_room_for(self, rank: Rank) -> Bool {
  @entries.size < @wanted.top or rank.beats(@entries[@entries.size - 1].rank)
}

// The ratios come slowest first, so once one doesn't make the list, the rest won't.
fn Shortlist.add_each(edit self, alike: [Ratio], shape: Shape, choice: Choice) {
  proved require are_allowed(alike, shape.planes, @wanted), shape.satellites == @wanted.satellites
  proved require @wanted.tracks is none or @wanted.tracks == shape.tracks

  Shape { satellites, planes, tracks, .. } = shape
  for ratio in alike {
    rank = Rank(shape, choice.gaps, ratio)
    if not @has_room_for(rank) { return }
    pattern = Pattern { ratio, satellites, planes, tracks, step: choice.step }
    @entries.insert(@entries.partition_point(entry => entry.rank.beats(rank)), Entry {
      rank,
      pattern,
    })

    @entries.truncate(@wanted.top)
  }
}
