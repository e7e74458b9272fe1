// Finds the best pattern for each repeat ratio and number of planes, and ranks them.
import ./gaps { Extremes }
import ./pattern { Pattern }
import ./ratios { Ratio }
import ./request { Count, Request }
import ./steps { Choice, Shape }

// Returns the best safe patterns, best first.
pub fn best_patterns(wanted: Request) -> List<Pattern> {
  claim if succeeds {
    every pattern in result { keeps_limits(pattern, wanted) }
  }

  var offered = Shortlist { wanted }
  for days in 1..=wanted.max_days {
    found = ratios.with_cycle(wanted.rates, days)

    // Ratios with the same cycle have the same best step, unless only one of them meets halfway.
    for avoids_halfway in [false, true] {
      alike = found.filter(ratio => steps.meets_halfway(ratio) == avoids_halfway)
      if alike.is_empty() { continue }
      for planes in wanted.planes.low..=min(wanted.planes.high, wanted.satellites) {
        shape = shape_for(wanted, days, planes, avoids_halfway)
        if not offered.has_room_for(Rank(shape, shape.ideal_gaps(), alike[0])) { continue }
        if shape.best_step() is some(choice) { offered.add_each(alike, shape, choice) }
      }
    }
  }

  offered.entries.map(entry => entry.pattern)
}

pub spec fn keeps_limits(pattern: Pattern, wanted: Request) -> Bool {
  wanted.rates.has(pattern.ratio.orbits, pattern.ratio.days)
    and pattern.ratio.days <= wanted.max_days
    and pattern.satellites == wanted.satellites
    and wanted.planes.low <= pattern.planes <= wanted.planes.high
    and (wanted.tracks is none or wanted.tracks == pattern.tracks)
}

fn shape_for(wanted: Request, days: Count, planes: Count, avoids_halfway: Bool) -> Shape {
  tracks = wanted.tracks else steps.fewest_tracks(days, planes, wanted.satellites, avoids_halfway)
  Shape { days, planes, satellites: wanted.satellites, tracks, avoids_halfway }
}

// The fields are in the order that they count.
data Rank { tracks: Count, gaps: Extremes, days: Count, planes: Count, orbits: Count }

fn Rank.new(shape: Shape, gaps: Extremes, ratio: Ratio) -> Rank {
  Rank { tracks: shape.tracks, gaps, days: ratio.days, planes: shape.planes, orbits: ratio.orbits }
}

fn Rank.beats(self, other: Rank) -> Bool {
  if @tracks != other.tracks { return @tracks < other.tracks }
  if @gaps.is_more_even_than(other.gaps) { return true }
  if other.gaps.is_more_even_than(@gaps) { return false }
  (@days, @planes, @orbits) < (other.days, other.planes, other.orbits)
}

data Entry { rank: Rank, pattern: Pattern }

// The best entries so far, best first.
type Shortlist { wanted: Request, entries: List<Entry> = [] }
  claim every entry in @entries { keeps_limits(entry.pattern, @wanted) }

fn Shortlist.has_room_for(self, rank: Rank) -> Bool {
  @entries.size < @wanted.top or rank.beats(@entries[@entries.size - 1].rank)
}

// The ratios come slowest first, so once one doesn't make the list, the rest won't.
fn Shortlist.add_each(edit self, alike: [Ratio], shape: Shape, choice: Choice) {
  proved require every ratio in alike {
    @wanted.rates.has(ratio.orbits, ratio.days) and ratio.days <= @wanted.max_days
  }

  proved require shape.satellites == @wanted.satellites,
    @wanted.planes.low <= shape.planes <= @wanted.planes.high,
    @wanted.tracks is none or @wanted.tracks == shape.tracks

  Shape { satellites, planes, tracks, .. } = shape
  for ratio in alike {
    rank = Rank(shape, choice.gaps, ratio)
    if not @has_room_for(rank) { return }
    pattern = Pattern { ratio, satellites, planes, tracks, step: choice.step }
    @entries.insert(@entries.partition_point(entry => entry.rank.beats(rank)), Entry {
      rank,
      pattern,
    })

    @entries.truncate(@wanted.top)
  }
}
