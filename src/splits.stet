// Splits gaps with new satellites, as evenly as the free slots in them allow.
import ./motion { Units }

// The times at which a gap starts, at which it has a free slot, and at which it ends.
pub type Stops = List<Units> where it.size >= 2 and every i in 1..it.size { it[i - 1] < it[i] }

// Returns how many satellites the gaps have slots for.
pub fn room(gaps: [Stops]) -> Int { gaps.sum(stops => stops.size - 2) }

// Returns the slots to take in each gap. Among equally good answers, it has the earliest slots.
//
// A gap gains no more from each further satellite than from the one before, so long as those that
// it has are placed afresh. So it's enough to hand them out one at a time, where they gain the
// most.
pub fn best_picks(gaps: [Stops], count: Size) -> List<List<Units>> {
  require count <= room(gaps)

  var shares = gaps.map(stops => Share(stops))
  for _ in 0..count {
    at = neediest(shares) else never
    shares[at].grow(gaps[at])
  }

  shares.map(share => share.split.picks)
}

// Returns the first of the gaps that gain the most from another satellite, or none if all are full.
fn neediest(shares: [Share]) -> Size? {
  var best: Size? = none
  for at, share in shares {
    if share.next.is_empty() { continue }
    if best is some(earlier) and not share.gains_more_than(shares[earlier]) { continue }
    best = at
  }

  best
}

// A gap's best split for the satellites that it has so far, and the row for one more.
data Share { split: Split, next: List<Split> }

fn Share.new(stops: Stops) -> Share {
  row = first_row(stops)
  Share { split: row[0], next: next_row(stops, row) }
}

fn Share.grow(edit self, stops: Stops) {
  @split = @next[0]
  @next = next_row(stops, @next)
}

// The other gaps are the same whichever of these two gets the satellite, so they can be left out.
fn Share.gains_more_than(self, other: Share) -> Bool {
  merge(@next[0].gaps, other.split.gaps) < merge(other.next[0].gaps, @split.gaps)
}

// The slots that new satellites take, in order, and the gaps that they leave, longest first. Of two
// such lists of gaps, the one that's less is better.
data Split { picks: List<Units>, gaps: List<Units> }

// A row has the best splits that have one number of picks. Its first is for the whole gap, and the
// others are for what's left of the gap after each slot, for as long as that has enough slots.
fn first_row(stops: Stops) -> List<Split> {
  end = stops[stops.size - 1]
  stops[..stops.size - 1].map(start => Split { picks: [], gaps: [end - start] })
}

// Returns the row with one more pick. Of equally good splits, it keeps the earliest.
fn next_row(stops: Stops, row: [Split]) -> List<Split> {
  require 0 < row.size < stops.size

  var splits = List<Split>(), pick = 1
  for start in 0..row.size - 1 {
    // A later start never has an earlier first pick, so each search goes on from the last one.
    pick = max(pick, start + 1)
    var best = merge([stops[pick] - stops[start]], row[pick].gaps)
    for later in pick + 1..row.size {
      if stops[later] - stops[start] > best[0] { break }
      gaps = merge([stops[later] - stops[start]], row[later].gaps)
      if gaps < best {
        best = gaps
        pick = later
      }
    }

    splits.push(Split { picks: [stops[pick]] + row[pick].picks, gaps: best })
  }

  splits
}

// Joins two lists of gaps that are longest first.
fn merge(a: [Units], b: [Units]) -> List<Units> {
  var merged = List<Units>(), i = 0, j = 0
  merged.reserve(a.size + b.size)
  while i < a.size or j < b.size {
    if j == b.size or i < a.size and a[i] >= b[j] {
      merged.push(a[i])
      i += 1
    } else {
      merged.push(b[j])
      j += 1
    }
  }

  merged
}
