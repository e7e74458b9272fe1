// Splits gaps with new satellites, as evenly as the free slots in them allow.
import ./motion { Units }

// The times at which a gap starts, at which it has a free slot, and at which it ends.
pub type Stops = List<Units> where it.size >= 2 and every i in 1..it.size { it[i - 1] < it[i] }

// The slots that new satellites take, in order, and the gaps that they leave, longest first. Of two
// such lists of gaps, the one that's less is better.
data Split { picks: List<Units>, gaps: List<Units> }

// A row has the best splits that have one number of picks. Its first is for the whole gap, and the
// others are for what's left of the gap after each slot, for as long as that has enough slots.
fn first_row(stops: Stops) -> List<Split> {
  end = stops[stops.size - 1]
  stops[..stops.size - 1].map(start => Split { picks: [], gaps: [end - start] })
}

// Returns the row with one more pick. Of equally good splits, it keeps the earliest.
fn next_row(stops: Stops, row: [Split]) -> List<Split> {
  require 0 < row.size < stops.size

  var splits = List<Split>(), pick = 1
  for start in 0..row.size - 1 {
    // A later start never has an earlier first pick, so each search goes on from the last one.
    pick = max(pick, start + 1)
    var best = merge([stops[pick] - stops[start]], row[pick].gaps)
    for later in pick + 1..row.size {
      if stops[later] - stops[start] > best[0] { break }
      gaps = merge([stops[later] - stops[start]], row[later].gaps)
      if gaps < best {
        best = gaps
        pick = later
      }
    }

    splits.push(Split { picks: [stops[pick]] + row[pick].picks, gaps: best })
  }

  splits
}

// Joins two lists of gaps that are longest first.
fn merge(a: [Units], b: [Units]) -> List<Units> {
  var merged = List<Units>(), i = 0, j = 0
  merged.reserve(a.size + b.size)
  while i < a.size or j < b.size {
    if j == b.size or i < a.size and a[i] >= b[j] {
      merged.push(a[i])
      i += 1
    } else {
      merged.push(b[j])
      j += 1
    }
  }

  merged
}
