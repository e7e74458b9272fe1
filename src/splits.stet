// Splits gaps with new satellites, as evenly as the free slots in them allow.
import ./motion { Units }
import ./proofs/launch/loads {
  is_longest_first, less_is_lighter, load, longer_outweighs, overlap_is_lighter, weight,
}

part proofs/launch/splits

// The times at which a gap starts, at which it has a free slot, and at which it ends.
pub type Stops = List<Units> where it.size >= 2 and every i in 1..it.size { it[i - 1] < it[i] }

pub spec fn are_stops(stops: [Units]) -> Bool {
  stops.size >= 2 and every j in 0..stops.size {
    every i in 0..j { stops[i] < stops[j] }
  }
}

// These are some of the gap's slots after a time, in order.
pub spec fn are_picks(stops: [Units], after: Int, picks: [Units]) -> Bool {
  stops.size > 0
    and (every pick in picks { stops.has(pick) and after < pick < stops[stops.size - 1] })
    and every j in 0..picks.size {
      every i in 0..j { picks[i] < picks[j] }
    }
}

// The load of the gaps that these picks leave between two times.
pub spec fn load_left(start: Int, picks: [Units], end: Int) -> Int {
  if picks.size == 0 { return weight(end - start) }
  weight(picks[0] - start) + load_left(picks[0], picks[1..], end)
}

// What one satellite is worth, as a load.
pub spec data Price { load: Int }

// Returns how many satellites the gaps have slots for.
pub fn room(gaps: [Stops]) -> Int { gaps.sum(stops => stops.size - 2) }

// Returns the slots to take in each gap. Among equally good answers, it has the earliest slots.
//
// A gap gains no more from each further satellite than from the one before, so long as those that
// it has are placed afresh. So it's enough to hand them out one at a time, where they gain the
// most.
pub fn best_picks(gaps: [Stops], count: Size) -> List<List<Units>> {
  require count <= room(gaps)
  claim result.size == gaps.size and result.sum(picks => picks.size) == count
  claim every at, picks in result { are_picks(gaps[at], gaps[at][0], picks) }

  // No gap would do better with other picks, at one price for all. So no satellite is better moved.
  claim if count > 0 {
    any price: Price {
      every at, picks in result { are_best_at(gaps[at], picks, price.load) }
    }
  }

  var shares = gaps.map(stops => Share(stops))
  spec var price = 0
  for given in 0..count {
    invariant every i, share in shares { share.is_for(gaps[i]) }
    invariant every i, share in shares {
      if given == 0 {
        share.split.picks.size == 0
      } else {
        gained(gaps[i], share.split.picks.size, price)
          and is_sated(gaps[i], share.split.picks.size, price)
      }
    }

    prove every i, share in shares {
      share.is_sorted()
        and (share.next.size == 0 or share.gain() == gain(gaps[i], share.split.picks.size))
    }

    at = neediest(shares) else never
    spec had = shares[at].split.picks.size
    spec price = gain(gaps[at], had)
    prove is_sated(gaps[at], had + 1, price) by {
      if fits(gaps[at], 0, had + 2) { gains_diminish(gaps[at], had) }
    }

    shares[at].grow(gaps[at])
  }

  shares.map(share => share.split.picks)
}

// Returns the first of the gaps that gain the most from another satellite, or none if all are full.
fn neediest(shares: [Share]) -> Size? {
  proved require every share in shares { share.is_sorted() }
  claim is_neediest(shares, result)

  var best: Size? = none
  for at, share in shares {
    if share.next.is_empty() { continue }
    if best is some(earlier) and not share.gains_more_than(shares[earlier]) { continue }
    best = at
  }

  best
}

spec fn is_neediest(shares: [Share], found: Size?) -> Bool {
  at = found else return every share in shares { share.next.size == 0 }
  at < shares.size
    and shares[at].next.size > 0
    and every share in shares { share.next.size == 0 or share.gain() <= shares[at].gain() }
}

// A gap's best split for the satellites that it has so far, and the row for one more.
data Share { split: Split, next: List<Split> }

fn Share.new(stops: Stops) -> Share {
  claim result.is_for(stops) and result.split.picks.size == 0

  row = first_row(stops)
  Share { split: row[0], next: next_row(stops, row) }
}

fn Share.grow(edit self, stops: Stops) {
  proved require @is_for(stops), @next.size > 0
  claim @is_for(stops) and @split.picks.size == old @split.picks.size + 1

  @split = @next[0]
  @next = next_row(stops, @next)
}

// The other gaps are the same whichever of these two gets the satellite, so they can be left out.
fn Share.gains_more_than(self, other: Share) -> Bool {
  proved require @is_sorted(), other.is_sorted(), @next.size > 0, other.next.size > 0
  claim result == (@gain() > other.gain())

  if_here = merge(@next[0].gaps, other.split.gaps)
  if_there = merge(other.next[0].gaps, @split.gaps)
  proof less_is_lighter(if_here, if_there)
  if_here < if_there
}

// The slots that new satellites take, in order, and the gaps that they leave, longest first. Of two
// such lists of gaps, the one that's less is better.
data Split { picks: List<Units>, gaps: List<Units> }

// A row has the best splits that have one number of picks. Its first is for the whole gap, and the
// others are for what's left of the gap after each slot, for as long as that has enough slots.
fn first_row(stops: Stops) -> List<Split> {
  claim result.size == stops.size - 1
  claim every start, split in result { is_best(stops, start, 0, split) }

  end = stops[stops.size - 1]
  stops[..stops.size - 1].map(start => Split { picks: [], gaps: [end - start] })
}

// Returns the row with one more pick. Of equally good splits, it keeps the earliest.
fn next_row(stops: Stops, row: [Split]) -> List<Split> {
  proved require 0 < row.size < stops.size, is_row(stops, row)
  claim result.size == row.size - 1 and is_row(stops, result)

  spec rest = stops.size - 1 - row.size
  var splits = List<Split>(), pick = 1
  for start in 0..row.size - 1 {
    invariant splits.size == start
      and every i, split in splits { is_best(stops, i, rest + 1, split) }

    // A later start never has an earlier first pick, so each search goes on from the last one.
    pick = max(pick, start + 1)
    var best = merge([stops[pick] - stops[start]], row[pick].gaps)
    for later in pick + 1..row.size {
      // No first pick so far is better, even among those that were skipped.
      invariant start < pick < later and leads(stops, start, pick, rest, later)
      invariant best.size > 0
        and is_longest_first(best)
        and load(best) == via(stops, start, pick, rest)

      if stops[later] - stops[start] > best[0] {
        proof rest_are_heavier(stops, row, start, later, best)
        break
      }

      gaps = merge([stops[later] - stops[start]], row[later].gaps)
      prove load(gaps) == via(stops, start, later, rest)
      proof less_is_lighter(gaps, best)
      if gaps < best {
        best = gaps
        pick = later
      }
    }

    split = Split { picks: [stops[pick]] + row[pick].picks, gaps: best }
    proof leader_is_best(stops, start, pick, rest, row[pick], split)
    proof still_leads(stops, start, pick, rest)
    splits.push(split)
  }

  splits
}

// Joins two lists of gaps that are longest first.
pub fn merge(a: [Units], b: [Units]) -> List<Units> {
  claim result.size == a.size + b.size and load(result) == load(a) + load(b)
  claim if is_longest_first(a) and is_longest_first(b) { is_longest_first(result) }

  var merged = List<Units>(), i = 0, j = 0
  merged.reserve(a.size + b.size)
  while i < a.size or j < b.size {
    invariant merged.size == i + j and load(merged) == load(a[..i]) + load(b[..j])
    invariant if is_longest_first(a) and is_longest_first(b) {
      is_longest_first(merged) and every gap in merged {
        (i == a.size or gap >= a[i]) and (j == b.size or gap >= b[j])
      }
    }

    if j == b.size or i < a.size and a[i] >= b[j] {
      merged.push(a[i])
      i += 1
    } else {
      merged.push(b[j])
      j += 1
    }
  }

  merged
}
