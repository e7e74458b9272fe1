import random

fn split_of(stops: Stops, count: Int) -> Split {
  var row = first_row(stops)
  for _ in 0..count { row = next_row(stops, row) }
  row[0]
}

fn gaps_left(stops: Stops, picks: [Units]) -> List<Units> {
  ends = [stops[0]] + picks + [stops[stops.size - 1]]
  List.filled_by(ends.size - 1, i => Units(ends[i + 1] - ends[i])).sorted().reversed()
}

// Lists every way to take some of the gap's slots.
fn all_picks(stops: Stops) -> List<List<Units>> {
  var ways: List<List<Units>> = [[]]
  for slot in stops[1..stops.size - 1] { ways.append(ways.map(picks => picks + [slot])) }
  ways
}

// Slots are mostly evenly spaced, which makes for ties, but some are missing.
fn draw_stops(edit draw: random.Rng, most_slots: Int) -> Stops {
  var stops: List<Units> = [0, 1 + draw.below(3)]
  for _ in 0..draw.below(most_slots + 1) {
    stops.push(stops[stops.size - 1] + if draw.below(3) == 0 { 1 + draw.below(9) } else { 2 })
  }

  stops
}

test "two satellites don't take the slot that one would" {
  expect split_of([0, 1, 2, 3, 4, 5, 6], 1).picks == [3]
  expect split_of([0, 1, 2, 3, 4, 5, 6], 2) == Split { picks: [2, 4], gaps: [2, 2, 2] }
}

test "the shorter gaps still count when the longest can't be split" {
  expect split_of([0, 20, 21, 22, 23, 24, 25, 26], 2).gaps == [20, 3, 3]
}

test "a split is the earliest of the best, among all that there are" {
  var draw = random.new(each(0..300))
  stops = draw_stops(edit draw, 9)
  for count in 0..stops.size - 1 {
    ways = all_picks(stops).filter(picks => picks.size == count)
    (gaps, picks) = ways.map(picks => (gaps_left(stops, picks), picks)).min() else never
    expect split_of(stops, count) == Split { picks, gaps }
  }
}

test "of two equal gaps, the first is split" {
  expect best_picks([[0, 4], [0, 2, 4], [0, 2, 4]], 1) == [[], [2], []]
}

test "the longest gap is split first, however little that shortens it" {
  expect best_picks([[0, 4, 8], [0, 1, 9]], 1) == [[], [1]]
}

test "the picks are the earliest of the best, among all the ways to share them out" {
  var draw = random.new(each(0..300))
  gaps = List.filled_by(1 + draw.below(3), _ => draw_stops(edit draw, 4))

  // Each way has the gaps that it leaves, and each of its picks with the gap that it's in.
  var ways: List<(List<Units>, List<(Int, Units)>)> = [([], [])]
  for at, stops in gaps {
    ways = ways.flat_map(
      ((left, taken)) => all_picks(stops).map(
        picks => (
          (left + gaps_left(stops, picks)).sorted().reversed(),
          taken + picks.map(pick => (Int(at), pick)),
        )
      )
    )
  }

  for count in 0..=room(gaps) {
    (_, taken) = ways.filter(way => way.1.size == count).min() else never
    expect best_picks(gaps, count)
      == List.filled_by(gaps.size, at => taken.filter(pick => pick.0 == at).map(pick => pick.1))
  }
}
