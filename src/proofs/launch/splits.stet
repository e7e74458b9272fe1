// Shows that each split is the best for its gap, and that a gap gains no more with each satellite.
part of splits

// There are slots for this many picks after this stop.
spec fn fits(stops: [Units], start: Int, count: Int) -> Bool {
  0 <= start and 0 <= count and start + count < stops.size - 1
}

// The weight of the gap between two stops.
spec fn span(stops: [Units], start: Int, end: Int) -> Int {
  opaque
  if 0 <= start <= end < stops.size { weight(stops[end] - stops[start]) } else { 0 }
}

// The lightest load that this many picks can leave after a stop, and the first pick that does so.
// Only first picks from `earliest` on are tried.
spec fn lightest(stops: [Units], start: Int, count: Int, earliest: Int) -> (Int, Int) {
  opaque

  decreases (count, stops.size - earliest)

  if count <= 0 { return (span(stops, start, stops.size - 1), stops.size - 1) }
  here = span(stops, start, earliest) + lightest(stops, earliest, count - 1, earliest + 1).0
  if earliest + count >= stops.size - 1 { return (here, earliest) }
  later = lightest(stops, start, count, earliest + 1)
  if later.0 < here { later } else { (here, earliest) }
}

spec fn least(stops: [Units], start: Int, count: Int) -> Int {
  opaque
  lightest(stops, start, count, start + 1).0
}

spec fn best_pick(stops: [Units], start: Int, count: Int) -> Int {
  opaque
  lightest(stops, start, count, start + 1).1
}

// The least load that's left by a first pick and `rest` more.
spec fn via(stops: [Units], start: Int, pick: Int, rest: Int) -> Int {
  span(stops, start, pick) + least(stops, pick, rest)
}

proof fn lightest_is_least(stops: [Units], start: Int, rest: Int, earliest: Int, pick: Int) {
  require earliest <= pick, fits(stops, pick, rest)
  decreases pick - earliest
  claim lightest(stops, start, rest + 1, earliest).0 <= via(stops, start, pick, rest)

  if earliest < pick { lightest_is_least(stops, start, rest, earliest + 1, pick) }
}

proof fn lightest_is_reached(stops: [Units], start: Int, rest: Int, earliest: Int) {
  require fits(stops, earliest, rest)
  decreases stops.size - earliest

  spec pick = lightest(stops, start, rest + 1, earliest).1
  claim earliest <= pick and fits(stops, pick, rest)
  claim lightest(stops, start, rest + 1, earliest).0 == via(stops, start, pick, rest)

  if fits(stops, earliest + 1, rest) { lightest_is_reached(stops, start, rest, earliest + 1) }
}

proof fn no_pick_is_lighter(stops: [Units], start: Int, pick: Int, rest: Int) {
  require start < pick, fits(stops, pick, rest)
  claim least(stops, start, rest + 1) <= via(stops, start, pick, rest)

  lightest_is_least(stops, start, rest, start + 1, pick)
}

proof fn best_pick_is_least(stops: [Units], start: Int, rest: Int) {
  require rest >= 0, fits(stops, start, rest + 1)

  spec pick = best_pick(stops, start, rest + 1)
  claim start < pick and fits(stops, pick, rest)
  claim least(stops, start, rest + 1) == via(stops, start, pick, rest)

  lightest_is_reached(stops, start, rest, start + 1)
}

proof fn spans_overlap(stops: [Units], a: Int, b: Int, c: Int, d: Int) {
  require are_stops(stops), 0 <= a <= b <= c <= d < stops.size
  claim span(stops, a, c) + span(stops, b, d) <= span(stops, a, d) + span(stops, b, c)

  overlap_is_lighter(stops[a], stops[b], stops[c], stops[d])
}

// One more pick gains no less from an earlier start.
proof fn earlier_gains_more(stops: [Units], early: Int, late: Int, count: Int) {
  require are_stops(stops), 0 <= early <= late, count >= 0, fits(stops, late, count + 1)
  decreases count
  claim least(stops, early, count + 1) + least(stops, late, count)
    <= least(stops, early, count) + least(stops, late, count + 1)

  spec b = best_pick(stops, late, count + 1)
  best_pick_is_least(stops, late, count)
  no_pick_is_lighter(stops, early, b, count)
  if count == 0 {
    spans_overlap(stops, early, late, b, stops.size - 1)
  } else {
    spec a = best_pick(stops, early, count)
    best_pick_is_least(stops, early, count - 1)
    if a <= b {
      no_pick_is_lighter(stops, early, a, count)
      no_pick_is_lighter(stops, late, b, count - 1)
      earlier_gains_more(stops, a, b, count - 1)
    } else {
      no_pick_is_lighter(stops, late, a, count - 1)
      spans_overlap(stops, early, late, b, a)
    }
  }
}

// How much a gap's load falls when it goes from this many picks to one more.
spec fn gain(stops: [Units], count: Int) -> Int {
  least(stops, 0, count) - least(stops, 0, count + 1)
}

proof fn gains_diminish(stops: [Units], count: Int) {
  require are_stops(stops), count >= 0, fits(stops, 0, count + 2)
  claim gain(stops, count + 1) <= gain(stops, count)

  spec pick = best_pick(stops, 0, count + 2)
  best_pick_is_least(stops, 0, count + 1)
  no_pick_is_lighter(stops, 0, pick, count)
  earlier_gains_more(stops, 0, pick, count)
}

pub proof fn picks_are_no_lighter(stops: [Units], start: Int, picks: [Units]) {
  require are_stops(stops), 0 <= start < stops.size - 1, are_picks(stops, stops[start], picks)
  decreases picks.size
  claim fits(stops, start, picks.size)
  claim least(stops, start, picks.size) <= load_left(stops[start], picks, stops[stops.size - 1])

  if picks.size > 0 and stops.find(picks[0]) is some(pick) {
    picks_are_no_lighter(stops, pick, picks[1..])
    no_pick_is_lighter(stops, start, pick, picks.size - 1)
  }
}

spec fn is_best(stops: [Units], start: Int, count: Int, split: Split) -> Bool {
  opaque
  fits(stops, start, count)
    and split.picks.size == count
    and are_picks(stops, stops[start], split.picks)
    and load_left(stops[start], split.picks, stops[stops.size - 1]) == least(stops, start, count)
    and split.gaps.size > 0
    and is_longest_first(split.gaps)
    and load(split.gaps) == least(stops, start, count)
}

spec fn is_row(stops: [Units], row: [Split]) -> Bool {
  every start, split in row { is_best(stops, start, stops.size - 1 - row.size, split) }
}

// No first pick before `until` is lighter than this one.
spec fn leads(stops: [Units], start: Int, pick: Int, rest: Int, until: Int) -> Bool {
  every other in start + 1..until {
    via(stops, start, pick, rest) <= via(stops, start, other, rest)
  }
}

proof fn still_leads(stops: [Units], start: Int, pick: Int, rest: Int) {
  require are_stops(stops), 0 <= start, pick < stops.size, leads(stops, start, pick, rest, pick)
  claim leads(stops, start + 1, pick, rest, pick)

  prove every other in start + 2..pick {
    via(stops, start + 1, pick, rest) <= via(stops, start + 1, other, rest)
  } by {
    spans_overlap(stops, start, start + 1, other, pick)
  }
}

// Once the first gap is longer than all of these, the rest of the picks are heavier.
proof fn rest_are_heavier(stops: [Units], row: [Split], start: Int, later: Int, best: [Units]) {
  require are_stops(stops), is_row(stops, row), 0 <= start < later < row.size < stops.size
  require is_longest_first(best), 0 < best.size <= 1 << 56, stops[later] - stops[start] > best[0]
  claim every pick in later..row.size {
    load(best) <= via(stops, start, pick, stops.size - 1 - row.size)
  } by {
    longer_outweighs(best, stops[pick] - stops[start])
  }
}

proof fn leader_is_best(
  stops: [Units],
  start: Int,
  pick: Int,
  rest: Int,
  after: Split,
  split: Split,
) {
  require are_stops(stops), 0 <= start < pick, is_best(stops, pick, rest, after)
  require leads(stops, start, pick, rest, stops.size - 1 - rest), fits(stops, pick, rest)
  require split.picks == [stops[pick]] + after.picks,
    split.gaps.size > 0,
    is_longest_first(split.gaps)
  require load(split.gaps) == via(stops, start, pick, rest)
  claim is_best(stops, start, rest + 1, split)

  best_pick_is_least(stops, start, rest)
  no_pick_is_lighter(stops, start, pick, rest)
}

spec fn Share.is_for(self, stops: [Units]) -> Bool {
  is_best(stops, 0, @split.picks.size, @split)
    and @next.size == stops.size - 2 - @split.picks.size
    and is_row(stops, @next)
}

spec fn Share.gain(self) -> Int {
  if @next.size == 0 { 0 } else { load(@split.gaps) - load(@next[0].gaps) }
}

spec fn Share.is_sorted(self) -> Bool {
  is_longest_first(@split.gaps) and (@next.size == 0 or is_longest_first(@next[0].gaps))
}

// Each of these picks gained at least this much.
spec fn gained(stops: [Units], count: Int, price: Int) -> Bool {
  count <= 0 or gain(stops, count - 1) >= price
}

// One more pick would gain no more than this.
spec fn is_sated(stops: [Units], count: Int, price: Int) -> Bool {
  count + 2 >= stops.size or gain(stops, count) <= price
}

proof fn fewer_cost_more(stops: [Units], count: Int, price: Int, fewer: Int) {
  require are_stops(stops), fits(stops, 0, count), gained(stops, count, price), 0 <= fewer <= count
  decreases count
  claim least(stops, 0, count) + price * count <= least(stops, 0, fewer) + price * fewer

  if fewer < count {
    if count >= 2 { gains_diminish(stops, count - 2) }
    fewer_cost_more(stops, count - 1, price, fewer)
  }
}

proof fn more_cost_more(stops: [Units], count: Int, price: Int, more: Int) {
  require are_stops(stops), fits(stops, 0, more), is_sated(stops, count, price), 0 <= count <= more
  decreases more - count
  claim least(stops, 0, count) + price * count <= least(stops, 0, more) + price * more

  if count < more {
    if fits(stops, 0, count + 2) { gains_diminish(stops, count) }
    more_cost_more(stops, count + 1, price, more)
  }
}

// If each satellite has this price, no other picks in the gap cost less, however many they are.
pub proof fn no_picks_cost_less(stops: [Units], picks: [Units], price: Int, rival: [Units]) {
  require are_stops(stops), are_best_at(stops, picks, price), are_picks(stops, stops[0], rival)

  spec end = stops[stops.size - 1]
  claim load_left(stops[0], picks, end) + price * picks.size
    <= load_left(stops[0], rival, end) + price * rival.size

  picks_are_no_lighter(stops, 0, rival)
  if rival.size <= picks.size {
    fewer_cost_more(stops, picks.size, price, rival.size)
  } else {
    more_cost_more(stops, picks.size, price, rival.size)
  }
}

pub spec fn are_best_at(stops: [Units], picks: [Units], price: Int) -> Bool {
  opaque
  fits(stops, 0, picks.size)
    and load_left(stops[0], picks, stops[stops.size - 1]) == least(stops, 0, picks.size)
    and gained(stops, picks.size, price)
    and is_sated(stops, picks.size, price)
}
