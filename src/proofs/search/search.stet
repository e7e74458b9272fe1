// What the search knows as it goes.
part of search

// Ratios that the search solves together, and a number of planes to solve them for.
spec fn is_group(alike: Family, planes: Count, wanted: Request) -> Bool {
  wanted.planes.low <= planes <= min(wanted.planes.high, wanted.satellites)
    and alike.slowest.days <= wanted.max_days
    and every ratio: Ratio {
      if alike.has(ratio) { wanted.rates.has(ratio.orbits, ratio.days) }
    }
}

spec fn is_in(pattern: Pattern, alike: Family, planes: Count) -> Bool {
  alike.has(pattern.ratio) and pattern.planes == planes
}

spec fn is_chosen(pattern: Pattern, alike: Family, shape: Shape, choice: Choice) -> Bool {
  is_in(pattern, alike, shape.planes)
    and pattern.tracks == shape.tracks
    and pattern.step == choice.step
}

spec fn is_shape_for(shape: Shape, wanted: Request) -> Bool {
  Shape { days, planes, satellites, tracks, avoids_halfway } = shape
  satellites == wanted.satellites
    and tracks == (wanted.tracks else steps.fewest_tracks(days, planes, satellites, avoids_halfway))
}

// The search comes to this pattern before it gets to these values of its three loops.
spec fn is_passed(pattern: Pattern, days: Int, kind: Int, planes: Int) -> Bool {
  (pattern.ratio.days, Int(meets_halfway(pattern.ratio)), pattern.planes) < (days, kind, planes)
}

spec fn has_reached(
  wanted: Request,
  offered: Shortlist,
  rejected: Shortlist,
  days: Int,
  kind: Int,
  planes: Int,
) -> Bool {
  offered.wanted == wanted
    and rejected.wanted == wanted
    and every entry in offered.entries {
      is_passed(entry.pattern, days, kind, planes) and entry.pattern.keeps_apart()
    }
    and every entry in rejected.entries {
      is_passed(entry.pattern, days, kind, planes) and beats_safe_rivals(entry.pattern, wanted)
    }
    and every pattern: Pattern {
      if is_passed(pattern, days, kind, planes) {
        is_offered(offered, pattern) and is_rejected(offered, rejected, pattern)
      }
    }
}

// These two say that a list has taken a pattern into account, if it has to.
spec fn is_offered(offered: Shortlist, pattern: Pattern) -> Bool {
  not is_candidate(pattern, offered.wanted) or offered.covers(rank_of(pattern))
}

spec fn is_rejected(offered: Shortlist, rejected: Shortlist, pattern: Pattern) -> Bool {
  not beats_safe_rivals(pattern, offered.wanted)
    or offered.shuts_out(rank_of(pattern))
    or rejected.covers(rank_of(pattern))
}

spec fn has_offers(offered: Shortlist, alike: Family, planes: Count) -> Bool {
  every pattern: Pattern {
    if is_in(pattern, alike, planes) { is_offered(offered, pattern) }
  }
}

spec fn has_rejections(
  offered: Shortlist,
  rejected: Shortlist,
  alike: Family,
  planes: Count,
) -> Bool {
  every pattern: Pattern {
    if is_in(pattern, alike, planes) { is_rejected(offered, rejected, pattern) }
  }
}

proof fn offered_are_complete(offered: Shortlist, list: [Pattern]) {
  require list == offered.entries.map(entry => entry.pattern)
  claim every pattern: Pattern {
    is_crowded_out(list, pattern, offered.wanted) == offered.shuts_out(rank_of(pattern))
  }

  claim every pattern: Pattern {
    if offered.covers(rank_of(pattern)) { accounts_for(list, pattern, offered.wanted) }
  }
}

// The entries that are dropped at the end are all worse than any pattern that there's room for.
proof fn rejected_are_complete(offered: Shortlist, rejected: Shortlist, list: [Pattern]) {
  spec kept = rejected.entries.filter(entry => not offered.shuts_out(entry.rank))

  require list == kept.map(entry => entry.pattern)

  claim every pattern: Pattern {
    if rejected.covers(rank_of(pattern)) and not offered.shuts_out(rank_of(pattern)) {
      accounts_for(list, pattern, rejected.wanted)
    }
  } by {
    spec rank = rank_of(pattern)
    prove every entry in rejected.entries {
      if not rank.outranks(entry.rank) { not offered.shuts_out(entry.rank) }
    }

    if rejected.shuts_out(rank) {
      order_partitions(rejected.entries, rank)

      prove kept == rejected.entries
    }
  }
}
