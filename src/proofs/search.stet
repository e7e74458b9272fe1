// What the search knows as it goes.
part of search

// Ratios that the search solves together, slowest first, and a number of planes to solve them for.
spec fn is_group(alike: [Ratio], planes: Count, wanted: Request) -> Bool {
  alike.size > 0
    and wanted.planes.low <= planes <= min(wanted.planes.high, wanted.satellites)
    and every ratio in alike {
      wanted.rates.has(ratio.orbits, ratio.days)
        and ratio.days == alike[0].days
        and ratio.days <= wanted.max_days
        and meets_halfway(ratio) == meets_halfway(alike[0])
    }
    and every j in 0..alike.size {
      every i in 0..j { alike[i].orbits < alike[j].orbits }
    }
}

spec fn is_in(pattern: Pattern, alike: [Ratio], planes: Count) -> Bool {
  alike.has(pattern.ratio) and pattern.planes == planes
}

spec fn is_chosen(pattern: Pattern, alike: [Ratio], shape: Shape, choice: Choice) -> Bool {
  is_in(pattern, alike, shape.planes)
    and pattern.tracks == shape.tracks
    and pattern.step == choice.step
}

spec fn is_shape_for(shape: Shape, wanted: Request) -> Bool {
  Shape { days, planes, satellites, tracks, avoids_halfway } = shape
  satellites == wanted.satellites
    and tracks == (wanted.tracks else steps.fewest_tracks(days, planes, satellites, avoids_halfway))
}

// The search comes to this pattern before it gets to these values of its three loops.
spec fn is_passed(pattern: Pattern, days: Int, kind: Int, planes: Int) -> Bool {
  (pattern.ratio.days, Int(meets_halfway(pattern.ratio)), pattern.planes) < (days, kind, planes)
}

spec fn has_reached(
  wanted: Request,
  offered: Shortlist,
  rejected: Shortlist,
  days: Int,
  kind: Int,
  planes: Int,
) -> Bool {
  offered.wanted == wanted
    and rejected.wanted == wanted
    and (every entry in offered.entries { is_passed(entry.pattern, days, kind, planes) })
    and every entry in rejected.entries { is_passed(entry.pattern, days, kind, planes) }
}
