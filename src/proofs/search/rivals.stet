// Shows that each way out of `consider` accounts for every pattern with its ratios and planes.
part of search

// The shape is the one that the search uses for these ratios.
spec fn suits(shape: Shape, alike: Family, wanted: Request) -> Bool {
  is_group(alike, shape.planes, wanted)
    and shape.days == alike.slowest.days
    and is_shape_for(shape, wanted)
}

// The pattern keeps to the limits, and to the shape's rule about chains.
spec fn competes(pattern: Pattern, alike: Family, shape: Shape, wanted: Request) -> Bool {
  is_in(pattern, alike, shape.planes)
    and keeps_limits(pattern, wanted)
    and pattern.satellites.ceil_div(pattern.tracks)
      <= longest_chain(pattern.planes * pattern.ratio.days, pattern.step, shape.avoids_halfway)
}

// The shape's rule about chains is the one that keeps these ratios' satellites apart.
spec fn is_safe_shape(shape: Shape, alike: Family) -> Bool {
  shape.avoids_halfway == meets_halfway(alike.slowest)
    or meets_halfway(alike.slowest) and shape.planes % 2 == 1
}

proof fn safe_shape_keeps_apart(pattern: Pattern, alike: Family, shape: Shape, wanted: Request) {
  require suits(shape, alike, wanted),
    is_safe_shape(shape, alike),
    is_in(pattern, alike, shape.planes)
  claim competes(pattern, alike, shape, wanted) == is_candidate(pattern, wanted)

  // An odd number of slots has none at halfway.
  parity_of_product(pattern.planes, pattern.ratio.days)
}

// A competitor either has the shape's tracks, and so one of its steps, or has more tracks.
proof fn competitor_has_a_step(pattern: Pattern, alike: Family, shape: Shape, wanted: Request) {
  require suits(shape, alike, wanted), competes(pattern, alike, shape, wanted)
  claim if pattern.tracks == shape.tracks {
    shape.allows(pattern.step) and rank_of(pattern).gaps == shape.gaps_with(pattern.step)
  } else {
    pattern.tracks > shape.tracks and shape.allows(1)
  }
}

proof fn best_is_unbeaten(
  pattern: Pattern,
  alike: Family,
  shape: Shape,
  choice: Choice,
  wanted: Request,
) {
  require suits(shape, alike, wanted),
    competes(pattern, alike, shape, wanted),
    shape.is_best(choice)
  claim not rank_of(pattern).outranks(Rank(shape, choice.gaps, pattern.ratio))

  competitor_has_a_step(pattern, alike, shape, wanted)
  if pattern.tracks == shape.tracks { prove shape.prefers(choice, pattern.step) }
}

proof fn all_are_shut_out(
  offered: Shortlist,
  rejected: Shortlist,
  alike: Family,
  shape: Shape,
  ideal: Extremes,
) {
  require suits(shape, alike, offered.wanted), not shape.avoids_halfway, ideal == shape.ideal_gaps()
  require offered.shuts_out(Rank(shape, ideal, alike.slowest))
  claim has_offers(offered, alike, shape.planes)
    and has_rejections(offered, rejected, alike, shape.planes)

  prove every pattern: Pattern {
    if competes(pattern, alike, shape, offered.wanted) { offered.shuts_out(rank_of(pattern)) }
  } by {
    prove alike.slowest.orbits <= pattern.ratio.orbits
    worse_is_covered(offered, Rank(shape, ideal, alike.slowest), rank_of(pattern))
  }
}

proof fn none_competes(alike: Family, shape: Shape, wanted: Request) {
  require suits(shape, alike, wanted), every step: Positive { not shape.allows(step) }
  claim every pattern: Pattern { not competes(pattern, alike, shape, wanted) }
}

proof fn none_has_slots(offered: Shortlist, rejected: Shortlist, alike: Family, shape: Shape) {
  require suits(shape, alike, offered.wanted),
    not shape.avoids_halfway,
    every step: Positive { not shape.allows(step) }
  claim has_offers(offered, alike, shape.planes)
    and has_rejections(offered, rejected, alike, shape.planes)

  none_competes(alike, shape, offered.wanted)
}

proof fn none_is_safe(offered: Shortlist, alike: Family, shape: Shape) {
  require suits(shape, alike, offered.wanted),
    is_safe_shape(shape, alike),
    every step: Positive { not shape.allows(step) }
  claim every pattern: Pattern {
    if is_in(pattern, alike, shape.planes) { not is_candidate(pattern, offered.wanted) }
  } by {
    none_competes(alike, shape, offered.wanted)
  }
}

proof fn best_are_covered(
  list: Shortlist,
  alike: Family,
  shape: Shape,
  choice: Choice,
  pattern: Pattern,
) {
  require suits(shape, alike, list.wanted),
    shape.is_best(choice),
    competes(pattern, alike, shape, list.wanted)
  require every ratio: Ratio {
    if alike.has(ratio) { list.covers(Rank(shape, choice.gaps, ratio)) }
  }

  claim list.covers(rank_of(pattern))

  best_is_unbeaten(pattern, alike, shape, choice, list.wanted)
  worse_is_covered(list, Rank(shape, choice.gaps, pattern.ratio), rank_of(pattern))
}

proof fn best_are_offered(offered: Shortlist, alike: Family, shape: Shape, choice: Choice) {
  require suits(shape, alike, offered.wanted), is_safe_shape(shape, alike), shape.is_best(choice)
  require every ratio: Ratio {
    if alike.has(ratio) { offered.covers(Rank(shape, choice.gaps, ratio)) }
  }

  claim every entry in offered.entries {
    if is_chosen(entry.pattern, alike, shape, choice) { entry.pattern.keeps_apart() }
  } by {
    safe_shape_keeps_apart(entry.pattern, alike, shape, offered.wanted)
  }

  claim has_offers(offered, alike, shape.planes)

  prove every pattern: Pattern {
    if is_in(pattern, alike, shape.planes) and is_candidate(pattern, offered.wanted) {
      offered.covers(rank_of(pattern))
    }
  } by {
    best_are_covered(offered, alike, shape, choice, pattern)
  }
}

proof fn best_are_rejected(
  offered: Shortlist,
  rejected: Shortlist,
  alike: Family,
  shape: Shape,
  choice: Choice,
) {
  require offered.wanted == rejected.wanted,
    suits(shape, alike, rejected.wanted),
    not shape.avoids_halfway,
    shape.is_best(choice)
  require every ratio: Ratio {
    if alike.has(ratio) { rejected.covers(Rank(shape, choice.gaps, ratio)) }
  }

  claim has_rejections(offered, rejected, alike, shape.planes)

  prove every pattern: Pattern {
    if competes(pattern, alike, shape, rejected.wanted) { rejected.covers(rank_of(pattern)) }
  } by {
    best_are_covered(rejected, alike, shape, choice, pattern)
  }
}

// If the best safe step is as good as the best of all, then nothing beats it.
proof fn none_is_rejected(
  offered: Shortlist,
  rejected: Shortlist,
  alike: Family,
  free_shape: Shape,
  free: Choice,
  shape: Shape,
  safe: Choice,
) {
  spec wanted = offered.wanted

  require suits(free_shape, alike, wanted), not free_shape.avoids_halfway, free_shape.is_best(free)
  require suits(shape, alike, wanted),
    is_safe_shape(shape, alike),
    shape.is_best(safe),
    shape.planes == free_shape.planes
  require not Rank(free_shape, free.gaps, alike.slowest)
    .outranks(Rank(shape, safe.gaps, alike.slowest))

  claim has_rejections(offered, rejected, alike, shape.planes)

  prove every pattern: Pattern {
    if competes(pattern, alike, free_shape, wanted) { not beats_safe_rivals(pattern, wanted) }
  } by {
    spec rival = Pattern { ..pattern, tracks: shape.tracks, step: safe.step }
    spec best = Rank(free_shape, free.gaps, pattern.ratio)
    safe_shape_keeps_apart(rival, alike, shape, wanted)
    best_is_unbeaten(pattern, alike, free_shape, free, wanted)
    ranks_are_transitive(rank_of(pattern), best, rank_of(rival))
  }
}

proof fn chosen_beat_safe_rivals(
  wanted: Request,
  alike: Family,
  free_shape: Shape,
  free: Choice,
  shape: Shape,
  best_safe: Choice?,
) {
  require suits(free_shape, alike, wanted), not free_shape.avoids_halfway, free_shape.is_best(free)
  require suits(shape, alike, wanted),
    is_safe_shape(shape, alike),
    shape.planes == free_shape.planes
  require if best_safe is some(safe) {
    shape.is_best(safe)
      and Rank(free_shape, free.gaps, alike.slowest).outranks(Rank(shape, safe.gaps, alike.slowest))
  } else {
    every step: Positive { not shape.allows(step) }
  }

  claim every pattern: Pattern {
    if is_chosen(pattern, alike, free_shape, free) and keeps_limits(pattern, wanted) {
      beats_safe_rivals(pattern, wanted)
    }
  } by {
    prove rank_of(pattern) == Rank(free_shape, free.gaps, pattern.ratio)
    prove every rival: Pattern {
      if is_candidate(rival, wanted) and are_rivals(pattern, rival) { ranks_above(pattern, rival) }
    } by {
      safe_shape_keeps_apart(rival, alike, shape, wanted)
      competitor_has_a_step(rival, alike, shape, wanted)
      if best_safe is some(safe) { best_is_unbeaten(rival, alike, shape, safe, wanted) }
    }
  }
}
