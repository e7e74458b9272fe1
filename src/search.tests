import random
import ./bounds { max_count }
import ./crossings { Meeting }
import ./fraction { Fraction }
import ./model
import ./request { PlaneLimits, Rates }

fn from_14_to_15(satellites: Count, planes: PlaneLimits, tracks: Count?, top: Count) -> Request {
  rates = Rates { low: Fraction(14, 1), high: Fraction(15, 1) }
  Request { rates, satellites, planes, max_days: 3, tracks, top }
}

// Orders patterns by what their fleets are measured to be. Returns none if the fleet isn't safe.
fn measure(pattern: Pattern) -> (Int, F64, Int, Int, Int)? {
  fleet = pattern.fleet() catch Meeting(_) { return none }
  all = gaps.in_fleet(fleet)
  spread = F64(all[all.size - 1]) / F64(all[0])
  (fleet.tracks.size, spread, pattern.ratio.days, pattern.planes, pattern.ratio.orbits)
}

// Builds every fleet that `from_14_to_15` allows.
fn best_by_building(wanted: Request) -> List<Pattern> {
  var winners = List<Pattern>()
  for (orbits, days) in [(14, 1), (15, 1), (29, 2), (43, 3), (44, 3)] {
    for planes in wanted.planes.low..=min(wanted.planes.high, wanted.satellites) {
      var safe = List<Pattern>()
      for tracks in 1..=wanted.satellites {
        if wanted.tracks is some(count) and count != tracks { continue }
        for step in 1..=planes * days {
          chains = model.chains(days, planes, wanted.satellites, tracks, step)
          if not model.are_level(chains, planes) { continue }
          candidate = Pattern {
            ratio: Ratio { orbits, days },
            satellites: wanted.satellites,
            planes,
            tracks,
            step,
          }

          if measure(candidate) is not none { safe.push(candidate) }
        }
      }

      if safe.min_by(candidate => measure(candidate) else panic("it's safe")) is some(best) {
        winners.push(best)
      }
    }
  }

  winners.sorted_by(candidate => measure(candidate) else panic("it's safe")).first_items(wanted.top)
}

test "the search finds what building every fleet finds" {
  satellites = each(2..=10)
  planes = each(
    PlaneLimits { low: 1, high: 12 },
    PlaneLimits { low: 2, high: 4 },
    PlaneLimits { low: 2, high: 2 },
  )
  wanted = from_14_to_15(satellites, planes, Count.of(each(0, 1, 2)), each(1, 3, 100))
  found = find(wanted)
  expect found.offered == best_by_building(wanted)
  for candidate in found.rejected { expect candidate.fleet() fails Meeting { .. } }
}

test "one satellite is a fleet" {
  found = find(from_14_to_15(1, PlaneLimits { low: 1, high: 3 }, none, 10)).offered
  expect found.map(one => "{one.ratio}") == ["14/1", "15/1", "29/2", "43/3", "44/3"]
}

test "a rejected fleet is only mentioned if it would have been listed" {
  planes = PlaneLimits { low: 2, high: 3 }
  expect find(from_14_to_15(6, planes, none, 1)).rejected == []
  expect find(from_14_to_15(6, planes, none, 2)).rejected.map(one => "{one.ratio}") == ["43/3"]
  expect find(from_14_to_15(6, planes, none, 10)).rejected.map(one => "{one.ratio}")
    == ["43/3", "15/1"]
}

// A pattern, and its place in README.md's ranking. The lower key is the better one.
data Scored { pattern: Pattern, key: (Int, F64, Int, Int, Int) }

// Lists the patterns with this many tracks, most even first, and then by their steps.
fn score_steps(ratio: Ratio, planes: Count, satellites: Count, tracks: Count) -> List<Scored> {
  var scored = List<Scored>()
  for step in 1..=planes * ratio.days {
    chains = model.chains(ratio.days, planes, satellites, tracks, step)
    if not model.are_level(chains, planes) { continue }
    spread = model.spread(chains, planes * ratio.days) else continue
    scored.push(Scored {
      pattern: Pattern { ratio, satellites, planes, tracks, step },
      key: (tracks, spread, ratio.days, planes, ratio.orbits),
    })
  }

  scored.sorted_by(one => one.key)
}

// Returns the best pattern of all, and the best one whose fleet is found to be safe when it's
// built.
fn best_and_best_safe(wanted: Request, ratio: Ratio, planes: Count) -> (Scored?, Scored?) {
  var best: Scored? = none
  for tracks in (wanted.tracks else 1)..=(wanted.tracks else wanted.satellites) {
    for one in score_steps(ratio, planes, wanted.satellites, tracks) {
      if best is none { best = one }
      if measure(one.pattern) is not none { return (best, one) }
    }
  }

  (best, none)
}

// Tries every ratio and number of planes, and only ranks them at the end.
fn findings_by_model(wanted: Request) -> Findings {
  var safe = List<Scored>(), unsafe = List<Scored>()
  for days in 1..=wanted.max_days {
    var orbits = 0
    while not wanted.rates.high.is_below(Fraction(orbits + 1, days)) {
      orbits += 1
      if orbits.gcd(days) > 1 or Fraction(orbits, days).is_below(wanted.rates.low) { continue }
      for planes in wanted.planes.low..=min(wanted.planes.high, wanted.satellites) {
        (best, best_safe) = best_and_best_safe(wanted, Ratio { orbits, days }, planes)
        if best_safe is some(one) { safe.push(one) }
        if best is some(one) and best_safe?.key != one.key { unsafe.push(one) }
      }
    }
  }

  // An unsafe fleet would have been listed if fewer than `top` safe ones are better.
  unsafe.retain(one => safe.count(other => other.key < one.key) < wanted.top)
  Findings { offered: best_few(safe, wanted.top), rejected: best_few(unsafe, wanted.top) }
}

fn best_few(scored: [Scored], top: Count) -> List<Pattern> {
  scored.sorted_by(one => one.key).first_items(top).map(one => one.pattern)
}

test "both lists are the model's, with the default of 10 days" {
  (satellites, low, high) =
    each((9, 1, 9), (12, 2, 6), (21, 2, 2), (24, 3, 8), (66, 6, 6), (75, 2, 4))
  wanted = Request {
    rates: Rates { low: Fraction(14, 1), high: Fraction(15, 1) },
    satellites,
    planes: PlaneLimits { low, high },
    tracks: none,
    top: each(10, 1000),
  }

  expect find(wanted) == findings_by_model(wanted)
}

test "both lists are the model's, for drawn requests" {
  var draw = random.new(each(0..200))
  sixths = 1 + draw.below(100)
  satellites = 1 + draw.below(40)
  fewest_planes = 1 + draw.below(min(satellites, 10))
  wanted = Request {
    rates: Rates { low: Fraction(sixths, 6), high: Fraction(sixths + draw.below(8), 6) },
    satellites,
    planes: PlaneLimits { low: fewest_planes, high: fewest_planes + draw.below(3) },
    max_days: 1 + draw.below(12),
    tracks: if draw.below(3) == 0 { 1 + draw.below(min(satellites, 6)) } else { none },
    top: 1 + draw.below(12),
  }

  expect find(wanted) == findings_by_model(wanted)
}

// Every two orbits a day have a ratio of each cycle that meets halfway, if any does, and one that
// doesn't. So faster rates can't be listed, and mustn't cost enough to reach a test's limit.
test "a range of rates can be as wide as the limits allow" {
  var draw = random.new(each(0..20))
  (low, satellites) = (1 + draw.below(20), 1 + draw.below(40))
  planes = 1 + draw.below(satellites)
  top = 1 + draw.below(12)
  narrow = Request {
    rates: Rates { low: Fraction(low, 1), high: Fraction(low + 2 * top, 1) },
    satellites,
    planes: PlaneLimits { low: planes, high: planes + draw.below(3) },
    max_days: 1 + draw.below(1000),
    tracks: if draw.below(3) == 0 { 1 + draw.below(satellites) } else { none },
    top,
  }

  widest = Rates { low: narrow.rates.low, high: Fraction(max_count, narrow.max_days) }
  expect find(Request { ..narrow, rates: widest }) == find(narrow)
}
