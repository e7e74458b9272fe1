// Shows that every satellite is in just one gap, so a fleet's cost can be added up a gap at a time.
part of launch

spec fn is_in(motion: Motion, gap: Gap, satellite: Satellite) -> Bool {
  is_within(motion, gap.ahead, satellite, 0, gap.length)
}

spec fn cost_in(fleet: Fleet, gap: Gap, price: Int) -> Int {
  cost_within(fleet, gap.ahead, 0, gap.length, price)
}

// If both gaps had the satellite, one would start inside the other.
proof fn gaps_are_apart(flying: Fleet, a: Gap, b: Gap, satellite: Satellite, in_a: Int, in_b: Int) {
  require is_gap(flying, a), is_gap(flying, b), 0 <= in_a < a.length, 0 <= in_b < b.length
  require flying.motion.retraces(a.ahead, satellite, in_a),
    flying.motion.retraces(b.ahead, satellite, in_b)
  claim a.ahead == b.ahead and in_a == in_b

  spec motion = flying.motion
  delays_add(motion, a.ahead, satellite, in_a, b.ahead, -in_b)
  retracing_reverses(motion, a.ahead, b.ahead, in_a - in_b)
  if flying.satellites.find(a.ahead) is some(i) and flying.satellites.find(b.ahead) is some(j) {
    no_two_share_a_place(flying, i, j)
  }
}

proof fn is_in_one_gap(flying: Fleet, a: Gap, b: Gap, satellite: Satellite) {
  require is_gap(flying, a), is_gap(flying, b), a.ahead != b.ahead
  claim not (is_in(flying.motion, a, satellite) and is_in(flying.motion, b, satellite))

  spec motion = flying.motion
  prove every in_a in 0..a.length {
    every in_b in 0..b.length {
      not (motion.retraces(a.ahead, satellite, in_a) and motion.retraces(b.ahead, satellite, in_b))
    }
  } by {
    if motion.retraces(a.ahead, satellite, in_a) and motion.retraces(b.ahead, satellite, in_b) {
      gaps_are_apart(flying, a, b, satellite, in_a, in_b)
    }
  }
}

// Going from one flying satellite to the next leads to the gap that has this one.
proof fn is_in_some_gap(
  flying: Fleet,
  all: [Gap],
  ahead: Satellite,
  satellite: Satellite,
  delay: Int,
) {
  require are_gaps(flying, all), flying.satellites.has(ahead)
  require delay >= 0, flying.motion.retraces(ahead, satellite, delay)
  decreases delay
  claim all.any(gap => is_in(flying.motion, gap, satellite))

  spec motion = flying.motion
  if all.first_where(gap => gap.ahead == ahead) is some(gap) and delay >= gap.length {
    if flying.satellites.first_where(next => motion.retraces(ahead, next, gap.length))
        is some(next) {
      followers_retrace(motion, ahead, next, gap.length, satellite, delay, 0)
      is_in_some_gap(flying, all, next, satellite, delay - gap.length)
    }
  }
}

proof fn opens_no_track(flying: Fleet, all: [Gap], satellite: Satellite) {
  require are_gaps(flying, all), is_on_a_track(flying, satellite)
  claim all.any(gap => is_in(flying.motion, gap, satellite))

  spec motion = flying.motion
  prove every ahead in flying.satellites {
    if not motion.never_retraces(ahead, satellite) { all.any(gap => is_in(motion, gap, satellite)) }
  } by {
    if motion.track_of(ahead) == motion.track_of(satellite) {
      is_in_some_gap(flying, all, ahead, satellite, motion.delay(ahead, satellite))
    } else {
      other_tracks_never_retrace(motion, ahead, satellite)
    }
  }
}

spec fn cost_in_any(fleet: Fleet, all: [Gap], price: Int) -> Int {
  fleet.satellites.sum(satellite => if all.any(gap => is_in(fleet.motion, gap, satellite)) {
    cost(fleet, satellite, price)
  } else {
    0
  })
}

proof fn gaps_add(flying: Fleet, all: [Gap], grown: Fleet, price: Int) {
  require grown.motion == flying.motion, all.all_distinct(gap => gap.ahead)
  require every gap in all { is_gap(flying, gap) }
  decreases all.size
  claim cost_in_any(grown, all, price) == all.sum(gap => cost_in(grown, gap, price))

  if all.last() is some(last) {
    spec rest = all[..all.size - 1]
    gaps_add(flying, rest, grown, price)
    prove every satellite in grown.satellites {
      every other in rest {
        not (is_in(grown.motion, other, satellite) and is_in(grown.motion, last, satellite))
      }
    } by {
      is_in_one_gap(flying, other, last, satellite)
    }

    prove cost_in_any(grown, all, price)
      == cost_in_any(grown, rest, price) + cost_in(grown, last, price)
  }
}

proof fn whole_cost(flying: Fleet, node: Units, all: [Gap], grown: Fleet, price: Int) {
  require are_gaps(flying, all), is_launch(flying, grown, node)
  claim load(waits(grown)) + price * grown.satellites.size
    == all.sum(gap => cost_in(grown, gap, price))

  gaps_add(flying, all, grown, price)
  prove every at, satellite in grown.satellites {
    all.any(gap => is_in(grown.motion, gap, satellite))
  } by {
    if at < flying.satellites.size {
      is_in_some_gap(flying, all, satellite, satellite, 0)
    } else {
      opens_no_track(flying, all, satellite)
    }
  }

  costs_are_load(grown, grown.satellites, price)
}

proof fn costs_are_load(fleet: Fleet, satellites: [Satellite], price: Int) {
  decreases satellites.size
  claim satellites.sum(satellite => cost(fleet, satellite, price))
    == load(satellites.map(ahead => wait_after(fleet, ahead))) + price * satellites.size

  if satellites.size > 0 {
    costs_are_load(fleet, satellites[..satellites.size - 1], price)
  }
}
