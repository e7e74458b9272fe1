// Finds where a plane has room on a fleet's tracks.
//
// The Earth turns each track under a plane once a day, so the plane has a slot on the track at one
// delay in each day. A slot is free unless a satellite there would meet one that's flying.
import random
import ./crossings {
  aligned_meet, are_aligned, crosses_on_ticks, meet_at, meeting_is_aligned, never_meet,
  no_delay_meets,
}
import ./fleet { Fleet }
import ./fraction { Positive }
import ./gaps {
  are_on_tracks, indexes_on, is_wait, next_track_is_new, wait_after_is_wait, wait_is_unique,
}
import ./motion { Motion, Satellite, Units, retraces_by_laps }
import ./proofs/congruence { from_equation, laps, scaled_remainder, to_equation }
import ./proofs/divisors { cancel }
import ./request { Count }
import ./splits { Stops }

part proofs/cuts, proofs/openings

// The wait behind a flying satellite. `middle` is the plane that has a slot halfway through it, as
// the ticks that the Earth takes to turn to its node.
pub data Gap { ahead: Satellite, length: Units, middle: Units }

pub spec fn is_gap(fleet: Fleet, gap: Gap) -> Bool {
  fleet.satellites.has(gap.ahead)
    and gap.length <= fleet.motion.turn
    and is_wait(fleet, gap.ahead, gap.length)
}

// There's one gap behind each satellite.
pub spec fn are_gaps(fleet: Fleet, all: [Gap]) -> Bool {
  (every gap in all { is_gap(fleet, gap) })
    and all.all_distinct(gap => gap.ahead)
    and every satellite in fleet.satellites { all.any(gap => gap.ahead == satellite) }
}

// A gap, with its stops in one plane as delays after the satellite ahead.
pub data Opening { gap: Gap, stops: Stops }

// The opening is a real gap, and its slots are just the free ones.
pub spec fn is_opening(fleet: Fleet, node: Units, opening: Opening) -> Bool {
  is_gap(fleet, opening.gap)
    and opening.stops[0] == 0
    and opening.stops[opening.stops.size - 1] == opening.gap.length
    and every delay in 1..opening.gap.length {
      opening.stops.has(delay) == is_free(fleet, node, opening.gap.ahead, delay)
    }
}

// No gap has two openings.
pub spec fn are_openings(fleet: Fleet, node: Units, openings: [Opening]) -> Bool {
  (every opening in openings { is_opening(fleet, node, opening) })
    and openings.all_distinct(opening => opening.gap.ahead)
}

// A satellite with this delay would be in the plane, and would meet none of the fleet.
pub spec fn is_free(fleet: Fleet, node: Units, ahead: Satellite, delay: Int) -> Bool {
  opaque
  new = behind(fleet.motion, ahead, delay)
  new.node == node and is_clear(fleet, new)
}

pub spec fn is_clear(fleet: Fleet, new: Satellite) -> Bool {
  every flying in fleet.satellites { never_meet(fleet.motion, flying, new) }
}

pub spec fn behind(motion: Motion, ahead: Satellite, delay: Int) -> Satellite {
  time = motion.turn - delay
  Satellite { node: motion.node_at(ahead, time), phase: motion.phase_at(ahead, time) }
}

// The Earth takes whole ticks to turn to this node.
pub fn is_on_ticks(motion: Motion, node: Units) -> Bool {
  node < motion.turn and node % motion.ratio.days == 0
}

// What a launch needs to know of the flying fleet, whichever plane it goes into.
pub type Survey {
  pub readonly fleet: Fleet,
  pub readonly gaps: List<Gap>,  // in order of track and then delay
  shuffled: List<Gap>,
  taken: Places,
}
  claim every satellite in @fleet.satellites { is_on_ticks(@fleet.motion, satellite.node) }
  claim are_gaps(@fleet, @gaps) and are_gaps(@fleet, @shuffled) and are_taken(@fleet, @taken)
  claim every gap in @gaps { gap.has_its_middle(@fleet.motion) }
  claim every gap in @shuffled { @gaps.has(gap) }

pub fn Survey.new(take fleet: Fleet) -> Survey {
  require fleet.satellites.all(satellite => is_on_ticks(fleet.motion, satellite.node))
  claim result.fleet == old fleet

  // `best_cuts` would be slow on gaps in order of node, as half of them would be the best so far.
  // Their order doesn't change any launch.
  all = gaps_in(fleet)
  var shuffled = all, draw = random.new(0)
  draw.shuffle(edit shuffled)
  Survey { gaps: all, shuffled, taken: taken_places(fleet), fleet }
}

// Returns the gaps in which a launch of this size may put a satellite, in order of track and then
// delay. If more than `count` others can be cut better than a gap, one of them will be unused, so
// that gap is left out.
pub fn Survey.in_plane(self, node: Units, count: Count) -> List<Opening> {
  require is_on_ticks(@fleet.motion, node)
  claim are_openings(@fleet, node, result) and every opening in result { @gaps.has(opening.gap) }
  claim every gap in @gaps {
    result.any(opening => opening.gap == gap) or is_needless(@fleet, node, gap, result, count)
  }

  motion = @fleet.motion
  plane = node / motion.ratio.days
  best = @best_cuts(node, count + 1)
  cutoff = best.get(count)
  var open = List<Opening>()
  for at, gap in @gaps {
    invariant are_openings(@fleet, node, open)
    invariant every opening in open { @gaps[..at].has(opening.gap) }

    if is_cut_off(gap.best_cut(motion, plane), cutoff) { continue }
    open.push(@opening(gap, node))
  }

  prove every gap in @gaps {
    if is_cut_off(gap.best_cut(motion, plane), cutoff) {
      is_needless(@fleet, node, gap, open, count)
    }
  } by {
    cut_off_is_needless(self, node, best, open, count, gap)
  }

  open
}

// A gap with one new satellite in it, this long after the one ahead.
data Cut { gap: Gap, delay: Int }

fn Cut.is_inside(self) -> Bool { 0 < @delay < @gap.length }

// It's better to cut a longer gap, or else to cut nearer the middle.
fn Cut.beats(self, other: Cut) -> Bool {
  if @gap.length != other.gap.length { return @gap.length > other.gap.length }
  max(@delay, @gap.length - @delay) < max(other.delay, other.gap.length - other.delay)
}

fn is_cut_off(cut: Cut, cutoff: Cut?) -> Bool {
  cutoff is some(worst) and worst.beats(cut) or not cut.is_inside()
}

// Returns the plane's nearest slot to the gap's middle, though it may be taken or outside the gap.
// This is asked of every gap for every plane, so it does no division.
fn Gap.best_cut(self, motion: Motion, plane: Units) -> Cut {
  wait = plane - @middle + if plane < @middle { motion.day } else { 0 }
  later = (@length + 1) / 2 + wait
  earlier = later - motion.day
  Cut { gap: self, delay: if later <= @length - earlier { later } else { earlier } }
}

// Of the gaps whose best cuts are free, returns those of the `most` best, best first.
fn Survey.best_cuts(self, node: Units, most: Positive) -> List<Cut> {
  proved require is_on_ticks(@fleet.motion, node)
  claim result.size <= most and are_free_cuts(@fleet, node, @shuffled, result)

  motion = @fleet.motion
  plane = node / motion.ratio.days
  var best = List<Cut>()
  for at, gap in @shuffled {
    invariant best.size <= most and are_free_cuts(@fleet, node, @shuffled[..at], best)

    cut = gap.best_cut(motion, plane)
    if best.size == most and not cut.beats(best[most - 1]) or not cut.is_inside() { continue }
    if @taken.has((node, trailing(motion, gap.ahead, cut.delay).phase)) { continue }
    proof cut_is_free(self, node, gap)
    best.insert(best.partition_point(other => not cut.beats(other)), cut)
    best.truncate(most)
  }

  best
}

// The gap has no free slot, or more than `count` of the openings can be cut better.
pub spec fn is_needless(fleet: Fleet, node: Units, gap: Gap, open: [Opening], count: Int) -> Bool {
  (every delay in 1..gap.length { not is_free(fleet, node, gap.ahead, delay) })
    or open.count(opening => outdoes(fleet, node, opening, gap)) > count
}

pub spec fn outdoes(fleet: Fleet, node: Units, opening: Opening, gap: Gap) -> Bool {
  any stop in 1..opening.gap.length {
    opening.stops.has(stop) and is_unbeaten(fleet, node, opening.gap.length, stop, gap)
  }
}

// The gap is shorter than this length, or as long and with no free slot as near its middle as
// `stop`.
pub spec fn is_unbeaten(fleet: Fleet, node: Units, length: Int, stop: Int, gap: Gap) -> Bool {
  gap.length < length
    or gap.length == length and every delay in 1..length {
      if is_free(fleet, node, gap.ahead, delay) {
        max(delay, length - delay) > max(stop, length - stop)
      }
    }
}

fn gaps_in(fleet: Fleet) -> List<Gap> {
  claim are_gaps(fleet, result) and every gap in result { gap.has_its_middle(fleet.motion) }

  var all = List<Gap>()
  spec var seen: [Int] = []
  for number, track in fleet.tracks {
    invariant are_on_tracks(fleet, seen, number) and are_behind(fleet, all, seen)

    for place, length in gaps.on_track(fleet, number) {
      invariant are_behind(fleet, all, seen + indexes_on(track)[..place])
      invariant every gap in all { is_gap(fleet, gap) and gap.has_its_middle(fleet.motion) }

      ahead = fleet.satellites[track.followers[place].index]
      middle = (ahead.node / fleet.motion.ratio.days + (length + 1) / 2) % fleet.motion.day
      all.push(Gap { ahead, length, middle })
    }

    spec seen = seen + indexes_on(track)
  }

  proof each_has_one_gap(fleet, all, seen)
  all
}

// Each place is a node and a phase.
type Places = Set<(Units, Units)>

// Two satellites meet if they're in one place, or if they have opposite nodes and opposite phases.
// So a slot can be taken by a satellite of another track.
fn taken_places(fleet: Fleet) -> Places {
  claim are_taken(fleet, result)

  turn = fleet.motion.turn
  var taken = Places()
  for at, satellite in fleet.satellites {
    invariant every node: Units {
      every phase: Units {
        taken.has((node, phase))
          == fleet.satellites[..at].any(flying => is_in_way(fleet.motion, flying, node, phase))
      }
    }

    taken.add((satellite.node % turn, satellite.phase % turn))
    taken.add(((satellite.node + turn / 2) % turn, (satellite.phase + turn / 2) % turn))
  }

  taken
}

// Returns the gap with all of its free slots in this plane.
pub fn Survey.opening(self, gap: Gap, node: Units) -> Opening {
  proved require @gaps.has(gap), is_on_ticks(@fleet.motion, node)
  claim result.gap == gap and is_opening(@fleet, node, result)
  claim never panics

  motion = @fleet.motion
  Gap { ahead, length, .. } = gap
  var stops: List<Units> = [0]
  var delay = (node - ahead.node).floor_mod(motion.turn) / motion.ratio.days
  proof one_slot_a_day(motion, ahead, node, 0)
  proof slot_is_alone(motion, ahead, node, delay)
  while delay < length {
    invariant stops.size > 0
      and stops[0] == 0
      and every i in 1..stops.size { stops[i - 1] < stops[i] }
    invariant every stop in stops { stop < length and (stop == 0 or stop < delay) }
    invariant has_slots_until(@fleet, node, ahead, stops, min(delay, length))

    new = trailing(motion, ahead, delay)
    proof slot_is_alone(motion, ahead, node, delay)
    proof clear_unless_taken(@fleet, @taken, new)
    prove delay > 0 or not is_clear(@fleet, new) by {
      if delay == 0 { no_delay_meets(motion, ahead, new) }
    }

    prove is_free(@fleet, node, ahead, delay) == not @taken.has((node, new.phase))
    prove every other in delay + 1..delay + motion.day { not is_free(@fleet, node, ahead, other) }
    if not @taken.has((node, new.phase)) { stops.push(delay) }
    delay += motion.day
  }

  stops.push(length)
  Opening { gap, stops }
}

// Returns the satellite that retraces `ahead` after a delay. It leads by the rest of the cycle.
pub fn trailing(motion: Motion, ahead: Satellite, delay: Units) -> Satellite {
  require delay <= motion.turn
  claim result == behind(motion, ahead, delay)
  claim motion.retraces(ahead, result, delay) by { behind_retraces(motion, ahead, delay) }

  motion.advance(ahead, motion.turn - delay)
}
