// Decides which gaps a launch into one plane can skip, so that a large fleet is quick to plan for.
//
// To cut a gap is to put one new satellite in it. If more gaps can be cut better than this one than
// the launch has satellites, one of those will be left unused, so this one is never needed.
// Skipping it changes no launch.
import random
import ./bounds { Count }
import ./fleet { Fleet }
import ./fraction { Positive }
import ./motion { Motion, Units }
import ./openings {
  Gap, Opening, Survey, are_openings, behind, first_slot, is_free, is_on_ticks, slot_is_alone,
  trailing,
}
import ./proofs/congruence { scaled_remainder }

part proofs/launch/cuts

// A survey, with what it takes to find each gap's best cut in any plane.
pub type Sieve { pub readonly survey: Survey, middles: List<Middle>, shuffled: List<Middle> }
  claim @middles == @survey.gaps.map(gap => Middle(@survey.fleet.motion, gap))
  claim @shuffled.all_distinct(middle => middle.gap)
  claim every middle in @shuffled { @middles.has(middle) }

pub fn Sieve.new(take survey: Survey) -> Sieve {
  claim result.survey.fleet == old survey.fleet

  // `best_cuts` would be slow on gaps in order of node, as half of them would be the best so far.
  // Their order doesn't change any launch.
  middles = survey.gaps.map(gap => Middle(survey.fleet.motion, gap))
  var shuffled = middles, draw = random.new(0)
  draw.shuffle(edit shuffled)
  Sieve { survey, middles, shuffled }
}

// Returns the gaps in which a launch of this size may put a satellite, in order of track and then
// delay.
pub fn Sieve.in_plane(self, node: Units, count: Count) -> List<Opening> {
  require is_on_ticks(@survey.fleet.motion, node)
  spec fleet = @survey.fleet
  claim are_openings(fleet, node, result)
    and every opening in result { @survey.gaps.has(opening.gap) }
  claim every gap in @survey.gaps {
    result.any(opening => opening.gap == gap) or is_needless(fleet, node, gap, result, count)
  }

  motion = @survey.fleet.motion
  node_ticks = ticks_to(motion, node)
  best = @best_cuts(node, count + 1)
  cutoff = best.get(count)
  var open = List<Opening>()
  for at, middle in @middles {
    invariant are_openings(fleet, node, open)
    invariant every opening in open { @survey.gaps[..at].has(opening.gap) }

    if is_cut_off(middle.best_cut(motion, node_ticks), cutoff) { continue }
    open.push(@survey.opening(middle.gap, node))
  }

  prove every gap in @survey.gaps {
    if is_cut_off(best_cut_of(motion, gap, node), cutoff) {
      is_needless(fleet, node, gap, open, count)
    }
  } by {
    cut_off_is_needless(@survey, node, best, open, count, gap)
  }

  open
}

// The gap has no free slot, or more than `count` of the openings can be cut better.
pub spec fn is_needless(fleet: Fleet, node: Units, gap: Gap, open: [Opening], count: Int) -> Bool {
  (every delay in 1..gap.length { not is_free(fleet, node, gap.ahead, delay) })
    or open.count(opening => outdoes(fleet, node, opening, gap)) > count
}

pub spec fn outdoes(fleet: Fleet, node: Units, opening: Opening, gap: Gap) -> Bool {
  any stop in 1..opening.gap.length {
    opening.stops.has(stop) and is_unbeaten(fleet, node, opening.gap.length, stop, gap)
  }
}

// The gap is shorter than this length, or as long and with no free slot as near its middle as
// `stop`.
pub spec fn is_unbeaten(fleet: Fleet, node: Units, length: Int, stop: Int, gap: Gap) -> Bool {
  gap.length < length
    or gap.length == length and every delay in 1..length {
      if is_free(fleet, node, gap.ahead, delay) {
        max(delay, length - delay) > max(stop, length - stop)
      }
    }
}

// Returns the ticks that the Earth takes to turn to this node. That's less than a day.
fn ticks_to(motion: Motion, node: Units) -> Units { node / motion.ratio.days }

// The middle of a gap. `node_ticks` is `ticks_to` the node that a satellite there would have.
data Middle { gap: Gap, node_ticks: Units }

// Each tick of delay puts a satellite's node as much further east as the Earth turns in that tick.
fn Middle.new(motion: Motion, gap: Gap) -> Middle {
  Middle { gap, node_ticks: (ticks_to(motion, gap.ahead.node) + (gap.length + 1) / 2) % motion.day }
}

// Returns a plane's nearest slot to the middle, though it may be taken or outside the gap. This is
// asked of every gap for every plane, so the caller divides once, and passes `ticks_to` its node.
fn Middle.best_cut(self, motion: Motion, node_ticks: Units) -> Cut {
  // The next slot comes when the Earth has turned from the middle's node to the plane's. That's
  // their difference modulo a day, and both are less than a day, so adding one day is enough.
  wait = node_ticks - @node_ticks + if node_ticks < @node_ticks { motion.day } else { 0 }
  later = (@gap.length + 1) / 2 + wait
  earlier = later - motion.day

  // Those two slots flank the middle. The longer piece is before the later one, and after the
  // earlier one, and the better cut is the one for which it's shorter.
  Cut { gap: @gap, delay: if later <= @gap.length - earlier { later } else { earlier } }
}

// A gap with one new satellite in it, this long after the one ahead.
data Cut { gap: Gap, delay: Int }

fn Cut.is_inside(self) -> Bool { 0 < @delay < @gap.length }

// It's better to cut a longer gap, or else to cut nearer the middle.
fn Cut.beats(self, other: Cut) -> Bool {
  if @gap.length != other.gap.length { return @gap.length > other.gap.length }
  max(@delay, @gap.length - @delay) < max(other.delay, other.gap.length - other.delay)
}

fn is_cut_off(cut: Cut, cutoff: Cut?) -> Bool {
  cutoff is some(worst) and worst.beats(cut) or not cut.is_inside()
}

// Of the gaps whose best cuts are free, returns those of the `most` best, best first.
fn Sieve.best_cuts(self, node: Units, most: Positive) -> List<Cut> {
  proved require is_on_ticks(@survey.fleet.motion, node)
  claim result.size <= most and are_free_cuts(@survey, node, result)

  motion = @survey.fleet.motion
  node_ticks = ticks_to(motion, node)
  var best = List<Cut>()
  for at, middle in @shuffled {
    invariant best.size <= most and are_free_cuts(@survey, node, best)
    invariant every cut in best { @shuffled[..at].any(seen => seen.gap == cut.gap) }

    cut = middle.best_cut(motion, node_ticks)
    if best.size == most and not cut.beats(best[most - 1]) or not cut.is_inside() { continue }
    if @survey.is_taken(trailing(motion, middle.gap.ahead, cut.delay)) { continue }
    proof slots_flank_middle(motion, middle.gap, node)
    best.insert(best.partition_point(other => not cut.beats(other)), cut)
    best.truncate(most)
  }

  best
}
