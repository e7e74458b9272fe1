// Shows that any launch only cuts the old gaps at their free slots.
part of launch

// Two satellites with one delay are in one place, so they meet the same others.
proof fn meets_alike(motion: Motion, a: Satellite, b: Satellite, other: Satellite) {
  require motion.retraces(a, b, 0)
  claim never_meet(motion, other, a) == never_meet(motion, other, b)
  claim a.node.floor_mod(motion.turn) == b.node.floor_mod(motion.turn)
}

// Any safe launch can only take the free slots.
proof fn takes_a_slot(flying: Fleet, node: Units, gap: Gap, grown: Fleet, delay: Units) {
  require is_gap(flying, gap), is_launch(flying, grown, node), node < flying.motion.turn
  require 0 < delay < gap.length, is_passed(grown, gap.ahead, delay)
  claim is_free(flying, node, gap.ahead, delay)

  spec (motion, ahead) = (flying.motion, gap.ahead)
  if grown.satellites.find_where(other => motion.retraces(ahead, other, delay)) is some(at) {
    spec (new, slot) = (grown.satellites[at], behind(motion, ahead, delay))
    prove at >= flying.satellites.size
    behind_retraces(motion, ahead, delay)
    followers_retrace(motion, ahead, new, delay, slot, delay, 0)
    meets_alike(motion, new, slot, ahead)
    prove every i, other in flying.satellites { never_meet(motion, other, slot) } by {
      meets_alike(motion, new, slot, other)
    }
  }
}

spec fn passes(fleet: Fleet, ahead: Satellite, start: Units, end: Units) -> [Units] {
  opaque

  decreases end - start
  claim are_passes(fleet, ahead, start, end, result)

  if start + 1 >= end { return [] }
  later = passes(fleet, ahead, start + 1, end)
  if is_passed(fleet, ahead, start + 1) { [start + 1] + later } else { later }
}

spec fn slots_taken(grown: Fleet, gap: Gap) -> [Units] { passes(grown, gap.ahead, 0, gap.length) }

proof fn ends_are_passed(flying: Fleet, node: Units, gap: Gap, grown: Fleet) {
  require is_gap(flying, gap), is_launch(flying, grown, node)
  claim is_passed(grown, gap.ahead, 0) and is_passed(grown, gap.ahead, gap.length)

  prove flying.motion.retraces(gap.ahead, gap.ahead, 0)
}
