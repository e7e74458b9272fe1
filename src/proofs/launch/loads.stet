// Turns the comparison of two lists of gaps into a comparison of sums.
//
// A gap weighs more than any list of shorter ones. So of two lists, the one with the shorter gap
// where they first differ has the lighter load, and a list's load can be added up in any order.
import ../../motion { Units }

// No list is this long.
pub const outnumbers = 1 << 60

pub spec fn weight(gap: Int) -> Int {
  opaque

  decreases gap
  claim result >= 1

  if gap <= 0 { 1 } else { outnumbers * weight(gap - 1) }
}

pub spec fn load(gaps: [Units]) -> Int { gaps.sum(gap => weight(gap)) }

pub spec fn is_longest_first(gaps: [Units]) -> Bool {
  every j in 0..gaps.size {
    every i in 0..j { gaps[i] >= gaps[j] }
  }
}

pub proof fn weight_grows(shorter: Int, longer: Int) {
  require 0 <= shorter < longer
  decreases longer
  claim outnumbers * weight(shorter) <= weight(longer)

  if shorter < longer - 1 { weight_grows(shorter, longer - 1) }
}

// Two gaps that overlap weigh no more than their span and their overlap.
pub proof fn overlap_is_lighter(a: Int, b: Int, c: Int, d: Int) {
  require a <= b <= c <= d
  claim weight(c - a) + weight(d - b) <= weight(d - a) + weight(c - b)
}

pub proof fn longer_outweighs(gaps: [Units], longer: Int) {
  require gaps.size < outnumbers, every gap in gaps { gap < longer }
  claim load(gaps) < weight(longer)

  if gaps.size > 0 { short_load(gaps, longer - 1) }
}

proof fn short_load(gaps: [Units], longest: Int) {
  require every gap in gaps { gap <= longest }
  decreases gaps.size
  claim load(gaps) <= gaps.size * weight(longest)

  if gaps.last() is some(gap) { short_load(gaps[..gaps.size - 1], longest) }
}

pub proof fn less_is_lighter(a: [Units], b: [Units]) {
  require is_longest_first(a), is_longest_first(b), max(a.size, b.size) < outnumbers
  decreases a.size
  claim (a < b) == (load(a) < load(b))
  claim (a == b) == (load(a) == load(b))

  if a.size > 0 and b.size > 0 {
    if a[0] == b[0] {
      less_is_lighter(a[1..], b[1..])
    } else if a[0] < b[0] {
      longer_outweighs(a, b[0])
    } else {
      longer_outweighs(b, a[0])
    }
  }
}

pub proof fn order_keeps_load(gaps: [Units]) {
  claim load(gaps.sorted().reversed()) == load(gaps)

  permutation_sum(gaps.sorted(), gaps, gap => weight(gap))
  reversing_keeps_load(gaps.sorted())
}

proof fn reversing_keeps_load(gaps: [Units]) {
  decreases gaps.size
  claim load(gaps.reversed()) == load(gaps)

  if gaps.size > 0 { reversing_keeps_load(gaps[1..]) }
}
