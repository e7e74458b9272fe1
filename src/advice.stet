// Decides whether to advise a longer --max-days, when none of the planner's rates repeats in time.
//
// The advice is the cycle of the simplest ratio in the range. It's withheld if following it might
// get the request refused as too large, for its orbits or for the size of its fleet's units.
import ./angles { Angle }
import ./bounds { Count, TooLarge }
import ./flying
import ./fraction { Fraction }
import ./motion { Motion }
import ./ratios { Ratio, meets_halfway }
import ./request { Rates, Request }
import ./roster { Member }
import ./search

// No rate repeats within `max_days`.
pub data Advice { max_days: Count, simplest: Fraction, advised_days: Count? }

// Returns none if one of the rates does repeat in time.
pub fn for_search(wanted: Request) -> Advice? {
  decide(wanted.rates, wanted.max_days, ratio => search_surely_fits(wanted, ratio))
}

// Returns none if the rate does repeat in time.
pub fn for_flying(rates: Rates, max_days: Count, members: [Member], new_node: Angle?) -> Advice? {
  decide(rates, max_days, ratio => flying_fits(ratio, members, new_node))
}

fn decide(rates: Rates, max_days: Count, fits: fn(Ratio) -> Bool) -> Advice? {
  simplest = fraction.simplest_between(rates.low, rates.high)
  if simplest.denominator <= max_days { return none }

  advised_days = if Count.of(simplest.denominator) is some(days)
      and rates.are_countable(days)
      and fits(Ratio { orbits: simplest.numerator, days }) {
    some(days)
  } else {
    none
  }

  Advice { max_days, simplest, advised_days }
}

// No fleet that a search could list for this ratio is too large to work with. Only the search can
// tell which it does list, so this takes the most planes together with the most tracks.
fn search_surely_fits(wanted: Request, ratio: Ratio) -> Bool {
  most_planes = min(wanted.planes.high, wanted.satellites)

  // More planes need no more tracks, except that an even number may only have half the room.
  most_tracks = [wanted.planes.low, min(wanted.planes.low + 1, most_planes)]
      .map(planes => search.shape_for(wanted, ratio.days, planes, meets_halfway(ratio)).tracks)
      .max()
    else never
  _ = Motion(ratio, most_planes * most_tracks) catch TooLarge(_) { return false }
  true
}

// `flying.fleet_of` wouldn't find these numbers too large.
fn flying_fits(ratio: Ratio, members: [Member], new_node: Angle?) -> Bool {
  _ = flying.motion_for(ratio, members, new_node) catch TooLarge(_) { return false }
  true
}
