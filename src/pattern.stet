// Places a fleet's satellites, in a chain along each track.
//
// The planes are evenly spaced, so the Earth turns from one to the next in 1/planes of a day. That
// time is a slot. A satellite that trails another by `step` slots is `step` planes further east,
// and is behind in phase by the part of an orbit that's flown in that time. Those are all the
// solutions of
//   orbits * node_step + days * phase_step = 0    (mod 1 turn)
// which is the condition for sharing a track.
import ./bounds { Count, TooLarge }
import ./crossings {
  Meeting, aligned_meet, all_keep_apart, are_aligned, crosses_on_ticks, meet_at, meeting_is_aligned,
}
import ./fleet { Fleet, Track }
import ./fraction { Natural, Positive }
import ./gaps { are_extremes, is_wait }
import ./motion { Motion, Satellite, delay_is_unique, retraces_by_laps, retracing_shares_track }
import ./proofs/congruence { from_equation, laps, remainders_add, scaled_remainder, to_equation }
import ./proofs/divisors {
  bezout_gives_gcd, bezout_pair, cancel, divides_other_factor, parity_of_product,
  reduced_is_coprime,
}
import ./proofs/search/chain_model { Chain, longer_has_smaller_gaps }
import ./ratios { Ratio, meets_halfway }

part proofs/search/chains
part proofs/search/meetings
part proofs/search/planes
part proofs/search/spacing
part proofs/search/tracks

pub data Pattern { ratio: Ratio, satellites: Count, planes: Count, tracks: Count, step: Positive }
  where planes <= satellites,
    tracks <= satellites,
    step <= planes * ratio.days,
    fills_planes(step, planes, tracks, satellites)

// A chain visits only one plane in every `step.gcd(planes)`. So the planes fall into that many
// sets, to which the chains are dealt in turn. The first set gets the most satellites and the last
// gets the fewest, and both have to be near enough to their planes' share.
pub fn fills_planes(step: Positive, planes: Count, tracks: Count, satellites: Count) -> Bool {
  claim if step == 1 { result }

  // A step is only ruled out if some set of planes can't be level.
  claim if planes <= satellites {
    result == every set in 0..step.gcd(planes) {
      can_be_level(set, step.gcd(planes), planes, tracks, satellites)
    }
  }

  // The search asks this of every step, and most are settled without the divisions below.
  sets = step.gcd(planes)
  if sets == 1 { return true }
  if sets > tracks {
    prove not can_be_level(tracks, sets, planes, tracks, satellites) or planes > satellites
    return false
  }

  (length, extra) = (satellites / tracks, satellites % tracks)
  most = tracks.ceil_div(sets) * length + extra.ceil_div(sets)
  fewest = tracks / sets * length + extra / sets
  prove every set in 0..sets { fewest <= dealt(set, sets, tracks, satellites) <= most } by {
    first_gets_most(set, sets, tracks, satellites, fewest, most)
  }

  prove can_be_level(0, sets, planes, tracks, satellites)
    == (planes / sets * (satellites / planes)
      <= most
      <= planes / sets * satellites.ceil_div(planes))
  prove can_be_level(sets - 1, sets, planes, tracks, satellites)
    == (planes / sets * (satellites / planes)
      <= fewest
      <= planes / sets * satellites.ceil_div(planes))
  planes / sets * (satellites / planes) <= fewest
    and most <= planes / sets * satellites.ceil_div(planes)
}

// The set has enough satellites for each of its planes to get its share, and not too many.
spec fn can_be_level(
  set: Int,
  sets: Positive,
  planes: Count,
  tracks: Count,
  satellites: Count,
) -> Bool {
  share = dealt(set, sets, tracks, satellites)
  planes / sets * (satellites / planes) <= share <= planes / sets * satellites.ceil_div(planes)
}

// Returns how many satellites a chain holds before it comes back to its first slot, or to the slot
// half a cycle from that one.
pub fn longest_chain(slots: Positive, step: Positive, avoids_halfway: Bool) -> Positive {
  period = slots / slots.gcd(step)
  if avoids_halfway and period % 2 == 0 { period / 2 } else { period }
}

// Fails with a Meeting if two of the satellites would share an equator crossing.
pub fn Pattern.fleet(self) -> Fleet {
  claim (fails TooLarge) == not @fits_in_64_bits()
  claim succeeds == (@fits_in_64_bits() and @keeps_apart())
  claim never panics
  claim if succeeds {
    result.satellites.size == @satellites and result.motion.ratio == @ratio
  }

  claim if succeeds {
    @is_spread_over_planes(result) and @is_spread_over_tracks(result)
  }

  claim if succeeds {
    @has_motion(result.motion) and is_chained(result, @offsets(result.motion))
  }

  claim if succeeds { @has_its_gaps(result) }

  motion = @motion()
  satellites = @place(motion)
  proof meeting_is_foreseen(self, motion, satellites)
  fleet = Fleet(motion, satellites)
  proof planes_are_level(self, fleet)
  proof tracks_are_chains(self, fleet)
  proof steps_are_offsets(self, fleet, @offsets(motion))
  proof gaps_are_foreseen(self, fleet)
  fleet
}

// Builds the fleet of a pattern that the search has offered.
pub fn Pattern.safe_fleet(self) -> Fleet {
  proved require @keeps_apart()
  claim succeeds == @fits_in_64_bits()
  claim never panics

  @fleet() catch Meeting(_) { panic("the search offered a fleet whose satellites meet") }
}

// Finds two satellites that meet, in a pattern that the search has rejected.
pub fn Pattern.meeting(self) -> Meeting {
  proved require not @keeps_apart()
  claim succeeds == @fits_in_64_bits()
  claim never panics

  _ = @fleet() catch Meeting(meeting) { return meeting }
  panic("the search rejected a fleet that's safe")
}

// Returns the plane of one of the fleet's satellites. Planes are counted from 0, going east.
pub fn Pattern.plane_of(self, motion: Motion, satellite: Satellite) -> Natural {
  satellite.node / (motion.turn / @planes)
}

pub spec fn Pattern.is_in_plane(self, motion: Motion, satellite: Satellite, plane: Int) -> Bool {
  satellite.node * @planes == plane * motion.turn
}

// Each satellite is in one of the evenly spaced planes, and each plane has its share of them.
pub spec fn Pattern.is_spread_over_planes(self, fleet: Fleet) -> Bool {
  motion = fleet.motion
  motion.turn >= @planes
    and every satellite in fleet.satellites {
      @plane_of(motion, satellite) < @planes
        and @is_in_plane(motion, satellite, @plane_of(motion, satellite))
    }
    and every plane in 0..@planes {
      is_fair_share(
        fleet.satellites.count(satellite => @is_in_plane(motion, satellite, plane)),
        @satellites,
        @planes,
      )
    }
}

pub spec fn Pattern.is_spread_over_tracks(self, fleet: Fleet) -> Bool {
  fleet.tracks.size == @tracks
    and every track in fleet.tracks { is_fair_share(track.followers.size, @satellites, @tracks) }
}

// A track's satellites are numbered in a row, and each is these offsets from the one before it.
pub spec fn is_chained(fleet: Fleet, offsets: Satellite) -> Bool {
  every track in fleet.tracks {
    every index in 0..fleet.satellites.size - 1 {
      if track.has(index) and track.followers.any(later => later.index > index) {
        track.has(index + 1)
          and is_offset(fleet.motion, fleet.satellites[index], fleet.satellites[index + 1], offsets)
      }
    }
  }
}

spec fn is_offset(motion: Motion, a: Satellite, b: Satellite, offsets: Satellite) -> Bool {
  b.node == (a.node + offsets.node).floor_mod(motion.turn)
    and b.phase == (a.phase + offsets.phase).floor_mod(motion.turn)
}

// No part is empty, and no two differ by more than one.
pub spec fn is_fair_share(share: Int, total: Int, parts: Count) -> Bool {
  share > 0 and total / parts <= share <= total.ceil_div(parts)
}

// This is how the search tells that a fleet is safe, without building it.
pub spec fn Pattern.keeps_apart(self) -> Bool { @satellites.ceil_div(@tracks) <= @room() }

// No two satellites of a chain are in one slot, though they may still meet.
pub spec fn Pattern.has_slots_for_all(self) -> Bool {
  @satellites.ceil_div(@tracks) <= longest_chain(@planes * @ratio.days, @step, false)
}

pub spec fn Pattern.room(self) -> Int {
  longest_chain(@planes * @ratio.days, @step, meets_halfway(@ratio))
}

// The next two are the gaps, in slots, by which the search ranks a fleet without building it.
pub spec fn Pattern.shortest_gap(self) -> Int {
  @chain_of_length(@satellites.ceil_div(@tracks)).shortest()
}

pub spec fn Pattern.longest_gap(self) -> Int { @chain_of_length(@satellites / @tracks).longest() }

spec fn Pattern.chain_of_length(self, length: Positive) -> Chain {
  Chain { slots: @planes * @ratio.days, step: @step, length }
}

pub spec fn Pattern.has_its_gaps(self, fleet: Fleet) -> Bool {
  slot = fleet.motion.day / @planes
  are_extremes(fleet, @shortest_gap() * slot, @longest_gap() * slot)
}

pub spec fn Pattern.fits_in_64_bits(self) -> Bool {
  @ratio.orbits * @ratio.days * @planes * @tracks <= 1 << 59
}

// This is fine enough for each slot, each shift between tracks and each crossing to be whole.
pub fn Pattern.motion(self) -> Motion { Motion(@ratio, @planes * @tracks) }

spec fn Pattern.has_motion(self, motion: Motion) -> Bool {
  motion.ratio == @ratio and motion.half_orbit == @ratio.days * @planes * @tracks
}

// Returns how far each satellite of a chain is from the one before it, in node and in phase.
pub fn Pattern.offsets(self, motion: Motion) -> Satellite {
  proved require @has_motion(motion)
  claim never panics
  claim @is_at(motion, result, 0, @step) by {
    trailing_is_at(self, motion, Satellite { node: 0, phase: 0 }, result, 0, @step, @step)
  }

  @trailing(motion, Satellite { node: 0, phase: 0 }, @step)
}

fn Pattern.place(self, motion: Motion) -> List<Satellite> {
  proved require @has_motion(motion)
  claim never panics
  claim @is_fleet(motion, result)
  claim every index, satellite in result { crosses_on_ticks(motion, satellite) } by {
    placed_crosses_on_ticks(self, motion, satellite, @chain_of(index), @slot_of(index))
  }

  // Each chain starts where the last one in its set of planes stopped, which keeps the planes
  // level.
  var next_slots: List<Natural> = List.filled_by(@step.gcd(@planes), set => set)
  var placed = List<Satellite>()
  for track in 0..@tracks {
    invariant placed.size == @chain_start(track) and @are_placed(motion, placed)
    invariant every set, next in next_slots {
      next == (set + @in_set(set, track) * @step) % (@planes * @ratio.days)
    }

    origin = Satellite { node: 0, phase: @track_phase(motion, track) }
    length = @satellites / @tracks + if track < @satellites % @tracks { 1 } else { 0 }
    edit slot = next_slots[track % next_slots.size]
    for place in 0..length {
      invariant placed.size == @chain_start(track) + place and @are_placed(motion, placed)
      invariant slot == @slot(track, place) % (@planes * @ratio.days)

      satellite = @trailing(motion, origin, slot)
      proof chain_holds(self, track, placed.size)
      proof trailing_is_at(self, motion, origin, satellite, track, @slot(track, place), slot)
      placed.push(satellite)
      slot = (slot + @step) % (@planes * @ratio.days)
    }
  }

  placed
}

// To trail by some slots is to lead by the rest of the cycle.
fn Pattern.trailing(self, motion: Motion, leader: Satellite, slots: Natural) -> Satellite {
  proved require @has_motion(motion), slots <= @planes * @ratio.days
  claim never panics

  proof motion_sizes(self, motion)
  motion.advance(leader, motion.turn - slots * (motion.day / @planes))
}

// A phase of 1/days of a turn leads back to the same track, so the tracks divide that up evenly.
// But if orbits + days is odd, two tracks that are half of it apart share their equator crossings,
// where satellites from opposite planes could meet. Every other track is then moved aside.
fn Pattern.track_phase(self, motion: Motion, track: Natural) -> Natural {
  proved require @has_motion(motion), track < @tracks
  claim result == @first_phase(track)

  proof motion_sizes(self, motion)
  proof stagger_formula(self, track)
  could_meet = (@ratio.orbits + @ratio.days) % 2 == 1 and @tracks % 2 == 0 and @planes % 2 == 0
  half_spacings = track * if could_meet { @tracks + 1 } else { 2 }
  half_spacings % (2 * @tracks) * (motion.day / (2 * @tracks))
}
