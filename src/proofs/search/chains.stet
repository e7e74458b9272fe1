// Says where `Pattern.place` puts each satellite. Chains are numbered from 0, as tracks are.
part of pattern

spec fn Pattern.slot_ticks(self) -> Int { 2 * @ratio.orbits * @tracks }

proof fn motion_sizes(pattern: Pattern, motion: Motion) {
  require pattern.has_motion(motion)
  claim motion.day == pattern.planes * pattern.slot_ticks()
  claim motion.day / pattern.planes == pattern.slot_ticks()
  claim motion.day / (2 * pattern.tracks) == pattern.ratio.orbits * pattern.planes
  claim motion.turn == pattern.ratio.days * pattern.planes * pattern.slot_ticks()
}

spec fn Pattern.chain_length(self, chain: Int) -> Int {
  @satellites / @tracks + if chain < @satellites % @tracks { 1 } else { 0 }
}

// The index of a chain's first satellite.
spec fn Pattern.chain_start(self, chain: Int) -> Int {
  chain * (@satellites / @tracks) + min(chain, @satellites % @tracks)
}

spec fn Pattern.chain_of(self, index: Int) -> Int {
  extra = @satellites % @tracks
  length = @satellites / @tracks
  if index < extra * (length + 1) { index / (length + 1) } else { (index - extra) / length }
}

proof fn chain_holds(pattern: Pattern, chain: Int, index: Int) {
  require 0 <= chain, 0 <= index
  claim (pattern.chain_of(index) == chain)
    == (pattern.chain_start(chain)
      <= index
      < pattern.chain_start(chain) + pattern.chain_length(chain))
}

proof fn chain_exists(pattern: Pattern, index: Int) {
  require 0 <= index < pattern.satellites

  spec chain = pattern.chain_of(index)
  claim 0 <= chain < pattern.tracks
  claim 0 <= index - pattern.chain_start(chain) < pattern.chain_length(chain)
}

proof fn chain_fits(pattern: Pattern, chain: Int) {
  require 0 <= chain < pattern.tracks
  claim 0 <= pattern.chain_start(chain) and pattern.chain_length(chain) >= 1
  claim pattern.chain_start(chain) + pattern.chain_length(chain) == pattern.chain_start(chain + 1)
  claim pattern.chain_start(chain + 1) <= pattern.satellites
}

// The number of sets that the planes fall into.
spec fn Pattern.sets(self) -> Int { @step.gcd(@planes) }

// Counts the satellites that the first few chains put in one set of planes.
spec fn Pattern.in_set(self, set: Int, chains: Int) -> Int {
  decreases chains
  claim result >= 0

  if chains <= 0 { return 0 }
  last = chains - 1
  @in_set(set, last) + if last % @sets() == set { @chain_length(last) } else { 0 }
}

// The slot at a place in a chain, counted on past the end of the cycle.
spec fn Pattern.slot(self, chain: Int, place: Int) -> Int {
  set = chain % @sets()
  set + (@in_set(set, chain) + place) * @step
}

spec fn Pattern.are_staggered(self) -> Bool {
  (@ratio.orbits + @ratio.days) % 2 == 1 and @tracks % 2 == 0 and @planes % 2 == 0
}

// How far a chain's track is from the first, in halves of the even spacing between tracks.
spec fn Pattern.half_spacings(self, chain: Int) -> Int {
  if not @are_staggered() { 2 * chain } else if chain % 2 == 1 { chain + @tracks } else { chain }
}

proof fn stagger_formula(pattern: Pattern, chain: Int) {
  spec tracks = pattern.tracks

  require 0 <= chain < tracks

  claim pattern.half_spacings(chain)
    == chain * (if pattern.are_staggered() { tracks + 1 } else { 2 }) % (2 * tracks)
}

spec fn Pattern.first_phase(self, chain: Int) -> Int {
  @half_spacings(chain) * @ratio.orbits * @planes
}

spec fn Pattern.is_at(self, motion: Motion, satellite: Satellite, chain: Int, slot: Int) -> Bool {
  opaque
  delay = slot * @slot_ticks()
  motion.turn > 0
    and satellite.node == (@ratio.days * delay).floor_mod(motion.turn)
    and satellite.phase == (@first_phase(chain) - @ratio.orbits * delay).floor_mod(motion.turn)
}

spec fn Pattern.slot_of(self, index: Int) -> Int {
  @slot(@chain_of(index), index - @chain_start(@chain_of(index)))
}

spec fn Pattern.are_placed(self, motion: Motion, satellites: [Satellite]) -> Bool {
  every index, satellite in satellites {
    @is_at(motion, satellite, @chain_of(index), @slot_of(index))
  }
}

// The satellites are the pattern's whole fleet.
spec fn Pattern.is_fleet(self, motion: Motion, satellites: [Satellite]) -> Bool {
  @has_motion(motion) and satellites.size == @satellites and @are_placed(motion, satellites)
}

proof fn trailing_is_at(
  pattern: Pattern,
  motion: Motion,
  origin: Satellite,
  satellite: Satellite,
  chain: Int,
  slot: Int,
  reduced: Int,
) {
  spec slots = pattern.planes * pattern.ratio.days
  spec time = motion.turn - reduced * (motion.day / pattern.planes)

  require pattern.has_motion(motion), reduced.floor_mod(slots) == slot.floor_mod(slots)
  require origin.node == 0, origin.phase == pattern.first_phase(chain)
  require satellite.node == motion.node_at(origin, time),
    satellite.phase == motion.phase_at(origin, time)

  claim pattern.is_at(motion, satellite, chain, slot)

  spec (orbits, days) = (pattern.ratio.orbits, pattern.ratio.days)
  spec delay = slot * pattern.slot_ticks()
  spec cycles = laps(slot, reduced, slots) + 1
  motion_sizes(pattern, motion)
  prove time == cycles * motion.turn - delay
  from_equation(origin.node - days * time, days * delay, -days * cycles, motion.turn)
  from_equation(
    origin.phase + orbits * time,
    origin.phase - orbits * delay,
    orbits * cycles,
    motion.turn,
  )
}

proof fn placed_crosses_on_ticks(
  pattern: Pattern,
  motion: Motion,
  satellite: Satellite,
  chain: Int,
  slot: Int,
) {
  require pattern.has_motion(motion), pattern.is_at(motion, satellite, chain, slot)
  claim crosses_on_ticks(motion, satellite)
}
