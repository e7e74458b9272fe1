// Defines the gaps that a chain leaves in a cycle of slots, by looking at every slot in turn.
import ../../fraction { Positive }
import ../congruence { from_equation }

// Its satellites are at places 0..length, and each is `step` slots after the last.
pub spec data Chain { slots: Positive, step: Positive, length: Positive }

// The satellite that's `places` further along the chain comes `wait` slots later.
pub spec fn Chain.leads_by(self, places: Int, wait: Int) -> Bool {
  opaque
  (places * @step).floor_mod(@slots) == wait.floor_mod(@slots)
}

pub spec fn Chain.is_followed(self, place: Int, wait: Int) -> Bool {
  any other in 0..@length { @leads_by(other - place, wait) }
}

// The slots from the satellite at this place until the next one comes.
pub spec fn Chain.wait(self, place: Int) -> Int {
  opaque

  claim 1 <= result <= @slots
  claim if 0 <= place < @length { @is_followed(place, result) } by { comes_round(self, place) }
  claim every sooner in 1..result { not @is_followed(place, sooner) }

  @wait_from(place, 1)
}

proof fn comes_round(chain: Chain, place: Int) { claim chain.leads_by(place - place, chain.slots) }

spec fn Chain.wait_from(self, place: Int, least: Int) -> Int {
  require least <= @slots
  decreases @slots - least
  claim least <= result <= @slots and (result == @slots or @is_followed(place, result))
  claim every sooner in least..result { not @is_followed(place, sooner) }

  if least == @slots or @is_followed(place, least) { least } else { @wait_from(place, least + 1) }
}

pub spec fn Chain.shortest(self) -> Int {
  opaque

  claim 1 <= result <= @slots
  claim any place in 0..@length { result == @wait(place) }
  claim every place in 0..@length { result <= @wait(place) }

  @extremes_up_to(@length - 1).0
}

pub spec fn Chain.longest(self) -> Int {
  opaque

  claim 1 <= result <= @slots
  claim any place in 0..@length { result == @wait(place) }
  claim every place in 0..@length { result >= @wait(place) }

  @extremes_up_to(@length - 1).1
}

spec fn Chain.extremes_up_to(self, last: Int) -> (Int, Int) {
  require last >= 0
  decreases last
  claim any place in 0..last + 1 { result.0 == @wait(place) }
  claim any place in 0..last + 1 { result.1 == @wait(place) }
  claim every place in 0..last + 1 { result.0 <= @wait(place) <= result.1 }

  if last == 0 { return (@wait(0), @wait(0)) }
  (least, most) = @extremes_up_to(last - 1)
  (min(least, @wait(last)), max(most, @wait(last)))
}

pub proof fn alone_waits_a_cycle(chain: Chain) {
  require chain.length == 1
  claim chain.shortest() == chain.slots and chain.longest() == chain.slots
}

// Adding a satellite only splits a gap.
pub proof fn longer_has_smaller_gaps(short: Chain, long: Chain) {
  require short.slots == long.slots, short.step == long.step
  require short.length <= long.length <= short.length + 1
  claim long.shortest() <= short.shortest() and long.longest() <= short.longest()

  prove every place in 0..short.length { long.wait(place) <= short.wait(place) } by {
    wait_carries_over(short, long, place, 0)
  }

  wait_carries_over(short, long, short.length - 1, long.length - short.length)
}

proof fn wait_carries_over(short: Chain, long: Chain, place: Int, shift: Int) {
  require short.slots == long.slots, short.step == long.step
  require 0 <= place < short.length, 0 <= shift <= long.length - short.length
  claim long.wait(place + shift) <= short.wait(place)

  spec wait = short.wait(place)
  prove every other in 0..short.length {
    if short.leads_by(other - place, wait) { long.is_followed(place + shift, wait) }
  } by {
    prove long.leads_by(other + shift - (place + shift), wait)
  }
}

// A chain that steps the other way round is the same chain, in reverse.
pub proof fn mirror_has_same_gaps(a: Chain, b: Chain) {
  require a.slots == b.slots, a.length == b.length, a.step + b.step == a.slots
  claim a.shortest() == b.shortest() and a.longest() == b.longest()

  prove every place in 0..a.length {
    a.wait(place) == b.wait(a.length - 1 - place) and b.wait(place) == a.wait(a.length - 1 - place)
  } by {
    mirror_waits_no_longer(a, b, place)
    mirror_waits_no_longer(b, a, place)
    mirror_waits_no_longer(a, b, a.length - 1 - place)
    mirror_waits_no_longer(b, a, a.length - 1 - place)
  }
}

proof fn mirror_waits_no_longer(a: Chain, b: Chain, place: Int) {
  require a.slots == b.slots,
    a.length == b.length,
    a.step + b.step == a.slots,
    0 <= place < a.length
  claim b.wait(a.length - 1 - place) <= a.wait(place)

  spec (wait, last) = (a.wait(place), a.length - 1)
  prove every other in 0..a.length {
    if a.leads_by(other - place, wait) { b.is_followed(last - place, wait) }
  } by {
    prove b.leads_by(last - other - (last - place), wait)
  }
}
