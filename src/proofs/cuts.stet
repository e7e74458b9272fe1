// Shows that no slot of a gap is better than its best cut.
part of openings

spec fn Gap.has_its_middle(self, motion: Motion) -> Bool {
  @middle == (@ahead.node / motion.ratio.days + (@length + 1) / 2) % motion.day
}
