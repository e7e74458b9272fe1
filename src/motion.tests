import ./bounds { Count }

test "a satellite a quarter turn to the east retraces the track a quarter day later" {
  motion = Motion(Ratio { orbits: 15, days: 1 }, 2)
  leader = Satellite { node: 0, phase: 0 }
  follower = Satellite { node: motion.turn / 4, phase: motion.turn / 4 }
  expect motion.track_of(leader) == motion.track_of(follower)
  expect motion.in_days(motion.delay(leader, follower)) == Fraction(1, 4)
  expect motion.in_days(motion.delay(follower, leader)) == Fraction(3, 4)
}

test "in one plane, satellites retrace each other after whole days, or never" {
  motion = Motion(Ratio { orbits: 43, days: 3 }, 1)
  leader = Satellite { node: 0, phase: 0 }
  follower = Satellite { node: 0, phase: motion.turn / 3 }
  expect motion.in_days(motion.delay(leader, follower)) == Fraction(2, 1)
  expect motion.track_of(Satellite { node: 0, phase: motion.turn / 2 }) != motion.track_of(leader)
}

test "Euclid's algorithm solves every ratio" (orbits: Count, days: Count) {
  divisor = orbits.gcd(days)
  ratio = Ratio { orbits: orbits / divisor, days: days / divisor }
  (x, y) = bezout(ratio)
  expect ratio.orbits * x - ratio.days * y == 1
}

test "a motion that's too fine for 64 bits is refused" {
  ratio = Ratio { orbits: 1, days: 1 }
  expect Motion(ratio, 1 << 59).turn == 1 << 60
  expect Motion(ratio, each((1 << 59) + 1, Int.max_value())) fails TooLarge {}
}
