import ./samples { from_file }

test "angles are kept exactly" {
  text = "12 0 0\n27 0 1/5\n31 1/7 123456/1000001\n"
  kept = from_file(72, 5, text)
  expect List.filled_by(3, index => kept.member(index)) == roster.parse(text, :turns)
}

test "a track is led by its lowest number, and planes go east" {
  fleet = from_file(72, 5, "31 0.5 0.8\n12 0 0\n40 1/10 1/4\n27 0 2/10\n").fleet
  expect fleet.tracks.map(track => track.leader) == [0, 3]
  expect planes(fleet).map(node => "{fleet.motion.in_turns(node)}") == ["0", "1/10", "1/2"]
}

test "a meeting is given by the satellites' own numbers" {
  expect from_file(29, 2, "30 1/2 5/8\n20 1/4 0\n10 0 1/8\n") fails Unsafe {
    first: 10,
    second: 30,
    day: Fraction(3, 116),
    longitude: Fraction(55, 116),
  }
}

test "angles that are too fine together are refused" {
  expect from_file(1, 1, "1 0 1/1152921504606846976").fleet.motion.turn == 1 << 60
  expect from_file(
    1,
    1,
    each(
      "1 0 1/2305843009213693952",
      "1 1/1000000007 1/1000000009",
      "1 1/9223372036854775807 0",
      "1 1/1000000007 1/1000000009\n2 1/998244353 0",
    ),
  ) fails TooLarge {}
}
