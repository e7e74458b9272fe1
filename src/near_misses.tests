import ./samples { from_file }

// Returns the numbers of the pair that's named, for a fleet in degrees.
fn named(text: Str, flying_count: Size) -> (Int, Int)? {
  fleet = from_file(29, 2, text, :degrees).fleet
  find(fleet, flying_count).map(miss => (miss.first + 1, miss.second + 1))
}

test "both angles have to be under 0.1 degree apart, either way round or half a turn away" {
  (angles, is_near) = each(
    ("0.0999 0.0999", true),
    ("359.9001 0.0999", true),
    ("0 359.9001", true),
    ("180.0999 179.9001", true),
    ("179.9001 180", true),
    ("0.1 0", false),
    ("0 0.1", false),
    ("359.9 0", false),
    ("180 180.1", false),
    ("179.9 180", false),
    ("180 0.01", false),
    ("0.01 180", false),
  )
  expect (named("1 0 0\n2 {angles}", 1) is not none) == is_near
  expect (named("1 {angles}\n2 0 0", 1) is not none) == is_near
}

test "the lowest second number is named and then the lowest first, but never a flying pair" {
  text = "1 0 0\n2 0 90\n3 0 90.01\n4 0 90.02\n5 0 0.01\n6 0 200\n7 0 200.01"
  expect named(text, 3) == (2, 4)
  expect named(text, 4) == (1, 5)
  expect named(text, 5) == (6, 7)
  expect named(text, 7) is none
}
