import ./motion { Satellite }
import ./ratios { Ratio }

// With 3 orbits in 2 days and a detail of 2, a cycle is 24 ticks, and half an orbit is 4.
fn three_satellites() -> Fleet {
  satellites = [(0, 3), (0, 0), (6, 12)].map(((node, phase)) => Satellite { node, phase })
  Fleet(Motion(Ratio { orbits: 3, days: 2 }, 2), satellites)
}

fn times_and_satellites(whole_cycle: Bool) -> List<(Units, Size)> {
  var listed = List<(Units, Size)>()
  for_each(
    three_satellites(),
    whole_cycle,
    entry => listed.push((entry.crossing.time, entry.index)),
  )
  listed
}

test "half orbits are joined, and crossings at one time are in order of satellite" {
  expect times_and_satellites(false) == [(0, 1), (0, 2), (3, 0), (4, 1), (4, 2), (7, 0)]
  expect times_and_satellites(true).size == 18
  expect times_and_satellites(true).last() == (23, 0)
}

data Full {}

test "nothing more is passed on after a failure" {
  var calls = 0
  expect for_each(three_satellites(), true, _ => {
    calls += 1
    if calls == 4 { fail Full {} }
  }) fails Full {}

  expect calls == 4
}
