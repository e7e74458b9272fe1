import ./samples { fleet_at }

test "satellites are grouped by track, in the order that they pass" {
  expect fleet_at([(0, 0), (0, 28), (56, 56), (14, 56), (42, 28)]).tracks == [
    Track {
      leader: 0,
      followers: [
        Follower { index: 0, delay: 0 },
        Follower { index: 3, delay: 14 },
        Follower { index: 2, delay: 56 },
      ],
    },
    Track {
      leader: 1,
      followers: [Follower { index: 1, delay: 0 }, Follower { index: 4, delay: 42 }],
    },
  ]
}

test "tracks that only share their equator crossings are distinct" {
  expect fleet_at([(0, 0), (0, 42)]).tracks.size == 2
}

test "a fleet with a meeting is rejected" {
  expect fleet_at([(0, 0), (14, 56), (42, 42)]) fails Meeting {
    first: 0,
    second: 2,
    time: 0,
    longitude: 0,
  }
}
