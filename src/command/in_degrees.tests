// Reading and printing angles with --degrees.
import server/scenarios { CommandResult, run_command }
import ../main { expect_refusal, fly, with_tool }

const search_in_degrees = """
  Angles are in degrees, with longitudes to the east. Times are in days.

  Candidate fleets, best first
  fleet  orbits/days  planes  tracks  node step  phase step  shortest gap  longest gap  evenness
  1      15/1         3       2       120        0           1/3           2/3          1/2
  2      15/1         4       2       90         90          1/4           3/4          1/3
  3      15/1         2       4       180        180         1             1            1

  Rejected fleets, in which two satellites meet on the equator
  orbits/days  planes  tracks  node step  phase step  satellites  time  longitude
  15/1         4       1       90         90          1 and 3     0     0
  15/1         2       2       180        180         1 and 2     0     0

  Fleet 1: 4 satellites on 2 tracks, in 3 planes 120 degrees apart, making 15 orbits in 1 day
  Gaps: 2 of length 1/3, 2 of length 2/3
  track  satellite  plane  node  phase  delay  gap to next
  1      1          1      0     0      0      1/3
  1      2          2      120   0      1/3    2/3
  2      3          3      240   180    0      1/3
  2      4          1      0     180    1/3    2/3

  Equator crossings in the first orbit, until day 1/15
  time     satellite  track  heading  longitude
  0        1          1      north    0
  0        2          1      north    120
  0        3          2      south    60
  0        4          2      south    180
  1/30     1          1      south    168
  1/30     2          1      south    288
  1/30     3          2      north    228
  1/30     4          2      north    348

  """

test "a search is printed in degrees" with scenarios {
  with_tool(() => {
    expect run_command("--rates 15 --satellites 4 --planes 2..4 --top 3 --degrees")
      == CommandResult { stdout: search_in_degrees }
    expect run_command("--rates 233/16 --max-days 16 --satellites 4 --planes 4 --list --degrees")
      == CommandResult { stdout: "1 0 0\n2 270 140.625\n3 180 281.25\n4 90 61.875\n" }
  })
}

test "degrees whose decimal would never end are listed as fractions" with scenarios {
  with_tool(() => {
    expect run_command("--rates 29/2 --satellites 7 --planes 7 --degrees --list") == CommandResult {
      stdout: "1 0 0\n2 720/7 2160/7\n3 1440/7 1800/7\n4 2160/7 1440/7\n"
        + "5 360/7 1080/7\n6 1080/7 720/7\n7 1800/7 360/7\n",
    }
  })
}

test "rejections are in degrees when no fleet is left to offer" with scenarios {
  with_tool(() => {
    outcome = run_command("-r 15 -n 4 -p 4 -t 1 --degrees")
    expect outcome.exit_code == 1 and outcome.stdout.starts_with("Angles are in degrees, ")
    expect outcome.stdout.ends_with("1       90         90          1 and 3     0     0\n")
  })
}

test "a heading says how many degrees apart the planes are" with scenarios {
  with_tool(() => {
    for (planes, words) in [
      (1, "in 1 plane, "),
      (7, "in 7 planes 360/7 degrees apart, "),
      (360, "in 360 planes 1 degree apart, "),
      (720, "in 720 planes 0.5 degrees apart, "),
    ] {
      expect run_command("-r 14 -n {planes} -p {planes} --degrees").stdout.contains(words)
    }
  })
}

const fleet_in_degrees = """
  Angles are in degrees, with longitudes to the east. Times are in days.

  Fleet 1: 4 satellites on 2 tracks, in 3 planes, making 72 orbits in 5 days
  Gaps: 1 of length 1/4, 1 of length 7/4, 1 of length 3, 1 of length 5
  Evenness: 1/20
  track  satellite  plane  node  phase  delay  gap to next
  1      12         1      0     0      0      1/4
  1      31         3      90    144    1/4    7/4
  1      27         1      0     72     2      3
  2      40         2      22.5  22.5   0      5

  Equator crossings in the first orbit, until day 5/72
  time     satellite  track  heading  longitude
  0        12         1      north    0
  1/144    31         1      south    267.5
  1/48     27         1      south    172.5
  35/1152  40         2      south    191.5625
  5/144    12         1      south    167.5
  1/24     31         1      north    75
  1/18     27         1      north    340
  25/384   40         2      north    359.0625

  """

test "a flying fleet is read and printed in degrees" with scenarios {
  with_tool(() => {
    file = "# number, node, phase\n12 0 0\n27 0 72.0\n31 90 144\n40 22.50 45/2\n"
    expect fly(file, "--degrees --rates 72/5") == CommandResult { stdout: fleet_in_degrees }
    expect fly("3 359.875 1/8\n1 0.50 0.05\n2 100 010\n", "--degrees --rates 15 --list")
      == CommandResult { stdout: "1 0.5 0.05\n2 100 10\n3 359.875 0.125\n" }
  })
}

const launch_in_degrees = """
  Angles are in degrees, with longitudes to the east. Times are in days.

  Candidate launches, best first
  fleet  node   shortest gap  longest gap  evenness  new phases
  1      0      5/16          2            5/32      72, 288
  2      112.5  5/16          2            5/32      36, 108

  Fleet 1: 4 satellites on 1 track, in 2 planes, making 72 orbits in 5 days
  Gaps: 1 of length 5/16, 1 of length 1, 1 of length 27/16, 1 of length 2
  Evenness: 5/32
  track  satellite  plane  node   phase  delay  gap to next
  1      1          1      0      0      0      5/16
  1      2          2      112.5  180    5/16   27/16
  1      3          1      0      72     2      1
  1      4          1      0      288    3      2

  Equator crossings in the first orbit, until day 5/72
  time   satellite  track  heading  longitude
  0      1          1      north    0
  0      2          1      south    292.5
  1/72   4          1      north    355
  1/48   3          1      south    172.5
  5/144  1          1      south    167.5
  5/144  2          1      north    100
  7/144  4          1      south    162.5
  1/18   3          1      north    340

  """

test "a launch is planned in degrees" with scenarios {
  with_tool(() => {
    expect fly("1 0 0\n2 112.5 180\n", "--degrees --rates 14.4 --add 2")
      == CommandResult { stdout: launch_in_degrees }
  })
}

test "--node is in degrees, whether --degrees comes before or after it" with scenarios {
  with_tool(() => {
    for arguments in [
      "--degrees --rates 14.3 --add 2 --node 22.5 --list",
      "--rates 14.3 --add 2 --node 22.5 --list --degrees",
    ] {
      expect fly("1 0 0\n2 0 180\n", arguments)
        == CommandResult { stdout: "1 0 0\n2 0 180\n3 22.5 182.25\n4 22.5 2.25\n" }
    }

    expect fly("1 0 0\n", "-r 14 --add 1 --node 0.5 --list --degrees")
      == CommandResult { stdout: "1 0 0\n2 0.5 353\n" }
  })
}

test "a meeting's longitude is in degrees" with scenarios {
  with_tool(() => {
    expect fly("1 22.5 0\n2 202.5 180\n", "--degrees --rates 15") == CommandResult {
      exit_code: 1,
      stderr: "onetrack: satellites 1 and 2 meet on the equator on day 0, at longitude 22.5\n",
    }
  })
}

test "a bad angle is refused with its range in degrees" with scenarios {
  with_tool(() => {
    range = "must be from 0 to under 360 degrees"
    for angle in ["360", "720/2", "360.5", "-1", "1/0", "90°", "0.000000000000000001"] {
      expect_refusal(
        fly("1 0 359.5\n2 {angle} 0\n", "--degrees --rates 15"),
        "line 2: the node {range}",
      )
      expect_refusal(fly("1 0 {angle}\n", "--degrees --rates 15"), "line 1: the phase {range}")
      expect_refusal(fly("1 0 0\n", "--degrees -r 15 --add 1 --node {angle}"), "--node {range}")
    }
  })
}

test "--node has to be under 360 degrees" with scenarios {
  with_tool(() => {
    expect fly("1 0 0\n", "--rates 29/2 --add 1 --node 360 --degrees") == CommandResult {
      exit_code: 2,
      stderr: "onetrack: --node must be from 0 to under 360 degrees, such as 22.5, and not too fine to work with exactly (see --help)\n",
    }
  })
}
