// Planning a launch.
import server/scenarios { CommandResult }
import ../main { expect_refusal, fly, with_tool }

const first_launch = """
  Angles are in turns, with longitudes to the east. Times are in days.

  Candidate launches, best first
  fleet  node  shortest gap  longest gap  evenness  new phases
  1      0     3             4            3/4       1/10, 1/5

  Fleet 1: 3 satellites on 1 track, in 1 plane, making 143 orbits in 10 days
  Gaps: 2 of length 3, 1 of length 4
  Evenness: 3/4
  track  satellite  plane  node  phase  delay  gap to next
  1      40697      1      0     0      0      3
  1      40698      1      0     1/10   3      3
  1      40699      1      0     1/5    6      4

  Equator crossings in the first orbit, until day 10/143
  time   satellite  track  heading  longitude
  0      40697      1      north    0
  3/143  40699      1      south    137/286
  4/143  40698      1      south    135/286
  5/143  40697      1      south    133/286
  8/143  40699      1      north    135/143
  9/143  40698      1      north    134/143

  """

test "--add lists the launches, and shows the best" with scenarios {
  with_tool(() => {
    expect fly("40697 0 0\n", "--rates 14.3 --add 2") == CommandResult { stdout: first_launch }
  })
}

const second_choice = """
  Angles are in turns, with longitudes to the east. Times are in days.

  Candidate launches, best first
  fleet  node  shortest gap  longest gap  evenness  new phases
  1      1/3   1/3           2/3          1/2       2/3
  2      2/3   1/3           2/3          1/2       1/3

  Fleet 2: 5 satellites on 1 track, in 3 planes, making 29 orbits in 2 days
  Gaps: 4 of length 1/3, 1 of length 2/3
  Evenness: 1/2
  track  satellite  plane  node  phase  delay  gap to next
  1      1          1      0     0      0      1/3
  1      2          2      1/3   1/6    1/3    1/3
  1      7          3      2/3   1/3    2/3    1/3
  1      4          1      0     1/2    1      2/3
  1      6          3      2/3   5/6    5/3    1/3

  Equator crossings in the first orbit, until day 2/29
  time  satellite  track  heading  longitude
  0     1          1      north    0
  0     4          1      south    1/2
  1/87  6          1      north    19/29
  1/87  7          1      south    9/58
  2/87  2          1      south    47/58
  1/29  1          1      south    27/58
  1/29  4          1      north    28/29
  4/87  6          1      south    7/58
  4/87  7          1      north    18/29
  5/87  2          1      north    8/29

  """

test "--top and --fleet choose among the launches, and a full plane has none" with scenarios {
  with_tool(() => {
    file = "1 0 0\n4 0 1/2\n2 1/3 1/6\n6 2/3 5/6\n"
    expect fly(file, "--rates 29/2 --add 1 --fleet 2") == CommandResult { stdout: second_choice }
    expect_refusal(fly(file, "-r 29/2 --add 1 -f 3"), "past the last fleet, which is 2")
    expect_refusal(fly(file, "-r 29/2 --add 1 -f 2 --top 1"), "which is 1")
  })
}

const whole_second_choice = """
  Angles are in turns, with longitudes to the east. Times are in days.

  Candidate launches, best first
  fleet  node  shortest gap  longest gap  evenness  new phases
  1      1/2   3/4           5/4          3/5       9/16
  2      1/4   3/4           5/4          3/5       15/16

  Fleet 2: 4 satellites on 2 tracks, in 3 planes, making 3 orbits in 2 days
  Gaps: 2 of length 3/4, 2 of length 5/4
  Evenness: 3/5
  track  satellite  plane  node  phase  delay  gap to next
  1      5          1      0     0      0      5/4
  1      9          2      1/4   1/8    5/4    3/4
  2      7          3      1/2   1/16   0      3/4
  2      10         2      1/4   15/16  3/4    5/4

  Equator crossings in the whole cycle, until day 2
  time   satellite  track  heading  longitude
  0      5          1      north    0
  1/24   10         2      north    5/24
  1/4    9          1      south    1/2
  7/24   7          2      south    17/24
  1/3    5          1      south    1/6
  3/8    10         2      south    3/8
  7/12   9          1      north    2/3
  5/8    7          2      north    7/8
  2/3    5          1      north    1/3
  17/24  10         2      north    13/24
  11/12  9          1      south    5/6
  23/24  7          2      south    1/24
  1      5          1      south    1/2
  25/24  10         2      south    17/24
  5/4    9          1      north    0
  31/24  7          2      north    5/24
  4/3    5          1      north    2/3
  11/8   10         2      north    7/8
  19/12  9          1      south    1/6
  13/8   7          2      south    3/8
  5/3    5          1      south    5/6
  41/24  10         2      south    1/24
  23/12  9          1      north    1/3
  47/24  7          2      north    13/24

  """

test "--whole-cycle gives the chosen launch's timetable" with scenarios {
  with_tool(() => {
    file = "5 0 0\n9 1/4 1/8\n7 1/2 1/16\n"
    expect fly(file, "--rates 3/2 --add 1 --top 2 --fleet 2 --whole-cycle")
      == CommandResult { stdout: whole_second_choice }
  })
}

test "--list gives the chosen launch" with scenarios {
  with_tool(() => {
    file = "1 0 0\n2 0.1 0.01\n3 0.2 0.02\n4 0.3 0.03\n5 0.7 0.04\n6 0.85 0.05\n"
    expect fly(file, "--rates 43/3 --add 2 --top 3 --fleet 2 --list") == CommandResult {
      stdout: "1 0 0\n2 1/10 1/100\n3 1/5 1/50\n4 3/10 3/100\n5 7/10 1/25\n6 17/20 1/20\n"
        + "7 7/10 23/300\n8 7/10 289/300\n",
    }
  })
}

test "--node opens a new plane" with scenarios {
  with_tool(() => {
    expect fly("1 0 0\n", "--rates 43/3 --add 1 --node 1/2 --list")
      == CommandResult { stdout: "1 0 0\n2 1/2 5/6\n" }
    expect fly("1 0 0\n", "--rates 14 --add 1 --node 0.001 --list")
      == CommandResult { stdout: "1 0 0\n2 1/1000 493/500\n" }
  })
}

test "a launch is shared among the tracks" with scenarios {
  with_tool(() => {
    file = "1 0 0\n2 0 7/8\n3 0 1/2\n4 0 1/16\n5 0 9/16\n"
    expect fly(file, "--rates 113/8 --add 2 --list")
      == CommandResult { stdout: "{file}6 0 1/4\n7 0 13/16\n" }
  })
}

test "a launch that doesn't fit ends with 1, and the room that there is" with scenarios {
  with_tool(() => {
    for (arguments, room) in [
      ("--add 2", 1),
      ("--add 1000000000 --list", 1),
      ("--add 4 --node 1/4", 3),
    ] {
      expect fly("1 0 0\n2 1/2 5/6\n", "--rates 43/3 {arguments}") == CommandResult {
        exit_code: 1,
        stderr: "onetrack: one launch has room for at most {room}\n",
      }
    }
  })
}

test "no launch is planned for a fleet that has a meeting" with scenarios {
  with_tool(() => {
    file = "1 0 1/8\n2 1/4 0\n3 1/2 5/8\n"
    expect fly(file, "-r 29/2 --add 1") == fly(file, "-r 29/2")
  })
}
