// Searches, with the fleets that they offer and those that they reject.
import server/scenarios { CommandResult, run_command }
import ../main { expect_refusal, with_tool }

const uneven_fleet = """
  Angles are in turns, with longitudes to the east. Times are in days.

  Candidate fleets, best first
  fleet  orbits/days  planes  tracks  node step  phase step  shortest gap  longest gap  evenness
  1      29/2         2       1       1/2        3/4         1/2           1            1/2
  2      14/1         2       2       1/2        0           1/2           1            1/2

  Fleet 1: 3 satellites on 1 track, in 2 planes 1/2 turn apart, making 29 orbits in 2 days
  Gaps: 2 of length 1/2, 1 of length 1
  track  satellite  plane  node  phase  delay  gap to next
  1      1          1      0     0      0      1/2
  1      2          2      1/2   3/4    1/2    1/2
  1      3          1      0     1/2    1      1

  Equator crossings in the first orbit, until day 2/29
  time     satellite  track  heading  longitude
  0        1          1      north    0
  0        3          1      south    1/2
  1/58     2          1      north    14/29
  1/29     1          1      south    27/58
  1/29     3          1      north    28/29
  3/58     2          1      south    55/58

  """

test "lists the best fleets, and shows the first" with scenarios {
  with_tool(() => {
    expect run_command("-r 14..14.5 -n 3 -p 2 -d 2") == CommandResult { stdout: uneven_fleet }
  })
}

test "three tracks can share two sets of planes, if that's more even" with scenarios {
  with_tool(() => {
    expect run_command("-r 15 -n 9 -p 6").stdout.contains(
      "9 satellites on 3 tracks, in 6 planes 1/6 turn apart, making 15 orbits in 1 day\nGaps: 9 of length 1/3\n"
    )
  })
}

test "--fleet shows another of the listed fleets" with scenarios {
  with_tool(() => {
    expect run_command("-r 14..14.5 -n 3 -p 2 -d 2 -f 2").stdout
      .contains("Fleet 2: 3 satellites on 2 tracks")
    expect_refusal(
      run_command("-r 14..14.5 -n 3 -p 2 -d 2 -f 3"),
      "past the last fleet, which is 2",
    )
  })
}

test "--list prints only the chosen fleet" with scenarios {
  with_tool(() => {
    expect run_command("--rates 14..15 --satellites 6 --planes 2..3 --max-days 3 --fleet 2 --list")
      == CommandResult { stdout: "1 0 0\n2 1/2 2/3\n3 0 1/3\n4 1/2 0\n5 0 2/3\n6 1/2 1/3\n" }
  })
}

test "--whole-cycle gives every crossing until the tracks repeat" with scenarios {
  with_tool(() => {
    expect run_command("-r 3/2 -n 1 -p 1 --whole-cycle").stdout.ends_with("""
      Equator crossings in the whole cycle, until day 2
      time  satellite  track  heading  longitude
      0     1          1      north    0
      1/3   1          1      south    1/6
      2/3   1          1      north    1/3
      1     1          1      south    1/2
      4/3   1          1      north    2/3
      5/3   1          1      south    5/6

      """)
  })
}

const unequal_tracks = """
  Angles are in turns, with longitudes to the east. Times are in days.

  Candidate fleets, best first
  fleet  orbits/days  planes  tracks  node step  phase step  shortest gap  longest gap  evenness
  1      3/2          1       2       0          1/2         1             2            1/2
  2      3/2          2       2       0          1/2         1             2            1/2

  Fleet 1: 3 satellites on 2 tracks, in 1 plane, making 3 orbits in 2 days
  Gaps: 2 of length 1, 1 of length 2
  track  satellite  plane  node  phase  delay  gap to next
  1      1          1      0     0      0      1
  1      2          1      0     1/2    1      1
  2      3          1      0     1/4    0      2

  Equator crossings in the whole cycle, until day 2
  time   satellite  track  heading  longitude
  0      1          1      north    0
  0      2          1      south    1/2
  1/6    3          2      south    1/3
  1/3    1          1      south    1/6
  1/3    2          1      north    2/3
  1/2    3          2      north    1/2
  2/3    1          1      north    1/3
  2/3    2          1      south    5/6
  5/6    3          2      south    2/3
  1      1          1      south    1/2
  1      2          1      north    0
  7/6    3          2      north    5/6
  4/3    1          1      north    2/3
  4/3    2          1      south    1/6
  3/2    3          2      south    0
  5/3    1          1      south    5/6
  5/3    2          1      north    1/3
  11/6   3          2      north    1/6

  """

test "--tracks needn't divide the fleet equally" with scenarios {
  with_tool(() => {
    expect run_command("--rates 3/2 --satellites 3 --planes 1..2 --tracks 2 --whole-cycle")
      == CommandResult { stdout: unequal_tracks }
  })
}

const in_turns = "Angles are in turns, with longitudes to the east. Times are in days."

const head_on = """
  Rejected fleets, in which two satellites meet on the equator
  orbits/days  planes  tracks  node step  phase step  satellites  time  longitude
  15/1         4       1       1/4        1/4         1 and 3     0     0

  """

test "a fleet whose satellites meet is rejected, and a safe one is offered" with scenarios {
  with_tool(() => {
    outcome = run_command("-r 15 -n 4 -p 4")
    expect outcome.exit_code == 0
    expect outcome.stdout.contains("\n\n{head_on}\nFleet 1: 4 satellites on 2 tracks")
  })
}

test "if every fleet is rejected, only the rejections are printed" with scenarios {
  with_tool(() => {
    outcome = run_command("-r 15 -n 4 -p 4 -t 1")
    expect (outcome.exit_code, outcome.stdout) == (1, "{in_turns}\n\n{head_on}")
    expect outcome.stderr.contains("every fleet on so few tracks has two satellites that meet")
  })
}

test "--list prints nothing if every fleet is rejected" with scenarios {
  with_tool(() => {
    outcome = run_command("-r 15 -n 4 -p 4 -t 1 --list")
    expect (outcome.exit_code, outcome.stdout) == (1, "")
    expect outcome.stderr.contains("every fleet on so few tracks has two satellites that meet")
  })
}

const only_rejected = """
  Angles are in turns, with longitudes to the east. Times are in days.

  Rejected fleets, in which two satellites meet on the equator
  orbits/days  planes  tracks  node step  phase step  satellites  time  longitude
  43/3         2       1       1/2        5/6         1 and 4     0     0

  """

test "a rejection names two satellites that are half a cycle apart" with scenarios {
  with_tool(() => {
    expect run_command("--rates 43/3 --satellites 6 --planes 2 --tracks 1") == CommandResult {
      exit_code: 1,
      stdout: only_rejected,
      stderr: "onetrack: every fleet on so few tracks has two satellites that meet. Allow more tracks, planes or days\n",
    }
  })
}

test "limits that no fleet fits end with 1, and the reason" with scenarios {
  with_tool(() => {
    expect run_command("-r 14 -n 6 -p 2 -t 1") == CommandResult {
      exit_code: 1,
      stderr: "onetrack: the satellites don't fit on so few tracks. Allow more tracks, planes or days\n",
    }
  })
}

test "the highest rate may make a billion whole orbits, and no more" with scenarios {
  with_tool(() => {
    expect run_command("-r 1000000000..1000000000.9 -n 1 -p 1 -d 1").exit_code == 0
    expect_refusal(run_command("-r 1000000000..1000000001 -n 1 -p 1 -d 1"), "too large")
    expect run_command("-r 100000000 -n 1 -p 1").exit_code == 0
    expect_refusal(run_command("-r 100000000.1 -n 1 -p 1"), "too large")
  })
}

test "too many days are refused without searching them" with scenarios {
  with_tool(() => expect_refusal(run_command("-r 14..15 -n 3 -p 3 -d 100000000"), "too large"))
}

test "a long --max-days is quick, though its range has billions of ratios" with scenarios {
  with_tool(() => {
    expect run_command("-r 14..15 -n 3 -p 3 -d 200000") == run_command("-r 14..15 -n 3 -p 3")
  })
}

test "tracks that can't be filled equally don't slow the search" with scenarios {
  with_tool(() => {
    expect run_command("-r 14..15 -n 5003 -p 1..5000 -t 7").stdout.contains(
      "5,003 satellites on 7 tracks, in 715 planes 1/715 turn apart, making 14 orbits in 1 day\n"
    )
  })
}
