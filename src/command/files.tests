// Reading and checking a flying fleet's file.
import server/scenarios { CommandResult, run_command }
import ../main { expect_refusal, fly, with_tool }

const checked_fleet = """
  Angles are in turns, with longitudes to the east. Times are in days.

  Fleet 1: 4 satellites on 2 tracks, in 3 planes, making 72 orbits in 5 days
  Gaps: 1 of length 1/2, 1 of length 3/2, 1 of length 3, 1 of length 5
  Evenness: 1/10
  track  satellite  plane  node  phase  delay  gap to next
  1      12         1      0     0      0      1/2
  1      31         3      1/2   4/5    1/2    3/2
  1      27         1      0     1/5    2      3
  2      40         2      1/10  1/4    0      5

  Equator crossings in the first orbit, until day 5/72
  time   satellite  track  heading  longitude
  0      12         1      north    0
  1/72   31         1      north    35/72
  5/288  40         2      south    839/1440
  1/48   27         1      south    23/48
  5/144  12         1      south    67/144
  7/144  31         1      south    137/144
  5/96   40         2      north    23/480
  1/18   27         1      north    17/18

  """

test "a flying fleet is shown with its own numbers" with scenarios {
  with_tool(() => {
    file = "# number, node, phase\n31 0.5 0.8   # listed first, but not the lowest\n\n12\t0\t0\n"
      + "40 1/10 1/4\n27 0 2/10\n"
    expect fly(file, "--rates 72/5") == CommandResult { stdout: checked_fleet }
    expect fly(file, "--rates 72/5 --list")
      == CommandResult { stdout: "12 0 0\n27 0 1/5\n31 1/2 4/5\n40 1/10 1/4\n" }
  })
}

test "a flying fleet's timetable is just wide enough for the period that's shown" with scenarios {
  with_tool(() => {
    file = "12345678901 0 0"
    expect fly(file, "-r 14").stdout.contains("\n1/28  12345678901  1      south ")
    expect fly(file, "-r 14 --whole-cycle").stdout.contains("\n1/28   12345678901  1      south ")
  })
}

test "a flying fleet with a meeting ends with 1, and says who, when and where" with scenarios {
  with_tool(() => {
    for arguments in ["--rates 29/2", "--rates 29/2 --list"] {
      expect fly("1 0 1/8\n2 1/4 0\n3 1/2 5/8\n", arguments) == CommandResult {
        exit_code: 1,
        stderr: "onetrack: satellites 1 and 3 meet on the equator on day 3/116, at longitude 55/116\n",
      }
    }
  })
}

test "a comment needn't be UTF-8" with scenarios {
  with_tool(() => expect fly(concat(["1 0 0 # 5", [0xb0]]), "-r 14 --list").stdout == "1 0 0\n")
}

test "a bare CR ends a line, and its comment" with scenarios {
  with_tool(() => {
    expect fly("1 0 0 # a\r2 1/2 1/2 # b\r", "--rates 29/2") == CommandResult {
      exit_code: 1,
      stderr: "onetrack: satellites 1 and 2 meet on the equator on day 0, at longitude 0\n",
    }

    file = "# number, node, phase\r1 0 0\r\n\r2 1/4 0\n3 1/3\r4 0 1/2\r"
    expect_refusal(fly(file, "--rates 29/2"), "line 5: ")
  })
}

test "a bad file is refused" with scenarios {
  with_tool(() => {
    expect_refusal(run_command("--flying missing.txt -r 14"), "can't be read")
    for (file, words) in [
      ("# nothing yet\n", "no satellite"),
      ("1 0 0\n\n2 0 1\n", "line 3: the phase must be"),
      ("1 0 0\n\n1 0 1/2\n", "line 3: an earlier line"),
      ("1 1/1000000007 1/1000000009\n", "too large"),
    ] {
      expect_refusal(fly(file, "-r 14"), words)
    }
  })
}

test "a leading zero doesn't make a new satellite's number" with scenarios {
  with_tool(() => {
    expect_refusal(fly("7 0 0\n# spare\n07 0 1/2\n", "--rates 233/16"), "line 3: an earlier line")
  })
}
