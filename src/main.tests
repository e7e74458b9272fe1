// These tests run the real main on a simulated machine.
import random
import server/scenarios { CommandResult, run_command, start_command, write_file }
import ./advice { is_accepted }
import ./fraction

fn with_tool(scene: fn()) { scenarios.run(main, autostart: false, scene) }

// Runs the command on a flying fleet whose file holds this text.
fn fly(file: [u8], arguments: Str) -> CommandResult {
  write_file("fleet.txt", file)
  run_command("--flying fleet.txt {arguments}")
}

// Expects the request or its file to be refused as bad, with a message that has these words.
fn expect_refusal(outcome: CommandResult, words: Str) {
  expect (outcome.exit_code, outcome.stdout) == (2, "")
  expect outcome.stderr.contains(words)
}

const uneven_fleet = """
  Angles are in turns, with longitudes to the east. Times are in days.

  Candidate fleets, best first
  fleet  orbits/days  planes  tracks  node step  phase step  shortest gap  longest gap  evenness
  1      29/2         2       1       1/2        3/4         1/2           1            1/2
  2      14/1         2       2       1/2        0           1/2           1            1/2

  Fleet 1: 3 satellites on 1 track, in 2 planes 1/2 turn apart, making 29 orbits in 2 days
  Gaps: 2 of length 1/2, 1 of length 1
  track  satellite  plane  node  phase  delay  gap to next
  1      1          1      0     0      0      1/2
  1      2          2      1/2   3/4    1/2    1/2
  1      3          1      0     1/2    1      1

  Equator crossings in the first orbit, until day 2/29
  time     satellite  track  heading  longitude
  0        1          1      north    0
  0        3          1      south    1/2
  1/58     2          1      north    14/29
  1/29     1          1      south    27/58
  1/29     3          1      north    28/29
  3/58     2          1      south    55/58

  """

test "lists the best fleets, and shows the first" with scenarios {
  with_tool(() => {
    expect run_command("-r 14..14.5 -n 3 -p 2 -d 2") == CommandResult { stdout: uneven_fleet }
  })
}

test "three tracks can share two sets of planes, if that's more even" with scenarios {
  with_tool(() => {
    expect run_command("-r 15 -n 9 -p 6").stdout.contains(
      "9 satellites on 3 tracks, in 6 planes 1/6 turn apart, making 15 orbits in 1 day\nGaps: 9 of length 1/3\n"
    )
  })
}

test "--fleet shows another of the listed fleets" with scenarios {
  with_tool(() => {
    expect run_command("-r 14..14.5 -n 3 -p 2 -d 2 -f 2").stdout
      .contains("Fleet 2: 3 satellites on 2 tracks")
    expect_refusal(
      run_command("-r 14..14.5 -n 3 -p 2 -d 2 -f 3"),
      "past the last fleet, which is 2",
    )
  })
}

test "--whole-cycle gives every crossing until the tracks repeat" with scenarios {
  with_tool(() => {
    expect run_command("-r 3/2 -n 1 -p 1 --whole-cycle").stdout.ends_with("""
      Equator crossings in the whole cycle, until day 2
      time  satellite  track  heading  longitude
      0     1          1      north    0
      1/3   1          1      south    1/6
      2/3   1          1      north    1/3
      1     1          1      south    1/2
      4/3   1          1      north    2/3
      5/3   1          1      south    5/6

      """)
  })
}

const unequal_tracks = """
  Angles are in turns, with longitudes to the east. Times are in days.

  Candidate fleets, best first
  fleet  orbits/days  planes  tracks  node step  phase step  shortest gap  longest gap  evenness
  1      3/2          1       2       0          1/2         1             2            1/2
  2      3/2          2       2       0          1/2         1             2            1/2

  Fleet 1: 3 satellites on 2 tracks, in 1 plane, making 3 orbits in 2 days
  Gaps: 2 of length 1, 1 of length 2
  track  satellite  plane  node  phase  delay  gap to next
  1      1          1      0     0      0      1
  1      2          1      0     1/2    1      1
  2      3          1      0     1/4    0      2

  Equator crossings in the whole cycle, until day 2
  time   satellite  track  heading  longitude
  0      1          1      north    0
  0      2          1      south    1/2
  1/6    3          2      south    1/3
  1/3    1          1      south    1/6
  1/3    2          1      north    2/3
  1/2    3          2      north    1/2
  2/3    1          1      north    1/3
  2/3    2          1      south    5/6
  5/6    3          2      south    2/3
  1      1          1      south    1/2
  1      2          1      north    0
  7/6    3          2      north    5/6
  4/3    1          1      north    2/3
  4/3    2          1      south    1/6
  3/2    3          2      south    0
  5/3    1          1      south    5/6
  5/3    2          1      north    1/3
  11/6   3          2      north    1/6

  """

test "--tracks needn't divide the fleet equally" with scenarios {
  with_tool(() => {
    expect run_command("--rates 3/2 --satellites 3 --planes 1..2 --tracks 2 --whole-cycle")
      == CommandResult { stdout: unequal_tracks }
  })
}

test "a reader that goes away ends the tool with 141" with scenarios {
  with_tool(() => {
    process = start_command("-r 14 -n 3 -p 3")
    process.close_output()
    expect process.wait_for_exit(1m) == 141
  })
}

const in_turns = "Angles are in turns, with longitudes to the east. Times are in days."

const head_on = """
  Rejected fleets, in which two satellites meet on the equator
  orbits/days  planes  tracks  node step  phase step  satellites  time  longitude
  15/1         4       1       1/4        1/4         1 and 3     0     0

  """

test "a fleet whose satellites meet is rejected, and a safe one is offered" with scenarios {
  with_tool(() => {
    outcome = run_command("-r 15 -n 4 -p 4")
    expect outcome.exit_code == 0
    expect outcome.stdout.contains("\n\n{head_on}\nFleet 1: 4 satellites on 2 tracks")
  })
}

test "if every fleet is rejected, only the rejections are printed" with scenarios {
  with_tool(() => {
    outcome = run_command("-r 15 -n 4 -p 4 -t 1")
    expect (outcome.exit_code, outcome.stdout) == (1, "{in_turns}\n\n{head_on}")
    expect outcome.stderr.contains("every fleet on so few tracks has two satellites that meet")
  })
}

const only_rejected = """
  Angles are in turns, with longitudes to the east. Times are in days.

  Rejected fleets, in which two satellites meet on the equator
  orbits/days  planes  tracks  node step  phase step  satellites  time  longitude
  43/3         2       1       1/2        5/6         1 and 4     0     0

  """

test "a rejection names two satellites that are half a cycle apart" with scenarios {
  with_tool(() => {
    expect run_command("--rates 43/3 --satellites 6 --planes 2 --tracks 1") == CommandResult {
      exit_code: 1,
      stdout: only_rejected,
      stderr: "onetrack: every fleet on so few tracks has two satellites that meet. Allow more tracks, planes or days\n",
    }
  })
}

test "limits that no fleet fits end with 1, and the reason" with scenarios {
  with_tool(() => {
    expect run_command("-r 14 -n 6 -p 2 -t 1") == CommandResult {
      exit_code: 1,
      stderr: "onetrack: the satellites don't fit on so few tracks. Allow more tracks, planes or days\n",
    }

    expect run_command("-r 14.56..14.565 -n 2 -p 1") == CommandResult {
      exit_code: 1,
      stderr: "onetrack: none of those rates repeats within 10 days. The simplest is 233/16, which needs --max-days 16\n",
    }
  })
}

test "a --max-days that would be refused isn't suggested" with scenarios {
  with_tool(() => {
    expect run_command("-r 14.3333333333 -n 3 -p 3") == CommandResult {
      exit_code: 1,
      stderr: "onetrack: none of those rates repeats within 10 days. The simplest is 143333333333/10000000000, which is too large to work with exactly. Widen --rates, or give a fraction such as 43/3\n",
    }
  })
}

test "a --max-days at which the fleet would be too large isn't suggested" with scenarios {
  with_tool(() => {
    too_large =
      "which is too large to work with exactly. Widen --rates, or give a fraction such as 43/3\n"
    refusal = "onetrack: none of those rates repeats within 10 days. The simplest is"
    expect run_command("-r 14.57109562 -n 24 -p 24")
      == CommandResult { exit_code: 1, stderr: "{refusal} 728554781/50000000, {too_large}" }
    expect fly("1 247.4627 325.0288\n2 10.5 130.536\n", "-r 15.501034 --degrees")
      == CommandResult { exit_code: 1, stderr: "{refusal} 7750517/500000, {too_large}" }
    expect run_command("-r 0.999999999 -n 1 -p 1").stderr.ends_with(too_large)
    expect run_command("-r 233/16 -n 4 -p 4")
      == CommandResult { exit_code: 1, stderr: "{refusal} 233/16, which needs --max-days 16\n" }
  })
}

test "bad rates are refused" with scenarios {
  with_tool(() => {
    expect_refusal(run_command("-n 6 -p 3 -r 15..14"), "--rates has to give its lower end first")
    expect_refusal(run_command("-n 6 -p 3 -r 0..1"), "--rates has to be above 0")
    expect_refusal(run_command("-n 6 -p 3 -r 14.."), "must be a rate or a range")
    expect_refusal(run_command("-n 6 -p 3 -r 14...5"), "must be a rate or a range")
    expect_refusal(run_command("-n 6 -p 3 -r 1/0"), "must be a rate or a range")
    expect_refusal(run_command("-n 6 -p 3 -r 14 -d 0"), "--max-days")
    expect_refusal(run_command("-n 6 -p 3 -r 9000000000000000000"), "too large")
  })
}

test "the highest rate may make a billion whole orbits, and no more" with scenarios {
  with_tool(() => {
    expect run_command("-r 1000000000..1000000000.9 -n 1 -p 1 -d 1").exit_code == 0
    expect_refusal(run_command("-r 1000000000..1000000001 -n 1 -p 1 -d 1"), "too large")
    expect run_command("-r 100000000 -n 1 -p 1").exit_code == 0
    expect_refusal(run_command("-r 100000000.1 -n 1 -p 1"), "too large")
  })
}

test "too many days are refused without searching them" with scenarios {
  with_tool(() => expect_refusal(run_command("-r 14..15 -n 3 -p 3 -d 100000000"), "too large"))
}

test "a long --max-days is quick, though its range has billions of ratios" with scenarios {
  with_tool(() => {
    expect run_command("-r 14..15 -n 3 -p 3 -d 200000") == run_command("-r 14..15 -n 3 -p 3")
  })
}

test "tracks that can't be filled equally don't slow the search" with scenarios {
  with_tool(() => {
    expect run_command("-r 14..15 -n 5003 -p 1..5000 -t 7").stdout.contains(
      "5,003 satellites on 7 tracks, in 715 planes 1/715 turn apart, making 14 orbits in 1 day\n"
    )
  })
}

test "bad counts are refused" with scenarios {
  with_tool(() => {
    expect_refusal(run_command("-r 14 -p 1"), "--satellites is needed")
    expect_refusal(run_command("-r 14 -n 0 -p 1"), "--satellites")
    expect_refusal(run_command("-r 14 -n 6 -p 0..2"), "must be a count or a range")
    expect_refusal(run_command("-r 14 -n 6 -p 1..1000000001"), "must be a count or a range")
    expect_refusal(run_command("-r 14 -n 6 -p 3..2"), "--planes has to give its lower end first")
    expect_refusal(run_command("-r 14 -n 6 -p 7..9"), "more planes than there are satellites")
    expect_refusal(run_command("-r 14 -n 6 -p 2 -t 7"), "more tracks than there are satellites")
  })
}

test "--list prints only the chosen fleet" with scenarios {
  with_tool(() => {
    expect run_command("--rates 14..15 --satellites 6 --planes 2..3 --max-days 3 --fleet 2 --list")
      == CommandResult { stdout: "1 0 0\n2 1/2 2/3\n3 0 1/3\n4 1/2 0\n5 0 2/3\n6 1/2 1/3\n" }
  })
}

test "--list prints nothing if every fleet is rejected" with scenarios {
  with_tool(() => {
    outcome = run_command("-r 15 -n 4 -p 4 -t 1 --list")
    expect (outcome.exit_code, outcome.stdout) == (1, "")
    expect outcome.stderr.contains("every fleet on so few tracks has two satellites that meet")
  })
}

const checked_fleet = """
  Angles are in turns, with longitudes to the east. Times are in days.

  Fleet 1: 4 satellites on 2 tracks, in 3 planes, making 72 orbits in 5 days
  Gaps: 1 of length 1/2, 1 of length 3/2, 1 of length 3, 1 of length 5
  Evenness: 1/10
  track  satellite  plane  node  phase  delay  gap to next
  1      12         1      0     0      0      1/2
  1      31         3      1/2   4/5    1/2    3/2
  1      27         1      0     1/5    2      3
  2      40         2      1/10  1/4    0      5

  Equator crossings in the first orbit, until day 5/72
  time   satellite  track  heading  longitude
  0      12         1      north    0
  1/72   31         1      north    35/72
  5/288  40         2      south    839/1440
  1/48   27         1      south    23/48
  5/144  12         1      south    67/144
  7/144  31         1      south    137/144
  5/96   40         2      north    23/480
  1/18   27         1      north    17/18

  """

test "a flying fleet is shown with its own numbers" with scenarios {
  with_tool(() => {
    file = "# number, node, phase\n31 0.5 0.8   # listed first, but not the lowest\n\n12\t0\t0\n"
      + "40 1/10 1/4\n27 0 2/10\n"
    expect fly(file, "--rates 72/5") == CommandResult { stdout: checked_fleet }
    expect fly(file, "--rates 72/5 --list")
      == CommandResult { stdout: "12 0 0\n27 0 1/5\n31 1/2 4/5\n40 1/10 1/4\n" }
  })
}

test "a flying fleet's timetable is just wide enough for the period that's shown" with scenarios {
  with_tool(() => {
    file = "12345678901 0 0"
    expect fly(file, "-r 14").stdout.contains("\n1/28  12345678901  1      south ")
    expect fly(file, "-r 14 --whole-cycle").stdout.contains("\n1/28   12345678901  1      south ")
  })
}

test "a flying fleet with a meeting ends with 1, and says who, when and where" with scenarios {
  with_tool(() => {
    for arguments in ["--rates 29/2", "--rates 29/2 --list"] {
      expect fly("1 0 1/8\n2 1/4 0\n3 1/2 5/8\n", arguments) == CommandResult {
        exit_code: 1,
        stderr: "onetrack: satellites 1 and 3 meet on the equator on day 3/116, at longitude 55/116\n",
      }
    }
  })
}

test "a flying fleet's rate has to repeat in time, as a search's does" with scenarios {
  with_tool(() => {
    for rate in ["233/16", "14.3333333333", "9000000000000000000"] {
      expect fly("1 0 0", "-r {rate}") == run_command("-r {rate} -n 1 -p 1")
    }

    expect fly("1 0 0", "-r 233/16 -d 16").exit_code == 0
  })
}

test "a launch is advised a --max-days" with scenarios {
  with_tool(() => {
    expect fly("39084 0 0\n49260 0 1/2\n", "--rates 233/16 --add 1") == CommandResult {
      exit_code: 1,
      stderr: "onetrack: none of those rates repeats within 10 days. The simplest is 233/16, which needs --max-days 16\n",
    }
  })
}

// Nearly a billion orbits in a short cycle reach the limit on size, and are quick to search.
fn draw_fast_rate(edit draw: random.Rng) -> (Int, Int) {
  days = 11 + draw.below(30)
  (1_000_000_000 / days * days - 1 - days * draw.below(1000), days)
}

fn is_advised(outcome: CommandResult, days: Int) -> Bool {
  expect (outcome.exit_code, outcome.stdout) == (1, "")
  is_given = outcome.stderr.ends_with("which needs --max-days {days}\n")
  expect is_given or outcome.stderr.contains("is too large to work with exactly. Widen --rates")
  is_given
}

test "a flying fleet is advised a --max-days just when it would be accepted" with scenarios {
  var draw = random.new(each(0..60))
  (orbits, days) = draw_fast_rate(edit draw)
  file = "1 0 0\n2 1/{2 + draw.below(1000)} 1/{2 + draw.below(100_000)}\n"
  launch = if draw.below(2) == 0 { "" } else { "--add 1 --node 1/{2 + draw.below(20)}" }
  arguments = "-r {orbits}/{days} --list {launch}"
  with_tool(() => {
    followed = fly(file, "{arguments} -d {days}")
    expect is_advised(fly(file, arguments), days) == (followed.exit_code != 2)
  })
}

test "a search is advised a --max-days only if it would be accepted" with scenarios {
  var draw = random.new(each(0..200))
  (orbits, days) = draw_fast_rate(edit draw)
  satellites = 100_000_000 + draw.below(900_000_000)
  low = 1 + draw.below(8)
  high = low + draw.below(2) * draw.below(4)
  enough_tracks: Count = satellites.ceil_div(days * low / 2 - draw.below(3))
  tracks = if draw.below(3) == 0 { some(enough_tracks) } else { none }
  arguments = "-r {orbits}/{days} -n {satellites} -p {low}..{high}"
    + (tracks.map(count => " -t {count}") else "")
  with_tool(() => {
    rate = fraction.Fraction(orbits, days)
    followed = Request {
      rates: request.Rates { low: rate, high: rate },
      satellites,
      planes: request.PlaneLimits { low, high },
      max_days: days,
      tracks,
    }

    if is_advised(run_command(arguments), days) {
      expect is_accepted(followed)
    } else {
      // With one number of planes, no search is needed to tell.
      expect low < high or not is_accepted(followed)
    }
  })
}

test "a comment needn't be UTF-8" with scenarios {
  with_tool(() => expect fly(concat(["1 0 0 # 5", [0xb0]]), "-r 14 --list").stdout == "1 0 0\n")
}

test "a bare CR ends a line, and its comment" with scenarios {
  with_tool(() => {
    expect fly("1 0 0 # a\r2 1/2 1/2 # b\r", "--rates 29/2") == CommandResult {
      exit_code: 1,
      stderr: "onetrack: satellites 1 and 2 meet on the equator on day 0, at longitude 0\n",
    }

    file = "# number, node, phase\r1 0 0\r\n\r2 1/4 0\n3 1/3\r4 0 1/2\r"
    expect_refusal(fly(file, "--rates 29/2"), "line 5: ")
  })
}

test "a bad file is refused" with scenarios {
  with_tool(() => {
    expect_refusal(run_command("--flying missing.txt -r 14"), "can't be read")
    for (file, words) in [
      ("# nothing yet\n", "no satellite"),
      ("1 0 0\n\n2 0 1\n", "line 3: the phase must be"),
      ("1 0 0\n\n1 0 1/2\n", "line 3: an earlier line"),
      ("1 1/1000000007 1/1000000009\n", "too large"),
    ] {
      expect_refusal(fly(file, "-r 14"), words)
    }
  })
}

test "a leading zero doesn't make a new satellite's number" with scenarios {
  with_tool(() => {
    expect_refusal(fly("7 0 0\n# spare\n07 0 1/2\n", "--rates 233/16"), "line 3: an earlier line")
  })
}

test "a search's options are refused with --flying" with scenarios {
  with_tool(() => {
    file = "1 0 0"
    expect_refusal(fly(file, "-r 14 -n 1"), "--satellites can't be given")
    expect_refusal(fly(file, "-r 14 -p 1"), "--planes can't be given")
    expect_refusal(fly(file, "-r 14 -t 1"), "--tracks can't be given")
    expect_refusal(fly(file, "-r 14..15"), "one value")
    expect_refusal(fly(file, "-r 14 -f 2"), "past the last fleet, which is 1")
    expect_refusal(run_command("-r 14 -n 1"), "--planes is needed")
  })
}

test "a second --flying is refused, since it would hide the first file's satellites"
    with scenarios {
  with_tool(() => {
    write_file("a.txt", "1 0 0\n")
    write_file("b.txt", "2 1/2 1/2\n")
    expect_refusal(
      run_command("--rates 29/2 --flying a.txt --flying b.txt"),
      "--flying was given twice",
    )
  })
}

test "any option that's given twice is refused, in either spelling" with scenarios {
  with_tool(() => {
    search = "--rates 29/2 --satellites 2 --planes 1 --max-days 2 --tracks 1 --top 3 --fleet 1"
    for (short, long, value) in [
      ("-r", "--rates", "14"),
      ("-n", "--satellites", "2"),
      ("-p", "--planes", "2"),
      ("-d", "--max-days", "3"),
      ("-t", "--tracks", "2"),
      ("-f", "--fleet", "1"),
    ] {
      expect_refusal(run_command("{search} {long}={value}"), "{long} was given twice")
      expect_refusal(run_command("{search} {short} {value}"), "{long} was given twice")
    }

    launch = "-r 29/2 --add 1 --node 0 --top 3 --degrees --whole-cycle --list"
    for again in ["--add 1", "--node 1/2", "--top 4", "--degrees", "--whole-cycle", "--list"] {
      expect_refusal(fly("1 0 0\n", "{launch} {again}"), "{again.cut(' ').0} was given twice")
    }
  })
}

const first_launch = """
  Angles are in turns, with longitudes to the east. Times are in days.

  Candidate launches, best first
  fleet  node  shortest gap  longest gap  evenness  new phases
  1      0     3             4            3/4       1/10, 1/5

  Fleet 1: 3 satellites on 1 track, in 1 plane, making 143 orbits in 10 days
  Gaps: 2 of length 3, 1 of length 4
  Evenness: 3/4
  track  satellite  plane  node  phase  delay  gap to next
  1      40697      1      0     0      0      3
  1      40698      1      0     1/10   3      3
  1      40699      1      0     1/5    6      4

  Equator crossings in the first orbit, until day 10/143
  time   satellite  track  heading  longitude
  0      40697      1      north    0
  3/143  40699      1      south    137/286
  4/143  40698      1      south    135/286
  5/143  40697      1      south    133/286
  8/143  40699      1      north    135/143
  9/143  40698      1      north    134/143

  """

test "--add lists the launches, and shows the best" with scenarios {
  with_tool(() => {
    expect fly("40697 0 0\n", "--rates 14.3 --add 2") == CommandResult { stdout: first_launch }
  })
}

const second_choice = """
  Angles are in turns, with longitudes to the east. Times are in days.

  Candidate launches, best first
  fleet  node  shortest gap  longest gap  evenness  new phases
  1      1/3   1/3           2/3          1/2       2/3
  2      2/3   1/3           2/3          1/2       1/3

  Fleet 2: 5 satellites on 1 track, in 3 planes, making 29 orbits in 2 days
  Gaps: 4 of length 1/3, 1 of length 2/3
  Evenness: 1/2
  track  satellite  plane  node  phase  delay  gap to next
  1      1          1      0     0      0      1/3
  1      2          2      1/3   1/6    1/3    1/3
  1      7          3      2/3   1/3    2/3    1/3
  1      4          1      0     1/2    1      2/3
  1      6          3      2/3   5/6    5/3    1/3

  Equator crossings in the first orbit, until day 2/29
  time  satellite  track  heading  longitude
  0     1          1      north    0
  0     4          1      south    1/2
  1/87  6          1      north    19/29
  1/87  7          1      south    9/58
  2/87  2          1      south    47/58
  1/29  1          1      south    27/58
  1/29  4          1      north    28/29
  4/87  6          1      south    7/58
  4/87  7          1      north    18/29
  5/87  2          1      north    8/29

  """

test "--top and --fleet choose among the launches, and a full plane has none" with scenarios {
  with_tool(() => {
    file = "1 0 0\n4 0 1/2\n2 1/3 1/6\n6 2/3 5/6\n"
    expect fly(file, "--rates 29/2 --add 1 --fleet 2") == CommandResult { stdout: second_choice }
    expect_refusal(fly(file, "-r 29/2 --add 1 -f 3"), "past the last fleet, which is 2")
    expect_refusal(fly(file, "-r 29/2 --add 1 -f 2 --top 1"), "which is 1")
  })
}

const whole_second_choice = """
  Angles are in turns, with longitudes to the east. Times are in days.

  Candidate launches, best first
  fleet  node  shortest gap  longest gap  evenness  new phases
  1      1/2   3/4           5/4          3/5       9/16
  2      1/4   3/4           5/4          3/5       15/16

  Fleet 2: 4 satellites on 2 tracks, in 3 planes, making 3 orbits in 2 days
  Gaps: 2 of length 3/4, 2 of length 5/4
  Evenness: 3/5
  track  satellite  plane  node  phase  delay  gap to next
  1      5          1      0     0      0      5/4
  1      9          2      1/4   1/8    5/4    3/4
  2      7          3      1/2   1/16   0      3/4
  2      10         2      1/4   15/16  3/4    5/4

  Equator crossings in the whole cycle, until day 2
  time   satellite  track  heading  longitude
  0      5          1      north    0
  1/24   10         2      north    5/24
  1/4    9          1      south    1/2
  7/24   7          2      south    17/24
  1/3    5          1      south    1/6
  3/8    10         2      south    3/8
  7/12   9          1      north    2/3
  5/8    7          2      north    7/8
  2/3    5          1      north    1/3
  17/24  10         2      north    13/24
  11/12  9          1      south    5/6
  23/24  7          2      south    1/24
  1      5          1      south    1/2
  25/24  10         2      south    17/24
  5/4    9          1      north    0
  31/24  7          2      north    5/24
  4/3    5          1      north    2/3
  11/8   10         2      north    7/8
  19/12  9          1      south    1/6
  13/8   7          2      south    3/8
  5/3    5          1      south    5/6
  41/24  10         2      south    1/24
  23/12  9          1      north    1/3
  47/24  7          2      north    13/24

  """

test "--whole-cycle gives the chosen launch's timetable" with scenarios {
  with_tool(() => {
    file = "5 0 0\n9 1/4 1/8\n7 1/2 1/16\n"
    expect fly(file, "--rates 3/2 --add 1 --top 2 --fleet 2 --whole-cycle")
      == CommandResult { stdout: whole_second_choice }
  })
}

test "--list gives the chosen launch" with scenarios {
  with_tool(() => {
    file = "1 0 0\n2 0.1 0.01\n3 0.2 0.02\n4 0.3 0.03\n5 0.7 0.04\n6 0.85 0.05\n"
    expect fly(file, "--rates 43/3 --add 2 --top 3 --fleet 2 --list") == CommandResult {
      stdout: "1 0 0\n2 1/10 1/100\n3 1/5 1/50\n4 3/10 3/100\n5 7/10 1/25\n6 17/20 1/20\n"
        + "7 7/10 23/300\n8 7/10 289/300\n",
    }
  })
}

test "--node opens a new plane" with scenarios {
  with_tool(() => {
    expect fly("1 0 0\n", "--rates 43/3 --add 1 --node 1/2 --list")
      == CommandResult { stdout: "1 0 0\n2 1/2 5/6\n" }
    expect fly("1 0 0\n", "--rates 14 --add 1 --node 0.001 --list")
      == CommandResult { stdout: "1 0 0\n2 1/1000 493/500\n" }
  })
}

test "a launch is shared among the tracks" with scenarios {
  with_tool(() => {
    file = "1 0 0\n2 0 7/8\n3 0 1/2\n4 0 1/16\n5 0 9/16\n"
    expect fly(file, "--rates 113/8 --add 2 --list")
      == CommandResult { stdout: "{file}6 0 1/4\n7 0 13/16\n" }
  })
}

test "a launch that doesn't fit ends with 1, and the room that there is" with scenarios {
  with_tool(() => {
    for (arguments, room) in [
      ("--add 2", 1),
      ("--add 1000000000 --list", 1),
      ("--add 4 --node 1/4", 3),
    ] {
      expect fly("1 0 0\n2 1/2 5/6\n", "--rates 43/3 {arguments}") == CommandResult {
        exit_code: 1,
        stderr: "onetrack: one launch has room for at most {room}\n",
      }
    }
  })
}

test "no launch is planned for a fleet that has a meeting" with scenarios {
  with_tool(() => {
    file = "1 0 1/8\n2 1/4 0\n3 1/2 5/8\n"
    expect fly(file, "-r 29/2 --add 1") == fly(file, "-r 29/2")
  })
}

test "a bad launch is refused" with scenarios {
  with_tool(() => {
    file = "9223372036854775806 0 0"
    expect_refusal(run_command("-r 14 -n 1 -p 1 --add 1"), "--add needs --flying")
    expect_refusal(fly(file, "-r 14 --node 0"), "--node needs --add")
    expect_refusal(fly(file, "-r 14 --add 0"), "--add")
    expect_refusal(fly(file, "-r 14 --add 1 --node 1"), "--node must be from 0 to under 1")
    expect_refusal(run_command("-r 14 --node 22.5 --top 0"), "--node must be from 0 to under 1")
    expect_refusal(fly(file, "-r 14 --add 1 --node 1/999999999999999989"), "too large")
    expect_refusal(fly(file, "-r 43/3 --add 2"), "too large")
    expect fly(file, "-r 43/3 --add 1 --list").stdout.ends_with("\n9223372036854775807 0 2/3\n")
  })
}

const search_in_degrees = """
  Angles are in degrees, with longitudes to the east. Times are in days.

  Candidate fleets, best first
  fleet  orbits/days  planes  tracks  node step  phase step  shortest gap  longest gap  evenness
  1      15/1         3       2       120        0           1/3           2/3          1/2
  2      15/1         4       2       90         90          1/4           3/4          1/3
  3      15/1         2       4       180        180         1             1            1

  Rejected fleets, in which two satellites meet on the equator
  orbits/days  planes  tracks  node step  phase step  satellites  time  longitude
  15/1         4       1       90         90          1 and 3     0     0
  15/1         2       2       180        180         1 and 2     0     0

  Fleet 1: 4 satellites on 2 tracks, in 3 planes 120 degrees apart, making 15 orbits in 1 day
  Gaps: 2 of length 1/3, 2 of length 2/3
  track  satellite  plane  node  phase  delay  gap to next
  1      1          1      0     0      0      1/3
  1      2          2      120   0      1/3    2/3
  2      3          3      240   180    0      1/3
  2      4          1      0     180    1/3    2/3

  Equator crossings in the first orbit, until day 1/15
  time     satellite  track  heading  longitude
  0        1          1      north    0
  0        2          1      north    120
  0        3          2      south    60
  0        4          2      south    180
  1/30     1          1      south    168
  1/30     2          1      south    288
  1/30     3          2      north    228
  1/30     4          2      north    348

  """

test "a search is printed in degrees" with scenarios {
  with_tool(() => {
    expect run_command("--rates 15 --satellites 4 --planes 2..4 --top 3 --degrees")
      == CommandResult { stdout: search_in_degrees }
    expect run_command("--rates 233/16 --max-days 16 --satellites 4 --planes 4 --list --degrees")
      == CommandResult { stdout: "1 0 0\n2 270 140.625\n3 180 281.25\n4 90 61.875\n" }
  })
}

test "degrees whose decimal would never end are listed as fractions" with scenarios {
  with_tool(() => {
    expect run_command("--rates 29/2 --satellites 7 --planes 7 --degrees --list") == CommandResult {
      stdout: "1 0 0\n2 720/7 2160/7\n3 1440/7 1800/7\n4 2160/7 1440/7\n"
        + "5 360/7 1080/7\n6 1080/7 720/7\n7 1800/7 360/7\n",
    }
  })
}

test "rejections are in degrees when no fleet is left to offer" with scenarios {
  with_tool(() => {
    outcome = run_command("-r 15 -n 4 -p 4 -t 1 --degrees")
    expect outcome.exit_code == 1 and outcome.stdout.starts_with("Angles are in degrees, ")
    expect outcome.stdout.ends_with("1       90         90          1 and 3     0     0\n")
  })
}

test "a heading says how many degrees apart the planes are" with scenarios {
  with_tool(() => {
    for (planes, words) in [
      (1, "in 1 plane, "),
      (7, "in 7 planes 360/7 degrees apart, "),
      (360, "in 360 planes 1 degree apart, "),
      (720, "in 720 planes 0.5 degrees apart, "),
    ] {
      expect run_command("-r 14 -n {planes} -p {planes} --degrees").stdout.contains(words)
    }
  })
}

const fleet_in_degrees = """
  Angles are in degrees, with longitudes to the east. Times are in days.

  Fleet 1: 4 satellites on 2 tracks, in 3 planes, making 72 orbits in 5 days
  Gaps: 1 of length 1/4, 1 of length 7/4, 1 of length 3, 1 of length 5
  Evenness: 1/20
  track  satellite  plane  node  phase  delay  gap to next
  1      12         1      0     0      0      1/4
  1      31         3      90    144    1/4    7/4
  1      27         1      0     72     2      3
  2      40         2      22.5  22.5   0      5

  Equator crossings in the first orbit, until day 5/72
  time     satellite  track  heading  longitude
  0        12         1      north    0
  1/144    31         1      south    267.5
  1/48     27         1      south    172.5
  35/1152  40         2      south    191.5625
  5/144    12         1      south    167.5
  1/24     31         1      north    75
  1/18     27         1      north    340
  25/384   40         2      north    359.0625

  """

test "a flying fleet is read and printed in degrees" with scenarios {
  with_tool(() => {
    file = "# number, node, phase\n12 0 0\n27 0 72.0\n31 90 144\n40 22.50 45/2\n"
    expect fly(file, "--degrees --rates 72/5") == CommandResult { stdout: fleet_in_degrees }
    expect fly("3 359.875 1/8\n1 0.50 0.05\n2 100 010\n", "--degrees --rates 15 --list")
      == CommandResult { stdout: "1 0.5 0.05\n2 100 10\n3 359.875 0.125\n" }
  })
}

const launch_in_degrees = """
  Angles are in degrees, with longitudes to the east. Times are in days.

  Candidate launches, best first
  fleet  node   shortest gap  longest gap  evenness  new phases
  1      0      5/16          2            5/32      72, 288
  2      112.5  5/16          2            5/32      36, 108

  Fleet 1: 4 satellites on 1 track, in 2 planes, making 72 orbits in 5 days
  Gaps: 1 of length 5/16, 1 of length 1, 1 of length 27/16, 1 of length 2
  Evenness: 5/32
  track  satellite  plane  node   phase  delay  gap to next
  1      1          1      0      0      0      5/16
  1      2          2      112.5  180    5/16   27/16
  1      3          1      0      72     2      1
  1      4          1      0      288    3      2

  Equator crossings in the first orbit, until day 5/72
  time   satellite  track  heading  longitude
  0      1          1      north    0
  0      2          1      south    292.5
  1/72   4          1      north    355
  1/48   3          1      south    172.5
  5/144  1          1      south    167.5
  5/144  2          1      north    100
  7/144  4          1      south    162.5
  1/18   3          1      north    340

  """

test "a launch is planned in degrees" with scenarios {
  with_tool(() => {
    expect fly("1 0 0\n2 112.5 180\n", "--degrees --rates 14.4 --add 2")
      == CommandResult { stdout: launch_in_degrees }
  })
}

test "--node is in degrees, whether --degrees comes before or after it" with scenarios {
  with_tool(() => {
    for arguments in [
      "--degrees --rates 14.3 --add 2 --node 22.5 --list",
      "--rates 14.3 --add 2 --node 22.5 --list --degrees",
    ] {
      expect fly("1 0 0\n2 0 180\n", arguments)
        == CommandResult { stdout: "1 0 0\n2 0 180\n3 22.5 182.25\n4 22.5 2.25\n" }
    }

    expect fly("1 0 0\n", "-r 14 --add 1 --node 0.5 --list --degrees")
      == CommandResult { stdout: "1 0 0\n2 0.5 353\n" }
  })
}

test "--node has to be under 360 degrees" with scenarios {
  with_tool(() => {
    expect fly("1 0 0\n", "--rates 29/2 --add 1 --node 360 --degrees") == CommandResult {
      exit_code: 2,
      stderr: "onetrack: --node must be from 0 to under 360 degrees, such as 22.5, and not too fine to work with exactly (see --help)\n",
    }
  })
}

test "a meeting's longitude is in degrees" with scenarios {
  with_tool(() => {
    expect fly("1 22.5 0\n2 202.5 180\n", "--degrees --rates 15") == CommandResult {
      exit_code: 1,
      stderr: "onetrack: satellites 1 and 2 meet on the equator on day 0, at longitude 22.5\n",
    }
  })
}

test "a bad angle is refused with its range in degrees" with scenarios {
  with_tool(() => {
    range = "must be from 0 to under 360 degrees"
    for angle in ["360", "720/2", "360.5", "-1", "1/0", "90°", "0.000000000000000001"] {
      expect_refusal(
        fly("1 0 359.5\n2 {angle} 0\n", "--degrees --rates 15"),
        "line 2: the node {range}",
      )
      expect_refusal(fly("1 0 {angle}\n", "--degrees --rates 15"), "line 1: the phase {range}")
      expect_refusal(fly("1 0 0\n", "--degrees -r 15 --add 1 --node {angle}"), "--node {range}")
    }
  })
}

fn warning(first: Int, second: Int) -> Text {
  "onetrack: warning: satellites {first} and {second} nearly meet\n"
}

test "a near miss is warned of under --list" with scenarios {
  with_tool(() => {
    expect fly("1 0 0\n2 0 180.0001\n", "--rates 29/2 --add 1 --degrees --list")
      == CommandResult { stdout: "1 0 0\n2 0 180.0001\n3 0 180\n", stderr: warning(2, 3) }
    expect fly("1 0 0\n2 0 120.05\n", "--rates 43/3 --add 2 --node 0 --degrees --list")
      == CommandResult { stdout: "1 0 0\n2 0 120.05\n3 0 240\n4 0 0.05\n", stderr: warning(1, 4) }
    expect fly("70 0 180.0001\n9 0 0\n", "--rates 29/2 --add 1 --degrees --list").stderr
      == warning(70, 71)
  })
}

const near_launch = """
  Angles are in turns, with longitudes to the east. Times are in days.

  Candidate launches, best first
  fleet  node  shortest gap  longest gap  evenness  new phases
  1      0     1             2            1/2       1/2

  Fleet 1: 3 satellites on 2 tracks, in 2 planes, making 29 orbits in 2 days
  Gaps: 2 of length 1, 1 of length 2
  Evenness: 1/2
  track  satellite  plane  node        phase       delay  gap to next
  1      1          1      0           0           0      1
  1      3          1      0           1/2         1      1
  2      2          2      4999/10000  9999/10000  0      2

  Equator crossings in the first orbit, until day 2/29
  time         satellite  track  heading  longitude
  0            1          1      north    0
  0            3          1      south    1/2
  1/145000     2          2      north    144969/290000
  1/29         1          1      south    27/58
  1/29         3          1      north    28/29
  5001/145000  2          2      south    279969/290000

  """

test "a near miss with the opposite plane is warned of, and the report is unchanged"
    with scenarios {
  with_tool(() => {
    expect fly("1 0 0\n2 0.4999 0.9999\n", "--rates 29/2 --add 1 --node 0")
      == CommandResult { stdout: near_launch, stderr: warning(2, 3) }
  })
}

test "only the chosen launch is warned of, and not a flying pair or a search" with scenarios {
  with_tool(() => {
    file = "1 0 0\n2 0 180.0001\n3 90 10\n4 90 10.01\n"
    expect fly(file, "-r 29/2 --degrees --add 1").stderr == warning(2, 5)
    for outcome in [
      fly(file, "-r 29/2 --degrees --add 1 --node 45"),
      fly(file, "-r 29/2 --degrees"),
      run_command("-r 14 -n 4000 -p 1 --list"),
    ] {
      expect (outcome.exit_code, outcome.stderr) == (0, "")
    }

    by_choice = ["1", "2"].map(
      number => fly("1 0 0\n2 0 180.0001\n3 90 10\n", "-r 29/2 --degrees --add 1 -f {number}")
    )
    expect by_choice.map(outcome => (outcome.exit_code, outcome.stderr))
      == [(0, warning(2, 4)), (0, "")]
  })
}
