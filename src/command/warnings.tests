// Warning of a near miss.
import server/scenarios { CommandResult, run_command }
import ../main { fly, with_tool }

fn warning(first: Int, second: Int) -> Text {
  "onetrack: warning: satellites {first} and {second} nearly meet\n"
}

test "a near miss is warned of under --list" with scenarios {
  with_tool(() => {
    expect fly("1 0 0\n2 0 180.0001\n", "--rates 29/2 --add 1 --degrees --list")
      == CommandResult { stdout: "1 0 0\n2 0 180.0001\n3 0 180\n", stderr: warning(2, 3) }
    expect fly("1 0 0\n2 0 120.05\n", "--rates 43/3 --add 2 --node 0 --degrees --list")
      == CommandResult { stdout: "1 0 0\n2 0 120.05\n3 0 240\n4 0 0.05\n", stderr: warning(1, 4) }
    expect fly("70 0 180.0001\n9 0 0\n", "--rates 29/2 --add 1 --degrees --list").stderr
      == warning(70, 71)
  })
}

const near_launch = """
  Angles are in turns, with longitudes to the east. Times are in days.

  Candidate launches, best first
  fleet  node  shortest gap  longest gap  evenness  new phases
  1      0     1             2            1/2       1/2

  Fleet 1: 3 satellites on 2 tracks, in 2 planes, making 29 orbits in 2 days
  Gaps: 2 of length 1, 1 of length 2
  Evenness: 1/2
  track  satellite  plane  node        phase       delay  gap to next
  1      1          1      0           0           0      1
  1      3          1      0           1/2         1      1
  2      2          2      4999/10000  9999/10000  0      2

  Equator crossings in the first orbit, until day 2/29
  time         satellite  track  heading  longitude
  0            1          1      north    0
  0            3          1      south    1/2
  1/145000     2          2      north    144969/290000
  1/29         1          1      south    27/58
  1/29         3          1      north    28/29
  5001/145000  2          2      south    279969/290000

  """

test "a near miss with the opposite plane is warned of, and the report is unchanged"
    with scenarios {
  with_tool(() => {
    expect fly("1 0 0\n2 0.4999 0.9999\n", "--rates 29/2 --add 1 --node 0")
      == CommandResult { stdout: near_launch, stderr: warning(2, 3) }
  })
}

test "only the chosen launch is warned of, and not a flying pair or a search" with scenarios {
  with_tool(() => {
    file = "1 0 0\n2 0 180.0001\n3 90 10\n4 90 10.01\n"
    expect fly(file, "-r 29/2 --degrees --add 1").stderr == warning(2, 5)
    for outcome in [
      fly(file, "-r 29/2 --degrees --add 1 --node 45"),
      fly(file, "-r 29/2 --degrees"),
      run_command("-r 14 -n 4000 -p 1 --list"),
    ] {
      expect (outcome.exit_code, outcome.stderr) == (0, "")
    }

    by_choice = ["1", "2"].map(
      number => fly("1 0 0\n2 0 180.0001\n3 90 10\n", "-r 29/2 --degrees --add 1 -f {number}")
    )
    expect by_choice.map(outcome => (outcome.exit_code, outcome.stderr))
      == [(0, warning(2, 4)), (0, "")]
  })
}
