// Command lines that are refused.
import server/scenarios { run_command, write_file }
import ../main { expect_refusal, fly, with_tool }

test "bad rates are refused" with scenarios {
  with_tool(() => {
    expect_refusal(run_command("-n 6 -p 3 -r 15..14"), "--rates has to give its lower end first")
    expect_refusal(run_command("-n 6 -p 3 -r 0..1"), "--rates has to be above 0")
    expect_refusal(run_command("-n 6 -p 3 -r 14.."), "must be a rate or a range")
    expect_refusal(run_command("-n 6 -p 3 -r 14...5"), "must be a rate or a range")
    expect_refusal(run_command("-n 6 -p 3 -r 1/0"), "must be a rate or a range")
    expect_refusal(run_command("-n 6 -p 3 -r 14 -d 0"), "--max-days")
    expect_refusal(run_command("-n 6 -p 3 -r 9000000000000000000"), "too large")
  })
}

test "bad counts are refused" with scenarios {
  with_tool(() => {
    expect_refusal(run_command("-r 14 -p 1"), "--satellites is needed")
    expect_refusal(run_command("-r 14 -n 0 -p 1"), "--satellites")
    expect_refusal(run_command("-r 14 -n 6 -p 0..2"), "must be a count or a range")
    expect_refusal(run_command("-r 14 -n 6 -p 1..1000000001"), "must be a count or a range")
    expect_refusal(run_command("-r 14 -n 6 -p 3..2"), "--planes has to give its lower end first")
    expect_refusal(run_command("-r 14 -n 6 -p 7..9"), "more planes than there are satellites")
    expect_refusal(run_command("-r 14 -n 6 -p 2 -t 7"), "more tracks than there are satellites")
  })
}

test "a search's options are refused with --flying" with scenarios {
  with_tool(() => {
    file = "1 0 0"
    expect_refusal(fly(file, "-r 14 -n 1"), "--satellites can't be given")
    expect_refusal(fly(file, "-r 14 -p 1"), "--planes can't be given")
    expect_refusal(fly(file, "-r 14 -t 1"), "--tracks can't be given")
    expect_refusal(fly(file, "-r 14..15"), "one value")
    expect_refusal(fly(file, "-r 14 -f 2"), "past the last fleet, which is 1")
    expect_refusal(run_command("-r 14 -n 1"), "--planes is needed")
  })
}

test "a bad launch is refused" with scenarios {
  with_tool(() => {
    file = "9223372036854775806 0 0"
    expect_refusal(run_command("-r 14 -n 1 -p 1 --add 1"), "--add needs --flying")
    expect_refusal(fly(file, "-r 14 --node 0"), "--node needs --add")
    expect_refusal(fly(file, "-r 14 --add 0"), "--add")
    expect_refusal(fly(file, "-r 14 --add 1 --node 1"), "--node must be from 0 to under 1")
    expect_refusal(run_command("-r 14 --node 22.5 --top 0"), "--node must be from 0 to under 1")
    expect_refusal(fly(file, "-r 14 --add 1 --node 1/999999999999999989"), "too large")
    expect_refusal(fly(file, "-r 43/3 --add 2"), "too large")
    expect fly(file, "-r 43/3 --add 1 --list").stdout.ends_with("\n9223372036854775807 0 2/3\n")
  })
}

test "a second --flying is refused, since it would hide the first file's satellites"
    with scenarios {
  with_tool(() => {
    write_file("a.txt", "1 0 0\n")
    write_file("b.txt", "2 1/2 1/2\n")
    expect_refusal(
      run_command("--rates 29/2 --flying a.txt --flying b.txt"),
      "--flying was given twice",
    )
  })
}

test "any option that's given twice is refused, in either spelling" with scenarios {
  with_tool(() => {
    search = "--rates 29/2 --satellites 2 --planes 1 --max-days 2 --tracks 1 --top 3 --fleet 1"
    for (short, long, value) in [
      ("-r", "--rates", "14"),
      ("-n", "--satellites", "2"),
      ("-p", "--planes", "2"),
      ("-d", "--max-days", "3"),
      ("-t", "--tracks", "2"),
      ("-f", "--fleet", "1"),
    ] {
      expect_refusal(run_command("{search} {long}={value}"), "{long} was given twice")
      expect_refusal(run_command("{search} {short} {value}"), "{long} was given twice")
    }

    launch = "-r 29/2 --add 1 --node 0 --top 3 --degrees --whole-cycle --list"
    for again in ["--add 1", "--node 1/2", "--top 4", "--degrees", "--whole-cycle", "--list"] {
      expect_refusal(fly("1 0 0\n", "{launch} {again}"), "{again.cut(' ').0} was given twice")
    }
  })
}
