// These tests run the real main on a simulated machine.
import server/scenarios { CommandResult, run_command }

fn with_tool(scene: fn()) { scenarios.run(main, autostart: false, scene) }

// Expects the command line to be refused, with a message that has these words.
fn expect_refusal(arguments: Str, words: Str) {
  outcome = run_command(arguments)
  expect (outcome.exit_code, outcome.stdout) == (2, "")
  expect outcome.stderr.contains(words)
}

test "lists the best fleets" with scenarios {
  with_tool(() => {
    expect run_command("-r 14..14.5 -n 6 -p 2..3 -d 3 --top 2")
      == CommandResult { stdout: "29/2 planes=3 tracks=1\n43/3 planes=3 tracks=1\n" }
  })
}

test "bad rates are refused" with scenarios {
  with_tool(() => {
    expect_refusal("-n 6 -p 3 -r 15..14", "--rates has to give its lower end first")
    expect_refusal("-n 6 -p 3 -r 0..1", "--rates has to be above 0")
    expect_refusal("-n 6 -p 3 -r 14..", "must be a rate or a range")
    expect_refusal("-n 6 -p 3 -r 14...5", "must be a rate or a range")
    expect_refusal("-n 6 -p 3 -r 1/0", "must be a rate or a range")
    expect_refusal("-n 6 -p 3 -r 14 -d 0", "--max-days")
    expect_refusal("-n 6 -p 3 -r 9000000000000000000", "too large")
  })
}

test "bad counts are refused" with scenarios {
  with_tool(() => {
    expect_refusal("-r 14 -p 1", "--satellites is needed")
    expect_refusal("-r 14 -n 0 -p 1", "--satellites")
    expect_refusal("-r 14 -n 6 -p 0..2", "must be a count or a range")
    expect_refusal("-r 14 -n 6 -p 1..1000000001", "must be a count or a range")
    expect_refusal("-r 14 -n 6 -p 3..2", "--planes has to give its lower end first")
    expect_refusal("-r 14 -n 6 -p 7..9", "more planes than there are satellites")
    expect_refusal("-r 14 -n 6 -p 2 -t 7", "more tracks than there are satellites")
  })
}
