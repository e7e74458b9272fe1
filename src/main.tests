// These tests run the real main on a simulated machine.
import server/scenarios { CommandResult, run_command }

fn with_tool(scene: fn()) { scenarios.run(main, autostart: false, scene) }

// Expects the command line to be refused, with a message that has these words.
fn expect_refusal(arguments: Str, words: Str) {
  outcome = run_command(arguments)
  expect (outcome.exit_code, outcome.stdout) == (2, "")
  expect outcome.stderr.contains(words)
}

test "lists the ratios in a range" with scenarios {
  with_tool(() => {
    expect run_command("-r 14..14.5 -d 3") == CommandResult { stdout: "14/1\n29/2\n43/3\n" }
  })
}

test "bad rates are refused" with scenarios {
  with_tool(() => {
    expect_refusal("-r 15..14", "--rates has to give its lower end first")
    expect_refusal("-r 0..1", "--rates has to be above 0")
    expect_refusal("-r 14..", "must be a rate or a range")
    expect_refusal("-r 14...5", "must be a rate or a range")
    expect_refusal("-r 1/0", "must be a rate or a range")
    expect_refusal("-r 14 -d 0", "--max-days")
    expect_refusal("-r 9000000000000000000", "too large")
  })
}
