// Runs the real main on a simulated machine. The tests in command/ use these helpers, and so do
// those of the --max-days advice, in advice.tests.
import server/scenarios { CommandResult, run_command, start_command, write_file }

pub fn with_tool(scene: fn()) { scenarios.run(main, autostart: false, scene) }

// Runs the command on a flying fleet whose file holds this text.
pub fn fly(file: [u8], arguments: Str) -> CommandResult {
  write_file("fleet.txt", file)
  run_command("--flying fleet.txt {arguments}")
}

// Expects the request or its file to be refused as bad, with a message that has these words.
pub fn expect_refusal(outcome: CommandResult, words: Str) {
  expect (outcome.exit_code, outcome.stdout) == (2, "")
  expect outcome.stderr.contains(words)
}

test "a reader that goes away ends the tool with 141" with scenarios {
  with_tool(() => {
    process = start_command("-r 14 -n 3 -p 3")
    process.close_output()
    expect process.wait_for_exit(1m) == 141
  })
}
