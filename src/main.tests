// These run the real main on a simulated machine, for the tests in command/.
import server/scenarios { CommandResult, run_command }
import ./command/samples

pub fn with_files(scene: fn()) {
  scenarios.run(main, autostart: false, files: samples.files.map(x => (x.0, x.1.bytes)), scene)
}

// Runs the command on a board that has these rows.
pub fn expect_on(rows: [Str], arguments: Str, expected: CommandResult) {
  with_files(() => {
    scenarios.write_file("sign.map", rows.join("\n"))
    expect run_command("sign.map {arguments}") == expected
  })
}

pub fn expect_on_healthy(width: Size, height: Size, arguments: Str, expected: CommandResult) {
  row = ".".repeat(width)
  expect_on(List.filled(height, row[..]), arguments, expected)
}

pub fn refused(reason: Str) -> CommandResult {
  CommandResult { exit_code: 1, stderr: "lamps: refused: {reason}\n" }
}

pub fn refused_until(lamp: Str, penalty: Int) -> CommandResult {
  CommandResult {
    ..refused("no layout is readable with these faults"),
    stdout: """
      Lamps to repair, in this order:
      1. {lamp}: makes the message readable, with penalty {penalty}

      """,
  }
}

pub fn bad_input(message: Str) -> CommandResult {
  CommandResult { exit_code: 2, stderr: "lamps: {message}\n" }
}
