// These tests run the real main on a simulated machine.
import server/scenarios { CommandResult, run_command }

fn with_files(scene: fn()) {
  files = [("map", ".x\n*.\n"), ("ragged", "..\n.\n")]
  scenarios.run(main, autostart: false, files: files.map(x => (x.0, x.1.bytes)), scene)
}

test "only the stuck-on lamps of an idle board are lit" with scenarios {
  with_files(() => {
    expect run_command("map") == CommandResult { stdout: "..\n#.\n" }
  })
}

fn bad_input(message: Str) -> CommandResult {
  CommandResult { exit_code: 2, stderr: "lamps: {message}\n" }
}

test "bad input exits with 2" with scenarios {
  with_files(() => {
    expect run_command("absent") == bad_input("absent: no such file or folder")
    expect run_command("ragged") == bad_input("ragged:2: this row is 1 wide, but the first is 2")
  })
}
