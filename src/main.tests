// These tests run the real main on a simulated machine.
import server/scenarios { CommandResult, run_command }

fn with_driver(scene: fn()) { scenarios.run(main, autostart: false, scene) }

test "anything but one argument is a usage error" with scenarios {
  with_driver(() => {
    expect run_command("") == CommandResult { exit_code: 2, stderr: "usage\n" }
    expect run_command("a b") == CommandResult { exit_code: 2, stderr: "usage\n" }
  })
}
