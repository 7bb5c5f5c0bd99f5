// Runs the real driver on a simulated machine.
import server/scenarios { CommandResult, run_command }
import ../main as driver

pub fn with_driver(scene: fn()) { scenarios.run(driver.main, autostart: false, scene) }

// Runs the driver on the folder d. Each exchange is an input line and its answer.
pub fn expect_session(greeting: Str, exchanges: [(Str, Str)], exit_code: Int = 0) {
  input = exchanges.map(((line, _)) => "{line}\n").join("")
  answers = exchanges.map(((_, answer)) => "{answer}\n").join("")
  expect run_command("d", input: input)
    == CommandResult { exit_code, stdout: "{greeting}\n{answers}" }
}

// Runs the driver on the folder d, with input that may end partway through a line.
pub fn expect_output(input: Str, stdout: Str) {
  expect run_command("d", input: input) == CommandResult { stdout }
}
