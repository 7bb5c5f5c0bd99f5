// The driver's fault drills. A `cut` of a repair is in repair.tests.
import server/scenarios { CommandResult, run_command }
import ../test_helpers/sessions { expect_session, with_driver }

test "a refused cut just gives its error, and a roomy one still exits" with scenarios {
  with_driver(() => {
    expect_session(
      "stage none restored 0",
      [("cut 0 1:L:1:256:0", "error range"), ("cut 99999999999999999999999 1:L:1:5:0", "cut")],
      exit_code: 3,
    )
    expect_session("stage ok restored 0", [("get 1", "v1 1:L:1:5:0")])
  })
}

test "the drills run after a refusal, and nothing does after a cut" with scenarios {
  with_driver(() => {
    input = "write 1:L:1:10:0 2:L:2:10:0\ncut 5 1:L:1:1:0 1:L:1:2:0\nhold\nflip 3\nerase 3\n"
      + "rewind\ncut 142 1:L:1:20:0 2:L:2:20:0\nrewind\n"
    stdout = "stage none restored 0\nok 2\nerror duplicate\nok\nok\nerror damaged\nok\ncut\n"
    expect run_command("d", input: input) == CommandResult { exit_code: 3, stdout }
    expect_session("stage ok restored 1", [
      ("list", "pages 3: 1:L:1:20:0 2:L:2:20:0 3:damaged"),
      ("get 2", "v2 2:L:2:20:0"),
    ])
  })
}
