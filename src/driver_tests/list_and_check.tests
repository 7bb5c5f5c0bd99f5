// The driver's `list` and `check`.
import server/scenarios
import ../test_helpers/sessions { expect_session, with_driver }

test "list shows the cues and the damage in its range" with scenarios {
  with_driver(() => {
    expect_session("stage none restored 0", [
      ("list", "pages 0"),
      ("write 9999:L:1:0:0 2:M:3:4500:8000", "ok 2"),
      ("flip 7", "ok"),
      ("list", "pages 3: 2:M:3:4500:8000 7:damaged 9999:L:1:0:0"),
      ("list 2 7", "pages 2: 2:M:3:4500:8000 7:damaged"),
      ("list 3 6", "pages 0"),
      ("list 7 2", "error range"),
    ])
  })
}

test "check counts the cues and names the damaged pages" with scenarios {
  with_driver(() => {
    expect_session("stage none restored 0", [
      ("check", "cues 0 damaged 0"),
      ("write 40:L:1:0:0 2:M:3:4500:8000", "ok 2"),
      ("check", "cues 2 damaged 0"),
      ("flip 40", "ok"),
      ("flip 7", "ok"),
      ("check", "cues 1 damaged 2: 7 40"),
    ])
  })
}

test "check, list and repair give their errors on a new folder" with scenarios {
  with_driver(() => {
    expect_session("stage none restored 0", [
      ("check", "cues 0 damaged 0"),
      ("list", "pages 0"),
      ("check 1", "error malformed"),
      ("list 5", "error missing"),
      ("list x", "error missing"),
      ("list 1 2 3", "error malformed"),
      ("list 10000 x", "error malformed"),
      ("list 0 10000", "error range"),
      ("list 5 4", "error range"),
      ("repair 1:L:1:1:0", "error intact"),
      ("get 1", "empty"),
    ])
  })
}
