// How the driver starts and stops: its argument, a busy folder, disk failures and kills. Its
// commands are tested in driver_tests/.
import sim
import server/scenarios {
  CommandResult, becomes_true, main_host, run_command, set_disk_fault, start_command, write_file,
}
import ./test_helpers/sessions { expect_session, with_driver }

test "anything but one argument is a usage error, and touches nothing" with scenarios {
  with_driver(() => {
    expect run_command("") == CommandResult { exit_code: 2, stderr: "usage\n" }
    expect run_command("a b") == CommandResult { exit_code: 2, stderr: "usage\n" }
    expect main_host().edit_disk(disk => disk.changes_tried) == 0
  })
}

test "a second driver is busy until the first has ended" with scenarios {
  with_driver(() => {
    first = start_command("d")
    expect becomes_true(1s, () => first.stdout() == "stage none restored 0\n")
    expect run_command("d", input: "write 9:L:1:0:0\n")
      == CommandResult { exit_code: 1, stderr: "busy\n" }

    first.close_input()
    expect first.wait_for_exit(1s) == 0
    expect_session("stage none restored 0", [("get 9", "empty")])
  })
}

test "a folder or a file that can't be opened is a storage error" with scenarios {
  with_driver(() => {
    write_file(each("d", "d/pages/in-the-way", "d/stage/in-the-way"), "x")
    expect run_command("d", input: "get 1\n") == CommandResult { exit_code: 1, stderr: "storage\n" }
  })
}

test "a folder that can't be synced is a storage error" with scenarios {
  with_driver(() => {
    main_host().edit_disk(disk => { disk.can_sync_folders = false })
    expect run_command("d", input: "write 1:L:1:9:0\n")
      == CommandResult { exit_code: 1, stderr: "storage\n" }
  })
}

test "a write that the disk fails is a storage error, and is never acknowledged" with scenarios {
  with_driver(() => {
    driver = start_command("d")
    expect becomes_true(1s, () => driver.stdout() == "stage none restored 0\n")
    set_disk_fault(each(:full, :error))
    driver.type_text("write 1:L:1:0:0\nget 1\n")
    expect driver.wait_for_exit(1s) == 1
    expect driver.stdout() == "stage none restored 0\n" and driver.stderr() == "storage\n"
  })
}

// What `get 1` and `get 500` print after this many writes of both pages.
fn scene_after(writes: Int) -> Text {
  if writes == 0 {
    "empty\nempty\n"
  } else {
    "v{writes} 1:L:1:{writes}:0\nv{writes} 500:M:2:{writes}:0\n"
  }
}

fn check_interrupted_writes(except: sim.FaultKind) {
  input = "write 1:L:1:1:0 500:M:2:1:0\nwrite 500:M:2:2:0 1:L:1:2:0\n"
  interrupted = simulate(except: [except], () => run_command("d", input: input))
  acknowledged = interrupted.stdout.count("ok 2\n")
  if interrupted.exit_code == 0 { expect acknowledged == 2 }
  if interrupted.exit_code == 1 and not interrupted.stderr.is_empty() {
    expect interrupted.stderr == "storage\n"  // The faults can lose standard error too.
  }

  reopened = run_command("d", input: "get 1\nget 500\n")
  scene = reopened.stdout.cut('\n').1 else panic("recovery printed nothing")
  expect scene == scene_after(acknowledged) or scene == scene_after(acknowledged + 1)
  expect run_command("d", input: "get 1\nget 500\n").stdout.ends_with(" restored 0\n{scene}")
}

// Disk errors and power cuts are tried apart. The run after a failed sync can't tell that what it
// reads isn't on the disk, so a later power cut may undo it (see the limits in README.md).
test "after a kill or a power cut, no scene is mixed and no ok is lost" with scenarios {
  with_driver(() => check_interrupted_writes(except: :error))
}

test "after a kill or a disk error, no scene is mixed and no ok is lost" with scenarios {
  with_driver(() => check_interrupted_writes(except: :power_loss))
}
