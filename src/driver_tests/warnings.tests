// The losses that README.md's limits warn of, and its remedies, so that what it says stays true.
// Those of a failed sync are in crash_tests/writes.tests, and that of a new folder in
// folders.tests.
import server/scenarios {
  CommandResult, read_file_bytes, remove_file, run_command, set_disk_fault, write_file,
}
import ../test_helpers/sessions { expect_session, with_driver }

test "a stale stage brings an old cue back over damage, and a version is used twice"
    with scenarios {
  with_driver(() => {
    expect_session("stage none restored 0", [
      ("write 1:L:1:9:0 2:L:2:7:0", "ok 2"),
      ("hold", "ok"),
      ("write 1:L:1:10:0 3:L:3:8:0", "ok 2"),
      ("rewind", "ok"),
      ("flip 1", "ok"),
    ])
    expect_session("stage ok restored 1", [
      ("get 1", "v1 1:L:1:9:0"),
      ("get 3", "v1 3:L:3:8:0"),
      ("write 1:L:1:11:0", "ok 1"),
      ("get 1", "v2 1:L:1:11:0"),
    ])
  })
}

test "a stale stage from before a repair brings the old cue back over it" with scenarios {
  with_driver(() => {
    expect_session("stage none restored 0", [
      ("write 1:L:1:9:0", "ok 1"),
      ("write 1:L:1:10:0", "ok 1"),
      ("hold", "ok"),
      ("flip 1", "ok"),
      ("repair 1:L:1:99:0", "ok 1"),
      ("rewind", "ok"),
    ])
    expect_session("stage ok restored 1", [("get 1", "v2 1:L:1:10:0")])
  })
}

test "a stale stage brings an erased cue back over damage, or erases a repair" with scenarios {
  with_driver(() => {
    expect_session("stage none restored 0", [
      ("write 1:L:1:9:0", "ok 1"),
      ("hold", "ok"),
      ("erase 1", "ok 1"),
      ("rewind", "ok"),
      ("flip 1", "ok"),
    ])
    expect_session("stage ok restored 1", [
      ("get 1", "v1 1:L:1:9:0"),
      ("erase 1", "ok 1"),
      ("hold", "ok"),
      ("flip 1", "ok"),
      ("repair 1:L:1:99:0", "ok 1"),
      ("rewind", "ok"),
    ])
    expect_session("stage ok restored 1", [("get 1", "empty")])
  })
}

test "a bad stage can leave half a scene that check passes, until it's sent again" with scenarios {
  with_driver(() => {
    write_file(
      "d/pages",
      "0000 000000002 L 001 00020 000000 5F85EEC0\n0001 000000001 L 002 00010 000000 D0365588\n",
    )
    write_file(
      "d/stage",
      "0000 000000002 L 001 00020 000000 5F85EEC0\n0001 000000002 L 002 X0020 000000 401F6C68\n"
        + "END 065DE000\n",
    )
    expect_session("stage bad restored 0", [
      ("list", "pages 2: 0:L:1:20:0 1:L:2:10:0"),
      ("check", "cues 2 damaged 0"),
      ("write 0:L:1:20:0 1:L:2:20:0", "ok 2"),
      ("get 0", "v3 0:L:1:20:0"),
      ("get 1", "v2 1:L:2:20:0"),
    ])
  })
}

test "if there's no room for a staged batch's slots, nothing opens until there is" with scenarios {
  with_driver(() => {
    expect_session(
      "stage none restored 0",
      [("write 1:L:1:9:0", "ok 1"), ("cut 56 9999:L:1:5:0", "cut")],
      exit_code: 3,
    )
    set_disk_fault(:full)
    for _ in 0..2 {
      expect run_command("d", input: "get 1\n")
        == CommandResult { exit_code: 1, stderr: "storage\n" }
    }

    set_disk_fault(:ok)
    expect_session("stage ok restored 1", [
      ("get 1", "v1 1:L:1:9:0"),
      ("get 9999", "v1 9999:L:1:5:0"),
    ])
  })
}

type Loss = sector_zeroed | file_cut_short | file_deleted

test "a cue whose slot is zeroed or gone reads as empty, until it's written again" with scenarios {
  with_driver(() => {
    expect_session(
      "stage none restored 0",
      [("write 0:L:1:9:0 1:L:2:9:0", "ok 2"), ("cut 76 0:L:1:5:0", "cut")],
      exit_code: 3,
    )
    pages = read_file_bytes("d/pages") else panic("the driver made no pages")
    match each(Loss.all) {
      :sector_zeroed => write_file("d/pages", List.filled(pages.size, u8(0)))
      :file_cut_short => write_file("d/pages", pages[..43])
      :file_deleted => remove_file("d/pages")
    }

    expect_session("stage ok restored 1", [
      ("check", "cues 1 damaged 0"),
      ("list", "pages 1: 0:L:1:5:0"),
      ("get 1", "empty"),
      ("write 1:L:2:9:0", "ok 1"),
      ("get 1", "v1 1:L:2:9:0"),
    ])
  })
}
