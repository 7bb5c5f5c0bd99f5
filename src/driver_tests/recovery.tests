// What the driver recovers as it starts, from the files that a drill or a bad disk left.
import server/scenarios { CommandResult, run_command, write_file }
import ../layout
import ../test_helpers/samples { light_record }
import ../test_helpers/sessions { expect_session, with_driver }

test "a torn slot is restored, a torn stage is ignored, and damage is refused" with scenarios {
  with_driver(() => {
    expect_session("stage none restored 0", [("write 7:L:12:255:3000 2:M:3:4500:8000", "ok 2")])
    expect run_command("d", input: "cut 76 7:L:12:9:0\nget 7\n")
      == CommandResult { exit_code: 3, stdout: "stage ok restored 0\ncut\n" }
    expect_session(
      "stage ok restored 1",
      [("get 7", "v2 7:L:12:9:0"), ("cut 55 7:L:12:100:0", "cut")],
      exit_code: 3,
    )
    expect_session("stage bad restored 0", [
      ("get 7", "v2 7:L:12:9:0"),
      ("flip 2", "ok"),
      ("get 2", "damaged"),
      ("write 7:L:12:1:0 2:M:3:0:0", "error damaged"),
      ("get 7", "v2 7:L:12:9:0"),
    ])
  })
}

test "a cut between two slots is finished by recovery" with scenarios {
  with_driver(() => {
    expect_session(
      "stage none restored 0",
      [("cut 142 9999:M:512:65535:999999 0:L:1:0:0", "cut")],
      exit_code: 3,
    )
    expect_session("stage ok restored 1", [
      ("get 0", "v1 0:L:1:0:0"),
      ("get 9999", "v1 9999:M:512:65535:999999"),
    ])
  })
}

test "the largest batch is recovered, and its last page is repaired and erased" with scenarios {
  largest = List.filled_by(64, at => "{63 - at}:L:1:5:0").join(" ")
  with_driver(() => {
    expect_session(
      "stage none restored 0",
      [
        ("write 64:L:1:5:0 {largest}", "error range"),
        ("check", "cues 0 damaged 0"),
        ("cut 2765 {largest}", "cut"),
      ],
      exit_code: 3,
    )
    expect_session("stage ok restored 64", [
      ("check", "cues 64 damaged 0"),
      ("list 62 64", "pages 2: 62:L:1:5:0 63:L:1:5:0"),
      ("rewind", "ok"),
      ("flip 63", "ok"),
    ])
    expect_session(
      "stage none restored 0",
      [("get 63", "damaged"), ("cut 98 repair 63:L:1:9:0", "cut")],
      exit_code: 3,
    )
    expect_session(
      "stage bad restored 0",
      [("get 63", "damaged"), ("cut 99 repair 63:L:1:9:0", "cut")],
      exit_code: 3,
    )
    expect_session("stage ok restored 1", [
      ("get 63", "v1 63:L:1:9:0"),
      ("erase 63", "ok 1"),
      ("flip 63", "ok"),
      ("check", "cues 63 damaged 1: 63"),
    ])
    expect_session("stage ok restored 1", [
      ("get 63", "empty"),
      ("write 63:M:2:700:0", "ok 1"),
      ("get 63", "v2 63:M:2:700:0"),
    ])
  })
}

test "a stale stage repairs damage, and leaves a newer page alone" with scenarios {
  with_driver(() => {
    expect_session("stage none restored 0", [
      ("write 1:L:1:10:0 2:M:2:20:0", "ok 2"),
      ("hold", "ok"),
      ("write 1:L:1:99:5", "ok 1"),
      ("rewind", "ok"),
      ("flip 2", "ok"),
    ])
    expect_session("stage ok restored 1", [("get 1", "v2 1:L:1:99:5"), ("get 2", "v1 2:M:2:20:0")])
  })
}

test "junk in the files damages only its own page" with scenarios {
  with_driver(() => {
    write_file("d/pages", "0000 0000")
    write_file("d/stage", "junk\n")
    expect_session("stage bad restored 0", [
      ("get 0", "damaged"),
      ("get 1", "empty"),
      ("write 01:L:001:5:0", "ok 1"),
      ("get 1", "v1 1:L:1:5:0"),
      ("get 0", "damaged"),
    ])
  })
}

test "a stage with a record beside an erasure is bad, and neither is copied" with scenarios {
  with_driver(() => {
    write_file("d/pages", "0000 000000002 L 001 00010 000000 B4B255C3\n")
    write_file(
      "d/stage",
      "0000 000000002 - --- ----- ------ EFFA349B\n0001 000000001 L 001 00020 000000 2A7C84F2\n"
        + "END 5497536E\n",
    )
    expect_session("stage bad restored 0", [("list", "pages 1: 0:L:1:10:0")])
  })
}

// The entries for this many pages from 0, all at one level.
fn lights_at(level: Int, count: Size) -> Text {
  List.filled_by(count, page => "{page}:L:1:{level}:0").join(" ")
}

test "what's left of an abandoned batch isn't completed by the next one" with scenarios {
  pages = List.filled_by(13, page => layout.encode_record(light_record(page, 1, 10))).join([])
  abandoned = layout.encode_stage(
    List.filled_by(14, page => light_record(page, if page < 13 { 2 } else { 1 }, 20))
  )
  old_list = "pages 13: {lights_at(10, 13)}"
  batch = "{lights_at(20, 12)} 12:L:1:30:0"
  with_driver(() => {
    write_file("d/pages", pages)
    write_file("d/stage", concat([pages[..512], abandoned[512..]]))
    expect_session(
      "stage bad restored 0",
      [("list", old_list), ("erase 13", "ok 0"), ("cut 512 {batch}", "cut")],
      exit_code: 3,
    )
    expect_session("stage bad restored 0", [
      ("list", old_list),
      ("get 13", "empty"),
      ("write {batch}", "ok 13"),
    ])
    expect_session("stage ok restored 0", [
      ("get 11", "v2 11:L:1:20:0"),
      ("get 12", "v2 12:L:1:30:0"),
      ("get 13", "empty"),
      ("check", "cues 13 damaged 0"),
    ])
  })
}
