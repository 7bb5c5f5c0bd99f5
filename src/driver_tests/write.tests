// The driver's `write`, and the `get` that reads it back.
import server/scenarios { write_file }
import ../cue { Record }
import ../layout
import ../test_helpers/sessions { expect_session, with_driver }

test "cues are written, read, and still there in the next run" with scenarios {
  with_driver(() => {
    expect_session("stage none restored 0", [
      ("get 7", "empty"),
      ("write 7:L:12:255:3000 2:M:3:4500:8000", "ok 2"),
      ("get 7", "v1 7:L:12:255:3000"),
      ("get 2", "v1 2:M:3:4500:8000"),
      ("get 3", "empty"),
    ])
    expect_session("stage ok restored 0", [("get 7", "v1 7:L:12:255:3000")])
  })
}

test "a refused command gives its error, and the driver goes on" with scenarios {
  with_driver(() => {
    expect_session("stage none restored 0", [
      ("go", "error unknown"),
      ("write", "error missing"),
      ("write 1:X:1:0:0", "error malformed"),
      ("write 1:L:1:256:0", "error range"),
      ("write 1:L:1:1:0 1:L:2:2:0", "error duplicate"),
      ("get 10000", "error range"),
      ("get 1 2", "error malformed"),
      ("cut 5", "error missing"),
      ("get 1", "empty"),
    ])
  })
}

test "a page's last version can be written, and then it's full" with scenarios {
  with_driver(() => {
    write_file("d/pages", "0000 999999998 L 001 00000 000000 AAB4C877\n")
    expect_session("stage none restored 0", [
      ("write 0:L:1:1:0", "ok 1"),
      ("write 0:L:1:2:0", "error full"),
      ("get 0", "v999999999 0:L:1:1:0"),
    ])
  })
}

test "any cue at any version is restored, shown and written again" (record: Record) with scenarios {
  page = record.entry.page
  letter = if record.entry.kind is :light { "L" } else { "M" }
  word = "{page}:{letter}:{record.entry.target}:{record.entry.value}:{record.entry.fade}"
  is_full = record.version == 999_999_999
  with_driver(() => {
    write_file("d/stage", layout.encode_stage([record]))
    expect_session("stage ok restored 1", [
      ("get {page}", "v{record.version} {word}"),
      ("write {word}", if is_full { "error full" } else { "ok 1" }),
      ("get {page}", "v{min(record.version + 1, 999_999_999)} {word}"),
    ])
    expect_session("stage ok restored 0", [])
  })
}
