// The driver's `erase`.
import server/scenarios { write_file }
import ../test_helpers/sessions { expect_output, expect_session, with_driver }

test "an erased cue is gone, and still gone in the next run" with scenarios {
  with_driver(() => {
    expect_session("stage none restored 0", [
      ("write 7:L:12:255:3000 2:M:3:4500:8000 9:L:1:0:0", "ok 3"),
      ("check", "cues 3 damaged 0"),
      ("erase 7", "ok 1"),
      ("get 7", "empty"),
      ("get 2", "v1 2:M:3:4500:8000"),
      ("list", "pages 2: 2:M:3:4500:8000 9:L:1:0:0"),
      ("check", "cues 2 damaged 0"),
      ("write 4:L:5:6:7", "ok 1"),
    ])
    expect_session("stage ok restored 0", [
      ("get 7", "empty"),
      ("list", "pages 3: 2:M:3:4500:8000 4:L:5:6:7 9:L:1:0:0"),
      ("erase 7", "ok 0"),
      ("list 7 7", "pages 0"),
    ])
  })
}

test "an erase of an empty page is ok 0, and the first and last pages can be erased"
    with scenarios {
  with_driver(() => {
    expect_session("stage none restored 0", [
      ("erase 5", "ok 0"),
      ("erase 9999", "ok 0"),
      ("get 5", "empty"),
      ("check", "cues 0 damaged 0"),
    ])
    expect_session("stage none restored 0", [
      ("write 0:L:1:1:1 9999:M:512:65535:999999", "ok 2"),
      ("erase 0000", "ok 1"),
      ("  erase   9999 ", "ok 1"),
      ("erase 9999", "ok 0"),
      ("list", "pages 0"),
      ("check", "cues 0 damaged 0"),
    ])
  })
}

test "a damaged page has to be repaired before it's erased" with scenarios {
  with_driver(() => {
    write_file(
      "d/pages",
      [
        "0000 000000003 L 001 00009 000000 68090B38\n",
        "0001 000000025 M 002 04501 008000 969EAF29\n",
        "0002 000000007 L 003 00009 000000 CFB96FB0\n",
      ].join(""),
    )
    expect_session("stage none restored 0", [
      ("erase 1", "error damaged"),
      ("erase 0", "ok 1"),
      ("list", "pages 2: 1:damaged 2:L:3:9:0"),
      ("repair 1:M:2:4500:8000", "ok 1"),
      ("erase 1", "ok 1"),
      ("get 1", "empty"),
      ("get 2", "v7 2:L:3:9:0"),
      ("check", "cues 1 damaged 0"),
    ])
  })
}

test "an erase that's refused leaves the cue" with scenarios {
  with_driver(() => {
    expect_output(
      "write 1:L:1:9:0\nerase\nerase x\nerase -1\nerase 1 2\nerase 1:L:1:9:0\nerase 10000\n"
        + "erase 10000 1\nErase 1\ncut 10 erase 1\nget 1\nerase 1",
      "stage none restored 0\nok 1\nerror missing\nerror malformed\nerror malformed\n"
        + "error malformed\nerror malformed\nerror range\nerror malformed\nerror unknown\n"
        + "error malformed\nv1 1:L:1:9:0\nerror unfinished\n",
    )
    expect_session("stage ok restored 0", [("get 1", "v1 1:L:1:9:0")])
  })
}

test "a page at its last version can be erased, and is still full" with scenarios {
  with_driver(() => {
    write_file("d/pages", "0000 999999999 L 001 00001 000000 22155FAA\n")
    expect_session("stage none restored 0", [
      ("erase 0", "ok 1"),
      ("write 0:L:1:2:0", "error full"),
      ("get 0", "empty"),
      ("erase 0", "ok 0"),
      ("write 1:L:1:5:0", "ok 1"),
      ("erase 1", "ok 1"),
      ("write 1:L:1:6:0", "ok 1"),
      ("get 1", "v2 1:L:1:6:0"),
    ])
  })
}

test "damage to a page that was just erased is mended to empty" with scenarios {
  with_driver(() => {
    expect_session("stage none restored 0", [
      ("write 1:L:1:9:0", "ok 1"),
      ("erase 1", "ok 1"),
      ("flip 1", "ok"),
      ("get 1", "damaged"),
    ])
    expect_session("stage ok restored 1", [("get 1", "empty")])
  })
}

test "a stale stage neither brings an erased cue back nor erases its successor" with scenarios {
  with_driver(() => {
    expect_session("stage none restored 0", [
      ("write 1:L:1:9:0", "ok 1"),
      ("hold", "ok"),
      ("erase 1", "ok 1"),
      ("rewind", "ok"),
    ])
    expect_session("stage ok restored 0", [
      ("get 1", "empty"),
      ("hold", "ok"),
      ("write 1:L:1:10:0", "ok 1"),
      ("rewind", "ok"),
    ])
    expect_session("stage ok restored 0", [
      ("get 1", "v2 1:L:1:10:0"),
      ("erase 1", "ok 1"),
      ("hold", "ok"),
      ("write 1:L:1:11:0", "ok 1"),
      ("rewind", "ok"),
    ])
    expect_session("stage ok restored 0", [("get 1", "v3 1:L:1:11:0")])
  })
}
