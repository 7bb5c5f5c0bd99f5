// The driver's `repair`.
import server/scenarios { write_file }
import ../test_helpers/sessions { expect_output, expect_session, with_driver }

// Page 1 is one byte away from its record at version 5.
const one_damaged_page = [
  "0000 000000003 L 012 00255 003000 C8CD0B91\n",
  "X001 000000005 M 003 04500 008000 0135BD41\n",
  "0002 000000002 L 007 00040 000000 6DAE9BD7\n",
].join("")

test "a scene is sent again by repair, and only its damaged page starts again" with scenarios {
  with_driver(() => {
    write_file("d/pages", one_damaged_page)
    expect_session("stage none restored 0", [
      ("check", "cues 2 damaged 1: 1"),
      ("list", "pages 3: 0:L:12:255:3000 1:damaged 2:L:7:40:0"),
      ("write 1:M:3:4500:8000", "error damaged"),
      ("repair 4:L:9:10:0 1:M:3:4500:8000 0:L:12:200:3000", "ok 3"),
      ("get 0", "v4 0:L:12:200:3000"),
      ("get 1", "v1 1:M:3:4500:8000"),
      ("get 2", "v2 2:L:7:40:0"),
      ("get 4", "v1 4:L:9:10:0"),
      ("check", "cues 4 damaged 0"),
    ])
    expect_session("stage ok restored 0", [
      ("repair 1:M:3:4500:8000", "error intact"),
      ("write 1:M:3:0:500", "ok 1"),
      ("get 1", "v2 1:M:3:0:500"),
      ("flip 1", "ok"),
      ("repair 1:M:3:70:500", "ok 1"),
      ("get 1", "v1 1:M:3:70:500"),
      ("list 1 4", "pages 3: 1:M:3:70:500 2:L:7:40:0 4:L:9:10:0"),
    ])
  })
}

test "a repair leaves the damage that it doesn't name" with scenarios {
  with_driver(() => {
    expect_session("stage none restored 0", [
      ("write 0:L:1:0:0 40:L:2:5:0 9999:M:512:65535:999999", "ok 3"),
      ("flip 9999", "ok"),
      ("flip 7", "ok"),
      ("flip 40", "ok"),
      ("check", "cues 1 damaged 3: 7 40 9999"),
      ("list 007 40", "pages 2: 7:damaged 40:damaged"),
      ("list 8 39", "pages 0"),
      ("repair 9999:M:512:65535:999999 7:L:3:3:3", "ok 2"),
      ("list 9999 9999", "pages 1: 9999:M:512:65535:999999"),
      ("check", "cues 3 damaged 1: 40"),
    ])
  })
}

test "a repair's failures win in order, and a damaged page is never full" with scenarios {
  with_driver(() => {
    write_file(
      "d/pages",
      "0000 999999999 L 001 00001 000000 22155FAA\nX001 999999999 L 002 00002 000000 0402E1C7\n",
    )
    expect_session("stage none restored 0", [
      ("repair", "error missing"),
      ("repair 1:L:2:256:0 2:X:1:0:0", "error malformed"),
      ("repair 1:L:2:256:0", "error range"),
      ("repair 3:L:1:1:0 3:L:1:2:0", "error duplicate"),
      ("repair 0:L:1:5:0", "error intact"),
      ("repair 0:L:1:5:0 1:L:2:6:0", "error full"),
      ("list", "pages 2: 0:L:1:1:0 1:damaged"),
      ("repair 1:L:2:6:0", "ok 1"),
      ("get 1", "v1 1:L:2:6:0"),
    ])
  })
}

test "a cut repair is refused as a repair is, or else stops the driver" with scenarios {
  with_driver(() => {
    write_file("d/pages", one_damaged_page)
    expect_session(
      "stage none restored 0",
      [
        ("cut 9 repair", "error missing"),
        ("cut 9 repair 0:L:12:1:0", "error intact"),
        ("cut 9 1:M:3:100:0", "error damaged"),
        ("cut 0 repair 0:L:12:1:0 1:M:3:100:0", "cut"),
      ],
      exit_code: 3,
    )
    expect_session(
      "stage none restored 0",
      [
        ("get 0", "v3 0:L:12:255:3000"),
        ("get 1", "damaged"),
        ("cut 100000 repair 0:L:12:1:0 1:M:3:100:0", "cut"),
      ],
      exit_code: 3,
    )
    expect_output(
      "get 0\nget 1\nflip 2\ncheck\nrepair 2:L:7:40:0",
      "stage ok restored 0\nv4 0:L:12:1:0\nv1 1:M:3:100:0\nok\ncues 2 damaged 1: 2\n"
        + "error unfinished\n",
    )
  })
}
