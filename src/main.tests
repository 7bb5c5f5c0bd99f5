// These tests run the real main on a simulated machine.
import sim
import server/scenarios {
  CommandResult, becomes_true, main_host, read_file, read_file_bytes, run_command, set_disk_fault,
  start_command, write_file,
}
import ./cue { Record }
import ./layout
import ./test_helpers/samples { light_record }

fn with_driver(scene: fn()) { scenarios.run(main, autostart: false, scene) }

// Runs the driver on the folder d. Each exchange is an input line and its answer.
fn expect_session(greeting: Str, exchanges: [(Str, Str)], exit_code: Int = 0) {
  input = exchanges.map(((line, _)) => "{line}\n").join("")
  answers = exchanges.map(((_, answer)) => "{answer}\n").join("")
  expect run_command("d", input: input)
    == CommandResult { exit_code, stdout: "{greeting}\n{answers}" }
}

// Runs the driver on the folder d, with input that may end partway through a line.
fn expect_output(input: Str, stdout: Str) {
  expect run_command("d", input: input) == CommandResult { stdout }
}

test "anything but one argument is a usage error, and touches nothing" with scenarios {
  with_driver(() => {
    expect run_command("") == CommandResult { exit_code: 2, stderr: "usage\n" }
    expect run_command("a b") == CommandResult { exit_code: 2, stderr: "usage\n" }
    expect main_host().edit_disk(disk => disk.changes_tried) == 0
  })
}

test "cues are written, read, and still there in the next run" with scenarios {
  with_driver(() => {
    expect_session("stage none restored 0", [
      ("get 7", "empty"),
      ("write 7:L:12:255:3000 2:M:3:4500:8000", "ok 2"),
      ("get 7", "v1 7:L:12:255:3000"),
      ("get 2", "v1 2:M:3:4500:8000"),
      ("get 3", "empty"),
    ])
    expect_session("stage ok restored 0", [("get 7", "v1 7:L:12:255:3000")])
  })
}

test "a torn slot is restored, a torn stage is ignored, and damage is refused" with scenarios {
  with_driver(() => {
    expect_session("stage none restored 0", [("write 7:L:12:255:3000 2:M:3:4500:8000", "ok 2")])
    expect run_command("d", input: "cut 76 7:L:12:9:0\nget 7\n")
      == CommandResult { exit_code: 3, stdout: "stage ok restored 0\ncut\n" }
    expect_session(
      "stage ok restored 1",
      [("get 7", "v2 7:L:12:9:0"), ("cut 55 7:L:12:100:0", "cut")],
      exit_code: 3,
    )
    expect_session("stage bad restored 0", [
      ("get 7", "v2 7:L:12:9:0"),
      ("flip 2", "ok"),
      ("get 2", "damaged"),
      ("write 7:L:12:1:0 2:M:3:0:0", "error damaged"),
      ("get 7", "v2 7:L:12:9:0"),
    ])
  })
}

test "a stale stage repairs damage, and leaves a newer page alone" with scenarios {
  with_driver(() => {
    expect_session("stage none restored 0", [
      ("write 1:L:1:10:0 2:M:2:20:0", "ok 2"),
      ("hold", "ok"),
      ("write 1:L:1:99:5", "ok 1"),
      ("rewind", "ok"),
      ("flip 2", "ok"),
    ])
    expect_session("stage ok restored 1", [("get 1", "v2 1:L:1:99:5"), ("get 2", "v1 2:M:2:20:0")])
  })
}

test "a cut between two slots is finished by recovery" with scenarios {
  with_driver(() => {
    expect_session(
      "stage none restored 0",
      [("cut 142 9999:M:512:65535:999999 0:L:1:0:0", "cut")],
      exit_code: 3,
    )
    expect_session("stage ok restored 1", [
      ("get 0", "v1 0:L:1:0:0"),
      ("get 9999", "v1 9999:M:512:65535:999999"),
    ])
  })
}

// The entries for this many pages from 0, all at one level.
fn lights_at(level: Int, count: Size) -> Text {
  List.filled_by(count, page => "{page}:L:1:{level}:0").join(" ")
}

test "what's left of an abandoned batch isn't completed by the next one" with scenarios {
  pages = List.filled_by(13, page => layout.encode_record(light_record(page, 1, 10))).join([])
  abandoned = layout.encode_stage(
    List.filled_by(14, page => light_record(page, if page < 13 { 2 } else { 1 }, 20))
  )
  old_list = "pages 13: {lights_at(10, 13)}"
  batch = "{lights_at(20, 12)} 12:L:1:30:0"
  with_driver(() => {
    write_file("d/pages", pages)
    write_file("d/stage", concat([pages[..512], abandoned[512..]]))
    expect_session(
      "stage bad restored 0",
      [("list", old_list), ("erase 13", "ok 0"), ("cut 512 {batch}", "cut")],
      exit_code: 3,
    )
    expect_session("stage bad restored 0", [
      ("list", old_list),
      ("get 13", "empty"),
      ("write {batch}", "ok 13"),
    ])
    expect_session("stage ok restored 0", [
      ("get 11", "v2 11:L:1:20:0"),
      ("get 12", "v2 12:L:1:30:0"),
      ("get 13", "empty"),
      ("check", "cues 13 damaged 0"),
    ])
  })
}

test "a refused cut just gives its error, and a roomy one still exits" with scenarios {
  with_driver(() => {
    expect_session(
      "stage none restored 0",
      [("cut 0 1:L:1:256:0", "error range"), ("cut 99999999999999999999999 1:L:1:5:0", "cut")],
      exit_code: 3,
    )
    expect_session("stage ok restored 0", [("get 1", "v1 1:L:1:5:0")])
  })
}

test "the drills run after a refusal, and nothing does after a cut" with scenarios {
  with_driver(() => {
    input = "write 1:L:1:10:0 2:L:2:10:0\ncut 5 1:L:1:1:0 1:L:1:2:0\nhold\nflip 3\nerase 3\n"
      + "rewind\ncut 142 1:L:1:20:0 2:L:2:20:0\nrewind\n"
    stdout = "stage none restored 0\nok 2\nerror duplicate\nok\nok\nerror damaged\nok\ncut\n"
    expect run_command("d", input: input) == CommandResult { exit_code: 3, stdout }
    expect_session("stage ok restored 1", [
      ("list", "pages 3: 1:L:1:20:0 2:L:2:20:0 3:damaged"),
      ("get 2", "v2 2:L:2:20:0"),
    ])
  })
}

test "a refused command gives its error, and the driver goes on" with scenarios {
  with_driver(() => {
    expect_session("stage none restored 0", [
      ("go", "error unknown"),
      ("write", "error missing"),
      ("write 1:X:1:0:0", "error malformed"),
      ("write 1:L:1:256:0", "error range"),
      ("write 1:L:1:1:0 1:L:2:2:0", "error duplicate"),
      ("get 10000", "error range"),
      ("get 1 2", "error malformed"),
      ("cut 5", "error missing"),
      ("get 1", "empty"),
    ])
  })
}

test "junk in the files damages only its own page" with scenarios {
  with_driver(() => {
    write_file("d/pages", "0000 0000")
    write_file("d/stage", "junk\n")
    expect_session("stage bad restored 0", [
      ("get 0", "damaged"),
      ("get 1", "empty"),
      ("write 01:L:001:5:0", "ok 1"),
      ("get 1", "v1 1:L:1:5:0"),
      ("get 0", "damaged"),
    ])
  })
}

test "list shows the cues and the damage in its range" with scenarios {
  with_driver(() => {
    expect_session("stage none restored 0", [
      ("list", "pages 0"),
      ("write 9999:L:1:0:0 2:M:3:4500:8000", "ok 2"),
      ("flip 7", "ok"),
      ("list", "pages 3: 2:M:3:4500:8000 7:damaged 9999:L:1:0:0"),
      ("list 2 7", "pages 2: 2:M:3:4500:8000 7:damaged"),
      ("list 3 6", "pages 0"),
      ("list 7 2", "error range"),
    ])
  })
}

test "check counts the cues and names the damaged pages" with scenarios {
  with_driver(() => {
    expect_session("stage none restored 0", [
      ("check", "cues 0 damaged 0"),
      ("write 40:L:1:0:0 2:M:3:4500:8000", "ok 2"),
      ("check", "cues 2 damaged 0"),
      ("flip 40", "ok"),
      ("flip 7", "ok"),
      ("check", "cues 1 damaged 2: 7 40"),
    ])
  })
}

// Page 1 is one byte away from its record at version 5.
const one_damaged_page = [
  "0000 000000003 L 012 00255 003000 C8CD0B91\n",
  "X001 000000005 M 003 04500 008000 0135BD41\n",
  "0002 000000002 L 007 00040 000000 6DAE9BD7\n",
].join("")

test "a scene is sent again by repair, and only its damaged page starts again" with scenarios {
  with_driver(() => {
    write_file("d/pages", one_damaged_page)
    expect_session("stage none restored 0", [
      ("check", "cues 2 damaged 1: 1"),
      ("list", "pages 3: 0:L:12:255:3000 1:damaged 2:L:7:40:0"),
      ("write 1:M:3:4500:8000", "error damaged"),
      ("repair 4:L:9:10:0 1:M:3:4500:8000 0:L:12:200:3000", "ok 3"),
      ("get 0", "v4 0:L:12:200:3000"),
      ("get 1", "v1 1:M:3:4500:8000"),
      ("get 2", "v2 2:L:7:40:0"),
      ("get 4", "v1 4:L:9:10:0"),
      ("check", "cues 4 damaged 0"),
    ])
    expect_session("stage ok restored 0", [
      ("repair 1:M:3:4500:8000", "error intact"),
      ("write 1:M:3:0:500", "ok 1"),
      ("get 1", "v2 1:M:3:0:500"),
      ("flip 1", "ok"),
      ("repair 1:M:3:70:500", "ok 1"),
      ("get 1", "v1 1:M:3:70:500"),
      ("list 1 4", "pages 3: 1:M:3:70:500 2:L:7:40:0 4:L:9:10:0"),
    ])
  })
}

test "check, list and repair give their errors on a new folder" with scenarios {
  with_driver(() => {
    expect_session("stage none restored 0", [
      ("check", "cues 0 damaged 0"),
      ("list", "pages 0"),
      ("check 1", "error malformed"),
      ("list 5", "error missing"),
      ("list x", "error missing"),
      ("list 1 2 3", "error malformed"),
      ("list 10000 x", "error malformed"),
      ("list 0 10000", "error range"),
      ("list 5 4", "error range"),
      ("repair 1:L:1:1:0", "error intact"),
      ("get 1", "empty"),
    ])
  })
}

test "a repair leaves the damage that it doesn't name" with scenarios {
  with_driver(() => {
    expect_session("stage none restored 0", [
      ("write 0:L:1:0:0 40:L:2:5:0 9999:M:512:65535:999999", "ok 3"),
      ("flip 9999", "ok"),
      ("flip 7", "ok"),
      ("flip 40", "ok"),
      ("check", "cues 1 damaged 3: 7 40 9999"),
      ("list 007 40", "pages 2: 7:damaged 40:damaged"),
      ("list 8 39", "pages 0"),
      ("repair 9999:M:512:65535:999999 7:L:3:3:3", "ok 2"),
      ("list 9999 9999", "pages 1: 9999:M:512:65535:999999"),
      ("check", "cues 3 damaged 1: 40"),
    ])
  })
}

test "a repair's failures win in order, and a damaged page is never full" with scenarios {
  with_driver(() => {
    write_file(
      "d/pages",
      "0000 999999999 L 001 00001 000000 22155FAA\nX001 999999999 L 002 00002 000000 0402E1C7\n",
    )
    expect_session("stage none restored 0", [
      ("repair", "error missing"),
      ("repair 1:L:2:256:0 2:X:1:0:0", "error malformed"),
      ("repair 1:L:2:256:0", "error range"),
      ("repair 3:L:1:1:0 3:L:1:2:0", "error duplicate"),
      ("repair 0:L:1:5:0", "error intact"),
      ("repair 0:L:1:5:0 1:L:2:6:0", "error full"),
      ("list", "pages 2: 0:L:1:1:0 1:damaged"),
      ("repair 1:L:2:6:0", "ok 1"),
      ("get 1", "v1 1:L:2:6:0"),
    ])
  })
}

test "a cut repair is refused as a repair is, or else stops the driver" with scenarios {
  with_driver(() => {
    write_file("d/pages", one_damaged_page)
    expect_session(
      "stage none restored 0",
      [
        ("cut 9 repair", "error missing"),
        ("cut 9 repair 0:L:12:1:0", "error intact"),
        ("cut 9 1:M:3:100:0", "error damaged"),
        ("cut 0 repair 0:L:12:1:0 1:M:3:100:0", "cut"),
      ],
      exit_code: 3,
    )
    expect_session(
      "stage none restored 0",
      [
        ("get 0", "v3 0:L:12:255:3000"),
        ("get 1", "damaged"),
        ("cut 100000 repair 0:L:12:1:0 1:M:3:100:0", "cut"),
      ],
      exit_code: 3,
    )
    expect_output(
      "get 0\nget 1\nflip 2\ncheck\nrepair 2:L:7:40:0",
      "stage ok restored 0\nv4 0:L:12:1:0\nv1 1:M:3:100:0\nok\ncues 2 damaged 1: 2\n"
        + "error unfinished\n",
    )
  })
}

// This shows a loss that README.md warns of, so that its warning stays true.
test "a stale stage from before a repair brings the old cue back over it" with scenarios {
  with_driver(() => {
    expect_session("stage none restored 0", [
      ("write 1:L:1:9:0", "ok 1"),
      ("write 1:L:1:10:0", "ok 1"),
      ("hold", "ok"),
      ("flip 1", "ok"),
      ("repair 1:L:1:99:0", "ok 1"),
      ("rewind", "ok"),
    ])
    expect_session("stage ok restored 1", [("get 1", "v2 1:L:1:10:0")])
  })
}

// This shows a loss that README.md warns of, and that its advice puts it right.
test "a bad stage can leave half a scene that check passes, until it's sent again" with scenarios {
  with_driver(() => {
    write_file(
      "d/pages",
      "0000 000000002 L 001 00020 000000 5F85EEC0\n0001 000000001 L 002 00010 000000 D0365588\n",
    )
    write_file(
      "d/stage",
      "0000 000000002 L 001 00020 000000 5F85EEC0\n0001 000000002 L 002 X0020 000000 401F6C68\n"
        + "END 065DE000\n",
    )
    expect_session("stage bad restored 0", [
      ("list", "pages 2: 0:L:1:20:0 1:L:2:10:0"),
      ("check", "cues 2 damaged 0"),
      ("write 0:L:1:20:0 1:L:2:20:0", "ok 2"),
      ("get 0", "v3 0:L:1:20:0"),
      ("get 1", "v2 1:L:2:20:0"),
    ])
  })
}

test "an erased cue is gone, and still gone in the next run" with scenarios {
  with_driver(() => {
    expect_session("stage none restored 0", [
      ("write 7:L:12:255:3000 2:M:3:4500:8000 9:L:1:0:0", "ok 3"),
      ("check", "cues 3 damaged 0"),
      ("erase 7", "ok 1"),
      ("get 7", "empty"),
      ("get 2", "v1 2:M:3:4500:8000"),
      ("list", "pages 2: 2:M:3:4500:8000 9:L:1:0:0"),
      ("check", "cues 2 damaged 0"),
      ("write 4:L:5:6:7", "ok 1"),
    ])
    expect_session("stage ok restored 0", [
      ("get 7", "empty"),
      ("list", "pages 3: 2:M:3:4500:8000 4:L:5:6:7 9:L:1:0:0"),
      ("erase 7", "ok 0"),
      ("list 7 7", "pages 0"),
    ])
  })
}

test "an erase of an empty page is ok 0, and the first and last pages can be erased"
    with scenarios {
  with_driver(() => {
    expect_session("stage none restored 0", [
      ("erase 5", "ok 0"),
      ("erase 9999", "ok 0"),
      ("get 5", "empty"),
      ("check", "cues 0 damaged 0"),
    ])
    expect_session("stage none restored 0", [
      ("write 0:L:1:1:1 9999:M:512:65535:999999", "ok 2"),
      ("erase 0000", "ok 1"),
      ("  erase   9999 ", "ok 1"),
      ("erase 9999", "ok 0"),
      ("list", "pages 0"),
      ("check", "cues 0 damaged 0"),
    ])
  })
}

test "a damaged page has to be repaired before it's erased" with scenarios {
  with_driver(() => {
    write_file(
      "d/pages",
      [
        "0000 000000003 L 001 00009 000000 68090B38\n",
        "0001 000000025 M 002 04501 008000 969EAF29\n",
        "0002 000000007 L 003 00009 000000 CFB96FB0\n",
      ].join(""),
    )
    expect_session("stage none restored 0", [
      ("erase 1", "error damaged"),
      ("erase 0", "ok 1"),
      ("list", "pages 2: 1:damaged 2:L:3:9:0"),
      ("repair 1:M:2:4500:8000", "ok 1"),
      ("erase 1", "ok 1"),
      ("get 1", "empty"),
      ("get 2", "v7 2:L:3:9:0"),
      ("check", "cues 1 damaged 0"),
    ])
  })
}

test "an erase that's refused leaves the cue" with scenarios {
  with_driver(() => {
    expect_output(
      "write 1:L:1:9:0\nerase\nerase x\nerase -1\nerase 1 2\nerase 1:L:1:9:0\nerase 10000\n"
        + "erase 10000 1\nErase 1\ncut 10 erase 1\nget 1\nerase 1",
      "stage none restored 0\nok 1\nerror missing\nerror malformed\nerror malformed\n"
        + "error malformed\nerror malformed\nerror range\nerror malformed\nerror unknown\n"
        + "error malformed\nv1 1:L:1:9:0\nerror unfinished\n",
    )
    expect_session("stage ok restored 0", [("get 1", "v1 1:L:1:9:0")])
  })
}

test "a stale stage neither brings an erased cue back nor erases its successor" with scenarios {
  with_driver(() => {
    expect_session("stage none restored 0", [
      ("write 1:L:1:9:0", "ok 1"),
      ("hold", "ok"),
      ("erase 1", "ok 1"),
      ("rewind", "ok"),
    ])
    expect_session("stage ok restored 0", [
      ("get 1", "empty"),
      ("hold", "ok"),
      ("write 1:L:1:10:0", "ok 1"),
      ("rewind", "ok"),
    ])
    expect_session("stage ok restored 0", [
      ("get 1", "v2 1:L:1:10:0"),
      ("erase 1", "ok 1"),
      ("hold", "ok"),
      ("write 1:L:1:11:0", "ok 1"),
      ("rewind", "ok"),
    ])
    expect_session("stage ok restored 0", [("get 1", "v3 1:L:1:11:0")])
  })
}

test "damage to a page that was just erased is mended to empty" with scenarios {
  with_driver(() => {
    expect_session("stage none restored 0", [
      ("write 1:L:1:9:0", "ok 1"),
      ("erase 1", "ok 1"),
      ("flip 1", "ok"),
      ("get 1", "damaged"),
    ])
    expect_session("stage ok restored 1", [("get 1", "empty")])
  })
}

test "a page at its last version can be erased, and is still full" with scenarios {
  with_driver(() => {
    write_file("d/pages", "0000 999999999 L 001 00001 000000 22155FAA\n")
    expect_session("stage none restored 0", [
      ("erase 0", "ok 1"),
      ("write 0:L:1:2:0", "error full"),
      ("get 0", "empty"),
      ("erase 0", "ok 0"),
      ("write 1:L:1:5:0", "ok 1"),
      ("erase 1", "ok 1"),
      ("write 1:L:1:6:0", "ok 1"),
      ("get 1", "v2 1:L:1:6:0"),
    ])
  })
}

// This shows two losses that README.md warns of, so that its warning stays true.
test "a stale stage brings an erased cue back over damage, or erases a repair" with scenarios {
  with_driver(() => {
    expect_session("stage none restored 0", [
      ("write 1:L:1:9:0", "ok 1"),
      ("hold", "ok"),
      ("erase 1", "ok 1"),
      ("rewind", "ok"),
      ("flip 1", "ok"),
    ])
    expect_session("stage ok restored 1", [
      ("get 1", "v1 1:L:1:9:0"),
      ("erase 1", "ok 1"),
      ("hold", "ok"),
      ("flip 1", "ok"),
      ("repair 1:L:1:99:0", "ok 1"),
      ("rewind", "ok"),
    ])
    expect_session("stage ok restored 1", [("get 1", "empty")])
  })
}

test "a page's last version can be written, and then it's full" with scenarios {
  with_driver(() => {
    write_file("d/pages", "0000 999999998 L 001 00000 000000 AAB4C877\n")
    expect_session("stage none restored 0", [
      ("write 0:L:1:1:0", "ok 1"),
      ("write 0:L:1:2:0", "error full"),
      ("get 0", "v999999999 0:L:1:1:0"),
    ])
  })
}

test "any cue at any version is restored, shown and written again" (record: Record) with scenarios {
  page = record.entry.page
  letter = if record.entry.kind is :light { "L" } else { "M" }
  word = "{page}:{letter}:{record.entry.target}:{record.entry.value}:{record.entry.fade}"
  is_full = record.version == 999_999_999
  with_driver(() => {
    write_file("d/stage", layout.encode_stage([record]))
    expect_session("stage ok restored 1", [
      ("get {page}", "v{record.version} {word}"),
      ("write {word}", if is_full { "error full" } else { "ok 1" }),
      ("get {page}", "v{min(record.version + 1, 999_999_999)} {word}"),
    ])
    expect_session("stage ok restored 0", [])
  })
}

test "blank lines are skipped, and a CR is part of a word" with scenarios {
  with_driver(() => {
    expect_output("\n  \nget 1\r\n\nget 1\n", "stage none restored 0\nerror malformed\nempty\n")
  })
}

test "a command that was cut short isn't run, even if it looks whole" with scenarios {
  with_driver(() => {
    expect_output(
      "write 1:L:1:200:0 2:M:1:100:8000\nwrite 1:L:1:9:0 2:M:1:4500:80",
      "stage none restored 0\nok 2\nerror unfinished\n",
    )
    expect_output(
      "get 1\nget 2\nwrite 1:L:1:9:0",
      "stage ok restored 0\nv1 1:L:1:200:0\nv1 2:M:1:100:8000\nerror unfinished\n",
    )
    expect_output(
      "write 1:L:1:9:0 2:M:1:4500:8000\nget 2\nget 1",
      "stage ok restored 0\nok 2\nv2 2:M:1:4500:8000\nerror unfinished\n",
    )
    expect_output("cut 0 1:L:1:5:0 ", "stage ok restored 0\nerror unfinished\n")
    expect_output("get 1\n   ", "stage ok restored 0\nv2 1:L:1:9:0\n")
  })
}

test "unfinished wins over the other errors" with scenarios {
  with_driver(() => {
    expect_output(
      "wri\nget\nwri",
      "stage none restored 0\nerror unknown\nerror missing\nerror unfinished\n",
    )
  })
}

test "an unfinished flip does nothing, and a stale stage brings an old cue back" with scenarios {
  with_driver(() => {
    expect_output(
      "write 1:L:1:9:0 2:L:2:7:0\nhold\nwrite 1:L:1:10:0 3:L:3:8:0\nrewind\nflip 1\nflip 3",
      "stage none restored 0\nok 2\nok\nok 2\nok\nok\nerror unfinished\n",
    )
    expect_session("stage ok restored 1", [
      ("get 1", "v1 1:L:1:9:0"),
      ("get 3", "v1 3:L:3:8:0"),
      ("write 1:L:1:11:0", "ok 1"),
      ("get 1", "v2 1:L:1:11:0"),
    ])
  })
}

// Each command, some that are refused, and lines that are blank or only look it.
const every_kind_of_line = [
  "write 1:L:1:9:0 12:M:1:4500:8000\n",
  "hold\n",
  "\n",
  "  get  12 \n",
  "write 1:L:1:10:0 1:L:1:256:0\n",
  "write 3:L:3:8:0\n",
  "   \n",
  "rewind\n",
  " \t\n",
  "get 1\r\n",
  "flip 12\n",
  "write 12:L:1:0:0\n",
  "list 1 12\n",
  "check\n",
  "repair 12:M:1:4500:8000\n",
  "erase 12\n",
  "cut 76 1:L:1:5:0\n",
].join("")

test "wherever the input is cut off, it's as if only its whole lines had been sent" with scenarios {
  input = every_kind_of_line.first_bytes(each(0..=every_kind_of_line.size))
  whole_lines = input[..(input.find_last('\n') else -1) + 1]
  is_rest_blank = input[whole_lines.size..].bytes.all(byte => byte == ' ')
  with_driver(() => {
    var expected = run_command("whole", input: whole_lines)
    if not is_rest_blank { expected.stdout.add("error unfinished\n") }

    expect run_command("d", input: input) == expected
    expect read_file_bytes("d/pages") == read_file_bytes("whole/pages")
    expect read_file_bytes("d/stage") == read_file_bytes("whole/stage")
  })
}

test "each line is answered before the next one arrives" with scenarios {
  with_driver(() => {
    driver = start_command("d")
    expect becomes_true(1s, () => driver.stdout() == "stage none restored 0\n")
    driver.type_text("write 1:L:1:0:0\n")
    expect becomes_true(1s, () => driver.stdout() == "stage none restored 0\nok 1\n")
    driver.close_input()
    expect driver.wait_for_exit(1s) == 0
  })
}

test "a second driver is busy until the first has ended" with scenarios {
  with_driver(() => {
    first = start_command("d")
    expect becomes_true(1s, () => first.stdout() == "stage none restored 0\n")
    expect run_command("d", input: "write 9:L:1:0:0\n")
      == CommandResult { exit_code: 1, stderr: "busy\n" }

    first.close_input()
    expect first.wait_for_exit(1s) == 0
    expect_session("stage none restored 0", [("get 9", "empty")])
  })
}

test "a folder or a file that can't be opened is a storage error" with scenarios {
  with_driver(() => {
    write_file(each("d", "d/pages/in-the-way", "d/stage/in-the-way"), "x")
    expect run_command("d", input: "get 1\n") == CommandResult { exit_code: 1, stderr: "storage\n" }
  })
}

test "a folder that can't be synced is a storage error" with scenarios {
  with_driver(() => {
    main_host().edit_disk(disk => { disk.can_sync_folders = false })
    expect run_command("d", input: "write 1:L:1:9:0\n")
      == CommandResult { exit_code: 1, stderr: "storage\n" }
  })
}

test "a write that the disk fails is a storage error, and is never acknowledged" with scenarios {
  with_driver(() => {
    driver = start_command("d")
    expect becomes_true(1s, () => driver.stdout() == "stage none restored 0\n")
    set_disk_fault(each(:full, :error))
    driver.type_text("write 1:L:1:0:0\nget 1\n")
    expect driver.wait_for_exit(1s) == 1
    expect driver.stdout() == "stage none restored 0\n" and driver.stderr() == "storage\n"
  })
}

// What `get 1` and `get 500` print after this many writes of both pages.
fn scene_after(writes: Int) -> Text {
  if writes == 0 {
    "empty\nempty\n"
  } else {
    "v{writes} 1:L:1:{writes}:0\nv{writes} 500:M:2:{writes}:0\n"
  }
}

fn check_interrupted_writes(except: sim.FaultKind) {
  input = "write 1:L:1:1:0 500:M:2:1:0\nwrite 500:M:2:2:0 1:L:1:2:0\n"
  interrupted = simulate(except: [except], () => run_command("d", input: input))
  acknowledged = interrupted.stdout.count("ok 2\n")
  if interrupted.exit_code == 0 { expect acknowledged == 2 }
  if interrupted.exit_code == 1 and not interrupted.stderr.is_empty() {
    expect interrupted.stderr == "storage\n"  // The faults can lose standard error too.
  }

  reopened = run_command("d", input: "get 1\nget 500\n")
  scene = reopened.stdout.cut('\n').1 else panic("recovery printed nothing")
  expect scene == scene_after(acknowledged) or scene == scene_after(acknowledged + 1)
  expect run_command("d", input: "get 1\nget 500\n").stdout.ends_with(" restored 0\n{scene}")
}

// Disk errors and power cuts are tried apart. The run after a failed sync can't tell that what it
// reads isn't on the disk, so a later power cut may undo it (see the limits in README.md).
test "after a kill or a power cut, no scene is mixed and no ok is lost" with scenarios {
  with_driver(() => check_interrupted_writes(except: :error))
}

test "after a kill or a disk error, no scene is mixed and no ok is lost" with scenarios {
  with_driver(() => check_interrupted_writes(except: :power_loss))
}

test "a tab is part of a word, and a number may have any count of digits" with scenarios {
  huge = "9".repeat(40)
  with_driver(() => {
    expect_output(
      "\n   \nwrite 1:L:1:9:0\r\nget\t1\n\t\n\nget {"0".repeat(40)}1\nget {huge}\nget +1\n"
        + "write 1:L:1:9:{huge}\nwrite 1:L:0:9:0 2:l:1:9:0\ncheck\n",
      "stage none restored 0\nerror malformed\nerror unknown\nerror unknown\nempty\nerror range\n"
        + "error malformed\nerror range\nerror malformed\ncues 0 damaged 0\n",
    )
  })
}

test "the largest batch is recovered, and its last page is repaired and erased" with scenarios {
  largest = List.filled_by(64, at => "{63 - at}:L:1:5:0").join(" ")
  with_driver(() => {
    expect_session(
      "stage none restored 0",
      [
        ("write 64:L:1:5:0 {largest}", "error range"),
        ("check", "cues 0 damaged 0"),
        ("cut 2765 {largest}", "cut"),
      ],
      exit_code: 3,
    )
    expect_session("stage ok restored 64", [
      ("check", "cues 64 damaged 0"),
      ("list 62 64", "pages 2: 62:L:1:5:0 63:L:1:5:0"),
      ("rewind", "ok"),
      ("flip 63", "ok"),
    ])
    expect_session(
      "stage none restored 0",
      [("get 63", "damaged"), ("cut 98 repair 63:L:1:9:0", "cut")],
      exit_code: 3,
    )
    expect_session(
      "stage bad restored 0",
      [("get 63", "damaged"), ("cut 99 repair 63:L:1:9:0", "cut")],
      exit_code: 3,
    )
    expect_session("stage ok restored 1", [
      ("get 63", "v1 63:L:1:9:0"),
      ("erase 63", "ok 1"),
      ("flip 63", "ok"),
      ("check", "cues 63 damaged 1: 63"),
    ])
    expect_session("stage ok restored 1", [
      ("get 63", "empty"),
      ("write 63:M:2:700:0", "ok 1"),
      ("get 63", "v2 63:M:2:700:0"),
    ])
  })
}

test "a stage with a record beside an erasure is bad, and neither is copied" with scenarios {
  with_driver(() => {
    write_file("d/pages", "0000 000000002 L 001 00010 000000 B4B255C3\n")
    write_file(
      "d/stage",
      "0000 000000002 - --- ----- ------ EFFA349B\n0001 000000001 L 001 00020 000000 2A7C84F2\n"
        + "END 5497536E\n",
    )
    expect_session("stage bad restored 0", [("list", "pages 1: 0:L:1:10:0")])
  })
}
