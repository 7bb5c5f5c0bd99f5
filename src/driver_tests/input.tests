// How the driver reads its lines, and what it does with one that's cut off.
import server/scenarios { becomes_true, read_file_bytes, run_command, start_command }
import ../test_helpers/sessions { expect_output, expect_session, with_driver }

test "blank lines are skipped, and a CR is part of a word" with scenarios {
  with_driver(() => {
    expect_output("\n  \nget 1\r\n\nget 1\n", "stage none restored 0\nerror malformed\nempty\n")
  })
}

test "a tab is part of a word, and a number may have any count of digits" with scenarios {
  huge = "9".repeat(40)
  with_driver(() => {
    expect_output(
      "\n   \nwrite 1:L:1:9:0\r\nget\t1\n\t\n\nget {"0".repeat(40)}1\nget {huge}\nget +1\n"
        + "write 1:L:1:9:{huge}\nwrite 1:L:0:9:0 2:l:1:9:0\ncheck\n",
      "stage none restored 0\nerror malformed\nerror unknown\nerror unknown\nempty\nerror range\n"
        + "error malformed\nerror range\nerror malformed\ncues 0 damaged 0\n",
    )
  })
}

test "each line is answered before the next one arrives" with scenarios {
  with_driver(() => {
    driver = start_command("d")
    expect becomes_true(1s, () => driver.stdout() == "stage none restored 0\n")
    driver.type_text("write 1:L:1:0:0\n")
    expect becomes_true(1s, () => driver.stdout() == "stage none restored 0\nok 1\n")
    driver.close_input()
    expect driver.wait_for_exit(1s) == 0
  })
}

test "a command that was cut short isn't run, even if it looks whole" with scenarios {
  with_driver(() => {
    expect_output(
      "write 1:L:1:200:0 2:M:1:100:8000\nwrite 1:L:1:9:0 2:M:1:4500:80",
      "stage none restored 0\nok 2\nerror unfinished\n",
    )
    expect_output(
      "get 1\nget 2\nwrite 1:L:1:9:0",
      "stage ok restored 0\nv1 1:L:1:200:0\nv1 2:M:1:100:8000\nerror unfinished\n",
    )
    expect_output(
      "write 1:L:1:9:0 2:M:1:4500:8000\nget 2\nget 1",
      "stage ok restored 0\nok 2\nv2 2:M:1:4500:8000\nerror unfinished\n",
    )
    expect_output("cut 0 1:L:1:5:0 ", "stage ok restored 0\nerror unfinished\n")
    expect_output("get 1\n   ", "stage ok restored 0\nv2 1:L:1:9:0\n")
  })
}

test "unfinished wins over the other errors" with scenarios {
  with_driver(() => {
    expect_output(
      "wri\nget\nwri",
      "stage none restored 0\nerror unknown\nerror missing\nerror unfinished\n",
    )
  })
}

test "an unfinished flip does nothing" with scenarios {
  with_driver(() => {
    expect_output(
      "write 3:L:3:8:0\nrewind\nflip 3",
      "stage none restored 0\nok 1\nok\nerror unfinished\n",
    )
    expect_session("stage none restored 0", [("get 3", "v1 3:L:3:8:0")])
  })
}

// Each command, some that are refused, and lines that are blank or only look it.
const every_kind_of_line = [
  "write 1:L:1:9:0 12:M:1:4500:8000\n",
  "hold\n",
  "\n",
  "  get  12 \n",
  "write 1:L:1:10:0 1:L:1:256:0\n",
  "write 3:L:3:8:0\n",
  "   \n",
  "rewind\n",
  " \t\n",
  "get 1\r\n",
  "flip 12\n",
  "write 12:L:1:0:0\n",
  "list 1 12\n",
  "check\n",
  "repair 12:M:1:4500:8000\n",
  "erase 12\n",
  "cut 76 1:L:1:5:0\n",
].join("")

test "wherever the input is cut off, it's as if only its whole lines had been sent" with scenarios {
  input = every_kind_of_line.first_bytes(each(0..=every_kind_of_line.size))
  whole_lines = input[..(input.find_last('\n') else -1) + 1]
  is_rest_blank = input[whole_lines.size..].bytes.all(byte => byte == ' ')
  with_driver(() => {
    var expected = run_command("whole", input: whole_lines)
    if not is_rest_blank { expected.stdout.add("error unfinished\n") }

    expect run_command("d", input: input) == expected
    expect read_file_bytes("d/pages") == read_file_bytes("whole/pages")
    expect read_file_bytes("d/stage") == read_file_bytes("whole/stage")
  })
}
