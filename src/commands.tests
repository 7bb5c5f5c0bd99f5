import ./test_helpers/samples { light }

expect parse("get 007") == :get(7)
expect parse("  get   9999 ") == :get(9999)

expect parse("write 01:L:001:5:0 2:M:3:4500:8000")
  == :write([light(1, 5), Entry { page: 2, kind: :motor, target: 3, value: 4500, fade: 8000 }])

test "each number up to the largest fade reads as itself, in each field" {
  for number in 0..=999_999 {
    text = "{number}:M:{number}:{number}:{number}"
    entry = Entry { page: number, kind: :motor, target: number, value: number, fade: number }
    expect parse_entry(text) == entry and "{entry}" == text
  }
}

test "a blank line is no command" { expect parse(each("", " ", "   ")) is none }

test "an unknown command" {
  expect parse(each("go", "GET 1", "get\t1", "\r", "\t", "1:L:1:0:0")) fails :unknown
  expect parse([0xff, ' ', '1']) fails :unknown
}

test "too few words" {
  expect parse(each("write", "get", "get  ", "flip", "cut", "cut 5", "cut x")) fails :missing
}

test "a malformed page" {
  expect parse("get {each("1 2", "10000 1", "-1", "+1", "1.0", "x", "1\r", "١")}") fails :malformed
}

test "a malformed entry wins over one that's out of range" {
  entry = each("1", "1:L:1:0", "1:L:1:0:0:", "1:l:1:0:0", "1:LM:1:0:0", "1::1:0:0", "10000:L:1::0")
  expect parse("write 1:L:0:256:0 {entry}") fails :malformed
}

test "a number of any length is a number" {
  expect parse("get {each("10000", "18446744073709551617", "9".repeat(100))}") fails :range
  expect parse("get {"0".repeat(100)}5") == :get(5)
}

test "the drills" {
  expect parse("cut 076 1:L:1:0:0") == :cut(76, [light(1)], :write)
  expect parse("cut {"9".repeat(100)} 1:L:1:0:0") == :cut(1 << 56, [light(1)], :write)
  expect parse("flip 3") == :flip(3) and parse("hold") == :hold and parse("rewind ") == :rewind
  expect parse("flip 10000") fails :range
  expect parse(
    each("cut -1 1:L:1:0:0", "cut 5 5", "flip 1 2", "hold 1", "rewind x")
  ) fails :malformed
}

test "list takes two pages or none" {
  expect parse("list") == :list(0, 9999) and parse("list 007 40") == :list(7, 40)
  expect parse(each("list 5", "list x", "list 10000")) fails :missing
  expect parse(each("list 1 2 3", "list 10000 x", "list x 10000", "list -1 5")) fails :malformed
  expect parse(each("list 0 10000", "list 10000 0", "list 0 {"9".repeat(100)}")) fails :range
}

test "check takes no words" {
  expect parse("check ") == :check
  expect parse(each("check 1", "check x", "check 0 9999")) fails :malformed
}

test "repair takes the entries that write does" {
  expect parse("repair 2:L:1:5:0 1:L:1:0:0") == :repair([light(2, 5), light(1)])
  expect parse("repair") fails :missing
  expect parse(each("repair 7:damaged", "repair 1:L:1:256:0 x")) fails :malformed
}

test "a cut of a repair" {
  expect parse("cut 9 repair 1:L:1:0:0") == :cut(9, [light(1)], :repair)
  expect parse(each("cut 9 repair", "cut x repair", "cut repair")) fails :missing
  words = each("x repair", "repair", "9 repair repair", "9 write", "9 1:L:1:0:0 repair")
  expect parse("cut {words} 1:L:1:0:0") fails :malformed
}

test "erase takes the page that get does, and can't be cut" {
  expect parse("erase 007") == :erase(7)
  expect parse("erase ") fails :missing
  expect parse(each("erase x", "erase 1 2", "erase 10000 1", "cut 10 erase 1")) fails :malformed
  expect parse("erase {each("10000", "9".repeat(100))}") fails :range
}
