import ./samples { light_record }

// The checksums in these lines come from zlib.
const house_light_line = "0007 000000001 L 012 00255 003000 04BE90DB\n"
const largest_line = "9999 999999999 M 512 65535 999999 B7FACF7A\n"

const house_light = Record {
  entry: Entry { page: 7, kind: :light, target: 12, value: 255, fade: 3000 },
  version: 1,
}

const largest = Record {
  entry: Entry { page: 9999, kind: :motor, target: 512, value: 65_535, fade: 999_999 },
  version: 999_999_999,
}

expect checksum("123456789") == "CBF43926"
expect checksum("") == "00000000"
expect encode_record(house_light) == house_light_line.bytes
expect encode_record(largest) == largest_line.bytes

test "a record reads back from its own slot, and from no other" (record: Record, other: Page) {
  bytes = encode_record(record)
  expect bytes.size == 43
  expect decode_slot(record.page(), bytes) == :valid(record)
  if other != record.page() { expect decode_slot(other, bytes) == :damaged }
}

test "a slot of zeros is empty, however much of it is in the file" {
  expect decode_slot(0, List.filled(each(0, 1, 43), u8(0))) == :empty
}

test "a change to any one byte damages a slot" {
  for at in 0..43 {
    for mask in 1..=255 {
      var bytes = copy house_light_line.bytes
      bytes[at] ^= u8(mask)
      expect decode_slot(7, bytes) == :damaged
    }
  }
}

test "a record that the file cuts short is damaged" {
  expect decode_slot(7, house_light_line.bytes[..each(1..43)]) == :damaged
}

test "a checksum in lower case is damage" {
  line = house_light_line[..34] + house_light_line[34..].lower_ascii()
  expect line != house_light_line and decode_slot(7, line) == :damaged
}

fn with_checksum(fields: Str) -> Text { "{fields}{checksum(fields)}\n" }

expect decode_slot(7, with_checksum("0007 000000001 L 001 00000 000000 "))
  == :valid(light_record(7))

test "the right checksum doesn't make a bad field valid" {
  fields = each(
    "0007 000000000 L 001 00000 000000 ",
    "0007 000000001 X 001 00000 000000 ",
    "0007 000000001 L 000 00000 000000 ",
    "0007 000000001 L 513 00000 000000 ",
    "0007 000000001 L 001 00256 000000 ",
    "0007 000000001 M 001 65536 000000 ",
    "0007 000000001 L 001 00000 +00000 ",
    "0007 000000001 L 001 00000 000000_",
  )
  expect decode_slot(7, with_checksum(fields)) == :damaged
}
