import ./test_helpers/samples { light_record }

// The checksums in these lines come from zlib.
const house_light_line = "0007 000000001 L 012 00255 003000 04BE90DB\n"
const largest_line = "9999 999999999 M 512 65535 999999 B7FACF7A\n"
const erasure_line = "0007 000000002 - --- ----- ------ C74DAEAC\n"

const house_light = Record {
  entry: Entry { page: 7, kind: :light, target: 12, value: 255, fade: 3000 },
  version: 1,
}

const largest = Record {
  entry: Entry { page: 9999, kind: :motor, target: 512, value: 65_535, fade: 999_999 },
  version: 999_999_999,
}

const sample_erasure = Erasure { page: 7, version: 2 }

expect checksum("123456789") == "CBF43926"
expect checksum("") == "00000000"
expect encode_record(house_light) == house_light_line.bytes
expect encode_record(largest) == largest_line.bytes
expect encode_erasure(sample_erasure) == erasure_line.bytes

test "a record reads back from its own slot, and from no other" (record: Record, other: Page) {
  bytes = encode_record(record)
  expect bytes.size == 43
  expect decode_slot(record.page(), bytes) == :valid(record)
  if other != record.page() { expect decode_slot(other, bytes) == :damaged }
}

test "an erasure reads back from its own slot, and from no other" (erasure: Erasure, other: Page) {
  bytes = encode_erasure(erasure)
  expect decode_slot(erasure.page, bytes) == :erased(erasure)
  if other != erasure.page { expect decode_slot(other, bytes) == :damaged }
}

test "a slot of zeros is empty, however much of it is in the file" {
  expect decode_slot(0, List.filled(each(0, 1, 43), u8(0))) == :empty
}

test "a change to any one byte damages a slot" {
  line = each(house_light_line, erasure_line)
  for at in 0..43 {
    for mask in 1..=255 {
      var bytes = copy line.bytes
      bytes[at] ^= u8(mask)
      expect decode_slot(7, bytes) == :damaged
    }
  }
}

test "a record that the file cuts short is damaged" {
  expect decode_slot(7, house_light_line.bytes[..each(1..43)]) == :damaged
}

test "an erasure that the file cuts short is damaged" {
  expect decode_slot(7, erasure_line.bytes[..each(1..43)]) == :damaged
}

test "a checksum in lower case is damage" {
  line = house_light_line[..34] + house_light_line[34..].lower_ascii()
  expect line != house_light_line and decode_slot(7, line) == :damaged
}

fn with_checksum(fields: Str) -> Text { "{fields}{checksum(fields)}\n" }

expect decode_slot(7, with_checksum("0007 000000001 L 001 00000 000000 "))
  == :valid(light_record(7))

test "the right checksum doesn't make a bad field valid" {
  fields = each(
    "0007 000000000 L 001 00000 000000 ",
    "0007 000000001 X 001 00000 000000 ",
    "0007 000000001 L 000 00000 000000 ",
    "0007 000000001 L 513 00000 000000 ",
    "0007 000000001 L 001 00256 000000 ",
    "0007 000000001 M 001 65536 000000 ",
    "0007 000000001 L 001 00000 +00000 ",
    "0007 000000001 L 001 00000 000000_",
    "0007 000000000 - --- ----- ------ ",
    "0007 000000001 - 001 00000 000000 ",
    "0007 000000001 L --- ----- ------ ",
  )
  expect decode_slot(7, with_checksum(fields)) == :damaged
}

const two_record_stage = "{house_light_line}{largest_line}END FBD28E8E\n"
const erasure_stage = "{erasure_line}END 511DCD19\n"

expect encode_stage([house_light, largest]) == two_record_stage.bytes
expect decode_stage(two_record_stage) == :ok([house_light, largest])
expect encode_erasure_stage(sample_erasure) == erasure_stage.bytes
expect decode_stage(erasure_stage) == :erasure(sample_erasure)
expect decode_stage("") == :empty
expect decode_stage("junk\n") == :bad

// A stage whose END line is right, whatever the records are.
fn stage_of(records: [u8]) -> List<u8> { concat([records, "END {checksum(records)}\n"]) }

fn lines_for(pages: [Int]) -> List<u8> { pages.flat_map(page => encode_record(light_record(page))) }

test "a stage holds 1 to 64 records" {
  expect decode_stage(stage_of([])) == :bad
  expect decode_stage(stage_of(lines_for([0]))) == :ok([light_record(0)])
  expect decode_stage(stage_of(lines_for(List.filled_by(64, page => page)))) is :ok(batch)
    and batch.size == 64
  expect stage_of(lines_for(List.filled_by(64, page => page))).size == max_stage_size
  expect decode_stage(stage_of(lines_for(List.filled_by(65, page => page)))) == :bad
}

test "a stage's pages must rise" {
  expect decode_stage(stage_of(lines_for([2, 1]))) == :bad
  expect decode_stage(stage_of(lines_for([1, 1]))) == :bad
}

test "an erasure is staged alone" {
  expect decode_stage(stage_of(concat([erasure_line, largest_line]))) == :bad
  expect decode_stage(stage_of(concat([lines_for([0]), erasure_line]))) == :bad
}

test "a stage that's cut short, or has more after its end, is bad" {
  stage = each(two_record_stage, erasure_stage)
  for size in 1..stage.size { expect decode_stage(stage[..size]) == :bad }
  expect decode_stage(stage + each("\n", "\0", stage)) == :bad
}

test "a change to any one byte makes a stage bad" {
  stage = each(two_record_stage, erasure_stage)
  for at in 0..stage.size {
    var bytes = copy stage.bytes
    bytes[at] ^= 1
    expect decode_stage(bytes) == :bad
  }
}

test "a stage needs both its own checksum and each record's" {
  expect decode_stage("{house_light_line}END FBD28E8E\n") == :bad
  expect decode_stage(stage_of(house_light_line.replace("003000", "003001"))) == :bad
}
