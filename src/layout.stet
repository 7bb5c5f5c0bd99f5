// The bytes of the data files (R1 to R4). Any bytes at all may come back from a disk.
must not panic

import crc
import ./cue { Batch, Entry, Kind, Page, Record, Slot, Version, max_batch_size }

pub const record_size = 43
const end_line_size = 13
pub const max_stage_size = max_batch_size * record_size + end_line_size

// What the file `stage` holds.
pub type Stage = empty | bad | ok(Batch)

pub fn slot_offset(page: Page) -> Size { page * record_size }

fn checksum(bytes: [u8]) -> Text { Int(crc.crc32(0, bytes)).hex(8).upper_ascii() }

pub fn encode_record(record: Record) -> List<u8> {
  Entry { page, kind, target, value, fade } = record.entry
  fields = "{page.zero_pad(4)} {record.version.zero_pad(9)} {Char(kind.letter)} "
    + "{target.zero_pad(3)} {value.zero_pad(5)} {fade.zero_pad(6)} "
  concat([fields, checksum(fields), "\n"])
}

fn decode_record(bytes: [u8]) -> Record? {
  if bytes.size != record_size { return none }
  entry = Entry {
    page: try bytes[0..4].parse_digits(10),
    kind: try Kind.from_letter(bytes[15..16]),
    target: try bytes[17..20].parse_digits(10),
    value: try bytes[21..26].parse_digits(10),
    fade: try bytes[27..33].parse_digits(10),
  }

  version = try Version.of(try bytes[5..14].parse_digits(10))
  if not entry.is_in_range() { return none }

  // A record has only one spelling, so this checks the spaces, the checksum and the LF.
  record = Record { entry, version }
  if encode_record(record) == bytes { record } else { none }
}

// `bytes` is the part of the slot that lies inside the file. The rest counts as zero.
pub fn decode_slot(page: Page, bytes: [u8]) -> Slot {
  claim (result is :empty) == every byte in bytes { byte == 0 }
  claim if result is :valid(record) { record.page() == page and encode_record(record) == bytes }

  if bytes.all(byte => byte == 0) { return :empty }
  if decode_record(bytes) is some(record) and record.page() == page { return :valid(record) }
  :damaged
}

pub fn encode_stage(batch: Batch) -> List<u8> {
  records = batch.flat_map(record => encode_record(record))
  concat([records, "END ", checksum(records), "\n"])
}

fn decode_batch(bytes: [u8]) -> Batch? {
  var records = List<Record>()
  for line in (try bytes.slice(0, bytes.size - end_line_size)).chunks(record_size) {
    records.push(try decode_record(line))
  }

  // As with a record, comparing the bytes checks the END line.
  batch = try Batch.of(records)
  if encode_stage(batch) == bytes { batch } else { none }
}

pub fn decode_stage(bytes: [u8]) -> Stage {
  claim (result is :empty) == bytes.is_empty()
  claim if result is :ok(batch) { encode_stage(batch) == bytes }

  if bytes.is_empty() { return :empty }
  if decode_batch(bytes) is some(batch) { :ok(batch) } else { :bad }
}
