// The bytes of the data files (R1 to R4). Any bytes at all may come back from a disk.
must not panic

import codec
import crc
import ./cue { Batch, Entry, Kind, Page, Record, Slot, Version, max_batch_size }

pub const record_size = 43
const end_line_size = 13
pub const max_stage_size = max_batch_size * record_size + end_line_size

// What the file `stage` holds.
pub type Stage = empty | bad | ok(Batch)

pub fn slot_offset(page: Page) -> Size { page * record_size }

fn checksum(bytes: [u8]) -> Text {
  claim result == checksum_of(bytes)

  codec.hex(crc.crc32(0, bytes).be_bytes()).upper_ascii()
}

pub fn encode_record(record: Record) -> List<u8> {
  claim result == record_bytes(record)

  Entry { page, kind, target, value, fade } = record.entry
  fields = "{page.zero_pad(4)} {record.version.zero_pad(9)} {Char(kind.letter)} "
    + "{target.zero_pad(3)} {value.zero_pad(5)} {fade.zero_pad(6)} "
  concat([fields, checksum(fields), "\n"])
}

fn decode_record(bytes: [u8]) -> Record? {
  claim if result is some(record) { bytes == record_bytes(record) }
  claim every record: Record {
    if bytes == record_bytes(record) { result == record }
  }

  if bytes.size != record_size { return none }
  prove every record: Record {
    if bytes == record_bytes(record) { has_fields_of(bytes, record) }
  } by {
    fields_read_back(record)
  }

  entry = Entry {
    page: try bytes[0..4].parse_digits(10),
    kind: try Kind.from_letter(bytes[15..16]),
    target: try bytes[17..20].parse_digits(10),
    value: try bytes[21..26].parse_digits(10),
    fade: try bytes[27..33].parse_digits(10),
  }

  version = try Version.of(try bytes[5..14].parse_digits(10))
  if not entry.is_in_range() { return none }

  // A record has only one spelling, so this checks the spaces, the checksum and the LF.
  record = Record { entry, version }
  if encode_record(record) == bytes { record } else { none }
}

// `bytes` is the part of the slot that lies inside the file. The rest counts as zero.
pub fn decode_slot(page: Page, bytes: [u8]) -> Slot {
  // R3, both ways: damage is never taken for a cue, nor a good record for damage.
  claim (result is :empty) == every byte in bytes { byte == 0 }
  claim every record: Record {
    (result == :valid(record)) == (record.entry.page == page and bytes == record_bytes(record))
  }

  if bytes.all(byte => byte == 0) { return :empty }
  if decode_record(bytes) is some(record) and record.page() == page { return :valid(record) }
  :damaged
}

pub fn encode_stage(batch: Batch) -> List<u8> {
  records = batch.flat_map(record => encode_record(record))
  concat([records, "END ", checksum(records), "\n"])
}

fn decode_batch(bytes: [u8]) -> Batch? {
  var records = List<Record>()
  for line in (try bytes.slice(0, bytes.size - end_line_size)).chunks(record_size) {
    records.push(try decode_record(line))
  }

  // As with a record, comparing the bytes checks the END line.
  batch = try Batch.of(records)
  if encode_stage(batch) == bytes { batch } else { none }
}

pub fn decode_stage(bytes: [u8]) -> Stage {
  claim (result is :empty) == bytes.is_empty()
  claim if result is :ok(batch) { encode_stage(batch) == bytes }

  if bytes.is_empty() { return :empty }
  if decode_batch(bytes) is some(batch) { :ok(batch) } else { :bad }
}

// The claims' terms. They follow SPEC.md, and call none of the code that they judge.

// R1.
pub spec fn record_bytes(record: Record) -> [u8] {
  claim result.size == 43

  fields_of(record) + checksum_of(fields_of(record)) + ['\n']
}

spec fn fields_of(record: Record) -> [u8] {
  letter: u8 = match record.entry.kind {
    :light => 'L'
    :motor => 'M'
  }

  zero_padded(record.entry.page, 4)
    + [' ']
    + zero_padded(record.version, 9)
    + [' ']
    + [letter, ' ']
    + zero_padded(record.entry.target, 3)
    + [' ']
    + zero_padded(record.entry.value, 5)
    + [' ']
    + zero_padded(record.entry.fade, 6)
    + [' ']
}

// R2.
spec fn checksum_of(bytes: [u8]) -> [u8] {
  claim result.size == 8

  codec.hex_of(big_endian_bytes(crc.crc32_of(0, bytes), 4)).bytes.map(digit => digit.upper_ascii())
}

// Steps of the proofs.

spec fn has_fields_of(bytes: [u8], record: Record) -> Bool {
  bytes.size == 43
    and bytes[0..4].parse_digits(10) == record.entry.page
    and bytes[5..14].parse_digits(10) == record.version
    and bytes[15] == record.entry.kind.letter
    and bytes[17..20].parse_digits(10) == record.entry.target
    and bytes[21..26].parse_digits(10) == record.entry.value
    and bytes[27..33].parse_digits(10) == record.entry.fade
}

proof fn fields_read_back(record: Record) {
  claim has_fields_of(record_bytes(record), record)

  spec bytes = record_bytes(record)
  prove bytes[0..4] == zero_padded(record.entry.page, 4)
  prove bytes[5..14] == zero_padded(record.version, 9)
  prove bytes[17..20] == zero_padded(record.entry.target, 3)
  prove bytes[21..26] == zero_padded(record.entry.value, 5)
  prove bytes[27..33] == zero_padded(record.entry.fade, 6)
  number_reads_back(record.entry.page, 4)
  number_reads_back(record.version, 9)
  number_reads_back(record.entry.target, 3)
  number_reads_back(record.entry.value, 5)
  number_reads_back(record.entry.fade, 6)
}
