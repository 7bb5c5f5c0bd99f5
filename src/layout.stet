// The bytes of the data files (R1 to R4, and R11). Any bytes at all may come back from a disk.
must not panic

import codec
import crc
import ./cue { Batch, Entry, Erasure, Kind, Page, RawSlot, Record, Slot, Version, max_batch_size }

pub const record_size = 43
const end_line_size = 13
pub const max_stage_size = max_batch_size * record_size + end_line_size

// R9. What a repair first writes over a damaged slot. Each of its bytes is one that no record,
// erasure or empty slot has, so it's safe whichever of them reach the disk.
pub const blot: [u8; record_size] = ['#'; record_size]

// What the file `stage` holds. The driver calls both of the last two `ok`.
pub type Stage = empty | bad | ok(Batch) | erasure(Erasure)

pub fn slot_offset(page: Page) -> Size { page * record_size }

fn checksum(bytes: [u8]) -> Text {
  claim result == checksum_of(bytes)

  codec.hex(crc.crc32(0, bytes).be_bytes()).upper_ascii()
}

pub fn encode_record(record: Record) -> List<u8> {
  claim result == record_bytes(record)

  Entry { page, kind, target, value, fade } = record.entry
  fields = "{page.zero_pad(4)} {record.version.zero_pad(9)} {Char(kind.letter)} "
    + "{target.zero_pad(3)} {value.zero_pad(5)} {fade.zero_pad(6)} "
  concat([fields, checksum(fields), "\n"])
}

fn decode_record(bytes: [u8]) -> Record? {
  claim if result is some(record) { bytes == record_bytes(record) }
  claim every record: Record {
    if bytes == record_bytes(record) { result == record }
  }

  if bytes.size != record_size { return none }
  prove every record: Record {
    if bytes == record_bytes(record) { has_fields_of(bytes, record) }
  } by {
    fields_read_back(record)
  }

  entry = Entry {
    page: try bytes[0..4].parse_digits(10),
    kind: try Kind.from_letter(bytes[15..16]),
    target: try bytes[17..20].parse_digits(10),
    value: try bytes[21..26].parse_digits(10),
    fade: try bytes[27..33].parse_digits(10),
  }

  version = try Version.of(try bytes[5..14].parse_digits(10))
  if not entry.is_in_range() { return none }

  // A record has only one spelling, so this checks the spaces, the checksum and the LF.
  record = Record { entry, version }
  if encode_record(record) == bytes { record } else { none }
}

pub fn encode_erasure(erasure: Erasure) -> List<u8> {
  claim result == erasure_bytes(erasure)

  fields = "{erasure.page.zero_pad(4)} {erasure.version.zero_pad(9)} - --- ----- ------ "
  concat([fields, checksum(fields), "\n"])
}

fn decode_erasure(bytes: [u8]) -> Erasure? {
  claim every erasure: Erasure { (result == erasure) == (bytes == erasure_bytes(erasure)) }

  prove every erasure: Erasure {
    if bytes == erasure_bytes(erasure) { has_erasure_fields_of(bytes, erasure) }
  } by {
    erasure_reads_back(erasure)
  }

  if bytes.size != record_size or bytes[15] != '-' { return none }
  erasure = Erasure {
    page: try Page.of(try bytes[0..4].parse_digits(10)),
    version: try Version.of(try bytes[5..14].parse_digits(10)),
  }

  if encode_erasure(erasure) == bytes { erasure } else { none }
}

// `bytes` is the part of the slot that lies inside the file. The rest counts as zero.
pub fn decode_slot(page: Page, bytes: [u8]) -> RawSlot {
  // R3, both ways: damage is never taken for a cue, nor a good record for damage.
  claim (result is :empty) == every byte in bytes { byte == 0 }
  claim every record: Record {
    (result == :valid(record)) == (record.entry.page == page and bytes == record_bytes(record))
  }

  claim every erasure: Erasure {
    (result == :erased(erasure)) == (erasure.page == page and bytes == erasure_bytes(erasure))
  }

  if bytes.all(byte => byte == 0) { return :empty }
  if decode_record(bytes) is some(record) and record.page() == page { return :valid(record) }
  if decode_erasure(bytes) is some(erasure) and erasure.page == page { return :erased(erasure) }
  :damaged
}

pub fn encode_stage(batch: Batch) -> List<u8> {
  claim result == stage_bytes(batch)

  with_end_line(batch.flat_map(record => encode_record(record)))
}

pub fn encode_erasure_stage(erasure: Erasure) -> List<u8> {
  claim result == erasure_stage_bytes(erasure)

  with_end_line(encode_erasure(erasure))
}

// The stage that holds these records, or this erasure.
pub fn with_end_line(lines: [u8]) -> List<u8> { concat([lines, "END ", checksum(lines), "\n"]) }

fn decode_batch(bytes: [u8]) -> Batch? {
  claim every batch: Batch { (result == batch) == (bytes == stage_bytes(batch)) }

  prove every batch: Batch {
    if bytes == stage_bytes(batch) { has_lines_of(bytes, batch) }
  } by {
    lines_are_in_place(batch)
  }

  var records = List<Record>()
  for line in (try bytes.slice(0, bytes.size - end_line_size)).chunks(record_size) {
    invariant every batch: Batch {
      if bytes == stage_bytes(batch) {
        records.size + _rest.remaining().size == batch.size
          and records == batch[..records.size]
          and every at, chunk in _rest.remaining() {
            chunk == record_bytes(batch[records.size + at])
          }
      }
    }

    records.push(try decode_record(line))
  }

  // As with a record, comparing the bytes checks the END line.
  batch = try Batch.of(records)
  if encode_stage(batch) == bytes { batch } else { none }
}

fn decode_erasure_stage(bytes: [u8]) -> Erasure? {
  claim every erasure: Erasure {
    (result == erasure) == (bytes == erasure_stage_bytes(erasure))
  }

  erasure = try decode_erasure(try bytes.slice(0, record_size))
  if encode_erasure_stage(erasure) == bytes { erasure } else { none }
}

pub fn decode_stage(bytes: [u8]) -> Stage {
  // R4, both ways: nothing else is taken for a whole stage, nor a whole one for bad.
  claim is_stage_in(result, bytes)

  if bytes.is_empty() { return :empty }
  if decode_erasure_stage(bytes) is some(erasure) { return :erasure(erasure) }
  if decode_batch(bytes) is some(batch) { :ok(batch) } else { :bad }
}

// The harm: recovery never takes the first part of a batch for all of it, whatever its checksum.
pub proof fn a_stage_cut_short_is_not_ok(batch: Batch, bytes: [u8]) {
  require bytes.is_prefix_of(stage_bytes(batch)), bytes != stage_bytes(batch)

  claim decode_stage(bytes) is not :ok(_)
  claim decode_stage(bytes) is not :erasure(_)

  // Where an erasure has its first `-`, there's the first record's kind.
  if decode_stage(bytes) is :erasure(erasure) {
    lines_are_in_place(batch)
    erasure_reads_back(erasure)
    fields_read_back(batch[0])
    prove bytes == erasure_stage_bytes(erasure) and bytes[15] == '-'
    prove bytes[15] == record_bytes(batch[0])[15]
  }

  // Where the shorter batch's END line would begin, there's a digit of the next record's page.
  if decode_stage(bytes) is :ok(shorter) {
    lines_are_in_place(batch)
    lines_are_in_place(shorter)
    prove bytes == stage_bytes(shorter) and shorter.size < batch.size
    prove bytes[43 * shorter.size] == 'E'
    fields_read_back(batch[shorter.size])
    prove bytes[43 * shorter.size] == record_bytes(batch[shorter.size])[0]
  }
}

// Nor does it take the first part of a staged erasure for anything.
pub proof fn an_erasure_stage_cut_short_is_not_ok(erasure: Erasure, bytes: [u8]) {
  require bytes.is_prefix_of(erasure_stage_bytes(erasure)), bytes != erasure_stage_bytes(erasure)

  claim decode_stage(bytes) is :empty | :bad
}

// R9. If a blot is torn over a slot, or a record over a blot, the slot is left with all of its
// other bytes or with a `#`. So the tear can't make it empty, or bring an old record back.
pub proof fn a_slot_with_any_of_a_blot_is_damaged(page: Page, bytes: [u8]) {
  require bytes.has('#')

  claim decode_slot(page, bytes) is :damaged

  prove decode_slot(page, bytes) is not :erased(_)
  prove decode_slot(page, bytes) is not :valid(_)
}

// The claims' terms. They take their numbers from SPEC.md, and not from the code that they judge.

// R1.
pub spec fn record_bytes(record: Record) -> [u8] {
  opaque

  claim result.size == 43

  fields_of(record) + checksum_of(fields_of(record)) + ['\n']
}

spec fn fields_of(record: Record) -> [u8] {
  letter: u8 = match record.entry.kind {
    :light => 'L'
    :motor => 'M'
  }

  zero_padded(record.entry.page, 4)
    + [' ']
    + zero_padded(record.version, 9)
    + [' ']
    + [letter, ' ']
    + zero_padded(record.entry.target, 3)
    + [' ']
    + zero_padded(record.entry.value, 5)
    + [' ']
    + zero_padded(record.entry.fade, 6)
    + [' ']
}

// R11.
pub spec fn erasure_bytes(erasure: Erasure) -> [u8] {
  opaque

  claim result.size == 43

  erasure_fields_of(erasure) + checksum_of(erasure_fields_of(erasure)) + ['\n']
}

spec fn erasure_fields_of(erasure: Erasure) -> [u8] {
  zero_padded(erasure.page, 4) + [' '] + zero_padded(erasure.version, 9) + " - --- ----- ------ "
}

// R3: what this page's slot is, if the file `pages` holds these bytes. That `decode_slot` reads
// them rightly is its own claim.
pub spec fn slot_in(file: [u8], page: Int) -> RawSlot {
  if not 0 <= page <= 9999 { return :empty }
  decode_slot(page, file[min(43 * page, file.size)..min(43 * page + 43, file.size)])
}

// R3: what a reader is shown of the page, which is empty if its slot is empty or erased.
pub spec fn page_in(file: [u8], page: Int) -> Slot {
  if slot_in(file, page) is :valid(record) { return :valid(record) }
  if slot_in(file, page) is :damaged { :damaged } else { :empty }
}

// R4: whether this is what the stage is, if its file holds these bytes.
pub spec fn is_stage_in(stage: Stage, file: [u8]) -> Bool {
  (stage is :empty) == (file.size == 0)
    and (every batch: Batch { (stage == :ok(batch)) == (file == stage_bytes(batch)) })
    and every erasure: Erasure {
      (stage == :erasure(erasure)) == (file == erasure_stage_bytes(erasure))
    }
}

// R4.
pub spec fn stage_bytes(records: [Record]) -> [u8] {
  claim result.size == 43 * records.size + 13 by { lines_are_in_place(records) }

  lines_of(records) + "END " + checksum_of(lines_of(records)) + ['\n']
}

// R4, after an erase.
pub spec fn erasure_stage_bytes(erasure: Erasure) -> [u8] {
  erasure_bytes(erasure) + "END " + checksum_of(erasure_bytes(erasure)) + ['\n']
}

spec fn lines_of(records: [Record]) -> [u8] { records.flat_map(record => record_bytes(record)) }

// R2.
spec fn checksum_of(bytes: [u8]) -> [u8] {
  claim result.size == 8

  codec.hex_of(big_endian_bytes(crc.crc32_of(0, bytes), 4)).bytes.map(digit => digit.upper_ascii())
}

// Steps of the proofs.

spec fn has_fields_of(bytes: [u8], record: Record) -> Bool {
  bytes.size == 43
    and bytes[0..4].parse_digits(10) == record.entry.page
    and bytes[5..14].parse_digits(10) == record.version
    and bytes[15] == record.entry.kind.letter
    and bytes[17..20].parse_digits(10) == record.entry.target
    and bytes[21..26].parse_digits(10) == record.entry.value
    and bytes[27..33].parse_digits(10) == record.entry.fade
}

proof fn fields_read_back(record: Record) {
  claim has_fields_of(record_bytes(record), record)

  number_reads_back(record.entry.page, 4)
  number_reads_back(record.version, 9)
  number_reads_back(record.entry.target, 3)
  number_reads_back(record.entry.value, 5)
  number_reads_back(record.entry.fade, 6)
}

spec fn has_erasure_fields_of(bytes: [u8], erasure: Erasure) -> Bool {
  bytes.size == 43
    and bytes[0..4].parse_digits(10) == erasure.page
    and bytes[5..14].parse_digits(10) == erasure.version
    and bytes[15] == '-'
}

proof fn erasure_reads_back(erasure: Erasure) {
  claim has_erasure_fields_of(erasure_bytes(erasure), erasure)

  number_reads_back(erasure.page, 4)
  number_reads_back(erasure.version, 9)
}

spec fn has_lines_of(bytes: [u8], records: [Record]) -> Bool {
  bytes.size >= 43 * records.size
    and every at, record in records { bytes[43 * at..43 * at + 43] == record_bytes(record) }
}

proof fn lines_are_in_place(records: [Record]) {
  claim lines_of(records).size == 43 * records.size
  claim has_lines_of(lines_of(records), records)

  if records.size > 0 { lines_are_in_place(records[..records.size - 1]) }
}
