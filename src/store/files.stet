// The reads, writes and syncs of the two files.
part of store

// Both files are locked too. Dropping this ends all three locks, and so frees the folder.
type Files { pages: io.File, stage: io.File, folder_lock: io.Lock? }

// The records to store, and those of their pages that are damaged, in ascending order.
type Plan { batch: Batch, damaged: List<Page> }

// R6 and R9.
fn Files.carry_out(self, plan: Plan, mode: Mode, max_bytes: Size) {
  // No slot is touched until the stage is synced, and every slot that's written is then synced.
  claim before Files.write_slot(_, _, _) {
    (identical(@pages, @stage) or is_staged(@stage))
      and last io.File.sync(file) returned _
      and identical(file, @stage)
  }

  claim if succeeds {
    after Files.write_slot(_, _, _) returned _ {
      last io.File.sync(file) returned _ and identical(file, @pages)
    }
  }

  Plan { batch, damaged } = plan
  staged = layout.encode_stage(batch)
  if mode is :repair { @blot_out(damaged, max_bytes) }

  spec blots = io.File.write_at.calls.size
  var bytes_left = max_bytes - damaged.size * layout.record_size
  @replace_stage(staged.first_items(max(bytes_left, 0)))
  bytes_left -= staged.size
  for at, record in batch {
    invariant not has_io_failed()
    invariant identical(@pages, @stage) or is_staged(@stage)
    invariant io.File.write_at.calls.size == blots + 1 + at
      and bytes_left == max_bytes - 43 * damaged.size - staged.size - 43 * at

    if bytes_left <= 0 { break }
    @write_slot(record, max_bytes: bytes_left)
    bytes_left -= layout.record_size
  }

  @pages.sync()
}

// R9. A record that's torn over a damaged slot could complete the old one, and recovery would keep
// that in place of the staged version 1. So the old bytes must be gone from the disk before the
// stage is whole, as from then on recovery may write the record too.
fn Files.blot_out(self, damaged: [Page], max_bytes: Size) {
  for at, page in damaged {
    invariant io.File.write_at.calls.size == at and not has_io_failed()

    bytes_left = max_bytes - at * layout.record_size
    if bytes_left <= 0 { break }
    @pages.write_at(layout.slot_offset(page), layout.blot.first_items(bytes_left))
  }

  @pages.sync()
}

fn Files.plan(self, entries: [Entry], mode: Mode) -> Plan {
  // P2, of the slots that the file holds.
  claim never uses files except [files.read]
  claim if succeeds {
    result.damaged.is_empty() == (mode is :write) and result.damaged.size <= 64
  }

  claim if succeeds { io.File.read_at never failed }
  claim every pages: List<u8> {
    if io.holds(@pages.name, pages) and io.File.read_at never failed {
      if rules.first_refusal(entries, slots_of(entries, pages), mode) is some(refusal) {
        fails rules.Refusal(given) and given == refusal
      } else {
        succeeds and is_plan_for(result, entries, pages)
      }
    }
  }

  // A page that's out of range has no slot to read.
  if not rules.is_in_range(entries) { fail rules.Refusal.range }
  slots = entries.map(entry => @read_slot(entry.page))
  prove every pages: List<u8> {
    if io.holds(@pages.name, pages) { slots == slots_of(entries, pages) }
  }

  Plan { batch: rules.plan(entries, slots, mode), damaged: rules.damaged_pages(entries, slots) }
}

fn Files.read_slot(self, page: Page) -> RawSlot {
  claim every pages: List<u8> {
    if succeeds and io.holds(@pages.name, pages) { result == layout.slot_in(pages, page) }
  }

  var bytes = [u8(0); layout.record_size]
  size = @pages.read_at(layout.slot_offset(page), edit bytes)
  layout.decode_slot(page, bytes[..size])
}

// What `get` shows of each page in the range, but with one read of the file.
fn Files.read_slots(self, first: Page, last: Page) -> List<Slot> {
  require first <= last

  claim if succeeds { result.size == last - first + 1 }
  claim every pages: List<u8> {
    if succeeds and io.holds(@pages.name, pages) {
      every at, slot in result { slot == layout.page_in(pages, first + at) }
    }
  }

  count = last - first + 1
  var bytes = List.filled(count * layout.record_size, u8(0))
  size = @pages.read_at(layout.slot_offset(first), edit bytes)
  List.filled_by(count, at => {
    start = at * layout.record_size
    in_file = bytes[min(start, size)..min(start + layout.record_size, size)]
    layout.decode_slot(first + at, in_file).shown()
  })
}

fn Files.write_slot(self, record: Record, max_bytes: Size = layout.record_size) {
  bytes = layout.encode_record(record)
  @pages.write_at(layout.slot_offset(record.page()), bytes.first_items(max_bytes))
}

fn Files.write_erasure(self, erasure: Erasure) {
  @pages.write_at(layout.slot_offset(erasure.page), layout.encode_erasure(erasure))
}

fn Files.read_stage(self) -> Stage {
  claim every stage: List<u8> {
    if succeeds and io.holds(@stage.name, stage) { layout.is_stage_in(result, stage) }
  }

  // One byte past the largest stage is enough to show that a longer file is bad.
  var bytes = [u8(0); layout.max_stage_size + 1]
  size = @stage.read_at(0, edit bytes)
  layout.decode_stage(bytes[..size])
}

fn Files.replace_stage(self, bytes: [u8]) {
  @stage.resize(0)

  // Without this, a power cut could undo the truncation and keep some of the new bytes, which might
  // complete what's left of an abandoned batch.
  @stage.sync()
  @stage.write_at(0, bytes)
  @stage.sync()
}
