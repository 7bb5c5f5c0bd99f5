// The reads, writes and syncs of the two files.
part of store

// Both files are locked too. Dropping this ends all three locks, and so frees the folder.
type Files { pages: io.File, stage: io.File, folder_lock: io.Lock? }

// What one change is to store. A repair's `damaged` are its damaged pages, in ascending order.
type Plan = write(Batch) | repair(batch: Batch, damaged: List<Page>) | erase(Erasure)

// What's to be written over one page's slot.
type SlotWrite { page: Page, bytes: List<u8> } where bytes.size == layout.record_size

fn SlotWrite.of_batch(batch: [Record]) -> List<SlotWrite> {
  claim result.size == batch.size
  claim every at, write in result {
    write.page == batch[at].entry.page and write.bytes == layout.record_bytes(batch[at])
  }

  claim result.flat_map(write => write.bytes)
    == batch.flat_map(record => layout.record_bytes(record))

  batch.map(record => SlotWrite { page: record.page(), bytes: layout.encode_record(record) })
}

fn SlotWrite.of_erasure(erasure: Erasure) -> SlotWrite {
  SlotWrite { page: erasure.page, bytes: layout.encode_erasure(erasure) }
}

// How many more bytes a change may write, across both files. Only the drill `cut` sets a limit.
type Budget { bytes_left: Size }

// Returns as many of the first bytes as may be written, and counts them as spent.
fn Budget.spend(edit self, bytes: [u8]) -> [u8] {
  allowed = bytes.first_items(@bytes_left)
  @bytes_left -= allowed.size
  allowed
}

// Makes a change, or as much of it as `max_bytes` allows. `cut` shares this, so that the drill
// tears the same code that a power cut would.
fn Files.carry_out(self, plan: Plan, max_bytes: Size = system.no_limit) {
  proved require if plan is :repair(_, damaged) { damaged.size <= 64 }

  // R6, R9 and R12: unless it's cut, it takes the plan's steps in turn and no others, and only
  // succeeds once it has taken them all.
  spec is_cut = max_bytes < system.no_limit
  spec steps = steps_of(self, plan)
  claim never uses files except [io.File.resize, io.File.write_at, io.File.sync]
  claim before io.File.resize(file, size) { is_cut or is_next(:resize(file, size), steps) }
  claim before io.File.write_at(file, at, bytes) {
    is_cut or is_next(:write(file, at, bytes), steps)
  }

  claim before io.File.sync(file) { is_cut or is_next(:sync(file), steps) }
  claim if succeeds { is_cut or steps_taken() == steps.size }
  claim fails == has_io_failed()

  // The claims above leave out a `cut`, so these give the order of the syncs for any change. The
  // stage is written once it's empty on the disk, and a record once the stage is safe there.
  claim before io.File.write_at(file, _, _) { identical(file, @pages) or is_emptied(file) }
  claim before io.File.write_at(file, _, bytes) {
    identical(file, @stage)
      or (plan is :repair(_, _) and is_blot(bytes))
      or (is_staged(@stage) and is_last_synced(@stage))
  }

  claim if succeeds {
    are_writes_synced() and are_truncations_synced() and is_last_synced(@pages)
  }

  // What the claims about harm in `repair` and `erase` need to know.
  claim before io.File.write_at(file, at, bytes) {
    is_cut or identical(file, @stage) or (bytes.size == 43 and names_slot_at(plan, at))
  }

  var budget = Budget { bytes_left: max_bytes }
  match plan {
    :write(batch) => @stage_and_write(SlotWrite.of_batch(batch), edit budget)
    :repair(batch, damaged) => {
      @blot_out(damaged, edit budget)
      @stage_and_write(SlotWrite.of_batch(batch), edit budget)
    }
    :erase(erasure) => @stage_and_write([SlotWrite.of_erasure(erasure)], edit budget)
  }
}

// R9. A record that's torn over a damaged slot could complete the old one, and recovery would keep
// that in place of the staged version 1. So the old bytes must be gone from the disk before the
// stage is whole, as from then on recovery may write the record too.
fn Files.blot_out(self, damaged: [Page], edit budget: Budget) {
  @write_slots(damaged.map(page => SlotWrite { page, bytes: layout.blot }), edit budget)
}

// R6, for a batch or an erasure: no slot is touched until the whole change is safe in the stage.
fn Files.stage_and_write(self, writes: [SlotWrite], edit budget: Budget) {
  claim if succeeds { are_writes_synced() and are_truncations_synced() }

  // R4: the stage holds the same lines as the slots will.
  staged = layout.with_end_line(writes.flat_map(write => write.bytes))
  @replace_stage(budget.spend(staged))
  @write_slots(writes, edit budget)
}

// Makes the writes in turn, as far as the budget goes, and syncs them.
fn Files.write_slots(self, writes: [SlotWrite], edit budget: Budget) {
  claim if succeeds { are_writes_synced() }

  spec writes_before = io.File.write_at.calls.size
  spec bytes_before = budget.bytes_left
  for at, write in writes {
    invariant io.File.write_at.calls.size == writes_before + at and not has_io_failed()
    invariant budget.bytes_left >= bytes_before - 43 * at

    if budget.bytes_left == 0 { break }
    @write_slot(write.page, budget.spend(write.bytes))
  }

  @pages.sync()
}

fn Files.write_slot(self, page: Page, bytes: [u8]) {
  @pages.write_at(layout.slot_offset(page), bytes)
}

fn Files.plan(self, entries: [Entry], mode: Mode) -> Plan {
  // P2, of the slots that the file holds.
  claim never uses files except [files.read]
  claim if succeeds { io.File.read_at never failed }
  claim if succeeds { has_shape_for(result, entries, mode) }
  claim every pages: List<u8> {
    if io.holds(@pages.name, pages) and io.File.read_at never failed {
      if rules.first_refusal(entries, slots_of(entries, pages), mode) is some(refusal) {
        fails rules.Refusal(given) and given == refusal
      } else {
        succeeds and is_plan_for(result, entries, pages)
      }
    }
  }

  // A page that's out of range has no slot to read.
  if not rules.is_in_range(entries) { fail rules.Refusal.range }
  slots = entries.map(entry => @read_slot(entry.page))
  prove every pages: List<u8> {
    if io.holds(@pages.name, pages) { slots == slots_of(entries, pages) }
  }

  batch = rules.batch_for(entries, slots, mode)
  match mode {
    :write => :write(batch)
    :repair => :repair(batch, rules.damaged_pages(entries, slots))
  }
}

fn Files.read_slot(self, page: Page) -> RawSlot {
  claim every pages: List<u8> {
    if succeeds and io.holds(@pages.name, pages) { result == layout.slot_in(pages, page) }
  }

  var bytes = [u8(0); layout.record_size]
  size = @pages.read_at(layout.slot_offset(page), edit bytes)
  layout.decode_slot(page, bytes[..size])
}

// What `get` shows of each page in the range, but with one read of the file.
fn Files.read_slots(self, first: Page, last: Page) -> List<Slot> {
  require first <= last

  claim if succeeds { result.size == last - first + 1 }
  claim every pages: List<u8> {
    if succeeds and io.holds(@pages.name, pages) {
      every at, slot in result { slot == layout.page_in(pages, first + at) }
    }
  }

  count = last - first + 1
  var bytes = List.filled(count * layout.record_size, u8(0))
  size = @pages.read_at(layout.slot_offset(first), edit bytes)
  List.filled_by(count, at => {
    start = at * layout.record_size
    in_file = bytes[min(start, size)..min(start + layout.record_size, size)]
    layout.decode_slot(first + at, in_file).shown()
  })
}

fn Files.read_stage(self) -> Stage {
  claim every stage: List<u8> {
    if succeeds and io.holds(@stage.name, stage) { layout.is_stage_in(result, stage) }
  }

  // One byte past the largest stage is enough to show that a longer file is bad.
  var bytes = [u8(0); layout.max_stage_size + 1]
  size = @stage.read_at(0, edit bytes)
  layout.decode_stage(bytes[..size])
}

fn Files.replace_stage(self, bytes: [u8]) {
  @stage.resize(0)

  // Without this, a power cut could undo the truncation and keep some of the new bytes, which might
  // complete what's left of an abandoned batch.
  @stage.sync()
  @stage.write_at(0, bytes)
  @stage.sync()
}
