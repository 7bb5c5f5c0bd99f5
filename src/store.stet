// The library: cue pages in a folder, where each batch is staged before it's written in place.
// A call fails with an `io.Error` if a file can't be opened, read, written or synced.
import io
import system
import ./cue { Batch, Entry, Page, Record, Slot }
import ./layout { Stage }
import ./rules

pub type Store {
  pages: io.File,
  stage: io.File,

  // Set while the files may hold part of a batch, so it stays set if a write stops partway.
  needs_recovery: Bool = false,

  held: List<u8> = [],  // for the drills `hold` and `rewind`
}

// A write stopped partway, and the folder has to be opened again. Until then a read could show half
// a scene, and a write would truncate the only whole copy of it.
pub type NeedsRecovery {}

// What `open` found in the staging file, and how many records it copied from there.
pub data Recovery { stage: Stage, restored: Size }

// Creates the folder and its files if they're missing, and recovers.
pub fn open(folder: Path) -> (Store, Recovery) {
  io.make_folders(folder)
  store = Store {
    pages: io.open_to_write("{folder}/pages"),
    stage: io.open_to_write("{folder}/stage"),
  }

  recovery = store.recover()
  (store, recovery)
}

pub fn Store.get(self, page: Page) -> Slot {
  // It gives what the page's own slot holds. It never repairs (R8), and damage never makes it fail.
  claim never uses files except [files.read]
  claim fails == (@needs_recovery or io.File.read_at failed _)
  claim every pages: List<u8> {
    if succeeds and io.holds(@pages.name, pages) { result == layout.slot_in(pages, page) }
  }

  if @needs_recovery { fail NeedsRecovery {} }
  @read_slot(page)
}

// Stores all of the entries durably, or fails with a `rules.Refusal` and changes nothing.
pub fn Store.write(edit self, entries: [Entry]) {
  // It only succeeds once `pages` has been synced, and a refusal touches neither file.
  claim if succeeds {
    last io.File.sync(file) returned _ and identical(file, @pages)
  }

  claim if fails rules.Refusal(_) {
    io.File.write_at never called and io.File.resize never called
  }

  @write_at_most(entries, system.no_limit)
  @needs_recovery = false
}

// A fault drill: acts as `write`, but stops after this many bytes, counted across both files.
// Unless the batch is refused, the folder then has to be opened again.
pub fn Store.cut(edit self, entries: [Entry], max_bytes: Size) {
  @write_at_most(entries, max_bytes)
}

// A fault drill: inverts the first byte of the page's slot.
pub fn Store.flip(self, page: Page) {
  var first = [u8(0)]  // It stays zero if the file ends before it.
  _ = @pages.read_at(layout.slot_offset(page), edit first)
  @pages.write_at(layout.slot_offset(page), [~first[0]])
  @pages.sync()
}

// A fault drill: remembers the staging file's bytes, whatever they are.
pub fn Store.hold(edit self) { @held = @stage.read_all() }

// A fault drill: puts back the bytes that `hold` remembered, if any.
pub fn Store.rewind(self) { @replace_stage(@held) }

// R6. `write` and `cut` share this, so that the drill tears the same code that a power cut would.
fn Store.write_at_most(edit self, entries: [Entry], max_bytes: Size) {
  // No slot is touched until the stage is synced, and every slot that's written is then synced.
  claim before Store.write_slot(_, _, _) {
    last io.File.sync(file) returned _ and identical(file, old @stage)
  }

  claim if succeeds {
    after Store.write_slot(_, _, _) returned _ {
      last io.File.sync(file) returned _ and identical(file, @pages)
    }
  }

  if @needs_recovery { fail NeedsRecovery {} }
  batch = @plan(entries)
  staged = layout.encode_stage(batch)

  @needs_recovery = true
  @replace_stage(staged.first_items(max_bytes))

  var bytes_left = max_bytes - staged.size
  for record in batch {
    if bytes_left <= 0 { break }
    @write_slot(record, max_bytes: bytes_left)
    bytes_left -= layout.record_size
  }

  @pages.sync()
}

// R7. The run that left the files may have been killed before either of its syncs.
fn Store.recover(self) -> Recovery {
  // It copies only from a stage that it has synced, and only what the restore decision allows.
  claim before Store.write_slot(_, _, _) {
    last io.File.sync(file) returned _ and identical(file, @stage)
  }

  claim before Store.write_slot(_, record, _) {
    last Store.read_slot(_, page) returned slot
      and page == record.page()
      and rules.may_restore(slot, record.version)
  }

  claim if succeeds {
    last io.File.sync(file) returned _ and identical(file, @pages)
  }

  stage = @read_stage()
  var restored = 0
  if stage is :ok(batch) {
    @stage.sync()
    for record in batch {
      if rules.may_restore(@read_slot(record.page()), record.version) {
        @write_slot(record)
        restored += 1
      }
    }
  }

  // Even if nothing was copied, the slots must be durable before a write truncates the stage.
  @pages.sync()
  Recovery { stage, restored }
}

fn Store.plan(self, entries: [Entry]) -> Batch {
  // P2, of the slots that the file holds.
  claim never uses files except [files.read]
  claim every pages: List<u8> {
    if io.holds(@pages.name, pages) and io.File.read_at never failed {
      if rules.first_refusal(entries, slots_of(entries, pages)) is some(refusal) {
        fails rules.Refusal(given) and given == refusal
      } else {
        succeeds and rules.is_plan_for(result, entries, slots_of(entries, pages))
      }
    }
  }

  // A page that's out of range has no slot to read.
  if not rules.is_in_range(entries) { fail rules.Refusal.range }
  slots = entries.map(entry => @read_slot(entry.page))
  prove every pages: List<u8> {
    if io.holds(@pages.name, pages) { slots == slots_of(entries, pages) }
  }

  rules.plan(entries, slots)
}

fn Store.read_slot(self, page: Page) -> Slot {
  claim every pages: List<u8> {
    if succeeds and io.holds(@pages.name, pages) { result == layout.slot_in(pages, page) }
  }

  var bytes = [u8(0); layout.record_size]
  size = @pages.read_at(layout.slot_offset(page), edit bytes)
  layout.decode_slot(page, bytes[..size])
}

fn Store.write_slot(self, record: Record, max_bytes: Size = layout.record_size) {
  bytes = layout.encode_record(record)
  @pages.write_at(layout.slot_offset(record.page()), bytes.first_items(max_bytes))
}

fn Store.read_stage(self) -> Stage {
  claim every stage: List<u8> {
    if succeeds and io.holds(@stage.name, stage) { layout.is_stage_in(result, stage) }
  }

  // One byte past the largest stage is enough to show that a longer file is bad.
  var bytes = [u8(0); layout.max_stage_size + 1]
  size = @stage.read_at(0, edit bytes)
  layout.decode_stage(bytes[..size])
}

fn Store.replace_stage(self, bytes: [u8]) {
  @stage.resize(0)
  @stage.write_at(0, bytes)
  @stage.sync()
}

// The claims' terms.

// Each entry's own slot, if the file `pages` holds these bytes.
spec fn slots_of(entries: [Entry], pages: [u8]) -> [Slot] {
  entries.map(entry => layout.slot_in(pages, entry.page))
}
