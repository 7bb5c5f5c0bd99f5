// The library: cue pages in a folder, where each batch is staged before it's written in place.
// A call fails with an `io.Error` if a file can't be opened, read, written or synced.
part store/opening, store/recovery, store/drills, store/files, store/terms

import io
import system
import ./cue { Batch, Entry, Erasure, Page, RawSlot, Record, Slot, max_page }
import ./layout { Stage }
import ./rules { Mode }

pub type Store {
  files: Files?,        // none once a change has stopped partway
  held: List<u8> = [],  // for the drills `hold` and `rewind`
}
  // Once a change has stopped partway, nothing more is read or changed through this store.
  claim every pub method {
    if old @files is none {
      fails NeedsRecovery and @files is none and is_untouched() and io.File.read_at never called
    }
  }

  // A store stops if a call fails once it has touched the files, and at no other time but a `cut`.
  claim every pub method except [cut] {
    (@files is none) == (old @files is none or (fails and not is_untouched()))
  }

  // No stage can be torn into the remains of another, as those are gone from the disk by then.
  claim every pub method except [flip, hold] {
    before io.File.write_at(file, _, _) {
      old @files is some(files) and (identical(file, files.pages) or is_emptied(file))
    }
  }

// Another store has the folder open, in this process or another.
pub type Busy {}

// A change stopped partway, and the folder has to be opened again. Until then a read could show
// half a scene, and a write would truncate the only whole copy of it.
pub type NeedsRecovery {}

// What `open` found in the staging file, and how many slots it restored from there.
pub data Recovery { stage: Stage, restored: Size }

// A page that isn't empty.
pub data Listed { page: Page, slot: Slot }

// How many slots are valid, and which are damaged, in ascending order.
pub data Health { cues: Size, damaged: List<Page> }

pub fn Store.get(self, page: Page) -> Slot {
  // It gives what the page's own slot holds. It never repairs (R8), and damage never makes it fail.
  claim never uses files except [files.read]
  claim fails == (@files is none or io.File.read_at failed _)
  claim every pages: List<u8> {
    if succeeds and has_pages(self, pages) { result == layout.page_in(pages, page) }
  }

  @usable_files().read_slot(page).shown()
}

// Returns the pages in this range, with both ends, that aren't empty. If `first` is above
// `last`, it fails with `rules.Refusal.range`.
pub fn Store.list(self, first: Page, last: Page) -> List<Listed> {
  // R10: it gives each of those pages once, in order, with the slot that `get` would give.
  claim never uses files except [files.read]
  claim fails == (@files is none or first > last or io.File.read_at failed _)
  claim if @files is none { fails NeedsRecovery }
  claim every pages: List<u8> {
    if succeeds and has_pages(self, pages) { is_list_of(result, pages, first, last) }
  }

  files = @usable_files()
  if first > last { fail rules.Refusal.range }

  var listed = List<Listed>()
  for at, slot in files.read_slots(first, last) {
    invariant every pages: List<u8> {
      if has_pages(self, pages) { is_list_of(listed, pages, first, first + at - 1) }
    }

    if slot is not :empty { listed.push(Listed { page: first + at, slot }) }
  }

  listed
}

// Looks at every page.
pub fn Store.check(self) -> Health {
  // R10: it counts the pages that `get` would show as cues, and names those it would call damaged.
  claim never uses files except [files.read]
  claim fails == (@files is none or io.File.read_at failed _)
  claim if @files is none { fails NeedsRecovery }
  claim every pages: List<u8> {
    if succeeds and has_pages(self, pages) { is_health_of(result, pages, 10_000) }
  }

  var health = Health { cues: 0, damaged: [] }
  for page, slot in @usable_files().read_slots(0, max_page) {
    invariant every pages: List<u8> {
      if has_pages(self, pages) { is_health_of(health, pages, page) }
    }

    match slot {
      :empty => {}
      :damaged => health.damaged.push(page)
      :valid(_) => health.cues += 1
    }
  }

  health
}

// Stores all of the entries durably, or fails with a `rules.Refusal` and changes nothing.
pub fn Store.write(edit self, entries: [Entry]) {
  // P2: unless the disk fails, it refuses exactly what the spec does, and plans from its own slots.
  claim every pages: List<u8> {
    if has_pages(old self, pages) and not has_io_failed() {
      if rules.first_refusal(entries, slots_of(entries, pages), :write) is some(refusal) {
        fails rules.Refusal(given) and given == refusal
      } else {
        succeeds and is_planned_from(entries, pages)
      }
    }
  }

  // R6: once it has read the slots, it takes these steps in turn, and no others.
  claim never uses files except [io.File.read_at, io.File.resize, io.File.write_at, io.File.sync]
  claim before io.File.read_at(_, _, _) { is_untouched() }
  claim before io.File.resize(file, size) {
    is_untouched()
      and Files.plan returned _
      and old @files is some(files)
      and identical(file, files.stage)
      and size == 0
  }

  claim before io.File.write_at(file, at, bytes) {
    not has_io_failed()
      and old @files is some(files)
      and last Files.plan returned plan
      and is_next_write(files, plan.batch, 0, file, at, bytes)
  }

  claim before io.File.sync(file) {
    old @files is some(files) and is_next_sync(files, entries.size, 0, file)
  }

  // It only succeeds once it has taken every step, and a refusal takes none.
  claim if succeeds { io.File.sync.calls.size == 3 and not has_io_failed() }
  claim if succeeds {
    last io.File.sync(file) returned _ and @files is some(files) and identical(file, files.pages)
  }

  claim if fails rules.Refusal(_) { is_untouched() }

  @write_at_most(entries, :write, system.no_limit)
}

// As `write`, but for a batch with at least one damaged page, whose version starts again at 1.
pub fn Store.repair(edit self, entries: [Entry]) {
  // P2, as for a write.
  claim every pages: List<u8> {
    if has_pages(old self, pages) and not has_io_failed() {
      if rules.first_refusal(entries, slots_of(entries, pages), :repair) is some(refusal) {
        fails rules.Refusal(given) and given == refusal
      } else {
        succeeds and is_planned_from(entries, pages)
      }
    }
  }

  // R9: once it has read the slots, it blots out the damaged ones and syncs them, and only then
  // takes the steps of R6.
  claim never uses files except [io.File.read_at, io.File.resize, io.File.write_at, io.File.sync]
  claim before io.File.read_at(_, _, _) { is_untouched() }
  claim before io.File.resize(file, size) {
    io.File.sync.calls.size == 1
      and io.File.resize never called
      and not has_io_failed()
      and old @files is some(files)
      and identical(file, files.stage)
      and size == 0
  }

  claim before io.File.write_at(file, at, bytes) {
    not has_io_failed()
      and old @files is some(files)
      and last Files.plan returned plan
      and if io.File.write_at.calls.size < plan.damaged.size {
        is_next_blot(files, plan.damaged, file, at, bytes)
      } else {
        is_next_write(files, plan.batch, plan.damaged.size, file, at, bytes)
      }
  }

  claim before io.File.sync(file) {
    old @files is some(files)
      and last Files.plan returned plan
      and if io.File.sync never called {
        identical(file, files.pages) and io.File.write_at.calls.size == plan.damaged.size > 0
      } else {
        is_next_sync(files, entries.size, plan.damaged.size, file)
      }
  }

  // It only succeeds once it has taken every step, and a refusal takes none.
  claim if succeeds { io.File.sync.calls.size == 4 and not has_io_failed() }
  claim if fails rules.Refusal(_) { is_untouched() }

  // The harm (P6): whatever it writes to `pages` lies inside the slot of a page that it names.
  claim before io.File.write_at(file, at, bytes) {
    (old @files is some(files) and identical(file, files.stage))
      or (bytes.size == 43 and any entry in entries { at == 43 * entry.page })
  }

  @write_at_most(entries, :repair, system.no_limit)
}

// Takes the cue off the page durably, and returns whether there was one. If the page is damaged, it
// fails with `rules.Refusal.damaged`.
pub fn Store.erase(edit self, page: Page) -> Bool {
  // Unless the disk fails, it refuses just a damaged page, and says truly whether there was a cue.
  claim every pages: List<u8> {
    if has_pages(old self, pages) and not has_io_failed() {
      if layout.page_in(pages, page) is :damaged {
        fails rules.Refusal(given) and given is :damaged
      } else {
        succeeds and result == (layout.page_in(pages, page) is :valid(_))
      }
    }
  }

  // R12: once it has read the slot, it takes the steps of R6 in turn, and no others. The erasure
  // has the version of the cue that the file holds (P8).
  claim never uses files except [io.File.read_at, io.File.resize, io.File.write_at, io.File.sync]
  claim before io.File.read_at(_, _, _) { is_untouched() }
  claim before io.File.resize(file, size) {
    is_untouched() and old @files is some(files) and identical(file, files.stage) and size == 0
  }

  claim before io.File.write_at(file, at, bytes) {
    not has_io_failed() and old @files is some(files) and every pages: List<u8> {
      if io.holds(files.pages.name, pages) {
        layout.slot_in(pages, page) is :valid(record)
          and is_next_erase_write(files, Erasure { page, version: record.version }, file, at, bytes)
      }
    }
  }

  claim before io.File.sync(file) {
    old @files is some(files) and is_next_sync(files, 1, 0, file)
  }

  // It only reports a cue once it has taken every step. A refusal or an empty page takes none.
  claim if succeeds { not has_io_failed() }
  claim if succeeds {
    if result { io.File.sync.calls.size == 3 } else { is_untouched() }
  }

  claim if fails rules.Refusal(_) { is_untouched() }

  // The harm (P8): whatever it writes to `pages` lies inside the page's own slot, and it doesn't
  // touch that until the stage is safe on the disk.
  claim before io.File.write_at(file, at, bytes) {
    old @files is some(files)
      and (identical(file, files.stage)
        or (at == 43 * page and bytes.size == 43 and is_staged(files.stage)))
  }

  slot = @usable_files().read_slot(page)
  if slot is :damaged { fail rules.Refusal.damaged }
  :valid(record) = slot else return false

  erasure = Erasure { page, version: record.version }
  @change(files => files.store_erasure(erasure))

  true
}

fn Store.usable_files(self) -> read Files { @files else fail NeedsRecovery {} }

// The store only gets its files back if `work` finishes. Otherwise they're closed.
fn Store.change(edit self, work: fn(Files) fails io.Error) {
  files = @files.take() else fail NeedsRecovery {}
  work(files)
  @files = files
}

// `cut` shares this, so that the drill tears the same code that a power cut would.
fn Store.write_at_most(edit self, entries: [Entry], mode: Mode, max_bytes: Size) {
  // What the claims of `write` need to know.
  claim if succeeds { not has_io_failed() }
  claim every pages: List<u8> {
    if succeeds and has_pages(old self, pages) { is_planned_from(entries, pages) }
  }

  plan = @usable_files().plan(entries, mode)
  @change(files => files.store_batch(plan, mode, max_bytes))
}
