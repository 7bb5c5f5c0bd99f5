// The library: cue pages in a folder, where each batch is staged before it's written in place.
// A call fails with an `io.Error` if a file can't be opened, read, written or synced.
//
// This file has the calls on an open store, and `open` is in store/opening.stet. In comments, R6 or
// P2 names one of SPEC.md's rules or promises.
part store/opening, store/recovery, store/drills, store/files, store/steps, store/terms

import io
import system
import ./cue { Batch, Entry, Erasure, Page, RawSlot, Record, Slot, max_page }
import ./layout { Stage }
import ./rules { Mode }

pub type Store {
  files: Files?,        // none once a change has stopped partway
  held: List<u8> = [],  // for the drills `hold` and `rewind`
}
  // Once a change has stopped partway, nothing more is read or changed through this store.
  claim every pub method {
    if old @files is none {
      fails NeedsRecovery and @files is none and is_untouched() and io.File.read_at never called
    }
  }

  // A store stops if a call fails once it has touched the files, and at no other time but a `cut`.
  claim every pub method except [cut] {
    (@files is none) == (old @files is none or (fails and not is_untouched()))
  }

  // Until it stops, it keeps the files that it was opened with.
  claim every pub method { @files is none or identical(@files, old @files) }

  // No stage can be torn into the remains of another, as those are gone from the disk by then.
  claim every pub method except [flip, hold] {
    before io.File.write_at(file, _, _) { is_pages(old self, file) or is_emptied(file) }
  }

  // A write, a repair or an erase does all of its reading first. It then carries out at most one
  // plan, uncut and on its own files, by the steps that `Files.carry_out` claims.
  claim every pub method except [cut, flip, hold, rewind] {
    before io.File.read_at(_, _, _) { is_untouched() }
  }

  claim every pub method except [cut, flip, hold, rewind] {
    before Files.carry_out(files, _, max_bytes) {
      is_untouched()
        and not has_io_failed()
        and has_files(old self, files)
        and max_bytes == system.no_limit
    }
  }

  // None of those three succeeds after a file call has failed.
  claim every pub method except [cut, flip, hold, rewind] {
    if succeeds { not has_io_failed() }
  }

  // A refusal changes nothing.
  claim every pub method except [flip, hold, rewind] {
    if fails rules.Refusal(_) { is_untouched() }
  }

// Another store has the folder open, in this process or another.
pub type Busy {}

// A change stopped partway, and the folder has to be opened again. Until then a read could show
// half a scene, and a write would truncate the only whole copy of it.
pub type NeedsRecovery {}

// What `open` found in the staging file, and how many slots it restored from there.
pub data Recovery { stage: Stage, restored: Size }

// A page that isn't empty.
pub data Listed { page: Page, slot: Slot }

// How many slots are valid, and which are damaged, in ascending order.
pub data Health { cues: Size, damaged: List<Page> }

pub fn Store.get(self, page: Page) -> Slot {
  // It gives what the page's own slot holds. It never repairs (R8), and damage never makes it fail.
  claim never uses files except [files.read]
  claim fails == (@files is none or io.File.read_at failed _)
  claim every pages: List<u8> {
    if succeeds and has_pages(self, pages) { result == layout.page_in(pages, page) }
  }

  @usable_files().read_slot(page).shown()
}

// Returns the pages in this range, with both ends, that aren't empty. If `first` is above
// `last`, it fails with `rules.Refusal.range`.
pub fn Store.list(self, first: Page, last: Page) -> List<Listed> {
  // R10: it gives each of those pages once, in order, with the slot that `get` would give.
  claim never uses files except [files.read]
  claim fails == (@files is none or first > last or io.File.read_at failed _)
  claim if @files is none { fails NeedsRecovery }
  claim every pages: List<u8> {
    if succeeds and has_pages(self, pages) { is_list_of(result, pages, first, last) }
  }

  files = @usable_files()
  if first > last { fail rules.Refusal.range }

  var listed = List<Listed>()
  for at, slot in files.read_slots(first, last) {
    invariant every pages: List<u8> {
      if has_pages(self, pages) { is_list_of(listed, pages, first, first + at - 1) }
    }

    if slot is not :empty { listed.push(Listed { page: first + at, slot }) }
  }

  listed
}

// Looks at every page.
pub fn Store.check(self) -> Health {
  // R10: it counts the pages that `get` would show as cues, and names those it would call damaged.
  claim never uses files except [files.read]
  claim fails == (@files is none or io.File.read_at failed _)
  claim if @files is none { fails NeedsRecovery }
  claim every pages: List<u8> {
    if succeeds and has_pages(self, pages) { is_health_of(result, pages, 10_000) }
  }

  var health = Health { cues: 0, damaged: [] }
  for page, slot in @usable_files().read_slots(0, max_page) {
    invariant every pages: List<u8> {
      if has_pages(self, pages) { is_health_of(health, pages, page) }
    }

    match slot {
      :empty => {}
      :damaged => health.damaged.push(page)
      :valid(_) => health.cues += 1
    }
  }

  health
}

// Stores all of the entries durably, or fails with a `rules.Refusal` and changes nothing.
pub fn Store.write(edit self, entries: [Entry]) {
  // P2: unless the disk fails, it refuses exactly what the spec does.
  claim every pages: List<u8> {
    if has_pages(old self, pages) and not has_io_failed() {
      if rules.first_refusal(entries, slots_of(entries, pages), :write) is some(refusal) {
        fails rules.Refusal(given) and given == refusal
      } else {
        succeeds
      }
    }
  }

  // R6: it plans from its own slots, and only succeeds once it has carried out that plan.
  claim never uses files except [io.File.read_at, Files.carry_out]
  claim before Files.carry_out(_, plan, _) {
    has_shape_for(plan, entries, :write) and every pages: List<u8> {
      if has_pages(old self, pages) { is_plan_for(plan, entries, pages) }
    }
  }

  claim if succeeds { Files.carry_out returned _ }

  plan = @usable_files().plan(entries, :write)
  @change(files => files.carry_out(plan))
}

// As `write`, but for a batch with at least one damaged page, whose version starts again at 1.
pub fn Store.repair(edit self, entries: [Entry]) {
  // P2, as for a write.
  claim every pages: List<u8> {
    if has_pages(old self, pages) and not has_io_failed() {
      if rules.first_refusal(entries, slots_of(entries, pages), :repair) is some(refusal) {
        fails rules.Refusal(given) and given == refusal
      } else {
        succeeds
      }
    }
  }

  // R9: the same, with a plan that also blots out the damaged slots.
  claim never uses files except [io.File.read_at, Files.carry_out]
  claim before Files.carry_out(_, plan, _) {
    has_shape_for(plan, entries, :repair) and every pages: List<u8> {
      if has_pages(old self, pages) { is_plan_for(plan, entries, pages) }
    }
  }

  claim if succeeds { Files.carry_out returned _ }

  // The harm (P6): whatever it writes to `pages` lies inside the slot of a page that it names.
  claim before io.File.write_at(file, at, bytes) {
    is_stage(old self, file)
      or (bytes.size == 43 and any entry in entries { at == 43 * entry.page })
  }

  plan = @usable_files().plan(entries, :repair)
  @change(files => files.carry_out(plan))
}

// Takes the cue off the page durably, and returns whether there was one. If the page is damaged, it
// fails with `rules.Refusal.damaged`.
pub fn Store.erase(edit self, page: Page) -> Bool {
  // Unless the disk fails, it refuses just a damaged page, and says truly whether there was a cue.
  claim every pages: List<u8> {
    if has_pages(old self, pages) and not has_io_failed() {
      if layout.page_in(pages, page) is :damaged {
        fails rules.Refusal(given) and given is :damaged
      } else {
        succeeds and result == (layout.page_in(pages, page) is :valid(_))
      }
    }
  }

  // R12: the erasure has the version of the cue that the file holds (P8).
  claim never uses files except [io.File.read_at, Files.carry_out]
  claim before Files.carry_out(_, plan, _) {
    plan is :erase(erasure) and erasure.page == page and every pages: List<u8> {
      if has_pages(old self, pages) {
        layout.slot_in(pages, page) is :valid(record) and erasure.version == record.version
      }
    }
  }

  // It only reports a cue once it has carried out that plan, and leaves an empty page untouched.
  claim if succeeds {
    if result { Files.carry_out returned _ } else { is_untouched() }
  }

  // The harm (P8): whatever it writes to `pages` lies inside the page's own slot, and it doesn't
  // touch that until the stage is safe on the disk.
  claim before io.File.write_at(file, at, bytes) {
    is_stage(old self, file) or (at == 43 * page and bytes.size == 43 and has_staged(old self))
  }

  slot = @usable_files().read_slot(page)
  if slot is :damaged { fail rules.Refusal.damaged }
  :valid(record) = slot else return false

  plan = Plan.erase(Erasure { page, version: record.version })
  @change(files => files.carry_out(plan))

  true
}

fn Store.usable_files(self) -> read Files { @files else fail NeedsRecovery {} }

// The store only gets its files back if `work` finishes. Otherwise they're closed.
fn Store.change(edit self, work: fn(Files) fails io.Error) {
  files = @files.take() else fail NeedsRecovery {}
  work(files)
  @files = files
}
