// The store's two decisions, as pure functions: what recovery copies, and what a batch stores.
must not panic

import ./cue { Batch, Entry, Page, RawSlot, Record, Version, max_batch_size, max_version }

// Whether recovery copies a staged record of this version over the slot.
pub fn may_restore(slot: RawSlot, staged: Version) -> Bool {
  // P1.
  claim result
    == (slot is :empty
      or slot is :damaged
      or (slot is :valid(held) and held.version < staged)
      or (slot is :erased(erasure) and erasure.version < staged))

  // The harm: a restore never takes a page's version back.
  claim if result { version_in(slot) < staged }

  last_version(slot) < staged
}

// Whether recovery copies a staged erasure of this version over the slot.
pub fn may_restore_erasure(slot: RawSlot, staged: Version) -> Bool {
  // P1.
  claim result
    == (slot is :empty
      or slot is :damaged
      or (slot is :valid(held) and held.version <= staged)
      or (slot is :erased(erasure) and erasure.version < staged))

  // The harm: a cue that was written after the erase is never erased.
  claim if version_in(slot) > staged { not result }

  may_restore(slot, staged) or (slot is :valid(held) and held.version == staged)
}

// The version of the last cue that the page is known to have had, or 0.
fn last_version(slot: RawSlot) -> Int {
  match slot {
    :empty | :damaged => 0
    :valid(record) => record.version
    :erased(erasure) => erasure.version
  }
}

// A write's batch can't have a damaged page, and a repair's must.
pub type Mode = write | repair

// Failures 5 to 8, in the order in which they win.
pub type Refusal = range | duplicate | damaged | intact | full

// Whether the batch's size and all of its fields are in range.
pub fn is_in_range(entries: [Entry]) -> Bool {
  claim result == not has_range_error(entries)

  1 <= entries.size <= max_batch_size and entries.all(entry => entry.is_in_range())
}

// The batch planner. It returns the records to store, or refuses the entries.
// `slots[at]` is the slot of `entries[at]`'s page.
pub fn batch_for(entries: [Entry], slots: [RawSlot], mode: Mode) -> Batch {
  require slots.size == entries.size

  // P2.
  claim if first_refusal(entries, slots, mode) is some(refusal) {
    fails refusal
  } else {
    succeeds and is_batch_for(result, entries, slots)
  }

  // The harm: nothing is stored that wasn't asked for, and if the write is cut short, recovery
  // would finish each of its pages.
  claim if succeeds {
    every record in result {
      any at, entry in entries {
        record.entry == entry and may_restore(slots[at], record.version)
      }
    }
  }

  if not is_in_range(entries) { fail Refusal.range }
  if has_duplicate(entries) { fail Refusal.duplicate }

  has_damage = slots.any(slot => slot is :damaged)
  if mode is :write and has_damage { fail Refusal.damaged }
  if mode is :repair and not has_damage { fail Refusal.intact }
  if slots.any(slot => last_version(slot) == max_version) { fail Refusal.full }

  var records = List<Record>()
  for at, entry in entries {
    records.push(Record { entry, version: last_version(slots[at]) + 1 })
  }

  records.sort_by(record => record.entry.page)
  records
}

// Returns the pages that a repair blots out, in ascending order.
pub fn damaged_pages(entries: [Entry], slots: [RawSlot]) -> List<Page> {
  require slots.size == entries.size, is_in_range(entries)

  claim is_damage_in(result, entries, slots)
  claim result.size == slots.count(slot => slot is :damaged)

  var pages = List<Page>()
  for at, entry in entries {
    invariant every done in 0..at {
      if slots[done] is :damaged { pages.has(entries[done].page) }
    }

    if slots[at] is :damaged { pages.push(entry.page) }
  }

  pages.sort()
  pages
}

fn has_duplicate(entries: [Entry]) -> Bool {
  claim result == repeats_a_page(entries)

  for at, entry in entries {
    if entries[..at].any(earlier => earlier.page == entry.page) { return true }
  }

  false
}

// The claims' terms. They take their numbers from SPEC.md, and not from the code that they judge.

// The first of failures 5 to 8 that applies, if any does.
pub spec fn first_refusal(entries: [Entry], slots: [RawSlot], mode: Mode) -> Refusal? {
  if has_range_error(entries) { return :range }
  if repeats_a_page(entries) { return :duplicate }
  if mode is :write and any slot in slots { slot is :damaged } { return :damaged }
  if mode is :repair and every slot in slots { slot is not :damaged } { return :intact }
  if any slot in slots { version_in(slot) + 1 > 999_999_999 } { return :full }
  none
}

// Each entry has one record, with the version after its slot's, and the pages rise.
pub spec fn is_batch_for(records: [Record], entries: [Entry], slots: [RawSlot]) -> Bool {
  records.size == entries.size == slots.size
    and (every at, entry in entries {
      any record in records {
        record.entry == entry and record.version == version_in(slots[at]) + 1
      }
    })
    and every at in 1..records.size { records[at - 1].entry.page < records[at].entry.page }
}

// R9. The pages are in order, and are just those of the entries whose slots are damaged.
pub spec fn is_damage_in(pages: [Page], entries: [Entry], slots: [RawSlot]) -> Bool {
  entries.size == slots.size
    and (every at in 1..pages.size { pages[at - 1] <= pages[at] })
    and (every at, entry in entries {
      if slots[at] is :damaged { pages.has(entry.page) }
    })
    and every page in pages {
      any at, entry in entries { entry.page == page and slots[at] is :damaged }
    }
}

spec fn has_range_error(entries: [Entry]) -> Bool {
  entries.size < 1 or entries.size > 64 or any entry in entries { has_bad_field(entry) }
}

spec fn has_bad_field(entry: Entry) -> Bool {
  top_value = match entry.kind {
    :light => 255
    :motor => 65_535
  }

  not (0 <= entry.page <= 9999
    and 1 <= entry.target <= 512
    and 0 <= entry.value <= top_value
    and 0 <= entry.fade <= 999_999)
}

spec fn repeats_a_page(entries: [Entry]) -> Bool {
  any second in 0..entries.size {
    any first in 0..second { entries[first].page == entries[second].page }
  }
}

// An erased slot keeps its cue's version (R5), and an empty or damaged one counts as version 0.
spec fn version_in(slot: RawSlot) -> Int {
  if slot is :erased(erasure) { return erasure.version }
  if slot is :valid(held) { held.version } else { 0 }
}
