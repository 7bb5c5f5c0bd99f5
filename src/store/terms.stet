// The terms that the store's claims share. They take their numbers from SPEC.md, and not from the
// code that they judge.
part of store

// Whether the store still has its files, and `pages` holds these bytes.
spec fn has_pages(store: Store, pages: [u8]) -> Bool {
  store.files is some(files) and io.holds(files.pages.name, pages)
}

spec fn has_files(store: Store, files: Files) -> Bool {
  store.files is some(own) and identical(files, own)
}

spec fn is_pages(store: Store, file: io.File) -> Bool {
  store.files is some(files) and identical(file, files.pages)
}

spec fn is_stage(store: Store, file: io.File) -> Bool {
  store.files is some(files) and identical(file, files.stage)
}

spec fn has_staged(store: Store) -> Bool { store.files is some(files) and is_staged(files.stage) }

// Each entry's own slot, if the file `pages` holds these bytes.
spec fn slots_of(entries: [Entry], pages: [u8]) -> [RawSlot] {
  entries.map(entry => layout.slot_in(pages, entry.page))
}

// R10. The pages rise, and they're just those in the range that aren't empty.
spec fn is_list_of(listed: [Listed], pages: [u8], first: Int, last: Int) -> Bool {
  (every at in 1..listed.size { listed[at - 1].page < listed[at].page })
    and (every item in listed {
      first <= item.page <= last
        and item.slot == layout.page_in(pages, item.page)
        and item.slot is not :empty
    })
    and every page in first..=last {
      layout.page_in(pages, page) is :empty or any item in listed { item.page == page }
    }
}

// R10, of the pages below `end`.
spec fn is_health_of(health: Health, pages: [u8], end: Int) -> Bool {
  health.cues == range_list(0, end).count(page => layout.page_in(pages, page) is :valid(_))
    and health.damaged == range_list(0, end).filter(page => layout.page_in(pages, page) is :damaged)
}

// What's true of a plan whatever the files hold. It has a record for each entry, and a repair's
// has at least one blot and keeps to the entries' pages.
spec fn has_shape_for(plan: Plan, entries: [Entry], mode: Mode) -> Bool {
  match plan {
    :write(batch) => mode is :write and batch.size == entries.size
    :repair(batch, damaged) => mode is :repair
      and batch.size == entries.size
      and 1 <= damaged.size <= 64
      and (every record in batch { has_entry_for(record.entry.page, entries) })
      and every page in damaged { has_entry_for(page, entries) }
    :erase(_) => false
  }
}

spec fn has_entry_for(page: Int, entries: [Entry]) -> Bool {
  any entry in entries { entry.page == page }
}

// P2. Whether the plan is right for these entries, if the file `pages` holds these bytes.
spec fn is_plan_for(plan: Plan, entries: [Entry], pages: [u8]) -> Bool {
  slots = slots_of(entries, pages)
  match plan {
    :write(batch) => rules.is_batch_for(batch, entries, slots)
    :repair(batch, damaged) =>
      rules.is_batch_for(batch, entries, slots) and rules.is_damage_in(damaged, entries, slots)
    :erase(_) => false
  }
}

// Whether this offset in `pages` is that of a slot that the plan names.
spec fn names_slot_at(plan: Plan, at: Int) -> Bool {
  match plan {
    :write(batch) => any record in batch { at == 43 * record.entry.page }
    :repair(batch, damaged) => (any record in batch { at == 43 * record.entry.page })
      or any page in damaged { at == 43 * page }
    :erase(erasure) => at == 43 * erasure.page
  }
}

// R9. A repair's blots come before it empties the stage.
spec fn is_blot(bytes: [u8]) -> Bool {
  io.File.resize never called and every byte in bytes { byte == '#' }
}

spec fn is_untouched() -> Bool {
  io.File.resize never called and io.File.write_at never called and io.File.sync never called
}

spec fn has_io_failed() -> Bool {
  io.File.read_at failed _
    or io.File.resize failed _
    or io.File.write_at failed _
    or io.File.sync failed _
}

spec fn are_writes_synced() -> Bool {
  after io.File.write_at(file, _, _) returned _ { is_synced(file) }
}

spec fn are_truncations_synced() -> Bool {
  after io.File.resize(file, _) returned _ { is_synced(file) }
}

// Whether the file was the last to be truncated, to nothing, and has been synced since.
spec fn is_emptied(file: io.File) -> Bool {
  are_truncations_synced()
    and last io.File.resize(emptied, size) returned _
    and identical(emptied, file)
    and size == 0
}

// Whether a stage has been written to this file, and synced since.
spec fn is_staged(stage: io.File) -> Bool {
  (any io.File.write_at(file, _, _) returned _ { identical(file, stage) })
    and after io.File.write_at(file, _, _) returned _ {
      not identical(file, stage) or is_synced(stage)
    }
}

spec fn is_synced(file: io.File) -> Bool {
  any io.File.sync(synced) returned _ { identical(synced, file) }
}

spec fn is_last_synced(file: io.File) -> Bool {
  last io.File.sync(synced) returned _ and identical(synced, file)
}
