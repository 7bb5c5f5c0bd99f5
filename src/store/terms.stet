// The terms that the store's claims share. They take their numbers from SPEC.md, and not from the
// code that they judge.
part of store

// Whether the store still has its files, and `pages` holds these bytes.
spec fn has_pages(store: Store, pages: [u8]) -> Bool {
  store.files is some(files) and io.holds(files.pages.name, pages)
}

// Each entry's own slot, if the file `pages` holds these bytes.
spec fn slots_of(entries: [Entry], pages: [u8]) -> [RawSlot] {
  entries.map(entry => layout.slot_in(pages, entry.page))
}

// R10. The pages rise, and they're just those in the range that aren't empty.
spec fn is_list_of(listed: [Listed], pages: [u8], first: Int, last: Int) -> Bool {
  (every at in 1..listed.size { listed[at - 1].page < listed[at].page })
    and (every item in listed {
      first <= item.page <= last
        and item.slot == layout.page_in(pages, item.page)
        and item.slot is not :empty
    })
    and every page in first..=last {
      layout.page_in(pages, page) is :empty or any item in listed { item.page == page }
    }
}

// R10, of the pages below `end`.
spec fn is_health_of(health: Health, pages: [u8], end: Int) -> Bool {
  health.cues == range_list(0, end).count(page => layout.page_in(pages, page) is :valid(_))
    and health.damaged == range_list(0, end).filter(page => layout.page_in(pages, page) is :damaged)
}

// Whether the plan that was made is right for these entries and this file.
spec fn is_planned_from(entries: [Entry], pages: [u8]) -> Bool {
  every Files.plan returned plan { is_plan_for(plan, entries, pages) }
}

spec fn is_plan_for(plan: Plan, entries: [Entry], pages: [u8]) -> Bool {
  rules.is_plan_for(plan.batch, entries, slots_of(entries, pages))
    and rules.is_damage_in(plan.damaged, entries, slots_of(entries, pages))
}

spec fn is_untouched() -> Bool {
  io.File.resize never called and io.File.write_at never called and io.File.sync never called
}

spec fn has_io_failed() -> Bool {
  io.File.read_at failed _
    or io.File.resize failed _
    or io.File.write_at failed _
    or io.File.sync failed _
}

spec fn are_writes_synced() -> Bool {
  after io.File.write_at(file, _, _) returned _ { is_synced(file) }
}

spec fn are_truncations_synced() -> Bool {
  after io.File.resize(file, _) returned _ { is_synced(file) }
}

spec fn is_emptied(file: io.File) -> Bool {
  are_truncations_synced()
    and last io.File.resize(emptied, size) returned _
    and identical(emptied, file)
    and size == 0
}

// Whether a stage has been written to this file, and synced since.
spec fn is_staged(stage: io.File) -> Bool {
  (any io.File.write_at(file, _, _) returned _ { identical(file, stage) })
    and after io.File.write_at(file, _, _) returned _ {
      not identical(file, stage) or is_synced(stage)
    }
}

spec fn is_synced(file: io.File) -> Bool {
  any io.File.sync(synced) returned _ { identical(synced, file) }
}

// R9. Each of a repair's first writes blots out the whole of the next damaged slot.
spec fn is_next_blot(files: Files, damaged: [Page], file: io.File, at: Int, bytes: [u8]) -> Bool {
  identical(file, files.pages)
    and at == 43 * damaged[io.File.write_at.calls.size]
    and bytes.size == 43
    and every byte in bytes { byte == '#' }
}

// R6. After any blots, the first write puts the whole batch in the emptied stage. Once that's
// synced, each of the others puts the batch's next record in its slot, so the stage is left alone
// from then on.
spec fn is_next_write(
  files: Files,
  batch: [Record],
  blots: Int,
  file: io.File,
  at: Int,
  bytes: [u8],
) -> Bool {
  next = io.File.write_at.calls.size - blots - 1
  if next < 0 {
    io.File.resize returned _
      and identical(file, files.stage)
      and at == 0
      and bytes == layout.stage_bytes(batch)
  } else {
    io.File.sync returned _
      and syncs_since(blots) > 1
      and next < batch.size
      and is_slot_write(files, batch[next], file, at, bytes)
  }
}

// R12. The first write puts the erasure in the emptied stage. Once that's synced, the second and
// last puts it in its slot.
spec fn is_next_erase_write(
  files: Files,
  erasure: Erasure,
  file: io.File,
  at: Int,
  bytes: [u8],
) -> Bool {
  if io.File.write_at never called {
    io.File.resize returned _
      and identical(file, files.stage)
      and at == 0
      and bytes == layout.erasure_stage_bytes(erasure)
  } else {
    is_staged(files.stage)
      and io.File.write_at.calls.size == 1
      and is_erasure_write(files, erasure, file, at, bytes)
  }
}

// R6. `stage` is synced once it's emptied and once it's written, and `pages` after the last slot.
spec fn is_next_sync(files: Files, batch_size: Int, blots: Int, file: io.File) -> Bool {
  if syncs_since(blots) == 0 {
    identical(file, files.stage)
      and io.File.resize returned _
      and io.File.write_at.calls.size == blots
  } else if syncs_since(blots) == 1 {
    identical(file, files.stage) and io.File.write_at.calls.size == blots + 1
  } else {
    identical(file, files.pages) and io.File.write_at.calls.size == blots + 1 + batch_size
  }
}

// The count of syncs, leaving out that of the blots, if there are any.
spec fn syncs_since(blots: Int) -> Int {
  io.File.sync.calls.size - if blots > 0 { 1 } else { 0 }
}

// R3. Whether a write puts just this record in its own slot.
spec fn is_slot_write(files: Files, record: Record, file: io.File, at: Int, bytes: [u8]) -> Bool {
  identical(file, files.pages)
    and at == 43 * record.entry.page
    and bytes == layout.record_bytes(record)
}

// R11. Whether a write puts just this erasure in its own slot.
spec fn is_erasure_write(
  files: Files,
  erasure: Erasure,
  file: io.File,
  at: Int,
  bytes: [u8],
) -> Bool {
  identical(file, files.pages)
    and at == 43 * erasure.page
    and bytes == layout.erasure_bytes(erasure)
}
