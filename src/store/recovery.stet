// Recovery, which finishes the change that the stage holds.
part of store

// R7. The run that left the files may have been killed before any of its syncs.
fn Files.recover(self) -> Recovery {
  // It copies only from a stage that it has synced, and only what the restore decision allows.
  claim before io.File.write_at(_, _, _) { is_last_synced(@stage) }
  claim before Files.restore_record(_, record) {
    last Files.read_slot(_, page) returned slot
      and page == record.page()
      and rules.may_restore(slot, record.version)
  }

  claim before Files.restore_erasure(_, erasure) {
    last Files.read_slot(_, page) returned slot
      and page == erasure.page
      and rules.may_restore_erasure(slot, erasure.version)
  }

  // Whether or not it copies anything, it syncs `stage`, and ends by syncing `pages`.
  claim if succeeds {
    is_synced(@stage) and are_writes_synced() and is_last_synced(@pages)
  }

  // It never alters `stage`, and changes `pages` only by making the next copy that's due.
  claim never uses files except [io.File.read_at, io.File.write_at, io.File.sync]
  claim before io.File.write_at(file, _, _) { identical(file, @pages) }
  claim before io.File.write_at(file, at, bytes) {
    every pages: List<u8> {
      if io.holds(@pages.name, pages) {
        last Files.read_stage returned stage
          and is_next_copy(:write(file, at, bytes), self, stage, pages)
      }
    }
  }

  // It only succeeds once it has copied all that are due, and it reports them and the stage truly.
  claim if succeeds {
    last Files.read_stage returned stage
      and result.stage == stage
      and result.restored == io.File.write_at.calls.size
      and not has_io_failed()
  }

  claim every pages: List<u8> {
    if succeeds and io.holds(@pages.name, pages) {
      result.restored == due_count(result.stage, pages)
    }
  }

  claim fails == has_io_failed()

  // It never reads what it has written, so `pages` above is the file as recovery found it.
  claim before io.File.read_at(_, from, _) {
    every io.File.write_at(_, at, bytes) returned _ { at + bytes.size <= from }
  }

  stage = @read_stage()
  @stage.sync()

  var restored = 0
  if stage is :ok(batch) {
    for at, record in batch {
      invariant restored == io.File.write_at.calls.size and not has_io_failed()
      invariant every pages: List<u8> {
        if io.holds(@pages.name, pages) {
          restored == batch[..at].filter(staged => is_due(staged, pages)).size
        }
      }

      invariant every io.File.write_at(_, from, bytes) returned _ {
        at > 0 and from + bytes.size <= 43 * batch[at - 1].entry.page + 43
      }

      if rules.may_restore(@read_slot(record.page()), record.version) {
        prove every pages: List<u8> {
          if io.holds(@pages.name, pages) { due_records(stage, pages).get(restored) == record }
        } by {
          due_record_is_next(batch, at, pages)
        }

        @restore_record(record)
        restored += 1
      }
    }
  } else if stage is :erasure(erasure) {
    if rules.may_restore_erasure(@read_slot(erasure.page), erasure.version) {
      @restore_erasure(erasure)
      restored += 1
    }
  }

  // Even if nothing was copied, the slots must be durable before a write truncates the stage.
  @pages.sync()
  Recovery { stage, restored }
}

fn Files.restore_record(self, record: Record) {
  @write_slot(record.page(), layout.encode_record(record))
}

fn Files.restore_erasure(self, erasure: Erasure) {
  @write_slot(erasure.page, layout.encode_erasure(erasure))
}

// The claims' terms.

// R7. The staged records that recovery has to copy, if it finds these bytes in `pages`.
spec fn due_records(stage: Stage, pages: [u8]) -> [Record] {
  if stage is :ok(batch) { batch.filter(record => is_due(record, pages)) } else { [] }
}

spec fn is_due(record: Record, pages: [u8]) -> Bool {
  rules.may_restore(layout.slot_in(pages, record.entry.page), record.version)
}

// R7. How many copies recovery has to make, of the stage's records or of its erasure.
spec fn due_count(stage: Stage, pages: [u8]) -> Int {
  :erasure(erasure) = stage else return due_records(stage, pages).size
  if rules.may_restore_erasure(layout.slot_in(pages, erasure.page), erasure.version) {
    1
  } else {
    0
  }
}

// Whether this step makes the next of those copies.
spec fn is_next_copy(step: Step, files: Files, stage: Stage, pages: [u8]) -> Bool {
  next = io.File.write_at.calls.size
  next < due_count(stage, pages)
    and if stage is :erasure(erasure) {
      identical(step, erasure_step(files, erasure))
    } else {
      identical(step, record_step(files, due_records(stage, pages)[next]))
    }
}

// Steps of the proofs.

proof fn due_record_is_next(batch: [Record], at: Int, pages: [u8]) {
  require 0 <= at < batch.size, is_due(batch[at], pages)

  claim batch
      .filter(record => is_due(record, pages))
      .get(batch[..at].filter(record => is_due(record, pages)).size)
    == batch[at]

  prove batch == batch[..at] + [batch[at]] + batch[at + 1..]
}
