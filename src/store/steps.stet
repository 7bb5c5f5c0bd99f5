// The steps that each change has to take, for the claims to hold the code to. They take their
// numbers from SPEC.md, and not from the code that they judge.
part of store

// One call that changes a file or syncs it.
spec type Step =
  | resize(file: io.File, size: Int)
  | write(file: io.File, at: Int, bytes: List<u8>)
  | sync(file: io.File)

spec fn steps_of(files: Files, plan: Plan) -> [Step] {
  match plan {
    :write(batch) => batch_steps(files, batch)
    :repair(batch, damaged) => blot_steps(files, damaged) + batch_steps(files, batch)
    :erase(erasure) =>
      staged_steps(files, layout.erasure_stage_bytes(erasure), [erasure_step(files, erasure)])
  }
}

// R6. Empty the stage and sync it, write it and sync it again, write the slots and sync `pages`.
spec fn staged_steps(files: Files, staged: [u8], slot_steps: [Step]) -> [Step] {
  claim result.size == slot_steps.size + 5

  [
    Step.resize(files.stage, 0),
    Step.sync(files.stage),
    Step.write(files.stage, 0, staged),
    Step.sync(files.stage),
  ]
    + slot_steps
    + [Step.sync(files.pages)]
}

// R3. A slot is written whole, in its own place.
spec fn slot_step(files: Files, page: Int, bytes: [u8]) -> Step {
  :write(files.pages, 43 * page, bytes)
}

spec fn record_step(files: Files, record: Record) -> Step {
  slot_step(files, record.entry.page, layout.record_bytes(record))
}

spec fn erasure_step(files: Files, erasure: Erasure) -> Step {
  slot_step(files, erasure.page, layout.erasure_bytes(erasure))
}

spec fn batch_steps(files: Files, batch: [Record]) -> [Step] {
  claim result.size == batch.size + 5

  staged_steps(files, layout.stage_bytes(batch), batch.map(record => record_step(files, record)))
}

// R9. Blot out each damaged slot, and sync `pages`.
spec fn blot_steps(files: Files, damaged: [Page]) -> [Step] {
  claim result.size == damaged.size + 1

  damaged.map(page => slot_step(files, page, ['#'; 43])) + [Step.sync(files.pages)]
}

// Whether this step comes next. None does once a file call has failed.
spec fn is_next(step: Step, steps: [Step]) -> Bool {
  not has_io_failed() and steps_taken() < steps.size and identical(step, steps[steps_taken()])
}

spec fn steps_taken() -> Int {
  io.File.resize.calls.size + io.File.write_at.calls.size + io.File.sync.calls.size
}
