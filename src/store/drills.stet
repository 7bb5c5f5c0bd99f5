// The fault drills, which do on purpose what a power cut or a bad disk might.
part of store

// A fault drill: acts as `write` or `repair`, but stops after this many bytes, counted across both
// files. Unless the batch is refused, the folder then has to be opened again.
pub fn Store.cut(edit self, entries: [Entry], max_bytes: Size, mode: Mode = :write) {
  claim if succeeds {
    are_writes_synced() and are_truncations_synced() and @files is none
  }

  claim (@files is none) == (old @files is none or not is_untouched())

  plan = @usable_files().plan(entries, mode)
  @change(files => files.carry_out(plan, max_bytes))
  @files = none
}

// A fault drill: inverts the first byte of the page's slot.
pub fn Store.flip(edit self, page: Page) {
  claim never uses files except [io.File.read_at, io.File.write_at, io.File.sync]
  claim before io.File.write_at(file, at, bytes) {
    is_pages(old self, file) and at == 43 * page and bytes.size == 1
  }

  claim if succeeds { are_writes_synced() }

  var first = [u8(0)]  // It stays zero if the file ends before it.
  _ = @usable_files().pages.read_at(layout.slot_offset(page), edit first)
  @change(files => {
    files.pages.write_at(layout.slot_offset(page), [~first[0]])
    files.pages.sync()
  })
}

// A fault drill: remembers the staging file's bytes, whatever they are.
pub fn Store.hold(edit self) {
  claim never uses files except [files.read]

  @held = @usable_files().stage.read_all()
}

// A fault drill: puts back the bytes that `hold` remembered, if any.
pub fn Store.rewind(edit self) {
  claim never uses files except [io.File.resize, io.File.write_at, io.File.sync]
  claim before io.File.resize(file, _) { is_stage(old self, file) }
  claim before io.File.write_at(file, _, _) { is_stage(old self, file) }
  claim if succeeds { are_writes_synced() and are_truncations_synced() }

  held = @held  // `change` edits the store, so its closure can't read the store's fields.
  @change(files => files.replace_stage(held))
}
