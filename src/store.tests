// The library's calls, one at a time. Kills and power cuts are in crash_tests/.
import system { FakeDisk }
import ./test_helpers/data_folder { open_store, put_in_slot, read_folder }
import ./test_helpers/samples { light, light_record }
import ./test_helpers/step_counts { StepCounts, one_slot }

with Fs, Disk, FileInfo, FileControl = FakeDisk.new()

fn reopen() -> Recovery { open("d").1 }

// Leaves page 0 valid, page 1 empty, page 2 with another page's record and page 3 flipped. Page 4
// is valid, unless the file ends inside it.
fn store_with_odd_slots(file_size: Size) -> Store {
  var store = open_store()
  store.write([light(0), light(3), light(4)])
  put_in_slot(2, layout.encode_record(light_record(0)))
  store.flip(3)
  io.open_to_write("d/pages").resize(file_size)
  store
}

// Opening and recovery.

test "a new folder has two empty files" {
  expect open("a/b").1 == Recovery { stage: :empty, restored: 0 }
  expect io.list_names("a/b") == ["pages", "stage"]
  expect io.read("a/b/pages").is_empty() and io.read("a/b/stage").is_empty()
}

test "recovery copies over empty, damaged and older slots, once, and leaves the stage alone" {
  batch: Batch = List.filled_by(5, page => light_record(page, 5, level: 99))
  Fs.write_file("d/stage", layout.encode_stage(batch))
  put_in_slot(1, "junk")
  for page in 2..=4 {
    put_in_slot(page, layout.encode_record(light_record(page, page + 2)))
  }

  put_in_slot(5, "junk")

  (store, recovery) = open("d")
  expect recovery == Recovery { stage: :ok(batch), restored: 3 }
  for page in 0..=2 { expect store.get(page) == :valid(batch[page]) }
  for page in 3..=4 {
    expect store.get(page) == :valid(light_record(page, page + 2))
  }

  expect store.get(5) == :damaged
  expect read_folder().stage == layout.encode_stage(batch)
  _ = take store
  expect reopen().restored == 0
}

test "recovery finishes a staged erasure, once, unless the page has been written since" {
  erasure = Erasure { page: 1, version: 2 }
  Fs.write_file("d/stage", layout.encode_erasure_stage(erasure))
  version = each(1..=3)
  put_in_slot(1, layout.encode_record(light_record(1, version)))

  (store, recovery) = open("d")
  expect recovery
    == Recovery { stage: :erasure(erasure), restored: if version < 3 { 1 } else { 0 } }
  expect store.get(1) == if version < 3 { :empty } else { :valid(light_record(1, 3)) }
  expect read_folder().stage == layout.encode_erasure_stage(erasure)
  _ = take store
  expect reopen().restored == 0
}

test "the largest stage is ok, and with one more byte it's bad and nothing is copied" {
  bytes = layout.encode_stage(List.filled_by(64, page => light_record(page)))
  Fs.write_file("d/stage", concat([bytes, "\n"]))
  expect reopen() == Recovery { stage: :bad, restored: 0 }
  expect read_folder().pages.is_empty() and read_folder().stage.size == bytes.size + 1

  Fs.write_file("d/stage", bytes)
  expect reopen().restored == 64
}

// Writes and repairs.

test "a write fills its slots, and leaves its batch in the stage" {
  var store = open_store()
  store.write([light(2, 20), light(0, 10)])
  (first, second) = (light_record(0, 1, 10), light_record(2, 1, 20))
  gap = List.filled(43, u8(0))
  expect read_folder().pages == layout.encode_record(first) + gap + layout.encode_record(second)
  expect read_folder().stage == layout.encode_stage([first, second])
  expect store.get(2) == :valid(second) and store.get(1) == :empty and store.get(9999) == :empty
}

test "writing the same cue again raises its version, and replaces a longer stage" {
  var store = open_store()
  store.write([light(1), light(2)])
  store.write([light(1)])
  expect store.get(1) == :valid(light_record(1, 2))
  expect read_folder().stage == layout.encode_stage([light_record(1, 2)])
}

test "a repair starts a damaged page again, even if the stage has a copy, and changes no other" {
  var store = open_store()
  for _ in 0..3 { store.write([light(0), light(1), light(3)]) }
  for page in [1, 3] { store.flip(page) }
  unnamed = copy read_folder().pages[43 * 3..]

  store.repair([light(2, 9), light(1, 9), light(0, 9)])
  batch: Batch = [light_record(0, 4, 9), light_record(1, 1, 9), light_record(2, 1, 9)]
  expect read_folder().stage == layout.encode_stage(batch)
  expect read_folder().pages == batch.flat_map(record => layout.encode_record(record)) + unnamed

  store.write([light(1)])
  expect store.get(1) == :valid(light_record(1, 2)) and store.get(3) == :damaged
}

test "a refused batch changes nothing, and the other pages stay usable" {
  var store = open_store()
  store.write([light(0)])
  put_in_slot(1, "junk")
  put_in_slot(2, layout.encode_record(light_record(2, 999_999_999)))
  changes = Fs.changes_tried
  expect store.write([light(0), light(10_000)]) fails rules.Refusal.range
  expect store.write([light(0), light(-1)]) fails rules.Refusal.range
  expect store.write([light(0), light(0)]) fails rules.Refusal.duplicate
  expect store.write([light(0), light(1)]) fails rules.Refusal.damaged
  expect store.write([light(0), light(2)]) fails rules.Refusal.full
  expect store.repair([light(1), light(10_000)]) fails rules.Refusal.range
  expect store.repair([light(1), light(1)]) fails rules.Refusal.duplicate
  expect store.repair([light(0), light(2), light(3)]) fails rules.Refusal.intact
  expect store.repair([light(1), light(2)]) fails rules.Refusal.full
  expect Fs.changes_tried == changes

  store.write([light(0)])
  expect store.get(0) == :valid(light_record(0, 2))
}

// Reads.

test "list says what get does of each page in its range, wherever the file ends" {
  store = store_with_odd_slots(each(0, 1, 43, 44, 172, 214, 215, 216))
  (first, last) = (each(0..7), each(0..7))
  changes = Fs.changes_tried
  if first > last {
    expect store.list(first, last) fails rules.Refusal.range
  } else {
    all = List.filled_by(7, page => Listed { page, slot: store.get(page) })
    expect store.list(first, last) == all[first..=last].filter(item => item.slot is not :empty)
  }

  expect Fs.changes_tried == changes
}

test "check counts the cues and names the damage, and ignores bytes beyond the last page" {
  var store = store_with_odd_slots(214)
  expect store.check() == Health { cues: 1, damaged: [2, 3, 4] }

  store.flip(9999)
  io.open_to_write("d/pages").write_at(430_000, "junk")
  changes = Fs.changes_tried
  expect store.check() == Health { cues: 1, damaged: [2, 3, 4, 9999] }
  expect Fs.changes_tried == changes
}

// Erases.

test "an erase puts an erasure in the stage and in its slot, and changes no other" {
  var store = store_with_odd_slots(215)
  store.write([light(0)])
  others = copy read_folder().pages[43..]

  expect store.erase(0)
  erasure = Erasure { page: 0, version: 2 }
  expect read_folder().stage == layout.encode_erasure_stage(erasure)
  expect read_folder().pages == layout.encode_erasure(erasure) + others
  expect store.get(0) == :empty
}

test "an erase of an empty, erased or damaged page changes nothing" {
  var store = store_with_odd_slots(215)
  expect store.erase(0)
  changes = Fs.changes_tried
  expect not store.erase(each(0, 1, 9999))
  expect store.erase(each(2, 3)) fails rules.Refusal.damaged
  expect Fs.changes_tried == changes
  expect store.get(4) == :valid(light_record(4))
}

test "a page whose slot is erased reads as empty, and its next cue has the next version" {
  var store = open_store()
  store.write([light(0)])
  put_in_slot(1, layout.encode_erasure(Erasure { page: 1, version: 4 }))
  expect store.get(1) == :empty
  expect store.list(0, 9999) == [Listed { page: 0, slot: :valid(light_record(0)) }]
  expect store.check() == Health { cues: 1, damaged: [] }

  store.write([light(1)])
  expect store.get(1) == :valid(light_record(1, 5))
}

// Drills.

test "a cut writes just the first bytes of the stage and then of the slots" {
  batch: Batch = [light_record(0), light_record(1)]
  whole = layout.encode_stage(batch) + batch.flat_map(record => layout.encode_record(record))
  max_bytes = each(0..190)
  var store = open_store()
  store.cut([light(1), light(0)], max_bytes)
  expect read_folder().stage + read_folder().pages == whole.first_items(max_bytes)
  expect read_folder().stage.size == min(max_bytes, 99)
  expect store.get(0) fails NeedsRecovery { .. }
}

test "a cut of a repair writes just the first bytes of the blots, the stage and then the slots" {
  batch: Batch = [light_record(0), light_record(1)]
  records = batch.flat_map(record => layout.encode_record(record))
  max_bytes = each(0..275)
  var store = open_store()
  store.write([light(0), light(1)])
  put_in_slot(0, "?".repeat(86))
  store.cut([light(1), light(0)], max_bytes, :repair)

  blotted = "#".repeat(min(max_bytes, 86)).pad_end(86, '?')
  written = records.first_items(max(max_bytes - 86 - 99, 0))
  expect read_folder().stage == layout.encode_stage(batch).first_items(max(max_bytes - 86, 0))
  expect read_folder().pages == concat([written, blotted.bytes[written.size..]])
  expect store.check() fails NeedsRecovery { .. }
}

test "a cut doesn't extend the file for a slot that it never reaches" {
  var store = open_store()
  store.cut([light(0), light(9)], 99 + 43)
  expect read_folder().pages.size == 43
}

test "a flip extends the file only to the slot's first byte, and a second one undoes it" {
  var store = open_store()
  store.flip(2)
  expect read_folder().pages == List.filled(86, u8(0)) + [0xff] and store.get(2) == :damaged
  store.flip(2)
  expect store.get(2) == :empty
}

test "rewind puts back what was held, however long, and empties the stage if nothing was" {
  junk = "junk".repeat(2000)
  Fs.write_file("d/stage", junk)
  var store = open_store()
  store.hold()
  for _ in 0..2 {
    store.write([light(1)])
    store.rewind()
    expect read_folder().stage == junk.bytes
  }

  _ = take store
  open_store().rewind()
  expect read_folder().stage.is_empty()
}

// Changes that stop partway.

type Call = get | list | check | write | repair | erase | cut | flip | hold | rewind

fn store_with_cue_and_damage() -> Store {
  var store = open_store()
  store.write([light(1)])
  store.flip(3)
  store.hold()
  store
}

// Each of these succeeds on the store above.
fn make_call(edit store: Store, call: Call) {
  match call {
    :get => _ = store.get(1)
    :list => _ = store.list(0, 9)
    :check => _ = store.check()
    :write => store.write([light(1), light(2)])
    :repair => store.repair([light(1), light(3)])
    :erase => _ = store.erase(1)
    :cut => store.cut([light(1), light(2)], 142)
    :flip => store.flip(1)
    :hold => store.hold()
    :rewind => store.rewind()
  }
}

fn expect_every_call_refused(edit store: Store) {
  changes = Fs.changes_tried
  for call in Call.all {
    expect make_call(edit store, call) fails NeedsRecovery { .. }
  }

  // Even these, which a working store would answer without touching its files.
  expect store.repair([light(9)]) fails NeedsRecovery { .. }
  expect store.erase(9) fails NeedsRecovery { .. }
  expect Fs.changes_tried == changes
}

test "once any change has stopped partway, the folder is free and the store refuses every call" {
  var store = store_with_cue_and_damage()
  first = each(Call.all)
  longest = StepCounts { blots: 1, slots: 2 }  // The repair. At the last point, nothing fails.
  Fs.failing_changes = [each(0..=longest.changes())]
  has_stopped = {
    make_call(edit store, first)
    first is :cut
  } catch io.Error(_) {
    true
  }

  Fs.failing_changes = []
  if not has_stopped {
    expect store.get(1) succeeds
    expect open("d") fails Busy { .. }
    return
  }

  expect_every_call_refused(edit store)
  _reopened = open_store()
  expect_every_call_refused(edit store)
}

test "a call that was only refused stops nothing" {
  var store = store_with_cue_and_damage()
  expect store.write([light(3)]) fails rules.Refusal.damaged
  expect store.repair([light(1)]) fails rules.Refusal.intact
  expect store.erase(3) fails rules.Refusal.damaged
  expect store.cut([light(1), light(1)], 5) fails rules.Refusal.duplicate
  expect store.list(2, 1) fails rules.Refusal.range
  expect make_call(edit store, each(Call.all)) succeeds
}

test "a rewind after a cut is refused, so reopening finishes the scene" {
  var store = open_store()
  store.write([light(1, 10), light(2, 10)])
  store.cut([light(1, 20), light(2, 20)], 142)
  expect store.rewind() fails NeedsRecovery { .. }

  reopened = open_store()
  for page in 1..=2 {
    expect reopened.get(page) == :valid(light_record(page, 2, 20))
  }
}

// Fails one of the steps that `work` takes. The test runs once for each of them.
fn fail_partway<E>(steps: StepCounts, work: fn() fails E | io.Error) {
  Fs.failing_changes = [each(0..steps.changes())]
  expect work() fails io.Error { .. }
}

test "after a write fails partway, reopening shows all of its batch or none" {
  var store = open_store()
  fail_partway(StepCounts { slots: 2 }, () => store.write([light(1), light(2)]))

  reopened = open_store()
  expect (reopened.get(1) is :valid(_)) == (reopened.get(2) is :valid(_))
  _ = take reopened
  expect reopen().restored == 0
}

test "after a repair fails partway, reopening shows the damage or the whole batch" {
  var store = open_store()
  store.flip(1)
  fail_partway(StepCounts { blots: 1, slots: 2 }, () => store.repair([light(1), light(2)]))

  health = open_store().check()
  expect health == Health { cues: 0, damaged: [1] } or health == Health { cues: 2, damaged: [] }
}

test "after an erase fails partway, reopening doesn't show its page as damaged" {
  var store = open_store()
  store.write([light(1)])
  fail_partway(one_slot, () => { _ = store.erase(1) })

  expect open_store().get(1) is not :damaged
}
