// P7: whenever an erase is stopped, its page has its cue or is empty, and no other page changes.
// every_change.tests tries this scene too.
import io
import system { FakeDisk }
import ../cue { Erasure }
import ../layout
import ../store { Listed, Store }
import ../test_helpers/data_folder { open_store, put_in_slot }
import ../test_helpers/faults { disk_after_kill }
import ../test_helpers/samples { light, light_record }
import ../test_helpers/step_counts { one_slot }

with Fs, Disk, FileInfo, FileControl = FakeDisk.new()

// This page's slot crosses a 512-byte sector and a 4,096-byte block, so a power cut can tear it.
const dropped = 95
const dropped_cue = Listed { page: dropped, slot: :valid(light_record(dropped, 2)) }

// These share sectors with it.
const valid_bystander = Listed { page: 94, slot: :valid(light_record(94)) }
const damaged_bystander = Listed { page: 96, slot: :damaged }

// The stage is left with a copy of the cue, or else with the valid bystander.
pub fn store_with_cue() -> Store {
  var cues = open_store()
  for page in each([94, dropped, dropped], [dropped, dropped, 94]) { cues.write([light(page)]) }
  cues.flip(96)
  cues
}

// Reopens the folder, checks P7 and P4, and returns whether the cue is gone.
pub fn is_erased_after_recovery() -> Bool {
  listed = open_store().list(0, 200)
  is_erased = listed == [valid_bystander, damaged_bystander]
  expect is_erased or listed == [valid_bystander, dropped_cue, damaged_bystander]
  expect store.open("d").1.restored == 0
  is_erased
}

// Either way, the page's version has been kept (R5), and the erase can't undo a later write.
pub fn expect_next_write_lasts() {
  var cues = open_store()
  cues.write([light(dropped, 9)])
  Disk.restart(0)
  expect open_store().get(dropped) == :valid(light_record(dropped, 3, 9))
}

pub fn erase_cue(edit cues: Store) {
  had_cue = cues.erase(dropped)
  expect had_cue
}

pub const steps = one_slot

// No drill cuts an erase, so this writes what one would have.
test "an erase torn at any byte is there exactly if its stage was whole" {
  _ = store_with_cue()
  erasure = Erasure { page: dropped, version: 2 }
  max_bytes = each(0..=steps.bytes())
  Fs.write_file("d/stage", layout.encode_erasure_stage(erasure).first_items(max_bytes))
  in_slot = layout.encode_erasure(erasure)
  put_in_slot(dropped, in_slot.first_items(max(max_bytes - steps.bytes_to_stage(), 0)))
  expect is_erased_after_recovery() == (max_bytes >= steps.bytes_to_stage())
}

// The second erase may find the page empty and write nothing, and its answer has to hold too.
test "an erase that's sent again after a kill outlasts a power cut in the next write" {
  var killed = store_with_cue()
  changes = each(0..steps.changes())
  with Fs, Disk, FileInfo, FileControl = disk_after_kill(changes, () => erase_cue(edit killed)) {
    var cues = open_store()
    _ = cues.erase(dropped)
    Disk.power_loss_after = each(0..one_slot.changes())
    expect cues.write([light(300)]) fails io.Error { .. }
    Disk.restart(each(0..8))
    expect is_erased_after_recovery()
  }
}

test "the power fails at any point in a write to an erased page, and the old cue stays gone" {
  var cues = store_with_cue()
  expect cues.erase(dropped)
  Disk.power_loss_after = each(0..one_slot.changes())
  expect cues.write([light(dropped, 9)]) fails io.Error { .. }
  Disk.restart(each(0..20))
  slot = open_store().get(dropped)
  expect slot == :empty or slot == :valid(light_record(dropped, 3, 9))
}
