// P7: whenever an erase is stopped, its page has its cue or is empty, and no other page changes.
import io
import system { FakeDisk }
import ../cue { Erasure }
import ../layout
import ../store { Listed, Store }
import ../test_helpers/data_folder { open_store, put_in_slot }
import ../test_helpers/faults {
  FailedSync, disk_after_kill, disk_after_killed_open, meets_failed_sync,
}
import ../test_helpers/samples { light, light_record }
import ../test_helpers/step_counts { one_slot }

with Fs, Disk, FileInfo, FileControl = FakeDisk.new()

// This page's slot crosses a 512-byte sector and a 4,096-byte block, so a power cut can tear it.
const dropped = 95
const dropped_cue = Listed { page: dropped, slot: :valid(light_record(dropped, 2)) }

// These share sectors with it.
const valid_bystander = Listed { page: 94, slot: :valid(light_record(94)) }
const damaged_bystander = Listed { page: 96, slot: :damaged }

// The stage is left with a copy of the cue, or else with the valid bystander.
fn store_with_cue() -> Store {
  var cues = open_store()
  for page in each([94, dropped, dropped], [dropped, dropped, 94]) { cues.write([light(page)]) }
  cues.flip(96)
  cues
}

// Reopens the folder, checks P7 and P4, and returns whether the cue is gone.
fn is_erased_after_recovery() -> Bool {
  listed = open_store().list(0, 200)
  is_erased = listed == [valid_bystander, damaged_bystander]
  expect is_erased or listed == [valid_bystander, dropped_cue, damaged_bystander]
  expect store.open("d").1.restored == 0
  is_erased
}

// Either way, the page's version has been kept (R5), and the erase can't undo a later write.
fn expect_next_write_lasts() {
  var cues = open_store()
  cues.write([light(dropped, 9)])
  Disk.restart(0)
  expect open_store().get(dropped) == :valid(light_record(dropped, 3, 9))
}

const steps = one_slot

// No drill cuts an erase, so this writes what one would have.
test "an erase torn at any byte is there exactly if its stage was whole" {
  _ = store_with_cue()
  erasure = Erasure { page: dropped, version: 2 }
  max_bytes = each(0..=steps.bytes())
  Fs.write_file("d/stage", layout.encode_erasure_stage(erasure).first_items(max_bytes))
  in_slot = layout.encode_erasure(erasure)
  put_in_slot(dropped, in_slot.first_items(max(max_bytes - steps.bytes_to_stage(), 0)))
  expect is_erased_after_recovery() == (max_bytes >= steps.bytes_to_stage())
}

test "the power fails at any point in an erase" {
  var cues = store_with_cue()
  changes = each(0..=steps.changes())
  Disk.power_loss_after = changes
  was_acknowledged = cues.erase(dropped) catch io.Error(_) { false }
  expect was_acknowledged == (changes == steps.changes())

  Disk.restart(each(0..40))
  is_erased = is_erased_after_recovery()
  if changes < steps.changes_to_stage() { expect not is_erased }
  if changes > steps.changes_to_stage() { expect is_erased }
  expect_next_write_lasts()
}

// Returns the disk as a kill would leave it: what was written is readable, but may not be durable.
fn disk_after_killed_erase(changes: Int) -> FakeDisk {
  var cues = store_with_cue()
  disk_after_kill(changes, () => { expect cues.erase(dropped) })
}

test "an erase is killed at any point, and then the power fails at any point in recovery" {
  with Fs, Disk, FileInfo, FileControl = disk_after_killed_erase(each(0..steps.changes())) {
    changes = each(0..=steps.beyond_open())
    Disk.power_loss_after = changes
    _ = store.open("d") catch io.Error(_) { expect changes < steps.beyond_open() }
    Disk.restart(each(0..20))
    _ = is_erased_after_recovery()
  }
}

test "an erase is killed at any point, and then so is recovery, and the next one finishes it" {
  changes = each(0..steps.changes())
  with Fs, Disk, FileInfo, FileControl = disk_after_killed_erase(changes) {
    disk = disk_after_killed_open(each(0..steps.beyond_open())) else return
    with Fs, Disk, FileInfo, FileControl = take disk {
      expect is_erased_after_recovery() == (changes >= steps.changes_to_stage())
      Disk.restart(0)
      expect is_erased_after_recovery() == (changes >= steps.changes_to_stage())
    }
  }
}

// The second erase may find the page empty and write nothing, and its answer has to hold too.
test "an erase that's sent again after a kill outlasts a power cut in the next write" {
  with Fs, Disk, FileInfo, FileControl = disk_after_killed_erase(each(0..steps.changes())) {
    var cues = open_store()
    _ = cues.erase(dropped)
    Disk.power_loss_after = each(0..one_slot.changes())
    expect cues.write([light(300)]) fails io.Error { .. }
    Disk.restart(each(0..8))
    expect is_erased_after_recovery()
  }
}

test "the power fails at any point in a write to an erased page, and the old cue stays gone" {
  var cues = store_with_cue()
  expect cues.erase(dropped)
  Disk.power_loss_after = each(0..one_slot.changes())
  expect cues.write([light(dropped, 9)]) fails io.Error { .. }
  Disk.restart(each(0..20))
  slot = open_store().get(dropped)
  expect slot == :empty or slot == :valid(light_record(dropped, 3, 9))
}

test "any sync fails in an erase, and after a power cycle the page has its cue or is empty" {
  var cues = store_with_cue()
  syncs = each(0..=steps.syncs())
  has_failed = meets_failed_sync(syncs, each(FailedSync.all), () => { _ = cues.erase(dropped) })
  expect has_failed == (syncs < steps.syncs())

  Disk.restart(each(0..8))
  expect is_erased_after_recovery() or syncs < steps.syncs_to_stage()
  expect_next_write_lasts()
}
