// P3 and P4: whenever a write or a recovery is stopped, the batch is there wholly or not at all.
// every_change.tests tries this scene too.
import io
import system { FakeDisk }
import ../cue { Entry, Slot }
import ../store { Store }
import ../test_helpers/data_folder { open_store, read_folder }
import ../test_helpers/faults {
  FailedSync, disk_after_kill, disk_after_killed_open, meets_failed_sync,
}
import ../test_helpers/samples { light, light_record }
import ../test_helpers/step_counts { StepCounts, one_slot, syncs_in_open }

with Fs, Disk, FileInfo, FileControl = FakeDisk.new()

// Page 11's slot crosses a 512-byte sector, and page 95's a 4,096-byte block. With this many pages
// the stage spans sectors too. Page 200 is beyond the end of the file when the batch begins.
const old_pages: List<Int> = [0, 1, 2, 3, 4, 5, 6, 7, 8, 9, 11, 95]
const batch_pages: List<Int> = old_pages + [200]
const bystander = 10  // It shares a sector with the batch, and has no staged copy.

const old_level = 10
const new_level = 20

fn lights(pages: [Int], level: Int) -> List<Entry> { pages.map(page => light(page, level)) }

pub fn store_with_old_scene() -> Store {
  var cues = open_store()
  cues.write([light(bystander)])
  cues.write(lights(old_pages, old_level))
  cues
}

fn shows_old_scene(cues: Store) -> Bool {
  old_pages.all(page => cues.get(page) == :valid(light_record(page, 1, old_level)))
    and cues.get(200) == :empty
}

fn shows_new_scene(cues: Store) -> Bool {
  old_pages.all(page => cues.get(page) == :valid(light_record(page, 2, new_level)))
    and cues.get(200) == :valid(light_record(200, 1, new_level))
}

// Reopens the folder, checks P3 and P4, and returns whether the batch is there.
pub fn has_batch_after_recovery() -> Bool {
  cues = open_store()
  has_batch = shows_new_scene(cues)
  expect has_batch or shows_old_scene(cues)
  expect cues.get(bystander) == :valid(light_record(bystander))
  _ = take cues
  expect store.open("d").1.restored == 0
  has_batch
}

pub fn send_batch(edit cues: Store) { cues.write(lights(batch_pages, new_level)) }

// Checks that later writes, and the scene, outlast another power cut. Pages 201 and 12 share blocks
// with the batch, and the last write takes their place in the stage.
pub fn expect_later_writes_last(has_batch: Bool) {
  later_pages = [12, 201, 300]
  var cues = open_store()
  for page in later_pages { cues.write([light(page)]) }
  Disk.restart(0)
  expect has_batch_after_recovery() == has_batch
  reopened = open_store()
  for page in later_pages { expect reopened.get(page) == :valid(light_record(page)) }
}

pub const steps = StepCounts { slots: batch_pages.size }

fn disk_after_killed_write(changes: Int) -> FakeDisk {
  var cues = store_with_old_scene()
  disk_after_kill(changes, () => send_batch(edit cues))
}

test "a write torn at any byte is there exactly if its stage was whole" {
  max_bytes = each(0..=steps.bytes())
  var cues = store_with_old_scene()
  cues.cut(lights(batch_pages, new_level), max_bytes)
  expect has_batch_after_recovery() == (max_bytes >= steps.bytes_to_stage())
}

// The calls that `open` makes before it recovers, if those that only open or look count too. The
// first few sync the folder above, which a folder opens without.
const calls_before_recovery = 17
const calls_above = 3

test "any one call fails in recovery, which says so, and the next one finishes the batch" {
  // Recovery reads the stage and syncs it, reads each slot, copies some and syncs `pages`.
  slots_written = each(0..=steps.slots)
  copies = steps.slots - slots_written
  calls_in_open = calls_before_recovery + 2 + steps.slots + copies + 1

  with Fs, Disk, FileInfo, FileControl =
      disk_after_killed_write(steps.changes_to_slots(slots_written)) {
    calls = each(0..calls_in_open + 20)
    Fs.failing_calls = [calls]
    has_failed = {
      _ = store.open("d")
      false
    } catch io.Error(_) {
      true
    }

    expect has_failed == (calls_above <= calls < calls_in_open)

    Fs.failing_calls = []
    expect has_batch_after_recovery()
  }
}

test "the scene that recovery shows outlasts a power cut in the next write" {
  with Fs, Disk, FileInfo, FileControl = disk_after_killed_write(each(0..steps.changes())) {
    has_batch = has_batch_after_recovery()

    var cues = open_store()
    Disk.power_loss_after = each(0..one_slot.changes())
    expect cues.write([light(300)]) fails io.Error { .. }
    Disk.restart(each(0..8))
    expect has_batch_after_recovery() == has_batch
  }
}

test "the first write to a new folder outlasts a power cut" {
  var cues = open_store()
  cues.write([light(1)])
  Disk.restart(each(0..8))
  expect open_store().get(1) == :valid(light_record(1))
}

test "the first write outlasts a power cut, even if a run was killed as it made the folder" {
  disk = disk_after_killed_open(each(0..steps.beyond_open())) else return
  with Fs, Disk, FileInfo, FileControl = take disk {
    var cues = open_store()
    cues.write([light(1)])
    Disk.restart(each(0..8))
    expect open_store().get(1) == :valid(light_record(1))
  }
}

test "any sync fails in recovery, and after a power cycle the batch is whole and nothing is lost" {
  changes = each(0..=steps.changes())
  with Fs, Disk, FileInfo, FileControl = disk_after_killed_write(changes) {
    if each(false, true) { Disk.restart(1) }  // The write may have met a power cut instead.
    syncs = each(0..=syncs_in_open)
    has_failed = meets_failed_sync(syncs, each(FailedSync.all), () => { _ = store.open("d") })
    expect has_failed == (syncs < syncs_in_open)

    Disk.restart(each(0..4))
    has_batch = has_batch_after_recovery()
    expect has_batch or changes <= steps.changes_to_stage()
    expect_later_writes_last(has_batch)
  }
}

test "any sync fails as the folder is made or first written, and a power cycle makes it safe" {
  syncs = each(0..=syncs_in_open + steps.syncs())
  has_failed = meets_failed_sync(syncs, each(FailedSync.all), () => {
    var cues = open_store()
    cues.write([light(1), light(200)])
  })

  expect has_failed == (syncs < syncs_in_open + steps.syncs())

  Disk.restart(each(0..8))
  var cues = open_store()
  has_batch = cues.get(1) == :valid(light_record(1))
  for page in 2..=3 { cues.write([light(page)]) }
  Disk.restart(0)
  reopened = open_store()
  for page in [1, 200] {
    expect reopened.get(page) == if has_batch { :valid(light_record(page)) } else { :empty }
  }

  for page in 2..=3 { expect reopened.get(page) == :valid(light_record(page)) }
}

// The next three tests show the losses that README.md warns of, so that its warning stays true.
test "without a power cycle, a failed sync of pages can lose half a scene and a later write" {
  var cues = store_with_old_scene()
  expect meets_failed_sync(steps.syncs_to_stage(), :loses_them, () => send_batch(edit cues))

  var reopened = open_store()
  expect shows_new_scene(reopened)
  for page in [12, 201, 300] { reopened.write([light(page)]) }
  _ = take reopened
  if each(false, true) { Disk.restart(0) } else { Disk.drop_cache() }

  later = open_store()
  expect later.get(0) == :valid(light_record(0, 2, new_level))
  expect later.get(95) == :valid(light_record(95, 1, old_level))
  expect later.get(201) == :empty
}

test "without a power cycle, a failed sync of the stage can lose half a scene" {
  var cues = store_with_old_scene()
  expect meets_failed_sync(steps.syncs_to_stage() - 1, :loses_them, () => send_batch(edit cues))

  // The power fails as recovery copies from a stage that isn't on the disk.
  Disk.power_loss_after = steps.beyond_open() / 2
  expect store.open("d") fails io.Error { .. }
  Disk.restart(1)

  later = open_store()
  expect not shows_old_scene(later) and not shows_new_scene(later)
}

test "without a power cycle, a failed sync can leave a stale stage, to be copied over damage" {
  var cues = store_with_old_scene()
  expect meets_failed_sync(
    steps.syncs_to_stage() - 1,
    :shows_freed_blocks,
    () => cues.write(lights(old_pages, new_level)),
  )
  expect open_store().get(0) == :valid(light_record(0, 2, new_level))

  Disk.restart(0)
  open_store().flip(0)
  expect open_store().get(0) == :valid(light_record(0, 1, old_level))
}

type Drill = cut_in_stage | cut_in_slot | cut_in_blot | flip | rewind

test "what a drill writes outlasts a power cut" {
  var cues = store_with_old_scene()
  cues.hold()
  cues.write([light(bystander)])
  cues.flip(2)
  found = read_folder()
  match each(Drill.all) {
    :cut_in_stage => cues.cut([light(1)], 30)
    :cut_in_slot => cues.cut([light(1)], one_slot.bytes_to_stage() + 30)
    :cut_in_blot => cues.cut([light(2)], 30, :repair)
    :flip => cues.flip(1)
    :rewind => cues.rewind()
  }

  written = read_folder()
  expect written != found
  Disk.restart(each(0..8))
  expect read_folder() == written
}
