// A folder is only opened if the names of its files can be made to outlast a power cut.
import file_details
import io
import system { FakeDisk }
import ./store
import ./test_helpers/data_folder { open_store }
import ./test_helpers/samples { light, light_record }

with Fs, Disk, FileInfo, FileControl = FakeDisk.new()

test "a folder that can't be synced isn't opened, whether it's new or old" {
  if each(false, true) { open_store().write([light(1)]) }
  Disk.can_sync_folders = false
  expect store.open("d") fails io.Error { .. }
}

type Obstacle = nothing | disk_without_folder_syncs | unreadable_folder | unreadable_folder_above

test "a folder is opened exactly if it can be synced, and then its first write lasts" {
  io.make_folders("above/d")
  for name in ["pages", "stage"] {
    // A run that was killed may have made the file, and not synced its name.
    if each(false, true) {
      _ = io.open_to_write("above/d/{name}", durable: each(false, true))
    }
  }

  obstacle = each(Obstacle.all)
  match obstacle {
    :nothing => {}
    :disk_without_folder_syncs => Disk.can_sync_folders = false
    :unreadable_folder => file_details.chmod("above/d", 0o300)
    :unreadable_folder_above => file_details.chmod("above", 0o100)
  }

  can_be_synced = obstacle is :nothing | :unreadable_folder_above
  var cues = store.open("above/d").0 catch io.Error(_) {
    expect not can_be_synced
    return
  }

  cues.write([light(1)])
  Disk.restart(each(0..4))
  expect io.exists("above/d/stage") and store.open("above/d").0.get(1) == :valid(light_record(1))
  expect can_be_synced
}

test "an old folder opens, however the sync of the one above it fails" {
  io.make_folders("above/d")
  Disk.sync_yielding.answer_next(:failed(each(:invalid, :unsupported, :denied, :read_only, :other)))
  expect store.open("above/d").0.get(1) == :empty
}

test "a new folder opens, however the syncs of those above it fail" {
  reason = each(system.FsError.invalid, :unsupported, :denied, :read_only, :full, :other)
  (passes, failures) = each((0, 1), (0, 2), (1, 1), (1, 2), (2, 1))
  for _ in 0..passes { Disk.sync_yielding.answer_next(:done) }
  for _ in 0..failures { Disk.sync_yielding.answer_next(:failed(reason)) }
  expect store.open("top/above/d").0.get(1) == :empty
}

test "any one call fails as a folder is made, and it's refused or its first write lasts" {
  Fs.failing_calls = [each(0..40)]
  var cues = store.open("d").0 catch io.Error(_) { return }
  Fs.failing_calls = []
  cues.write([light(1)])
  Disk.restart(each(0..4))
  expect open_store().get(1) == :valid(light_record(1))
}

// This shows a loss that README.md warns of, so that its warning stays true.
test "a new folder opens below one that can't be read, and a power cut can take it away" {
  io.make_folders("above")
  file_details.chmod("above", 0o300)
  var cues = store.open("above/d").0
  cues.write([light(1)])
  Disk.restart(0)
  expect not io.exists("above/d")
}
