// A folder is only opened if the names of its files can be made to outlast a power cut.
import io
import system { FakeDisk }
import ./samples { light }
import ./store { Store }

with Fs, Disk, FileInfo, FileControl = FakeDisk.new()

fn open_store() -> Store { store.open("d").0 }

test "a folder that can't be synced isn't opened, whether it's new or old" {
  if each(false, true) { open_store().write([light(1)]) }
  Disk.can_sync_folders = false
  expect store.open("d") fails io.Error { .. }
}
