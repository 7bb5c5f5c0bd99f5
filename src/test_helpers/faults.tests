// Kills and failed syncs on the caller's fake disk.
import system { FakeDisk }
import ../store

with Fs, Disk, FileInfo, FileControl = FakeDisk.new()

// Returns the disk as a kill would leave it after this many of `work`'s changes: what was written
// is readable, but may not be durable. If `work` makes no more than that, it's the disk at its end.
pub fn disk_after_kill<E>(changes: Int, work: fn() fails E) -> FakeDisk {
  Disk.snapshot_at = changes
  work()
  Disk.at_snapshot()
}

// The same for `open`, but it returns none if that ends before it can be killed.
pub fn disk_after_killed_open(changes: Int) -> FakeDisk? {
  disk = disk_after_kill(changes, () => { _ = store.open("d") })
  if Disk.has_snapshot() { disk } else { none }
}

// What a failed sync does with the bytes that it should have saved.
pub type FailedSync = loses_them | loses_new_space | shows_freed_blocks | saves_them

// Lets this many syncs through, and fails the next. Returns whether `work` got that far and failed.
pub fn meets_failed_sync<E>(syncs: Int, kind: FailedSync, work: fn() fails E) -> Bool {
  Disk.syncs_before_failure = syncs
  Disk.shows_freed_blocks = kind is :shows_freed_blocks
  Disk.false_sync_failures = if kind is :saves_them { 1 } else { 0 }
  work() catch _ {
    expect Disk.has_met_fault
    Disk.syncs_before_failure = none
    if kind is :loses_new_space { Disk.lose_added_bytes() }
    return true
  }

  Disk.syncs_before_failure = none
  false
}
