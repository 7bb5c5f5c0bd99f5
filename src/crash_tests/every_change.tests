// The kills, power cuts and failed syncs that a write, a repair and an erase all have to survive
// (P3 to P5, and P7). The files beside this one give each change's scene, and its own tests.
import io
import system { FakeDisk }
import ../store { Store }
import ../test_helpers/faults {
  FailedSync, disk_after_kill, disk_after_killed_open, meets_failed_sync,
}
import ../test_helpers/step_counts { StepCounts }
import ./erases
import ./repairs
import ./writes

with Fs, Disk, FileInfo, FileControl = FakeDisk.new()

// Each seed tears what wasn't synced in another way. The columns say how many are tried for a power
// cut in the change, for one in recovery, and for a power cycle after a failed sync.
table Change | steps: StepCounts | seeds: Size | recovery_seeds: Size | sync_seeds: Size {
  write      | writes.steps      | 20          | 4                    | 20
  repair     | repairs.steps     | 40          | 8                    | 8
  erase      | erases.steps      | 40          | 20                   | 8
}

// Fills the folder that the change is tried on, in each of the ways that it has.
fn Change.prepare(self) -> Store {
  match self {
    :write => writes.store_with_old_scene()
    :repair => repairs.store_with_damage()
    :erase => erases.store_with_cue()
  }
}

fn Change.send(self, edit cues: Store) {
  match self {
    :write => writes.send_batch(edit cues)
    :repair => repairs.send_batch(edit cues)
    :erase => erases.erase_cue(edit cues)
  }
}

// Reopens the folder, and checks that the change is there wholly or not at all, that the pages
// beside it are unharmed, and that a second recovery restores nothing.
fn Change.is_there_after_recovery(self, may_show_junk: Bool = false) -> Bool {
  match self {
    :write => writes.has_batch_after_recovery()
    :repair => repairs.has_batch_after_recovery(may_show_junk)
    :erase => erases.is_erased_after_recovery()
  }
}

// Checks that the folder takes further changes, and that they outlast another power cut.
fn Change.expect_folder_carries_on(self, is_there: Bool, may_show_junk: Bool = false) {
  match self {
    :write => writes.expect_later_writes_last(is_there)
    :repair => repairs.expect_repair_lasts(is_there, may_show_junk)
    :erase => erases.expect_next_write_lasts()
  }
}

fn Change.disk_after_kill_at(self, point: Int) -> FakeDisk {
  var cues = @prepare()
  disk_after_kill(point, () => @send(edit cues))
}

test "the power fails at any point in a change" {
  change = each(Change.all)
  var cues = change.prepare()
  point = each(0..=change.steps.changes())
  Disk.power_loss_after = point
  was_acknowledged = {
    change.send(edit cues)
    true
  } catch io.Error(_) {
    false
  }

  expect was_acknowledged == (point == change.steps.changes())

  // It may go either way only while the stage is written but not yet synced.
  Disk.restart(each(0..change.seeds))
  is_there = change.is_there_after_recovery()
  if point < change.steps.changes_to_stage() { expect not is_there }
  if point > change.steps.changes_to_stage() { expect is_there }
  change.expect_folder_carries_on(is_there)
}

test "a change is killed at any point, and then the power fails at any point in recovery" {
  change = each(Change.all)
  with Fs, Disk, FileInfo, FileControl =
      change.disk_after_kill_at(each(0..change.steps.changes())) {
    point = each(0..=change.steps.beyond_open())
    Disk.power_loss_after = point
    _ = store.open("d") catch io.Error(_) { expect point < change.steps.beyond_open() }
    Disk.restart(each(0..change.recovery_seeds))
    _ = change.is_there_after_recovery()
  }
}

test "a change is killed at any point, and then so is recovery, and the next one finishes it" {
  change = each(Change.all)
  point = each(0..change.steps.changes())
  was_staged = point >= change.steps.changes_to_stage()
  with Fs, Disk, FileInfo, FileControl = change.disk_after_kill_at(point) {
    disk = disk_after_killed_open(each(0..change.steps.beyond_open())) else return
    with Fs, Disk, FileInfo, FileControl = take disk {
      expect change.is_there_after_recovery() == was_staged
      Disk.restart(0)
      expect change.is_there_after_recovery() == was_staged
    }
  }
}

test "any sync fails in a change, and after a power cycle nothing is half done or lost" {
  change = each(Change.all)
  var cues = change.prepare()
  syncs = each(0..=change.steps.syncs())
  kind = each(FailedSync.all)
  has_failed = meets_failed_sync(syncs, kind, () => change.send(edit cues))
  expect has_failed == (syncs < change.steps.syncs())

  // If the last sync fails, this kind of disk may leave junk in the space that `pages` has gained.
  may_show_junk = kind is :shows_freed_blocks and syncs == change.steps.syncs_to_stage()
  Disk.restart(each(0..change.sync_seeds))
  is_there = change.is_there_after_recovery(may_show_junk)
  expect is_there or syncs < change.steps.syncs_to_stage()
  change.expect_folder_carries_on(is_there, may_show_junk)
}
