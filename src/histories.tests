// However often the library is stopped, a change that reopening showed as absent stays absent.
import io
import system { FakeDisk }
import ./crashes { changes_to_stage }
import ./cue { Entry }
import ./samples { light }
import ./store { Store }

with Fs, Disk, FileInfo, FileControl = FakeDisk.new()

// The stages of the last two have the same first sector, and differ in their second.
const first_scene: List<Entry> = List.filled_by(13, page => light(page, 10))
const abandoned_scene: List<Entry> = List.filled_by(14, page => light(page, 20))
const last_scene: List<Entry> = List.filled_by(12, page => light(page, 20)) + [light(12, 30)]

fn open_store() -> Store { store.open("d").0 }

fn entries_after_recovery() -> List<Entry> {
  open_store().list(0, 20).map(item => {
    :valid(record) = item.slot else panic("page {item.page} is damaged")
    record.entry
  })
}

fn lose_power_before_stage_is_synced(entries: [Entry], seed: Int) {
  var cues = open_store()
  Disk.power_loss_after = changes_to_stage
  expect cues.write(entries) fails io.Error { .. }
  Disk.restart(seed)
}

test "a second power cut doesn't bring back the batch that the first one lost" {
  open_store().write(first_scene)
  lose_power_before_stage_is_synced(abandoned_scene, each(0..12))
  if entries_after_recovery() == abandoned_scene { return }
  expect entries_after_recovery() == first_scene
  expect not open_store().erase(13)

  lose_power_before_stage_is_synced(last_scene, each(0..12))
  expect [first_scene, last_scene].has(entries_after_recovery())
}
