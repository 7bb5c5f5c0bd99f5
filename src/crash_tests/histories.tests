// However often the library is stopped, a change that reopening showed as absent stays absent.
import io
import system { FakeDisk }
import ../cue { Entry, Page }
import ../store { Listed, Store }
import ../test_helpers/data_folder { Folder, open_store, read_folder }
import ../test_helpers/faults { disk_after_kill }
import ../test_helpers/samples { light }
import ../test_helpers/step_counts { StepCounts, one_slot }

with Fs, Disk, FileInfo, FileControl = FakeDisk.new()

// The stages of the last two have the same first sector, and differ in their second.
const first_scene: List<Entry> = List.filled_by(13, page => light(page, 10))
const abandoned_scene: List<Entry> = List.filled_by(14, page => light(page, 20))
const last_scene: List<Entry> = List.filled_by(12, page => light(page, 20)) + [light(12, 30)]

fn entries_after_recovery() -> List<Entry> {
  open_store().list(0, 20).map(item => {
    :valid(record) = item.slot else panic("page {item.page} is damaged")
    record.entry
  })
}

fn lose_power_before_stage_is_synced(entries: [Entry], seed: Int) {
  var cues = open_store()
  Disk.power_loss_after = StepCounts { slots: entries.size }.changes_to_stage()
  expect cues.write(entries) fails io.Error { .. }
  Disk.restart(seed)
}

test "a second power cut doesn't bring back the batch that the first one lost" {
  open_store().write(first_scene)
  lose_power_before_stage_is_synced(abandoned_scene, each(0..12))
  if entries_after_recovery() == abandoned_scene { return }
  expect entries_after_recovery() == first_scene
  expect not open_store().erase(13)

  lose_power_before_stage_is_synced(last_scene, each(0..12))
  expect [first_scene, last_scene].has(entries_after_recovery())
}

type Change = write(List<Entry>) | repair(List<Entry>) | erase(Page)

// Each repair here names one damaged page.
fn Change.steps(self) -> StepCounts {
  match self {
    :write(entries) => StepCounts { slots: entries.size }
    :repair(entries) => StepCounts { blots: 1, slots: entries.size }
    :erase(_) => one_slot
  }
}

fn send(edit cues: Store, change: Change) {
  match change {
    :write(entries) => cues.write(entries)
    :repair(entries) => cues.repair(entries)
    :erase(page) => _ = cues.erase(page)
  }
}

fn disk_with(folder: Folder) -> FakeDisk {
  var disk = FakeDisk.new()
  disk.write_file("d/pages", folder.pages)
  disk.write_file("d/stage", folder.stage)
  disk
}

fn scene_in(folder: Folder) -> List<Listed> {
  with Fs, Disk, FileInfo, FileControl = disk_with(folder) { open_store().list(0, 14) }
}

fn scene_after(folder: Folder, change: Change) -> List<Listed> {
  with Fs, Disk, FileInfo, FileControl = disk_with(folder) {
    var cues = open_store()
    send(edit cues, change)
    cues.list(0, 14)
  }
}

// What the folder may hold if the power fails in the change, at any point before its stage is safe.
fn folders_after_power_cut(folder: Folder, change: Change) -> Set<Folder> {
  last_point = change.steps().changes_to_stage()
  var found = Set<Folder>()
  for changes in 1..=last_point {
    // The write of the stage can be torn in far more ways than the steps before it.
    for seed in 0..(if changes == last_point { 24 } else { 4 }) {
      with Fs, Disk, FileInfo, FileControl = disk_with(folder) {
        var cues = open_store()
        Disk.power_loss_after = changes
        expect send(edit cues, change) fails io.Error { .. }
        Disk.restart(seed)
        found.add(read_folder())
      }
    }
  }

  found
}

// Each folder in which a change is absent is the start of another round, until no new one turns up.
test "after any run of power cuts, a folder shows its old scene or the last change that was sent" {
  set_time_limit(120s)
  open_store().write(first_scene)
  is_repair = each(false, true)
  if is_repair { open_store().flip(14) }
  changes = [Change.erase(0)] + [abandoned_scene, last_scene].map(entries => {
    if is_repair { Change.repair(entries + [light(14)]) } else { Change.write(entries) }
  })

  var folders: List<Folder> = [read_folder()], done = 0
  old_scene = scene_in(folders[0])
  while done < folders.size {
    for change in changes {
      new_scene = scene_after(folders[0], change)
      for folder in folders_after_power_cut(folders[done], change) {
        scene = scene_in(folder)
        expect scene == old_scene or scene == new_scene
        if scene == old_scene { folders.push_unique(folder) }
      }
    }

    done += 1
  }

  // The seeds tore a stage both ways: one kept just its first sector, and one just its second.
  expect folders.any(folder => folder.stage.size == 512)
  expect folders.any(folder => folder.stage.starts_with([0]) and folder.stage.ends_with("\n"))
}

// So a kill leaves nothing that a later power cut could bring to light.
test "whatever reopening finds after a kill is on the disk" {
  var cues = open_store()
  cues.write(first_scene)
  cues.flip(14)
  repair = Change.repair(last_scene + [light(14)])
  change = each(Change.write(last_scene), repair, :erase(0))
  changes = each(0..repair.steps().changes() + 4)  // This goes past the end of even the longest.
  with Fs, Disk, FileInfo, FileControl = disk_after_kill(changes, () => send(edit cues, change)) {
    _ = open_store()
    found = read_folder()
    Disk.restart(each(0..4))
    expect read_folder() == found
  }
}
