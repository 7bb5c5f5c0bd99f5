// P5: whenever a repair is stopped, its batch is there wholly or not at all.
import io
import system { FakeDisk }
import ../cue { Entry }
import ../layout
import ../store { Listed, Store }
import ../test_helpers/data_folder { open_store }
import ../test_helpers/faults {
  FailedSync, disk_after_kill, disk_after_killed_open, meets_failed_sync,
}
import ../test_helpers/samples { light, light_record }
import ../test_helpers/step_counts { StepCounts }

with Fs, Disk, FileInfo, FileControl = FakeDisk.new()

// Page 11's slot crosses a 512-byte sector, and page 95's a 4,096-byte block. Those two are damaged
// at version 2, and page 0 is valid. Page 200 is empty, and beyond the end of the file.
const old_pages: List<Int> = [0, 11, 95]
const batch: List<Entry> = [light(95, 20), light(0, 20), light(200, 20), light(11, 20)]

// The batch doesn't name these, and they share sectors with it.
const valid_bystander = Listed { page: 10, slot: :valid(light_record(10)) }
const damaged_bystander = Listed { page: 12, slot: :damaged }

fn valid(page: Int, version: Int, level: Int) -> Listed {
  Listed { page, slot: :valid(light_record(page, version, level)) }
}

fn scene(listed: List<Listed>) -> List<Listed> {
  (listed + [valid_bystander, damaged_bystander]).sorted_by(item => item.page)
}

fn old_scene() -> List<Listed> { scene(old_pages.map(page => valid(page, 2, 10))) }

fn damaged_scene() -> List<Listed> {
  scene([valid(0, 2, 10), Listed { page: 11, slot: :damaged }, Listed { page: 95, slot: :damaged }])
}

fn new_scene() -> List<Listed> {
  scene([valid(0, 3, 20), valid(11, 1, 20), valid(95, 1, 20), valid(200, 1, 20)])
}

// The old and new records share their first and last bytes, so either end of a torn record could
// undo the damage there.
type Damage = first_byte | last_byte

// The stage is left with a copy of the damaged pages, or else with the valid bystander.
fn store_with_damage(damage: Damage, is_staged: Bool = false) -> Store {
  var cues = open_store()
  if is_staged { cues.write([light(10)]) }
  for _ in 0..2 { cues.write(old_pages.map(page => light(page, 10))) }
  if not is_staged { cues.write([light(10)]) }

  pages = io.open_to_write("d/pages")
  for page in [11, 12, 95] {
    pages.write_at(43 * page + if damage is :first_byte { 0 } else { 42 }, "X")
  }

  pages.sync()
  cues
}

// Reopens the folder, checks that a second recovery restores nothing, and lists its pages.
fn scene_after_recovery() -> List<Listed> {
  listed = open_store().list(0, 300)
  expect store.open("d").1.restored == 0
  listed
}

// `junk_pages` are empty ones that the disk itself may have damaged.
fn has_batch_after_recovery(junk_pages: [Int] = []) -> Bool {
  listed =
    scene_after_recovery().filter(item => not (item.slot is :damaged and junk_pages.has(item.page)))
  expect listed == new_scene() or listed == damaged_scene()
  listed == new_scene()
}

const steps = StepCounts { blots: 2, slots: batch.size }

test "a repair torn at any byte is there exactly if its stage was whole, and can be sent again" {
  max_bytes = each(0..=steps.bytes())
  var cues = store_with_damage(each(Damage.all), is_staged: each(false, true))
  cues.cut(batch, max_bytes, :repair)
  has_batch = has_batch_after_recovery()
  expect has_batch == (max_bytes >= steps.bytes_to_stage())

  if not has_batch {
    open_store().repair(batch)
    expect has_batch_after_recovery()
  }
}

// The new record is the old one but for its version and checksum, so it can undo most damage.
test "whichever byte is damaged, a torn repair never brings the old record back or empties it" {
  var damaged = layout.encode_record(light_record(0, 2))
  at = each(0..=43)
  if at < 43 { damaged[at] = 0 } else { damaged = [1] }  // Or it's one byte away from empty.
  Fs.write_file("d/pages", damaged)

  one_repair = StepCounts { blots: 1, slots: 1 }
  max_bytes = each(0..=one_repair.bytes())
  var cues = open_store()
  cues.cut([light(0)], max_bytes, :repair)
  expect open_store().get(0)
    == if max_bytes < one_repair.bytes_to_stage() { :damaged } else { :valid(light_record(0)) }
}

// Tries the batch, and returns whether it was acknowledged.
fn repair_batch(edit cues: Store) -> Bool {
  cues.repair(batch) catch io.Error(_) { return false }
  true
}

test "the power fails at any point in a repair" {
  var cues = store_with_damage(each(Damage.all))
  changes = each(0..=steps.changes())
  Disk.power_loss_after = changes
  was_acknowledged = repair_batch(edit cues)
  expect was_acknowledged == (changes == steps.changes())

  Disk.restart(each(0..40))
  has_batch = has_batch_after_recovery()
  if changes < steps.changes_to_stage() { expect not has_batch }
  if changes > steps.changes_to_stage() { expect has_batch }
}

// Returns the disk as a kill would leave it: what was written is readable, but may not be durable.
fn disk_after_killed_repair(changes: Int, is_staged: Bool = false) -> FakeDisk {
  var cues = store_with_damage(each(Damage.all), is_staged)
  disk_after_kill(changes, () => cues.repair(batch))
}

test "a repair is killed at any point, and then the power fails at any point in recovery" {
  with Fs, Disk, FileInfo, FileControl = disk_after_killed_repair(each(0..steps.changes())) {
    changes = each(0..=steps.beyond_open())
    Disk.power_loss_after = changes
    _ = store.open("d") catch io.Error(_) { expect changes < steps.beyond_open() }
    Disk.restart(each(0..8))
    _ = has_batch_after_recovery()
  }
}

test "a repair is killed at any point, and then so is recovery, and the next one finishes it" {
  changes = each(0..steps.changes())
  with Fs, Disk, FileInfo, FileControl = disk_after_killed_repair(changes) {
    disk = disk_after_killed_open(each(0..steps.beyond_open())) else return
    with Fs, Disk, FileInfo, FileControl = take disk {
      expect has_batch_after_recovery() == (changes >= steps.changes_to_stage())
      Disk.restart(0)
      expect has_batch_after_recovery() == (changes >= steps.changes_to_stage())
    }
  }
}

test "a repair that's killed before it empties the stage leaves recovery its copy of the old cues" {
  changes = each(0..steps.changes())
  with Fs, Disk, FileInfo, FileControl = disk_after_killed_repair(changes, is_staged: true) {
    expect scene_after_recovery()
      == if changes <= steps.changes_to_blot() {
        old_scene()
      } else if changes < steps.changes_to_stage() {
        damaged_scene()
      } else {
        new_scene()
      }
  }
}

test "a power cut in a repair never mixes its batch with the old cues that the stage held" {
  var cues = store_with_damage(each(Damage.all), is_staged: true)
  changes = each(0..=steps.changes())
  Disk.power_loss_after = changes
  _ = repair_batch(edit cues)
  Disk.restart(each(0..20))
  listed = scene_after_recovery()
  expect [old_scene(), damaged_scene(), new_scene()].has(listed)
  if changes > steps.changes_to_stage() { expect listed == new_scene() }
}

test "any sync fails in a repair, and after a power cycle it's whole or can be sent again" {
  var cues = store_with_damage(each(Damage.all))
  syncs = each(0..=steps.syncs())
  kind = each(FailedSync.all)
  expect meets_failed_sync(syncs, kind, () => cues.repair(batch)) == (syncs < steps.syncs())

  // As in a write, this kind of disk may show the old stage's bytes at the start of the block that
  // `pages` has just gained for page 200.
  junk_pages: List<Int> = if kind is :shows_freed_blocks and syncs == steps.syncs_to_stage() {
    [190, 191]
  } else {
    []
  }

  Disk.restart(each(0..8))
  if not has_batch_after_recovery(junk_pages) {
    expect syncs < steps.syncs_to_stage()
    var reopened = open_store()
    reopened.repair(batch)
  }

  Disk.restart(0)
  expect has_batch_after_recovery(junk_pages)
}
