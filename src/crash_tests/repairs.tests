// P5: whenever a repair is stopped, its batch is there wholly or not at all.
// every_change.tests tries this scene too.
import io
import system { FakeDisk }
import ../cue { Entry }
import ../layout
import ../store { Listed, Store }
import ../test_helpers/data_folder { open_store }
import ../test_helpers/faults { disk_after_kill }
import ../test_helpers/samples { light, light_record }
import ../test_helpers/step_counts { StepCounts }

with Fs, Disk, FileInfo, FileControl = FakeDisk.new()

// Page 11's slot crosses a 512-byte sector, and page 95's a 4,096-byte block. Those two are damaged
// at version 2, and page 0 is valid. Page 200 is empty, and beyond the end of the file.
const old_pages: List<Int> = [0, 11, 95]
const batch: List<Entry> = [light(95, 20), light(0, 20), light(200, 20), light(11, 20)]

// The batch doesn't name these, and they share sectors with it.
const valid_bystander = Listed { page: 10, slot: :valid(light_record(10)) }
const damaged_bystander = Listed { page: 12, slot: :damaged }

fn valid(page: Int, version: Int, level: Int) -> Listed {
  Listed { page, slot: :valid(light_record(page, version, level)) }
}

fn scene(listed: List<Listed>) -> List<Listed> {
  (listed + [valid_bystander, damaged_bystander]).sorted_by(item => item.page)
}

fn old_scene() -> List<Listed> { scene(old_pages.map(page => valid(page, 2, 10))) }

fn damaged_scene() -> List<Listed> {
  scene([valid(0, 2, 10), Listed { page: 11, slot: :damaged }, Listed { page: 95, slot: :damaged }])
}

fn new_scene() -> List<Listed> {
  scene([valid(0, 3, 20), valid(11, 1, 20), valid(95, 1, 20), valid(200, 1, 20)])
}

// The old and new records share their first and last bytes, so either end of a torn record could
// undo the damage there.
type Damage = first_byte | last_byte

// The stage is left with a copy of the damaged pages, or else with the valid bystander.
pub fn store_with_damage(is_staged: Bool = false) -> Store {
  damage = each(Damage.all)
  var cues = open_store()
  if is_staged { cues.write([light(10)]) }
  for _ in 0..2 { cues.write(old_pages.map(page => light(page, 10))) }
  if not is_staged { cues.write([light(10)]) }

  pages = io.open_to_write("d/pages")
  for page in [11, 12, 95] {
    pages.write_at(43 * page + if damage is :first_byte { 0 } else { 42 }, "X")
  }

  pages.sync()
  cues
}

// Reopens the folder, checks that a second recovery restores nothing, and lists its pages.
fn scene_after_recovery() -> List<Listed> {
  listed = open_store().list(0, 300)
  expect store.open("d").1.restored == 0
  listed
}

// Any junk is the old stage's bytes, at the start of the block that `pages` gained for page 200.
pub fn has_batch_after_recovery(may_show_junk: Bool = false) -> Bool {
  junk_pages: List<Int> = if may_show_junk { [190, 191] } else { [] }
  listed =
    scene_after_recovery().filter(item => not (item.slot is :damaged and junk_pages.has(item.page)))
  expect listed == new_scene() or listed == damaged_scene()
  listed == new_scene()
}

pub fn send_batch(edit cues: Store) { cues.repair(batch) }

// Sends the batch again if it isn't there, and checks that it outlasts a power cut.
pub fn expect_repair_lasts(has_batch: Bool, may_show_junk: Bool) {
  if not has_batch { open_store().repair(batch) }
  Disk.restart(0)
  expect has_batch_after_recovery(may_show_junk)
}

pub const steps = StepCounts { blots: 2, slots: batch.size }

test "a repair torn at any byte is there exactly if its stage was whole, and can be sent again" {
  max_bytes = each(0..=steps.bytes())
  var cues = store_with_damage(is_staged: each(false, true))
  cues.cut(batch, max_bytes, :repair)
  has_batch = has_batch_after_recovery()
  expect has_batch == (max_bytes >= steps.bytes_to_stage())

  if not has_batch {
    open_store().repair(batch)
    expect has_batch_after_recovery()
  }
}

// The new record is the old one but for its version and checksum, so it can undo most damage.
test "whichever byte is damaged, a torn repair never brings the old record back or empties it" {
  var damaged = layout.encode_record(light_record(0, 2))
  at = each(0..=43)
  if at < 43 { damaged[at] = 0 } else { damaged = [1] }  // Or it's one byte away from empty.
  Fs.write_file("d/pages", damaged)

  one_repair = StepCounts { blots: 1, slots: 1 }
  max_bytes = each(0..=one_repair.bytes())
  var cues = open_store()
  cues.cut([light(0)], max_bytes, :repair)
  expect open_store().get(0)
    == if max_bytes < one_repair.bytes_to_stage() { :damaged } else { :valid(light_record(0)) }
}

test "a repair that's killed before it empties the stage leaves recovery its copy of the old cues" {
  changes = each(0..steps.changes())
  var cues = store_with_damage(is_staged: true)
  with Fs, Disk, FileInfo, FileControl = disk_after_kill(changes, () => send_batch(edit cues)) {
    expect scene_after_recovery()
      == if changes <= steps.changes_to_blot() {
        old_scene()
      } else if changes < steps.changes_to_stage() {
        damaged_scene()
      } else {
        new_scene()
      }
  }
}

test "a power cut in a repair never mixes its batch with the old cues that the stage held" {
  var cues = store_with_damage(is_staged: true)
  changes = each(0..=steps.changes())
  Disk.power_loss_after = changes
  send_batch(edit cues) catch io.Error(_) {}
  Disk.restart(each(0..20))
  listed = scene_after_recovery()
  expect [old_scene(), damaged_scene(), new_scene()].has(listed)
  if changes > steps.changes_to_stage() { expect listed == new_scene() }
}
