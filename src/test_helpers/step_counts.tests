// How many steps a change takes, worked out from SPEC.md, so that a test can stop it at each one.
// The fake disk counts each truncation, write and sync as one change.

// A change that writes this many slots. A repair first writes its blots (R9).
pub data StepCounts { blots: Size = 0, slots: Size }

// The blots and their sync.
pub fn StepCounts.changes_to_blot(self) -> Int { @blots + @syncs_of_blots() }

// R6 then truncates the stage, syncs it and writes it. It's whole by now, but not yet synced.
pub fn StepCounts.changes_to_stage(self) -> Int { @changes_to_blot() + 3 }

// It syncs the stage again, and then writes this many of the slots.
pub fn StepCounts.changes_to_slots(self, written: Int) -> Int { @changes_to_stage() + 1 + written }

// The last change is the sync of `pages`.
pub fn StepCounts.changes(self) -> Int { @changes_to_slots(@slots) + 1 }

// After this many syncs, the stage is safe on the disk.
pub fn StepCounts.syncs_to_stage(self) -> Int { @syncs_of_blots() + 2 }

pub fn StepCounts.syncs(self) -> Int { @syncs_to_stage() + 1 }

fn StepCounts.syncs_of_blots(self) -> Int { min(@blots, 1) }

// A blot, a record and an erasure each have 43 bytes, and the stage's END line has 13.
pub fn StepCounts.bytes_to_stage(self) -> Size { 43 * (@blots + @slots) + 13 }

pub fn StepCounts.bytes(self) -> Size { @bytes_to_stage() + 43 * @slots }

// A write of one entry, or an erase.
pub const one_slot = StepCounts { slots: 1 }

// `open` syncs the folder's name, the folder, `stage` and `pages`.
pub const syncs_in_open = 4

// It may also have to make the folder and its two files.
const names_in_folder = 3

// More changes than `open` makes, even if it has to copy every slot. With the spare ones, the last
// points that a test tries are sure to lie beyond its end.
pub fn StepCounts.beyond_open(self) -> Int {
  spare = 2
  names_in_folder + syncs_in_open + @slots + spare
}
