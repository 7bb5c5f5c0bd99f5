// The library: cue pages in a folder, where each batch is staged before it's written in place.
// A call fails with an `io.Error` if a file can't be opened, read, written or synced.
import io
import system
import ./cue { Batch, Entry, Erasure, Page, RawSlot, Record, Slot, max_page }
import ./layout { Stage }
import ./rules { Mode }

pub type Store {
  files: Files?,        // none once a change has stopped partway
  held: List<u8> = [],  // for the drills `hold` and `rewind`
}
  // Once a change has stopped partway, nothing more is read or changed through this store.
  claim every pub method {
    if old @files is none {
      fails NeedsRecovery and @files is none and is_untouched() and io.File.read_at never called
    }
  }

  // A store stops if a call fails once it has touched the files, and at no other time but a `cut`.
  claim every pub method except [cut] {
    (@files is none) == (old @files is none or (fails and not is_untouched()))
  }

  // No stage can be torn into the remains of another, as those are gone from the disk by then.
  claim every pub method except [flip, hold] {
    before io.File.write_at(file, _, _) {
      old @files is some(files) and (identical(file, files.pages) or is_emptied(file))
    }
  }

// Both files are locked too. Dropping this ends all three locks, and so frees the folder.
type Files { pages: io.File, stage: io.File, folder_lock: io.Lock? }

// Another store has the folder open, in this process or another.
pub type Busy {}

// A change stopped partway, and the folder has to be opened again. Until then a read could show
// half a scene, and a write would truncate the only whole copy of it.
pub type NeedsRecovery {}

// What `open` found in the staging file, and how many slots it restored from there.
pub data Recovery { stage: Stage, restored: Size }

// A page that isn't empty.
pub data Listed { page: Page, slot: Slot }

// How many slots are valid, and which are damaged, in ascending order.
pub data Health { cues: Size, damaged: List<Page> }

// The records to store, and those of their pages that are damaged, in ascending order.
type Plan { batch: Batch, damaged: List<Page> }

// Creates the folder and its files if they're missing, and recovers. It fails with `Busy` if
// another store has them.
pub fn open(folder: Path) -> (Store, Recovery) {
  // No store is handed out until it has been recovered, and nothing else here writes to its files.
  claim never uses files except [
    files.read,
    io.make_folders,
    io.open_to_write,
    io.Folder.open_to_edit,
    io.Folder.lock,
    Disk.lock,
    Disk.sync,
    Files.recover,
  ]
  claim Files.recover.calls.size <= 1
  claim if succeeds {
    last Files.recover(recovered) returned recovery
      and result.0.files is some(files)
      and identical(files, recovered)
      and result.1 == recovery
  }

  // Nor is one handed out until the disk has said that both files' names are safe.
  claim if succeeds {
    after io.open_to_write(_, _, _) returned _ {
      any io.open(path) returned opened {
        path == folder
          and any Disk.sync(synced, _) returned :done { identical(synced, opened.handle) }
      }
    }
  }

  // R14: neither file is changed until both are locked, and so not by an open that's refused.
  claim before Files.recover(files) { is_locked(files.pages) and is_locked(files.stage) }
  claim if fails Busy { Files.recover never called }

  make_folder(folder)
  folder_lock = lock_folder(folder)
  files = Files {
    pages: open_file("{folder}/pages"),
    stage: open_file("{folder}/stage"),
    folder_lock,
  }

  // If a link has made them one file, emptying the stage would wipe every cue.
  if files.pages.stat().is_same_file(files.stage.stat()) { fail files.stage.error(:link) }

  lock_file(files.pages)
  lock_file(files.stage)
  sync_folder(folder)
  recovery = files.recover()
  (Store { files }, recovery)
}

// Creates the folder if it's missing, and syncs its name if the folders above allow that. A failure
// doesn't say whether it came from a sync, so it tries once more before it does without them.
fn make_folder(path: Path) {
  io.make_folders(path) catch _ {
    io.make_folders(path) catch _ { io.make_folders(path, durable: false) }
  }
}

// This keeps a second open from even making a file that's missing. It returns none on a disk that
// can't lock folders, where the files' own locks have to do.
fn lock_folder(path: Path) -> io.Lock? {
  io.Folder.open_to_edit(path).lock(0s) catch error {
    match error.reason {
      :busy => fail Busy {}
      :unsupported => return none
      else => fail error
    }
  }
}

// Through links, another folder may have the same file.
fn lock_file(file: io.File) {
  match Disk.lock(file.handle, 0, system.no_limit, :exclusive) {
    :done => {}
    :failed(:busy) => fail Busy {}
    :failed(reason) => fail file.error(reason)
  }
}

// Creates the file if it's missing, but not through a link: its name wouldn't be synced, so a power
// cut could take it away with all of its cues.
fn open_file(path: Path) -> io.File {
  is_broken_link = io.exists(path) and io.stat(path) is none
  if is_broken_link { fail io.error(path, :missing) }
  io.open_to_write(path, durable: false)  // `open` syncs the folder.
}

// It asks the port itself, as each of `io`'s syncs succeeds on a disk that can't sync folders.
fn sync_folder(path: Path) {
  folder = io.open(path)
  outcome = Disk.sync(folder.handle, true)
  folder.close()  // Dropping it after a failed sync would log a line.
  if outcome is :failed(reason) { fail io.error(path, reason) }
}

pub fn Store.get(self, page: Page) -> Slot {
  // It gives what the page's own slot holds. It never repairs (R8), and damage never makes it fail.
  claim never uses files except [files.read]
  claim fails == (@files is none or io.File.read_at failed _)
  claim every pages: List<u8> {
    if succeeds and has_pages(self, pages) { result == layout.page_in(pages, page) }
  }

  @usable_files().read_slot(page).shown()
}

// Returns the pages in this range, with both ends, that aren't empty. If `first` is above
// `last`, it fails with `rules.Refusal.range`.
pub fn Store.list(self, first: Page, last: Page) -> List<Listed> {
  // R10: it gives each of those pages once, in order, with the slot that `get` would give.
  claim never uses files except [files.read]
  claim fails == (@files is none or first > last or io.File.read_at failed _)
  claim if @files is none { fails NeedsRecovery }
  claim every pages: List<u8> {
    if succeeds and has_pages(self, pages) { is_list_of(result, pages, first, last) }
  }

  files = @usable_files()
  if first > last { fail rules.Refusal.range }

  var listed = List<Listed>()
  for at, slot in files.read_slots(first, last) {
    invariant every pages: List<u8> {
      if has_pages(self, pages) { is_list_of(listed, pages, first, first + at - 1) }
    }

    if slot is not :empty { listed.push(Listed { page: first + at, slot }) }
  }

  listed
}

// Looks at every page.
pub fn Store.check(self) -> Health {
  // R10: it counts the pages that `get` would show as cues, and names those it would call damaged.
  claim never uses files except [files.read]
  claim fails == (@files is none or io.File.read_at failed _)
  claim if @files is none { fails NeedsRecovery }
  claim every pages: List<u8> {
    if succeeds and has_pages(self, pages) { is_health_of(result, pages, 10_000) }
  }

  var health = Health { cues: 0, damaged: [] }
  for page, slot in @usable_files().read_slots(0, max_page) {
    invariant every pages: List<u8> {
      if has_pages(self, pages) { is_health_of(health, pages, page) }
    }

    match slot {
      :empty => {}
      :damaged => health.damaged.push(page)
      :valid(_) => health.cues += 1
    }
  }

  health
}

// Stores all of the entries durably, or fails with a `rules.Refusal` and changes nothing.
pub fn Store.write(edit self, entries: [Entry]) {
  // P2: unless the disk fails, it refuses exactly what the spec does, and plans from its own slots.
  claim every pages: List<u8> {
    if has_pages(old self, pages) and not has_io_failed() {
      if rules.first_refusal(entries, slots_of(entries, pages), :write) is some(refusal) {
        fails rules.Refusal(given) and given == refusal
      } else {
        succeeds and is_planned_from(entries, pages)
      }
    }
  }

  // R6: once it has read the slots, it takes these steps in turn, and no others.
  claim never uses files except [io.File.read_at, io.File.resize, io.File.write_at, io.File.sync]
  claim before io.File.read_at(_, _, _) { is_untouched() }
  claim before io.File.resize(file, size) {
    is_untouched()
      and Files.plan returned _
      and old @files is some(files)
      and identical(file, files.stage)
      and size == 0
  }

  claim before io.File.write_at(file, at, bytes) {
    not has_io_failed()
      and old @files is some(files)
      and last Files.plan returned plan
      and is_next_write(files, plan.batch, 0, file, at, bytes)
  }

  claim before io.File.sync(file) {
    old @files is some(files) and is_next_sync(files, entries.size, 0, file)
  }

  // It only succeeds once it has taken every step, and a refusal takes none.
  claim if succeeds { io.File.sync.calls.size == 3 and not has_io_failed() }
  claim if succeeds {
    last io.File.sync(file) returned _ and @files is some(files) and identical(file, files.pages)
  }

  claim if fails rules.Refusal(_) { is_untouched() }

  @write_at_most(entries, :write, system.no_limit)
}

// As `write`, but for a batch with at least one damaged page, whose version starts again at 1.
pub fn Store.repair(edit self, entries: [Entry]) {
  // P2, as for a write.
  claim every pages: List<u8> {
    if has_pages(old self, pages) and not has_io_failed() {
      if rules.first_refusal(entries, slots_of(entries, pages), :repair) is some(refusal) {
        fails rules.Refusal(given) and given == refusal
      } else {
        succeeds and is_planned_from(entries, pages)
      }
    }
  }

  // R9: once it has read the slots, it blots out the damaged ones and syncs them, and only then
  // takes the steps of R6.
  claim never uses files except [io.File.read_at, io.File.resize, io.File.write_at, io.File.sync]
  claim before io.File.read_at(_, _, _) { is_untouched() }
  claim before io.File.resize(file, size) {
    io.File.sync.calls.size == 1
      and io.File.resize never called
      and not has_io_failed()
      and old @files is some(files)
      and identical(file, files.stage)
      and size == 0
  }

  claim before io.File.write_at(file, at, bytes) {
    not has_io_failed()
      and old @files is some(files)
      and last Files.plan returned plan
      and if io.File.write_at.calls.size < plan.damaged.size {
        is_next_blot(files, plan.damaged, file, at, bytes)
      } else {
        is_next_write(files, plan.batch, plan.damaged.size, file, at, bytes)
      }
  }

  claim before io.File.sync(file) {
    old @files is some(files)
      and last Files.plan returned plan
      and if io.File.sync never called {
        identical(file, files.pages) and io.File.write_at.calls.size == plan.damaged.size > 0
      } else {
        is_next_sync(files, entries.size, plan.damaged.size, file)
      }
  }

  // It only succeeds once it has taken every step, and a refusal takes none.
  claim if succeeds { io.File.sync.calls.size == 4 and not has_io_failed() }
  claim if fails rules.Refusal(_) { is_untouched() }

  // The harm (P6): whatever it writes to `pages` lies inside the slot of a page that it names.
  claim before io.File.write_at(file, at, bytes) {
    (old @files is some(files) and identical(file, files.stage))
      or (bytes.size == 43 and any entry in entries { at == 43 * entry.page })
  }

  @write_at_most(entries, :repair, system.no_limit)
}

// Takes the cue off the page durably, and returns whether there was one. If the page is damaged, it
// fails with `rules.Refusal.damaged`.
pub fn Store.erase(edit self, page: Page) -> Bool {
  // Unless the disk fails, it refuses just a damaged page, and says truly whether there was a cue.
  claim every pages: List<u8> {
    if has_pages(old self, pages) and not has_io_failed() {
      if layout.page_in(pages, page) is :damaged {
        fails rules.Refusal(given) and given is :damaged
      } else {
        succeeds and result == (layout.page_in(pages, page) is :valid(_))
      }
    }
  }

  // R12: once it has read the slot, it takes the steps of R6 in turn, and no others. The erasure
  // has the version of the cue that the file holds (P8).
  claim never uses files except [io.File.read_at, io.File.resize, io.File.write_at, io.File.sync]
  claim before io.File.read_at(_, _, _) { is_untouched() }
  claim before io.File.resize(file, size) {
    is_untouched() and old @files is some(files) and identical(file, files.stage) and size == 0
  }

  claim before io.File.write_at(file, at, bytes) {
    not has_io_failed() and old @files is some(files) and every pages: List<u8> {
      if io.holds(files.pages.name, pages) {
        layout.slot_in(pages, page) is :valid(record)
          and is_next_erase_write(files, Erasure { page, version: record.version }, file, at, bytes)
      }
    }
  }

  claim before io.File.sync(file) {
    old @files is some(files) and is_next_sync(files, 1, 0, file)
  }

  // It only reports a cue once it has taken every step. A refusal or an empty page takes none.
  claim if succeeds { not has_io_failed() }
  claim if succeeds {
    if result { io.File.sync.calls.size == 3 } else { is_untouched() }
  }

  claim if fails rules.Refusal(_) { is_untouched() }

  // The harm (P8): whatever it writes to `pages` lies inside the page's own slot, and it doesn't
  // touch that until the stage is safe on the disk.
  claim before io.File.write_at(file, at, bytes) {
    old @files is some(files)
      and (identical(file, files.stage)
        or (at == 43 * page and bytes.size == 43 and is_staged(files.stage)))
  }

  slot = @usable_files().read_slot(page)
  if slot is :damaged { fail rules.Refusal.damaged }
  :valid(record) = slot else return false

  erasure = Erasure { page, version: record.version }
  @change(files => {
    files.replace_stage(layout.encode_erasure_stage(erasure))
    files.write_erasure(erasure)
    files.pages.sync()
  })

  true
}

// A fault drill: acts as `write` or `repair`, but stops after this many bytes, counted across both
// files. Unless the batch is refused, the folder then has to be opened again.
pub fn Store.cut(edit self, entries: [Entry], max_bytes: Size, mode: Mode = :write) {
  claim if succeeds {
    are_writes_synced() and are_truncations_synced() and @files is none
  }

  claim if fails rules.Refusal(_) { is_untouched() }
  claim (@files is none) == (old @files is none or not is_untouched())

  @write_at_most(entries, mode, max_bytes)
  @files = none
}

// A fault drill: inverts the first byte of the page's slot.
pub fn Store.flip(edit self, page: Page) {
  claim never uses files except [io.File.read_at, io.File.write_at, io.File.sync]
  claim before io.File.write_at(file, at, bytes) {
    old @files is some(files)
      and identical(file, files.pages)
      and at == 43 * page
      and bytes.size == 1
  }

  claim if succeeds { are_writes_synced() }

  var first = [u8(0)]  // It stays zero if the file ends before it.
  _ = @usable_files().pages.read_at(layout.slot_offset(page), edit first)
  @change(files => {
    files.pages.write_at(layout.slot_offset(page), [~first[0]])
    files.pages.sync()
  })
}

// A fault drill: remembers the staging file's bytes, whatever they are.
pub fn Store.hold(edit self) {
  claim never uses files except [files.read]

  @held = @usable_files().stage.read_all()
}

// A fault drill: puts back the bytes that `hold` remembered, if any.
pub fn Store.rewind(edit self) {
  claim never uses files except [io.File.resize, io.File.write_at, io.File.sync]
  claim before io.File.resize(file, _) {
    old @files is some(files) and identical(file, files.stage)
  }

  claim before io.File.write_at(file, _, _) {
    old @files is some(files) and identical(file, files.stage)
  }

  claim if succeeds { are_writes_synced() and are_truncations_synced() }

  held = @held
  @change(files => files.replace_stage(held))
}

fn Store.usable_files(self) -> read Files { @files else fail NeedsRecovery {} }

// The store only gets its files back if `work` finishes. Otherwise they're closed.
fn Store.change(edit self, work: fn(Files) fails io.Error) {
  files = @files.take() else fail NeedsRecovery {}
  work(files)
  @files = files
}

// `cut` shares this, so that the drill tears the same code that a power cut would.
fn Store.write_at_most(edit self, entries: [Entry], mode: Mode, max_bytes: Size) {
  // What the claims of `write` need to know.
  claim if succeeds { not has_io_failed() }
  claim every pages: List<u8> {
    if succeeds and has_pages(old self, pages) { is_planned_from(entries, pages) }
  }

  plan = @usable_files().plan(entries, mode)
  @change(files => files.carry_out(plan, mode, max_bytes))
}

// R6 and R9.
fn Files.carry_out(self, plan: Plan, mode: Mode, max_bytes: Size) {
  // No slot is touched until the stage is synced, and every slot that's written is then synced.
  claim before Files.write_slot(_, _, _) {
    (identical(@pages, @stage) or is_staged(@stage))
      and last io.File.sync(file) returned _
      and identical(file, @stage)
  }

  claim if succeeds {
    after Files.write_slot(_, _, _) returned _ {
      last io.File.sync(file) returned _ and identical(file, @pages)
    }
  }

  Plan { batch, damaged } = plan
  staged = layout.encode_stage(batch)
  if mode is :repair { @blot_out(damaged, max_bytes) }

  spec blots = io.File.write_at.calls.size
  var bytes_left = max_bytes - damaged.size * layout.record_size
  @replace_stage(staged.first_items(max(bytes_left, 0)))
  bytes_left -= staged.size
  for at, record in batch {
    invariant not has_io_failed()
    invariant identical(@pages, @stage) or is_staged(@stage)
    invariant io.File.write_at.calls.size == blots + 1 + at
      and bytes_left == max_bytes - 43 * damaged.size - staged.size - 43 * at

    if bytes_left <= 0 { break }
    @write_slot(record, max_bytes: bytes_left)
    bytes_left -= layout.record_size
  }

  @pages.sync()
}

// R9. A record that's torn over a damaged slot could complete the old one, and recovery would keep
// that in place of the staged version 1. So the old bytes must be gone from the disk before the
// stage is whole, as from then on recovery may write the record too.
fn Files.blot_out(self, damaged: [Page], max_bytes: Size) {
  for at, page in damaged {
    invariant io.File.write_at.calls.size == at and not has_io_failed()

    bytes_left = max_bytes - at * layout.record_size
    if bytes_left <= 0 { break }
    @pages.write_at(layout.slot_offset(page), layout.blot.first_items(bytes_left))
  }

  @pages.sync()
}

// R7. The run that left the files may have been killed before any of its syncs.
fn Files.recover(self) -> Recovery {
  // It copies only from a stage that it has synced, and only what the restore decision allows.
  claim before io.File.write_at(_, _, _) {
    last io.File.sync(file) returned _ and identical(file, @stage)
  }

  claim before Files.write_slot(_, record, _) {
    last Files.read_slot(_, page) returned slot
      and page == record.page()
      and rules.may_restore(slot, record.version)
  }

  claim before Files.write_erasure(_, erasure) {
    last Files.read_slot(_, page) returned slot
      and page == erasure.page
      and rules.may_restore_erasure(slot, erasure.version)
  }

  // Whether or not it copies anything, it syncs `stage`, and ends by syncing `pages`.
  claim if succeeds { is_synced(@stage) }
  claim if succeeds { are_writes_synced() }
  claim if succeeds {
    last io.File.sync(file) returned _ and identical(file, @pages)
  }

  // It never alters `stage`, and changes `pages` only by making the next copy that's due.
  claim never uses files except [io.File.read_at, io.File.write_at, io.File.sync]
  claim before io.File.write_at(file, _, _) { identical(file, @pages) }
  claim before io.File.write_at(file, at, bytes) {
    every pages: List<u8> {
      if io.holds(@pages.name, pages) {
        last Files.read_stage returned stage and is_next_copy(self, stage, pages, file, at, bytes)
      }
    }
  }

  // It only succeeds once it has copied all that are due, and it reports them and the stage truly.
  claim if succeeds {
    last Files.read_stage returned stage
      and result.stage == stage
      and result.restored == io.File.write_at.calls.size
      and not has_io_failed()
  }

  claim every pages: List<u8> {
    if succeeds and io.holds(@pages.name, pages) {
      result.restored == due_count(result.stage, pages)
    }
  }

  claim fails == has_io_failed()

  // It never reads what it has written, so `pages` above is the file as recovery found it.
  claim before io.File.read_at(_, from, _) {
    every io.File.write_at(_, at, bytes) returned _ { at + bytes.size <= from }
  }

  stage = @read_stage()
  @stage.sync()

  var restored = 0
  if stage is :ok(batch) {
    for at, record in batch {
      invariant restored == io.File.write_at.calls.size and not has_io_failed()
      invariant every pages: List<u8> {
        if io.holds(@pages.name, pages) {
          restored == batch[..at].filter(staged => is_due(staged, pages)).size
        }
      }

      invariant every io.File.write_at(_, from, bytes) returned _ {
        at > 0 and from + bytes.size <= 43 * batch[at - 1].entry.page + 43
      }

      if rules.may_restore(@read_slot(record.page()), record.version) {
        prove every pages: List<u8> {
          if io.holds(@pages.name, pages) { due_records(stage, pages).get(restored) == record }
        } by {
          due_record_is_next(batch, at, pages)
        }

        @write_slot(record)
        restored += 1
      }
    }
  } else if stage is :erasure(erasure) {
    if rules.may_restore_erasure(@read_slot(erasure.page), erasure.version) {
      @write_erasure(erasure)
      restored += 1
    }
  }

  // Even if nothing was copied, the slots must be durable before a write truncates the stage.
  @pages.sync()
  Recovery { stage, restored }
}

fn Files.plan(self, entries: [Entry], mode: Mode) -> Plan {
  // P2, of the slots that the file holds.
  claim never uses files except [files.read]
  claim if succeeds {
    result.damaged.is_empty() == (mode is :write) and result.damaged.size <= 64
  }

  claim if succeeds { io.File.read_at never failed }
  claim every pages: List<u8> {
    if io.holds(@pages.name, pages) and io.File.read_at never failed {
      if rules.first_refusal(entries, slots_of(entries, pages), mode) is some(refusal) {
        fails rules.Refusal(given) and given == refusal
      } else {
        succeeds and is_plan_for(result, entries, pages)
      }
    }
  }

  // A page that's out of range has no slot to read.
  if not rules.is_in_range(entries) { fail rules.Refusal.range }
  slots = entries.map(entry => @read_slot(entry.page))
  prove every pages: List<u8> {
    if io.holds(@pages.name, pages) { slots == slots_of(entries, pages) }
  }

  Plan { batch: rules.plan(entries, slots, mode), damaged: rules.damaged_pages(entries, slots) }
}

fn Files.read_slot(self, page: Page) -> RawSlot {
  claim every pages: List<u8> {
    if succeeds and io.holds(@pages.name, pages) { result == layout.slot_in(pages, page) }
  }

  var bytes = [u8(0); layout.record_size]
  size = @pages.read_at(layout.slot_offset(page), edit bytes)
  layout.decode_slot(page, bytes[..size])
}

// What `get` shows of each page in the range, but with one read of the file.
fn Files.read_slots(self, first: Page, last: Page) -> List<Slot> {
  require first <= last

  claim if succeeds { result.size == last - first + 1 }
  claim every pages: List<u8> {
    if succeeds and io.holds(@pages.name, pages) {
      every at, slot in result { slot == layout.page_in(pages, first + at) }
    }
  }

  count = last - first + 1
  var bytes = List.filled(count * layout.record_size, u8(0))
  size = @pages.read_at(layout.slot_offset(first), edit bytes)
  List.filled_by(count, at => {
    start = at * layout.record_size
    in_file = bytes[min(start, size)..min(start + layout.record_size, size)]
    layout.decode_slot(first + at, in_file).shown()
  })
}

fn Files.write_slot(self, record: Record, max_bytes: Size = layout.record_size) {
  bytes = layout.encode_record(record)
  @pages.write_at(layout.slot_offset(record.page()), bytes.first_items(max_bytes))
}

fn Files.write_erasure(self, erasure: Erasure) {
  @pages.write_at(layout.slot_offset(erasure.page), layout.encode_erasure(erasure))
}

fn Files.read_stage(self) -> Stage {
  claim every stage: List<u8> {
    if succeeds and io.holds(@stage.name, stage) { layout.is_stage_in(result, stage) }
  }

  // One byte past the largest stage is enough to show that a longer file is bad.
  var bytes = [u8(0); layout.max_stage_size + 1]
  size = @stage.read_at(0, edit bytes)
  layout.decode_stage(bytes[..size])
}

fn Files.replace_stage(self, bytes: [u8]) {
  @stage.resize(0)

  // Without this, a power cut could undo the truncation and keep some of the new bytes, which might
  // complete what's left of an abandoned batch.
  @stage.sync()
  @stage.write_at(0, bytes)
  @stage.sync()
}

// The claims' terms.

// Whether the store still has its files, and `pages` holds these bytes.
spec fn has_pages(store: Store, pages: [u8]) -> Bool {
  store.files is some(files) and io.holds(files.pages.name, pages)
}

// Each entry's own slot, if the file `pages` holds these bytes.
spec fn slots_of(entries: [Entry], pages: [u8]) -> [RawSlot] {
  entries.map(entry => layout.slot_in(pages, entry.page))
}

// R10. The pages rise, and they're just those in the range that aren't empty.
spec fn is_list_of(listed: [Listed], pages: [u8], first: Int, last: Int) -> Bool {
  (every at in 1..listed.size { listed[at - 1].page < listed[at].page })
    and (every item in listed {
      first <= item.page <= last
        and item.slot == layout.page_in(pages, item.page)
        and item.slot is not :empty
    })
    and every page in first..=last {
      layout.page_in(pages, page) is :empty or any item in listed { item.page == page }
    }
}

// R10, of the pages below `end`.
spec fn is_health_of(health: Health, pages: [u8], end: Int) -> Bool {
  health.cues == range_list(0, end).count(page => layout.page_in(pages, page) is :valid(_))
    and health.damaged == range_list(0, end).filter(page => layout.page_in(pages, page) is :damaged)
}

// Whether the plan that was made is right for these entries and this file.
spec fn is_planned_from(entries: [Entry], pages: [u8]) -> Bool {
  every Files.plan returned plan { is_plan_for(plan, entries, pages) }
}

spec fn is_plan_for(plan: Plan, entries: [Entry], pages: [u8]) -> Bool {
  rules.is_plan_for(plan.batch, entries, slots_of(entries, pages))
    and rules.is_damage_in(plan.damaged, entries, slots_of(entries, pages))
}

spec fn is_locked(file: io.File) -> Bool {
  any Disk.lock(locked, at, _, mode) returned :done {
    identical(locked, file.handle) and at == 0 and mode is :exclusive
  }
}

spec fn is_untouched() -> Bool {
  io.File.resize never called and io.File.write_at never called and io.File.sync never called
}

spec fn has_io_failed() -> Bool {
  io.File.read_at failed _
    or io.File.resize failed _
    or io.File.write_at failed _
    or io.File.sync failed _
}

spec fn are_writes_synced() -> Bool {
  after io.File.write_at(file, _, _) returned _ { is_synced(file) }
}

spec fn are_truncations_synced() -> Bool {
  after io.File.resize(file, _) returned _ { is_synced(file) }
}

spec fn is_emptied(file: io.File) -> Bool {
  are_truncations_synced()
    and last io.File.resize(emptied, size) returned _
    and identical(emptied, file)
    and size == 0
}

// Whether a stage has been written to this file, and synced since.
spec fn is_staged(stage: io.File) -> Bool {
  (any io.File.write_at(file, _, _) returned _ { identical(file, stage) })
    and after io.File.write_at(file, _, _) returned _ {
      not identical(file, stage) or is_synced(stage)
    }
}

spec fn is_synced(file: io.File) -> Bool {
  any io.File.sync(synced) returned _ { identical(synced, file) }
}

// R9. Each of a repair's first writes blots out the whole of the next damaged slot.
spec fn is_next_blot(files: Files, damaged: [Page], file: io.File, at: Int, bytes: [u8]) -> Bool {
  identical(file, files.pages)
    and at == 43 * damaged[io.File.write_at.calls.size]
    and bytes.size == 43
    and every byte in bytes { byte == '#' }
}

// R6. After any blots, the first write puts the whole batch in the emptied stage. Once that's
// synced, each of the others puts the batch's next record in its slot, so the stage is left alone
// from then on.
spec fn is_next_write(
  files: Files,
  batch: [Record],
  blots: Int,
  file: io.File,
  at: Int,
  bytes: [u8],
) -> Bool {
  next = io.File.write_at.calls.size - blots - 1
  if next < 0 {
    io.File.resize returned _
      and identical(file, files.stage)
      and at == 0
      and bytes == layout.stage_bytes(batch)
  } else {
    io.File.sync returned _
      and syncs_since(blots) > 1
      and next < batch.size
      and is_slot_write(files, batch[next], file, at, bytes)
  }
}

// R12. The first write puts the erasure in the emptied stage. Once that's synced, the second and
// last puts it in its slot.
spec fn is_next_erase_write(
  files: Files,
  erasure: Erasure,
  file: io.File,
  at: Int,
  bytes: [u8],
) -> Bool {
  if io.File.write_at never called {
    io.File.resize returned _
      and identical(file, files.stage)
      and at == 0
      and bytes == layout.erasure_stage_bytes(erasure)
  } else {
    is_staged(files.stage)
      and io.File.write_at.calls.size == 1
      and is_erasure_write(files, erasure, file, at, bytes)
  }
}

// R6. `stage` is synced once it's emptied and once it's written, and `pages` after the last slot.
spec fn is_next_sync(files: Files, batch_size: Int, blots: Int, file: io.File) -> Bool {
  if syncs_since(blots) == 0 {
    identical(file, files.stage)
      and io.File.resize returned _
      and io.File.write_at.calls.size == blots
  } else if syncs_since(blots) == 1 {
    identical(file, files.stage) and io.File.write_at.calls.size == blots + 1
  } else {
    identical(file, files.pages) and io.File.write_at.calls.size == blots + 1 + batch_size
  }
}

// The count of syncs, leaving out that of the blots, if there are any.
spec fn syncs_since(blots: Int) -> Int {
  io.File.sync.calls.size - if blots > 0 { 1 } else { 0 }
}

// R7. The staged records that recovery has to copy, if it finds these bytes in `pages`.
spec fn due_records(stage: Stage, pages: [u8]) -> [Record] {
  if stage is :ok(batch) { batch.filter(record => is_due(record, pages)) } else { [] }
}

spec fn is_due(record: Record, pages: [u8]) -> Bool {
  rules.may_restore(layout.slot_in(pages, record.entry.page), record.version)
}

// R7. How many copies recovery has to make, of the stage's records or of its erasure.
spec fn due_count(stage: Stage, pages: [u8]) -> Int {
  :erasure(erasure) = stage else return due_records(stage, pages).size
  if rules.may_restore_erasure(layout.slot_in(pages, erasure.page), erasure.version) {
    1
  } else {
    0
  }
}

spec fn is_next_copy(
  files: Files,
  stage: Stage,
  pages: [u8],
  file: io.File,
  at: Int,
  bytes: [u8],
) -> Bool {
  next = io.File.write_at.calls.size
  next < due_count(stage, pages)
    and if stage is :erasure(erasure) {
      is_erasure_write(files, erasure, file, at, bytes)
    } else {
      is_slot_write(files, due_records(stage, pages)[next], file, at, bytes)
    }
}

// R3. Whether a write puts just this record in its own slot.
spec fn is_slot_write(files: Files, record: Record, file: io.File, at: Int, bytes: [u8]) -> Bool {
  identical(file, files.pages)
    and at == 43 * record.entry.page
    and bytes == layout.record_bytes(record)
}

// R11. Whether a write puts just this erasure in its own slot.
spec fn is_erasure_write(
  files: Files,
  erasure: Erasure,
  file: io.File,
  at: Int,
  bytes: [u8],
) -> Bool {
  identical(file, files.pages)
    and at == 43 * erasure.page
    and bytes == layout.erasure_bytes(erasure)
}

// Steps of the proofs.

proof fn due_record_is_next(batch: [Record], at: Int, pages: [u8]) {
  require 0 <= at < batch.size, is_due(batch[at], pages)

  claim batch
      .filter(record => is_due(record, pages))
      .get(batch[..at].filter(record => is_due(record, pages)).size)
    == batch[at]

  prove batch == batch[..at] + [batch[at]] + batch[at + 1..]
}
