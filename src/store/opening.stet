// Opening a data folder: making it, locking it, and seeing that its files' names are on the disk.
part of store

// Creates the folder and its files if they're missing, and recovers. It fails with `Busy` if
// another store has them.
pub fn open(folder: Path) -> (Store, Recovery) {
  // No store is handed out until it has been recovered, and nothing else here writes to its files.
  claim never uses files except [
    files.read,
    io.make_folders,
    io.open_to_write,
    io.Folder.open_to_edit,
    io.Folder.lock,
    Disk.lock,
    Disk.sync,
    Files.recover,
  ]
  claim Files.recover.calls.size <= 1
  claim if succeeds {
    last Files.recover(recovered) returned recovery
      and result.0.files is some(files)
      and identical(files, recovered)
      and result.1 == recovery
  }

  // Nor is one handed out until the disk has said that both files' names are safe.
  claim if succeeds {
    after io.open_to_write(_, _, _) returned _ {
      any io.open(path) returned opened {
        path == folder
          and any Disk.sync(synced, _) returned :done { identical(synced, opened.handle) }
      }
    }
  }

  // R14: neither file is changed until both are locked, and so not by an open that's refused.
  claim before Files.recover(files) { is_locked(files.pages) and is_locked(files.stage) }
  claim if fails Busy { Files.recover never called }

  make_folder(folder)
  folder_lock = lock_folder(folder)
  files = Files {
    pages: open_file("{folder}/pages"),
    stage: open_file("{folder}/stage"),
    folder_lock,
  }

  // If a link has made them one file, emptying the stage would wipe every cue.
  if files.pages.stat().is_same_file(files.stage.stat()) { fail files.stage.error(:link) }

  lock_file(files.pages)
  lock_file(files.stage)
  sync_folder(folder)
  recovery = files.recover()
  (Store { files }, recovery)
}

// Creates the folder if it's missing, and syncs its name if the folders above allow that.
fn make_folder(path: Path) {
  io.make_folders(path) catch _ {
    // A failure doesn't say whether it will last. If it was a passing one, this try still syncs the
    // name. Going straight to the next would let a power cut take the folder and its cues.
    io.make_folders(path) catch _ {
      // The folders above can't be synced, it seems, and that mustn't stop this one from opening.
      io.make_folders(path, durable: false)
    }
  }
}

// This keeps a second open from even making a file that's missing. It returns none on a disk that
// can't lock folders, where the files' own locks have to do.
fn lock_folder(path: Path) -> io.Lock? {
  io.Folder.open_to_edit(path).lock(0s) catch error {
    match error.reason {
      :busy => fail Busy {}
      :unsupported => return none
      else => fail error
    }
  }
}

// Through links, another folder may have the same file.
fn lock_file(file: io.File) {
  match Disk.lock(file.handle, 0, system.no_limit, :exclusive) {
    :done => {}
    :failed(:busy) => fail Busy {}
    :failed(reason) => fail file.error(reason)
  }
}

// Creates the file if it's missing, but not through a link: its name wouldn't be synced, so a power
// cut could take it away with all of its cues.
fn open_file(path: Path) -> io.File {
  is_broken_link = io.exists(path) and io.stat(path) is none
  if is_broken_link { fail io.error(path, :missing) }
  io.open_to_write(path, durable: false)  // `open` syncs the folder.
}

// It asks the port itself, as each of `io`'s syncs succeeds on a disk that can't sync folders.
fn sync_folder(path: Path) {
  folder = io.open(path)
  outcome = Disk.sync(folder.handle, whole: true)  // This is fsync, where false is fdatasync.
  folder.close()  // Dropping it after a failed sync would log a line.
  if outcome is :failed(reason) { fail io.error(path, reason) }
}

// The claims' terms.

spec fn is_locked(file: io.File) -> Bool {
  any Disk.lock(locked, at, _, mode) returned :done {
    identical(locked, file.handle) and at == 0 and mode is :exclusive
  }
}
