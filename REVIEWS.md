# Reviews

## 2027-01-06, after `erase` was added
No bug found.

### What was tried, on the built driver
- 131,000 random commands over 12,000 reopenings, against a separate model written from SPEC.md.
  Every answer, exit code and byte of both files agreed. They covered every command and refusal, odd
  numbers and text, unfinished lines, versions at the limit, torn writes and repairs, stale and
  hand-made stages, and files cut short or corrupted.
- A kill, an I/O error and a full disk at each write, truncation and sync of an erase, a write and a
  repair. On reopening, each change was whole or absent, and whole if it was answered `ok`.
- Odd folder names, one folder inside another, links, a FIFO for `stage`, closed streams, and the
  driver's own output and files as its input.
- `pages` replaced while in use: the next change gives `storage`, and reopening finishes it.
- All 10,000 pages written, damaged, repaired and erased, a 50 MB line and 500,000 commands. None
  took over 5 s.

Power cuts weren't tried, so nor was the loss in item 1 below. The library was only tried through
the driver.

### For the owner to decide
SPEC.md allows each of these, or README.md or NOTES.md names it, but they could hurt a user.
1. **Nothing stops a restart after a failed sync.** The driver exits with `storage`, and the next
   run opens with no warning. README.md says that writes answered `ok` can then be lost, unless the
   controller was first powered off and on.
2. **An old stage can undo an erase or a repair.** After each of these, reopening prints `restored
   1`, and `check` finds no damage. `hold` and `rewind` stand in for an old copy of `stage`.
   - Write page 1, `hold`, `erase 1`, `rewind`, `flip 1`: the erased cue is back. With a second write
     in place of the erase, the first cue is back.
   - Write page 1 twice, `hold`, `flip 1`, repair it, `rewind`: the old cue replaces the repair.
   - Write page 1, `erase 1`, `hold`, `flip 1`, repair it, `rewind`: the repaired page is empty.
3. **`check` doesn't notice cues that are missing.** Write pages 0 to 2, write page 0 again, and cut
   `pages` to 86 bytes: `check` prints `cues 2 damaged 0`. With `pages` deleted, it prints `cues 1
   damaged 0`. Only a kept `list` shows the loss.
4. **A dropped cue's page that's later damaged needs a dummy cue to clear it.** Write page 1, `erase
   1`, write page 2, `flip 1`: `erase 1` is refused until the page is repaired. If the run stops
   between the repair and the erase, the dummy cue stays in the show.
5. **A full disk can make every cue unreadable.** If a batch is staged and there's then no room for
   its slot, reopening gives `storage` until there's room, even just to `get` another page.
6. **A page erased at version 999999999 reads `empty`, but a write to it is `full`.** This is
   NOTES.md's open question. Ordinary use won't reach it.

Also noticed: after a failed sync of `pages` or `stage`, standard error has a line from the runtime
before `storage` ("A file failed to close as it was dropped…"). NOTES.md mentions an extra line only
for a link out of the folder.

## 2027-01-06, a second look: power cuts and the library
Two bugs found. Both need an unusual disk or unusual luck. The power cuts were on the simulated disk
that the tests use (`FakeDisk`), and not on a real one.

### Bug 1: two power cuts can bring back a batch that was shown as absent
It takes a batch whose stage spans sectors, sent again with a small change. Below, a page "at 20" is
the entry `PAGE:L:1:20:0`. Start with a new folder on a new `FakeDisk`.
1. Write pages 0 to 12 at 10.
2. Write pages 0 to 13 at 20, and cut the power before the stage is synced
   (`Disk.power_loss_after = 2`, and then `Disk.restart(5)`).
3. Reopen. The stage is `bad`, and the scene is step 1's, as it should be. Erase page 13, which
   succeeds and finds no cue (`ok 0`).
4. Write pages 0 to 11 at 20 and page 12 at 30, and cut the power at the same point
   (`Disk.power_loss_after = 2`, and then `Disk.restart(11)`).
5. Reopen, and list the pages.

**Right answer:** step 1's scene or step 4's, with page 13 empty. P3 says that the interrupted batch
is there wholly or not at all. P7 says that a page is empty once its erase was answered `ok`.

**What it did:** it restored 14, and showed pages 0 to 13 at 20, which is step 2's batch. So 12 of
step 4's 13 entries are there, page 12 has neither its old level nor its new one, and the erased
page has a cue. `check` finds no damage.

It happened for 3 of 3,600 pairs of seeds. With two repairs in place of the writes (P5), it was 3 of
900. The first cut loses the stage's first 512 bytes. The second saves just the first 512, and loses
the truncation, which not every file system can do. The built driver gives the same answers when
`stage` is put in those two states by hand.

### Bug 2: a folder that can't be synced isn't `storage`, and its cues can be lost
Open a new folder on a disk that doesn't support syncing folders, and write a cue. This makes the
three syncs of folders fail as they would there:

    echo 'write 1:L:1:9:0' |
      strace -f -y -e trace=fsync -e inject=fsync:error=EINVAL:when=1..3 tmp/main tmp/new

**Right answer:** `storage` and exit 1, which SPEC.md gives for "a folder or file that can't be
opened, read or synced". Neither README.md nor NOTES.md makes an exception for such a disk.

**What it did:** it printed `stage none restored 0` and `ok 1`, with no warning, and exited 0. In
the library, with `Disk.can_sync_folders = false`, `open` and the write succeed, and after
`Disk.restart(0)` the folder has no cues. A folder's sync that fails with `EIO` does give `storage`.

### What else was tried, with nothing wrong
- 84,000 simulated power cuts, in 1,500 random histories of writes, repairs, erases and recoveries,
  against a model. Batches had up to 64 pages, and half of the histories garbled torn writes.
- A kill or a power cut while nested folders are made, and then a write and another power cut.
- The library: negative and huge fields, empty and huge batches, and 3,000 writes to real files
  under short time limits, reopening after the 18 that ran out of time.
- The driver's streams: a terminal with Ctrl-D inside a line, a socket, non-blocking pipes, a file
  that's partly read or is cut short in use, lines that end at a buffer's edge, and a sender or a
  reader that stalls for two minutes.
- Signals, limits on file size and open files, failed reads, a sync that takes 70 s, folder names
  that aren't UTF-8, and a folder left torn by the driver from before `erase`.

### For the owner to decide
These go on from the list above.

7. **A second open store can make half a scene permanent.** SPEC.md only rules out a second process.
   Open one folder twice in a program, and let a write through the first store fail between two
   slots. The second shows half of the scene, and after a write through it, reopening doesn't finish
   the scene. Two tasks with a store each also reuse versions: 1,000 writes ended at version 538.
8. **The drills still run after a change has stopped partway.** The ticket says that "the other
   calls are refused", but SPEC.md doesn't count the drills as the library's. After a `cut` between
   two slots, `rewind` empties the stage, and half of the scene stays.
9. **A bad byte in `stage` after a torn write leaves half a scene that `check` passes.** Write pages
   1 and 2, `cut 142` a new cue for both, and change a byte of `stage`. The only sign is `stage
   bad`, which a harmless torn stage gives too.
10. **A disk that loses a whole sector in a torn write loses the cues nearby.** README.md names this
    gap. Write pages 0 to 10, `cut 76 5:L:1:9:0`, and zero the first sector of `pages`. Only page 5
    comes back, and `check` prints `cues 1 damaged 0`.

Item 1's loss was seen too, for an erase. Let its sync of `pages` fail, reopen with no power cycle,
erase again (`ok 0`) and write a distant page. Once the system drops its cache, the cue is back.
