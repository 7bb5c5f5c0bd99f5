# Reviews

## 2027-01-06, after `erase` was added
No bug found.

### What was tried, on the built driver
- 131,000 random commands over 12,000 reopenings, against a separate model written from SPEC.md.
  Every answer, exit code and byte of both files agreed. They covered every command and refusal, odd
  numbers and text, unfinished lines, versions at the limit, torn writes and repairs, stale and
  hand-made stages, and files cut short or corrupted.
- A kill, an I/O error and a full disk at each write, truncation and sync of an erase, a write and a
  repair. On reopening, each change was whole or absent, and whole if it was answered `ok`.
- Odd folder names, one folder inside another, links, a FIFO for `stage`, closed streams, and the
  driver's own output and files as its input.
- `pages` replaced while in use: the next change gives `storage`, and reopening finishes it.
- All 10,000 pages written, damaged, repaired and erased, a 50 MB line and 500,000 commands. None
  took over 5 s.

Power cuts weren't tried, so nor was the loss in item 1 below. The library was only tried through
the driver.

### For the owner to decide
SPEC.md allows each of these, or README.md or NOTES.md names it, but they could hurt a user.
1. **Nothing stops a restart after a failed sync.** The driver exits with `storage`, and the next
   run opens with no warning. README.md says that writes answered `ok` can then be lost, unless the
   controller was first powered off and on.
2. **An old stage can undo an erase or a repair.** After each of these, reopening prints `restored
   1`, and `check` finds no damage. `hold` and `rewind` stand in for an old copy of `stage`.
   - Write page 1, `hold`, `erase 1`, `rewind`, `flip 1`: the erased cue is back. With a second write
     in place of the erase, the first cue is back.
   - Write page 1 twice, `hold`, `flip 1`, repair it, `rewind`: the old cue replaces the repair.
   - Write page 1, `erase 1`, `hold`, `flip 1`, repair it, `rewind`: the repaired page is empty.
3. **`check` doesn't notice cues that are missing.** Write pages 0 to 2, write page 0 again, and cut
   `pages` to 86 bytes: `check` prints `cues 2 damaged 0`. With `pages` deleted, it prints `cues 1
   damaged 0`. Only a kept `list` shows the loss.
4. **A dropped cue's page that's later damaged needs a dummy cue to clear it.** Write page 1, `erase
   1`, write page 2, `flip 1`: `erase 1` is refused until the page is repaired. If the run stops
   between the repair and the erase, the dummy cue stays in the show.
5. **A full disk can make every cue unreadable.** If a batch is staged and there's then no room for
   its slot, reopening gives `storage` until there's room, even just to `get` another page.
6. **A page erased at version 999999999 reads `empty`, but a write to it is `full`.** This is
   NOTES.md's open question. Ordinary use won't reach it.

Also noticed: after a failed sync of `pages` or `stage`, standard error has a line from the runtime
before `storage` ("A file failed to close as it was dropped…"). NOTES.md mentions an extra line only
for a link out of the folder.
