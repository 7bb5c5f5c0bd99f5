# Notes

## Rules that must always hold
1. A change is never half made. After any number of kills and power cuts, in the change or in a
   recovery, reopening shows it wholly or not at all, and one that it showed as absent never appears
   unless it's sent again. So a torn repair never leaves a damaged page's old cue beside the rest of
   the new scene, and an interrupted erase leaves its page with its cue or empty, never damaged.
2. A write, a repair or an erase that was answered `ok` is never lost. So an erased cue is still
   gone after reopening, even after a kill or a power cut.
3. Recovery never replaces a valid cue with an older one, or erases a cue that was written after the
   erase, and a second recovery restores nothing.
4. A page's version starts at 1 and rises by exactly one with each write or repair. Only a damaged
   page's version ever starts again, at 1, when it's repaired. An erase leaves the version as it is.
5. A repair or an erase changes only the pages that it names. A repair that's interrupted before its
   batch is staged may change the bytes of a damaged slot, but only to others that read as
   `damaged`.
6. A refused command changes nothing, and a good batch is never refused.
7. Wherever the input is cut off, the two files end up exactly as if only its whole lines had been
   sent.
8. A damaged page is never shown as a cue, and doesn't stop the other pages from working.
9. `check` and `list` say of each page just what `get` would, and change neither file.
10. A folder that can't be synced never gets an `ok`.
11. At most one store at a time can read or change a folder's cues, and never one whose change has
    stopped partway.

README.md explains the limits on these, and what to do about each:

| Limit | Rules that it limits |
|-|-|
| After a failed sync, the folder is opened again with no power cycle | 1 to 4 |
| An old stage is copied over a damaged slot or a repaired page | 1 to 4 |
| `stage` is damaged while a change is only partly in its slots | 1 |
| A folder above a new data folder can't be read or synced | 2 |
| The disk loses a whole sector, or `pages` is cut short or deleted | 1, 2, 4 and 5 |

## Other rules
- Only a space separates words. A tab or a CR is part of a word, so a line of tabs isn't blank.
- If standard input is a file, what's added to it once the driver has begun reading is ignored. If
  it then ended partway through a line, that line is `unfinished`.
- A number may have any count of digits, including leading zeros. A huge one is `range`, not
  `malformed`. A sign makes it `malformed`.
- An erase takes the last batch's place in the stage, as a write does. So recovery no longer mends
  that batch's pages if they're damaged.
- An erased page can be damaged like any other. Recovery makes it empty again if the stage still has
  its erasure. Otherwise, repair it and erase it again.
- `cut` prints `cut` and exits 3 even if BYTES is enough for the whole write. `cut 0` still empties
  the stage, and so does a `cut` of a repair that runs out of bytes before it reaches the stage.
- If a repair is stopped before it empties the stage, recovery still copies from the earlier batch.
  A damaged page that's in that batch goes back to what it was, as if the repair had never been
  sent.
- A `flip` or a `rewind` that fails as it writes is a change that stopped partway (R13).
- Each answer is written out before the next command begins.
- The argument is always the folder, even if it's `--help`. Missing folders above it are created.
- `storage` also covers a write that fails, and standard input that can't be read.
- `pages` and `stage` may be links to two separate files in the folder. It's `storage` if a link
  leads out of the folder or to a missing file, or makes the two one file. For a link out of the
  folder, a line that says why comes first.
- A folder is also `busy` if, through a link, it shares either file with one that's open. It's
  `storage` if its files can't be locked.
- If standard output can't be written, the driver carries on, and exits 101 in place of 0. A closed
  pipe ends it at once.
