# Cue page doublewrite buffer

This program keeps the lighting and motor cues of a theatre's controller on disk, so that a power
cut never leaves a scene half changed. It saves each change in a second file before it touches the
cues themselves. If it's interrupted, it finishes the change from that copy the next time it starts.

It's a library, written in Stet, and a command-line program for it, called the *driver*. SPEC.md has
every command and the file formats, and NOTES.md has the rules that must always hold.

## The words used here
- A **cue** tells one light or motor what to do: go to this level or position, over this long.
- A **page** is a numbered place for one cue, from 0 to 9999. Its *version* counts the cues that
  have been written to it.
- An **entry** is a cue and its page, written as `page:kind:target:value:fade`. So `7:L:12:255:3000`
  says that page 7 takes light 12 to level 255 over 3,000 ms. A motor's kind is `M`, and its value
  is a position in millimetres.
- A **batch** is 1 to 64 entries that are stored together, either all of them or none. Send the cues
  of one scene as one batch.
- The **stage** is the file `stage`, where a batch is saved first. It has nothing to do with the
  theatre's stage.
- A **slot** is a page's 43 bytes in the file `pages`. It's *damaged* if it holds something that
  isn't right for that page, such as a cue with a bad checksum. Both files are in the *data folder*.
- **Recovery** runs whenever the folder is opened. It copies to their slots any cues in the stage
  that didn't get there.
- To **sync** a file is to wait until the disk has really saved it. A write that's stopped partway
  is *torn*.

## Storing a scene and reading it back
`stet build` writes the driver to tmp/main. Its one argument is the data folder, which it creates if
need be. It reads one command on each line, and answers each with a line. This stores a scene of two
cues in a new folder:

    $ echo 'write 7:L:12:255:3000 2:M:3:4500:8000' | tmp/main tmp/show
    stage none restored 0
    ok 2

Once it has answered `ok`, the cues are on the disk. A later run reads them back:

    $ printf 'get 7\nget 3\nlist\n' | tmp/main tmp/show
    stage ok restored 0
    v1 7:L:12:255:3000
    empty
    pages 2: 2:M:3:4500:8000 7:L:12:255:3000

`get` shows one page's version and cue, and `list` shows every page that isn't empty. The first line
of each run comes from recovery. It says whether the stage was empty (`none`), whole (`ok`) or
neither (`bad`), and how many slots were restored from it. A command that's refused changes nothing,
and is answered with `error` and a word that says why.

End every command with a line feed, even the last one in a file. Without it the command may have
been cut short, so the driver doesn't run it, and answers `error unfinished`.

Only one program can have a folder open at a time. A second driver prints `busy` to standard error
and exits 1. The folder is free as soon as the first one ends or is killed. If the disk fails, the
driver prints `storage` there and exits 1. Read the first of the limits below before you restart it.

## Seeing it recover
Four commands, called *drills*, cause faults on purpose. `cut` stops a write after a given number of
bytes, as a power cut might, and `flip` damages a slot. `hold` remembers the stage, and `rewind`
puts that old stage back.

This goes on from the folder above. It tears a new cue for page 7, and the next run finishes it:

    $ echo 'cut 76 7:L:12:9:0' | tmp/main tmp/show
    stage ok restored 0
    cut
    $ echo 'get 7' | tmp/main tmp/show
    stage ok restored 1
    v2 7:L:12:9:0

## Finding damage and putting it right
Whenever the cues have changed and `check` finds no damage, keep a `list` of them, best on another
disk. This goes on from the folder above:

    $ echo check | tmp/main tmp/show
    stage ok restored 0
    cues 2 damaged 0
    $ echo list | tmp/main tmp/show | tail -n 1 > tmp/cues
    $ cat tmp/cues
    pages 2: 2:M:3:4500:8000 7:L:12:9:0

Before a show, run `check`. Here the drill `flip` stands in for a bad byte:

    $ printf 'flip 2\ncheck\n' | tmp/main tmp/show
    stage ok restored 0
    ok
    cues 1 damaged 1: 2

Each cue in the list is an entry, so pick out those of the damaged pages and give them to `repair`:

    $ echo repair $(tr ' ' '\n' < tmp/cues | grep '^2:[LM]:') | tmp/main tmp/show
    stage ok restored 0
    ok 1
    $ printf 'check\nget 2\n' | tmp/main tmp/show
    stage ok restored 0
    cues 2 damaged 0
    v1 2:M:3:4500:8000

A repair takes up to 64 entries, and at least one of their pages has to be damaged. The others may
be valid or empty, so you can send a whole scene again. A damaged page starts again at version 1.
If a repair is interrupted, run `check`, and send it again if its pages are still damaged.

A slot that has been wiped to zeros is empty and not damaged, so compare the count of cues with your
list's too. Use `write` to put such a cue back.

## Erasing a cue
When a cue is dropped from the show, `erase` empties its page. This goes on from the folder above:

    $ printf 'erase 7\nget 7\nlist\nerase 7\n' | tmp/main tmp/show
    stage ok restored 0
    ok 1
    empty
    pages 1: 2:M:3:4500:8000
    ok 0

`ok 0` means that the page was already empty. A damaged page is refused, so repair it first. If an
erase is interrupted, just send it again. Keep a new `list` afterwards, or the old one's cue will
look as if it had been wiped.

The cue number can be used again. Its version carries on from the erased cue's:

    $ printf 'write 7:M:4:100:0\nget 7\n' | tmp/main tmp/show
    stage ok restored 0
    ok 1
    v3 7:M:4:100:0

A driver or library from before `erase` was added shows an erased page as `damaged`.

## Using the library
The library is src/store.stet, and a *store* is an open data folder. This program, saved in src/,
prints `v1 7:L:12:255:3000` the first time that it's run:

    import ./cue { Entry }
    import ./store

    fn main() {
      var cues = store.open("tmp/demo").0  // The second result says what recovery did.
      cues.write([Entry { page: 7, kind: :light, target: 12, value: 255, fade: 3000 }])
      if cues.get(7) is :valid(record) { Console.print("v{record.version} {record.entry}") }
    }

`cues.list(0, 9999)` gives each page that isn't empty with its slot, `cues.check()` gives the count
of cues and the damaged pages, and `cues.repair(entries)` is called as `write` is.
`cues.erase(7)` returns whether the page had a cue.

A refused batch or erase, or a backward range, fails with a `rules.Refusal`, and a disk failure with
an `io.Error`. After a change has stopped partway, every call on that store fails with
`NeedsRecovery`, even a drill, and you have to open the folder again. Before you do that after an
`io.Error`, see the first limit below.

While a store is open, any other `open` of its folder fails at once with `store.Busy`, even in the
same program. The folder is free once a change through the store stops partway, or the store is let
go: at the end of its block, or earlier by `_ = take cues`.

## Limits
### After `storage`, power the controller off and on
`storage` may mean that a sync failed: the disk didn't save what it was given. The system can go on
showing those bytes from memory, so if you simply start the driver again, all looks well, and it
never saves them. They go at the next power cut, or whenever the system needs the memory. You can
then lose:
- some of the batch that was being written or recovered, which leaves half a scene
- later writes to nearby pages, even though they were answered `ok`

Those pages go back to an older cue, or read as `empty` or `damaged`.

So power the controller off and on **before anything opens the folder again**, and don't let a
script restart the driver after `storage`. The interrupted batch is then there wholly or not at all,
and no write that was answered `ok` is lost. Use `get` to see whether the batch needs sending again.
If `storage` comes back, do the same again. Once the folder has been opened, it's too late to rely
on a power cycle: do one anyway, then check the cues, and send again any that are wrong.

All of this goes for a repair or an erase too. And even with the power cycle, some disks leave junk
in the space that `pages` had just gained, so empty pages near the batch may read as `damaged`.

This was checked on a simulated disk, and not on a real one that was failing.

After a failed sync, a line from the runtime may come before `storage` on standard error. So a
script should look at the last line there.

### An old stage can bring an old cue back over damage or a repair
A damaged page's version can't be trusted, so recovery repairs it from `stage` without knowing which
was newer. The page then shows an older cue with no warning, and its next write gets a version
number that has been used before. It takes all of these together:
1. `stage` holds a whole batch that has the page, but is older than the page's last write or erase.
   Ordinary commands, kills and power cuts never leave that. It comes from `hold` and `rewind`, from
   putting back an old copy of `stage`, or from a disk that lost a write to it, as after a failed
   sync with no power cycle.
2. That page's slot is damaged or wiped, by `flip` or by the disk.
3. The folder is opened before another write, repair or erase has replaced `stage`.

For example, write page 1, `hold`, write it again, `rewind`, `flip 1` and reopen. Page 1 is back at
its version 1, and the next write makes a second version 2.

A stale stage from before a repair doesn't need the second of those. The repaired page started again
at version 1, so recovery takes the old cue for the newer one whenever its version is higher, and
copies it over the repair and any writes since. For example, write page 1 twice, `hold`, `flip 1`,
repair it, `rewind` and reopen. Page 1 is back at its old version 2.

An old `stage` that holds an erase does the same in both cases, but leaves the page empty. Over a
repair, it does so even if the versions are equal.

So if `stage` may be old and the driver starts with `restored` above 0, compare a `list` with the
one that you kept. `check` won't show it, as the page isn't damaged.

### After `stage bad`, there may be half a scene
`stage bad` usually means that a change was interrupted before it touched any page, and all is well.
But if it was interrupted among its pages, and `stage` was then damaged, recovery has nothing to
finish it from. Some of the batch's pages are new and the rest are old. The files can't always tell
these two apart, so the driver prints `stage bad restored 0` for both, and the library's
`Recovery.stage` is `:bad`.

For example, write pages 1 and 2, `cut 142` new cues for both, change one byte of `stage` and
reopen. Only page 1 is new, and `check` finds no damage.

So after `stage bad`, do this before you run the show or change anything else. The next change
replaces `stage`, and the warning goes with it.
1. Run `check`.
2. Send the whole of the last batch again: by `repair` if any of its pages is damaged, and otherwise
   by `write`. If the last change was an erase, send that again.
3. If you don't know what the last change was, compare a `list` with the one that you kept, and send
   the whole of each scene that differs.

### A new folder can be lost if the one above it can't be synced
The data folder itself has to be readable, and on a disk that can sync folders. If it isn't, opening
fails with `storage`, whether it's new or old.

The folders above it needn't be readable or able to sync. But they hold its name, which may then not
be on the disk yet. So a power cut can take away a data folder that was just made or moved, with all
of its cues, even those that were answered `ok`. In such a place, make the folder beforehand, shut
the controller down cleanly, and see that it's still there before you store cues in it.

### A full disk can make every cue unreadable
If a batch is staged and the disk then has no room for its slots, recovery can't finish it. Every
open gives `storage` until there's room, so no cue can be read, even on another page. Free some
space on that disk, and leave both of the folder's files alone. Then power the controller off and
on, as after any `storage`. The next open finishes the batch.

### A cue can be lost with no sign of damage
A disk writes in sectors, and many slots share each one. A disk that loses a whole sector in a torn
write loses the cues nearby too, and recovery only brings back those that are in the stage.

A slot that's wholly zeroed reads as empty and not as damaged. So does one that's gone because
`pages` was cut short or deleted. `check` finds no damage, and only a `list` that you kept shows the
loss. So compare a new `list` with that one, and use `write` to put the missing cues back. Their
versions start again at 1.

## What's proved
`stet prove` shows that the code does the following for every input. That cues survive a kill or a
power cut is only tested: see the next two sections.

- **The files' bytes are as SPEC.md lays them out.** That goes for a cue, the stage and an
  *erasure*, which is the mark that an erase leaves in a slot. A slot is empty exactly when it's all
  zeros, and holds a cue or an erasure exactly when it has the right bytes for its own page. The
  stage is `ok` exactly when it holds a whole batch or erasure, and one that's cut short never is,
  whatever its checksum.
- **The library refuses just what it should.** It refuses a write exactly when a field or the
  batch's size is out of range, a page is repeated, a page is damaged, or a page has used up its
  versions, and it names the first of those. A repair is the same, but needs a damaged page. An
  erase is refused exactly when its page is damaged. A refusal changes neither file. Every other
  write, repair or erase succeeds, unless the disk fails or an earlier one stopped partway.
- **Versions rise by one.** A write or a repair stores one cue for each entry, and raises its page's
  version by one, even if the page was erased. Only a damaged or all-zero slot starts at version 1.
- **A write takes its steps in order.** It empties the stage and syncs it, writes the whole batch
  there and syncs it again, writes each cue to its own slot in page order, and syncs `pages`. It
  changes the files in no other way, and only succeeds if all of that did.
- **A repair first blots out the damage.** It fills the damaged slots that it names with `#`, syncs
  `pages`, and then takes a write's steps. It writes to no slot that it doesn't name. A slot with
  any `#` in it reads as damaged.
- **An erase keeps to its own page.** It says whether the page had a cue. If it had none, neither
  file changes. Otherwise it takes a write's steps to store an erasure, which keeps the cue's
  version. It writes to no other slot.
- **A store stops once a change has stopped partway.** It then refuses every call, including the
  drills, and changes nothing. A call that's only refused doesn't stop the store.
- **Recovery copies just what's behind.** It copies a staged cue or erasure exactly when the slot is
  all zeros, damaged or of a lower version. It also copies an erasure over the cue of the same
  version. So it never lowers the version of a slot that isn't damaged, and never puts a cue back
  over its own erasure. A higher version isn't always a newer cue, though: see the limit on old
  stages above.
- **Recovery takes its steps in order.** It syncs the stage, makes each of those copies once, to its
  own slot, and counts them. It writes nothing else, never alters the stage, and only succeeds once
  it has synced `pages`. Only the disk can make it fail, and no store is opened without it.
- **A folder only opens once it's synced and locked.** `open` only succeeds if the disk has synced
  the data folder since both files were opened. It only recovers once it has locked both, and never
  if it fails with `Busy`.
- **`get` shows what the page's own slot holds,** whatever the others hold, and changes nothing. It
  shows an erased slot as empty.
- **`list` and `check` agree with `get`,** and change nothing. `list` gives each page in its range
  that isn't empty, once and in order. `check` counts the cues among all 10,000 pages, and names the
  damaged pages in order.
- **The drills `cut`, `flip` and `rewind` sync what they write.** `flip` writes only its slot's
  first byte, `rewind` writes only to the stage, and `hold` writes nothing.
- **The driver changes the files only through the library,** and not for a blank or refused line.
  It only acknowledges a write, a repair or an erase once the library has done it. A line that it
  has found to lack its line feed is never run, and is refused as `unfinished` unless it's only
  spaces.
- **No bytes can crash the code that parses** commands, slots and stages.

## Where the proofs stop
- They're about the file calls that one operation makes. It's up to the disk that a write reads
  back, that a sync makes it outlast a power cut, and that a torn write spares the slots beside it.
  So what you find after a kill or a power cut is only tested.
- What they say of a file's contents assumes that nothing else changes it during the operation.
  The locks don't stop other programs, or a driver from before `busy` was added.
- They take `pages` and `stage` to be two files. `open` checks that, and the check is only tested.
- The checksum is proved to be the standard library's CRC-32. That this is the CRC-32 that SPEC.md
  describes is only tested.
- The rules on refusals are proved of the library. That the driver runs every good command, and
  gives the right error for a bad one, is only tested. So are reading a line, parsing it and
  printing its answer.

## What's only tested
`stet test --scripts` runs these. The kills, power cuts and failed syncs are on a simulated disk,
except where the built driver is named.

- **An interrupted change is there wholly or not at all, and one that was answered `ok` is there.**
  A write, a repair and an erase are each torn at every byte, and meet a kill or a power cut at each
  file operation, including those of recovery. The built driver is killed at random in all three.
  - The write has 13 pages. Each call of its recovery is also made to fail in turn.
  - The repair has damaged, sound and empty pages, and is tried with and without a copy of the
    damaged ones in the stage. A one-page repair is torn at every byte with the damage at every
    byte.
  - The erase is tried with and without a copy of its cue in the stage.
- **A second recovery restores nothing** straight after the first.
- **A batch that reopening showed as absent never comes back by itself.** The power is cut again and
  again as two long batches that begin alike, and an erase, are staged, until that leaves no folder
  that hasn't been seen. The batches are tried as writes and as repairs. After a kill at each file
  operation, what reopening finds outlasts a power cut.
- **A power cycle makes a failed sync safe.** Each sync of a write, a repair, an erase, a recovery
  and the making of the folder is made to fail in turn. After a power cycle the change is whole or
  absent, and earlier and later changes outlast a further power cut.
- **The locks keep a second store out,** by other spellings of the path, by links, and when tasks or
  built drivers race for a folder. They end when the store is let go, is killed or stops partway.
- **`open` makes the right folder and files,** and their names outlast a power cut. A folder with
  links inside it is refused, or keeps its cues. One opens below a folder that can't be read or
  synced.
- **The driver can tell whether a line had its line feed.** A session with every command is cut off
  at each byte, and leaves the same files as its whole lines do.
- **The driver's answers and exit codes are right,** by examples and against a plain model of the
  spec. That covers parsing, unknown, incomplete and malformed commands, which drill a command runs,
  where `cut` stops, and the bytes that the drills write.
- **The built driver copes with odd surroundings:** links out of the folder, input that can't be
  read and output that's lost.
- **The built driver handles the largest inputs:** all 10,000 pages, whether they hold cues, damage
  or erasures, full batches, and lines of several megabytes.

## Where things are
| Path | What it holds |
|-|-|
| src/store.stet | The library's calls. The rest of the store is in src/store/ |
| src/cue.stet, src/layout.stet | What a cue is, and how the files spell it |
| src/rules.stet | What's refused, which version comes next, and what recovery copies |
| src/main.stet, src/commands.stet | The driver, and the parser of its lines |
| src/driver_tests/ | The tests of each command. warnings.tests shows most of the limits above |
| src/crash_tests/ | The tests of kills, power cuts and failed syncs |
| src/test_helpers/ | What those and the other .tests files in src/ share |
| test/ | Scripts that run the built driver |
