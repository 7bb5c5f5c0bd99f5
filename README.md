# Cue page doublewrite buffer

A library that keeps a stage controller's lighting and motor cues, and a driver for it. Each batch
is staged before it's written in place, so a power cut leaves no half-changed scene. SPEC.md has the
commands and the file formats, and NOTES.md has the open questions.

## Running the driver
`stet build` writes the driver to tmp/main. This tears a write, and then recovers it:

    $ printf 'write 7:L:12:255:3000 2:M:3:4500:8000\ncut 76 7:L:12:9:0\n' | tmp/main tmp/show
    stage none restored 0
    ok 2
    cut
    $ printf 'get 7\nget 2\n' | tmp/main tmp/show
    stage ok restored 1
    v2 7:L:12:9:0
    v1 2:M:3:4500:8000

## Using the library
The library is src/store.stet. This program, saved in src/, prints `v1 7:L:12:255:3000`:

    import ./cue { Entry }
    import ./store

    fn main() {
      var cues = store.open("tmp/demo").0  // The second result says what recovery did.
      cues.write([Entry { page: 7, kind: :light, target: 12, value: 255, fade: 3000 }])
      if cues.get(7) is :valid(record) { Console.print("v{record.version} {record.entry}") }
    }

A refused batch fails with a `rules.Refusal`, and a disk failure with an `io.Error`. After a write
has stopped partway, `get` and `write` fail with `NeedsRecovery` until you open the folder again.

## What's proved
- **P1.** The restore decision allows a copy exactly when the slot is empty, damaged or of a lower
  version, and recovery copies no record that it doesn't allow.
- **P2.** The planner refuses exactly when one of `range`, `duplicate`, `damaged` and `full`
  applies, and names the first. Otherwise it gives one record per entry, in ascending page order,
  each one version above its slot. Reading the right slots for it is only tested.
- Neither a write nor recovery writes a slot until `stage` has been synced, and neither succeeds
  until it has synced `pages`. A refused write doesn't write to or truncate either file.
- A slot reads as empty exactly when it's all zeros. No bytes can cause a panic in the code that
  parses commands, slots and stages.

## What's checked on every call
A slot or a stage is accepted only if encoding it again gives the very same bytes.

## What's only tested
- **P3 and P4.** A 13-page batch is torn at every byte, and meets a kill or a power cut at each file
  operation, including those of recovery, on a simulated disk. The built driver is also killed at
  random. A failed sync that's followed by a power cut isn't covered (see NOTES.md).
- The file formats, the checksum, the commands, the drills and the exit codes, by examples and
  against a plain model of the spec.
- Size: all 10,000 pages, full batches, and lines of several megabytes.
