// Compares the driver's output and files with a plain model, which is written from SPEC.md and
// calls none of the program's code. It never parses: bytes are valid if it once made them.
import server/scenarios { CommandResult, read_file_bytes, run_command }
import ./main as driver

type FewPages = Int where 0 <= it <= 3      // So that steps often meet on one page.
type CutSize = Int where 0 <= it <= 280     // A write of three cues has 271 bytes.
type RepairSize = Int where 0 <= it <= 410  // Their repair has up to 400.
type LineSize = Int where 0 <= it <= 65     // A cut of three cues has up to 62 bytes before its LF.
type Cue { page: FewPages, is_motor: Bool, value: u8, is_too_bright: Bool }
type Cues = one(Cue) | two(Cue, Cue) | three(Cue, Cue, Cue)

type Step =
  | write(Cues)
  | repair(Cues)
  | erase(FewPages)
  | cut(CutSize, Cues)
  | cut_repair(RepairSize, Cues)
  | get(FewPages)
  | list(FewPages, FewPages)
  | check
  | flip(FewPages)
  | hold
  | rewind
  | reopen
  | hang_up(Step, LineSize)  // The input ends after at most this much of the step's line.

fn Cues.list(self) -> List<Cue> {
  match self {
    :one(a) => [a]
    :two(a, b) => [a, b]
    :three(a, b, c) => [a, b, c]
  }
}

fn Cue.letter(self) -> Str {
  if @is_motor { "M" } else { "L" }
}

fn Cue.number(self) -> Int {
  Int(@value) + if @is_too_bright { 256 } else { 0 }
}

fn Cue.word(self) -> Text { "{@page}:{@letter()}:512:{@number()}:40" }

fn Step.line(self) -> Text {
  match self {
    :write(cues) => "write {cues.list().map(cue => cue.word()).join(" ")}"
    :repair(cues) => "repair {cues.list().map(cue => cue.word()).join(" ")}"
    :erase(page) => "erase {page}"
    :cut(size, cues) => "cut {size} {cues.list().map(cue => cue.word()).join(" ")}"
    :cut_repair(size, cues) => "cut {size} {Step.repair(cues).line()}"
    :get(page) => "get {page}"
    :list(first, last) => "list {first} {last}"
    :check => "check"
    :flip(page) => "flip {page}"
    :hold => "hold"
    :rewind => "rewind"
    :reopen => ""
    :hang_up(step, size) => step.line().first_bytes(size)
  }
}

fn bitwise_checksum(text: Str) -> Text {
  var crc: u32 = 0xFFFF_FFFF
  for byte in text.bytes {
    crc ^= u32(byte)
    for _ in 0..8 {
      crc = if (crc & 1) == 1 { (crc >> 1) ^ 0xEDB8_8320 } else { crc >> 1 }
    }
  }

  Int(~crc).hex(8).upper_ascii()
}

type Stored { cue: Cue, version: Int, is_erased: Bool = false }

fn Stored.line(self) -> Text {
  cue = "{@cue.letter()} 512 {@cue.number().zero_pad(5)} 000040"
  fields =
    "000{@cue.page} {@version.zero_pad(9)} {if @is_erased { "- --- ----- ------" } else { cue }} "
  "{fields}{bitwise_checksum(fields)}\n"
}

// An erasure comes after the cue of its version, and before the next.
fn Stored.age(self) -> (Int, Bool) { (@version, @is_erased) }

type Model {
  pages: List<u8> = [],
  stage: Text = "",
  held: Text = "",
  known_records: Map<List<u8>, Stored> = Map(),
  known_stages: Map<Text, List<Stored>> = Map(),
}

fn Model.slot(self, page: Int) -> List<u8> {
  List.filled_by(43, at => @pages.get(43 * page + at) else 0)
}

fn Model.stored(self, page: Int) -> Stored? { try @known_records.get(@slot(page)) }

fn Model.shown(self, page: Int) -> Stored? {
  record = try @stored(page)
  if record.is_erased { none } else { record }
}

fn Model.version(self, page: Int) -> Int { @stored(page)?.version else 0 }

fn Model.is_damaged(self, page: Int) -> Bool {
  @stored(page) is none and @slot(page).any(byte => byte != 0)
}

fn Model.put(edit self, page: Int, bytes: [u8]) {
  for at, byte in bytes {
    while @pages.size <= 43 * page + at { @pages.push(0) }
    @pages[43 * page + at] = byte
  }
}

// Returns the first line of a run.
fn Model.reopen(edit self) -> Text {
  @held = ""
  if @stage.is_empty() { return "stage none restored 0" }
  staged = copy (@known_stages.get(@stage) else return "stage bad restored 0")
  behind = staged.filter(record => (@stored(record.cue.page)?.age() else (0, false)) < record.age())
  for record in behind { @put(record.cue.page, record.line()) }
  "stage ok restored {behind.size}"
}

fn Model.write(edit self, cues: [Cue], budget: Int, done: Str, is_repair: Bool = false) -> Text {
  if cues.any(cue => not cue.is_motor and cue.number() > 255) { return "error range" }
  if Set.of(cues.map(cue => cue.page)).size < cues.size { return "error duplicate" }
  damaged = cues.map(cue => cue.page).filter(page => @is_damaged(page)).sorted()
  if not is_repair and damaged.size > 0 { return "error damaged" }
  if is_repair and damaged.size == 0 { return "error intact" }

  var left = budget
  for page in damaged {
    @put(page, "#".repeat(min(left, 43)))
    left = max(left - 43, 0)
  }

  records =
    cues.sorted_by(cue => cue.page).map(cue => Stored { cue, version: @version(cue.page) + 1 })
  @stage_and_put(records, left)
  done
}

fn Model.erase(edit self, page: Int) -> Text {
  if @is_damaged(page) { return "error damaged" }
  record = @shown(page) else return "ok 0"
  @stage_and_put([Stored { ..record, is_erased: true }], 1000)
  "ok 1"
}

fn Model.stage_and_put(edit self, records: List<Stored>, left: Int) {
  lines = records.map(record => record.line()).join("")
  stage = "{lines}END {bitwise_checksum(lines)}\n"
  @known_stages[stage] = records
  @stage = stage.first_bytes(left)
  for at, record in records {
    @known_records[record.line().into_bytes()] = record
    @put(record.cue.page, record.line().first_bytes(max(left - stage.size - 43 * at, 0)))
  }
}

fn Model.list(self, first: Int, last: Int) -> Text {
  if first > last { return "error range" }
  var count = 0, words = ""
  for page in first..=last {
    if @shown(page) is some(record) {
      words.add(" {record.cue.word()}")
    } else if @is_damaged(page) {
      words.add(" {page}:damaged")
    } else {
      continue
    }

    count += 1
  }

  if count == 0 { "pages 0" } else { "pages {count}:{words}" }
}

fn Model.check(self) -> Text {
  var cues = 0, damaged = 0, words = ""
  for page in 0..4 {
    if @shown(page) is not none { cues += 1 }
    if @is_damaged(page) {
      damaged += 1
      words.add(" {page}")
    }
  }

  if damaged == 0 { "cues {cues} damaged 0" } else { "cues {cues} damaged {damaged}:{words}" }
}

// Returns none if the step's line is blank.
fn Model.answer(edit self, step: Step) -> Text? {
  match step {
    :write(cues) => return @write(cues.list(), 1000, "ok {cues.list().size}")
    :repair(cues) => return @write(cues.list(), 1000, "ok {cues.list().size}", is_repair: true)
    :erase(page) => return @erase(page)
    :cut(size, cues) => return @write(cues.list(), size, "cut")
    :cut_repair(size, cues) => return @write(cues.list(), size, "cut", is_repair: true)
    :get(page) if @shown(page) is some(record) => return "v{record.version} {record.cue.word()}"
    :get(page) => return if @is_damaged(page) { "damaged" } else { "empty" }
    :list(first, last) => return @list(first, last)
    :check => return @check()
    :flip(page) => @put(page, [255 - @slot(page)[0]])
    :hold => @held = @stage
    :rewind => @stage = @held
    :reopen => return none
    :hang_up(_, _) => return if step.line().is_empty() { none } else { "error unfinished" }
  }

  "ok"
}

test "the driver's answers and files match the model's" (steps: List<Step>) with scenarios {
  // The last run only recovers and reads every page.
  all_steps = steps + [Step.reopen] + List.filled_by(4, page => Step.get(page)) + [Step.reopen]
  scenarios.run(driver.main, autostart: false, () => {
    var model = Model {}, input = ""
    var stdout = "{model.reopen()}\n"
    for step in all_steps {
      input.add(if step is :hang_up(_, _) { step.line() } else { "{step.line()}\n" })
      answer = model.answer(step)
      if answer is some(line) { stdout.add("{line}\n") }
      if step is :reopen | :hang_up(_, _) or answer == "cut" {
        exit_code = if answer == "cut" { 3 } else { 0 }
        expect run_command("d", input: input) == CommandResult { exit_code, stdout }
        expect read_file_bytes("d/pages") == model.pages
        expect read_file_bytes("d/stage") == copy model.stage.bytes
        input = ""
        stdout = "{model.reopen()}\n"
      }
    }
  })
}
