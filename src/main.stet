// The driver. It opens the data folder that its argument names, and answers one command a line.
import io
import ./commands { Command }
import ./cue { Slot }
import ./layout { Stage }
import ./rules
import ./store { Health, Listed, Store }

// The files are only reached through the library, so its claims cover every change to them.
claim never uses files except [
  files.read,
  store.open,
  Store.write,
  Store.repair,
  Store.erase,
  Store.cut,
  Store.flip,
  Store.rewind,
]

fn main() -> u8 {
  [folder] = Env.args() else {
    io.print_error("usage")
    return 2
  }

  run("{folder}") catch failure {
    io.print_error(match failure {
      store.Busy(_) => "busy"
      io.Error(_) => "storage"
    })

    1
  }
}

// Returns the exit code.
fn run(folder: Path) -> u8 {
  (opened, recovery) = store.open(folder)
  print_now("stage {stage_word(recovery.stage)} restored {recovery.restored}")

  var cues = opened, input = io.stdin()
  while read_line(edit input) is some(line) {
    reply = answer(edit cues, line) else continue
    print_now(reply.text())
    if reply is :cut { return 3 }
  }

  0
}

// `bytes` leaves out the LF. A line that had none may be only the start of what was sent.
type Line { bytes: List<u8>, has_lf: Bool }

// Returns none at the end of the input.
fn read_line(edit input: io.Reader) -> Line? {
  start = input.position()
  bytes = try input.read_until('\n')

  // `read_until` doesn't say whether it found the LF, but if it did, it consumed that byte too.
  has_lf = input.position() - start > bytes.size
  Line { bytes, has_lf }
}

// A kill would lose buffered answers, and with them the record of which writes were done. If output
// is lost, the runtime says so as the program ends.
fn print_now(line: Str) {
  Console.print(line)
  _ = Stdout.flush()
}

type Reply =
  | ok
  | done(count: Size)  // A write, a repair or an erase was done, and changed this many pages.
  | found(Slot)
  | listed(List<Listed>)
  | checked(Health)
  | cut
  | refused(word: Text)

// Returns none for a blank line.
fn answer(edit cues: Store, line: Line) -> Reply? {
  // A line that's blank or refused changes nothing.
  claim if succeeds and result is none | some(:refused(_)) {
    io.File.write_at never called and io.File.resize never called
  }

  // Any other gets the reply to the command that it holds.
  claim if succeeds and result is some(reply) and reply is not :refused(_) {
    last commands.parse(parsed) returned some(command)
      and parsed == line.bytes
      and is_reply_to(command, reply)
  }

  // A line without its LF is never run, and gets no other error, whatever it holds.
  claim if not line.has_lf {
    perform never called
      and succeeds
      and result == if line.bytes.all(byte => byte == ' ') { none } else { :refused("unfinished") }
  }

  if not line.has_lf {
    return if commands.is_blank(line.bytes) { none } else { :refused("unfinished") }
  }

  perform(edit cues, try commands.parse(line.bytes)) catch failure {
    match failure {
      commands.Mistake(mistake) => :refused(mistake.name)
      rules.Refusal(refusal) => :refused(refusal.name)
      io.Error(error) => fail error
      store.NeedsRecovery(_) => panic("the driver went on after a write that stopped partway")
    }
  }
}

fn perform(edit cues: Store, command: Command) -> Reply {
  claim if succeeds { is_reply_to(command, result) }

  // No command changes the files twice, so a version rises by one and a read changes nothing.
  claim changing_calls() <= if command is :get(_) | :list(_, _) | :check | :hold { 0 } else { 1 }

  match command {
    :write(entries) => {
      cues.write(entries)
      :done(entries.size)
    }
    :get(page) => :found(cues.get(page))
    :list(first, last) => :listed(cues.list(first, last))
    :check => :checked(cues.check())
    :repair(entries) => {
      cues.repair(entries)
      :done(entries.size)
    }
    :erase(page) => :done(if cues.erase(page) { 1 } else { 0 })
    :cut(max_bytes, entries, mode) => {
      cues.cut(entries, max_bytes, mode)
      :cut
    }
    :flip(page) => {
      cues.flip(page)
      :ok
    }
    :hold => {
      cues.hold()
      :ok
    }
    :rewind => {
      cues.rewind()
      :ok
    }
  }
}

fn Reply.text(self) -> Text {
  match self {
    :ok => "ok"
    :done(count) => "ok {count}"
    :found(:empty) => "empty"
    :found(:damaged) => "damaged"
    :found(:valid(record)) => "v{record.version} {record.entry}"
    :listed(listed) => "pages {counted(listed.map(item => listed_word(item)))}"
    :checked(health) => "cues {health.cues} damaged {counted(health.damaged.map(page => "{page}"))}"
    :cut => "cut"
    :refused(word) => "error {word}"
  }
}

// The count of the words, and then the words themselves if there are any.
fn counted(words: [Text]) -> Text {
  if words.is_empty() { "0" } else { "{words.size}: {words.join(" ")}" }
}

fn listed_word(item: Listed) -> Text {
  if item.slot is :valid(record) { "{record.entry}" } else { "{item.page}:damaged" }
}

table stage_word(stage: Stage) -> Str {
  :empty                => "none"
  :ok(_) or :erasure(_) => "ok"
  :bad                  => "bad"
}

// The claims' terms.

// A batch is only acknowledged once the library has stored those entries, and an erase once it has
// cleared that page. A read shows what the library found on those pages.
spec fn is_reply_to(command: Command, reply: Reply) -> Bool {
  match command {
    :write(entries) =>
      reply == :done(entries.size) and last Store.write(_, given) returned _ and given == entries
    :get(page) => last Store.get(_, given) returned slot and given == page and reply == :found(slot)
    :list(first, last_page) => last Store.list(_, from, to) returned listed
      and (from, to) == (first, last_page)
      and reply == :listed(listed)
    :check => last Store.check returned health and reply == :checked(health)
    :repair(entries) =>
      reply == :done(entries.size) and last Store.repair(_, given) returned _ and given == entries
    :erase(page) => last Store.erase(_, given) returned had_cue
      and given == page
      and reply == :done(if had_cue { 1 } else { 0 })
    :cut(_, _, _) => reply is :cut
    :flip(_) | :hold | :rewind => reply is :ok
  }
}

spec fn changing_calls() -> Int {
  Store.write.calls.size
    + Store.repair.calls.size
    + Store.erase.calls.size
    + Store.cut.calls.size
    + Store.flip.calls.size
    + Store.rewind.calls.size
}
