// The driver. It opens the data folder that its argument names, and answers one command a line.
import io
import ./commands { Command }
import ./cue { Slot }
import ./layout { Stage }
import ./rules
import ./store { Store }

fn main() -> u8 {
  [folder] = Env.args() else {
    io.print_error("usage")
    return 2
  }

  run("{folder}") catch io.Error(_) {
    io.print_error("storage")
    1
  }
}

// Returns the exit code.
fn run(folder: Path) -> u8 {
  (opened, recovery) = store.open(folder)
  print_now("stage {stage_word(recovery.stage)} restored {recovery.restored}")

  var cues = opened, input = io.stdin()
  while input.read_until('\n') is some(line) {
    reply = answer(edit cues, line) else continue
    print_now(reply.text())
    if reply is :cut { return 3 }
  }

  0
}

// A kill would lose buffered answers, and with them the record of which writes were done. If output
// is lost, the runtime says so as the program ends.
fn print_now(line: Str) {
  Console.print(line)
  _ = Stdout.flush()
}

type Reply = ok | written(count: Size) | found(Slot) | cut | refused(word: Text)

// Returns none for a blank line.
fn answer(edit cues: Store, line: [u8]) -> Reply? {
  perform(edit cues, try commands.parse(line)) catch failure {
    match failure {
      commands.Mistake(mistake) => :refused(mistake.name)
      rules.Refusal(refusal) => :refused(refusal.name)
      io.Error(error) => fail error
      store.NeedsRecovery(_) => panic("the driver went on after a write that stopped partway")
    }
  }
}

fn perform(edit cues: Store, command: Command) -> Reply {
  match command {
    :write(entries) => {
      cues.write(entries)
      :written(entries.size)
    }
    :get(page) => :found(cues.get(page))
    :cut(max_bytes, entries) => {
      cues.cut(entries, max_bytes)
      :cut
    }
    :flip(page) => {
      cues.flip(page)
      :ok
    }
    :hold => {
      cues.hold()
      :ok
    }
    :rewind => {
      cues.rewind()
      :ok
    }
  }
}

fn Reply.text(self) -> Text {
  match self {
    :ok => "ok"
    :written(count) => "ok {count}"
    :found(:empty) => "empty"
    :found(:damaged) => "damaged"
    :found(:valid(record)) => "v{record.version} {record.entry}"
    :cut => "cut"
    :refused(word) => "error {word}"
  }
}

table stage_word(stage: Stage) -> Str {
  :empty => "none"
  :ok(_) => "ok"
  :bad   => "bad"
}
