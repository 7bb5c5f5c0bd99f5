// The driver. It opens the data folder that its argument names, and answers one command a line.
import io
import ./commands { Command }
import ./cue { Slot }
import ./layout { Stage }
import ./rules
import ./store { Store }

fn main() -> u8 {
  [folder] = Env.args() else {
    io.print_error("usage")
    return 2
  }

  run("{folder}") catch io.Error(_) {
    io.print_error("storage")
    1
  }
}

// Returns the exit code.
fn run(folder: Path) -> u8 {
  (opened, recovery) = store.open(folder)
  Console.print("stage {stage_word(recovery.stage)} restored {recovery.restored}")

  var cues = opened, input = io.stdin()
  while input.read_until('\n') is some(line) {
    answer(edit cues, line) catch failure {
      match failure {
        commands.Mistake(mistake) => Console.print("error {mistake.name}")
        rules.Refusal(refusal) => Console.print("error {refusal.name}")
        io.Error(error) => fail error
        store.NeedsRecovery(_) => panic("the driver went on after a write that stopped partway")
      }
    }
  }

  0
}

fn answer(edit cues: Store, line: [u8]) {
  command = commands.parse(line) else return
  match command {
    :write(entries) => {
      cues.write(entries)
      Console.print("ok {entries.size}")
    }
    :get(page) => Console.print(describe(cues.get(page)))
  }
}

table stage_word(stage: Stage) -> Str {
  :empty => "none"
  :ok(_) => "ok"
  :bad   => "bad"
}

fn describe(slot: Slot) -> Text {
  match slot {
    :empty => "empty"
    :damaged => "damaged"
    :valid(record) => "v{record.version} {record.entry}"
  }
}
