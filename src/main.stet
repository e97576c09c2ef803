// storm: records what happens in a folder, replays it against a watcher, and shrinks it.
import cli
import io
import random
import sockets
import ./notation
import ./messages { Trouble, say }
import ./rig { Rig }
import ./script { Script }
import ./shrink { Count }
import ./trials { Bench, Failure }

// Records folder activity as a script, and shrinks it to the few steps that confuse a watcher.
type Command =
  | verify(script: cli.File)          // check that a script can be performed
  | replay(script: cli.File, Replay)  // replay a script against a watcher, varying the pauses

data Replay {
  // a shell line that watches $STORM_FOLDER, and keeps its files in $STORM_STATE
  watcher: cli.Setting,
  check: cli.Setting,    // a shell line that exits with 0 if the watcher did its job
  ready: Text?,          // begin once the watcher has printed this, and not after --warmup
  warmup: Wait = 500ms,  // how long the watcher needs to start
  settle: Wait = 500ms,  // how long it gets between the last step and the check
  timeout: Limit = 60s,  // the limit for the check, and for --ready
  tries: Count = 4,      // how many ways to pace a script
  seed: Int = 1,         // chooses the varied pauses
}

type Wait = Duration where it >= 0s, "can't be negative"
type Limit = Duration where it > 0s, "has to be above 0s"

Command is cli.Cli

Replay is cli.Cli {
  watcher as "--watcher COMMAND"
  check as "--check COMMAND"
  ready as "--ready TEXT"
}

// The exit code for anything that stops a command from giving its answer.
const trouble: u8 = 2

fn load(file: cli.File) -> Script {
  notation.parse(io.read_text(file.path())) catch notation.BadLine(bad) {
    fail Trouble { message: "{file.text()}:{bad.line_number}: {bad.message}" }
  }
}

fn summary(script: Script) -> Text {
  setup = script.steps.count(step => step.origin is :setup)
  inferred = script.steps.count(step => step.origin is :inferred)
  "{script.steps.size.with_noun("step", "steps")} ({setup} setup, {inferred} inferred)"
}

fn Replay.rig(self) -> Rig {
  Rig {
    watcher: @watcher,
    check: @check,
    readiness: if @ready is some(text) { :printed(text) } else { :after(@warmup) },
    settle: @settle,
    timeout: @timeout,
  }
}

fn find_failure(script: Script, tries: Count, edit rng: random.Rng) -> Failure? {
  trials.find_failure(script, tries, edit rng, (try_number, failure) => {
    verdict = failure.map(found => "failed with exit code {found.outcome.code}") else "passed"
    say(
      "try {try_number + 1}, with {trials.pacing_of(try_number).description}: the check {verdict}"
    )
  })
}

fn replay(script: Script, options: Replay) -> u8 {
  var rng = random.new(options.seed)
  failure = find_failure(script, options.tries, edit rng) else return 0
  for line in failure.outcome.report { say(line) }
  1
}

fn run(command: Command) -> u8 {
  match command {
    :verify(file) => {
      Console.print("{summary(load(file))}, all possible")
      0
    }
    :replay(file, options) => with Bench = options.rig() { replay(load(file), options) }
  }
}

fn main() -> u8 {
  command = cli.read<Command>("storm") catch e { return cli.report(e) }
  (exit_code, received) = sockets.until_signal([:int, :term, :hup], forever, () => {
    run(command) catch e {
      say("{e}")
      trouble
    }
  })

  if received is some(signal) { Signals.exit_with_signal(signal) }
  exit_code
}
