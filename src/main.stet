// storm: records what happens in a folder, replays it against a watcher, and shrinks it.
import cli
import io
import ./notation
import ./messages { Trouble, say }
import ./script { Script }

// Records folder activity as a script, and shrinks it to the few steps that confuse a watcher.
type Command =
  | verify(script: cli.File)  // check that a script can be performed

Command is cli.Cli

// The exit code for anything that stops a command from giving its answer.
const trouble: u8 = 2

fn load(file: cli.File) -> Script {
  notation.parse(io.read_text(file.path())) catch notation.BadLine(bad) {
    fail Trouble { message: "{file.text()}:{bad.line_number}: {bad.message}" }
  }
}

fn summary(script: Script) -> Text {
  setup = script.steps.count(step => step.origin is :setup)
  inferred = script.steps.count(step => step.origin is :inferred)
  "{script.steps.size.with_noun("step", "steps")} ({setup} setup, {inferred} inferred)"
}

fn run(command: Command) -> u8 {
  match command {
    :verify(file) => {
      Console.print("{summary(load(file))}, all possible")
      0
    }
  }
}

fn main() -> u8 {
  command = cli.read<Command>("storm") catch e { return cli.report(e) }
  run(command) catch e {
    say("{e}")
    trouble
  }
}
