// storm: records what happens in a folder, replays it against a watcher, and shrinks it.
import cli
import io
import random
import sockets
import system
import tasks
import ./clutter { Clutter }
import ./notation
import ./messages { Trouble, say }
import ./recorder { Recorder }
import ./rig { Rig }
import ./script { Script }
import ./shrink { Count, Effort, Shrinker }
import ./steps { is_part_of, part_of_a_part }
import ./trials { Bench, Failure }

// Records folder activity as a script, and shrinks it to the few steps that confuse a watcher.
type Command =
  | record(folder: cli.File, Record)  // record a folder until Ctrl-C, and print the script
  | verify(script: cli.File)  // check that a script can be performed
  | replay(script: cli.File, Replay)  // replay a script against a watcher, varying the pauses
  | shrink(script: cli.File, Replay, Shrink)  // print a short script that fails in the same way

data Record {
  time: Limit?,                // stop after this long
  out: cli.File?,              // save the script here, in place of printing it
  ignored: List<cli.AnyText>,  // leave out names like this, where * is any run of characters
}
  where ignored.all(pattern => pattern.text() != ""), "--ignore can't be empty",
    ignored.all(pattern => not pattern.text().has('/')), "--ignore takes a name, with no /"

data Replay {
  // a shell line that watches $STORM_FOLDER, and keeps its files in $STORM_STATE
  watcher: cli.Setting,
  check: cli.Setting,      // a shell line that exits with 0 if the watcher did its job
  expected: cli.AnyText?,  // count a failure only if the check printed this
  control: cli.Setting?,   // count a failure only if the check passes under this trusted watcher
  ready: Text?,            // begin once the watcher has printed this, and not after --warmup
  warmup: Wait = 500ms,    // how long the watcher needs to start
  settle: Wait = 500ms,    // how long it gets between the last step and the check
  timeout: Limit = 60s,    // the limit for the check, and for --ready
  tries: Count = 4,        // how many ways to pace a script
  seed: Int = 1,           // chooses the varied pauses
} where expected?.text() != "", "--expect can't be empty"

data Shrink {
  confirm: Count = 2,  // keep a shorter script only if it fails this many times in a row
  out: cli.File?,      // save the short script here, in place of printing it
}

type Wait = Duration where it >= 0s, "can't be negative"
type Limit = Duration where it > 0s, "has to be above 0s"

Command is cli.Cli

Record is cli.Cli {
  time as "--for TIME", out as "-o --out SCRIPT", ignored as "--ignore PATTERN"
}

Replay is cli.Cli {
  watcher as "--watcher COMMAND"
  check as "--check COMMAND"
  expected as "--expect TEXT"
  control as "--control COMMAND"
  ready as "--ready TEXT"
}

Shrink is cli.Cli { out as "-o --out SCRIPT" }

// The exit code for anything that stops a command from giving its answer.
const trouble: u8 = 2

// A race may not fail every time, so a short script is replayed to show how reliable it is.
const final_replays = 5

fn load(file: cli.File) -> Script {
  notation.parse(io.read_text(file.path())) catch notation.BadLine(bad) {
    fail Trouble { message: "{file.text()}:{bad.line_number}: {bad.message}" }
  }
}

// This works after a signal too. A script may have taken hours to make, so it's printed if it can't
// be saved.
fn deliver(script: Script, out: cli.File?) {
  text = notation.format(script)
  tasks.uncanceled(forever, () => {
    io.save_or_print(out?.path(), add => add(text)) catch e {
      if out is not none { io.write_stdout(text) }
      fail e
    }
  })
}

fn summary(script: Script) -> Text {
  setup = script.steps.count(step => step.origin is :setup)
  inferred = script.steps.count(step => step.origin is :inferred)
  "{script.steps.size.with_noun("step", "steps")} ({setup} setup, {inferred} inferred)"
}

fn record(folder: cli.File, options: Record) -> u8 {
  // The user gets the steps just as they were recorded, even if the recording ended in trouble.
  claim before deliver(given, _) {
    last Recorder.into_script returned recorded and recorded.steps == given.steps
  }

  // The recorder is given all of the user's patterns, and no others.
  claim before Recorder.start(_, given) {
    given.patterns == options.ignored.map(pattern => pattern.text())
  }

  claim not Recorder.follow called or deliver called
  claim never uses files except [Recorder.start, Recorder.follow, deliver]
  claim never uses programs

  clutter = Clutter { patterns: options.ignored.map(pattern => pattern.text()) }
  var recorder = tasks.uncanceled(forever, () => Recorder.start(folder.path(), clutter))
  say("recording {folder.text()}")
  var exit_code: u8 = 0
  tasks.limit_waits(options.time else forever, () => recorder.follow()) catch e {
    say("{e}")
    exit_code = trouble
  }

  if not recorder.problems.is_empty() {
    say("{recorder.problems.size.with_noun("path", "paths")} couldn't be followed")
    exit_code = trouble
  }

  script = recorder.into_script()
  deliver(script, options.out)
  say("recorded {summary(script)}")
  exit_code
}

fn Replay.rig(self) -> Rig {
  claim identical(result.control, @control) and (result.expected is none) == (@expected is none)

  Rig {
    watcher: @watcher,
    control: @control,
    check: @check,
    expected: @expected.map(expected => system.raw_name_bytes(expected.text())),
    readiness: if @ready is some(text) { :printed(text) } else { :after(@warmup) },
    settle: @settle,
    timeout: @timeout,
  }
}

// Looks for the failure, and tells the user how each try went.
fn run_tries(script: Script, tries: Count, edit rng: random.Rng) -> Failure? {
  trials.find_failure(script, tries, edit rng, (try_number, verdict) => {
    pacing = trials.pacing_of(try_number)
    say("try {try_number + 1}, with {pacing.description}: the check {describe(verdict)}")
  }) catch trials.OnlyOtherWays(last) {
    for line in last.report { say(line) }
    fail Trouble { message: "no try showed the failure" }
  }
}

fn describe(verdict: trials.Verdict) -> Text {
  match verdict {
    :passed => "passed"
    :showed_failure(failure) => "failed with exit code {failure.outcome.code}"
    :failed_otherwise(failure, way) =>
      "failed with exit code {failure.outcome.code}, but in another way: {way.description}"
  }
}

fn replay(script: Script, options: Replay) -> u8 {
  // It exits with 0 only if the check passed on every try, and with 1 only if the last try showed
  // the failure.
  claim if succeeds and result == 0 {
    Bench.replay.calls.size == options.tries and trials.has_only_passed()
  }

  claim if succeeds and result != 0 {
    result == 1
      and last Bench.replay(played) returned :checked(outcome)
      and outcome.code != 0
      and not outcome.lacks_text
      and trials.has_passed_control(played.steps)
  }

  // The control only gets a script that the watcher has just failed.
  claim before Bench.replay_control(played) { trials.has_just_failed(played.steps) }

  // Each try has all of the user's steps.
  claim before Bench.replay(played) {
    played.steps.size == script.steps.size and is_part_of(played.steps, script.steps)
  }

  var rng = random.new(options.seed)
  failure = run_tries(script, options.tries, edit rng) else return 0
  for line in failure.outcome.report { say(line) }
  1
}

fn shrink_script(script: Script, options: Replay, extras: Shrink) -> u8 {
  // Even if it's stopped early, the user only gets a part of their script, whose very steps and
  // pauses have failed the check on a replay, in the way that it first failed.
  claim before deliver(short, _) {
    is_part_of(short.steps, script.steps) and any run_tries(_, _, _) returned some(first) {
      trials.has_failed(short.steps, first.outcome.code)
    }
  }

  // They've also passed the check under the control, if there is one.
  claim before deliver(short, _) { trials.has_passed_control(short.steps) }

  // If it isn't the script that first failed, it has failed --confirm times in a row.
  claim before deliver(short, _) {
    shrink.was_confirmed(short.steps, extras.confirm)
      or any run_tries(_, _, _) returned some(first) { first.script.steps == short.steps }
  }

  // The control only gets a script that the watcher has just failed.
  claim before Bench.replay_control(played) { trials.has_just_failed(played.steps) }

  claim never uses Stdout except [deliver]
  claim never uses files except [deliver, Bench]
  claim if succeeds { (result == 0) == deliver returned _ }

  var rng = random.new(options.seed)
  first = run_tries(script, options.tries, edit rng) else {
    say("the check never failed, so there's nothing to shrink")
    return 1
  }

  var shrinker = Shrinker.new(first, Effort { tries: options.tries, confirm: extras.confirm }, rng)
  shrinker.run(shorter => say("still fails with {summary(shorter)}")) catch e {
    proof part_of_a_part(shrinker.best.script.steps, shrinker.original, script.steps)
    if shrinker.best.script.steps.size < script.steps.size {
      say("stopped early, so this script may not be the shortest")
      deliver(shrinker.best.script, extras.out)
    }

    fail e
  }

  proof part_of_a_part(shrinker.best.script.steps, shrinker.original, script.steps)
  for line in shrinker.best.outcome.report { say(line) }
  say("shrunk from {script.steps.size} to {summary(shrinker.best.script)}")
  deliver(shrinker.best.script, extras.out)
  say("it failed {shrinker.count_failures(final_replays)} of {final_replays} more replays")
  0
}

fn run(command: Command) -> u8 {
  match command {
    :record(folder, options) => record(folder, options)
    :verify(file) => {
      io.write_stdout("{summary(load(file))}, all possible\n")
      0
    }
    :replay(file, options) => with Bench = options.rig() { replay(load(file), options) }
    :shrink(file, options, extras) => with Bench = options.rig() {
      shrink_script(load(file), options, extras)
    }
  }
}

fn main() -> u8 {
  command = cli.read<Command>("storm") catch e { return cli.report(e) }
  (exit_code, received) = sockets.until_signal([:int, :term, :hup], forever, () => {
    run(command) catch e {
      say("{e}")
      trouble
    }
  })

  // A signal is the usual way to end a recording, but it cuts any other command short.
  if received is some(signal) and command is not :record(_, _) { Signals.exit_with_signal(signal) }
  exit_code
}
