// The real bench: a scratch folder, the developer's watcher and the developer's check.
import cli
import exec
import io
import tasks
import ./messages { Interrupted, Trouble }
import ./notation
import ./player { Player }
import ./script { Script }
import ./steps
import ./trials { Bench, Outcome }

// When the steps may begin: after some time, or once the watcher has printed some text.
pub type Readiness = after(Duration) | printed(Text)

// `timeout` limits the check, and the wait for the watcher's text.
pub data Rig {
  watcher: cli.Setting,
  check: cli.Setting,
  readiness: Readiness,
  settle: Duration,
  timeout: Duration,
}

// How long the watcher has to clean up, between SIGTERM and SIGKILL.
const grace = 1s

// How much of the end of each command's output is shown.
const shown_bytes = 2000

pub Rig is Bench {
  fn replay(self, script: Script) -> Bench.replay {
    // A verdict comes from one replay of that very script.
    claim if result is :checked(verdict) {
      Rig.replay_in.calls.size == 1
        and last Rig.replay_in(_, _, played) returned outcome
        and played.steps == script.steps
        and outcome == verdict
    }

    :checked(io.with_temp_folder(scratch => @replay_in(scratch, script)) catch e {
      return if tasks.is_canceled() { :interrupted } else { :trouble("{e}") }
    })
  }
}

fn Rig.replay_in(self, scratch: Path, script: Script) -> Outcome {
  // A slow watcher isn't blamed. It has its whole warmup before the steps that follow the setup,
  // and its whole time to settle between the last step and the check.
  claim before Player.play(_, _) { start never called or Rig.wait_until_ready returned _ }

  claim before Rig.run_check(_, _, _) {
    after Player.play(_, _) returned _ { sleep(@settle) returned _ }
  }

  // The outcome is what the check said after all of the script was played.
  claim before Rig.run_check(_, _, _) {
    any Player.play(_, setup) returned _ {
      any Player.play(_, rest) returned _ { setup + rest == script.steps }
    }
  }

  // It's played once, in two parts, and the wait for the watcher comes right after the setup.
  claim before Rig.run_check(_, _, _) {
    Player.play.calls.size == 2 and Rig.wait_until_ready returned _
  }

  claim before Rig.wait_until_ready(_, _, _) {
    Player.play.calls.size == 1
      and last Player.play(_, setup) returned _
      and setup == script.steps[..script.steps.count(step => step.origin is :setup)]
  }

  claim if succeeds { last Rig.run_check returned code and code == result.code }

  setup_size = script.steps.count(step => step.origin is :setup)
  var player = Player.new(scratch)
  player.play(script.steps[..setup_size])
  io.make_folders("{scratch}/state", durable: false)

  watcher_log: Path = "{scratch}/watcher.log"
  watcher = start(@watcher, scratch, watcher_log)
  @wait_until_ready(watcher, watcher_log)
  player.play(script.steps[setup_size..])
  sleep(@settle)

  check_log: Path = "{scratch}/check.log"
  code = @run_check(scratch, check_log)
  var report = output_lines("check", check_log) + output_lines("watcher", watcher_log)
  if Exec.has_ended(watcher) { report.push("the watcher had ended before the check did") }
  if player.blocked.first() is some(step) {
    report.push(
      "the watcher changed the folder, which blocked "
        + "{player.blocked.size.with_noun("step", "steps")}, from: {notation.format_step(step)}"
    )
  }

  _ = exec.stop(watcher, :term, grace)
  Outcome { code, report }
}

// Starts a shell line. Whatever it starts in turn is killed along with it.
fn start(line: cli.Setting, scratch: Path, log: Path) -> exec.Child {
  top = io.real_path(scratch)
  options = exec.Start {
    output: :file(log, :append),
    error: :same_as_output,
    group: :tree(0s),
    env: [
      exec.Variable { name: "STORM_FOLDER", value: "{top}/{steps.watched}" },
      exec.Variable { name: "STORM_STATE", value: "{top}/state" },
    ],
  }

  match exec.start(exec.any_program("sh", ["-c", line.text()]), options) {
    :started(child) => child
    :not_runnable => fail Trouble { message: "sh can't be run" }
    :failed(reason) => fail Trouble { message: "sh didn't start: {reason}" }
  }
}

fn Rig.wait_until_ready(self, watcher: exec.Child, log: Path) {
  claim if succeeds and @readiness is :after(warmup) { sleep(warmup) returned _ }

  match @readiness {
    :after(time) => sleep(time)
    :printed(text) => {
      deadline = Clock.monotonic() + @timeout
      while not Exec.has_ended(watcher) and not io.read(log).contains(text) {
        if Clock.monotonic() >= deadline {
          fail trouble("the watcher didn't print \"{text}\" within {@timeout}", log)
        }

        sleep(2ms)
      }
    }
  }

  if Exec.has_ended(watcher) { fail trouble("the watcher ended before the first step", log) }
}

// Only an answer from the check counts as a pass or a failure. The shell exits with 126 or 127 if
// it can't run a command.
fn Rig.run_check(self, scratch: Path, log: Path) -> Int {
  claim if succeeds {
    last exec.wait_for_end returned :exited(code) and result == code and code != 126 and code != 127
  }

  check = start(@check, scratch, log)
  match tasks.limit_waits(@timeout, () => exec.wait_for_end(check)) {
    :exited(126 | 127) => fail trouble("the check can't be run", log)
    :exited(code) => code
    :killed(signal) => fail trouble("the check was killed by signal {signal}", log)
    :timed_out => fail trouble("the check didn't end within {@timeout}", log)
    :gone => panic("the check is only waited for once")
  }
}

fn sleep(time: Duration) {
  if tasks.sleep(time) is not :woke { fail Interrupted {} }
}

fn trouble(message: Str, log: Path) -> Trouble {
  last_line = end_of(log).lines().last().map(line => ": {line}")
  Trouble { message: message + (last_line else "") }
}

fn output_lines(label: Str, log: Path) -> List<Text> {
  end_of(log).lines().map(line => "{label}: {line}")
}

fn end_of(log: Path) -> Text {
  file = io.open(log)
  skipped = max(file.size() - shown_bytes, 0)
  var bytes = List<u8>()
  file.read_with(at: skipped, max_bytes: shown_bytes, chunk => bytes.extend(chunk))
  (if skipped > 0 { "..." } else { "" }) + bytes.trim().utf8_lossy()
}
