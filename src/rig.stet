// The real bench: a scratch folder, the developer's watcher and the developer's check. This has the
// order of a replay, and its verdict.
part output, shells

import cli
import exec
import io
import net
import tasks
import unix
import ./messages { Interrupted, Trouble }
import ./notation
import ./player { Player }
import ./script { Script }
import ./search { Search }
import ./steps { Step }
import ./trials { Bench, Outcome }

// When the steps may begin: after some time, or once the watcher has printed some text.
pub type Readiness = after(Duration) | printed(Text)

// `control` is a watcher that the user trusts, and `expected` is what the check prints when it
// fails as the user means. `timeout` limits the check, and the wait for the watcher's text.
pub data Rig {
  watcher: cli.Setting,
  control: cli.Setting?,
  check: cli.Setting,
  expected: List<u8>?,
  readiness: Readiness,
  settle: Duration,
  timeout: Duration,
}

// Whether a shell's exit code can only be the check's own. A shell exits with 126 or 127 if it
// can't run a command, and with 128 more than the signal, of which Linux has 64, if one is killed.
spec fn is_an_answer(code: Int) -> Bool {
  code != 126 and code != 127 and not (1 <= code - 128 <= 64)
}

// Whether a verdict comes from one replay of that very script.
spec fn is_from_one_replay(verdict: Outcome, script: Script) -> Bool {
  Rig.replay_in.calls.size == 1
    and last Rig.replay_in(_, _, played) returned outcome
    and played.steps == script.steps
    and outcome == verdict
}

pub Rig is Bench {
  fn replay(self, script: Script) -> Bench.replay {
    claim if result is :checked(verdict) {
      is_from_one_replay(verdict, script) and is_an_answer(verdict.code)
    }

    claim before Rig.replay_in(rig, _, _) { identical(rig, self) }

    @replay_in_new_folder(script)
  }

  fn replay_control(self, script: Script) -> Bench.replay_control {
    claim (result is :no_control) == (@control is none)
    claim if result is :checked(verdict) {
      is_from_one_replay(verdict, script) and is_an_answer(verdict.code)
    }

    // Only the watcher differs.
    claim before Rig.replay_in(rig, _, _) {
      @control is some(control) and identical(rig, Rig { ..self, watcher: control })
    }

    rig = Rig { ..self, watcher: @control else return :no_control }

    // The two operations have the same answers, but each has a type of its own.
    match rig.replay_in_new_folder(script) {
      :checked(outcome) => :checked(outcome)
      :trouble(message) => :trouble(message)
      :interrupted => :interrupted
      :canceled | :timed_out | :malformed => panic("only a call through the port can end so")
    }
  }
}

fn Rig.replay_in_new_folder(self, script: Script) -> Bench.replay {
  :checked(io.with_temp_folder(scratch => @replay_in(scratch, script)) catch e {
    return if tasks.is_canceled() { :interrupted } else { :trouble("{e}") }
  })
}

fn Rig.replay_in(self, scratch: Path, script: Script) -> Outcome {
  // A slow watcher isn't blamed. It has its whole warmup before the steps that follow the setup,
  // and its whole time to settle between the last step and the check.
  claim before Player.play(_, _) { start never called or Rig.wait_until_ready returned _ }

  claim before Rig.run_check(_, _) {
    after Player.play(_, _) returned _ { sleep(@settle) returned _ }
  }

  // However the replay ends, the watcher is asked to stop, and has a second to do so.
  claim after start(_, _, _, _, _) returned _ {
    any exec.stop(_, signal, time) returned _ { signal is :term and time >= 1s }
  }

  // The outcome is what the check said after all of the script was played.
  claim before Rig.run_check(_, _) {
    any Player.play(_, setup) returned _ {
      any Player.play(_, rest) returned _ { setup + rest == script.steps }
    }
  }

  // It's played once, in two parts, and the wait for the watcher comes right after the setup.
  claim before Rig.run_check(_, _) {
    Player.play.calls.size == 2 and Rig.wait_until_ready returned _
  }

  claim before Rig.wait_until_ready(_, _, _) {
    Player.play.calls.size == 1
      and last Player.play(_, setup) returned _
      and setup == script.steps[..script.steps.count(step => step.origin is :setup)]
  }

  claim if succeeds {
    last Rig.run_check returned checked
      and checked.code == result.code
      and checked.lacks_text == result.lacks_text
      and is_an_answer(result.code)
  }

  setup_size = script.steps.count(step => step.origin is :setup)
  var player = Player.new(scratch)
  player.play(script.steps[..setup_size])
  io.make_folders("{scratch}/state", durable: false)

  watcher_log: Path = "{scratch}/watcher.log"
  watcher = start(@watcher, scratch, :file(watcher_log, :append), :same_as_output, :after(grace))
  outcome = {
    @wait_until_ready(watcher, watcher_log)
    player.play(script.steps[setup_size..])
    sleep(@settle)
    checked = @run_check(scratch)
    Outcome { ..checked, report: checked.report + report_on(watcher, watcher_log, player.blocked) }
  } catch e {
    stop(watcher)
    fail e
  }

  stop(watcher)
  outcome
}

fn report_on(watcher: exec.Child, log: Path, blocked: [Step]) -> List<Text> {
  var report = labeled("watcher", end_of(log))
  if has_ended(watcher) { report.push("the watcher had ended before the check did") }
  if blocked.first() is some(step) {
    report.push(
      "the watcher changed the folder, which blocked "
        + "{blocked.size.with_noun("step", "steps")}, from: {notation.format_step(step)}"
    )
  }

  report
}

fn Rig.wait_until_ready(self, watcher: exec.Child, log: Path) {
  claim if succeeds and @readiness is :after(warmup) { sleep(warmup) returned _ }

  match @readiness {
    :after(time) => sleep(time)
    :printed(text) => {
      deadline = Clock.monotonic() + @timeout
      while not has_ended(watcher) and not io.read(log).contains(text) {
        if Clock.monotonic() >= deadline {
          fail with_last_line("the watcher didn't print \"{text}\" within {@timeout}", end_of(log))
        }

        sleep(2ms)
      }
    }
  }

  if has_ended(watcher) {
    fail with_last_line("the watcher ended before the first step", end_of(log))
  }
}

// Only an answer from the check counts as a pass or a failure.
fn Rig.run_check(self, scratch: Path) -> Outcome {
  claim if succeeds {
    last exec.wait_for_end returned :exited(code) and result.code == code and is_an_answer(code)
  }

  // Unless a text is expected, none is lacking. If one is, a search has to have found it.
  claim if succeeds and @expected is none { not result.lacks_text }
  claim if succeeds and @expected is some(text) {
    result.lacks_text != any listen(_, sought) returned heard { sought == text and heard.has_text }
  }

  FinishedCheck { status, lines, lacks_text } = if @expected is some(text) {
    @listen_to_check(scratch, text)
  } else {
    @log_check(scratch)
  }

  match status {
    :exited(126 | 127) => fail with_last_line("the check can't be run", lines)
    :exited(code) if 129 <= code <= 192 =>
      fail with_last_line("the check was killed by signal {code - 128} (exit code {code})", lines)
    :exited(code) => Outcome { code, lacks_text, report: labeled("check", lines) }
    :killed(signal) => fail with_last_line("the check was killed by signal {signal}", lines)
    :timed_out => fail with_last_line("the check didn't end within {@timeout}", lines)
    :gone => panic("the check is only waited for once")
  }
}

fn sleep(time: Duration) {
  if tasks.sleep(time) is not :woke { fail Interrupted {} }
}
