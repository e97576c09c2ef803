// These tests run the real main on a simulated machine, whose watcher and check are scripted.
import server/scenarios { run_command, start_command }
import ./main

with scenarios

const script_text = "setup create old\ncreate first\n+2000ms create last\n"
const commands = "script --watcher watch --check check"

fn with_commands(watcher: exec.Script, check: exec.Script, scene: fn()) {
  scenarios.run(main.main, autostart: false, files: [("script", script_text)], () => {
    Exec.register("sh", watcher, ["watch"])
    Exec.register("sh", check, ["check"])
    scene()
  })
}

const quiet_watcher = exec.Script { steps: [:sleep(24h)] }
const slow_check = exec.Script { steps: [:sleep(1s)] }

fn has_made(name: Str) -> Bool {
  io.list_names("/tmp").any(scratch => io.exists("/tmp/{scratch}/watched/{name}"))
}

// Returns how long it takes to become true, in whole tenths of a second.
fn time_until(is_true: fn() -> Bool) -> Duration {
  began = Clock.monotonic()
  while not is_true() {
    expect Clock.monotonic() - began < 1m
    _ = tasks.sleep(10ms)
  }

  (Clock.monotonic() - began + 50ms).ms() / 100 * 100ms
}

// Follows a replay, and returns its waits before the first step and before the check.
fn waits(line: Str) -> (Duration, Duration) {
  storm = start_command("{line} {commands} --tries 1")
  _ = time_until(() => Exec.calls.size == 1)
  expect has_made("old")
  warmup = time_until(() => has_made("first"))
  expect time_until(() => has_made("last")) == 2s
  settle = time_until(() => Exec.calls.size == 2)
  expect storm.wait_for_exit(2s) is not none
  (warmup, settle)
}

test "the watcher gets its --warmup before the steps, and its --settle after them" {
  command = each("replay", "shrink")
  (options, expected) = each(("", (500ms, 500ms)), ("--warmup 3s --settle 7s", (3s, 7s)))
  with_commands(quiet_watcher, slow_check, () => {
    expect waits("{command} {options}") == expected
  })
}

test "with --ready, the steps wait for that text, and not for any other or for --warmup" {
  watcher = exec.Script { steps: [:stdout("starting\n"), :sleep(4s), :stderr("up\n"), :sleep(24h)] }
  with_commands(watcher, slow_check, () => {
    expect waits("replay --ready up --warmup {each("1s", "9s")}") == (4s, 500ms)
  })
}

test "a check may take until --timeout, which is a minute unless it's given" {
  (option, limit) = each(("", 60s), ("--timeout 5s", 5s))
  (time, exit_code) = each((limit - 100ms, 1), (limit + 100ms, 2))
  with_commands(
    quiet_watcher,
    exec.Script { code: 1, steps: [:stdout("lost"), :sleep(time)] },
    () => {
      replayed = run_command("replay {commands} {option} {each("", "--expect lost")}")
      expect replayed.exit_code == exit_code
      expect replayed.stderr.contains("didn't end within {limit}: lost") == (exit_code == 2)
    },
  )
}

test "any exit code but 0 is a failure, unless it says that the check can't be run or was killed" {
  (code, exit_code) = each(
    (0, 0),
    (1, 1),
    (125, 1),
    (126, 2),
    (127, 2),
    (128, 1),
    (129, 2),
    (137, 2),
    (192, 2),
    (193, 1),
    (255, 1),
  )
  with_commands(quiet_watcher, exec.Script { code, steps: [:stdout("lost")] }, () => {
    replayed = run_command("replay {commands} {each("", "--expect lost")}")
    expect replayed.exit_code == exit_code
    expect replayed.stderr.contains("killed") == (exit_code == 2 and code > 127)
  })
}

test "a watcher that ends is trouble before the steps, and is left to the check after them" {
  (life, exit_code, message) = each(
    (100ms, 2, "the watcher ended before the first step"),
    (1s, 1, "the watcher had ended before the check did"),
  )
  with_commands(exec.Script { steps: [:sleep(life)] }, exec.Script { code: 1 }, () => {
    replayed = run_command("replay {commands}")
    expect replayed.exit_code == exit_code and replayed.stderr.contains(message)
  })
}

test "the watcher is asked to stop, and is killed a second later if it doesn't" {
  (ignores_signals, time) = each((false, 1s), (true, 2s))
  with_commands(exec.Script { ..quiet_watcher, ignores_signals }, slow_check, () => {
    storm = start_command("replay {commands} --tries 1")
    _ = time_until(() => Exec.calls.size == 2)
    expect time_until(() => storm.exit_code() is not none) == time
    expect Exec.signals.first() == :term and io.list_names("/tmp").is_empty()
  })
}

test "after trouble or a signal too, a watcher or a control has a second to stop" {
  stubborn = exec.Script { ..quiet_watcher, ignores_signals: true }
  (check, options, end) = each(
    (quiet_watcher, "--timeout 5s", 8s),
    (exec.Script { code: each(127, 137) }, "", 3s),
    (slow_check, "--ready never --timeout 5s", 5s),
  )

  (is_control, is_interrupted) = (each(false, true), each(false, true))
  if is_control and options.contains("--ready") { return }
  with_commands(if is_control { quiet_watcher } else { stubborn }, check, () => {
    Exec.register("sh", stubborn, ["trusted"])
    if is_control { Exec.register_once("sh", exec.Script { code: 1 }, ["check"]) }
    storm = start_command("replay {commands} --control trusted {options}")
    _ = time_until(() => Exec.calls.size == if is_control { 3 } else { 1 })
    earlier = Exec.signals.size
    if is_interrupted {
      _ = tasks.sleep(1s)
      storm.signal(:int)
    }

    expect time_until(() => Exec.signals[earlier..].has(:term))
      == if is_interrupted { 0s } else { end }
    expect time_until(() => storm.exit_code() is not none) == 1s
  })
}

test "a report has the end of what the check printed" {
  check = exec.Script { code: 1, steps: [:stdout("first\n{"x".repeat(5000)}\nlast\n")] }
  with_commands(quiet_watcher, check, () => {
    report = run_command("replay {commands} {each("", "--expect first")}").stderr
    expect report.contains("check: last") and not report.contains("first")
    expect report.contains("check: ...{"x".repeat(1994)}\n")
  })
}

test "--expect finds its text in either of the check's streams, but not across them" {
  cases: List<(List<exec.ScriptStep>, Int)> = [
    ([:stdout("lost")], 1),
    ([:stderr("it's lost\n"), :stdout("x".repeat(200_000))], 1),
    ([:stdout("lo"), :sleep(1s), :stderr("noise"), :sleep(1s), :stdout("st")], 1),
    ([:stdout("lo"), :stderr("st")], 2),
    ([:stdout("Lost")], 2),
    ([], 2),
  ]

  (steps, exit_code) = cases[each(0..cases.size)]
  with_commands(quiet_watcher, exec.Script { code: 1, steps }, () => {
    expect run_command("replay {commands} --expect lost").exit_code == exit_code
  })
}

test "a check that exits with 0 has passed, whatever it printed" {
  with_commands(quiet_watcher, exec.Script { steps: [:stdout(each("lost", "fine"))] }, () => {
    expect run_command("replay {commands} --expect lost").exit_code == 0
    expect run_command("shrink {commands} --expect lost").exit_code == 1
  })
}

test "if only the watcher prints the text, each try fails in another way" {
  watcher = exec.Script { steps: [:stdout("lost\n"), :sleep(24h)] }
  with_commands(watcher, exec.Script { code: 3, steps: [:stdout("unfinished\n")] }, () => {
    ran = run_command("{each("replay", "shrink")} {commands} --expect lost --tries 2")
    verdict = "the check failed with exit code 3, but in another way: without the expected text"
    expect ran.exit_code == 2 and ran.stdout.is_empty()
    expect ran.stderr == """
      storm: try 1, with the pauses as written: {verdict}
      storm: try 2, with no pauses: {verdict}
      storm: check: unfinished
      storm: watcher: lost
      storm: no try showed the failure

      """
  })
}

test "an empty --expect is refused before anything is run" {
  with_commands(quiet_watcher, slow_check, () => {
    refused = run_command("{each("replay", "shrink")} {commands} --expect=")
    expect refused.exit_code == 2 and refused.stderr.contains("can't be empty")
    expect Exec.calls.is_empty()
  })
}

// The times are in the warmup, a pause, the settling and the check.
test "a signal at any point stops the replay with no verdict, and leaves nothing" {
  with_commands(quiet_watcher, slow_check, () => {
    storm = start_command("replay {commands} {each("", "--expect lost")}")
    _ = tasks.sleep(each(250ms, 1500ms, 2750ms, 3500ms))
    starts = Exec.calls.size
    storm.signal(each(:int, :term, :hup))
    expect storm.wait_for_exit(100ms) is not none
    expect storm.stderr() == "storm: interrupted\n"
    expect Exec.calls.size == starts and io.list_names("/tmp").is_empty()
  })
}

test "the control has a replay of its own, with the same steps and waits" {
  command = each("replay", "shrink")
  with_commands(quiet_watcher, exec.Script { ..slow_check, code: 1 }, () => {
    Exec.register("sh", quiet_watcher, ["trusted"])
    storm =
      start_command("{command} {commands} --control trusted --tries 1 --warmup 3s --settle 7s")
    _ = time_until(() => Exec.calls.size == 2)
    first_scratch = io.list_names("/tmp")
    _ = time_until(() => Exec.calls.size == 3)
    expect has_made("old") and io.list_names("/tmp").all(name => not first_scratch.has(name))
    expect time_until(() => has_made("first")) == 3s
    expect time_until(() => has_made("last")) == 2s
    expect time_until(() => Exec.calls.size == 4) == 7s
    expect storm.wait_for_exit(2s) == 2 and storm.stdout().is_empty()
    expect storm.stderr().contains("in another way: under the control too")
    expect Exec.calls.map(words => copy words[2]) == ["watch", "check", "trusted", "check"]
  })
}

test "a failure's report comes from the watcher's replay" {
  (control_code, exit_code) = each((0, 1), (1, 2))
  watcher = exec.Script { steps: [:stdout("faulty"), :sleep(24h)] }
  with_commands(watcher, exec.Script { code: control_code, steps: [:stdout("second")] }, () => {
    Exec.register("sh", exec.Script { steps: [:stdout("sound"), :sleep(24h)] }, ["trusted"])
    Exec.register_once("sh", exec.Script { code: 1, steps: [:stdout("first")] }, ["check"])
    replayed = run_command("replay {commands} --control trusted --expect first --tries 1")
    expect replayed.exit_code == exit_code
    expect replayed.stderr.contains("check: first\nstorm: watcher: faulty\n")
    expect not replayed.stderr.contains("second") and not replayed.stderr.contains("sound")
  })
}

test "the control isn't run unless the watcher has failed, with the expected text" {
  (code, exit_code) = each((0, 0), (1, 2))
  with_commands(quiet_watcher, exec.Script { code }, () => {
    expect run_command("replay {commands} --control trusted --expect lost").exit_code == exit_code
    expect Exec.calls.size == 8 and not Exec.calls.any(words => words.has("trusted"))
  })
}

test "trouble in the control's replay is no pass, and says whose it is" {
  (control, check, message) = each(
    (exec.Script {}, slow_check, "the watcher ended before the first step"),
    (quiet_watcher, exec.Script { code: 127 }, "the check can't be run"),
    (quiet_watcher, exec.Script { code: 137 }, "the check was killed by signal 9 (exit code 137)"),
    (quiet_watcher, quiet_watcher, "the check didn't end within 5s"),
  )
  with_commands(quiet_watcher, check, () => {
    Exec.register("sh", control, ["trusted"])
    Exec.register_once("sh", exec.Script { code: 1 }, ["check"])
    ran = run_command("{each("replay", "shrink")} {commands} --control trusted --timeout 5s")
    expect ran.exit_code == 2 and ran.stdout.is_empty()
    expect ran.stderr == "storm: in the control's replay, {message}\n"
  })
}
