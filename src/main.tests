// These tests run the real main on a simulated machine, or one of its commands on a fake bench.
import sim
import system { FakeDisk, FakeEnv, FakeLog, FakeStdout }
import tasks
import server/scenarios { CommandResult, main_host, read_file, run_command, start_command }
import ./benches { FakeBench, Fault, storm }
import ./helpers { line_without_pause }
import ./messages { Interrupted }
import ./trials { Outcome }

const files: List<(Str, [u8])> = [
  ("good", "setup create a\ninferred close a\nrename a b\n"),
  ("bad", "create a\nrename b c\n"),
]

fn with_tool(scene: fn()) { scenarios.run(main, autostart: false, files: files, scene) }

test "verify counts the steps, or names the first that isn't possible" with scenarios {
  with_tool(() => {
    expect run_command("verify good")
      == CommandResult { stdout: "3 steps (1 setup, 1 inferred), all possible\n" }
    stderr = "storm: bad:2: can't rename b c: it doesn't exist yet, or no longer does\n"
    expect run_command("verify bad") == CommandResult { exit_code: 2, stderr }
    expect run_command("verify x")
      == CommandResult { exit_code: 2, stderr: "storm: \"x\": no such file or folder\n" }
  })
}

const annotated = """
  # Ann sends her form.
  setup mkdir forms

  create forms/ann%20lee.tmp
  +0.25ms append forms/ann%20lee.tmp 4096
  close forms/ann%20lee.tmp
  +12ms inferred link forms/ann%20lee.tmp forms/ann.pdf
  remove forms/ann%20lee.tmp
  symlink forms/ann.pdf latest
  inferred create ../outside/1
  rename ../outside/1 forms/bo.pdf
  """

test "verify counts a comment or a blank line as a line, but not as a step" with scenarios {
  moved = "mkdir ann\ncreate ann/form\n\nrename ann bo\nappend bo/form 1\nappend ann/form 1\n"
  scenarios.run(main, autostart: false, files: [("good", annotated), ("bad", moved)], () => {
    expect run_command("verify good")
      == CommandResult { stdout: "9 steps (1 setup, 2 inferred), all possible\n" }
    stderr = "storm: bad:6: can't append ann/form 1: it doesn't exist yet, or no longer does\n"
    expect run_command("verify bad") == CommandResult { exit_code: 2, stderr }
  })
}

test "record runs until a signal, and then saves its script" with scenarios {
  scenarios.run(main, autostart: false, files: [("up/a", "abc")], () => {
    recorder = start_command("record up -o script")
    expect recorder.wait_for_exit(1000h) is none
    recorder.signal(each(:int, :term, :hup))
    expect recorder.wait_for_exit(1s) == 0
    expect read_file("script") == "setup create a\nsetup append a 3\nsetup close a\n"
  })
}

test "record needs a folder, and can stop by itself" with scenarios {
  scenarios.run(main, autostart: false, files: [("up/a", "")], () => {
    expect run_command("record up --for 5s") == CommandResult {
      stdout: "setup create a\nsetup close a\n",
      stderr: "storm: recording up\nstorm: recorded 2 steps (2 setup, 0 inferred)\n",
    }

    expect run_command("record {each("up/a", "missing")}").exit_code == 2
  })
}

test "record gives its script with the marks and the pauses" with scenarios {
  sim.set_max_delay(0ms)
  scenarios.run(main, autostart: false, files: [("up/a", ""), ("new", "")], () => {
    recorder = start_command("record up --for 10s")
    _ = tasks.sleep(1s)
    io.remove("up/a", durable: false)
    _ = tasks.sleep(3s)
    io.rename("new", "up/b", durable: false)
    expect recorder.wait_for_exit(10s) == 0
    expect recorder.stdout() == """
      setup create a
      setup close a
      remove a
      +3000ms inferred create ../outside/1
      inferred close ../outside/1
      rename ../outside/1 b

      """
  })
}

test "if the folder is removed, record gives its script and exits with 2" with scenarios {
  scenarios.run(main, autostart: false, files: [("up/a", "")], () => {
    recorder = start_command("record up")
    _ = tasks.sleep(1s)
    io.remove_tree("up")
    expect recorder.wait_for_exit(1s) == 2 and recorder.stderr().contains("was removed or moved")
    expect recorder.stdout() == "setup create a\nsetup close a\nremove a\n"
  })
}

test "if another folder takes the path, record doesn't make up the difference" with scenarios {
  scenarios.run(main, autostart: false, files: [("site/up/a", "")], () => {
    recorder = start_command("record site/up --for 5s")
    _ = tasks.sleep(1s)
    io.rename("site", "old")
    io.make_folders("site/up")
    expect recorder.wait_for_exit(10s) == 2 and recorder.stderr().contains("was removed or moved")
    expect recorder.stdout() == "setup create a\nsetup close a\n"
  })
}

test "if a folder can't be watched, record gives the rest and exits with 2" with scenarios {
  scenarios.run(main, autostart: false, files: [("up/d/a", "")], () => {
    main_host().edit_disk(disk => disk.max_watches = 1)
    recorded = run_command("record up --for 1s")
    expect recorded.exit_code == 2 and recorded.stdout == "setup mkdir d\n"
    expect recorded.stderr.contains("1 path couldn't be followed")
  })
}

// Each of these files holds 4 bytes.
fn with_forms(paths: [Str], scene: fn()) {
  forms: List<(Str, [u8])> = paths.map(path => (path, "form".bytes))
  scenarios.run(main, autostart: false, files: forms, scene)
}

fn setup_of(path: Str) -> Text {
  "setup create {path}\nsetup append {path} 4\nsetup close {path}\n"
}

fn expect_recording(arguments: Str, script: Str) {
  recorded = run_command("record --for 100ms {arguments}")
  expect recorded.exit_code == 0 and recorded.stdout == script
  expect recorded.stderr.contains("recorded {script.count("\n")} steps")
}

test "--ignore leaves out the names that match, at any depth" with scenarios {
  paths = [
    "in/.DS_Store", "in/.ann.pdf.swp", "in/.swp", "in/ann.pdf", "in/bo/.DS_Store", "in/bo/form.pdf",
  ]
  with_forms(
    paths,
    () => expect_recording(
      "in --ignore *.swp --ignore .DS_Store",
      setup_of("ann.pdf") + "setup mkdir bo\n" + setup_of("bo/form.pdf"),
    ),
  )
}

test "--ignore leaves out all that's in a folder, and keeps one that has only clutter"
    with scenarios {
  with_forms(["in/cache/deep/a.pdf", "in/cached.pdf", "in/cy/cache/b.pdf", "in/di/cache"], () => {
    expect_recording(
      "in --ignore cache",
      setup_of("cached.pdf") + "setup mkdir cy\nsetup mkdir di\n",
    )
  })
}

test "--ignore compares whole names, and case matters" with scenarios {
  with_forms(["in/A.LOG", "in/a.log", "in/a.log.log", "in/a.log.pdf", "in/alog"], () => {
    expect_recording("in --ignore *.log", ["A.LOG", "a.log.pdf", "alog"].map(setup_of).join(""))
  })
}

test "--ignore compares the name on disk, and only a star is special" with scenarios {
  with_forms(["in/Copy of ann.pdf", "in/[b]", "in/a?", "in/ab", "in/b", "in/c d", "in/-x"], () => {
    expect_recording(
      "in --ignore 'Copy of *' --ignore a? --ignore [b] --ignore c%20d --ignore -x",
      ["ab", "b", "c%20d"].map(setup_of).join(""),
    )
  })
}

test "--ignore takes stars anywhere in a pattern" with scenarios {
  with_forms(["in/aba", "in/abba", "in/abxbaba", "in/~$zoë.docx", "in/~x"], () => {
    expect_recording("in --ignore ab*ba --ignore ~*.*x", setup_of("aba") + setup_of("~x"))
    expect_recording("in --ignore *", "")
  })
}

test "--ignore doesn't compare the folder's own name, or those above it" with scenarios {
  with_forms(["cache/in/ann.pdf", "cache/in/in/bo.pdf"], () => {
    expect_recording("cache/in --ignore cache --ignore in --ignore watched", setup_of("ann.pdf"))
  })
}

test "--ignore refuses an empty pattern, or one with a slash" with scenarios {
  with_forms(["in/ann.pdf"], () => {
    patterns = each("--ignore *.swp --ignore bo/cache", "--ignore ''", "--ignore cache/ --ignore a")
    refused = run_command("record in --for 100ms {patterns}")
    expect refused.exit_code == 2 and refused.stdout == ""
    expect refused.stderr.starts_with("storm: --ignore ")
  })
}

test "a recording that can't be saved is printed" with scenarios {
  scenarios.run(main, autostart: false, files: [("up/a", "")], () => {
    recorded = run_command("record up --for 1s -o missing/script")
    expect recorded.exit_code == 2 and recorded.stdout == "setup create a\nsetup close a\n"
  })
}

// What a command did on a fake bench. Being interrupted counts as trouble.
data Session { exit_code: u8, printed: Text, replayed: List<Text> }

// Runs `replay` or `shrink`, with any options, on the sample storm. It returns the exit code, and
// what was printed.
fn run_on_bench(line: Str) -> (u8, Text) {
  arguments = "{line} unread --watcher unused --check unused".words().map(word => copy word)
  with Env = FakeEnv { arguments, trusts_arguments: true },
      Stdout, Console = FakeStdout.new(),
      Log = FakeLog.new(),
      Fs, Disk, FileInfo, FileControl = FakeDisk.new() {
    exit_code = match cli.given<Command>() {
      :replay(_, options) => replay(notation.parse(storm), options)
      :shrink(_, options, extras) => shrink_script(notation.parse(storm), options, extras)
      else => panic("the other commands have no bench")
    } catch Interrupted(_) | Trouble(_) {
      trouble
    }

    (exit_code, Stdout.out.utf8_lossy())
  }
}

fn session(line: Str, take bench: FakeBench) -> Session {
  with Bench = take bench {
    (exit_code, printed) = run_on_bench(line)
    Session { exit_code, printed, replayed: Bench.replayed }
  }
}

test "shrink prints the pause that the failure needs" {
  shrunk = session("shrink", FakeBench { fault: :on_slow_close })
  expect shrunk.exit_code == 0
  expect shrunk.printed
    == "setup mkdir forms\nmkdir forms/ann\ninferred create forms/ann/a.tmp\n+90ms close forms/ann/a.tmp\n"
}

test "wherever shrink is interrupted, it prints nothing, or else a script that has failed" {
  whole = session("shrink", FakeBench { fault: :on_slow_close })
  at = each(1..=whole.replayed.size)
  stopped = session("shrink", FakeBench { fault: :on_slow_close, interrupted_at: at })
  expect stopped.exit_code == trouble
  if stopped.printed.is_empty() { return }
  expect stopped.replayed.has(stopped.printed)
  with Bench = FakeBench { fault: :on_slow_close } {
    expect trials.attempt(notation.parse(stopped.printed)) is not none
  }
}

// The sample storm fails as it is, and still does with no pauses. So that's the first reduction.
test "a reduction is replayed --confirm times before it's kept" {
  (option, times) = each(("--confirm 1", 1), ("", 2), ("--confirm 5", 5))
  replayed = session("shrink {option}", FakeBench { fault: :on_rename }).replayed
  rushed = storm.replace("+30ms ", "") + "\n"
  expect replayed.count(text => text == rushed) == times
  expect replayed[2..2 + times].all(text => text == rushed)
}

test "a script that passes is paced in --tries ways" {
  (option, tries) = each(("--tries 1", 1), ("", 4), ("--tries 9", 9))
  for (command, exit_code) in [("replay", 0), ("shrink", 1)] {
    passed = session("{command} {option}", FakeBench { fault: :on_many(99) })
    expect passed.exit_code == exit_code and passed.printed.is_empty()
    expect passed.replayed.size == tries
  }

  // So is each shorter script.
  shorter = "setup mkdir forms\nmkdir forms/ann\ninferred create forms/ann/a.tmp\n"
  replayed = session("shrink {option}", FakeBench { fault: :on_rename }).replayed
  expect replayed.count(text => without_pauses(text) == shorter) == tries
}

test "a shorter script that has passed isn't tried again" {
  replayed = session("shrink --tries 1", FakeBench { fault: :on_rename }).replayed
  passed = replayed.filter(text => not text.contains("rename"))
  expect passed.size > 5 and Set.of(passed).size == passed.size
}

fn without_pauses(text: Str) -> Text {
  notation.parse(text).steps.map(step => "{line_without_pause(step)}\n").join("")
}

// With the first fault, only the search for a failure varies the pauses. With the second, only the
// shrinking does.
test "--seed chooses the varied pauses" {
  command = each("replay", "shrink")
  fault: Fault = if command == "replay" { :on_many(99) } else { each(:on_many(99), :on_rename) }
  replayed = ["", "--seed 1", "--seed 2"].map(
    option => session("{command} {option}", FakeBench { fault }).replayed
  )
  expect replayed[0] == replayed[1] and replayed[1] != replayed[2]
}

test "--confirm counts the watcher's replays, and the control passes each script once" {
  with Bench = FakeBench { fault: :with_control } {
    expect run_on_bench("shrink --confirm 5").0 == 0
    rushed = storm.replace("+30ms ", "") + "\n"
    expect Bench.replayed.count(text => text == rushed) == 5
    expect Bench.replay_control.calls.count(call => notation.format(call.args.script) == rushed)
      == 1
  }
}

// What a replay can come to. `other_code` has the expected text, as `failed` does.
type Answer = passed | failed | other_code | no_text | trouble | interrupted

data Turn { is_control: Bool, script: Text, answer: Answer }

// Gives its answers in order. After those, the watcher fails on a rename and the control passes.
type FickleBench { answers: List<Answer>, turns: List<Turn> = [] }

fn FickleBench.next(edit self, script: Script, is_control: Bool) -> Answer {
  text = notation.format(script)
  steady: Answer = if text.contains("rename") and not is_control { :failed } else { :passed }
  answer = @answers.get(@turns.size) else steady
  @turns.push(Turn { is_control, script: text, answer })
  answer
}

table outcome_of(answer: Answer) -> Outcome {
  :passed     => Outcome { code: 0, lacks_text: true }
  :other_code => Outcome { code: 2 }
  :no_text    => Outcome { code: 1, lacks_text: true }
  else        => Outcome { code: 1 }
}

FickleBench is Bench {
  fn replay(edit self, script: Script) -> Bench.replay {
    match @next(script, false) {
      :trouble => :trouble("it ended")
      :interrupted => :interrupted
      answer => :checked(outcome_of(answer))
    }
  }

  fn replay_control(edit self, script: Script) -> Bench.replay_control {
    match @next(script, true) {
      :trouble => :trouble("it ended")
      :interrupted => :interrupted
      answer => :checked(outcome_of(answer))
    }
  }
}

// Returns the watcher's turns that showed a failure. Each turn of the control has to follow a
// failure with the text, on the same script.
fn shown_in(turns: [Turn]) -> List<Turn> {
  var shown = List<Turn>()
  for index, turn in turns {
    if not turn.is_control { continue }
    watched = turns[index - 1]
    expect not watched.is_control and watched.script == turn.script
    expect watched.answer is :failed | :other_code
    if turn.answer is :passed { shown.push(watched) }
  }

  shown
}

test "whatever the replays come to, replay's exit code tells of them" (answers: List<Answer>)
    with Bench = FickleBench { answers } {
  (exit_code, printed) = run_on_bench("replay --tries 3")
  turns = Bench.turns
  expect printed.is_empty()
  expect (exit_code == 0) == (turns.size == 3 and turns.all(turn => turn.answer is :passed))
  expect (exit_code == 1) == not shown_in(turns).is_empty()
  if exit_code == 2 and not turns.any(turn => turn.answer is :trouble | :interrupted) {
    expect turns.count(turn => not turn.is_control) == 3
  }
}

// The drawn answers begin at some point of a steady shrinking.
test "whatever the replays come to, shrink only gives a script that showed the first failure" (
  drawn: List<Answer>,
  steady_turns: u8,
) {
  steady = with Bench = FickleBench { answers: [] } {
    _ = run_on_bench("shrink")
    Bench.turns.map(turn => turn.answer)
  }

  with Bench = FickleBench { answers: steady[..steady_turns % steady.size] + drawn } {
    (exit_code, printed) = run_on_bench("shrink")
    shown = shown_in(Bench.turns)
    expect (exit_code == 1) == Bench.turns.all(turn => turn.answer is :passed)
    if exit_code == 0 {
      expect not Bench.turns.last_items(5).any(turn => turn.is_control)
    }

    if exit_code == 0 or not printed.is_empty() {
      expect shown.any(turn => turn.script == printed and turn.answer == shown[0].answer)
    }
  }
}
