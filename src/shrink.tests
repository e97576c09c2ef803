import ./benches { FakeBench, storm }
import ./messages { Interrupted }
import ./samples { Move, step_of }
import ./trials { Bench, Outcome }

const rename_alone = """
  setup mkdir forms
  mkdir forms/ann
  inferred create forms/ann/a.tmp
  rename forms/ann/a.tmp a

  """

fn shrinker_of(script: Script) -> Shrinker {
  first = trials.attempt(script) else panic("the whole script fails")
  Shrinker.new(first, Effort { tries: 3, confirm: 2 }, random.new(1))
}

fn shrunk(script: Script) -> Script {
  var shrinker = shrinker_of(script)
  shrinker.run(_ => {})
  shrinker.best.script
}

fn shrunk_storm() -> Text { notation.format(shrunk(notation.parse(storm))) }

test "what's left is the step at fault and those it needs, with their marks"
    with Bench = FakeBench { fault: :on_rename } {
  expect shrunk_storm() == rename_alone
}

test "a failure by luck isn't kept" with Bench = FakeBench { fault: :by_luck } {
  expect shrunk_storm() == rename_alone
}

test "a different failure isn't kept" with Bench = FakeBench { fault: :in_two_ways } {
  expect shrunk_storm() == rename_alone
}

test "a failure without the expected text isn't kept"
    with Bench = FakeBench { fault: :without_text } {
  expect shrunk_storm() == rename_alone
}

test "a failure that the control has too isn't kept"
    with Bench = FakeBench { fault: :with_control } {
  expect shrunk_storm() == rename_alone
}

test "a pause that's needed stays" with Bench = FakeBench { fault: :on_slow_close } {
  expect shrunk_storm()
    == "setup mkdir forms\nmkdir forms/ann\ninferred create forms/ann/a.tmp\n+90ms close forms/ann/a.tmp\n"
}

test "a check that always fails is reported" with Bench = FakeBench { fault: :always } {
  expect shrunk_storm() fails Trouble { .. }
}

test "a long pause that's needed is cut to a second"
    with Bench = FakeBench { fault: :on_slow_close } {
  short = shrunk(notation.parse("create a\n+3600000ms close a"))
  expect notation.format(short) == "create a\n+1000ms close a\n"
}

test "a check may fail in another way with no steps at all"
    with Bench = FakeBench { fault: :on_rename } {
  var shrinker = shrinker_of(notation.parse(storm))
  Bench.replay.answer_next(
    :checked(each(Outcome { code: 2 }, Outcome { code: 1, lacks_text: true }))
  )
  shrinker.run(_ => {})
  expect notation.format(shrinker.best.script) == rename_alone
}

test "only the same failure counts toward how reliable a script is"
    with Bench = FakeBench { fault: :on_rename } {
  shrinker = shrinker_of(notation.parse(storm))
  expect shrinker.count_failures(5) == 5
  (code, lacks_text) = each((0, false), (2, false), (1, true))
  Bench.replay.answer_next(:checked(Outcome { code, lacks_text }))
  expect shrinker.count_failures(5) == 4
}

test "after an interruption, the best script is still one that failed"
    with Bench = FakeBench { fault: :on_rename, interrupted_at: each(2..20) } {
  var shrinker = shrinker_of(notation.parse(storm))
  expect shrinker.run(_ => {}) fails Interrupted {}
  expect shrinker.best.script.steps.any(step => step.action is :rename(_, _))
}

test "a thousand steps take few replays" with Bench = FakeBench { fault: :on_rename } {
  lines = List.filled_by(1000, n => if n == 700 { "rename f123 x" } else { "+1ms create f{n}" })
  expect notation.format(shrunk(notation.parse(lines.join("\n")))) == "create f123\nrename f123 x\n"
  expect Bench.replayed.size < 150
}

test "the result is a part of the original that fails, and has nothing to spare" (
  moves: List<(Move, Bool, u16)>,
) with Bench = FakeBench { fault: each(:on_rename, :on_many(2)) } {
  original = Script.of_possible(moves.map(((move, is_inferred, micros)) => {
    origin: steps.Origin = if is_inferred { :inferred } else { :observed }
    Step { ..step_of(move), origin, pause: Int(micros) * 1us }
  }))

  if trials.attempt(original) is none { return }
  short = shrunk(original)
  expect trials.attempt(short) is not none

  var matched = 0
  for step in original.steps {
    if short.steps.get(matched) is some(next)
        and next.action == step.action
        and next.origin == step.origin {
      matched += 1
    }
  }

  expect matched == short.steps.size
  for index in 0..short.steps.size {
    rest = short.steps[..index] + short.steps[index + 1..]
    expect trials.attempt(Script.of_possible(rest)) is none
  }
}

// The check fails on a rename, but there's no verdict at all on a script that lacks certain steps.
type FussyBench { needed: List<steps.Action> }

FussyBench is Bench {
  fn replay(self, script: Script) -> Bench.replay {
    actions = script.steps.map(step => step.action)
    if not @needed.all(action => actions.has(action)) { return :trouble("the watcher ended") }
    :checked(Outcome { code: if actions.any(action => action is :rename(_, _)) { 1 } else { 0 } })
  }

  fn replay_control(self, _script: Script) -> Bench.replay_control { :no_control }
}

test "shrinking goes to the end, whichever shorter scripts get no verdict" (
  moves: List<(Move, Bool)>,
) {
  drawn = moves.map(((move, _)) => step_of(move))
  original = Script.of_possible(notation.parse("create x\nrename x y").steps + drawn)
  needed = moves
    .filter_map(((move, is_needed)) => if is_needed { step_of(move).action } else { none })
    .filter(action => original.steps.any(step => step.action == action))
  with Bench = FussyBench { needed } {
    short = shrunk(original)
    expect Bench.replay(short) is :checked(Outcome { code: 1, .. })
    for index in 0..short.steps.size {
      rest = Script.of_possible(short.steps[..index] + short.steps[index + 1..])
      expect Bench.replay(rest) is not :checked(Outcome { code: 1, .. })
    }
  }
}

test "trouble that the best script has too stops the shrinking"
    with Bench = FakeBench { fault: :on_rename } {
  var shrinker = shrinker_of(notation.parse(storm))
  for _ in 0..2 { Bench.replay.answer_next(:trouble("the disk is full")) }
  expect shrinker.run(_ => {}) fails Trouble { message: "the disk is full" }
  expect notation.format(Bench.replay.calls[2].args.script) == storm + "\n"
}

test "a check may fail with no steps at all, if it does under the control too"
    with Bench = FakeBench { fault: :with_control } {
  var shrinker = shrinker_of(notation.parse(storm))
  Bench.replay.answer_next(:checked(Outcome { code: 1 }))
  expect shrinker.run(_ => {}) fails Trouble { .. }

  Bench.replay.answer_next(:checked(Outcome { code: 1 }))
  Bench.replay_control.answer_next(:checked(Outcome { code: each(1, 2) }))
  shrinker.run(_ => {})
  expect notation.format(shrinker.best.script) == rename_alone
}

// The first script that the control gets is the storm with no pauses.
test "the control's trouble passes over a script, and stops the shrinking if the best has it too"
    with Bench = FakeBench { fault: :with_control } {
  var shrinker = shrinker_of(notation.parse(storm))
  for _ in 0..2 { Bench.replay_control.answer_next(:trouble("it ended")) }
  expect shrinker.run(_ => {}) fails Trouble { message: "in the control's replay, it ended" }
  expect notation.format(Bench.replay_control.calls[1].args.script) == storm + "\n"
  expect notation.format(shrinker.best.script) == storm + "\n"

  Bench.replay_control.answer_next(:trouble("it ended"))
  shrinker.run(_ => {})
  expect notation.format(shrinker.best.script) == rename_alone
}
