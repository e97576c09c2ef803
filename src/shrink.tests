import ./messages { Interrupted }
import ./samples { Move, step_of }
import ./trials { Bench, Outcome }

type Fault =
  | on_rename      // Any rename confuses it.
  | on_slow_close  // It fails if a file is closed 50 ms or more after the first step.
  | on_many(Size)  // It fails if that many files are created.
  | by_luck        // As on_rename, but every third replay fails whatever it has.
  | in_two_ways    // As on_rename, but an append without a rename fails with another code.
  | always

type FakeBench { fault: Fault, replays: Size = 0, interrupted_at: Size? = none }

FakeBench is Bench {
  fn replay(edit self, script: Script) -> Bench.replay {
    @replays += 1
    if @replays == @interrupted_at { return :interrupted }
    steps = script.steps
    has_rename = steps.any(step => step.action is :rename(_, _))
    is_failure = match @fault {
      :on_rename | :in_two_ways => has_rename
      :on_slow_close => steps.find_where(step => step.action is :close(_)) is some(at)
        and steps[1..at + 1].sum(step => step.pause.ms()) >= 50
      :on_many(count) => steps.count(step => step.action is :create(_)) >= count
      :by_luck => has_rename or (@replays % 3 == 0 and not steps.is_empty())
      :always => true
    }

    is_other = @fault is :in_two_ways and steps.any(step => step.action is :append(_, _))
    :checked(Outcome { code: if is_failure { 1 } else if is_other { 2 } else { 0 } })
  }
}

const storm = """
  setup mkdir forms
  setup create old
  +30ms mkdir forms/ann
  +30ms inferred create forms/ann/a.tmp
  +30ms append forms/ann/a.tmp 100
  +30ms create b
  +30ms close forms/ann/a.tmp
  +30ms rename forms/ann/a.tmp a
  +30ms remove old
  """

const rename_alone = """
  setup mkdir forms
  mkdir forms/ann
  inferred create forms/ann/a.tmp
  rename forms/ann/a.tmp a

  """

fn shrinker_of(script: Script) -> Shrinker {
  first = trials.attempt(script) else panic("the whole script fails")
  Shrinker.new(first, Effort { tries: 3, confirm: 2 }, random.new(1))
}

fn shrunk(script: Script) -> Script {
  var shrinker = shrinker_of(script)
  shrinker.run(_ => {})
  shrinker.best.script
}

fn shrunk_storm() -> Text { notation.format(shrunk(notation.parse(storm))) }

test "what's left is the step at fault and those it needs, with their marks"
    with Bench = FakeBench { fault: :on_rename } {
  expect shrunk_storm() == rename_alone
}

test "a failure by luck isn't kept" with Bench = FakeBench { fault: :by_luck } {
  expect shrunk_storm() == rename_alone
}

test "a different failure isn't kept" with Bench = FakeBench { fault: :in_two_ways } {
  expect shrunk_storm() == rename_alone
}

test "a pause that's needed stays" with Bench = FakeBench { fault: :on_slow_close } {
  expect shrunk_storm()
    == "setup mkdir forms\nmkdir forms/ann\ninferred create forms/ann/a.tmp\n+90ms close forms/ann/a.tmp\n"
}

test "a check that always fails is reported" with Bench = FakeBench { fault: :always } {
  expect shrunk_storm() fails Trouble { .. }
}

test "after an interruption, the best script is still one that failed"
    with Bench = FakeBench { fault: :on_rename, interrupted_at: each(2..20) } {
  var shrinker = shrinker_of(notation.parse(storm))
  expect shrinker.run(_ => {}) fails Interrupted {}
  expect shrinker.best.script.steps.any(step => step.action is :rename(_, _))
}

test "a thousand steps take few replays" with Bench = FakeBench { fault: :on_rename } {
  lines = List.filled_by(1000, n => if n == 700 { "rename f123 x" } else { "+1ms create f{n}" })
  expect notation.format(shrunk(notation.parse(lines.join("\n")))) == "create f123\nrename f123 x\n"
  expect Bench.replays < 150
}

test "the result is a part of the original that fails, and has nothing to spare" (
  moves: List<(Move, Bool, u16)>,
) with Bench = FakeBench { fault: each(:on_rename, :on_many(2)) } {
  original = Script.of_possible(moves.map(((move, is_inferred, micros)) => {
    origin: steps.Origin = if is_inferred { :inferred } else { :observed }
    Step { ..step_of(move), origin, pause: Int(micros) * 1us }
  }))

  if trials.attempt(original) is none { return }
  short = shrunk(original)
  expect trials.attempt(short) is not none

  var matched = 0
  for step in original.steps {
    if short.steps.get(matched) is some(next)
        and next.action == step.action
        and next.origin == step.origin {
      matched += 1
    }
  }

  expect matched == short.steps.size
  for index in 0..short.steps.size {
    rest = short.steps[..index] + short.steps[index + 1..]
    expect trials.attempt(Script.of_possible(rest)) is none
  }
}
