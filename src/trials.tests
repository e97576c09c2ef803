import ./notation

// The check fails if the script takes less time than this in all.
type HastyBench { limit: Duration }

HastyBench is Bench {
  fn replay(self, script: Script) -> Bench.replay {
    is_fast = script.steps.sum(step => step.pause.micros()) < @limit.micros()
    :checked(Outcome { code: if is_fast { 1 } else { 0 } })
  }

  fn replay_control(self, _script: Script) -> Bench.replay_control { :no_control }
}

const text = "setup mkdir d\n+100ms create a\n+100ms inferred close a\nrename a d/a\n"

fn search(tries: Size) -> Text? {
  var rng = random.new(1)
  find_failure(notation.parse(text), tries, edit rng, (_, _) => {})
    .map(found => { notation.format(found.script) })
}

test "the pauses as written are tried first" with Bench = HastyBench { limit: 1s } {
  expect search(5) == text and Bench.replay.calls.size == 1
}

test "then none" with Bench = HastyBench { limit: 1ms } {
  expect search(1) is none
  expect search(2) == "setup mkdir d\ncreate a\ninferred close a\nrename a d/a\n"
}

test "every try is made before giving up" with Bench = HastyBench { limit: 0s } {
  expect search(7) is none and Bench.replay.calls.size == 7
}

test "a replay that gives no answer isn't a failure of the watcher"
    with Bench = HastyBench { limit: 0s } {
  Bench.replay.answer_next(:trouble("the disk is full"))
  expect search(3) fails Trouble { message: "the disk is full" }
  Bench.replay.answer_next(:malformed)
  expect search(3) fails Trouble { .. }
  Bench.replay.answer_next(each(:interrupted, :canceled, :timed_out))
  expect search(3) fails Interrupted {}
}

fn without_text(report: Str) -> Bench.replay {
  :checked(Outcome { code: 1, lacks_text: true, report: [report] })
}

test "a try that fails in another way is followed by the next"
    with Bench = HastyBench { limit: 1s } {
  Bench.replay.answer_next(without_text("first"))
  expect search(5) == "setup mkdir d\ncreate a\ninferred close a\nrename a d/a\n"
  expect Bench.replay.calls.size == 2
}

test "if none shows the failure, the last to fail in another way is reported"
    with Bench = HastyBench { limit: 0s } {
  for report in ["first", "second"] { Bench.replay.answer_next(without_text(report)) }
  expect search(3) fails OnlyOtherWays { report: ["second"] }
  expect Bench.replay.calls.size == 3
}

test "varying changes only the pauses, and a seed repeats them" (seed: Int) {
  script = notation.parse(text)
  var first = random.new(seed), second = random.new(seed)
  varied = paced(script, :varied, edit first)
  expect varied.steps == paced(script, :varied, edit second).steps
  expect varied.steps.map(step => (step.action, step.origin))
    == script.steps.map(step => (step.action, step.origin))
  expect varied.steps[0].pause == 0s
}

test "varying makes pauses both shorter and longer, and parts steps that came at once" {
  var rng = random.new(1)
  tries = List.filled_by(30, _ => paced(notation.parse(text), :varied, edit rng).steps)
  expect tries.any(steps => steps[1].pause < 20ms) and tries.any(steps => steps[1].pause > 150ms)
  expect tries.any(steps => steps[3].pause == 0s) and tries.any(steps => steps[3].pause > 5ms)
}
