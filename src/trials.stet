// Replays a script against the watcher with different pauses, to see whether the check fails.
import random
import ./messages { Interrupted, Trouble }
import ./script { Script, nothing_needs_a_pause }
import ./steps { Pause, Step, is_part_of }

// `code` is the check's exit code, and `report` has lines for the developer to read. `lacks_text`
// says that the user expects a text, and the check didn't print it.
pub data Outcome { code: Int, lacks_text: Bool = false, report: List<Text> = [] }

// Performs a script against a new copy of the watcher, and then runs the check.
pub port Bench {
  replay(script: Script) within forever -> checked(Outcome) | trouble(Text) | interrupted

  // The same, against a watcher that the user trusts. It does nothing if there's none.
  replay_control(script: Script) within forever
    -> checked(Outcome) | no_control | trouble(Text) | interrupted
}

// A script whose replay made the check fail. Only `attempt` makes one.
pub type Failure { pub readonly script: Script, pub readonly outcome: Outcome }
  claim @outcome.code != 0

// Why a failing check doesn't show the failure that the user means.
pub table OtherWay | description: Str {
  without_text     | "without the expected text"
  under_control    | "under the control too"
}

// What one try came to.
pub type Verdict = passed | showed_failure(Failure) | failed_otherwise(Failure, OtherWay)

// No try showed the failure, and this is the report of the last that failed in another way.
pub data OnlyOtherWays { report: List<Text> }

// Whether a replay of those very steps and pauses has made the check fail with that exit code, and
// with any text that's expected.
pub spec fn has_failed(steps: [Step], code: Int) -> Bool {
  code != 0
    and any Bench.replay(played) returned answer {
      played.steps == steps
        and answer is :checked(outcome)
        and outcome.code == code
        and not outcome.lacks_text
    }
}

// Whether the check has passed on those very steps and pauses under the control, if there is one.
pub spec fn has_passed_control(steps: [Step]) -> Bool {
  any Bench.replay_control(played) returned answer {
    played.steps == steps
      and (answer is :no_control or (answer is :checked(outcome) and outcome.code == 0))
  }
}

// Whether the watcher's latest replay had those steps and pauses, and failed with any expected
// text.
pub spec fn has_just_failed(steps: [Step]) -> Bool {
  last Bench.replay(played) returned :checked(outcome)
    and played.steps == steps
    and outcome.code != 0
    and not outcome.lacks_text
}

// Whether the check has passed on every replay against the watcher so far.
pub spec fn has_only_passed() -> Bool {
  every Bench.replay(_) returned answer { answer is :checked(outcome) and outcome.code == 0 }
}

// Replays the script once against the watcher, with the pauses that it has.
pub fn attempt(take script: Script) -> Failure? {
  claim if succeeds and result is some(failure) {
    failure.script.steps == script.steps
      and last Bench.replay(played) returned :checked(outcome)
      and played.steps == script.steps
      and outcome == failure.outcome
  }

  match Bench.replay(script) {
    :checked(outcome) => if outcome.code == 0 { none } else { Failure { script, outcome } }
    :trouble(message) => fail Trouble { message }
    :interrupted | :canceled | :timed_out => fail Interrupted {}
    :malformed => fail Trouble { message: "the replay gave no answer" }
  }
}

// Replays the script against the control, and returns whether the check passed. It's true at once
// if there's no control.
pub fn Failure.passes_control_replay(self) -> Bool {
  match Bench.replay_control(@script) {
    :checked(outcome) => outcome.code == 0
    :no_control => true
    :trouble(message) => fail Trouble { message: "in the control's replay, {message}" }
    :interrupted | :canceled | :timed_out => fail Interrupted {}
    :malformed => fail Trouble { message: "the control's replay gave no answer" }
  }
}

// Replays the script against the watcher and then, if that fails with any expected text, against
// the control.
pub fn judge(take script: Script) -> Verdict {
  failure = attempt(script) else return :passed
  if failure.outcome.lacks_text { return :failed_otherwise(failure, :without_text) }
  if not failure.passes_control_replay() { return :failed_otherwise(failure, :under_control) }
  :showed_failure(failure)
}

pub table Pacing | description: Str {
  written        | "the pauses as written"
  rushed         | "no pauses"
  varied         | "varied pauses"
}

// Tries are counted from 0.
pub table pacing_of(try_number: Size) -> Pacing {
  0    => :written
  1    => :rushed
  else => :varied
}

pub fn paced(script: Script, pacing: Pacing, edit rng: random.Rng) -> Script {
  claim is_part_of(result.steps, script.steps) and result.steps.size == script.steps.size

  match pacing {
    :written => script
    :rushed => with_pauses(script, script.steps.map(_ => 0s))
    :varied => with_pauses(script, varied_pauses(script.steps, edit rng))
  }
}

// Setup is done before the watcher starts, so its pauses are left out.
pub fn with_pauses(script: Script, pauses: [Pause]) -> Script {
  require pauses.size == script.steps.size
  claim is_part_of(result.steps, script.steps) and result.steps.size == script.steps.size

  steps = List.filled_by(pauses.size, index => {
    step = script.steps[index]
    Step { ..step, pause: if step.origin is :setup { 0s } else { pauses[index] } }
  })

  proof nothing_needs_a_pause(script, steps)
  Script.of_possible(steps)
}

// The whole script is sped up or slowed down, and each pause varies around that. Scaling can't part
// two steps that came at once, so a few steps also get a short stall.
fn varied_pauses(steps: [Step], edit rng: random.Rng) -> List<Pause> {
  percent = rng.choice([5, 25, 50, 100, 200]) else panic("there are choices")
  stall_one_in = max(steps.size / 10, 3)
  var pauses = List<Pause>()
  for step in steps {
    scaled = step.pause * (percent * rng.between(50, 150)) / 10_000
    stall = if rng.below(stall_one_in) == 0 { rng.below(20_000) * 1us } else { 0s }
    pauses.push(scaled + stall)
  }

  pauses
}

// Replays the script up to `tries` times, and returns the first that shows the failure. It returns
// none only if every try passed.
pub fn find_failure(
  script: Script,
  tries: Int,
  edit rng: random.Rng,
  on_verdict: fn(Size, Verdict),
) -> Failure? {
  claim if succeeds and result is some(found) {
    is_part_of(found.script.steps, script.steps)
      and has_failed(found.script.steps, found.outcome.code)
      and has_passed_control(found.script.steps)
  }

  claim if succeeds and result is none {
    Bench.replay.calls.size == max(tries, 0) and has_only_passed()
  }

  // Each try has all of the steps.
  claim before Bench.replay(played) {
    played.steps.size == script.steps.size and is_part_of(played.steps, script.steps)
  }

  var last_other: Failure? = none
  for try_number in 0..tries {
    verdict = judge(paced(script, pacing_of(try_number), edit rng))
    on_verdict(try_number, verdict)
    match take verdict {
      :passed => {}
      :showed_failure(failure) => return failure
      :failed_otherwise(failure, _) => last_other = failure
    }
  }

  if last_other is some(other) { fail OnlyOtherWays { report: other.outcome.report } }
  none
}
