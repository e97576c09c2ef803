// Removes steps from a failing script for as long as the failure recurs.
import random
import sha256
import ./messages { Trouble, say }
import ./notation
import ./script { Script }
import ./steps { Pause, Step, is_part_of, part_of_a_part, pauses_do_not_matter }
import ./trials { Bench, Failure }

pub type Count = Int where it >= 1, "has to be at least 1"

// A shorter script is paced in up to `tries` ways. It's kept if one of them fails `confirm` times
// in a row.
pub data Effort { tries: Count, confirm: Count }

// If a script needs its pauses, it may still not need more than this of each.
const long_pause = 1s

pub type Shrinker {
  pub readonly best: Failure,
  pub readonly effort: Effort,
  rng: random.Rng,
  // Digests of the scripts that didn't fail. Different cuts often leave the same steps.
  rejected: Set<[u8; 32]> = Set(),
  pub readonly original: ProofOnly<List<Step>>,
  pub readonly code: Int,
}
  // No step is invented, altered or reordered, and each keeps its mark.
  claim is_part_of(@best.script.steps, @original)
  // The check fails as it did at first.
  claim @best.outcome.code == @code

pub fn Shrinker.new(take first: Failure, effort: Effort, rng: random.Rng) -> Shrinker {
  claim result.original == first.script.steps and result.code == first.outcome.code
  claim result.effort == effort

  proof pauses_do_not_matter(first.script.steps, first.script.steps)
  Shrinker {
    original: proof_only(first.script.steps),
    code: first.outcome.code,
    best: first,
    effort,
    rng,
  }
}

// Whether those very steps and pauses have failed on that many replays in a row, as the claim on
// `keep_if_it_fails` says.
pub spec fn was_confirmed(steps: [Step], times: Int) -> Bool {
  any Shrinker.keep_if_it_fails(shrinker, candidate) returned true {
    candidate.steps == steps and shrinker.effort.confirm == times
  }
}

spec fn Shrinker.is_same_or_confirmed(self, before: [Step]) -> Bool {
  steps = @best.script.steps
  steps == before
    or (trials.has_failed(steps, @code)
      and was_confirmed(steps, @effort.confirm)
      and trials.has_passed_control(steps))
}

// Shrinks until no single step or pause can be removed. If it fails, `best` is still good.
pub fn Shrinker.run(edit self, on_progress: fn(Script)) {
  claim @original == old @original and @code == old @code and @effort == old @effort

  // A reduction is kept only after a replay of those very steps and pauses has failed the check,
  // and another has passed it under any control.
  claim @is_same_or_confirmed(old @best.script.steps)

  // Otherwise every step would look unneeded.
  if @same_failure(Script.new(), 1) is not none {
    fail Trouble { message: "the check fails in the same way with no steps at all" }
  }

  // This comes first because it makes every later replay quicker.
  _ = @limit_pauses(0s) or @limit_pauses(long_pause)

  var run_size = @best.script.steps.size
  while run_size > 2 {
    invariant @is_same_or_confirmed(old @best.script.steps)

    run_size = min(run_size, @best.script.steps.size).ceil_div(2)
    _ = @remove_runs(run_size, on_progress)
  }

  while @remove_runs(1, on_progress) or @remove_pauses() {}
}

// Replays the best script that many times, and returns how often it failed in the same way.
pub fn Shrinker.count_failures(self, replays: Size) -> Size {
  claim Bench.replay_control never called

  var failures: Size = 0
  for _ in 0..replays {
    if @watcher_failure(@best.script) is not none { failures += 1 }
  }

  failures
}

// Tries to remove each run of that many steps. It works backward, since removing a step only takes
// later ones with it.
fn Shrinker.remove_runs(edit self, run_size: Size, on_progress: fn(Script)) -> Bool {
  claim @is_same_or_confirmed(old @best.script.steps)

  var end = @best.script.steps.size, is_shorter = false
  while end > 0 {
    start = max(end - run_size, 0)
    if @consider(without(@best.script, start, end)) {
      is_shorter = true
      on_progress(@best.script)
    }

    end = min(start, @best.script.steps.size)
  }

  is_shorter
}

// Leaves out a run of steps, and the later ones that needed them. Their pauses pass to the next
// step that stays, so that the rest keep their distance.
fn without(script: Script, start: Size, end: Size) -> Script {
  claim is_part_of(result.steps, script.steps)

  var shorter = Script.new(), owed: Pause = 0s
  for index, step in script.steps {
    invariant is_part_of(shorter.steps, script.steps[..index])

    pause = step.pause + owed
    is_kept = not (start <= index < end) and shorter.add(Step { ..step, pause }) is none
    has_begun = shorter.steps.last() is some(last) and last.origin is not :setup
    owed = if has_begun and not is_kept { pause } else { 0s }
  }

  shorter
}

fn Shrinker.consider(edit self, candidate: Script) -> Bool {
  proved require is_part_of(candidate.steps, @best.script.steps)
  claim @is_same_or_confirmed(old @best.script.steps)

  digest = sha256.sha256(notation.format(candidate))
  if candidate.steps.is_empty() or @rejected.has(digest) { return false }
  for try_number in 0..@effort.tries {
    paced = trials.paced(candidate, trials.pacing_of(try_number), edit @rng)
    proof part_of_a_part(paced.steps, candidate.steps, @best.script.steps)
    if @keep_if_it_fails(paced) { return true }
  }

  @rejected.add(digest)
  false
}

fn Shrinker.limit_pauses(edit self, limit: Pause) -> Bool {
  steps = @best.script.steps
  if steps.all(step => step.pause <= limit) { return true }
  @keep_if_it_fails(trials.with_pauses(@best.script, steps.map(step => min(step.pause, limit))))
}

fn Shrinker.remove_pauses(edit self) -> Bool {
  claim @is_same_or_confirmed(old @best.script.steps)

  var is_quicker = false
  for index in 0..@best.script.steps.size {
    var pauses = @best.script.steps.map(step => step.pause)
    if pauses[index] == 0s { continue }
    pauses[index] = 0s
    if @keep_if_it_fails(trials.with_pauses(@best.script, pauses)) { is_quicker = true }
  }

  is_quicker
}

// This is the only place where `best` changes.
fn Shrinker.keep_if_it_fails(edit self, candidate: Script) -> Bool {
  proved require is_part_of(candidate.steps, @best.script.steps)

  // It's kept after `confirm` replays, every one of which has failed in the same way.
  claim if succeeds and result {
    Bench.replay.calls.size == @effort.confirm
      and every Bench.replay(played) returned answer {
        played.steps == candidate.steps
          and answer is :checked(outcome)
          and outcome.code == @code
          and not outcome.lacks_text
      }
  }

  // One replay is all that the control gets.
  claim if succeeds and result { Bench.replay_control.calls.size == 1 }

  proof part_of_a_part(candidate.steps, @best.script.steps, @original)
  @best = @same_failure(candidate, @effort.confirm) else return false
  true
}

// A script shows the same failure if the watcher fails as it did at first, that many times in a
// row, and the check then passes once under any control. One that has trouble is passed over.
fn Shrinker.same_failure(self, candidate: Script, times: Count) -> Failure? {
  {
    for _ in 1..times {
      if @watcher_failure(candidate) is none { return none }
    }

    failure = try @watcher_failure(candidate)
    if failure.passes_control_replay() { failure } else { none }
  } catch Trouble(trouble) {
    @stop_if_best_has_trouble()
    say("a shorter script got no verdict: {trouble.message}")
    none
  }
}

// Replays the script once against the watcher. Only a failure with the first one's exit code, and
// with any text that's expected, is returned.
fn Shrinker.watcher_failure(self, script: Script) -> Failure? {
  failure = try trials.attempt(script)
  if failure.outcome.code == @code and not failure.outcome.lacks_text { failure } else { none }
}

// A watcher or a control may not start, or a check not end, once a step that it needs is gone. If
// the best script has trouble too, the steps aren't the cause, and this fails with that trouble.
// Any verdict means that replays still work, so it doesn't matter which one comes.
fn Shrinker.stop_if_best_has_trouble(self) { _ = trials.judge(@best.script) }
