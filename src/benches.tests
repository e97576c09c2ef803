// Stands in for a faulty watcher and its check.
import ./notation
import ./script { Script }
import ./trials { Bench, Outcome }

pub type Fault =
  | on_rename      // Any rename confuses it.
  | on_slow_close  // It fails if a file is closed 50 ms or more after the first step.
  | on_many(Size)  // It fails if that many files are created.
  | by_luck        // As on_rename, but every third replay fails whatever it has.
  | in_two_ways    // As on_rename, but an append without a rename fails with another code.
  | without_text   // The same, but the append fails with the same code, and without the text.
  | with_control   // The same, but the append fails with the same code, and under a control too.
  | always

// `replayed` has the text of each script that was replayed to its end against the watcher.
pub data FakeBench { fault: Fault, interrupted_at: Size? = none, replayed: List<Text> = [] }

pub FakeBench is Bench {
  fn replay(edit self, script: Script) -> Bench.replay {
    if @replayed.size + 1 == @interrupted_at { return :interrupted }
    @replayed.push(notation.format(script))
    steps = script.steps
    has_rename = steps.any(step => step.action is :rename(_, _))
    is_failure = match @fault {
      :on_rename | :in_two_ways | :without_text | :with_control => has_rename
      :on_slow_close => steps.find_where(step => step.action is :close(_)) is some(at)
        and steps[1..at + 1].sum(step => step.pause.ms()) >= 50
      :on_many(count) => steps.count(step => step.action is :create(_)) >= count
      :by_luck => has_rename or (@replayed.size % 3 == 0 and not steps.is_empty())
      :always => true
    }

    has_append = steps.any(step => step.action is :append(_, _))
    :checked(match @fault {
      _ if is_failure => Outcome { code: 1 }
      :in_two_ways if has_append => Outcome { code: 2 }
      :without_text if has_append => Outcome { code: 1, lacks_text: true }
      :with_control if has_append => Outcome { code: 1 }
      else => Outcome { code: 0 }
    })
  }

  fn replay_control(self, script: Script) -> Bench.replay_control {
    if @fault is not :with_control { return :no_control }
    has_rename = script.steps.any(step => step.action is :rename(_, _))
    has_append = script.steps.any(step => step.action is :append(_, _))
    :checked(Outcome { code: if has_append and not has_rename { 1 } else { 0 } })
  }
}

pub const storm = """
  setup mkdir forms
  setup create old
  +30ms mkdir forms/ann
  +30ms inferred create forms/ann/a.tmp
  +30ms append forms/ann/a.tmp 100
  +30ms create b
  +30ms close forms/ann/a.tmp
  +30ms rename forms/ann/a.tmp a
  +30ms remove old
  """
