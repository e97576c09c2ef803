import system { Disks, FakeDisk, FakeLog }
import unix { FakeWatch }
import ./notation
import ./player { Player }
import ./samples { Move, step_of }
import ./steps { Step }

with Fs, Disk, Disks, FileInfo, FileControl = FakeDisk.new(),
  Watch = FakeWatch.new(),
  Log = FakeLog.new()

fn new_player(scratch: Path) -> Player {
  io.make_folders(scratch)
  Player.new(scratch)
}

// Records the folder live/watched while the script is played in it.
fn record(script: Script) -> Script {
  setup_size = script.steps.count(step => step.origin is :setup)
  var player = new_player("live")
  player.play(script.steps[..setup_size])
  (_, recorded) = tasks.all(
    () => {
      _ = tasks.sleep(1s)
      player.play(script.steps[setup_size..])
    },
    () => {
      var recorder = Recorder.start("live/watched")
      tasks.limit_waits(1h, () => recorder.follow())
      recorder.into_script()
    },
  )
  recorded
}

test "steps with time between them are recorded as they were" {
  text = """
    setup mkdir old
    setup create old/a
    setup append old/a 5
    setup close old/a
    mkdir d
    +20ms create d/tmp
    +30ms append d/tmp 5000
    +20ms rename d e
    +20ms append e/tmp 7
    +20ms close e/tmp
    +20ms link e/tmp e/form
    +20ms remove e/tmp
    +20ms symlink e/form latest
    +20ms rename e/form old/a
    +20ms rename old ../outside/1

    """
  expect notation.format(record(notation.parse(text))) == text
}

test "contents aren't recorded, and the folder isn't changed" {
  io.make_folders("up")
  io.save("up/form", "secret")
  changes = Fs.changes_tried
  recorded = notation.format(Recorder.start("up").into_script())
  expect recorded == "setup create form\nsetup append form 6\nsetup close form\n"
  expect Fs.changes_tried == changes
}

test "a folder that can't be watched is reported, and the rest is recorded" {
  io.make_folders("up/d/e")
  Fs.max_watches = 2
  recorder = Recorder.start("up")
  expect recorder.problems.size == 1 and Log.lines.size == 1 and Log.lines[0].contains("d/e")
  expect notation.format(recorder.into_script()) == "setup mkdir d\nsetup mkdir d/e\n"
}

test "the recording stops if the folder is removed" {
  io.make_folders("up/d")
  var recorder = Recorder.start("up")
  io.remove_tree("up")
  expect recorder.follow() fails Trouble { .. }
  expect notation.format(recorder.into_script()) == "setup mkdir d\nremove d\n"
}

fn contents(scratch: Path) -> List<(Text, system.FileKind, Int)> {
  io.walk("{scratch}/watched", _ => true).map(entry => {
    (entry.name, entry.stat.kind, if entry.stat.kind is :folder { 0 } else { entry.stat.size })
  })
}

fn expect_same_end(recorded: Script) {
  var player = new_player("again")
  player.play(recorded.steps)
  expect player.blocked.is_empty() and contents("again") == contents("live")
}

fn script_of(moves: [(Move, Bool)]) -> Script {
  Script.of_possible(moves.map(((move, is_paused)) => {
    Step { ..step_of(move), pause: if is_paused { 20ms } else { 0s } }
  }))
}

test "a replay ends as the recorded folder did" (moves: List<(Move, Bool)>) {
  expect_same_end(record(script_of(moves)))
}

test "whatever happened while events were lost is inferred" (before: List<Move>, lost: List<Move>) {
  kept = Script.of_possible(before.map(step_of)).steps
  script = Script.of_possible(kept + lost.map(step_of))
  var player = new_player("live")
  player.play(kept)
  var recorder = Recorder.start("live/watched")
  Watch.read.answer_next(:ok([unix.Change { id: -1, kind: :events_lost }]))
  player.play(script.steps[kept.size..])
  tasks.limit_waits(1s, () => recorder.follow())

  recorded = recorder.into_script()
  expect recorded.steps.all(step => step.origin is not :observed)
  expect_same_end(recorded)
}

test "the halves of a rename are joined, even if they're read apart" {
  io.make_folders("up")
  io.save("up/a", "")
  var recorder = Recorder.start("up")
  Watch.read.answer_next(:ok([unix.Change { id: 1, kind: :moved_away, name: "a", move_id: 9 }]))
  Watch.read.answer_next(:canceled)
  Watch.read.answer_next(:ok([unix.Change { id: 1, kind: :moved_here, name: "b", move_id: 9 }]))
  recorder.round()
  expect notation.format(recorder.into_script()).ends_with("\nrename a b\n")
}
