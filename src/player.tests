import file_details
import sim
import system { Disks, FakeDisk }
import unix { FakeWatch }
import ./helpers { new_player }
import ./notation
import ./samples { Move, Spot, location, step_below, step_of }

with Fs, Disk, Disks, FileInfo, FileControl = FakeDisk.new(), Watch = FakeWatch.new()

fn play_text(text: Str) -> Player {
  var player = new_player()
  player.play(notation.parse(text).steps)
  player
}

test "writes are made with filler, and a file stays open through a rename" {
  _ = play_text("create a\nappend a 7\nrename a b\nappend b 16\noverwrite b 6\ntruncate b 22")
  expect io.read_text("scratch/watched/b") == "step 5 step 4 filler\ns"
  expect Fs.open_count() == 0
}

// Plays the text, and returns the events that a watcher gets.
fn events_of(text: Str) -> List<Text> {
  var player = new_player(), events = List<Text>()
  :ok(watcher) = Watch.open() else panic("the fake has room")
  _ = Watch.add(watcher, "scratch/watched")
  player.play(notation.parse(text).steps)
  while tasks.limit_waits(1s, () => Watch.read(watcher)) is :ok(changes) {
    for change in changes { events.push("{change.kind} {change.name.utf8_lossy()}") }
  }

  events
}

test "a watcher gets an event for each step, and a close for a file that's left open" {
  text = "create a\nappend a 1\nclose a\nlink a b\nrename b c\nremove c\nclose a\ntruncate a 0"
  expect events_of(text) == [
    "created a",
    "written a",
    "closed_after_write a",
    "created b",
    "moved_away b",
    "moved_here c",
    "removed c",
    "closed_after_write a",
    "written a",
    "closed_after_write a",
  ]
}

// Otherwise a long script would run out of descriptors.
test "a file is closed once its name is removed or replaced" {
  steps =
    notation.parse("create a\n{each("remove a", "symlink x b\nrename b a")}\n+1000ms mkdir c").steps
  var player = new_player()
  before = Fs.open_count()
  (_, _) = tasks.all(
    () => player.play(steps),
    () => {
      _ = tasks.sleep(500ms)
      expect Fs.open_count() == before
    },
  )
}

test "a large write has its whole size" {
  _ = play_text("create a\nappend a 2500000")
  expect io.stat("scratch/watched/a")?.size == 2_500_000
}

fn size_of_a() -> Size { io.stat("scratch/watched/a")?.size else 0 }

fn wait_for_a_write() {
  while size_of_a() == 0 { _ = tasks.yield_now() }
}

test "a large write can be interrupted" {
  var player = new_player()
  steps = notation.parse("create a\nappend a 20000000").steps
  (is_whole, _) = tasks.race(
    () => {
      player.play(steps) catch Interrupted(_) { return false }
      true
    },
    () => wait_for_a_write(),
  )
  expect not is_whole and size_of_a() < 20_000_000
}

test "pauses are kept" {
  var player = new_player()
  start = Clock.monotonic()
  player.play(notation.parse("+1500ms mkdir a\n+0.25ms mkdir b").steps)
  expect Clock.monotonic() - start == 1501ms  // A test's timer rounds up to a millisecond.
}

test "the time that a step takes counts toward the next pause" {
  var player = new_player()
  steps = notation.parse("create a\nappend a 20000000\n+1000ms close a").steps
  start = Clock.monotonic()
  (_, _) = tasks.all(
    () => player.play(steps),
    () => {
      wait_for_a_write()
      sim.block_core(400ms)
    },
  )
  expect Clock.monotonic() - start == 1s
}

test "a step that another program has made impossible is noted, and the rest go on" {
  steps = notation.parse("create a\nrename a b\nclose b\nmkdir c").steps
  var player = new_player()
  player.play(steps[..1])
  io.remove("scratch/watched/a")
  player.play(steps[1..])
  expect player.blocked == steps[1..3] and io.list_names("scratch/watched") == ["c"]
}

test "a file that's open is still written, wherever another program has moved it" {
  var player = new_player()
  steps = notation.parse("create a\n+2000ms append a 6").steps
  (_, _) = tasks.all(
    () => player.play(steps),
    () => {
      _ = tasks.sleep(1s)
      io.rename("scratch/watched/a", "elsewhere")
    },
  )
  expect io.read_text("elsewhere") == "step 2" and player.blocked.is_empty()
}

test "a folder that another program has removed isn't made again" {
  steps = notation.parse("mkdir a\nmkdir a/b\nremove a/b").steps
  var player = new_player()
  player.play(steps[..1])
  io.remove("scratch/watched/a")
  player.play(steps[1..])
  expect player.blocked == steps[1..] and io.list_names("scratch/watched").is_empty()
}

test "a folder that's put in place of a file blocks a link to it" {
  steps = notation.parse("create a\nlink a b").steps
  var player = new_player()
  player.play(steps[..1])
  io.remove("scratch/watched/a")
  io.make_folders("scratch/watched/a")
  player.play(steps[1..])
  expect player.blocked == steps[1..]
}

test "whatever another program puts in the way blocks a step, and isn't trouble" {
  (text, obstacle) = each(
    ("mkdir d\nremove d", "scratch/watched/d/x"),
    ("mkdir d\ncreate d/x", "scratch/watched/d/x"),
    ("mkdir d\nsymlink a d/x", "scratch/watched/d/x"),
    ("create a\nrename a d", "scratch/watched/d/x"),
    ("mkdir a\nrename a d", "scratch/watched/d"),
  )
  steps = notation.parse(text).steps
  var player = new_player()
  player.play(steps[..1])
  Fs.write_file(obstacle, "")
  player.play(steps[1..])
  expect player.blocked == steps[1..]
}

test "a link that's put in place of a folder isn't followed" {
  steps = notation.parse("mkdir a\ncreate a/x").steps
  var player = new_player()
  player.play(steps[..1])
  io.make_folders("precious")
  io.remove("scratch/watched/a")
  file_details.make_symlink("../../precious", "scratch/watched/a")
  player.play(steps[1..])
  expect player.blocked == steps[1..] and io.list_names("precious").is_empty()
}

test "a link that's put in place of a file isn't written through" {
  steps = notation.parse("create a\n{each("append a 1", "overwrite a 1", "truncate a 0")}").steps
  var player = new_player()
  player.play(steps[..1])
  io.save("precious", "kept")
  io.remove("scratch/watched/a")
  file_details.make_symlink("../../precious", "scratch/watched/a")
  player.play(steps[1..])
  expect player.blocked == steps[1..] and io.read_text("precious") == "kept"
}

test "a full disk is a failure" {
  Fs.free_bytes = 100
  expect play_text("create a\nappend a 100000") fails io.Error { reason: :full, .. }
}

test "whatever a script accepts can be performed, and leaves what it says" (moves: List<Move>) {
  script = Script.of_possible(moves.map(step_of))
  var player = new_player()
  player.play(script.steps)
  expect player.blocked.is_empty()
  expect_names_of(script, player)
}

type Depth = Int where 0 <= it <= 40

// The names are as long as Linux allows, so sixteen folders make a path too long for one call.
test "at any depth, a script reads back and can be performed" (moves: List<Move>, depth: Depth) {
  name = "d".repeat(255)
  var script = Script.new()
  for level in 1..=depth {
    for top in [steps.watched, steps.outside] {
      _ = script.add(Step { action: :mkdir([top] + List.filled(level, name)) })
    }
  }

  for move in moves + moves { _ = script.add(step_below(List.filled(depth, name), move)) }
  var player = new_player()
  player.play(notation.parse(notation.format(script)).steps)
  expect player.played.steps == script.steps and player.blocked.is_empty()
}

test "whatever another program does, a step is blocked just if it's no longer possible" (
  moves: List<Move>,
  meddling: List<Move>,
) {
  steps = Script.of_possible((moves + moves).map(step_of)).steps
  half = steps.size / 2
  var player = new_player(), truth = Script.of_possible(steps[..half])
  player.play(steps[..half])
  var meddler = Player { scratch: io.Folder.open_to_edit("scratch"), played: truth }
  for step in meddling.map(step_of) {
    if truth.add(step) is none { meddler.play([step]) }
  }

  for step in steps[half..] {
    blocked = player.blocked.size
    player.play([step])

    // Linux accepts a rename between two links to one file, and does nothing.
    is_possible = truth.add(step) is none | some(:same_file)
    expect (player.blocked.size == blocked) == is_possible
    expect_names_of(truth, player)
  }
}

fn expect_names_of(script: Script, player: Player) {
  var kinds = Map<Text, system.FileKind>()
  for entry in player.scratch.walk("", _ => true) { kinds[entry.name] = entry.stat.kind }
  for spot in Spot.all {
    expected: system.FileKind? = script.at(location(spot.path)).map(entry => match entry.kind {
      :folder => :folder
      :file => :file
      :symlink => :link
    })

    expect kinds.get(spot.path) == expected
  }
}
