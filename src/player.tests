import system { Disks, FakeDisk }
import ./notation
import ./samples { Move, Spot, location, step_of }

with Fs, Disk, Disks, FileInfo, FileControl = FakeDisk.new()

fn new_player() -> Player {
  io.make_folders("scratch")
  Player.new("scratch")
}

fn play_text(text: Str) -> Player {
  var player = new_player()
  player.play(notation.parse(text).steps)
  player
}

test "writes are made with filler, and a file stays open through a rename" {
  _ = play_text("create a\nappend a 7\nrename a b\nappend b 16\noverwrite b 6\ntruncate b 22")
  expect io.read_text("scratch/watched/b") == "step 5 step 4 filler\ns"
  expect Fs.open_count() == 0
}

test "a large write has its whole size" {
  _ = play_text("create a\nappend a 2500000")
  expect io.stat("scratch/watched/a")?.size == 2_500_000
}

test "pauses are kept" {
  var player = new_player()
  start = Clock.monotonic()
  player.play(notation.parse("+1500ms mkdir a\n+0.25ms mkdir b").steps)
  expect Clock.monotonic() - start == 1501ms  // A test's timer rounds up to a millisecond.
}

test "a step that another program has made impossible is noted, and the rest go on" {
  steps = notation.parse("create a\nrename a b\nclose b\nmkdir c").steps
  var player = new_player()
  player.play(steps[..1])
  io.remove("scratch/watched/a")
  player.play(steps[1..])
  expect player.blocked == steps[1..3] and io.list_names("scratch/watched") == ["c"]
}

test "a link that's put in place of a folder isn't followed" {
  steps = notation.parse("mkdir a\ncreate a/x").steps
  var player = new_player()
  player.play(steps[..1])
  io.make_folders("precious")
  io.remove("scratch/watched/a")
  file_details.make_symlink("../../precious", "scratch/watched/a")
  player.play(steps[1..])
  expect player.blocked == steps[1..] and io.list_names("precious").is_empty()
}

test "a full disk is a failure" {
  Fs.free_bytes = 100
  expect play_text("create a\nappend a 100000") fails io.Error { reason: :full, .. }
}

test "whatever a script accepts can be performed, and leaves what it says" (moves: List<Move>) {
  script = Script.of_possible(moves.map(step_of))
  var player = new_player()
  player.play(script.steps)
  expect player.blocked.is_empty()

  var kinds = Map<Text, system.FileKind>()
  for entry in player.scratch.walk("", _ => true) { kinds[entry.name] = entry.stat.kind }
  for spot in Spot.all {
    expected: system.FileKind? = script.at(location(spot.path)).map(entry => match entry.kind {
      :folder => :folder
      :file => :file
      :symlink => :link
    })

    expect kinds.get(spot.path) == expected
  }
}
