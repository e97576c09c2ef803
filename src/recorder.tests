import file_details
import sim
import system { Disks, FakeDisk, FakeLog }
import unix { FakeWatch }
import ./helpers { Few, line_without_pause, new_player }
import ./notation
import ./samples { Move, step_of }
import ./steps { Step }

with Fs, Disk, Disks, FileInfo, FileControl = FakeDisk.new(),
  Watch = FakeWatch.new(),
  Log = FakeLog.new()

const no_clutter = Clutter {}

// Records the folder live/watched while the script is played in it.
fn record(script: Script, clutter: Clutter = no_clutter) -> Script {
  setup_size = script.steps.count(step => step.origin is :setup)
  var player = new_player("live")
  player.play(script.steps[..setup_size])
  (_, recorded) = tasks.all(
    () => {
      _ = tasks.sleep(1s)
      player.play(script.steps[setup_size..])
    },
    () => {
      var recorder = Recorder.start("live/watched", clutter)
      tasks.limit_waits(1h, () => recorder.follow())
      recorder.into_script()
    },
  )
  recorded
}

test "steps with time between them are recorded as they were" {
  text = """
    setup mkdir old
    setup create old/a
    setup append old/a 5
    setup close old/a
    mkdir d
    +20ms create d/tmp
    +30ms append d/tmp 5000
    +20ms rename d e
    +20ms append e/tmp 7
    +20ms close e/tmp
    +20ms link e/tmp e/form
    +20ms remove e/tmp
    +20ms symlink e/form latest
    +20ms rename e/form old/a
    +20ms rename old ../outside/1

    """
  expect notation.format(record(notation.parse(text))) == text
}

test "contents aren't recorded, and the folder isn't changed" {
  io.make_folders("up")
  io.save("up/form", "secret")
  changes = Fs.changes_tried
  recorded = notation.format(Recorder.start("up", no_clutter).into_script())
  expect recorded == "setup create form\nsetup append form 6\nsetup close form\n"
  expect Fs.changes_tried == changes
}

test "all that's there at the start is setup, however deep it is" {
  io.make_folders("up")
  io.Folder.open_to_edit("up").make_folders(List.filled(150, "d").join("/"))
  recorded = Recorder.start("up", no_clutter).into_script()
  expect recorded.steps.size == 150 and recorded.steps.all(step => step.origin is :setup)
}

test "the last survey finds a change that had no event, at any depth" {
  io.make_folders("up")
  var recorder = Recorder.start("up", no_clutter)
  depth = each(1, 99, 100, 101, 250)
  Fs.write_file("up/{"d/".repeat(depth)}form", "")
  tasks.limit_waits(1s, () => recorder.follow())
  expect recorder.into_script().steps.size == depth + 2
}

test "a link to a place inside the folder is made relative, and others keep their targets" {
  io.make_folders("up/d")
  file_details.make_symlink("/here/up/form", "up/d/inside")
  file_details.make_symlink("/here/form", "up/d/outside")
  lines =
    notation.format(Recorder.start("up", no_clutter).into_script()).lines().map(line => copy line)
  expect lines.sorted()
    == ["setup mkdir d", "setup symlink ../form d/inside", "setup symlink /here/form d/outside"]
}

// The current folder is /here. Both alias and other lead to the recorded one, and site to /here.
test "however it's spelled, a target is made relative if it goes through the real or the given path" {
  var player = new_player("live")
  for name in ["alias", "other"] { file_details.make_symlink("live/watched", "./{name}") }
  file_details.make_symlink(".", "site")
  name = each("alias", "site/live/watched", "site/alias")
  given =
    each("", "./", "/here/", "../here/", "../../here/", "//here/") + name + each("", "/", "/.")
  inside: List<Text> = [
    "/here/{name}",
    "/here/live/watched",
    "/here/./{name}/",
    "//here//{name}",
    "/here/../here/{name}",
  ]
  apart: List<Text> = [
    "/here/other",
    "/here/{name}2",
    "/no/here/{name}",
    "/{name}",
    "here/{name}",
    "/here/site/../{name}",
  ]
  folder = each(inside + apart)
  player.play(notation.parse("mkdir d\nsymlink {folder}/f d/link").steps)

  target = if inside.has(folder) { "../f" } else { "{folder}/f" }
  expect notation.format(Recorder.start(system.any_path(given), no_clutter).into_script())
    == "setup mkdir d\nsetup symlink {target} d/link\n"
}

test "a recording that meets a contradiction goes on, and infers what it missed" {
  io.make_folders("up")
  var recorder = Recorder.start("up", no_clutter)
  Watch.read.answer_next(:ok([unix.Change { id: 1, kind: :removed, name: "unknown" }]))
  Fs.files["up/missed"] = []
  (_, _) = tasks.all(
    () => tasks.limit_waits(2s, () => recorder.follow()),
    () => {
      _ = tasks.sleep(1s)
      io.make_folders("up/later")
    },
  )

  expect recorder.into_script().steps.map(line_without_pause)
    == ["inferred create missed", "inferred close missed", "mkdir later"]
}

test "a folder that can't be watched is reported, and the rest is recorded" {
  io.make_folders("up/d/e")
  Fs.max_watches = 2
  recorder = Recorder.start("up", no_clutter)
  expect recorder.problems.size == 1 and Log.lines.size == 1 and Log.lines[0].contains("d/e")
  expect notation.format(recorder.into_script()) == "setup mkdir d\nsetup mkdir d/e\n"
}

test "a move into a folder that can't be watched isn't taken for a sure move out" {
  io.make_folders("up/d")
  io.save("up/a", "")
  Fs.max_watches = 1
  var recorder = Recorder.start("up", no_clutter)
  io.rename("up/a", "up/d/a")
  tasks.limit_waits(1s, () => recorder.follow())
  expect notation.format(recorder.into_script()).ends_with("\ninferred rename a ../outside/1\n")
}

// Time passes between two surveys, as it does on a real machine.
type SlowToOpen {}

SlowToOpen is Watch {
  forward add, add_tree, remove, read, close

  fn open(self) -> Watch.open {
    Sim.delay(1)
    Watch.open()
  }
}

// The recorder is still trying to watch the folder as its time runs out.
test "an event that comes as the recording ends is recorded once" {
  sim.set_max_delay(0ms)
  io.make_folders("up")
  Fs.max_watches = 1
  late = each(0..40) * 1ms
  (recorded, _) = tasks.all(
    () => with Watch = SlowToOpen {} {
      var recorder = Recorder.start("up", no_clutter)
      tasks.limit_waits(1s, () => recorder.follow())
      recorder.into_script()
    },
    () => {
      _ = tasks.sleep(995ms)
      io.make_folders("up/d")
      Fs.files["up/unreported"] = []
      _ = tasks.sleep(late)
      io.make_folders("up/late")
    },
  )
  expect recorded.steps.count(step => step.action == :mkdir(["watched", "late"])) == 1
}

test "the recording stops if the folder is removed" {
  io.make_folders("up/d")
  var recorder = Recorder.start("up", no_clutter)
  io.remove_tree("up")
  expect recorder.follow() fails Trouble { .. }
  expect notation.format(recorder.into_script()) == "setup mkdir d\nremove d\n"
}

test "however its path comes to lead elsewhere, the recording stops with only what happened" {
  sim.set_max_delay(0ms)
  for site in ["real", "other"] { io.make_folders("./{site}/up") }
  io.save("other/up/stranger", "")
  file_details.make_symlink("real", "site")
  var recorder = Recorder.start("site/up", no_clutter)
  io.make_folders("real/up/d")
  if each(true, false) { recorder.catch_up() }

  here = io.Folder.open_to_edit(".")
  (moved, replacement) = each(("real/up", "other/up"), ("real", "other"), ("site", "other"))
  here.rename(moved, "away")
  if each(true, false) { here.rename(replacement, moved) }
  expect tasks.limit_waits(1s, () => recorder.follow()) fails _
  expect notation.format(recorder.into_script()) == "mkdir d\n"
}

fn contents(scratch: Path) -> List<(Text, system.FileKind, Int)> {
  io.walk("{scratch}/watched", _ => true).map(entry => {
    (entry.name, entry.stat.kind, if entry.stat.kind is :folder { 0 } else { entry.stat.size })
  })
}

// The ignored names have no stars here, so that the check needs no matcher.
fn expect_same_end(recorded: Script, ignored: [Text] = []) {
  var player = new_player("again")
  player.play(recorded.steps)
  kept =
    contents("live").filter(((path, _, _)) => not path.split('/').any(name => ignored.has(name)))
  expect player.blocked.is_empty() and contents("again") == kept
  for step in recorded.steps {
    expect not paths_of(step).any(path => is_ignored(path, ignored))
  }
}

fn paths_of(step: Step) -> List<List<Text>> {
  match step.action {
    :mkdir(path) | :create(path) | :symlink(_, path) | :close(path) | :remove(path) => [path]
    :append(path, _) | :overwrite(path, _) | :truncate(path, _) => [path]
    :link(from, to) | :rename(from, to) => [from, to]
  }
}

fn is_ignored(path: [Text], ignored: [Text]) -> Bool {
  path[0] == steps.watched and path[1..].any(name => ignored.has(name))
}

fn script_of(moves: [(Move, Bool)]) -> Script {
  Script.of_possible(moves.map(((move, is_paused)) => {
    Step { ..step_of(move), pause: if is_paused { 20ms } else { 0s } }
  }))
}

test "a replay ends as the recorded folder did" (moves: List<(Move, Bool)>) {
  expect_same_end(record(script_of(moves)))
}

test "whatever happened while events were lost is inferred" (before: List<Move>, lost: List<Move>) {
  kept = Script.of_possible(before.map(step_of)).steps
  script = Script.of_possible(kept + lost.map(step_of))
  var player = new_player("live")
  player.play(kept)
  var recorder = Recorder.start("live/watched", no_clutter)
  Watch.read.answer_next(:ok([unix.Change { id: -1, kind: :events_lost }]))
  player.play(script.steps[kept.size..])
  tasks.limit_waits(1s, () => recorder.follow())

  recorded = recorder.into_script()
  expect recorded.steps.all(step => step.origin is not :observed)
  expect_same_end(recorded)
}

test "the halves of a rename are joined, even if they're read apart" {
  io.make_folders("up")
  io.save("up/a", "")
  var recorder = Recorder.start("up", no_clutter)
  Watch.read.answer_next(:ok([unix.Change { id: 1, kind: :moved_away, name: "a", move_id: 9 }]))
  Watch.read.answer_next(:canceled)
  Watch.read.answer_next(:ok([unix.Change { id: 1, kind: :moved_here, name: "b", move_id: 9 }]))
  recorder.round()
  expect notation.format(recorder.into_script()).ends_with("\nrename a b\n")
}

test "a rename that stalls between its halves is waited for, by reading its folder" {
  sim.set_max_delay(0ms)
  io.make_folders("up")
  io.save("up/a", "")
  var recorder = Recorder.start("up", no_clutter)
  Watch.emit(1, :moved_away, false, 9, "a")
  with FileInfo = EndsRenameOnRead {} { recorder.round() }
  expect notation.format(recorder.into_script()).ends_with("\nrename a b\n")
}

// Reading a folder waits for its lock, and by then the rename's second half has been queued.
type EndsRenameOnRead {}

EndsRenameOnRead is FileInfo {
  forward stat,
    stat_of,
    id_of,
    open_parent,
    read_folder,
    read_link_in,
    disk_space,
    get_attribute,
    read_attributes,
    check_access,
    has_writer_in,
    real_path_of,
    take_cause,
    forget_causes,
    are_new_files_private

  fn read_names(self, folder: system.OpenFile, start: Bool) -> FileInfo.read_names {
    Watch.emit(1, :moved_here, false, 9, "b")
    FileInfo.read_names(folder, start)
  }
}

test "files on two disks aren't the same file, even if they have the same inode" {
  io.save("a", "")
  metadata = file_details.metadata("a", follow: false) else panic("it was saved")
  expect identity_of(metadata)
    != identity_of(unix.Metadata { ..metadata, device: metadata.device + 1 })
}

test "whatever two names are exchanged, what happens next is recorded under the right name" {
  sim.set_max_delay(0ms)
  made = ["a", "d/b"].map(name => {
    each("create {name}", "mkdir {name}", "mkdir {name}\ncreate {name}/x")
  })

  var player = new_player("live")
  player.play(notation.parse("mkdir d\n{made.join("\n")}").steps)
  var recorder = Recorder.start("live/watched", no_clutter)
  top = io.Folder.open_to_edit("live/watched")
  expect top.swap("a", "d/b", durable: false)
  recorder.catch_up()

  paths =
    ["a", "d/b"].map(name => if top.stat(name)?.kind == :folder { "{name}/y" } else { copy name })
  for path in paths { top.open_to_write(path, durable: false).close() }
  recorder.catch_up()
  closes = recorder.into_script().steps
    .filter(step => { step.origin is :observed and step.action is :close(_) })

  expect closes.map(line_without_pause) == paths.map(path => "close {path}")
}

test "however folders come and go, the recorder keeps a watch on just those that are there" (
  turns: List<(Move, Bool)>,
) {
  sim.set_max_delay(0ms)
  var truth = notation.parse("mkdir a\nmkdir a/a\nmkdir b"), player = new_player("live")
  player.play(truth.steps)
  var recorder = Recorder.start("live/watched", no_clutter)
  leaving: List<(Move, Bool)> = [(:rename(each(:a, :a_a, :b), :out), each(true, false))]
  for (move, has_round) in turns + leaving + turns {
    if truth.add(step_of(move)) is none { player.play([step_of(move)]) }
    if has_round { recorder.round() }
  }

  recorder.catch_up()
  expect Fs.watch_count_() == 1 + contents("live").count(((_, kind, _)) => kind is :folder)
  tasks.limit_waits(1s, () => recorder.follow())
  expect_same_end(recorder.into_script())
}

// While the recorder waits to be sure of a real move out, it reads the first half of a rename.
test "a rename whose halves are read in two rounds doesn't pass for a move out and a move in" {
  sim.set_max_delay(0ms)
  io.make_folders("up")
  for name in ["a", "c"] { io.save("up/{name}", "") }
  var recorder = Recorder.start("up", no_clutter)
  io.rename("up/c", "elsewhere")
  io.rename("up/a", "up/b")
  recorder.round_with_a_stalled_rename()
  recorder.round()
  unmarked = recorder.into_script().steps.filter(step => step.origin is :observed)
  expect unmarked.map(notation.format_step) == ["rename c ../outside/1"]
}

// If the last change was a rename, its second half only comes after the round's last read. That
// takes a first half, since a source with no watch gets listed, which waits for the rename to end.
fn Recorder.round_with_a_stalled_rename(edit self) {
  @read_events()
  last = @notices.find_last_where(notice => notice.change.kind is not :watch_ended)
  late = if last is some(at) and at > 0 and are_halves(@notices[at - 1], @notices[at]) {
    @notices.split_off(at)
  } else {
    []
  }

  @round()
  @notices.append(late)
}

fn are_halves(first: Notice, second: Notice) -> Bool {
  second.change.kind is :moved_here and first.change.move_id == second.change.move_id
}

// A turn changes the folder, gives the recorder a round, parts a rename between two rounds, or
// loses all but the first few of the events that are waiting.
type Turn = act(Move) | round | stall | overflow(kept: Few)

const furnished = """
  mkdir a
  mkdir a/a
  create a/b
  append a/b 5
  create c
  mkdir ../outside/a
  create ../outside/a/a
  """

// Says how a step changes the names in the watched folder, as far as an event can tell.
fn change_of_names(step: Step, ignored: [Text]) -> Text? {
  match step.action {
    :mkdir(path) => "made the folder {shown(path, ignored)}"
    :create(path) | :link(_, path) | :symlink(_, path) => "made {shown(path, ignored)}"
    :rename(from, to) => "moved {shown(from, ignored)} to {shown(to, ignored)}"
    :remove(path) => "removed {shown(path, ignored)}"
    :append(_, _) | :overwrite(_, _) | :truncate(_, _) | :close(_) => none
  }
}

fn shown(path: [Text], ignored: [Text]) -> Text {
  if path[0] == steps.outside or is_ignored(path, ignored) { "outside" } else { path.join("/") }
}

test "however late the recorder is, a change of names that has no mark really happened" (
  turns: List<Turn>,
) {
  expect_true_recording(turns, [])
}

test "however late the recorder is, it leaves out just the clutter" (turns: List<Turn>) {
  expect_true_recording(turns, [each("a", "b", "c")])
}

fn expect_true_recording(turns: [Turn], ignored: [Text]) {
  // A read that's delayed says that no event is waiting when one is, which Linux never does.
  sim.set_max_delay(0ms)

  var truth = notation.parse(furnished), player = new_player("live")
  player.play(truth.steps)
  setup_size = truth.steps.size
  var recorder = Recorder.start("live/watched", Clutter { patterns: ignored })

  // A move that isn't possible at first may be the next time around.
  for turn in turns + turns + turns {
    match turn {
      :act(move) => if truth.add(step_of(move)) is none { player.play([step_of(move)]) }
      :round => recorder.round()
      :stall => {
        recorder.round_with_a_stalled_rename()
        recorder.round()
      }
      :overflow(kept) => {
        recorder.read_events()
        recorder.notices.truncate(kept)
        Watch.read.answer_next(:ok([unix.Change { id: -1, kind: :events_lost }]))
        recorder.round()
      }
    }
  }

  tasks.limit_waits(1s, () => recorder.follow())
  recorded = recorder.into_script()
  var happened = truth.steps[setup_size..].filter_map(step => change_of_names(step, ignored))
  for change in recorded.steps
      .filter(step => step.origin is :observed)
      .filter_map(step => change_of_names(step, ignored)) {
    expect happened.has(change)
    if happened.find(change) is some(at) { happened.remove_range(0, at + 1) }
  }

  expect_same_end(recorded, ignored)
}

// Returns the lines that are recorded after the setup. A script's own names are no clutter.
fn live_lines(text: Str) -> List<Text> {
  sim.set_max_delay(0ms)
  clutter = Clutter { patterns: ["*.tmp", "cache", "watched", "outside", "1"] }
  record(notation.parse(text), clutter).steps
    .filter(step => step.origin is not :setup)
    .map(notation.format_step)
}

test "time passes while clutter is busy" {
  text = """
    create log.tmp
    +20ms create a
    +20ms append log.tmp 5
    +20ms mkdir cache
    +20ms create cache/b
    +20ms symlink a link.tmp
    +20ms symlink log.tmp link
    +20ms remove log.tmp
    +20ms close a
    """
  expect live_lines(text) == ["create a", "+100ms symlink log.tmp link", "+40ms close a"]
}

test "a file that's renamed from an ignored name moves in, and one that's renamed to it moves out" {
  hidden = each("a.tmp", "cache/a")
  text = """
    setup mkdir cache
    create {hidden}
    +20ms append {hidden} 5
    +20ms close {hidden}
    +20ms rename {hidden} a
    +20ms rename a {hidden}
    +20ms append {hidden} 5
    """
  expect live_lines(text) == [
    "inferred create ../outside/1",
    "inferred append ../outside/1 5",
    "inferred close ../outside/1",
    "rename ../outside/1 a",
    "+20ms rename a ../outside/2",
  ]
}

test "a folder is followed for just as long as its name isn't ignored" {
  text = """
    setup mkdir cache
    setup create cache/a
    setup create cache/b.tmp
    rename cache d
    +20ms remove d/a
    +20ms rename d cache
    +20ms create cache/c
    """
  expect live_lines(text) == [
    "inferred mkdir ../outside/1",
    "inferred create ../outside/1/a",
    "inferred close ../outside/1/a",
    "rename ../outside/1 d",
    "+20ms remove d/a",
    "+20ms rename d ../outside/2",
  ]
}

test "an ignored folder needs no watch" {
  io.make_folders("up/cache/d")
  Fs.max_watches = 1
  var recorder = Recorder.start("up", Clutter { patterns: ["cache*"] })
  io.make_folders("up/cache2")
  tasks.limit_waits(1s, () => recorder.follow())
  expect recorder.problems.is_empty() and recorder.into_script().steps.is_empty()
}

// The names below a folder whose metadata has been asked for so far.
fn examined_names() -> List<Text> {
  FileInfo.stat.calls.filter_map(call => {
    if call.args.at is :below(_, name) { name.utf8_lossy() } else { none }
  })
}

test "an ignored name is never examined, whether it's listed or has an event" {
  for path in ["form", "a.tmp", "d/b.tmp"] { Fs.write_file("up/{path}", "") }
  var recorder = Recorder.start("up", Clutter { patterns: ["*.tmp"] })
  for name in ["photo", "c.tmp"] { io.open_to_write("up/{name}", durable: false).close() }
  tasks.limit_waits(1s, () => recorder.follow())
  expect examined_names().has("form") and examined_names().has("photo")
  expect not examined_names().any(name => name.ends_with(".tmp"))
}

test "the recording stops if the folder is removed, even if every name is ignored" {
  io.make_folders("up/d")
  var recorder = Recorder.start("up", Clutter { patterns: ["*"] })
  io.remove_tree("up")
  expect recorder.follow() fails Trouble { .. }
}

test "after an exchange with an ignored name, the other name is still followed" {
  sim.set_max_delay(0ms)
  io.make_folders("up")
  for name in ["a", "a.tmp"] { io.save("up/{name}", "") }
  var recorder = Recorder.start("up", Clutter { patterns: ["*.tmp"] })
  top = io.Folder.open_to_edit("up")
  (first, second) = each(("a", "a.tmp"), ("a.tmp", "a"))
  expect top.swap(first, second, durable: false)
  recorder.catch_up()
  top.open_to_write("a", durable: false).close()
  recorder.catch_up()
  expect recorder.into_script().steps.last() is some(Step { action, origin: :observed, .. })
    and action == :close(["watched", "a"])
}

// The last survey would hide a step that's missing, so this compares the steps themselves.
test "if the recorder keeps up, each rename and removal of a recorded name is a step" (
  moves: List<Move>,
) {
  sim.set_max_delay(0ms)
  ignored: List<Text> = [each("b", "c")]
  var truth = notation.parse(furnished), player = new_player("live"), expected = List<Text>()
  player.play(truth.steps)
  var recorder = Recorder.start("live/watched", Clutter { patterns: ignored })
  for step in (moves + moves).map(step_of) {
    if truth.add(step) is not none { continue }
    player.play([step])
    recorder.catch_up()
    if paths_of(step).any(path => shown(path, ignored) != "outside") {
      if rename_or_removal(step, ignored) is some(change) { expected.push(change) }
    }
  }

  unmarked = recorder.into_script().steps.filter(step => step.origin is :observed)
  expect unmarked.filter_map(step => rename_or_removal(step, ignored)) == expected
}

fn rename_or_removal(step: Step, ignored: [Text]) -> Text? {
  if step.action is :rename(_, _) | :remove(_) { change_of_names(step, ignored) } else { none }
}
