import ./notation
import ./notices { file, folder, listed, on_file, on_folder, sighted, started_with }
import ./survey { Notice, Sighting }

fn lines_of(surveys: [Survey]) -> List<Text> {
  var transcript = Transcript.new()
  for survey in surveys { transcript.add(survey) }
  transcript.script.steps.map(notation.format_step)
}

// Returns the steps for some events in the top folder, and then a look at the files that are left.
fn lines_after(
  before: List<(Text, Sighting)>,
  notices: [Notice],
  after: [(Str, Sighting)],
) -> List<Text> {
  var survey = started_with(before)
  _ = survey.advance([], notices)
  _ = survey.advance(after.map(((path, sighting)) => sighted(survey, path, sighting)), [])
  lines_of([survey]).filter(line => not line.starts_with("setup"))
}

test "what's there at the start is setup" {
  link = Sighting { ..file(9), kind: :symlink("a") }
  survey =
    started_with([("a", file(7, 10, 2)), ("b", file(7, 10, 2)), ("c", link), ("d", folder(2))])
  expect lines_of([survey]) == [
    "setup create a", "setup append a 10", "setup close a", "setup link a b", "setup symlink a c",
    "setup mkdir d",
  ]
}

test "an upload keeps its pauses, and its size is shared among its writes" {
  notices = [
    Notice { ..on_file(:created, "tmp"), time: 5s },
    Notice { ..on_file(:written, "tmp"), time: 5001ms },
    Notice { ..on_file(:written, "tmp"), time: 5003ms },
    Notice { ..on_file(:closed_after_write, "tmp"), time: 5003ms },
    Notice { ..on_file(:moved_away, "tmp", move_id: 5), time: 6s },
    Notice { ..on_file(:moved_here, "a", move_id: 5), time: 6s },
  ]

  expect lines_after([], notices, [("a", file(7, 101))]) == [
    "create tmp",
    "+1ms append tmp 51",
    "+2ms append tmp 50",
    "close tmp",
    "+997ms rename tmp a",
  ]
}

test "writes that don't add to a file" {
  write = on_file(:written, "a")
  before: List<(Text, Sighting)> = [("a", file(7, 50))]
  expect lines_after(before, [write], [("a", file(7, 50))]) == ["overwrite a 50"]
  expect lines_after(before, [write], [("a", file(7, 20))]) == ["truncate a 20"]
  expect lines_after(before, [write, write], [("a", file(7, 20))])
    == ["truncate a 0", "append a 20"]
}

test "what was gone before any look is inferred" {
  notices = [on_file(:created, "a"), on_file(:written, "a"), on_file(:removed, "a")]
  expect lines_after([], notices, []) == ["create a", "inferred append a 1", "remove a"]
  expect lines_after([], [notices[0], notices[2]], []) == ["inferred create a", "remove a"]
}

test "a hard link is told from a new file, even one that reuses an inode" {
  before: List<(Text, Sighting)> = [("a", file(7, 5))]
  created = on_file(:created, "b")
  expect lines_after(before, [created], [("b", file(7, 5, 2))]) == ["link a b"]
  expect lines_after(before, [on_file(:removed, "a"), created], [("b", file(7))])
    == ["remove a", "create b"]
  expect lines_after(before, [created], [("b", file(8, 5, 2))])[3] == "inferred link ../outside/1 b"
}

test "what a new folder got before its watch is inferred, right after the folder" {
  var survey = started_with([])
  _ = survey.advance([], [on_folder(:created, "d"), on_folder(:created, "e")])
  _ = survey.advance([listed(survey, "d", 2, [("x", file(7))])], [on_file(:removed, "x", watch: 3)])
  expect lines_of([survey]) == ["mkdir d", "inferred create d/x", "inferred close d/x", "mkdir e"]
}

test "a folder that's moved in is built outside first" {
  var survey = started_with([])
  _ = survey.advance([], [on_folder(:moved_here, "d", move_id: 5)])
  _ = survey.advance([listed(survey, "d", 2, [("x", folder(3))])], [])
  _ = survey.advance([listed(survey, "d/x", 3, [])], [])
  _ = survey.advance([], [on_folder(:moved_away, "d", move_id: 6)])
  expect lines_of([survey]) == [
    "inferred mkdir ../outside/1",
    "inferred mkdir ../outside/1/x",
    "rename ../outside/1 d",
    "rename d ../outside/2",
  ]
}
