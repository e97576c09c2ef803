import unix
import ./helpers { Few }
import ./notation
import ./notices {
  file, folder, listed, new_survey, on_file, on_folder, renamed, renamed_folder, sighted,
  started_with,
}
import ./survey { Notice, Sighting }

fn lines_of(surveys: [Survey]) -> List<Text> {
  var transcript = Transcript.new()
  for survey in surveys { transcript.add(survey) }
  transcript.script.steps.map(notation.format_step)
}

// Returns the steps for some events in the top folder, and then a look at the files that are left.
fn lines_after(
  before: List<(Text, Sighting)>,
  notices: [Notice],
  after: [(Str, Sighting)],
) -> List<Text> {
  var survey = started_with(before)
  _ = survey.advance([], notices)
  _ = survey.advance(after.map(((path, sighting)) => sighted(survey, path, sighting)), [])
  lines_of([survey]).filter(line => not line.starts_with("setup"))
}

test "what's there at the start is setup" {
  link = Sighting { ..file(9), kind: :symlink("a") }
  survey =
    started_with([("a", file(7, 10, 2)), ("b", file(7, 10, 2)), ("c", link), ("d", folder(2))])
  expect lines_of([survey]) == [
    "setup create a", "setup append a 10", "setup close a", "setup link a b", "setup symlink a c",
    "setup mkdir d",
  ]
}

test "an upload keeps its pauses, and its size is shared among its writes" {
  notices = [
    Notice { ..on_file(:created, "tmp"), time: 5s },
    Notice { ..on_file(:written, "tmp"), time: 5001ms },
    Notice { ..on_file(:written, "tmp"), time: 5003ms },
    Notice { ..on_file(:closed_after_write, "tmp"), time: 5003ms },
  ]

  halves = renamed("tmp", "a", 5).map(half => Notice { ..half, time: 6s })
  expect lines_after([], notices + halves, [("a", file(7, 101))]) == [
    "create tmp",
    "+1ms append tmp 51",
    "+2ms append tmp 50",
    "close tmp",
    "+997ms rename tmp a",
  ]
}

test "what was gone before any look is inferred" {
  notices = [on_file(:created, "a"), on_file(:written, "a"), on_file(:removed, "a")]
  expect lines_after([], notices, []) == ["create a", "inferred append a 1", "remove a"]
  expect lines_after([], [notices[0], notices[2]], []) == ["inferred create a", "remove a"]
}

test "a file that's moved out and comes back is built again, since it may have changed" {
  notices = [on_file(:moved_away, "a", move_id: 5), on_file(:moved_here, "b", move_id: 6)]
  expect lines_after([("a", file(7, 5, 2))], notices, [("b", file(7, 8, 2))]) == [
    "rename a ../outside/1",
    "inferred create ../outside/2",
    "inferred append ../outside/2 8",
    "inferred close ../outside/2",
    "rename ../outside/2 b",
  ]
}

test "what a new folder got before its watch is inferred, right after the folder" {
  var survey = started_with([])
  _ = survey.advance([], [on_folder(:created, "d"), on_folder(:created, "e")])
  _ = survey.advance([listed(survey, "d", 2, [("x", file(7))])], [on_file(:removed, "x", watch: 3)])
  expect lines_of([survey]) == ["mkdir d", "inferred create d/x", "inferred close d/x", "mkdir e"]
}

test "a file that's moved to a new folder before its watch is followed there" {
  var survey = started_with([("a", file(7))])
  _ = survey.advance([], [on_folder(:created, "d"), on_file(:moved_away, "a", move_id: 5)])
  _ = survey.advance([listed(survey, "d", 2, [("x", file(7))])], [])
  _ = survey.advance([], [on_file(:removed, "x", watch: 2)])
  expect lines_of([survey])[2..] == ["mkdir d", "inferred rename a d/x", "remove d/x"]
}

test "a file that was found while it was open is closed only once" {
  var survey = started_with([])
  _ = survey.advance([], [on_folder(:created, "d")])
  looks = [listed(survey, "d", 2, [("x", file(7))])]
  _ = survey.advance(looks, [on_file(:closed_after_write, "x", watch: 2)])
  expect lines_of([survey]) == ["mkdir d", "inferred create d/x", "close d/x"]
}

test "a folder that's moved in is built outside first" {
  var survey = started_with([])
  _ = survey.advance([], [on_folder(:moved_here, "d", move_id: 5)])
  _ = survey.advance([listed(survey, "d", 2, [("x", folder(3))])], [])
  _ = survey.advance([listed(survey, "d/x", 3, [])], [])
  _ = survey.advance([], [on_folder(:moved_away, "d", move_id: 6)])
  expect lines_of([survey]) == [
    "inferred mkdir ../outside/1",
    "inferred mkdir ../outside/1/x",
    "rename ../outside/1 d",
    "rename d ../outside/2",
  ]
}

// Returns the steps between two surveys that saw no events.
fn gap(before: List<(Text, Sighting)>, after: List<(Text, Sighting)>) -> List<Text> {
  lines_of([started_with(before), started_with(after)])
    .filter(line => not line.starts_with("setup"))
}

test "a gap in which nothing changed has no steps" {
  entries: List<(Text, Sighting)> = [("a", file(7, 5, 2)), ("b", file(7, 5, 2)), ("d", folder(2))]
  expect gap(entries, entries).is_empty()
}

test "what changed in a gap is inferred" {
  before: List<(Text, Sighting)> = [("a", file(7, 5))]
  expect gap(before, []) == ["inferred remove a"]
  expect gap(before, [("b", file(7, 5))]) == ["inferred rename a b"]
  expect gap(before, [("a", file(7, 8))]) == ["inferred append a 3", "inferred close a"]
  expect gap(before, [("a", file(7, 2))]) == ["inferred truncate a 2", "inferred close a"]
  expect gap(before, [("a", folder(7))]) == ["inferred rename a ../outside/1", "inferred mkdir a"]
  expect gap(before, [("a", file(8))])
    == ["inferred remove a", "inferred create a", "inferred close a"]
  expect gap(before, [("0", file(7, 5, 2)), ("a", file(7, 5, 2))]) == ["inferred link a 0"]
}

test "a file that has other names gets its new size, even if its old name went in the gap" {
  expect gap([("a", file(7, 5, 2))], [("b", file(7, 8, 2))])
    == ["inferred append a 3", "inferred close a", "inferred link a b", "inferred remove a"]
}

test "two names that were swapped in a gap go by way of the outside" {
  expect gap([("a", file(7)), ("b", file(8))], [("a", file(8)), ("b", file(7))])
    == ["inferred rename a ../outside/1", "inferred rename b a", "inferred rename ../outside/1 b"]
}

test "what was set aside in a gap, and didn't turn up, isn't taken for a newer file" {
  var first = started_with([("d", folder(2))]), second = started_with([("d", file(8))])
  _ = first.advance([listed(first, "d", 2, [("x", file(7))])], [])
  _ = second.advance([], [on_file(:created, "new"), on_file(:closed_after_write, "new")])
  _ = second.advance([sighted(second, "new", file(7))], [])
  expect lines_of([first, second]).last_items(2) == ["create new", "close new"]
}

test "a folder that wasn't listed after a gap keeps what it had" {
  var first = started_with([("d", folder(2))])
  _ = first.advance([listed(first, "d", 2, [("x", file(7))])], [])
  var second = started_with([("d", folder(2))])
  expect lines_of([first, second]) == lines_of([first])

  _ = second.advance([], [on_folder(:removed, "d")])
  expect lines_of([first, second]).last_items(2) == ["inferred remove d/x", "remove d"]
}

test "what the script has in the way of a rename is removed by inferred steps" {
  twins: List<(Text, Sighting)> = [("a", file(7, 0, 2)), ("b", file(7, 0, 2))]
  expect lines_after(twins, renamed("a", "b", 5), []) == ["inferred remove b", "rename a b"]

  folders: List<(Text, Sighting)> = [("d", folder(2)), ("e", folder(3))]
  var first = started_with(folders), second = started_with(folders)
  _ = first.advance([listed(first, "d", 2, [("x", file(7))])], [])
  _ = second.advance([], renamed_folder("e", "d", 5))
  expect lines_of([first, second]).last_items(3)
    == ["inferred remove d/x", "inferred remove d", "rename e d"]
}

data Rumor { kind: unix.ChangeKind, watch: Few, name: Few, is_folder: Bool, move_id: Few }
data Glimpse { inode: Few, size: Few, links: Few, kind: survey.Kind }
data Turn { glimpses: List<(Glimpse, Few, List<(Few, Glimpse)>)>, rumors: List<Rumor> }

fn Glimpse.sighting(self) -> Sighting { Sighting { ..file(@inode, @size, @links), kind: @kind } }

// Each step goes through `Script.add`, and the transcript panics if one is refused.
test "whatever the events and the looks say, the steps can be performed" (turns: List<Turn>) {
  var transcript = Transcript.new(), current = started_with([])
  for turn in turns {
    var looks = List<survey.Look>()
    for index, question in current.questions() {
      (glimpse, watch, entries) = turn.glimpses.get(index) else break
      if question.is_folder {
        by_name = Map.of(entries, ((name, entry)) => ("{name}", entry.sighting()))
        looks.push(listed(current, question.path, watch, by_name.map((name, seen) => (name, seen))))
      } else if glimpse.kind is not :folder {
        looks.push(sighted(current, question.path, glimpse.sighting()))
      }
    }

    notices = turn.rumors.map(rumor => if rumor.is_folder {
      on_folder(rumor.kind, "{rumor.name}", rumor.watch, rumor.move_id)
    } else {
      on_file(rumor.kind, "{rumor.name}", rumor.watch, rumor.move_id)
    })

    if current.advance(looks, notices) is not none {
      transcript.add(current)
      current = new_survey()
    }
  }

  transcript.add(current)
}
