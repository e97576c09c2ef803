import unix
import ./helpers { Few }
import ./notation
import ./notices {
  file, folder, listed, new_survey, on_file, on_folder, renamed, renamed_folder, sighted,
  started_with,
}
import ./survey { Notice, Sighting }

fn lines_of(surveys: [Survey]) -> List<Text> {
  var transcript = Transcript.new()
  for survey in surveys { transcript.add(survey) }
  transcript.script.steps.map(notation.format_step)
}

// Returns the steps for some events in the top folder, and then a look at the files that are left.
fn lines_after(
  before: List<(Text, Sighting)>,
  notices: [Notice],
  after: [(Str, Sighting)],
) -> List<Text> {
  var survey = started_with(before)
  _ = survey.advance([], notices)
  _ = survey.advance(after.map(((path, sighting)) => sighted(survey, path, sighting)), [])
  lines_of([survey]).filter(line => not line.starts_with("setup"))
}

test "what's there at the start is setup" {
  link = Sighting { ..file(9), kind: :symlink("a") }
  survey =
    started_with([("a", file(7, 10, 2)), ("b", file(7, 10, 2)), ("c", link), ("d", folder(2))])
  expect lines_of([survey]) == [
    "setup create a", "setup append a 10", "setup close a", "setup link a b", "setup symlink a c",
    "setup mkdir d",
  ]
}

test "an upload keeps its pauses, and its size is shared among its writes" {
  notices = [
    Notice { ..on_file(:created, "tmp"), time: 5s },
    Notice { ..on_file(:written, "tmp"), time: 5001ms },
    Notice { ..on_file(:written, "tmp"), time: 5003ms },
    Notice { ..on_file(:closed_after_write, "tmp"), time: 5003ms },
  ]

  halves = renamed("tmp", "a", 5).map(half => Notice { ..half, time: 6s })
  expect lines_after([], notices + halves, [("a", file(7, 101))]) == [
    "create tmp",
    "+1ms append tmp 51",
    "+2ms append tmp 50",
    "close tmp",
    "+997ms rename tmp a",
  ]
}

test "writes that don't add to a file" {
  write = on_file(:written, "a")
  before: List<(Text, Sighting)> = [("a", file(7, 50))]
  expect lines_after(before, [write], [("a", file(7, 50))]) == ["overwrite a 50"]
  expect lines_after([("a", file(7, 9000))], [write], [("a", file(7, 9000))])
    == ["overwrite a 4096"]
  expect lines_after(before, [write], [("a", file(7, 20))]) == ["truncate a 20"]
  expect lines_after(before, [write, write], [("a", file(7, 20))])
    == ["truncate a 0", "append a 20"]
}

test "a look that came before a write isn't taken for the size after it" {
  var survey = started_with([])
  _ = survey.advance([], [on_file(:created, "a")])
  _ = survey.advance([sighted(survey, "a", file(7, 0))], [on_file(:written, "a")])
  _ = survey.advance([], [on_file(:removed, "a")])
  expect lines_of([survey]) == ["create a", "inferred append a 1", "remove a"]
}

test "a file that's written as it's first seen already had its bytes" {
  var survey = new_survey()
  _ = survey.advance([listed(survey, "", 1, [("up", file(7, 5000))])], [on_file(:written, "up")])
  _ = survey.advance([sighted(survey, "up", file(7, 5000))], [])
  expect lines_of([survey])
    == ["setup create up", "setup append up 4999", "setup close up", "inferred append up 1"]
}

test "a file that's written as soon as it has moved in doesn't arrive empty" {
  notices = [
    on_file(:moved_here, "a", move_id: 5),
    on_file(:written, "a"),
    on_file(:closed_after_write, "a"),
  ]

  expect lines_after([], notices, [("a", file(7, 50_005))]) == [
    "inferred create ../outside/1",
    "inferred append ../outside/1 50004",
    "rename ../outside/1 a",
    "inferred append a 1",
    "close a",
  ]
}

test "a write through one link doesn't change the size that another had before it" {
  var survey = started_with([("a", file(7, 3, 2)), ("b", file(7, 3, 2))])
  _ = survey.advance([], [on_file(:written, "b")])
  _ = survey.advance([sighted(survey, "b", file(7, 103, 2))], renamed("a", "c", 5))
  _ = survey.advance([sighted(survey, "c", file(7, 103, 2))], [])
  lines = lines_of([survey])
  expect lines[1] == "setup append a 3" and lines[4..] == ["append b 100", "rename a c"]
}

test "a write that a rename hid is found if the file is still open" {
  var survey = started_with([("a", file(7))])
  _ = survey.advance([], [on_file(:written, "a")])
  _ = survey.advance([sighted(survey, "a", file(7, 10))], [])
  _ = survey.advance([], renamed("a", "b", 5))
  _ = survey.advance([sighted(survey, "b", file(7, 20))], [])
  expect lines_of([survey])[2..] == ["append a 20", "rename a b"]
}

test "what was gone before any look is inferred" {
  notices = [on_file(:created, "a"), on_file(:written, "a"), on_file(:removed, "a")]
  expect lines_after([], notices, []) == ["create a", "inferred append a 1", "remove a"]
  expect lines_after([], [notices[0], notices[2]], []) == ["inferred create a", "remove a"]
}

test "a file that's moved out and comes back is built again, since it may have changed" {
  notices = [on_file(:moved_away, "a", move_id: 5), on_file(:moved_here, "b", move_id: 6)]
  expect lines_after([("a", file(7, 5, 2))], notices, [("b", file(7, 8, 2))]) == [
    "rename a ../outside/1",
    "inferred create ../outside/2",
    "inferred append ../outside/2 8",
    "inferred close ../outside/2",
    "rename ../outside/2 b",
  ]
}

test "what a new folder got before its watch is inferred, right after the folder" {
  var survey = started_with([])
  _ = survey.advance([], [on_folder(:created, "d"), on_folder(:created, "e")])
  _ = survey.advance([listed(survey, "d", 2, [("x", file(7))])], [on_file(:removed, "x", watch: 3)])
  expect lines_of([survey]) == ["mkdir d", "inferred create d/x", "inferred close d/x", "mkdir e"]
}

test "a file that's moved to a new folder before its watch is followed there" {
  var survey = started_with([("a", file(7))])
  _ = survey.advance([], [on_folder(:created, "d"), on_file(:moved_away, "a", move_id: 5)])
  _ = survey.advance([listed(survey, "d", 2, [("x", file(7))])], [])
  _ = survey.advance([], [on_file(:removed, "x", watch: 2)])
  expect lines_of([survey])[2..] == ["mkdir d", "inferred rename a d/x", "remove d/x"]
}

test "a file that was found while it was open is closed only once" {
  var survey = started_with([])
  _ = survey.advance([], [on_folder(:created, "d")])
  looks = [listed(survey, "d", 2, [("x", file(7))])]
  _ = survey.advance(looks, [on_file(:closed_after_write, "x", watch: 2)])
  expect lines_of([survey]) == ["mkdir d", "inferred create d/x", "close d/x"]
}

test "a folder that's moved in is built outside first" {
  var survey = started_with([])
  _ = survey.advance([], [on_folder(:moved_here, "d", move_id: 5)])
  _ = survey.advance([listed(survey, "d", 2, [("x", folder(3))])], [])
  _ = survey.advance([listed(survey, "d/x", 3, [])], [])
  _ = survey.advance([], [on_folder(:moved_away, "d", move_id: 6)])
  expect lines_of([survey]) == [
    "inferred mkdir ../outside/1",
    "inferred mkdir ../outside/1/x",
    "rename ../outside/1 d",
    "rename d ../outside/2",
  ]
}

// Returns the steps between two surveys that saw no events.
fn gap(before: List<(Text, Sighting)>, after: List<(Text, Sighting)>) -> List<Text> {
  lines_of([started_with(before), started_with(after)])
    .filter(line => not line.starts_with("setup"))
}

test "a gap in which nothing changed has no steps" {
  entries: List<(Text, Sighting)> = [("a", file(7, 5, 2)), ("b", file(7, 5, 2)), ("d", folder(2))]
  expect gap(entries, entries).is_empty()
}

test "what changed in a gap is inferred" {
  before: List<(Text, Sighting)> = [("a", file(7, 5))]
  expect gap(before, []) == ["inferred remove a"]
  expect gap(before, [("b", file(7, 5))]) == ["inferred rename a b"]
  expect gap(before, [("a", file(7, 8))]) == ["inferred append a 3", "inferred close a"]
  expect gap(before, [("a", file(7, 2))]) == ["inferred truncate a 2", "inferred close a"]
  expect gap(before, [("a", folder(7))]) == ["inferred rename a ../outside/1", "inferred mkdir a"]
  expect gap(before, [("a", file(8))])
    == ["inferred remove a", "inferred create a", "inferred close a"]
  expect gap(before, [("0", file(7, 5, 2)), ("a", file(7, 5, 2))]) == ["inferred link a 0"]
}

test "a file that has other names gets its new size, even if its old name went in the gap" {
  expect gap([("a", file(7, 5, 2))], [("b", file(7, 8, 2))])
    == ["inferred append a 3", "inferred close a", "inferred link a b", "inferred remove a"]
}

test "two names that were swapped in a gap go by way of the outside" {
  expect gap([("a", file(7)), ("b", file(8))], [("a", file(8)), ("b", file(7))])
    == ["inferred rename a ../outside/1", "inferred rename b a", "inferred rename ../outside/1 b"]
}

test "what was set aside in a gap, and didn't turn up, isn't taken for a newer file" {
  var first = started_with([("d", folder(2))]), second = started_with([("d", file(8))])
  _ = first.advance([listed(first, "d", 2, [("x", file(7))])], [])
  _ = second.advance([], [on_file(:created, "new"), on_file(:closed_after_write, "new")])
  _ = second.advance([sighted(second, "new", file(7))], [])
  expect lines_of([first, second]).last_items(2) == ["create new", "close new"]
}

test "a folder that wasn't listed after a gap keeps what it had" {
  var first = started_with([("d", folder(2))])
  _ = first.advance([listed(first, "d", 2, [("x", file(7))])], [])
  var second = started_with([("d", folder(2))])
  expect lines_of([first, second]) == lines_of([first])

  _ = second.advance([], [on_folder(:removed, "d")])
  expect lines_of([first, second]).last_items(2) == ["inferred remove d/x", "remove d"]
}

test "what the script has in the way of a rename is removed by inferred steps" {
  twins: List<(Text, Sighting)> = [("a", file(7, 0, 2)), ("b", file(7, 0, 2))]
  expect lines_after(twins, renamed("a", "b", 5), []) == ["inferred remove b", "rename a b"]

  folders: List<(Text, Sighting)> = [("d", folder(2)), ("e", folder(3))]
  var first = started_with(folders), second = started_with(folders)
  _ = first.advance([listed(first, "d", 2, [("x", file(7))])], [])
  _ = second.advance([], renamed_folder("e", "d", 5))
  expect lines_of([first, second]).last_items(3)
    == ["inferred remove d/x", "inferred remove d", "rename e d"]
}

// In each round, some writes come before the look, and some between the look and the events' read.
test "a file that only grows is recorded with appends, however the looks race with its writes" (
  rounds: List<(Few, Few)>,
  is_removed: Bool,
) {
  var survey = started_with([("a", file(7))]), size = 0
  quiet: List<(Few, Few)> = if is_removed { [] } else { [(0, 0), (0, 0)] }
  for (early, late) in rounds + quiet {
    size += early * 1000
    looks = survey.questions().map(_ => sighted(survey, "a", file(7, size)))
    size += late * 1000
    _ = survey.advance(looks, List.filled(early + late, on_file(:written, "a")))
  }

  if is_removed { _ = survey.advance([], [on_file(:removed, "a")]) }
  writes = lines_of([survey])[2..2 + size / 1000]
  expect writes.all(
    line => line.starts_with("append ") or (is_removed and line.contains("append "))
  )
}

type Entrance = at_start | after_a_gap | moved_in | in_a_new_folder | in_a_moved_folder

// The file has 50,000 bytes, and each write adds 1,000. The rounds are as in the last test.
test "however a file comes into view, it has its bytes, and a write that's guessed at is marked" (
  entrance: Entrance,
  rounds: List<(Few, Few)>,
) {
  is_new_survey = entrance is :at_start | :after_a_gap
  is_nested = entrance is :in_a_new_folder | :in_a_moved_folder
  var survey = if is_new_survey { new_survey() } else { started_with([]) }
  _ = survey.advance([], match entrance {
    :at_start | :after_a_gap => []
    :moved_in => [on_file(:moved_here, "a", move_id: 5)]
    :in_a_new_folder => [on_folder(:created, "d")]
    :in_a_moved_folder => [on_folder(:moved_here, "d", move_id: 5)]
  })

  watch = if is_nested { 2 } else { 1 }
  var size = 50_000
  for (early, late) in rounds + [(0, 0), (0, 0)] {
    size += early * 1000
    looks = survey.questions().map(question => if question.is_folder {
      listed(survey, question.path, watch, [("a", file(7, size))])
    } else {
      sighted(survey, question.path, file(7, size))
    })

    size += late * 1000
    _ = survey.advance(looks, List.filled(early + late, on_file(:written, "a", watch)))
  }

  earlier: List<Survey> = if entrance is :after_a_gap {
    [started_with([("a", file(7, 9))])]
  } else {
    []
  }

  appends = lines_of(earlier + [survey]).filter(line => line.contains("append "))
  sizes = appends.map(line => line.cut_last(' ').1?.to_int() else panic("an append has a size"))
  first_write = appends.size - (size - 50_000) / 1000
  raced = rounds.first().map(((early, late)) => early + late) else 0
  expect sizes.sum() == size and sizes[..first_write].sum() >= 50_000 - raced
  for index, line in appends[first_write..] {
    expect line.starts_with("inferred") == (index < raced)
  }
}

test "with time between them, writes through a file's several names keep their own sizes" (
  turns: List<(Bool, Few)>,
) {
  var survey = started_with([("a", file(7, 0, 2)), ("b", file(7, 0, 2))])
  var size = 0, expected: List<Text> = ["setup create a", "setup close a", "setup link a b"]
  for (is_first, bytes) in turns {
    name = if is_first { "a" } else { "b" }
    size += bytes
    if bytes > 0 {
      _ = survey.advance([], [on_file(:written, name)])
      expected.push("append {name} {bytes}")
    }

    _ = survey.advance([], [on_file(:closed_after_write, name)])
    _ = survey.advance([sighted(survey, name, file(7, size, 2))], [])
    expected.push("close {name}")
  }

  expect lines_of([survey]) == expected
}

data Rumor { kind: unix.ChangeKind, watch: Few, name: Few, is_folder: Bool, move_id: Few }
data Glimpse { inode: Few, size: Few, links: Few, kind: survey.Kind }
data Turn { glimpses: List<(Glimpse, Few, List<(Few, Glimpse)>)>, rumors: List<Rumor> }

fn Glimpse.sighting(self) -> Sighting { Sighting { ..file(@inode, @size, @links), kind: @kind } }

// Each step goes through `Script.add`, and the transcript panics if one is refused.
test "whatever the events and the looks say, the steps can be performed" (turns: List<Turn>) {
  var transcript = Transcript.new(), current = started_with([])
  for turn in turns {
    var looks = List<survey.Look>()
    for index, question in current.questions() {
      (glimpse, watch, entries) = turn.glimpses.get(index) else break
      if question.is_folder {
        by_name = Map.of(entries, ((name, entry)) => ("{name}", entry.sighting()))
        looks.push(listed(current, question.path, watch, by_name.map((name, seen) => (name, seen))))
      } else if glimpse.kind is not :folder {
        looks.push(sighted(current, question.path, glimpse.sighting()))
      }
    }

    notices = turn.rumors.map(rumor => if rumor.is_folder {
      on_folder(rumor.kind, "{rumor.name}", rumor.watch, rumor.move_id)
    } else {
      on_file(rumor.kind, "{rumor.name}", rumor.watch, rumor.move_id)
    })

    if current.advance(looks, notices) is not none {
      transcript.add(current)
      current = new_survey()
    }
  }

  transcript.add(current)
}
