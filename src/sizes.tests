// These tests use `lines_of` and `lines_after`, from transcript.tests.
import ./helpers { Few }
import ./notices { file, listed, new_survey, on_file, on_folder, renamed, sighted, started_with }
import ./survey { Sighting }

test "writes that don't add to a file" {
  write = on_file(:written, "a")
  before: List<(Text, Sighting)> = [("a", file(7, 50))]
  expect lines_after(before, [write], [("a", file(7, 50))]) == ["overwrite a 50"]
  expect lines_after([("a", file(7, 9000))], [write], [("a", file(7, 9000))])
    == ["overwrite a 4096"]
  expect lines_after(before, [write], [("a", file(7, 20))]) == ["truncate a 20"]
  expect lines_after(before, [write, write], [("a", file(7, 20))])
    == ["truncate a 0", "append a 20"]
}

test "a look that came before a write isn't taken for the size after it" {
  var survey = started_with([])
  _ = survey.advance([], [on_file(:created, "a")])
  _ = survey.advance([sighted(survey, "a", file(7, 0))], [on_file(:written, "a")])
  _ = survey.advance([], [on_file(:removed, "a")])
  expect lines_of([survey]) == ["create a", "inferred append a 1", "remove a"]
}

test "a file that's written as it's first seen already had its bytes" {
  var survey = new_survey()
  _ = survey.advance([listed(survey, "", 1, [("up", file(7, 5000))])], [on_file(:written, "up")])
  _ = survey.advance([sighted(survey, "up", file(7, 5000))], [])
  expect lines_of([survey])
    == ["setup create up", "setup append up 4999", "setup close up", "inferred append up 1"]
}

test "a file that's written as soon as it has moved in doesn't arrive empty" {
  notices = [
    on_file(:moved_here, "a", move_id: 5),
    on_file(:written, "a"),
    on_file(:closed_after_write, "a"),
  ]

  expect lines_after([], notices, [("a", file(7, 50_005))]) == [
    "inferred create ../outside/1",
    "inferred append ../outside/1 50004",
    "rename ../outside/1 a",
    "inferred append a 1",
    "close a",
  ]
}

test "a write through one link doesn't change the size that another had before it" {
  var survey = started_with([("a", file(7, 3, 2)), ("b", file(7, 3, 2))])
  _ = survey.advance([], [on_file(:written, "b")])
  _ = survey.advance([sighted(survey, "b", file(7, 103, 2))], renamed("a", "c", 5))
  _ = survey.advance([sighted(survey, "c", file(7, 103, 2))], [])
  lines = lines_of([survey])
  expect lines[1] == "setup append a 3" and lines[4..] == ["append b 100", "rename a c"]
}

test "a write that a rename hid is found if the file is still open" {
  var survey = started_with([("a", file(7))])
  _ = survey.advance([], [on_file(:written, "a")])
  _ = survey.advance([sighted(survey, "a", file(7, 10))], [])
  _ = survey.advance([], renamed("a", "b", 5))
  _ = survey.advance([sighted(survey, "b", file(7, 20))], [])
  expect lines_of([survey])[2..] == ["append a 20", "rename a b"]
}

// In each round, some writes come before the look, and some between the look and the events' read.
test "a file that only grows is recorded with appends, however the looks race with its writes" (
  rounds: List<(Few, Few)>,
  is_removed: Bool,
) {
  var survey = started_with([("a", file(7))]), size = 0
  quiet: List<(Few, Few)> = if is_removed { [] } else { [(0, 0), (0, 0)] }
  for (early, late) in rounds + quiet {
    size += early * 1000
    looks = survey.questions().map(_ => sighted(survey, "a", file(7, size)))
    size += late * 1000
    _ = survey.advance(looks, List.filled(early + late, on_file(:written, "a")))
  }

  if is_removed { _ = survey.advance([], [on_file(:removed, "a")]) }
  writes = lines_of([survey])[2..2 + size / 1000]
  expect writes.all(
    line => line.starts_with("append ") or (is_removed and line.contains("append "))
  )
}

type Entrance = at_start | after_a_gap | moved_in | in_a_new_folder | in_a_moved_folder

// The file has 50,000 bytes, and each write adds 1,000. The rounds are as in the last test.
test "however a file comes into view, it has its bytes, and a write that's guessed at is marked" (
  entrance: Entrance,
  rounds: List<(Few, Few)>,
) {
  is_new_survey = entrance is :at_start | :after_a_gap
  is_nested = entrance is :in_a_new_folder | :in_a_moved_folder
  var survey = if is_new_survey { new_survey() } else { started_with([]) }
  _ = survey.advance([], match entrance {
    :at_start | :after_a_gap => []
    :moved_in => [on_file(:moved_here, "a", move_id: 5)]
    :in_a_new_folder => [on_folder(:created, "d")]
    :in_a_moved_folder => [on_folder(:moved_here, "d", move_id: 5)]
  })

  watch = if is_nested { 2 } else { 1 }
  var size = 50_000
  for (early, late) in rounds + [(0, 0), (0, 0)] {
    size += early * 1000
    looks = survey.questions().map(question => if question.is_folder {
      listed(survey, question.path, watch, [("a", file(7, size))])
    } else {
      sighted(survey, question.path, file(7, size))
    })

    size += late * 1000
    _ = survey.advance(looks, List.filled(early + late, on_file(:written, "a", watch)))
  }

  earlier: List<Survey> = if entrance is :after_a_gap {
    [started_with([("a", file(7, 9))])]
  } else {
    []
  }

  appends = lines_of(earlier + [survey]).filter(line => line.contains("append "))
  sizes = appends.map(line => line.cut_last(' ').1?.to_int() else panic("an append has a size"))
  first_write = appends.size - (size - 50_000) / 1000
  raced = rounds.first().map(((early, late)) => early + late) else 0
  expect sizes.sum() == size and sizes[..first_write].sum() >= 50_000 - raced
  for index, line in appends[first_write..] {
    expect line.starts_with("inferred") == (index < raced)
  }
}

test "with time between them, writes through a file's several names keep their own sizes" (
  turns: List<(Bool, Few)>,
) {
  var survey = started_with([("a", file(7, 0, 2)), ("b", file(7, 0, 2))])
  var size = 0, expected: List<Text> = ["setup create a", "setup close a", "setup link a b"]
  for (is_first, bytes) in turns {
    name = if is_first { "a" } else { "b" }
    size += bytes
    if bytes > 0 {
      _ = survey.advance([], [on_file(:written, name)])
      expected.push("append {name} {bytes}")
    }

    _ = survey.advance([], [on_file(:closed_after_write, name)])
    _ = survey.advance([sighted(survey, name, file(7, size, 2))], [])
    expected.push("close {name}")
  }

  expect lines_of([survey]) == expected
}
