import ./notices {
  asked, file, folder, listed, new_survey, on_file, on_folder, renamed, renamed_folder, sighted,
  started_with,
}

fn Survey.asked_paths(self) -> List<Text> { @questions().map(question => question.path).sorted() }

fn Survey.found_in(self, id: Id) -> List<Text> { @nodes[id].found.map(((name, _)) => name) }

test "a look at a name that has changed hands is taken again" {
  var survey = started_with([])
  _ = survey.advance([], [on_file(:created, "tmp"), on_file(:written, "tmp")])
  first = asked(survey, "tmp")
  _ = survey.advance(
    [sighted(survey, "tmp", file(8, 999))],
    renamed("tmp", "a", 5) + [on_file(:created, "tmp")],
  )
  expect survey.nodes[first].sighting is none and survey.asked_paths() == ["a", "tmp"]

  _ = survey.advance([sighted(survey, "a", file(7, 10))], [])
  expect survey.nodes[first].measures == [Measure { writes: 1, size: 10, round: 4 }]
  expect survey.records[2].event == :moved(first, Place { folder: layout.top, name: "a" })
}

// A write that races with the rename may have been reported under a name that the file didn't have.
test "a file that's renamed is looked at again" {
  var survey = started_with([("a", file(7))])
  expect not survey.has_questions()
  _ = survey.advance([], renamed("a", "b", 5))
  expect survey.asked_paths() == ["b"]
}

test "a watch that was put on the wrong folder isn't used" {
  var survey = started_with([])
  _ = survey.advance([], [on_folder(:created, "d")])
  _ = survey.advance(
    [listed(survey, "d", 2, [("x", file(7))])],
    renamed_folder("d", "e", 5) + [on_folder(:created, "d"), on_file(:created, "x", watch: 2)],
  )
  expect survey.records.size == 3 and survey.asked_paths() == ["d", "e"]
  expect survey.found_in(asked(survey, "e")).is_empty()
}

test "events that overlap a listing say what was there before the watch" {
  var survey = new_survey()
  _ = survey.advance(
    [listed(survey, "", 1, [("old", file(7)), ("new", file(8))])],
    [on_file(:created, "new"), on_file(:removed, "gone"), on_file(:written, "gone")],
  )
  expect survey.found_in(layout.top) == ["old", "gone"] and survey.records.size == 2
}

test "half of a move is a guess while some folder has no watch" {
  var survey = started_with([("a", file(7)), ("b", file(8))])
  _ = survey.advance(
    [],
    [
      on_file(:moved_away, "a", move_id: 5),
      on_folder(:created, "d"),
      on_file(:moved_away, "b", move_id: 6),
    ],
  )
  expect survey.records.map(record => record.is_inferred) == [false, false, true]
}

test "a move in is a guess while some folder has no watch" {
  var survey = started_with([])
  notices = [
    on_file(:moved_here, "a", move_id: 5),
    on_folder(:created, "d"),
    on_file(:moved_here, "b", move_id: 6),
  ]
  _ = survey.advance([], notices)
  expect survey.records.map(record => record.is_inferred) == [false, false, true]
}

test "a move out is a guess if its second half may have been lost" {
  var survey = started_with([("a", file(7)), ("b", file(8))])
  notices = renamed("a", "c", 5) + [
    on_file(:moved_here, "d", move_id: 6),
    on_file(:moved_away, "b", move_id: 7),
    on_file(:events_lost, "", watch: -1),
  ]

  expect survey.advance([], notices) == :overflowed
  expect survey.records.map(record => record.is_inferred) == [false, false, true]
}

test "a look isn't believed if events were lost around it" {
  var survey = started_with([])
  _ = survey.advance([], [on_file(:created, "a"), on_file(:written, "a")])
  id = asked(survey, "a")
  _ = survey.advance([sighted(survey, "a", file(7, 999))], [on_file(:events_lost, "", watch: -1)])
  expect survey.nodes[id].sighting is none and survey.nodes[id].measures.is_empty()
}

test "a file that left isn't taken for a newer one that has its inode" {
  var survey = started_with([("a", file(7))])
  _ = survey.advance(
    [],
    [on_folder(:created, "d"), on_file(:moved_away, "a", move_id: 5), on_folder(:created, "e")],
  )

  // The first is of another kind, and the second is in a folder that was made after the move.
  (name, entry) = each(("d", Sighting { ..file(7), kind: :symlink("b") }), ("e", file(7)))
  _ = survey.advance([listed(survey, name, 2, [("x", entry)])], [])
  expect survey.records[1].event is :left(_)
}

test "a folder that has left is no longer followed" {
  var survey = started_with([("d", folder(2))])
  _ = survey.advance([listed(survey, "d", 2, [])], [])
  _ = survey.advance(
    [],
    [
      on_file(:created, "x", watch: 2),
      on_folder(:moved_away, "d", move_id: 5),
      on_file(:watch_ended, "", watch: 2),
      on_file(:created, "y", watch: 2),
    ],
  )
  expect survey.records.size == 2 and not survey.has_questions()
}

fn ending_by(notice: Notice) -> Ending? {
  var survey = started_with([("a", file(7))])
  survey.advance([], [notice])
}

test "a rename of a name to itself is a contradiction" {
  var survey = started_with([("a", file(7))])
  expect survey.advance([], renamed("a", "a", 5)) == :confused
}

test "a rename of a folder over the one that it's in is a contradiction" {
  var survey = started_with([("d", folder(2))])
  _ = survey.advance([listed(survey, "d", 2, [("e", folder(3))])], [])
  halves = [on_folder(:moved_away, "e", watch: 2), on_folder(:moved_here, "d")]
  expect survey.advance([], halves) == :confused
}

test "a symbolic link gets no size from a file that took its name unseen" {
  var survey = started_with([("a", Sighting { ..file(7), kind: :symlink("b") })])
  _ = survey.advance([], [on_file(:closed_after_write, "a")])
  _ = survey.advance([sighted(survey, "a", file(8, 10))], [])
  expect survey.nodes[1].measures.is_empty()
}

test "a name is given up on only after several failed looks that were believed" {
  var survey = started_with([("d", folder(2))])
  look = Look { id: asked(survey, "d"), answer: :unreadable("denied") }
  for _ in 1..max_failed_looks { _ = survey.advance([look], []) }
  _ = survey.advance([look], renamed_folder("d", "e", 5))
  expect survey.problems.is_empty() and survey.asked_paths() == ["e"]
  _ = survey.advance([look], [])
  expect survey.problems == ["denied"] and not survey.has_questions()
}

test "how a survey ends" {
  expect ending_by(on_file(:events_lost, "", watch: -1)) == :overflowed
  expect ending_by(on_file(:watch_ended, "")) == :folder_gone
  expect ending_by(on_file(:created, "a")) == :confused
  expect ending_by(on_file(:removed, "b")) == :confused
  expect ending_by(on_folder(:moved_here, "a")) == :confused
  expect ending_by(on_file(:written, "b")) is none
}

test "a rename to or from an ignored name is no guess, even while some folder has no watch" {
  var survey = started_with([("a", file(7))])
  _ = survey.advance([], [on_folder(:created, "d")])
  _ = survey.advance([], renamed("a", "a~", 5) + renamed("b~", "b", 6))
  expect survey.records.map(record => record.is_inferred) == [false, false, false]
}

test "a rename to or from an ignored name doesn't spare the marks of other moves in its round" {
  var survey = started_with([("a", file(7)), ("b", file(8))])
  _ = survey.advance([], [on_folder(:created, "d")])
  (from, to) = each(("a", "a~"), ("x~", "x"))
  others = [on_file(:moved_away, "b", move_id: 6), on_file(:moved_here, "c", move_id: 7)]
  _ = survey.advance([], renamed(from, to, 5) + others)
  expect survey.records.map(record => record.is_inferred) == [false, false, true, true]
}

test "a move out is no guess if its second half comes late, at an ignored name" {
  var survey = started_with([("a", file(7))])
  for half in renamed("a", "a~", 5) { _ = survey.advance([], [half]) }
  expect survey.records.map(record => record.is_inferred) == [false]
}

test "an ignored folder isn't one that lacks a watch" {
  var survey = started_with([("c~", folder(2))])
  _ = survey.advance([], [on_folder(:created, "d~"), on_file(:moved_here, "a", move_id: 5)])
  expect survey.records.map(record => record.is_inferred) == [false]
  expect survey.asked_paths() == ["a"]
}

test "going back to an ignored name only looks like an exchange if something was replaced" {
  var survey = started_with([("a", file(7))])
  expect survey.advance([], renamed("x~", "b", 1) + renamed("b", "x~", 2)) is none
  expect survey.advance([], renamed("x~", "a", 3) + renamed("a", "y~", 4)) is none
  expect survey.advance([], renamed("x~", "a", 5)) is none
  expect survey.advance([], renamed("y~", "a", 6) + renamed("a", "y~", 7)) == :confused
}
