// The tests of single cases use `lines_of` and `lines_after`, from transcript.tests.
import unix
import ./helpers { line_without_pause }
import ./notices { file, folder, listed, new_survey, on_file, on_folder, sighted, started_with }
import ./survey { Look, Notice, Sighting }

fn uploaded(name: Str) -> List<Notice> {
  [on_file(:created, name), on_file(:written, name), on_file(:closed_after_write, name)]
}

test "a hard link is told from a new file, even one that reuses an inode" {
  before: List<(Text, Sighting)> = [("a", file(7, 5))]
  created = on_file(:created, "b")
  expect lines_after(before, [created], [("b", file(7, 5, 2))]) == ["link a b"]
  expect lines_after(before, [on_file(:removed, "a"), created], [("b", file(7))])
    == ["remove a", "create b"]
  expect lines_after(before, [created], [("b", file(8, 5, 2))])[3] == "inferred link ../outside/1 b"
}

test "a link whose source was gone before any look is inferred" {
  upload = [
    on_file(:created, "tmp"),
    on_file(:written, "tmp"),
    on_file(:closed_after_write, "tmp"),
    on_file(:created, "a"),
    on_file(:removed, "tmp"),
  ]

  expect lines_after([], upload, [("a", file(7, 90))])
    == ["create tmp", "inferred append tmp 90", "close tmp", "inferred link tmp a", "remove tmp"]
  expect lines_after([("tmp", file(7, 40))], upload[1..], [("a", file(7, 90))])
    == ["append tmp 50", "close tmp", "link tmp a", "remove tmp"]
}

test "a link isn't guessed to come from a recorded file if an ignored one was removed first" {
  made = [
    on_file(:removed, "old~"),
    on_file(:created, "lock"),
    on_file(:written, "lock"),
    on_file(:created, "a"),
  ]

  (ignored, recorded) = (on_file(:removed, "a~"), on_file(:removed, "lock"))
  after: List<(Str, Sighting)> = [("a", file(7, 90))]
  expect lines_after([], made + [ignored, recorded], after).has("inferred link ../outside/1 a")
  expect lines_after([], made + [recorded, ignored], after).has("inferred link lock a")

  // A source that was seen to be the same file is no guess.
  expect lines_after([("lock", file(7, 90))], [made[3], ignored, recorded], after)
    == ["link lock a", "remove lock"]
}

test "an upload that's linked into a new folder before its watch comes before the link" {
  var survey = started_with([])
  _ = survey.advance([], [on_folder(:created, "s0")])
  _ = survey.advance([listed(survey, "s0", 2, [("form", file(7, 2000, 2))])], uploaded("up0"))
  _ = survey.advance([sighted(survey, "up0", file(7, 2000, 2))], [])
  expect lines_of([survey])
    == ["mkdir s0", "create up0", "append up0 2000", "close up0", "inferred link up0 s0/form"]
}

test "a lock that's taken for a link's source only gets its bytes by a marked step" {
  rest = [on_file(:created, "pdf"), on_file(:removed, "lock"), on_file(:removed, "tmp")]
  lines = lines_after([], uploaded("lock") + uploaded("tmp") + rest, [("pdf", file(7, 2000))])
  expect lines.filter(line => line.starts_with("inferred"))
    == ["inferred append lock 2000", "inferred append tmp 1", "inferred link lock pdf"]
}

test "a guess about one lock doesn't make it a link to another, whose inode the form reused" {
  var survey = started_with([])
  _ = survey.advance([], uploaded("0.lock") + uploaded("1.lock"))
  _ = survey.advance([sighted(survey, "1.lock", file(7, 5))], [])
  _ = survey.advance(
    [],
    [on_file(:removed, "1.lock"), on_file(:created, "0.pdf"), on_file(:removed, "0.lock")],
  )
  _ = survey.advance([sighted(survey, "0.pdf", file(7, 2000))], [])
  expect lines_of([survey]).filter(line => line.contains("link")) == ["inferred link 0.lock 0.pdf"]
}

// Returns the steps for a new name that has one size when it's seen, and another after a write.
fn lines_of_late_write(first: Size, delay: Duration, second: Size) -> List<Text> {
  var survey = started_with([])
  _ = survey.advance([], [on_file(:created, "a")])
  _ = survey.advance([sighted(survey, "a", file(7, first))], [])
  _ = survey.advance([], [Notice { ..on_file(:written, "a"), time: delay }])
  _ = survey.advance([sighted(survey, "a", file(7, second))], [])
  lines_of([survey])
}

test "a new name that has bytes before its first write is a link, unless that write was under way" {
  expect lines_of_late_write(2000, 1s, 2005) == [
    "inferred create ../outside/1",
    "inferred append ../outside/1 2000",
    "inferred link ../outside/1 a",
    "+1000ms append a 5",
  ]

  expect lines_of_late_write(each(8192, 9000), 250ms, 9000) == ["create a", "+250ms append a 9000"]
  expect lines_of_late_write(9000, 251ms, 9000)[2..]
    == ["inferred link ../outside/1 a", "+251ms overwrite a 4096"]

  // These could be either.
  (seen, delay) = each((8192, 251), (2000, 1))
  expect lines_of_late_write(seen, delay * 1ms, 9000)
    == ["inferred create a", "+{delay}ms inferred append a 9000"]
}

test "an upload isn't taken for a link because a look saw its bytes just before their event" {
  var survey = started_with([])
  _ = survey.advance([], uploaded("lock") + uploaded("tmp")[..1])
  rest = [on_file(:created, "pdf"), on_file(:removed, "lock"), on_file(:removed, "tmp")]
  _ = survey.advance([sighted(survey, "tmp", file(7, 2000))], [])
  _ = survey.advance([], uploaded("tmp")[1..] + rest)
  _ = survey.advance([sighted(survey, "pdf", file(7, 2000))], [])
  expect lines_of([survey])[3..7] == ["create tmp", "append tmp 2000", "close tmp", "link tmp pdf"]
}

test "a new file is a guess if it has a name that was never seen, or may be an empty file's link" {
  expect lines_after([], uploaded("a"), [("a", file(7, 90, 2))])
    == ["inferred create a", "inferred append a 90", "close a"]

  made = [on_file(:created, "tmp"), on_file(:closed_after_write, "tmp"), on_file(:created, "a")]
  expect lines_after([], made + [on_file(:removed, "tmp")], [("a", file(7))])
    == ["create tmp", "close tmp", "inferred create a", "remove tmp"]
}

test "an empty lock isn't taken for the source of a link that has bytes" {
  lock = [on_file(:created, "lock"), on_file(:closed_after_write, "lock")]
  rest = [on_file(:created, "a"), on_file(:removed, "lock"), on_file(:removed, "tmp")]
  expect lines_after([], lock + uploaded("tmp") + rest, [("a", file(7, 90))])
    .has("inferred link tmp a")
}

test "a link is a guess only while its file has several names to choose from" {
  before: List<(Text, Sighting)> = [("a", file(7, 5))]
  (first, second) = (on_file(:created, "b"), on_file(:created, "c"))
  expect lines_after(before, [first, second], [("b", file(7, 5, 3)), ("c", file(7, 5, 3))])
    == ["link a b", "inferred link b c"]

  after: List<(Str, Sighting)> = [("b", file(7, 5, 2)), ("c", file(7, 5, 2))]
  expect lines_after(before, [first, on_file(:removed, "a"), second], after)
    == ["link a b", "remove a", "link b c"]
}

test "a write through a new link is a guess only if its bytes may have gone to the other name" {
  after: List<(Str, Sighting)> = [("b", file(7, 95, 2))]
  expect lines_after([("a", file(7, 90))], uploaded("b"), after)
    == ["link a b", "append b 5", "close b"]
  expect lines_after([], uploaded("a") + uploaded("b"), after + [("a", file(7, 95, 2))])[3..]
    == ["link a b", "inferred overwrite b 95", "close b"]
}

test "a link from a file that was found in a new folder is a guess, unless it came after the look" {
  var survey = started_with([])
  (link, is_late) = ([on_file(:created, "b")], each(false, true))
  _ = survey.advance([], [on_folder(:created, "d")])
  looks = [listed(survey, "d", 2, [("a", file(7, 5, 2))])]
  _ = survey.advance(looks, if is_late { [] } else { link })
  _ = survey.advance([], if is_late { link } else { [] })
  _ = survey.advance([sighted(survey, "b", file(7, 5, 2))], [])
  expect lines_of([survey])[4..] == [if is_late { "link d/a b" } else { "inferred link d/a b" }]
}

test "a link's source is never a file that was made after it" {
  notices = [
    on_file(:created, "a"),
    on_file(:created, "tmp"),
    on_file(:written, "tmp"),
    on_file(:removed, "tmp"),
  ]
  expect lines_after([], notices, [("a", file(7, 90))]).last_items(3)
    == ["create tmp", "inferred append tmp 1", "remove tmp"]
}

test "a link's source is sought among the next 1,000 events, and no further" {
  (distance, source) = each((1000, "tmp"), (1001, "../outside/1"))
  between = List.filled(distance - 1, on_file(:written, "log"))
  notices = uploaded("tmp") + [on_file(:created, "a")] + between + [on_file(:removed, "tmp")]
  expect lines_after([("log", file(8))], notices, [("a", file(7, 90))])
    .has("inferred link {source} a")
}

test "a link's guessed source isn't taken for a symbolic link that had its name before a gap" {
  first = started_with([("tmp", Sighting { ..file(7), kind: :symlink("b") })])
  var second = new_survey()
  _ = second.advance(
    [listed(second, "", 1, [])],
    [on_file(:created, "a"), on_file(:removed, "tmp")],
  )
  _ = second.advance([sighted(second, "a", file(8, 90))], [])
  expect lines_of([first, second])[1..] == [
    "inferred remove tmp",
    "inferred create tmp",
    "inferred append tmp 90",
    "inferred close tmp",
    "inferred link tmp a",
    "remove tmp",
  ]
}

// The folder d is made when it's first needed. A name that ends with a tilde is ignored.
const paths: List<Text> = ["a", "b", "d/x", "c", "d/y", "e~"]

// A small folder that's being recorded. It reuses inodes at once, as ext4 does.
type Model {
  survey: Survey,
  inodes: Map<Text, Int> = Map(),
  sizes: Map<Int, Size> = Map(),
  has_folder: Bool = false,
  is_folder_watched: Bool = false,
  now: Duration = 0s,
  looks: List<Look>? = none,
  notices: List<Notice> = [],
  // The lines that are true, in order. A link has one for each name that its file had.
  happened: List<Text> = [],
}

// An act chooses among the names that are free, or among those that are taken.
type Choice = Int where 0 <= it < 4

type Act =
  | upload(Choice, is_slow: Bool)
  | link(Choice, Choice)
  | rename(Choice, Choice)
  | remove(Choice)
  | append(Choice)
  | look
  | round

fn Model.choose(self, choice: Choice, is_taken: Bool) -> Text? {
  options = paths.filter(path => @inodes.has(path) == is_taken)
  if options.is_empty() { none } else { options[choice % options.size] }
}

fn Model.claim_name(edit self, choice: Choice) -> Text? {
  path = try @choose(choice, false)
  if path.starts_with("d/") and not @has_folder {
    @has_folder = true
    @notices.push(on_folder(:created, "d"))
  }

  path
}

fn Model.report(edit self, kind: unix.ChangeKind, path: Str) {
  move_id = @happened.size
  if path.strip_prefix("d/") is some(name) {
    if @is_folder_watched { @notices.push(on_file(kind, name, 2, move_id)) }
  } else {
    @notices.push(on_file(kind, path, 1, move_id))
  }
}

fn Model.write(edit self, path: Str, size: Size) {
  @sizes[@inodes[path]] += size
  @report(:written, path)
  @report(:closed_after_write, path)
  @happened.append(["append {path} {size}", "close {path}"])
}

fn Model.sighting(self, path: Str) -> Sighting? {
  inode = try @inodes.get(path)
  file(inode, @sizes[inode], @inodes.count((_, other) => other == inode))
}

// The first half of a round. Its events are read in the second.
fn Model.look(edit self) {
  if @looks is not none { return }
  questions = @survey.questions()
  if questions.any(question => question.is_folder) { @is_folder_watched = true }
  @looks = questions.filter_map(question => if question.is_folder {
    entries = ["x", "y"].filter_map(name => (copy name, try @sighting("d/{name}")))
    listed(@survey, "d", 2, entries)
  } else {
    sighted(@survey, question.path, try @sighting(question.path))
  })
}

fn Model.round(edit self) {
  @look()
  notices = replace(edit @notices, []).map(notice => Notice { ..notice, time: @now })
  expect @survey.advance(@looks.take() else [], notices) is none
}

fn Model.catch_up(edit self) {
  @round()
  while @survey.has_questions() { @round() }
}

fn Model.perform(edit self, act: Act) {
  match act {
    :upload(choice, is_slow) => {
      path = @claim_name(choice) else return
      var inode = 10
      while @inodes.any((_, taken) => taken == inode) { inode += 1 }
      @inodes[path] = inode
      @sizes[inode] = 0
      @report(:created, path)
      @happened.push("create {path}")
      if is_slow { @catch_up() }
      @write(path, 100 * @happened.size + 1)
    }
    :link(source, choice) => {
      inode = @inodes[@choose(source, true) else return]
      path = @claim_name(choice) else return
      for name, other in @inodes {
        if other == inode { @happened.push("link {name} {path}") }
      }

      @inodes[path] = inode
      @report(:created, path)
    }
    :rename(source, choice) => {
      from = @choose(source, true) else return
      to = @claim_name(choice) else return
      @inodes[to] = @inodes.swap_remove(from) else panic("it was taken")
      @report(:moved_away, from)
      @report(:moved_here, to)
      @happened.push("rename {from} {to}")
    }
    :remove(choice) => {
      path = @choose(choice, true) else return
      _ = @inodes.swap_remove(path)
      @report(:removed, path)
    }
    // It's the only write between two looks, so its size can be told. One through an ignored name
    // has no event, and would be counted with the next.
    :append(choice) => {
      path = @choose(choice, true) else return
      if path.ends_with("~") { return }
      @catch_up()
      @now += 1s
      @write(path, 7)
      @catch_up()
    }
    :look => @look()
    :round => @round()
  }
}

fn expect_no_unmarked_guess(acts: [Act]) {
  var model = Model { survey: started_with([]) }, transcript = Transcript.new()
  for act in acts { model.perform(act) }
  model.catch_up()
  transcript.add(model.survey)
  var happened = model.happened[..]
  for step in transcript.script.steps {
    if step.origin is :inferred or step.action is :mkdir(_) | :rename(_, _) | :remove(_) {
      continue
    }

    line = line_without_pause(step)
    expect happened.has(line)
    if happened.find(line) is some(at) { happened = happened[at + 1..] }
  }
}

test "however files are linked, a creation, link, write or close that has no mark really happened" (
  acts: List<Act>,
) {
  expect_no_unmarked_guess(acts + acts)
}

test "a file that left isn't given the bytes of a newer one with its inode, without a mark" {
  expect_no_unmarked_guess([
    :upload(0, true),
    :rename(0, 1),
    :remove(0),
    :upload(2, each(false, true)),
  ])
}

test "a link isn't sure to come from a name that its file was only guessed to have moved to" {
  made: List<Act> = [:upload(0, false), :append(0), :rename(0, 1), :link(0, 0), :link(0, 0)]
  expect_no_unmarked_guess(made + [:rename(0, 1), :rename(1, 0)])
}

test "a write through a link is marked if its file was only guessed to have moved" {
  lost: List<Act> = [:upload(3, false), :upload(1, true), :rename(1, 1), :remove(1)]
  expect_no_unmarked_guess(lost + [:upload(3, false), :upload(1, true), :link(2, 0), :append(0)])
}
