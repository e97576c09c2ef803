// Records a small model of a folder, which reuses inodes at once, as ext4 does.
import unix
import ./helpers { line_without_pause }
import ./notices { file, folder, listed, on_file, on_folder, sighted, started_with }
import ./survey { Look, Notice, Sighting }

// The folder d is made when it's first needed. A name that ends with a tilde is ignored.
const paths: List<Text> = ["a", "b", "d/x", "c", "d/y", "e~"]

type Model {
  survey: Survey,
  inodes: Map<Text, Int> = Map(),
  sizes: Map<Int, Size> = Map(),
  has_folder: Bool = false,
  is_folder_watched: Bool = false,
  now: Duration = 0s,
  looks: List<Look>? = none,
  notices: List<Notice> = [],
  // The lines that are true, in order. A link has one for each name that its file had.
  happened: List<Text> = [],
}

// An act chooses among the names that are free, or among those that are taken.
type Choice = Int where 0 <= it < 4

type Act =
  | upload(Choice, is_slow: Bool)
  | link(Choice, Choice)
  | rename(Choice, Choice)
  | remove(Choice)
  | append(Choice)
  | look
  | round

fn Model.choose(self, choice: Choice, is_taken: Bool) -> Text? {
  options = paths.filter(path => @inodes.has(path) == is_taken)
  if options.is_empty() { none } else { options[choice % options.size] }
}

fn Model.claim_name(edit self, choice: Choice) -> Text? {
  path = try @choose(choice, false)
  if path.starts_with("d/") and not @has_folder {
    @has_folder = true
    @notices.push(on_folder(:created, "d"))
  }

  path
}

fn Model.report(edit self, kind: unix.ChangeKind, path: Str) {
  move_id = @happened.size
  if path.strip_prefix("d/") is some(name) {
    if @is_folder_watched { @notices.push(on_file(kind, name, 2, move_id)) }
  } else {
    @notices.push(on_file(kind, path, 1, move_id))
  }
}

fn Model.write(edit self, path: Str, size: Size) {
  @sizes[@inodes[path]] += size
  @report(:written, path)
  @report(:closed_after_write, path)
  @happened.append(["append {path} {size}", "close {path}"])
}

fn Model.sighting(self, path: Str) -> Sighting? {
  inode = try @inodes.get(path)
  file(inode, @sizes[inode], @inodes.count((_, other) => other == inode))
}

// The first half of a round. Its events are read in the second.
fn Model.look(edit self) {
  if @looks is not none { return }
  questions = @survey.questions()
  if questions.any(question => question.is_folder) { @is_folder_watched = true }
  @looks = questions.filter_map(question => if question.is_folder {
    entries = ["x", "y"].filter_map(name => (copy name, try @sighting("d/{name}")))
    listed(@survey, "d", 2, entries)
  } else {
    sighted(@survey, question.path, try @sighting(question.path))
  })
}

fn Model.round(edit self) {
  @look()
  notices = replace(edit @notices, []).map(notice => Notice { ..notice, time: @now })
  expect @survey.advance(@looks.take() else [], notices) is none
}

fn Model.catch_up(edit self) {
  @round()
  while @survey.has_questions() { @round() }
}

fn Model.perform(edit self, act: Act) {
  match act {
    :upload(choice, is_slow) => {
      path = @claim_name(choice) else return
      var inode = 10
      while @inodes.any((_, taken) => taken == inode) { inode += 1 }
      @inodes[path] = inode
      @sizes[inode] = 0
      @report(:created, path)
      @happened.push("create {path}")
      if is_slow { @catch_up() }
      @write(path, 100 * @happened.size + 1)
    }
    :link(source, choice) => {
      inode = @inodes[@choose(source, true) else return]
      path = @claim_name(choice) else return
      for name, other in @inodes {
        if other == inode { @happened.push("link {name} {path}") }
      }

      @inodes[path] = inode
      @report(:created, path)
    }
    :rename(source, choice) => {
      from = @choose(source, true) else return
      to = @claim_name(choice) else return
      @inodes[to] = @inodes.swap_remove(from) else panic("it was taken")
      @report(:moved_away, from)
      @report(:moved_here, to)
      @happened.push("rename {from} {to}")
    }
    :remove(choice) => {
      path = @choose(choice, true) else return
      _ = @inodes.swap_remove(path)
      @report(:removed, path)
    }
    // It's the only write between two looks, so its size can be told. One through an ignored name
    // has no event, and would be counted with the next.
    :append(choice) => {
      path = @choose(choice, true) else return
      if path.ends_with("~") { return }
      @catch_up()
      @now += 1s
      @write(path, 7)
      @catch_up()
    }
    :look => @look()
    :round => @round()
  }
}

fn expect_no_unmarked_guess(acts: [Act]) {
  var model = Model { survey: started_with([]) }, transcript = Transcript.new()
  for act in acts { model.perform(act) }
  model.catch_up()
  transcript.add(model.survey)
  var happened = model.happened[..]
  for step in transcript.script.steps {
    if step.origin is :inferred or step.action is :mkdir(_) | :rename(_, _) | :remove(_) {
      continue
    }

    line = line_without_pause(step)
    expect happened.has(line)
    if happened.find(line) is some(at) { happened = happened[at + 1..] }
  }
}

test "however files are linked, a creation, link, write or close that has no mark really happened" (
  acts: List<Act>,
) {
  expect_no_unmarked_guess(acts + acts)
}

test "a file that left isn't given the bytes of a newer one with its inode, without a mark" {
  expect_no_unmarked_guess([
    :upload(0, true),
    :rename(0, 1),
    :remove(0),
    :upload(2, each(false, true)),
  ])
}

test "a link isn't sure to come from a name that its file was only guessed to have moved to" {
  made: List<Act> = [:upload(0, false), :append(0), :rename(0, 1), :link(0, 0), :link(0, 0)]
  expect_no_unmarked_guess(made + [:rename(0, 1), :rename(1, 0)])
}

test "a write through a link is marked if its file was only guessed to have moved" {
  lost: List<Act> = [:upload(3, false), :upload(1, true), :rename(1, 1), :remove(1)]
  expect_no_unmarked_guess(lost + [:upload(3, false), :upload(1, true), :link(2, 0), :append(0)])
}
