// Feeds a survey from inotify and from looks at the disk. It never opens a file, only folders.
import file_details
import io
import system
import tasks
import unix
import ./clutter { Clutter }
import ./evidence { Deed, in_notices, in_records, in_steps }
import ./messages { Trouble, say }
import ./script { Script }
import ./survey {
  Answer, Ending, Identity, Kind, Listing, Look, Notice, Question, Sighting, Survey,
}
import ./targets { Routes }
import ./transcript { Transcript }

// The two halves of a rename aren't queued at once, so the second gets this long to come.
const rename_wait = 2ms

// If a look finds nothing and no event says why, it's taken again after this long.
const retry_wait = 10ms

// Events are read after this many looks, so that a long round doesn't let the kernel's queue fill.
const looks_between_reads = 64

// While a storm goes on, there's always more to ask.
const max_catch_up_rounds = 100

pub type Recorder {
  top: Path,
  routes: Routes,
  top_identity: Identity,
  began: MonotonicTime,
  watcher: unix.Watcher,
  // Every watch that this watcher has been given, and may still have.
  watches: Set<Int> = Set(),
  survey: Survey,
  transcript: Transcript = Transcript.new(),
  // The events that have been read in this round.
  notices: List<Notice> = [],
  // The renames whose second half hasn't been read, with the watch that reported the first.
  open_moves: Map<Int, Int> = Map(),
  // Why some names couldn't be watched or looked at.
  pub readonly problems: Set<Text> = Set(),
  // Every event that has been read.
  pub readonly heard: ProofOnly<List<Notice>> = proof_only([]),
}
  // An event becomes a notice, then a record and then a step, and is never counted twice.
  claim every deed: Deed {
    in_notices(@notices, deed)
        + in_records(@survey.records, deed)
        + in_steps(@transcript.script.steps, deed)
      <= in_notices(@heard, deed)
  }
  // Each new survey ignores what the first did.
  claim every method { @survey.clutter == old @survey.clutter }

fn open_watcher() -> unix.Watcher {
  match Watch.open() {
    :ok(watcher) => watcher
    :failed(reason) => fail Trouble { message: "can't start inotify: {reason}" }
  }
}

// Returns once what's already in the folder is being watched.
pub fn Recorder.start(top: Path, clutter: Clutter) -> Recorder {
  claim if succeeds { result.survey.clutter == clutter }
  claim never uses files except [
    Recorder.round,
    Watch.open,
    io.Folder.open_to_read,
    io.real_path,
    file_details.metadata_of,
  ]

  top_identity = identity_of(file_details.metadata_of(io.Folder.open_to_read(top)))

  // The current folder may be gone or unreadable, which doesn't stand in the way of a recording.
  here: Text? = io.real_path(".") catch io.Error(_) { none }
  var recorder = Recorder {
    top,
    routes: Routes.new(here, io.real_path(top), top.display()),
    top_identity,
    began: Clock.monotonic(),
    watcher: open_watcher(),
    survey: Survey.new(0s, clutter),
  }

  recorder.catch_up()
  recorder
}

// Records until the task is canceled or reaches its time limit, and then takes its last looks.
pub fn Recorder.follow(edit self) {
  claim never uses files except [Recorder.round, Watch.open, Watch.read]

  while tasks.yield_now() {
    if not @survey.has_questions() { _ = @wait_for_events(forever) }
    tasks.uncanceled(forever, () => @round())
  }

  // Some changes have no event, so a last survey compares the script's end with the folder.
  tasks.uncanceled(forever, () => {
    @catch_up()
    @start_new_survey()
    @catch_up()
  })
}

// Returns what was recorded, even if `follow` failed.
pub fn Recorder.into_script(take self) -> Script {
  // Each step without a mark had an event of its own.
  claim every deed: Deed {
    in_steps(result.steps, deed) <= in_notices((old self).heard, deed)
  }

  var transcript = take @transcript
  transcript.add(@survey)
  transcript.script
}

// Each round lists one more level of folders, so one that gets deeper doesn't count toward the
// limit.
fn Recorder.catch_up(edit self) {
  var rounds = 0, deepest = 0
  while rounds < max_catch_up_rounds {
    @round()
    depth = @survey.questions().map(question => question.path.count("/")).max() else return
    if depth > deepest { deepest = depth } else { rounds += 1 }
  }
}

fn Recorder.round(edit self) {
  // None of these changes the folder, or reads what's in a file.
  claim never uses files except [
    Watch.open,
    Watch.add,
    Watch.remove,
    Watch.read,
    io.Folder.open_to_read,
    io.Folder.subfolder,
    io.Folder.list_names,
    FileInfo.read_names,
    file_details.metadata_of,
    file_details.metadata_in,
    file_details.link_target_in,
  ]

  questions = @survey.questions()
  var problem: Trouble? = none
  looks = @look_at_all(questions) catch e {
    problem = Trouble { message: "{e}" }  // It waits until the last events have been followed.
    []
  }

  @read_events()
  @wait_for_second_halves()
  is_stuck = not questions.is_empty()
    and @notices.is_empty()
    and looks.all(look => look.answer is :unreadable(_))
  known_problems = @survey.problems.size
  known_records = @survey.records.size
  ending = @survey.advance(looks, replace(edit @notices, []))
  for text in copy @survey.problems[known_problems..] {
    if @problems.is_empty() { say("not all of the folder can be recorded: {text}") }
    @problems.add(text)
  }

  has_lost_a_folder = @survey.records[known_records..].any(record => {
    record.event is :left(id) and @survey.nodes[id].is_folder
  })

  if has_lost_a_folder { @remove_stray_watches() }
  if ending is some(reason) { @handle(reason) }
  if problem is some(e) { fail e }
  if is_stuck { _ = @wait_for_events(retry_wait) }
}

// A watch goes wherever its folder does, and counts toward a limit that other programs share.
fn Recorder.remove_stray_watches(edit self) {
  for watch in @watches.filter(each => not @survey.is_following(each)) {
    _ = Watch.remove(@watcher, watch)  // This fails if it went when its folder was removed.
    _ = @watches.swap_remove(watch)
  }
}

fn Recorder.handle(edit self, ending: Ending) {
  match ending {
    :overflowed => {
      say("Linux dropped some events, so those steps will be inferred")
      @start_new_survey()
    }
    :confused => @start_new_survey()
    :folder_gone => fail @gone()
  }
}

fn Recorder.gone(self) -> Trouble { Trouble { message: "{@top.display()} was removed or moved" } }

fn Recorder.start_new_survey(edit self) {
  @watcher = open_watcher()
  @watches.clear()
  @transcript.add(@survey)
  @survey = Survey.new(Clock.monotonic() - @began, @survey.clutter)

  // These came from the old watcher, before this survey's start. It will find what they did.
  @notices.clear()
  @open_moves.clear()
}

// Returns false if the time ran out, or the task was canceled.
fn Recorder.wait_for_events(edit self, limit: Duration) -> Bool {
  // All that's heard comes from Linux.
  claim @heard == old @heard
    or any Watch.read(_) returned :ok(changes) {
      @heard.map(notice => notice.change) == (old @heard).map(notice => notice.change) + changes
    }

  // Unlike a time limit, a race tries the read even when the limit is 0s.
  (result, _) = tasks.race(() => Watch.read(@watcher), () => tasks.sleep(limit))
  changes = match result {
    :ok(changes) => changes
    :canceled | :timed_out => return false
    :failed(reason) => fail Trouble { message: "can't read from inotify: {reason}" }
    :malformed => fail Trouble { message: "can't read from inotify" }
  }

  time = Clock.monotonic() - @began
  for change in changes {
    if change.kind is :moved_away { @open_moves[change.move_id] = change.id }
    if change.kind is :moved_here { _ = @open_moves.swap_remove(change.move_id) }
    @notices.push(Notice { time, change })
    @heard = proof_only(@heard + [Notice { time, change }])
  }

  true
}

fn Recorder.read_events(edit self) {
  while @wait_for_events(0s) {}
}

fn Recorder.wait_for_second_halves(edit self) {
  deadline = Clock.monotonic() + rename_wait
  while not @open_moves.is_empty() and Clock.monotonic() < deadline {
    _ = @wait_for_events(deadline - Clock.monotonic())
  }

  if @open_moves.is_empty() { return }
  for watch in Set.of(@open_moves.values()) { @wait_for_lock(watch) }
  @read_events()
  @open_moves.clear()
}

// On a busy machine, a rename can stall between its halves for any time. But it holds its folder's
// lock until both are queued, and reading the folder waits for that lock.
fn Recorder.wait_for_lock(self, watch: Int) {
  path = @survey.path_of_watch(watch) else return
  {
    top = io.Folder.open_to_read(@top)
    folder = if path.is_empty() { top } else { top.subfolder(path) }
    _ = FileInfo.read_names(folder.handle, true)
  } catch io.Error(_) {}  // If the folder has moved too, the timed wait has to do.
}

// The top is opened anew in each round, since Linux doesn't report its removal while it's open.
fn Recorder.look_at_all(edit self, questions: [Question]) -> List<Look> {
  var looks = List<Look>()
  if questions.is_empty() { return looks }
  top = io.Folder.open_to_read(@top)

  // There's no event if a folder or a link above it is replaced.
  if identity_of(file_details.metadata_of(top)) != @top_identity { fail @gone() }
  for index, question in questions {
    if index % looks_between_reads == looks_between_reads - 1 { @read_events() }
    answer = @look_at(top, question) catch io.Error(e) {
      if e.reason is :missing | :not_folder | :link { none } else { :unreadable("{e}") }
    }

    if answer is some(known) { looks.push(Look { id: question.id, answer: known }) }
  }

  looks
}

// Returns none if the name has changed, which an event will explain.
fn Recorder.look_at(edit self, top: io.Folder, question: Question) -> Answer? {
  sighting = try @sight(top, question.path)
  if (sighting.kind is :folder) != question.is_folder { return none }
  if not question.is_folder { return :sighted(sighting) }

  // The watch comes before the listing, so that nothing can arrive unseen between the two.
  path = if question.path.is_empty() {
    @top
  } else {
    @top.inside(question.path) else panic("the names come from Linux")
  }

  watch = match Watch.add(@watcher, path) {
    :ok(number) => number
    :failed(reason) => fail top.error(question.path, reason)
  }

  @watches.add(watch)
  var entries = List<(Text, Sighting)>()
  for name in top.list_names(question.path) {
    if @survey.clutter.has(name) { continue }  // Even a look at it could fail.
    below = if question.path.is_empty() { name } else { "{question.path}/{name}" }
    if @sight(top, below) is some(entry) { entries.push((name, entry)) }
  }

  :listed(sighting, Listing { watch, entries })
}

fn Recorder.sight(self, top: io.Folder, path: Str) -> Sighting? {
  metadata = try file_details.metadata_in(top, path)
  kind: Kind = match metadata.kind {
    :folder => :folder
    :link => {
      // The name may have stopped being a link since the last call.
      target = file_details.link_target_in(top, path) catch io.Error {
        reason: :missing | :invalid,
        ..,
      } {
        return none
      }

      :symlink(@routes.portable_target(system.decode_file_name(target), path))
    }
    else => :file
  }

  Sighting {
    kind,
    identity: identity_of(metadata),
    size: if metadata.kind is :file { metadata.size } else { 0 },
    links: metadata.links,
    is_special: metadata.kind is not :file | :folder | :link,
  }
}

fn identity_of(metadata: unix.Metadata) -> Identity {
  Identity { device: metadata.device, inode: metadata.inode }
}
