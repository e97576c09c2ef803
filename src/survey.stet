// Follows one unbroken stream of inotify events, and ties each to the file that it's about.
//
// An event has only a name. The rest has to come from a look at the disk, by which time the name
// may be another file's. So the work goes in rounds: look at what's in question, and then read
// every event so far. A look is believed only if none of those events renamed, removed or replaced
// a name on its path. Otherwise it's taken again in the next round, wherever the file is by then.
//
// Clutter counts as outside the folder. It has no nodes, so a folder of it is never watched.
part moves

import system
import unix { Change }
import ./clutter { Clutter, is_ignored }
import ./evidence {
  Deed, adds_nothing_sure, deed_of_change, deed_of_event, has_no_new_sure_exit, in_notices,
  in_records,
}
import ./layout { Id, Layout, Place }

// A look can fail because a name is changing, a moment before that event is queued.
const max_failed_looks = 3

pub type Kind = folder | file | symlink(target: Text)
pub data Identity { device: Int, inode: Int }

// What a look showed. A pipe, a socket or a device is special, and passes for an empty file.
pub data Sighting {
  kind: Kind,
  identity: Identity,
  size: Size = 0,
  links: Int = 1,
  is_special: Bool = false,
}

// A folder's entries, listed after it was given the watch with this number.
pub data Listing { watch: Int, entries: List<(Text, Sighting)> }

pub data Question { id: Id, path: Text, is_folder: Bool }
pub type Answer = sighted(Sighting) | listed(Sighting, Listing) | unreadable(problem: Text)
pub data Look { id: Id, answer: Answer }

// The time is counted from the start of the recording.
pub data Notice { time: Duration, change: Change }

// A file's size after that many writes, by a look in that round. It's early if the look may have
// come before some of them, and a guess if it may have been at another file.
pub data Measure {
  writes: Size,
  size: Size,
  round: Size,
  is_early: Bool = false,
  is_guess: Bool = false,
}

// A file seemed to leave in one round, after that many writes. In a later one, it was taken to be a
// file of that size in a new folder.
pub data Absence { first_round: Size, last_round: Size, writes: Size, size: Size }

// One name's life, through any renames.
pub data Node {
  is_folder: Bool,
  // Whether it was in its folder before that was watched.
  is_found: Bool = false,
  // The first record that came after it was made, or else after its folder was.
  first_record: Size = 0,
  // What the first look showed, and the round that it was in.
  sighting: Sighting? = none,
  sighting_round: Size = 0,
  // What was in a folder before it was watched. No event says how these came to be there.
  found: List<(Text, Id)> = [],
  is_listed: Bool = false,
  writes: Size = 0,
  was_opened: Bool = false,
  // How long after it was made its first write was reported.
  first_write_delay: Duration = 0s,
  // Whether it has been written since it was last closed.
  is_open: Bool = false,
  measures: List<Measure> = [],
  failed_looks: Size = 0,
  absences: List<Absence> = [],
}

// What was gone before any look is taken for a file, unless its events said that it's a folder.
pub fn Node.kind(self) -> Kind {
  if @is_folder { :folder } else { @sighting?.kind else :file }
}

pub fn Node.has_other_names(self) -> Bool {
  not @is_folder and @sighting is some(seen) and seen.links > 1
}

// A file arrives when it's moved in from a folder that isn't watched, and leaves in the same way.
pub type Event =
  | created(Id, Place)
  | arrived(Id, Place)
  | moved(Id, Place)
  | left(Id)
  | removed(Id)
  | written(Id)
  | closed(Id)

pub fn Event.subject(self) -> Id {
  match self {
    :created(id, _) | :arrived(id, _) | :moved(id, _) => id
    :left(id) | :removed(id) | :written(id) | :closed(id) => id
  }
}

// A look came before the records of later rounds, but may have come after those of its own.
pub data Record { time: Duration, round: Size, event: Event, is_inferred: Bool = false }

// Why a survey can't go on. It's confused if an event contradicts what it knows.
pub type Ending = overflowed | confused | folder_gone

pub type Survey {
  pub readonly start: Duration,
  pub readonly clutter: Clutter,
  pub readonly nodes: List<Node> = [Node { is_folder: true }],
  pub readonly records: List<Record> = [],
  // How many records there were whenever an ignored file was removed, with no repeats.
  pub readonly ignored_removals: List<Size> = [],
  // Why each name that was given up on couldn't be watched or looked at.
  pub readonly problems: List<Text> = [],
  rounds: Size = 0,
  layout: Layout = Layout.new(),
  folders_by_watch: Map<Int, Id> = Map(),
  // The files that may have left for a folder that had no watch yet, with the record of that.
  strays: Map<Identity, (Id, Size)> = Map(),
  // The record of each move out, by the number that a second half would have.
  exits: Map<Int, Size> = Map(),
  in_question: Set<Id> = Set.of([layout.top]),
}
  // Only a guess can be given another event later.
  claim every _, stray in @strays { stray.1 < @records.size and @records[stray.1].is_inferred }
  // Nothing is ever found at an ignored name, made there or moved there.
  claim every node in @nodes {
    every entry in node.found { not is_ignored(@clutter.patterns, entry.0) }
  }
  claim every record in @records { avoids(record.event, @clutter) }

spec fn avoids(event: Event, clutter: Clutter) -> Bool {
  match event {
    :created(_, place) | :arrived(_, place) | :moved(_, place) =>
      not is_ignored(clutter.patterns, place.name)
    :left(_) | :removed(_) | :written(_) | :closed(_) => true
  }
}

// What's known only during one round.
type Round {
  // The names that the round's events made, removed or renamed. They're kept by watch, for the
  // round's listings, and by place, for the folders that had a watch before it.
  changed_names: Set<(Int, Text)> = Set(),
  changed_places: Set<Place> = Set(),
  // The sizes that the looks showed. They wait until the round's writes have been counted.
  measures: List<(Id, Measure)> = [],
  // The folders whose listing was believed in this round.
  fresh_folders: Set<Id> = Set(),
  vacated: Set<Place> = Set(),
  // The second halves of renames, by the number that both halves have.
  destinations: Map<Int, Change> = Map(),
  finished_moves: Set<Int> = Set(),
  // The ignored name that each rename began or ended at, if it had one.
  ignored_ends: Map<Int, Place> = Map(),
  // Each rename that replaced something, as what it moved and where from.
  replacements: Set<(Id, Place)> = Set(),
  // Whether some folder may have no watch, so that a move to or from it would show only one half.
  has_blind_spot: Bool,
  has_overflowed: Bool,
}

pub fn Survey.new(start: Duration, take clutter: Clutter) -> Survey { Survey { start, clutter } }

pub fn Survey.has_questions(self) -> Bool { not @in_question.is_empty() }

// Folders come first, since events are being lost until they're watched.
pub fn Survey.questions(self) -> List<Question> {
  var questions = @in_question.keys().filter_map(id => {
    Question { id, path: (try @layout.path(id)).join("/"), is_folder: @nodes[id].is_folder }
  })

  questions.sort_by(question => not question.is_folder)
  questions
}

pub fn Survey.is_following(self, watch: Int) -> Bool {
  @folders_by_watch.get(watch) is some(folder) and @layout.is_within(folder, layout.top)
}

pub fn Survey.path_of_watch(self, watch: Int) -> Text? {
  (try @layout.path(try @folders_by_watch.get(watch))).join("/")
}

// Ends a round. The notices have to be all that came between the last round and the last look.
pub fn Survey.advance(edit self, looks: [Look], notices: [Notice]) -> Ending? {
  // A record that isn't a guess comes from a notice of that kind, and never from a look.
  claim every deed: Deed {
    in_records(@records, deed) <= in_records(old @records, deed) + in_notices(notices, deed)
  }

  // If events were lost, it's never sure that something left the folder.
  claim if notices.any(notice => notice.change.kind is :events_lost) {
    has_no_new_sure_exit(old @records, @records)
  }

  var round = @begin_round(notices)
  for look in looks {
    invariant adds_nothing_sure(old @records, @records)

    if @can_believe(look, round) { @take_in(look, edit round) }
  }

  ending = @follow_all(notices, edit round)
  for (id, seen) in round.measures { @nodes[id].measure(seen) }
  @in_question = Set.of(@in_question.keys().filter(id => @layout.is_within(id, layout.top)))
  ending
}

// Indexes the notices, since a look or an event can depend on one that comes later.
fn Survey.begin_round(edit self, notices: [Notice]) -> Round {
  @rounds += 1
  var round = Round {
    has_blind_spot: @in_question.any(id => @nodes[id].is_folder) or not @problems.is_empty(),
    has_overflowed: notices.any(notice => notice.change.kind is :events_lost),
  }

  for notice in notices {
    change = notice.change
    if change.kind is :moved_here { round.destinations[change.move_id] = change }
    if change.kind is :created | :removed | :moved_away | :moved_here {
      round.changed_names.add((change.id, system.decode_file_name(change.name)))
    }
  }

  for (watch, name) in round.changed_names {
    folder = @folders_by_watch.get(watch) else continue
    round.changed_places.add(Place { folder, name })
  }

  round
}

fn Survey.can_believe(self, look: Look, round: Round) -> Bool {
  // A lost event may have changed any name.
  if round.has_overflowed and look.id != layout.top { return false }
  not @layout.any_place(look.id, place => round.changed_places.has(place))
}

fn Survey.take_in(edit self, look: Look, edit round: Round) {
  match look.answer {
    :sighted(sighting) => @believe(look.id, sighting, edit round)
    :listed(sighting, listing) => {
      @believe(look.id, sighting, edit round)
      @take_in_listing(look.id, listing, edit round)
    }
    :unreadable(problem) => @count_failed_look(look.id, problem)
  }
}

fn Survey.take_in_listing(edit self, folder: Id, listing: Listing, edit round: Round) {
  @folders_by_watch[listing.watch] = folder
  @nodes[folder].is_listed = true
  round.fresh_folders.add(folder)
  for (name, entry) in listing.entries {
    if round.changed_names.has((listing.watch, name)) or @clutter.has(name) { continue }
    place = Place { folder, name }
    id = @take_back(entry, place) else @find(place, entry.kind is :folder)
    @believe(id, entry, edit round)
    if entry.kind is :folder { @in_question.add(id) }
  }
}

// Gives up on a name once its looks have failed too often.
fn Survey.count_failed_look(edit self, id: Id, problem: Str) {
  @nodes[id].failed_looks += 1
  if @nodes[id].failed_looks >= max_failed_looks {
    _ = @in_question.swap_remove(id)
    @problems.push(problem)
  }
}

// `seen` counts the writes that were known before the look. Its size may include this round's too.
fn Node.measure(edit self, seen: Measure) {
  is_early = seen.writes < @writes

  // It may have missed them all, and then an append would pass for an overwrite.
  if is_early and seen.size <= (@measures.last()?.size else 0) { return }
  if @measures.last() is some(last) and last.writes == @writes {
    // What a closed file gains later comes from writes to another of its names.
    if not last.is_early and not @is_open { return }
    _ = @measures.pop()
  }

  measured = @measures.last()?.writes else 0
  is_guess = @absences.any(absence => measured < absence.writes)
  @measures.push(Measure { ..seen, writes: @writes, is_early, is_guess })
}

fn Survey.believe(edit self, id: Id, sighting: Sighting, edit round: Round) {
  _ = @in_question.swap_remove(id)
  if @nodes[id].sighting is none {
    @nodes[id].sighting = sighting
    @nodes[id].sighting_round = @rounds
  }

  if @nodes[id].kind() is :file and sighting.kind is :file {
    seen = Measure { writes: @nodes[id].writes, size: sighting.size, round: @rounds }
    round.measures.push((id, seen))
  }
}

// The record of the event that adds a node is the next one, so `first_record` is the one after.
fn Survey.add_node(edit self, place: Place, is_folder: Bool) -> Id {
  id = @layout.add()
  @nodes.push(Node { is_folder, first_record: @records.size + 1 })
  @layout.put(id, place)
  @in_question.add(id)
  id
}

fn Survey.find(edit self, place: Place, is_folder: Bool) -> Id {
  proved require not is_ignored(@clutter.patterns, place.name)

  id = @add_node(place, is_folder)
  @nodes[id].is_found = true
  @nodes[id].first_record = @nodes[place.folder].first_record
  @nodes[place.folder].found.push((place.name, id))
  id
}

fn Survey.follow_all(edit self, notices: [Notice], edit round: Round) -> Ending? {
  claim every deed: Deed {
    in_records(@records, deed) <= in_records(old @records, deed) + in_notices(notices, deed)
  }

  claim if old round.has_overflowed { has_no_new_sure_exit(old @records, @records) }

  for index, notice in notices {
    invariant every deed: Deed {
      in_records(@records, deed)
        <= in_records(old @records, deed) + in_notices(notices[..index], deed)
    }

    is_late_half = @doubt_first_half(notice.change)
    event = @follow(notice.change, edit round) catch ending { return ending }
    if event is some(known) {
      is_inferred = is_late_half or round.may_be_half(known, notice.change.move_id)
      record = Record { time: notice.time, round: @rounds, event: known, is_inferred }
      @add_record(record, notice.change.move_id, edit round)
    }
  }

  none
}

// Adds a record, and notes what later events and looks will need to know of it.
fn Survey.add_record(edit self, take record: Record, move_id: Int, edit round: Round) {
  proved require avoids(record.event, @clutter)

  index = @records.size
  @records.push(record)
  match @records[index].event {
    :created(id, _) | :arrived(id, _) => if @nodes[id].is_folder { round.has_blind_spot = true }
    :left(id) => @note_exit(id, index, move_id)
    :written(id) => @time_first_write(id, @records[index].time)
    :moved(_, _) | :removed(_) | :closed(_) => {}
  }
}

fn Survey.time_first_write(edit self, id: Id, time: Duration) {
  edit node = @nodes[id]
  if node.writes != 1 or node.is_found { return }

  // A node that wasn't found was added by an event, and `first_record` comes right after that one.
  making = @records[node.first_record - 1]
  node.first_write_delay = time - making.time
}

// Returns none for a folder that has left, or whose look wasn't believed. The next look at that one
// will find what its events did.
fn Survey.place_of(self, change: Change) -> Place? {
  folder = try @folders_by_watch.get(change.id)
  if change.name.is_empty() or not @layout.is_within(folder, layout.top) { return none }
  Place { folder, name: system.decode_file_name(change.name) }
}

// A listing misses a name that's moved or removed as it's made, but the event shows it was there.
fn Survey.occupant(edit self, place: Place, is_folder: Bool, round: Round) -> Id? {
  proved require not is_ignored(@clutter.patterns, place.name)

  if @layout.at(place) is some(id) {
    return if @nodes[id].is_folder == is_folder { id } else { none }
  }

  if not round.fresh_folders.has(place.folder) or round.vacated.has(place) { return none }
  @find(place, is_folder)
}

fn Survey.follow(edit self, change: Change, edit round: Round) -> Event? {
  claim if succeeds and result is some(event) { deed_of_change(change) == deed_of_event(event) }
  claim if succeeds and result is some(event) { avoids(event, @clutter) }

  if change.kind is :events_lost { fail Ending.overflowed }
  if change.kind is :watch_ended and @folders_by_watch.get(change.id) == layout.top {
    fail Ending.folder_gone
  }

  place = try @place_of(change)
  if @clutter.has(place.name) {
    @note_ignored(change, place, edit round)
    return none
  }

  match change.kind {
    :created => {
      if @layout.at(place) is not none { fail Ending.confused }
      :created(@add_node(place, change.is_folder), place)
    }
    :moved_away => @move_away(change, place, edit round)
    :moved_here => @move_in(change, place, edit round)
    :removed => :removed(@vacate(place, change.is_folder, edit round))
    :written | :closed_after_write => @write_or_close(change, place, round)
    :metadata_changed | :watch_ended | :events_lost | :unreadable => none
  }
}

// An ignored name gets no record, but it may be where a move or a link came from.
fn Survey.note_ignored(edit self, change: Change, place: Place, edit round: Round) {
  if change.kind is :moved_away { round.ignored_ends[change.move_id] = place }
  if change.kind is :removed
      and not change.is_folder
      and @ignored_removals.last() != @records.size {
    @ignored_removals.push(@records.size)
  }
}

fn Survey.write_or_close(edit self, change: Change, place: Place, round: Round) -> Event? {
  proved require not is_ignored(@clutter.patterns, place.name)

  if change.is_folder { return none }

  // A write that races with a rename can be reported under a name that the file doesn't have.
  id = try @occupant(place, false, round)
  @in_question.add(id)
  @nodes[id].was_opened = true
  @nodes[id].is_open = change.kind is :written
  if change.kind is :closed_after_write { return :closed(id) }
  @nodes[id].writes += 1
  :written(id)
}

fn Survey.vacate(edit self, place: Place, is_folder: Bool, edit round: Round) -> Id {
  proved require not is_ignored(@clutter.patterns, place.name)

  id = @occupant(place, is_folder, round) else fail Ending.confused
  @layout.take_out(id)
  round.vacated.add(place)
  id
}
