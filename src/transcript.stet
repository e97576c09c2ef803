// Turns what surveys saw into steps.
part gaps, links, sizes

import ./evidence { Deed, all_are_marked, in_records, in_steps }
import ./layout { Id, Layout, Place }
import ./script { Script }
import ./steps { Action, Location, Origin, Pause, Step }
import ./survey { Identity, Kind, Measure, Node, Record, Survey }

// A name that the script has made, the number of the last survey that knew of it, and its node
// there.
type Item { kind: Kind, identity: Identity? = none, survey: Size = 0, node: Id = layout.top }

// The first items are the scratch folder and the two folders in it.
const watched: Id = 1
const outside: Id = 2

pub type Transcript {
  pub readonly script: Script = Script.new(),
  layout: Layout,
  items: List<Item>,
  // The items that were seen to be each file, oldest first. Some may be gone by now.
  items_by_identity: Map<Identity, List<Id>> = Map(),
  // Each file's size so far, by its inode in the script.
  sizes: Map<Int, Size> = Map(),
  // How many names beyond the first each file has in the script, by its inode, if it was linked.
  extra_names: Map<Int, Int> = Map(),
  outside_names: Size = 0,
  now: Duration = 0s,
  last_step_time: Duration? = none,
  surveys: Size = 0,
  // These are for the survey that's being added.
  round: Size = 0,
  clues: Clues = Clues {},
  // How long each file's size in the script is a guess, by its inode.
  size_doubts: Map<Int, Doubt> = Map(),
  // The found files that wait to be built, by the record that they come after.
  postponed: Map<Size, List<(Id, Place)>> = Map(),
  identities_in_survey: Set<Identity> = Set(),
  items_by_node: Map<Id, Id> = Map(),
  writes_by_node: Map<Id, Size> = Map(),
}

pub fn Transcript.new() -> Transcript {
  var items = Layout.new()
  for name in [steps.watched, steps.outside] {
    id = items.add()
    items.put(id, Place { folder: layout.top, name })
  }

  Transcript { layout: items, items: List.filled(3, Item { kind: :folder }) }
}

// What the first survey found at its start is setup. A later one begins after events were lost.
pub fn Transcript.add(edit self, survey: Survey) {
  // A step has a mark unless the survey has a record of that kind for it, which isn't a guess.
  claim every deed: Deed {
    in_steps(@script.steps, deed)
      <= in_steps(old @script.steps, deed) + in_records(survey.records, deed)
  }

  // What's worked out after events were lost can't pass for setup.
  claim before Script.add(_, step) { step.origin is not :setup or old @surveys == 0 }
  claim @surveys == old @surveys + 1

  var nodes = copy survey.nodes
  @clues = gather_clues(edit nodes, survey)
  @surveys += 1
  @now = survey.start
  @round = 0
  @size_doubts = Map()
  @identities_in_survey = Set.of(nodes.filter_map(node => node.sighting?.identity))
  @items_by_node = Map.of_pairs([(layout.top, watched)])
  @writes_by_node = Map()
  @fill_folder(nodes, layout.top, if @surveys == 1 { :setup } else { :inferred })
  @remove_leftovers(nodes)
  for index, record in survey.records {
    invariant every deed: Deed {
      in_steps(@script.steps, deed)
        <= in_steps(old @script.steps, deed) + in_records(survey.records[..index], deed)
    }

    @follow(nodes, record)
    @build_postponed(nodes, index)
  }
}

fn Transcript.build_postponed(edit self, nodes: [Node], record: Size) {
  claim all_are_marked(old @script.steps, @script.steps)

  waiting = @postponed.swap_remove(record) else return
  for (id, place) in waiting { @build(nodes, id, place, :inferred) }
}

fn Transcript.follow(edit self, nodes: [Node], record: Record) {
  // One event vouches for one step at most. Any others that it takes are marked.
  claim every deed: Deed {
    in_steps(@script.steps, deed) <= in_steps(old @script.steps, deed) + in_records([record], deed)
  }

  @now = record.time
  @round = record.round
  origin: Origin = if record.is_inferred { :inferred } else { :observed }
  match record.event {
    :created(node, place) => @create(nodes, node, @translate(place), origin)
    :arrived(node, place) => {
      @build(nodes, node, @new_outside_place(), :inferred)
      @rename(@items_by_node[node], @translate(place), origin)
    }
    :moved(node, place) => {
      @rename(@items_by_node[node], @translate(place), origin)
      if nodes[node].absences.first_where(each => each.first_round == @round) is some(absence) {
        @doubt_size_on_entry(node, absence.size, absence.last_round)
      }
    }
    :left(node) => {
      @rename(@items_by_node[node], @new_outside_place(), origin)
      @layout.take_out(@items_by_node[node])
    }
    :removed(node) => @remove(@items_by_node[node], origin)
    :written(node) => @write(nodes[node], node, origin)
    :closed(node) => {
      item = @items_by_node[node]
      if @items[item].kind is :file { @emit(:close(@path(item)), origin) }
    }
  }
}

// Builds something that no event saw being made.
fn Transcript.build(edit self, nodes: [Node], id: Id, place: Place, origin: Origin) {
  proved require origin is not :observed
  claim all_are_marked(old @script.steps, @script.steps)
  claim before Script.add(_, step) { step.origin is :inferred or step.origin == origin }

  node = nodes[id]
  if not @adopt(node, id, place) { @make_whole(node, id, place, origin) }
  @fill_folder(nodes, id, origin)
  @doubt_first_size(node, id)
}

fn Transcript.make_whole(edit self, node: Node, id: Id, place: Place, origin: Origin) {
  proved require origin is not :observed
  claim all_are_marked(old @script.steps, @script.steps)
  claim before Script.add(_, step) { step.origin is :inferred or step.origin == origin }

  if node.has_other_names() and @twin_of(node) is some(twin) {
    if @is_left_over(twin) { @match_size(twin, node) }
    return @link(twin, node, id, place, origin)
  }

  @make(node, id, place, origin)
  if node.kind() is not :file { return }
  path = @path(@items_by_node[id])
  if first_size(node) is some(size) and size > 0 { @emit(:append(path, size), origin) }

  // A file that went on to be written was probably still open, and its close has an event.
  if origin is :setup or not node.was_opened { @emit(:close(path), origin) }
}

fn Transcript.fill_folder(edit self, nodes: [Node], id: Id, origin: Origin) {
  proved require origin is not :observed
  claim all_are_marked(old @script.steps, @script.steps)
  claim before Script.add(_, step) { step.origin is :inferred or step.origin == origin }

  folder = @items_by_node[id]
  for (name, child) in nodes[id].found {
    place = Place { folder, name }
    if @record_to_wait_for(nodes[child], child) is some(record) {
      @postponed.get_or_insert(record, []).push((child, place))
    } else {
      @build(nodes, child, place, origin)
    }
  }
}

// Returns the newest item that exists now, and was seen to be the same file.
fn Transcript.twin_of(edit self, node: Node) -> Id? {
  identity = try node.sighting?.identity
  while @items_by_identity.get(identity)?.last() is some(item) {
    if @layout.is_within(item, layout.top) and @items[item].kind == node.kind() { return item }
    _ = @items_by_identity[identity].pop()
  }

  none
}

fn Transcript.make(edit self, node: Node, id: Id, place: Place, origin: Origin) {
  path = @path_of(place)
  @emit(
    match node.kind() {
      :folder => :mkdir(path)
      :file => :create(path)
      :symlink(target) => :symlink(target, path)
    },
    origin,
  )
  @add_item(node.kind(), node.sighting?.identity, id, place)
}

fn Transcript.link(edit self, source: Id, node: Node, id: Id, place: Place, origin: Origin) {
  @emit(:link(@path(source), @path_of(place)), origin)
  @add_item(node.kind(), node.sighting?.identity, id, place)
}

fn Transcript.add_item(edit self, take kind: Kind, identity: Identity?, node: Id, place: Place) {
  item = @layout.add()
  @layout.put(item, place)
  @items.push(Item { kind, survey: @surveys, node })
  @items_by_node[node] = item
  if identity is some(known) { @identify(item, known) }
}

fn Transcript.identify(edit self, item: Id, identity: Identity) {
  @items[item].identity = identity
  @items_by_identity.get_or_insert(identity, []).push(item)
}

fn Transcript.rename(edit self, item: Id, to: Place, origin: Origin) {
  // What the script thinks is there may not be something that a rename can replace.
  if @layout.at(to) is some(replaced) {
    is_twin = @inode(@path(replaced)) == @inode(@path(item))
    if is_twin or not @layout.children(replaced).is_empty() { @remove(replaced, :inferred) }
  }

  @emit(:rename(@path(item), @path_of(to)), origin)
  @layout.put(item, to)
}

fn Transcript.remove(edit self, item: Id, origin: Origin) {
  claim every deed: Deed {
    in_steps(@script.steps, deed)
      == in_steps(old @script.steps, deed)
        + if origin is :observed and deed is :removed { 1 } else { 0 }
  }

  claim before Script.add(_, step) { step.origin is :inferred or step.origin == origin }

  for child in @layout.children(item) { @remove(child, :inferred) }
  @emit(:remove(@path(item)), origin)
  @layout.take_out(item)
}

fn Transcript.emit(edit self, action: Action, origin: Origin) {
  claim @script.steps.last() is some(step)
    and @script.steps == old @script.steps + [step]
    and step.action == action
    and step.origin == origin

  var pause: Pause = 0s
  if origin is not :setup {
    pause = @now - (@last_step_time else @now)
    @last_step_time = @now
  }

  @count_names(action)
  if @script.add(Step { action, origin, pause }) is some(refusal) {
    panic("the layout matches the script, but a step was refused as {refusal}")
  }

  @track_size(action)
}

fn Transcript.new_outside_place(edit self) -> Place {
  @outside_names += 1
  Place { folder: outside, name: "{@outside_names}" }
}

// Returns the place among the items for one among the survey's nodes.
fn Transcript.translate(self, place: Place) -> Place {
  Place { ..place, folder: @items_by_node[place.folder] }
}

fn Transcript.path(self, item: Id) -> Location { @layout.path(item) else panic("the item exists") }
fn Transcript.path_of(self, place: Place) -> Location { @path(place.folder) + [place.name] }

fn Transcript.inode(self, path: [Text]) -> Int {
  @script.at(path)?.inode else panic("the layout matches the script")
}
