// Linux reports a hard link as it does a new file, and doesn't say what it was made from. This
// works that out, and has every rule by which a new name's step is marked as a guess.
part of transcript

// The removal of a link's source is looked for among this many records after the link.
const records_to_search = 1000

// A write that's under way adds to a file's size in multiples of this, until its last piece.
const page_bytes = 4096

// A write that isn't large is reported within this long of its bytes, even on a busy machine.
const max_report_delay = 250ms

// What only the whole of a survey shows about its nodes, so it's gathered before any step is made.
type Clues {
  // The likely source of each link whose source no look ever saw.
  guessed_sources: Map<Id, Id> = Map(),
  // The new names that are empty and were never opened, and whose possible source then went.
  possible_empty_links: Set<Id> = Set(),
  // How many names were seen of each file that has several.
  names_seen: Map<Identity, Int> = Map(),
  // The record that a found file comes after, if it doesn't come with its folder.
  made_after: Map<Id, Size> = Map(),
}

// Adds the steps for a name that Linux reported as new.
fn Transcript.create(edit self, nodes: [Node], id: Id, place: Place, origin: Origin) {
  if @source_of(nodes[id], id) is some(source) {
    @create_link(nodes, source, id, place, origin)
  } else if is_hard_link(nodes[id]) {
    @create_link_from_outside(nodes, id, place)
  } else {
    @create_new(nodes, id, place, origin)
  }
}

fn Transcript.create_link(
  edit self,
  nodes: [Node],
  source: Id,
  id: Id,
  place: Place,
  origin: Origin,
) {
  node = nodes[id]
  if @is_sure_source(nodes, source, node) { return @link(source, node, id, place, origin) }
  @link(source, node, id, place, :inferred)
  @doubt_first_size(node, id)
}

fn Transcript.create_link_from_outside(edit self, nodes: [Node], id: Id, place: Place) {
  @build(nodes, id, @new_outside_place(), :inferred)
  source = @items_by_node[id]
  @link(source, nodes[id], id, place, :inferred)
  @layout.take_out(source)
}

// Makes a folder, a symbolic link or a file of its own.
fn Transcript.create_new(edit self, nodes: [Node], id: Id, place: Place, origin: Origin) {
  node = nodes[id]
  if @may_be_link(node, id) {
    @make(node, id, place, :inferred)
    return @doubt_first_size(node, id)
  }

  is_kind_known =
    node.is_folder or (node.sighting.map(seen => not seen.is_special) else node.was_opened)
  @make(node, id, place, if is_kind_known { origin } else { :inferred })
  @fill_folder(nodes, id, :inferred)
}

// Returns the item that a new name was linked from, as far as anything shows.
fn Transcript.source_of(edit self, node: Node, id: Id) -> Id? {
  if node.is_folder { return none }
  if @twin_of(node) is some(twin) { return twin }
  guess = @items_by_node[try @clues.guessed_sources.get(id)]

  // The script may know the guess to be wrong, from an earlier survey.
  if @items[guess].could_be(node) { guess } else { none }
}

// A link has no mark only if this survey saw its source to be the same file, and that's the file's
// only name in the script. If there are several, no event says which of them was linked.
fn Transcript.is_sure_source(self, nodes: [Node], source: Id, link: Node) -> Bool {
  not @is_left_over(source)
    and was_same_file(nodes[@items[source].node], link, @round)
    and (@extra_names.get(@inode(@path(source))) else 0) == 0
}

// Whether a node is known to have been the same file as a link, as that was made in that round. A
// name that was found later may not have been there yet, and its inode may have been another's.
fn was_same_file(source: Node, link: Node, round: Size) -> Bool {
  source.sighting?.identity == link.sighting?.identity
    and (not source.is_found or source.sighting_round < round)
    and not source.absences.any(absence => absence.first_round <= round <= absence.last_round)
}

// Keeps `extra_names` up to date. It takes an action that's about to be added.
fn Transcript.count_names(edit self, action: Action) {
  match action {
    :link(from, _) => @extra_names.increment(@inode(from))
    :remove(lost) | :rename(_, lost) => {
      entry = @script.at(lost) else return
      if edit @extra_names.get(entry.inode) is some(count) { count -= 1 }
    }
    else => {}
  }
}

// A new name is a hard link if it has other names and was never opened, or had bytes that can't be
// its first write's. Linux only reports a write once it's over, so a look can see it before that.
fn is_hard_link(node: Node) -> Bool {
  if node.kind() is not :file { return false }
  if node.has_other_names() and not node.was_opened { return true }
  size = size_before_writes(node) else return false
  size > 0 and (node.writes == 0 or (was_written_late(node) and size % page_bytes != 0))
}

// Whether what passes for a new file may really be a link.
fn Transcript.may_be_link(self, node: Node, id: Id) -> Bool {
  @clues.has_unseen_name(node) or @clues.possible_empty_links.has(id) or had_odd_bytes(node)
}

fn Clues.has_unseen_name(self, node: Node) -> Bool {
  node.has_other_names() and node.sighting is some(seen) and @names_seen[seen.identity] < seen.links
}

// Whether a new name had bytes that weren't plainly some or all of a prompt first write.
fn had_odd_bytes(node: Node) -> Bool {
  size = size_before_writes(node) else return false
  size > 0
    and (was_written_late(node) or (size % page_bytes != 0 and node.measures.get(1)?.size != size))
}

fn was_written_late(node: Node) -> Bool { node.first_write_delay > max_report_delay }

// Returns none unless a look came before the first write was reported.
fn size_before_writes(node: Node) -> Size? {
  measure = try node.measures.first()
  if measure.writes == 0 { measure.size } else { none }
}

// Returns the record that a found file has to come after. One that an earlier survey knew isn't
// new, so it doesn't wait.
fn Transcript.record_to_wait_for(edit self, node: Node, id: Id) -> Size? {
  record = try @clues.made_after.get(id)
  if @twin_of(node) is some(twin) and @is_left_over(twin) { none } else { record }
}

// Takes a copy of the survey's nodes, in which a link's source may be given a measure.
fn gather_clues(edit nodes: List<Node>, survey: Survey) -> Clues {
  var clues = Clues {}
  clues.trace_sources(edit nodes, survey)
  clues.count_seen_names(nodes)
  clues.order_found_files(nodes, survey.records)
  clues
}

// Some programs rename a file by linking it and then removing the old name, which is usually gone
// before any look. So what was seen of the link is passed on to its likely source.
fn Clues.trace_sources(edit self, edit nodes: List<Node>, survey: Survey) {
  for index, record in survey.records {
    :created(id, _) = record.event else continue
    link = survey.nodes[id]
    if link.has_other_names() or (link.was_opened and not is_hard_link(link)) { continue }
    if size_before_writes(link) is none { continue }
    later = survey.records[index + 1..].first_items(records_to_search)
    source_id =
      likely_source(nodes, link, later, until_ignored_removal(survey, index + 1)) else continue

    // An empty name that was never opened may as well be a new lock file.
    if not is_hard_link(link) {
      @possible_empty_links.add(id)
      continue
    }

    if nodes[source_id].sighting is none { @guessed_sources[id] = source_id }
    edit source = nodes[source_id]
    if source.measures.last()?.writes != source.writes {
      is_guess = not was_same_file(source, link, record.round)
      source.measures.push(Measure { ..link.measures[0], writes: source.writes, is_guess })
    }
  }
}

// Counts the records from that one on, until an ignored file is removed.
fn until_ignored_removal(survey: Survey, first: Size) -> Size {
  removals = survey.ignored_removals
  (removals.get(removals.partition_point(count => count < first)) else survey.records.size) - first
}

// Prefers a file that was seen to be the same one, and otherwise takes the first that was never
// seen and isn't another link's source. Past `reach` records, an ignored file is the better guess.
fn likely_source(nodes: [Node], link: Node, later: [Record], reach: Size) -> Id? {
  first_removed(nodes, link, later, node => node.sighting?.identity == link.sighting?.identity)
    else first_removed(nodes, link, later.first_items(reach), node => {
      // One that was opened has bytes only if it was written.
      could_fit = not node.was_opened or (node.writes > 0) == is_hard_link(link)
      node.sighting is none and node.measures.is_empty() and could_fit
    })
}

// Returns the first file that the records remove, of those older than the link that pass the test.
fn first_removed(nodes: [Node], link: Node, records: [Record], test: fn(Node) -> Bool) -> Id? {
  for record in records {
    :removed(id) = record.event else continue
    node = nodes[id]
    if node.kind() is :file and node.first_record < link.first_record and test(node) { return id }
  }

  none
}

fn Clues.count_seen_names(edit self, nodes: [Node]) {
  for node in nodes {
    if node.has_other_names() and node.sighting is some(seen) { @names_seen[seen.identity] = 0 }
  }

  // A name counts even if it was the file's only one when it was seen.
  for node in nodes {
    if node.sighting is some(seen) and edit @names_seen.get(seen.identity) is some(count) {
      count += 1
    }
  }
}

// A file that's found in a folder may have got there at any time before it was watched. If it's the
// same as one that was made and written meanwhile, it's taken to have come after that.
fn Clues.order_found_files(edit self, nodes: [Node], records: [Record]) {
  found =
    Set.of(nodes.filter_map(node => if node.is_found { node.sighting?.identity } else { none }))
  var makings = Map<Identity, List<Size>>(), first_uses = Map<Id, Size>()
  for index, record in records {
    id = record.event.subject()
    node = nodes[id]
    identity = node.sighting?.identity else continue
    if node.kind() is not :file or not found.has(identity) { continue }
    if node.is_found {
      _ = first_uses.get_or_insert(id, index)
    } else if not is_hard_link(node) and record.event is :created(_, _) | :written(_) | :closed(_) {
      makings.get_or_insert(identity, []).push(index)
    }
  }

  for id, node in nodes {
    if not node.is_found or node.kind() is not :file { continue }
    indexes = makings.get(node.sighting?.identity else continue) else continue

    // It was there by its first look, and by its own first event.
    first_use = first_uses.get(id) else records.size
    in_time =
      indexes.partition_point(at => at < first_use and records[at].round <= node.sighting_round)
    if indexes[..in_time].last() is some(at) and at >= node.first_record { @made_after[id] = at }
  }
}
