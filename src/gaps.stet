// Bridges the gap between two surveys. What the new one found is matched with the items that the
// script has already, by name and by inode, and inferred steps make up the difference.
part of transcript

// An item is left over until a node of the current survey has been matched with it.
fn Transcript.is_left_over(self, item: Id) -> Bool { @items[item].survey < @surveys }

// Brings a leftover item to the place if one matches the node, and otherwise clears the place.
fn Transcript.adopt(edit self, node: Node, id: Id, place: Place) -> Bool {
  claim all_are_marked(old @script.steps, @script.steps)

  occupant = @layout.at(place)
  item = if occupant is some(there) and @items[there].could_be(node) {
    there
  } else {
    if occupant is some(other) { @clear_away(other) }
    twin = @twin_of(node) else return false

    // A file with other names may still need the one that it has, so it gets a link instead.
    if not @is_left_over(twin) or node.has_other_names() { return false }
    @rename(twin, place, :inferred)
    twin
  }

  @items[item].survey = @surveys
  @items[item].node = id
  @items_by_node[id] = item
  if @items[item].identity is none and node.sighting is some(seen) {
    @identify(item, seen.identity)
  }

  @match_size(item, node)
  true
}

fn Item.could_be(self, node: Node) -> Bool {
  // One that was never seen may still have a size, as a link's guessed source.
  if not node.measures.is_empty() and @kind is not :file { return false }
  seen = node.sighting else return node.is_folder == (@kind is :folder)
  @kind == seen.kind and (@identity is none or @identity == seen.identity)
}

// If the item or something in it may turn up elsewhere, it waits outside.
fn Transcript.clear_away(edit self, item: Id) {
  claim all_are_marked(old @script.steps, @script.steps)

  is_wanted = @items[item].identity is some(identity) and @identities_in_survey.has(identity)
  if is_wanted or not @layout.children(item).is_empty() {
    @rename(item, @new_outside_place(), :inferred)
  } else {
    @remove(item, :inferred)
  }
}

fn Transcript.match_size(edit self, item: Id, node: Node) {
  claim all_are_marked(old @script.steps, @script.steps)

  wanted = first_size(node) else return
  path = @path(item)
  size = @size(@inode(path))
  if wanted == size { return }
  @emit(
    if wanted > size { :append(path, wanted - size) } else { :truncate(path, wanted) },
    :inferred,
  )
  @emit(:close(path), :inferred)
}

// Only a listing shows that something is gone, so a folder that wasn't listed keeps what it had.
fn Transcript.remove_leftovers(edit self, nodes: [Node]) {
  for id in @items_by_node.keys() {
    if not nodes[id].is_listed { continue }
    for child in @layout.children(@items_by_node[id]) {
      if @is_left_over(child) { @remove(child, :inferred) }
    }
  }

  for child in @layout.children(outside) { @layout.take_out(child) }
}
