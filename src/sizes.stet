// No event says how large a file is, or what a write did to it. This works out the script's sizes
// from the measures that a survey took, and says which writes rest on a guess.
part of transcript

// Linux doesn't say how much was written in place, so an overwrite is given this size at most.
const overwrite_bytes = 4096

// How long a file's size in the script is a guess. Until then, its writes are marked.
type Doubt =
  | through_round(Size)  // A look in that round showed it, and may have come after its writes.
  | until_measured       // No look showed it.

// The size to give a file that no event saw being made. All that its first look showed was there
// already, apart from a byte for each write that would otherwise add nothing.
fn first_size(node: Node) -> Size? {
  first = try node.measures.first()
  seen = node.sighting?.size else first.size
  if seen == first.size { max(seen - first.writes, 0) } else { seen }
}

// A file that hasn't been written is empty.
fn Transcript.size(self, inode: Int) -> Size { @sizes.get(inode) else 0 }

fn Transcript.track_size(edit self, action: Action) {
  match action {
    :append(path, size) => @sizes.get_or_insert(@inode(path), 0) += size
    :truncate(path, size) => @sizes[@inode(path)] = size
    else => {}
  }
}

// Every doubt is set here. `seen` is the size that the look in that round gave, if there was one.
fn Transcript.doubt_size(edit self, inode: Int, seen: Size?, round: Size) {
  @size_doubts[inode] = if seen == @size(inode) { :through_round(round) } else { :until_measured }
}

fn Transcript.is_size_in_doubt(self, inode: Int) -> Bool {
  doubt = @size_doubts.get(inode) else return false
  match doubt {
    :through_round(round) => @round <= round
    :until_measured => true
  }
}

// No event says how large a file was as it came into view, or came back into it.
fn Transcript.doubt_size_on_entry(edit self, id: Id, seen: Size?, round: Size) {
  item = @items_by_node[id]
  if @items[item].kind is :file { @doubt_size(@inode(@path(item)), seen, round) }
}

fn Transcript.doubt_first_size(edit self, node: Node, id: Id) {
  @doubt_size_on_entry(id, first_size(node), node.sighting_round)
}

// A file's growth between two looks is shared among the writes between them. If the file was gone
// before any look, all that's known is that there was a write.
fn Transcript.write(edit self, node: Node, id: Id, origin: Origin) {
  @writes_by_node.get_or_insert(id, 0) += 1
  number = @writes_by_node[id]
  if @items[@items_by_node[id]].kind is not :file { return }
  path = @path(@items_by_node[id])
  inode = @inode(path)
  measure = node.measures.get(node.measures.partition_point(each => each.writes < number)) else {
    @emit(:append(path, 1), :inferred)
    return @doubt_size(inode, none, @round)
  }

  writes_left = measure.writes - number + 1
  action = write_toward(measure.size, path, @size(inode), writes_left)
  @emit(action, if measure.is_guess or @is_size_in_doubt(inode) { :inferred } else { origin })

  // The look may also have seen later writes of its round, through another name.
  if writes_left == 1 { @doubt_size(inode, measure.size, measure.round) }
}

// Returns the first of that many writes, which together bring a file from its size to the goal.
fn write_toward(goal: Size, take path: Location, size: Size, writes: Int) -> Action {
  if goal > size {
    :append(path, (goal - size).ceil_div(writes))
  } else if goal == size and size > 0 {
    :overwrite(path, min(size, overwrite_bytes))
  } else {
    :truncate(path, if writes == 1 { goal } else { 0 })
  }
}
