// Linux reports a rename in two halves, one for each name. If both are read in a round, at names
// that are recorded, it's a plain rename. A half by itself is a move out of the folder, or into it.
part of survey

// Follows a first half, along with its second if there is one.
fn Survey.move_away(edit self, change: Change, from: Place, edit round: Round) -> Event {
  proved require not is_ignored(@clutter.patterns, from.name)

  id = @vacate(from, change.is_folder, edit round)
  to = @destination(id, from, change.move_id, edit round) else return :left(id)
  @note_replacement(id, from, to, edit round)
  @layout.put(id, to)
  round.finished_moves.add(change.move_id)
  if not change.is_folder { @in_question.add(id) }
  :moved(id, to)
}

// Follows a second half, unless `move_away` has.
fn Survey.move_in(edit self, change: Change, take to: Place, edit round: Round) -> Event? {
  if round.finished_moves.has(change.move_id) { return none }
  @check_replaceable(to, change.is_folder)
  is_replacement = @layout.at(to) is not none
  id = @add_node(to, change.is_folder)

  // This may be the start of an exchange with an ignored name.
  if is_replacement and round.ignored_ends.get(change.move_id) is some(from) {
    round.replacements.add((id, from))
  }

  :arrived(id, to)
}

// Returns where a rename ends, or none if that's out of sight or at an ignored name.
fn Survey.destination(self, id: Id, from: Place, move_id: Int, edit round: Round) -> Place? {
  to = try @place_of(try round.destinations.get(move_id))

  // Going straight back is how an exchange looks, and then what seemed replaced is still there.
  if to == from or round.replacements.has((id, to)) { fail Ending.confused }
  if not @clutter.has(to.name) { return to }
  round.ignored_ends[move_id] = to
  none
}

// A rename that replaces something has to be one that Linux allows, and may be the start of an
// exchange.
fn Survey.note_replacement(self, id: Id, from: Place, to: Place, edit round: Round) {
  replaced = @layout.at(to) else return
  @check_replaceable(to, @nodes[id].is_folder)

  // A folder that held what was moved wasn't empty either.
  if @layout.is_within(from.folder, replaced) { fail Ending.confused }
  round.replacements.add((id, from))
}

// Linux reports an exchange of two names as two renames, which may be ones that it would refuse.
fn Survey.check_replaceable(self, place: Place, is_folder: Bool) {
  id = @layout.at(place) else return
  if @nodes[id].is_folder != is_folder or not @layout.children(id).is_empty() {
    fail Ending.confused
  }
}

// Whether what looks like a move into or out of the folder may be half of a rename inside it.
// Linux's queue can fill between the two halves, which loses only the second.
fn Round.may_be_half(self, event: Event, move_id: Int) -> Bool {
  is_blind = @has_blind_spot and not @ignored_ends.has(move_id)
  match event {
    :arrived(_, _) => is_blind
    :left(_) => is_blind or @has_overflowed
    :created(_, _) | :moved(_, _) | :removed(_) | :written(_) | :closed(_) => false
  }
}

// What seems to have left may come back, by a late second half or in a new folder's listing.
fn Survey.note_exit(edit self, id: Id, record: Size, move_id: Int) {
  @exits[move_id] = record
  if @records[record].is_inferred and @nodes[id].sighting is some(seen) {
    if seen.kind is not :folder { @strays[seen.identity] = (id, record) }
  }
}

// A round's last read can come between the halves of a rename. Returns true if this is the second
// half of what was taken for a move out, which then becomes a guess.
fn Survey.doubt_first_half(edit self, change: Change) -> Bool {
  claim has_no_new_sure_exit(old @records, @records)
  claim every deed: Deed { in_records(@records, deed) <= in_records(old @records, deed) }

  if change.kind is not :moved_here { return false }
  to = @place_of(change) else return false
  if @clutter.has(to.name) { return false }
  record = @exits.swap_remove(change.move_id) else return false
  @records[record].is_inferred = true
  true
}

// If a file that seemed to leave turns up in a new folder, that's where it was moved to.
fn Survey.take_back(edit self, entry: Sighting, place: Place) -> Id? {
  proved require not is_ignored(@clutter.patterns, place.name)
  claim adds_nothing_sure(old @records, @records)

  (id, record) = try @strays.get(entry.identity)
  if @nodes[id].kind() != entry.kind or record < @nodes[place.folder].first_record { return none }
  _ = @strays.swap_remove(entry.identity)
  @records[record].event = :moved(id, place)
  (first_round, writes) = (@records[record].round, @nodes[id].writes)
  @nodes[id].absences.push(Absence { first_round, last_round: @rounds, writes, size: entry.size })
  @layout.put(id, place)
  id
}
