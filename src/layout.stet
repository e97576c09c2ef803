// A tree of numbered items, whose numbers stay the same as they move.

pub type Id = Size
pub data Place { folder: Id, name: Text }

type Slot { place: Place? = none, children: Map<Text, Id> = Map() }
pub type Layout { slots: List<Slot> }

// The item that's there from the start.
pub const top: Id = 0

pub fn Layout.new() -> Layout { Layout { slots: [Slot {}] } }

// Returns the next number, for an item that has no place yet.
pub fn Layout.add(edit self) -> Id {
  @slots.push(Slot {})
  @slots.size - 1
}

pub fn Layout.at(self, place: Place) -> Id? { @slots[place.folder].children.get(place.name) }

pub fn Layout.children(self, folder: Id) -> List<Id> { @slots[folder].children.values() }

// Moves an item, and takes out any that was in the way.
pub fn Layout.put(edit self, id: Id, take place: Place) {
  if @is_within(place.folder, id) { panic("a folder can't be put inside itself") }
  if @at(place) is some(replaced) { @take_out(replaced) }
  @take_out(id)
  @slots[place.folder].children[place.name] = id
  @slots[id].place = place
}

pub fn Layout.take_out(edit self, id: Id) {
  place = @slots[id].place.take() else return
  _ = @slots[place.folder].children.swap_remove(place.name)
}

// Whether `test` holds for the place of the item, or of a folder above it.
pub fn Layout.any_place(self, id: Id, test: fn(Place) -> Bool) -> Bool {
  var current = id
  while @slots[current].place is some(place) {
    if test(place) { return true }
    current = place.folder
  }

  false
}

pub fn Layout.is_within(self, id: Id, folder: Id) -> Bool {
  id == folder or @any_place(id, place => place.folder == folder)
}

// Returns the names from the top down, or none if the item or a folder above it was taken out.
pub fn Layout.path(self, id: Id) -> List<Text>? {
  var names = List<Text>(), current = id
  while current != top {
    place = try @slots[current].place
    names.push(place.name)
    current = place.folder
  }

  names.reverse()
  names
}
