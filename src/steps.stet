// What a script is made of.

// The names that lead from the scratch folder to a file, such as ["watched", "forms", "ann.pdf"].
pub type Location = List<Text>

// The two folders that every script begins with. The watcher is only given the first. The second
// is where a file comes from when it's moved in, and where it goes when it's moved out.
pub const watched = "watched"
pub const outside = "outside"

pub type Action =
  | mkdir(Location)
  | create(Location)  // The new file is empty, and stays open.
  | append(Location, Size)
  | overwrite(Location, Size)  // Writes at the start of the file.
  | truncate(Location, Size)
  | close(Location)
  | link(from: Location, to: Location)
  | symlink(target: Text, at: Location)
  | rename(from: Location, to: Location)
  | remove(Location)

// - setup: it builds what was there before the recording, so it's done before the watcher starts.
// - observed: Linux reported it.
// - inferred: it was worked out from what was on the disk, because events were lost.
pub type Origin = setup | observed | inferred

pub type Pause = Duration where it >= 0s

// The pause comes before the action.
pub data Step { action: Action, origin: Origin = :observed, pause: Pause = 0s }
