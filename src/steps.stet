// What a script is made of.

// The names that lead from the scratch folder to a file, such as ["watched", "forms", "ann.pdf"].
pub type Location = List<Text>

// The two folders that every script begins with. The watcher is only given the first. The second
// is where a file comes from when it's moved in, and where it goes when it's moved out.
pub const watched = "watched"
pub const outside = "outside"

pub type Action =
  | mkdir(Location)
  | create(Location)  // The new file is empty, and stays open.
  | append(Location, Size)
  | overwrite(Location, Size)  // Writes at the start of the file.
  | truncate(Location, Size)
  | close(Location)
  | link(from: Location, to: Location)
  | symlink(target: Text, at: Location)
  | rename(from: Location, to: Location)
  | remove(Location)

// - setup: it builds what was there before the recording, so it's done before the watcher starts.
// - observed: Linux reported it.
// - inferred: it had no event, as when events were lost, and was worked out from what was on the
//   disk. Or else it had one, but rests on a guess, as about a link, a size or half of a rename.
pub type Origin = setup | observed | inferred

pub type Pause = Duration where it >= 0s

// The pause comes before the action.
pub data Step { action: Action, origin: Origin = :observed, pause: Pause = 0s }

pub spec fn differ_only_in_pause(a: Step, b: Step) -> Bool {
  a.action == b.action and a.origin == b.origin
}

// Whether `short` can be made from `long` by removing steps and changing pauses.
pub spec fn is_part_of(short: [Step], long: [Step]) -> Bool {
  kept = short.last() else return true
  last = long.last() else return false
  before = long[..long.size - 1]
  is_part_of(short, before)
    or (differ_only_in_pause(kept, last) and is_part_of(short[..short.size - 1], before))
}

pub proof fn pauses_do_not_matter(a: [Step], b: [Step]) {
  require a.size == b.size and every index in 0..a.size { differ_only_in_pause(a[index], b[index]) }
  claim is_part_of(a, b)

  if a.size > 0 { pauses_do_not_matter(a[..a.size - 1], b[..b.size - 1]) }
}

pub proof fn part_of_a_part(a: [Step], b: [Step], c: [Step]) {
  require is_part_of(a, b) and is_part_of(b, c)
  claim is_part_of(a, c)

  if a.size == 0 or b.size == 0 or c.size == 0 { return }
  (a_before, b_before, c_before) = (a[..a.size - 1], b[..b.size - 1], c[..c.size - 1])
  if is_part_of(b, c_before) {
    part_of_a_part(a, b, c_before)
  } else if is_part_of(a, b_before) {
    part_of_a_part(a, b_before, c_before)
  } else {
    part_of_a_part(a_before, b_before, c_before)
  }
}
