// Events and looks that are made by hand. The top folder's watch is 1.
import unix { Change, ChangeKind }
import ./clutter { Clutter }
import ./layout { Id }
import ./survey { Identity, Listing, Look, Notice, Sighting, Survey }

pub fn on_file(kind: ChangeKind, name: Str, watch: Int = 1, move_id: Int = 0) -> Notice {
  Notice { time: 0s, change: Change { id: watch, kind, name: name.bytes, move_id } }
}

pub fn on_folder(kind: ChangeKind, name: Str, watch: Int = 1, move_id: Int = 0) -> Notice {
  change = on_file(kind, name, watch, move_id).change
  Notice { time: 0s, change: Change { ..change, is_folder: true } }
}

// Both halves of a file's rename in the top folder.
pub fn renamed(from: Str, to: Str, move_id: Int) -> List<Notice> {
  [on_file(:moved_away, from, move_id: move_id), on_file(:moved_here, to, move_id: move_id)]
}

pub fn renamed_folder(from: Str, to: Str, move_id: Int) -> List<Notice> {
  [on_folder(:moved_away, from, move_id: move_id), on_folder(:moved_here, to, move_id: move_id)]
}

pub fn file(inode: Int, size: Size = 0, links: Int = 1) -> Sighting {
  Sighting { kind: :file, identity: Identity { device: 1, inode }, size, links }
}

pub fn folder(inode: Int) -> Sighting { Sighting { ..file(inode), kind: :folder } }

// Returns the number of the node that's in question at that path.
pub fn asked(survey: Survey, path: Str) -> Id {
  survey.questions().first_where(question => question.path == path)?.id
    else panic("{path} isn't in question")
}

pub fn sighted(survey: Survey, path: Str, sighting: Sighting) -> Look {
  Look { id: asked(survey, path), answer: :sighted(sighting) }
}

// A folder's inode is the same as its watch.
pub fn listed(survey: Survey, path: Str, watch: Int, entries: List<(Text, Sighting)>) -> Look {
  Look { id: asked(survey, path), answer: :listed(folder(watch), Listing { watch, entries }) }
}

// It hasn't had a round yet, and ignores nothing.
pub fn new_survey() -> Survey { Survey.new(0s, Clutter {}) }

// It ignores the names that end with a tilde.
pub fn started_with(entries: List<(Text, Sighting)>) -> Survey {
  var survey = Survey.new(0s, Clutter { patterns: ["*~"] })
  expect survey.advance([listed(survey, "", 1, entries)], []) is none
  survey
}
