// What Linux allows, said plainly for the proofs. It keeps no state: a path is traced back through
// the steps to the one that made it.
import ./steps { Action, Step }
import ./tree { Kind }

// `inode` is the number of the step that made the file, or -1 for a folder that's given.
pub spec data Thing { kind: Kind, inode: Int }

// A path of any length, since a rename can make one longer than code's lists may be.
pub spec data AnyPath { names: [Text] }

pub spec fn is_at_or_below(path: [Text], top: [Text]) -> Bool {
  path.size >= top.size and path[..top.size] == top
}

// What's at the path after these steps.
pub spec fn thing_at(done: [Step], path: [Text]) -> Thing? {
  claim if result is some(thing) and thing.inode != -1 {
    0 <= thing.inode < done.size and is_making(done[thing.inode].action)
  }

  last = done.last() else return given_thing(path)
  before = done[..done.size - 1]
  match last.action {
    :mkdir(made) if is_at_or_below(path, made) => new_thing(:folder, before.size, path, made)
    :create(made) if is_at_or_below(path, made) => new_thing(:file, before.size, path, made)
    :symlink(_, made) if is_at_or_below(path, made) => new_thing(:symlink, before.size, path, made)
    :link(from, to) if is_at_or_below(path, to) => if path.size == to.size {
      thing_at(before, from)
    } else {
      none
    }
    :rename(from, to) if is_at_or_below(path, to) => thing_at(before, from + path[to.size..])
    :rename(gone, _) | :remove(gone) if is_at_or_below(path, gone) => none
    else => thing_at(before, path)
  }
}

pub spec fn given_thing(path: [Text]) -> Thing? {
  is_given = path.size == 0 or (path.size == 1 and (path[0] == "watched" or path[0] == "outside"))
  if is_given { Thing { kind: :folder, inode: -1 } } else { none }
}

pub spec fn new_thing(kind: Kind, inode: Int, path: [Text], made: [Text]) -> Thing? {
  if path.size == made.size { Thing { kind, inode } } else { none }
}

pub spec fn exists(done: [Step], path: [Text]) -> Bool { thing_at(done, path) is not none }

pub spec fn is_a(kind: Kind, done: [Step], path: [Text]) -> Bool {
  thing_at(done, path) is some(thing) and thing.kind == kind
}

pub spec fn is_empty(done: [Step], path: [Text]) -> Bool {
  every name: Text { not exists(done, path + [name]) }
}

// A path of one name would be the watched folder, the outside one or something beside them.
pub spec fn has_folder(done: [Step], path: [Text]) -> Bool {
  path.size >= 2 and is_a(:folder, done, path[..path.size - 1])
}

pub spec fn is_free(done: [Step], path: [Text]) -> Bool {
  has_folder(done, path) and not exists(done, path)
}

pub spec fn can_replace(done: [Step], from: [Text], to: [Text]) -> Bool {
  thing_at(done, from) is some(source)
    and thing_at(done, to) is some(target)
    and (source.kind is :folder) == (target.kind is :folder)
    and source.inode != target.inode
    and is_empty(done, to)
}

pub spec fn allows(done: [Step], action: Action) -> Bool {
  match action {
    :mkdir(path) | :create(path) | :symlink(_, path) => is_free(done, path)
    :append(path, _) | :overwrite(path, _) | :truncate(path, _) | :close(path) =>
      is_a(:file, done, path)
    :link(from, to) => exists(done, from) and not is_a(:folder, done, from) and is_free(done, to)
    :rename(from, to) => from.size >= 2
      and exists(done, from)
      and has_folder(done, to)
      and not is_at_or_below(to, from)
      and (not exists(done, to) or can_replace(done, from, to))
    :remove(path) => path.size >= 2 and exists(done, path) and is_empty(done, path)
  }
}

pub spec fn is_making(action: Action) -> Bool { action is :mkdir(_) | :create(_) | :symlink(_, _) }

pub spec fn is_used(action: Action, path: [Text]) -> Bool {
  match action {
    :mkdir(_) | :create(_) | :symlink(_, _) => false
    :append(used, _) | :overwrite(used, _) | :truncate(used, _) | :close(used) => used == path
    :link(used, _) | :rename(used, _) | :remove(used) => used == path
  }
}

// No step moves or links one of the folders that are given.
pub proof fn given_folders_stay(done: [Step], path: [Text]) {
  require every index, step in done { allows(done[..index], step.action) }
  claim if thing_at(done, path) is some(thing) and thing.inode == -1 {
    thing.kind is :folder and path.size < 2
  }

  last = done.last() else return
  before = done[..done.size - 1]
  given_folders_stay(before, path)
  if last.action is :link(from, _) { given_folders_stay(before, from) }
  if last.action is :rename(from, to) and is_at_or_below(path, to) {
    given_folders_stay(before, from + path[to.size..])
  }
}

pub proof fn only_actions_matter(a: [Step], b: [Step], path: [Text]) {
  require a.size == b.size and every index in 0..a.size { a[index].action == b[index].action }
  claim thing_at(a, path) == thing_at(b, path)

  last = a.last() else return
  (a_before, b_before) = (a[..a.size - 1], b[..b.size - 1])
  only_actions_matter(a_before, b_before, path)
  if last.action is :link(from, _) { only_actions_matter(a_before, b_before, from) }
  if last.action is :rename(from, to) and is_at_or_below(path, to) {
    only_actions_matter(a_before, b_before, from + path[to.size..])
  }
}
