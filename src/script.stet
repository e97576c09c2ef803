// A list of steps that can be performed. The only way to add a step is `Script.add`, which refuses
// any that Linux would.
import ./linux
import ./steps { Action, Step, differ_only_in_pause, is_part_of }
import ./tree { Entry, Kind, Tree }

pub table Refusal | message: Str {
  missing         | "it doesn't exist yet, or no longer does"
  no_folder       | "there's no folder to put it in"
  taken           | "the name is taken"
  not_a_file      | "it isn't a regular file"
  linked_folder   | "a folder can't have a hard link"
  not_empty       | "the folder isn't empty"
  wrong_kind      | "only a folder can replace a folder, and a folder can replace nothing else"
  into_itself     | "it would be moved to itself, or below itself"
  same_file       | "both names are links to one file"
  not_in_a_folder | "only what's inside the watched folder or the outside one can be changed"
  late_setup      | "setup has to come before the other steps"
}

pub type Script { pub readonly steps: List<Step>, tree: Tree }
  // Linux allows each step, after the ones before it.
  claim every index, step in @steps { linux.allows(@steps[..index], step.action) }
  claim describes(@tree, @steps)
  // Setup comes first.
  claim every index, step in @steps { not is_late_setup(@steps[..index], step) }

spec fn describes(tree: Tree, done: [Step]) -> Bool {
  every path: linux.AnyPath {
    as_thing(tree.lookup(path.names)) == linux.thing_at(done, path.names)
  }
}

spec fn as_thing(entry: Entry?) -> linux.Thing? {
  if entry is some(known) { linux.Thing { kind: known.kind, inode: known.inode } } else { none }
}

pub spec fn is_late_setup(done: [Step], step: Step) -> Bool {
  step.origin is :setup and done.last() is some(last) and last.origin is not :setup
}

// Whatever a step writes, closes, links, renames or removes was made by an earlier step, and has
// that name at the time.
pub proof fn nothing_is_used_before_it_exists(script: Script, index: Size, path: [Text]) {
  require index < script.steps.size and linux.is_used(script.steps[index].action, path)
  claim linux.thing_at(script.steps[..index], path) is some(thing)
    and 0 <= thing.inode < index
    and linux.is_making(script.steps[thing.inode].action)

  linux.given_folders_stay(script.steps[..index], path)
}

pub spec fn are_all_possible(steps: [Step]) -> Bool {
  every index, step in steps {
    linux.allows(steps[..index], step.action) and not is_late_setup(steps[..index], step)
  }
}

pub proof fn nothing_needs_a_pause(script: Script, other: [Step]) {
  require other.size == script.steps.size
    and every index in 0..other.size { differ_only_in_pause(other[index], script.steps[index]) }
  claim are_all_possible(other)

  prove every index in 0..other.size { linux.allows(other[..index], other[index].action) } by {
    prove every path: linux.AnyPath {
      linux.thing_at(other[..index], path.names)
        == linux.thing_at(script.steps[..index], path.names)
    } by {
      linux.only_actions_matter(other[..index], script.steps[..index], path.names)
    }
  }
}

pub fn Script.new() -> Script { Script { steps: [], tree: Tree.scratch() } }

// Keeps each step that's possible after those that were kept before it.
pub fn Script.of_possible(steps: [Step]) -> Script {
  claim is_part_of(result.steps, steps)
  claim if are_all_possible(steps) { result.steps == steps }

  var script = Script.new()
  for index, step in steps {
    invariant is_part_of(script.steps, steps[..index])

    // If all are possible, none has been refused so far.
    invariant if are_all_possible(steps) { script.steps == steps[..index] }

    _ = script.add(step)
  }

  script
}

// Returns what's at the path once the steps have been performed.
pub fn Script.at(self, path: [Text]) -> Entry? { @tree.at(path) }

// Adds the step, or else says why it can't come next.
pub fn Script.add(edit self, take step: Step) -> Refusal? {
  claim (result is none)
    == (linux.allows(old @steps, step.action) and not is_late_setup(old @steps, step))
  claim @steps == if result is none { old @steps + [step] } else { old @steps }

  if step.origin is :setup and @steps.last() is some(last) and last.origin is not :setup {
    return :late_setup
  }

  if @refusal(step.action) is some(reason) { return reason }
  apply(edit @tree, @steps, step)
  @steps.push(step)
  none
}

fn Script.refusal(self, action: Action) -> Refusal? {
  claim (result is none) == linux.allows(@steps, action)

  match action {
    :mkdir(path) | :create(path) | :symlink(_, path) => @refusal_to_make(path)
    :append(path, _) | :overwrite(path, _) | :truncate(path, _) | :close(path) => {
      entry = @tree.at(path) else return :missing
      if entry.kind is :file { none } else { :not_a_file }
    }
    :link(from, to) => {
      source = @tree.at(from) else return :missing
      if source.kind is :folder { :linked_folder } else { @refusal_to_make(to) }
    }
    :rename(from, to) => @refusal_to_rename(from, to)
    :remove(path) => @refusal_to_remove(path)
  }
}

fn Script.refusal_of_folder(self, path: [Text]) -> Refusal? {
  if path.size < 2 { return :not_in_a_folder }
  folder = @tree.at(path[..path.size - 1]) else return :no_folder
  if folder.kind is :folder { none } else { :no_folder }
}

fn Script.refusal_to_make(self, path: [Text]) -> Refusal? {
  if @tree.at(path) is not none { :taken } else { @refusal_of_folder(path) }
}

fn Script.refusal_to_remove(self, path: [Text]) -> Refusal? {
  if path.size < 2 { return :not_in_a_folder }
  if @tree.at(path) is none { return :missing }
  if @is_empty(path) { none } else { :not_empty }
}

fn Script.refusal_to_rename(self, from: [Text], to: [Text]) -> Refusal? {
  if from.size < 2 { return :not_in_a_folder }
  source = @tree.at(from) else return :missing
  if @refusal_of_folder(to) is some(reason) { return reason }
  if to.size >= from.size and to[..from.size] == from { return :into_itself }
  target = @tree.at(to) else return none
  if (source.kind is :folder) != (target.kind is :folder) { return :wrong_kind }

  // Linux reports success for this, but does nothing.
  if source.inode == target.inode { return :same_file }
  if @is_empty(to) { none } else { :not_empty }
}

fn Script.is_empty(self, path: [Text]) -> Bool {
  claim result == linux.is_empty(@steps, path)

  not @tree.has_children(path)
}

fn made(kind: Kind, number: Int) -> Tree {
  Tree.leaf(Entry { kind, made_by: number, inode: number })
}

fn apply(edit tree: Tree, done: [Step], step: Step) {
  proved require describes(tree, done) and linux.allows(done, step.action)
  claim describes(tree, done + [step])

  number = done.size
  match step.action {
    :mkdir(path) => tree.attach(path, made(:folder, number))
    :create(path) => tree.attach(path, made(:file, number))
    :symlink(_, path) => tree.attach(path, made(:symlink, number))
    :append(_, _) | :overwrite(_, _) | :truncate(_, _) | :close(_) => {}
    :link(from, to) => {
      source = tree.at(from) else panic("the link wasn't refused")
      tree.attach(to, Tree.leaf(Entry { ..source, made_by: number }))
    }
    :rename(from, to) => {
      moved = tree.detach(from)
      tree.attach(to, moved)
    }
    :remove(path) => _ = tree.detach(path)
  }
}
