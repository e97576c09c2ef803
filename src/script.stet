// A list of steps that can be performed. The only way to add a step is `Script.add`, which refuses
// any that Linux would.
import ./steps { Action, Step }
import ./tree { Entry, Kind, Tree }

pub table Refusal | message: Str {
  missing         | "it doesn't exist yet, or no longer does"
  no_folder       | "there's no folder to put it in"
  taken           | "the name is taken"
  not_a_file      | "it isn't a regular file"
  linked_folder   | "a folder can't have a hard link"
  not_empty       | "the folder isn't empty"
  wrong_kind      | "only a folder can replace a folder, and a folder can replace nothing else"
  into_itself     | "it would be moved to itself, or below itself"
  same_file       | "both names are links to one file"
  not_in_a_folder | "only what's inside the watched folder or the outside one can be changed"
  late_setup      | "setup has to come before the other steps"
}

pub type Script { pub readonly steps: List<Step>, tree: Tree }

pub fn Script.new() -> Script { Script { steps: [], tree: Tree.scratch() } }

// Keeps each step that's possible after those that were kept before it.
pub fn Script.of_possible(steps: [Step]) -> Script {
  var script = Script.new()
  for step in steps { _ = script.add(step) }
  script
}

// Returns what's at the path once the steps have been performed.
pub fn Script.at(self, path: [Text]) -> Entry? { @tree.at(path) }

// Adds the step, or else says why it can't come next.
pub fn Script.add(edit self, take step: Step) -> Refusal? {
  if step.origin is :setup and @steps.last() is some(last) and last.origin is not :setup {
    return :late_setup
  }

  if refusal(@tree, step.action) is some(reason) { return reason }
  apply(edit @tree, step.action, @steps.size)
  @steps.push(step)
  none
}

fn refusal(tree: Tree, action: Action) -> Refusal? {
  match action {
    :mkdir(path) | :create(path) | :symlink(_, path) => refusal_to_make(tree, path)
    :append(path, _) | :overwrite(path, _) | :truncate(path, _) | :close(path) => {
      entry = tree.at(path) else return :missing
      if entry.kind is :file { none } else { :not_a_file }
    }
    :link(from, to) => {
      source = tree.at(from) else return :missing
      if source.kind is :folder { :linked_folder } else { refusal_to_make(tree, to) }
    }
    :rename(from, to) => refusal_to_rename(tree, from, to)
    :remove(path) => refusal_to_remove(tree, path)
  }
}

fn refusal_of_folder(tree: Tree, path: [Text]) -> Refusal? {
  if path.size < 2 { return :not_in_a_folder }
  folder = tree.at(path[..path.size - 1]) else return :no_folder
  if folder.kind is :folder { none } else { :no_folder }
}

fn refusal_to_make(tree: Tree, path: [Text]) -> Refusal? {
  if tree.at(path) is not none { :taken } else { refusal_of_folder(tree, path) }
}

fn refusal_to_remove(tree: Tree, path: [Text]) -> Refusal? {
  if path.size < 2 { return :not_in_a_folder }
  if tree.at(path) is none { return :missing }
  if tree.has_children(path) { :not_empty } else { none }
}

fn refusal_to_rename(tree: Tree, from: [Text], to: [Text]) -> Refusal? {
  if from.size < 2 { return :not_in_a_folder }
  source = tree.at(from) else return :missing
  if refusal_of_folder(tree, to) is some(reason) { return reason }
  if to.size >= from.size and to[..from.size] == from { return :into_itself }
  target = tree.at(to) else return none
  if (source.kind is :folder) != (target.kind is :folder) { return :wrong_kind }

  // Linux reports success for this, but does nothing.
  if source.inode == target.inode { return :same_file }
  if tree.has_children(to) { :not_empty } else { none }
}

fn made(kind: Kind, number: Int) -> Tree {
  Tree.leaf(Entry { kind, made_by: number, inode: number })
}

fn apply(edit tree: Tree, action: Action, number: Int) {
  match action {
    :mkdir(path) => tree.attach(path, made(:folder, number))
    :create(path) => tree.attach(path, made(:file, number))
    :symlink(_, path) => tree.attach(path, made(:symlink, number))
    :append(_, _) | :overwrite(_, _) | :truncate(_, _) | :close(_) => {}
    :link(from, to) => {
      source = tree.at(from) else panic("the link wasn't refused")
      tree.attach(to, Tree.leaf(Entry { ..source, made_by: number }))
    }
    :rename(from, to) => {
      moved = tree.detach(from)
      tree.attach(to, moved)
    }
    :remove(path) => _ = tree.detach(path)
  }
}
