// The names that exist in the scratch folder at one point of a script.
import ./steps { Location }

pub type Kind = folder | file | symlink

// `made_by` is the number of the step that made this name, which a rename keeps. `inode` is the
// number of the step that made the file, so it's the same for hard links.
pub data Entry { kind: Kind, made_by: Int, inode: Int }

// The entry of the folders that are there before the first step.
pub const given = Entry { kind: :folder, made_by: -1, inode: -1 }

pub type Tree { entry: Entry, children: Map<Text, Tree> }

pub fn Tree.leaf(entry: Entry) -> Tree { Tree { entry, children: Map() } }

pub fn Tree.scratch() -> Tree {
  var tree = Tree.leaf(given)
  tree.children[steps.watched] = Tree.leaf(given)
  tree.children[steps.outside] = Tree.leaf(given)
  tree
}

pub fn Tree.at(self, path: [Text]) -> Entry? {
  [name, ..] = path else return @entry
  child = try @children.get(name)
  child.at(path[1..])
}

pub fn Tree.has_children(self, path: [Text]) -> Bool {
  [name, ..] = path else return not @children.is_empty()
  child = @children.get(name) else return false
  child.has_children(path[1..])
}

// Puts a tree in a folder that exists, in place of anything that has its name.
pub fn Tree.attach(edit self, path: [Text], take subtree: Tree) {
  if path.size == 1 {
    @children[path[0]] = subtree
    return
  }

  edit child = @children.get(path[0]) else panic("the folder exists")
  child.attach(path[1..], subtree)
}

// Takes out a name that exists, with everything below it.
pub fn Tree.detach(edit self, path: [Text]) -> Tree {
  if path.size == 1 {
    return @children.swap_remove(path[0]) else panic("the name exists")
  }

  edit child = @children.get(path[0]) else panic("the folder exists")
  child.detach(path[1..])
}
