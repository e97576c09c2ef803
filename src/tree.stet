// The names that exist in the scratch folder at one point of a script.
import ./linux { AnyPath, is_at_or_below }
import ./steps

pub type Kind = folder | file | symlink

// `made_by` is the number of the step that made this name, which a rename keeps. `inode` is the
// number of the step that made the file, so it's the same for hard links.
pub data Entry { kind: Kind, made_by: Int, inode: Int }

// The entry of the folders that are there before the first step.
pub const given = Entry { kind: :folder, made_by: -1, inode: -1 }

pub type Tree { entry: Entry, children: Map<Text, Tree> }

pub spec fn Tree.lookup(self, path: [Text]) -> Entry? {
  if path.size == 0 { return @entry }
  child = try @children.get(path[0])
  child.lookup(path[1..])
}

pub fn Tree.leaf(entry: Entry) -> Tree {
  claim every path: AnyPath {
    result.lookup(path.names) == if path.names.size == 0 { entry } else { none }
  }

  Tree { entry, children: Map() }
}

pub fn Tree.scratch() -> Tree {
  claim every path: AnyPath {
    result.lookup(path.names) == if linux.given_thing(path.names) is none { none } else { given }
  }

  var tree = Tree.leaf(given)
  tree.children[steps.watched] = Tree.leaf(given)
  tree.children[steps.outside] = Tree.leaf(given)
  tree
}

pub fn Tree.at(self, path: [Text]) -> Entry? {
  claim result == @lookup(path)

  [name, ..] = path else return @entry
  child = try @children.get(name)
  child.at(path[1..])
}

pub fn Tree.has_children(self, path: [Text]) -> Bool {
  claim result == any name: Text { @lookup(path + [name]) is not none }

  [name, ..] = path else return not @children.is_empty()
  child = @children.get(name) else return false
  child.has_children(path[1..])
}

// Puts a tree in a folder that exists, in place of anything that has its name.
pub fn Tree.attach(edit self, path: [Text], take subtree: Tree) {
  claim every other: AnyPath {
    @lookup(other.names)
      == if is_at_or_below(other.names, path) {
        subtree.lookup(other.names[path.size..])
      } else {
        (old self).lookup(other.names)
      }
  }

  if path.size == 1 {
    @children[path[0]] = subtree
    return
  }

  edit child = @children.get(path[0]) else panic("the folder exists")
  child.attach(path[1..], subtree)
}

// Takes out a name that exists, with everything below it.
pub fn Tree.detach(edit self, path: [Text]) -> Tree {
  require path.size >= 1
  claim every below: AnyPath {
    result.lookup(below.names) == (old self).lookup(path + below.names)
  }

  claim every other: AnyPath {
    @lookup(other.names)
      == if is_at_or_below(other.names, path) { none } else { (old self).lookup(other.names) }
  }

  spec first = path[0]
  prove every below: AnyPath {
    (old self).lookup(path + below.names)
      == if @children.get(first) is some(inner) {
        inner.lookup(path[1..] + below.names)
      } else {
        none
      }
  }

  if path.size == 1 {
    return @children.swap_remove(path[0]) else panic("the name exists")
  }

  edit child = @children.get(path[0]) else panic("the folder exists")
  spec was = child
  taken = child.detach(path[1..])
  prove every other: AnyPath {
    if other.names.size > 0 {
      child.lookup(other.names[1..])
        == if is_at_or_below(other.names[1..], path[1..]) {
          none
        } else {
          was.lookup(other.names[1..])
        }
    }
  } by {
    spec rest = AnyPath { names: other.names[1..] }
    prove child.lookup(rest.names)
      == if is_at_or_below(rest.names, path[1..]) { none } else { was.lookup(rest.names) }
  }

  taken
}
