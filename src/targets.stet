// An absolute link into the recorded folder would still lead there from the scratch folder, so its
// target is made relative. That goes by the names in it, and never looks at the disk.

// The names that lead from the root to the current folder, and to the recorded one in two ways.
pub type Routes { here: List<Text>, real: List<Text>, given: List<Text> }

// `here` and `real` are absolute, and have no links in them. `given` is as the user wrote it.
pub fn Routes.new(here: Str?, real: Str, given: Str) -> Routes {
  here_names = names_of(here else "/", [])
  absolute: Text = if given.starts_with("/") {
    given
  } else if here is some(folder) {
    "{folder}/{given}"
  } else {
    real
  }

  Routes { here: here_names, real: names_of(real, []), given: names_of(absolute, here_names) }
}

fn names_of(path: Str, here: [Text]) -> List<Text> {
  var names = List<Text>()
  for name in path.split('/') { go_to(name, edit names, here) }
  names
}

// After a link, `..` could lead anywhere. So it's only resolved on the way to the current folder.
fn go_to(name: Str, edit names: List<Text>, here: [Text]) {
  if name == ".." and here.first_items(names.size) == names {
    _ = names.pop()
  } else if name != "" and name != "." {
    names.push(name)
  }
}

// Returns the target to record for the link at that path in the folder.
pub fn Routes.portable_target(self, target: Str, link_path: Str) -> Text {
  var names = List<Text>(), rest = target.strip_prefix("/") else return target
  while names != @real and names != @given {
    if rest.is_empty() { return target }
    (name, after) = rest.cut('/')
    go_to(name, edit names, @here)
    rest = after else ""
  }

  relative = "../".repeat(link_path.count("/")) + rest.trim_chars("/")
  if relative.is_empty() { "." } else { relative }
}

expect Routes.new("/", "/up", "up").portable_target("/up/a/b", "d/link") == "../a/b"
expect Routes.new("/", "/up", "up").portable_target("/up", "link") == "."
expect Routes.new("/", "/up", "up").portable_target("/upper/a", "link") == "/upper/a"
expect Routes.new("/", "/up", "x/../in").portable_target("/x/../in/a", "link") == "a"
expect Routes.new("/", "/up", "x/../in").portable_target("/in/a", "link") == "/in/a"
expect Routes.new(none, "/up", "../in").portable_target("/in/a", "link") == "/in/a"
