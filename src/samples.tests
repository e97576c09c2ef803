// Generated steps. They use few names, so that they often meet.
import ./steps { Action, Location, Step }

pub table Spot | path: Str {
  a            | "watched/a"
  b            | "watched/b"
  c            | "watched/c"
  a_a          | "watched/a/a"
  a_b          | "watched/a/b"
  b_a          | "watched/b/a"
  a_a_a        | "watched/a/a/a"
  out          | "outside/a"
  out_a        | "outside/a/a"
}

pub type Move =
  | mkdir(Spot)
  | create(Spot)
  | append(Spot, u8)
  | overwrite(Spot, u8)
  | truncate(Spot, u8)
  | close(Spot)
  | link(Spot, Spot)
  | symlink(Spot)
  | rename(Spot, Spot)
  | remove(Spot)

pub fn location(path: Str) -> Location { path.split('/').map(name => copy name) }

pub fn step_of(move: Move) -> Step { step_below([], move) }

fn Spot.below(self, folders: [Text]) -> Location {
  path = location(@path)
  path[..1] + folders + path[1..]
}

// Puts those folders at the start of each path, after the watched folder or the outside one.
pub fn step_below(folders: [Text], move: Move) -> Step {
  action: Action = match move {
    :mkdir(at) => :mkdir(at.below(folders))
    :create(at) => :create(at.below(folders))
    :append(at, size) => :append(at.below(folders), size)
    :overwrite(at, size) => :overwrite(at.below(folders), size)
    :truncate(at, size) => :truncate(at.below(folders), size)
    :close(at) => :close(at.below(folders))
    :link(from, to) => :link(from.below(folders), to.below(folders))
    :symlink(at) => :symlink("b", at.below(folders))
    :rename(from, to) => :rename(from.below(folders), to.below(folders))
    :remove(at) => :remove(at.below(folders))
  }

  Step { action }
}
