// Generated steps. They use few names, so that they often meet.
import ./steps { Action, Location, Step }

pub table Spot | path: Str {
  a            | "watched/a"
  b            | "watched/b"
  c            | "watched/c"
  a_a          | "watched/a/a"
  a_b          | "watched/a/b"
  b_a          | "watched/b/a"
  a_a_a        | "watched/a/a/a"
  out          | "outside/a"
  out_a        | "outside/a/a"
}

pub type Move =
  | mkdir(Spot)
  | create(Spot)
  | append(Spot, u8)
  | overwrite(Spot, u8)
  | truncate(Spot, u8)
  | close(Spot)
  | link(Spot, Spot)
  | symlink(Spot)
  | rename(Spot, Spot)
  | remove(Spot)

pub fn location(path: Str) -> Location { path.split('/').map(name => copy name) }

pub fn step_of(move: Move) -> Step {
  action: Action = match move {
    :mkdir(at) => :mkdir(location(at.path))
    :create(at) => :create(location(at.path))
    :append(at, size) => :append(location(at.path), size)
    :overwrite(at, size) => :overwrite(location(at.path), size)
    :truncate(at, size) => :truncate(location(at.path), size)
    :close(at) => :close(location(at.path))
    :link(from, to) => :link(location(from.path), location(to.path))
    :symlink(at) => :symlink("b", location(at.path))
    :rename(from, to) => :rename(location(from.path), location(to.path))
    :remove(at) => :remove(location(at.path))
  }

  Step { action }
}
