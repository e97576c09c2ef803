// Performs steps in a scratch folder. Every call goes through an `io.Folder`, which can't leave the
// folder and follows no link.
import io
import system
import tasks
import unix
import ./messages { Interrupted }
import ./script { Script }
import ./steps { Action, Step }

// A longer write is made in pieces of this size.
const max_write_bytes = 1 << 20

// Linux takes a path of up to 4,095 bytes in one call, and this many of its longest names fit.
const names_per_call = 15

pub type Player {
  scratch: io.Folder,
  played: Script,
  // The files that are open, by the step that made their name.
  open_files: Map<Int, io.File> = Map(),
  // The steps that couldn't be performed, because another program had changed the folder.
  pub readonly blocked: List<Step> = [],
}

// The folder has to be empty.
pub fn Player.new(path: Path) -> Player {
  scratch = io.Folder.open_to_edit(path)
  for name in [steps.watched, steps.outside] { scratch.make_folders(name, durable: false) }
  Player { scratch, played: Script.new() }
}

// Performs the next steps of a script, and then closes the files that they left open. Otherwise
// shrinking could drop a `close`, and blame the watcher for ignoring an unfinished file.
pub fn Player.play(edit self, next_steps: [Step]) {
  // Each of these works below the scratch folder, or on a file that was opened there.
  claim never uses files except [
    io.Folder.subfolder,
    Fs.mkdir,
    io.Folder.create_new,
    io.Folder.open_to_write,
    io.Folder.stat,
    io.Folder.rename,
    FileControl.remove_in,
    FileControl.link_in,
    io.Folder.with_parent,
    FileControl.any_link_in,
    io.File.size,
    io.File.write_at,
    io.File.resize,
    io.File.close,
  ]

  claim before Fs.mkdir(at, _) { at is :below(_, _) }

  // No step is skipped, or performed twice.
  claim if succeeds { Player.perform.calls.size == next_steps.size }
  claim before Player.perform(_, action) {
    next_steps.get(Player.perform.calls.size)?.action == action
  }

  var began = Clock.monotonic()
  for step in next_steps {
    // The time that the last step took counts toward the pause, as it did in the recording.
    pause_for(step.pause - (Clock.monotonic() - began))
    began = Clock.monotonic()
    @perform(step.action) catch io.Error(e) {
      if not is_interference(e.reason) { fail e }
      @blocked.push(step)
    }

    if @played.add(step) is not none { panic("the steps come from a Script, in order") }
  }

  for key in @open_files.keys() { @close(key) }
}

fn pause_for(time: Duration) {
  // Timer.sleep can time a fraction of a millisecond, which tasks.sleep can't.
  is_running = if time > 0s { Timer.sleep(time) is :woke } else { tasks.yield_now() }
  if not is_running { fail Interrupted {} }
}

// A watcher may move or delete the files that it finds.
fn is_interference(reason: system.FsError) -> Bool {
  reason is :missing | :exists | :not_folder | :is_folder | :not_empty | :not_file | :link
}

fn Player.perform(edit self, action: Action) {
  match action {
    :mkdir(path) => make_folder(@scratch, path)
    :create(path) => {
      file = reach(@scratch, path, (folder, rest) => folder.create_new(rest, none))
      @open_files[@played.steps.size] = file
    }
    :append(path, size) => {
      key = @open(path)
      @fill(@open_files[key], @open_files[key].size(), size)
    }
    :overwrite(path, size) => {
      key = @open(path)
      @fill(@open_files[key], 0, size)
    }
    :truncate(path, size) => {
      key = @open(path)
      @open_files[key].resize(size)
    }
    :close(path) => @close(@open(path))
    :link(from, to) => make_hard_link(@scratch, from, to)
    :symlink(target, path) => make_symlink(@scratch, target, path)
    :rename(from, to) => {
      rename(@scratch, from, to)
      if @played.at(to) is some(replaced) { @close(replaced.made_by) }
    }
    :remove(path) => {
      // If it's open, it's closed afterward, even if the step is blocked.
      _file = @open_files.swap_remove(@key_of(path))
      remove_name(@scratch, path)
    }
  }
}

fn Player.key_of(self, path: [Text]) -> Int {
  @played.at(path)?.made_by else panic("a step only uses a name that exists")
}

// Opens the file unless it's open already, and returns its key.
fn Player.open(edit self, path: [Text]) -> Int {
  key = @key_of(path)
  if not @open_files.has(key) {
    @open_files[key] = reach(@scratch, path, (folder, rest) => {
      folder.open_to_write(rest, create: false, durable: false)
    })
  }

  key
}

fn Player.close(edit self, key: Int) {
  if @open_files.swap_remove(key) is some(file) { file.close() }
}

// Each step has its own filler, so a check that compares contents can tell a stale copy.
fn Player.fill(self, file: io.File, start: Size, size: Size) {
  line = "step {@played.steps.size + 1} filler\n"
  filler = line.repeat(min(size, max_write_bytes).ceil_div(line.size))
  for done in 0..size by max_write_bytes {
    if done > 0 { pause_for(0s) }
    file.write_at(start + done, filler.bytes[..min(size - done, max_write_bytes)])
  }
}

// Calls `f` with a folder on the path and the rest of the path, which is short enough for one call.
fn reach<T: Owned>(top: io.Folder, path: [Text], f: fn(io.Folder, Str) -> T fails io.Error) -> T {
  if path.size <= names_per_call { return f(top, path.join("/")) }
  reach(top.subfolder(path[..names_per_call].join("/")), path[names_per_call..], f)
}

// Calls `f` with the folder that holds the path's last name, and with that name.
fn in_parent(
  scratch: io.Folder,
  path: [Text],
  f: fn(system.OpenFile, [u8]) fails system.FsError | io.Error,
) {
  reach(scratch, path, (near, rest) => {
    near.with_parent(rest, (parent, name) => f(parent.handle, system.raw_name_bytes(name)))
  })
}

// Unlike `io.Folder.make_folders`, this fails if the name is taken or the parent is gone.
fn make_folder(scratch: io.Folder, path: [Text]) {
  in_parent(scratch, path, (parent, name) => {
    if Fs.mkdir(:below(parent.id(), name), :default) is :failed(reason) { fail reason }
  })
}

// Unlike `io.Folder.remove`, this fails if the name is gone.
fn remove_name(scratch: io.Folder, path: [Text]) {
  in_parent(scratch, path, (parent, name) => {
    if FileControl.remove_in(parent, name) is :failed(reason) { fail reason }
  })
}

fn rename(scratch: io.Folder, from: [Text], to: [Text]) {
  reach(scratch, from, (source, old_path) => reach(scratch, to, (destination, new_path) => {
    source.rename(old_path, new_path, durable: false, into: destination)
  }))
}

fn make_hard_link(scratch: io.Folder, from: [Text], to: [Text]) {
  // Linux only says "denied" if a folder has taken the file's name.
  reach(scratch, from, (folder, rest) => {
    if folder.stat(rest)?.kind == :folder { fail folder.error(rest, :is_folder) }
  })

  in_parent(scratch, from, (source, old_name) => in_parent(scratch, to, (parent, name) => {
    if FileControl.link_in(source, old_name, parent, name) is :failed(reason) { fail reason }
  }))
}

// The target is kept as it was recorded, wherever it leads.
fn make_symlink(scratch: io.Folder, target: Str, path: [Text]) {
  in_parent(scratch, path, (parent, name) => {
    result = FileControl.any_link_in(system.raw_name_bytes(target), parent, name)
    if result is :failed(reason) { fail reason }
  })
}
