// Starts and stops the shells that run the user's commands.
part of rig

// How long the watcher has to clean up, between SIGTERM and SIGKILL.
const grace = 1s

// Starts a shell line. Whatever it starts in turn is killed along with it, as `ends_group` says.
fn start(
  line: cli.Setting,
  scratch: Path,
  output: exec.Stdio,
  error: exec.Stdio,
  ends_group: exec.GroupEnding = :at_once,
) -> exec.Child {
  top = io.real_path(scratch)
  options = exec.Start {
    output,
    error,
    group: :tree(0s),
    ends_group,
    env: [
      exec.Variable { name: "STORM_FOLDER", value: "{top}/{steps.watched}" },
      exec.Variable { name: "STORM_STATE", value: "{top}/state" },
    ],
  }

  match exec.start(exec.any_program("sh", ["-c", line.text()]), options) {
    :started(child) => child
    :not_runnable => fail Trouble { message: "sh can't be run" }
    :failed(reason) => fail Trouble { message: "sh didn't start: {reason}" }
  }
}

// A watcher has ended once its shell has, even while what that left behind is cleaning up.
fn has_ended(watcher: exec.Child) -> Bool {
  Exec.has_ended(watcher) or Machine.process(Exec.pid(watcher)) is :failed(:missing)
}

// This works after a signal too.
fn stop(watcher: exec.Child) {
  // What a shell leaves behind has had its SIGTERM, and a second could cut its cleaning up short.
  if has_ended(watcher) {
    _ = tasks.uncanceled(grace, () => exec.wait_for_end(watcher))
  }

  _ = exec.stop(watcher, :term, grace)
}
