# Notes

## Rules that must always hold
1. Every script can be performed: nothing is renamed, written, linked or removed before it exists.
2. A shorter script is kept only after the failure has recurred. So any script that `shrink` gives,
   even after Ctrl-C, has with those very steps and pauses failed the check under the watcher, with
   the `--expect` text if it's given, and passed it under the `--control` if there is one.
3. Shrinking only removes steps and changes pauses. It never invents, alters or reorders a step.
4. A step is marked as inferred, and keeps its mark, if it was worked out after events were lost or
   rests on a guess about a link or a file's first size. README.md says which links can't be told
   from a new file. A step without a mark had an event of its own.
5. Replaying a recording leaves the same names, kinds and sizes as the recorded folder ended with,
   apart from what `--ignore` leaves out. No step acts on a path in the recorded folder that has an
   ignored name in it.
6. Recording never changes the folder or reads what's in a file, so no student's form is in a
   script.
7. A replay's steps touch nothing outside its scratch folder. But a file that's open is still
   written wherever the watcher moved it, as a real upload is.
8. A watcher gets its whole `--warmup` (or its `--ready`) and `--settle`, so a slow one isn't
   blamed.
9. A replay leaves no watcher running. Short of a second Ctrl-C, every watcher that storm stops gets
   its chance to clean up.
10. `replay` exits with 0 only if the check passed on every try, and with 1 only if a try showed the
    failure. A killed check is never the failure.
11. The control is run only after the watcher has failed, with the text if that's given. The two
    never run at once.

## Other rules
README.md's known limits are exceptions to some of these.

### Recording
- Removals, closes and moves into and out of the folder are recorded too. Changes of mode, owner and
  time aren't, unless Linux reports one as a write.
- A pipe, a socket or a device is recorded as an empty file.
- Pauses are measured as events are read, so events that were read together have none between them.
- Linux doesn't report a write's size or position, and merges writes to one file that come in a row
  before they're read, so those are one step. A file's growth between two looks is shared among the
  writes between them, and a write that keeps the size becomes an overwrite of up to 4,096 bytes.
  Those steps aren't marked, since the writes were seen, unless the size that they start from is a
  guess.
- An append can pass for an overwrite, if a look sees its bytes before Linux has queued its event,
  or if the file is being written through two names at once.
- A change that has no event, such as a write through a hard link that's outside the folder or
  ignored, is counted with the file's next write, or else inferred at the end.
- While events are lost, only changes to names, kinds and sizes can be inferred. A file that came
  and went in that time is missed, and so is a write that kept the size.
- A move into or out of the folder is inferred while some recorded folder has no watch, unless its
  other half was seen at an ignored name.
- A file that seems to leave, and whose inode is then found in a new folder, is taken to have been
  renamed there. That step is inferred, and so are the writes whose size rests on it.
- A rename whose halves are read far apart becomes an inferred move out and an inferred move in. If
  the recording ends or events are lost at that very moment, the move out has no mark.
- An exchange of two names is a rename, and then inferred steps for the rest. If one name is outside
  the folder, or inside an ignored one, those steps may only come at the end.
- If part of the folder can't be watched, the rest is recorded. If the folder itself is found to
  have been removed or moved, or its path to lead to another, the recording ends. Either way the
  script is given, and the exit code is 2.
- A script's path may have any length, and each name up to 255 bytes. But a folder whose path has
  more than about 4,000 bytes can't be watched.

### Ignored names
- A file or folder that's renamed to an ignored name moves out. One that's renamed from there is
  built in ../outside by inferred steps, without the ignored names in it. A hard link from an
  ignored name comes from ../outside too.
- Patterns aren't compared with the names that a script makes up, such as ../outside/1. A symbolic
  link keeps a target that's ignored, and so dangles in a replay.
- An ignored name is never examined, and an ignored folder isn't watched, so neither can fail to be
  read. But events for an ignored name in a recorded folder take room in Linux's queue, and time.
- Ignored activity before the first live step, or after the last, adds no pause.

### Replaying
- A pause is a minimum. Each is about 0.05 ms longer than it's written, and a replay never cuts one
  short to catch up.
- If the watcher moves or deletes a file and so blocks a step, the replay goes on without that step.
  The check decides, and a failure's report says what was blocked. It's the same if the watcher dies
  after the steps have begun.
- A watcher that ends before the first step is trouble, and so is a check that times out. Neither
  counts as the failure.
- A watcher has ended once its shell has. What that left running then gets SIGTERM, and SIGKILL a
  second later.
- The scratch folder stays until the watcher or the control has been stopped, and the next replay
  waits for that. But Stet gives up on a killed process after about a second, so one that's stuck on
  a disk, or is freeing tens of gigabytes, may still hold its port then.
- A check that times out or is interrupted is killed at once. So is the watcher if storm itself dies
  at once, as by SIGKILL, SIGQUIT or a second Ctrl-C.

### The failure
- `--expect` matches bytes exactly. What a watcher prints doesn't count, and exit code 0 is a pass
  whatever was printed. An empty text is refused.
- With `--expect`, the two streams are pipes that are searched apart, so a text can't begin in one
  and end in the other. A report has the end of the output, and then the end of the errors. Both
  pipes are read until they're closed, but what the check's shell leaves running is killed at once.
- One pass under the control is enough, and `--confirm` and `--tries` count only the watcher's
  replays. A failure's report is from the watcher's replay.
- Trouble in the control's replay is never a pass. It's handled as the watcher's is, and its message
  says "control".
- If a try fails in another way, its line says which way. If no try shows the failure, `shrink`
  prints no script.

### Shrinking and ending
- `shrink` refuses a check that shows the failure with no steps at all. It may fail in another way.
- `shrink` passes over a shorter script that has trouble, and says so. It only stops if the shortest
  so far then has trouble too, under the watcher or, once that has failed, under the control.
- The five closing replays of `shrink` count those with the same exit code and text.
- If `shrink` is stopped before it has removed a step, it prints no script.
- A second Ctrl-C ends the program at once, even if it hasn't given its script yet. Two that come
  within 200 ms count as one.
- A script that can't be saved to `-o` is printed instead.
