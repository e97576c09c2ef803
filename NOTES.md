# Notes

## Open questions about the spec
- **What is "the failure"?** Here it's the check exiting with a code other than 0. A shorter script
  shows the same failure only if the check exits with the same code.
- **How often must a failure recur?** A race can fail once by luck, so a reduction has to fail on
  two replays in a row with the same pauses. `--confirm 1` gives the spec's bare minimum.
- **Are removals recorded?** The spec lists creations, writes, links and renames. Removals, closes
  and moves into and out of the folder are recorded too, since watchers act on them. Changes of
  mode, owner and time aren't.
- **Should a link to a place inside the folder stay absolute?** It's made relative, so in a replay
  it dangles once it's renamed to another depth, until inferred steps mend it at the end. And a
  target that reaches the folder through another link is kept, so it leads to the real folder. A
  mark in the target that stands for the scratch folder would mend the first, but changes the
  scripts' format.
- **Should a replay keep to the recording's clock?** Each pause is at least as long as it's written,
  and about 0.05 ms longer, so 10,000 pauses of 0.1 ms take about 1.5 s. Keeping to the clock would
  cut some pauses short to catch up.
- **Should a large file be filled?** Every byte is written on every replay, even for a sparse file
  or one in the setup. Leaving holes would be quicker, but a check couldn't tell a stale copy.

## Rules that must always hold
1. Every script can be performed: nothing is renamed, written, linked or removed before it exists.
2. A shorter script is kept only after the failure has recurred on a replay of that very script.
3. Shrinking only removes steps and changes pauses. It never invents, alters or reorders a step.
4. A step that was worked out after events were lost is marked as inferred, and keeps its mark.
   A step without a mark had an event of its own.
5. Replaying a recording leaves the same names, kinds and sizes as the recorded folder ended with.
6. Recording never changes the folder or reads what's in a file, so no student's form is in a script.
7. A replay's steps touch nothing outside its scratch folder, and it leaves no watcher running.
8. A watcher gets its whole `--warmup` (or its `--ready`) and `--settle`, so a slow one isn't blamed.

## Other rules
- Linux doesn't report a write's size or position. A file's growth between two looks is shared among
  the writes between them, and a write that keeps the size becomes an overwrite of up to 4,096
  bytes. Those steps aren't marked, since the writes were seen. A write that was never measured is
  an inferred append of 1 byte.
- An append can still pass for an overwrite, if a look sees its bytes before Linux has queued its
  event, or if the file is being written through two names at once.
- Linux merges writes to one file that come in a row before they're read, so they're one step.
- Pauses are measured as events are read, so events that were read together have none between them.
- A change that has no event, such as a write through a hard link outside the folder, is counted
  with the file's next write, or else inferred at the end.
- While events are lost, only changes to names, kinds and sizes can be inferred. A file that came
  and went in that time is missed, and so is a write that kept the size.
- A move into or out of the folder is inferred while some folder in it has no watch. A move out is
  also inferred if it's read along with an overflow, which may have taken its second half.
- A rename whose halves are read far apart becomes an inferred move out and an inferred move in. If
  the recording ends or events are lost at that very moment, the move out has no mark.
- An exchange of two names is a rename, and then inferred steps for the rest. If one name is outside
  the folder, those steps may only come at the end.
- A pipe, a socket or a device is recorded as an empty file.
- A symbolic link keeps its target, even one that leads out of the folder. But an absolute target
  inside the recorded folder is made relative, so that it leads to the scratch copy.
- If part of the folder can't be watched, the rest is recorded. If the folder itself is removed or
  moved, or its path leads to another, the recording ends. Either way the script is given, and the
  exit code is 2.
- A script's path may have any length, and each name up to 255 bytes. But a folder whose path has
  more than about 4,000 bytes can't be watched.
- If the watcher moves or deletes a file and so blocks a step, the replay goes on without that step.
  The check decides, and a failure's report says what was blocked. It's the same if the watcher dies
  after the steps have begun. But a file that's open is still written, wherever the watcher moved
  it.
- These are trouble, and never count as the failure: a watcher that ends before the first step, and
  a check that times out, is killed, or exits with 126 or 127.
- `shrink` passes over a shorter script that has trouble, and says so. It only stops if the shortest
  so far then has trouble too.
- After the check, the watcher gets SIGTERM, and SIGKILL a second later.
- If `shrink` is stopped before it has removed a step, it prints no script.
- `shrink` refuses a check that fails in the same way with no steps at all.
- A second Ctrl-C ends the program at once, even if it hasn't given its script yet.
- A script that can't be saved to `-o` is printed instead.
