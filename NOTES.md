# Notes

## Open questions about the spec
- **What is "the failure"?** Here it's the check exiting with a code other than 0. A shorter script
  shows the same failure only if the check exits with the same code.
- **How often must a failure recur?** A race can fail once by luck, so a reduction has to fail on two
  replays in a row with the same pauses. `--confirm 1` gives the spec's bare minimum.
- **Are removals recorded?** The spec lists creations, writes, links and renames. Removals, closes
  and moves into and out of the folder are recorded too, since watchers act on them. Changes of
  mode, owner and time aren't.

## Rules that must always hold
1. Every script can be performed: nothing is renamed, written, linked or removed before it exists.
2. A shorter script is kept only after the failure has recurred on a replay of that very script.
3. Shrinking only removes steps and changes pauses. It never invents, alters or reorders a step.
4. A step that was worked out after events were lost is marked as inferred, and keeps its mark.
5. Replaying a recording leaves the same names, kinds and sizes as the recorded folder ended with.
6. Recording never changes the folder or reads what's in a file, so no student's form is in a script.
7. A replay's steps touch nothing outside its scratch folder, and it leaves no watcher running.
