# storm

`storm` helps you find out why a file watcher fails only in a rush. It records what happens in a
folder as a script of creations, writes, links and renames, with none of the files' contents. It
replays that script against your watcher in a scratch folder, with varied pauses, and runs a check
that you supply. When the check fails, it removes steps until only the few that cause the failure
are left. It runs on Linux.

## Try it
The demo has an upload watcher that sometimes loses a student's form. It needs Python 3. Run
`stet build` in this folder, which writes tmp/main, and then put that on your path as `storm`:

    cp tmp/main tmp/storm && PATH="$PWD/tmp:$PATH"

First, record an inbox while twenty students send their forms. A recording goes on until you press
Ctrl-C or, as here, send it SIGTERM.

    rm -rf tmp/inbox && mkdir tmp/inbox
    storm record tmp/inbox -o tmp/rush.storm &
    sleep 1; sh demo/rush.sh tmp/inbox
    kill $!; wait $!

Then shrink the recording. `--watcher` starts the faulty watcher, which prints "watching" when it's
ready, and `--check` fails if that has missed a file.

    storm shrink tmp/rush.storm --ready watching --settle 0s --check 'sh demo/check.sh' \
      --watcher 'python3 demo/watcher.py "$STORM_FOLDER" "$STORM_STATE"'

After a few seconds, about 140 steps have become two like these. They show that the watcher misses a
file that comes right after its folder.

    mkdir student1
    create student1/form.pdf

## Commands
| Command | What it does | Exit code |
|-|-|-|
| `record FOLDER` | It records until Ctrl-C or `--for`, and prints the script, or saves it with `-o`. | 0 |
| `verify SCRIPT` | It checks that each step can be performed. | 0 |
| `replay SCRIPT` | It replays with the pauses as written, then none, then varied ones, up to `--tries` in all. | 1 if a try shows the failure, or 0 if every try passes |
| `shrink SCRIPT` | It prints a short script that fails in the same way. After Ctrl-C, it prints the shortest so far. | 0, or 1 if the check never failed |

After any other trouble, a command exits with 2. `storm COMMAND --help` lists the options. A flood
of writes can make `record` stop late, which is one of the [known limits](#known-limits).

## Using your own watcher
Each replay has a new scratch folder in $TMPDIR, and a new run of `--watcher`. That and `--check`
are shell lines. They find the folder to watch in `$STORM_FOLDER`, and an empty one for the
watcher's own files in `$STORM_STATE`.
- The steps begin once the watcher has printed the `--ready` text, or else after `--warmup`. The
  check runs `--settle` after the last one. If those are too short, a slow watcher looks faulty.
  Don't print the text by `> /dev/stderr`, which can lose it.
- The check passes by exiting with 0. Have it compare the watcher's work with the folder, and not
  with a fixed list, since shrinking changes what's in the folder. With `--control`, it may do
  either.
- A shorter script is kept only if it fails `--confirm` times in a row, which is twice by default.
- However a replay ends, the watcher gets SIGTERM, and a second to clean up before SIGKILL. A second
  Ctrl-C doesn't wait for that.
- A check that's killed gives no verdict, which is trouble. A shell reports that by an exit code
  from 129 to 192, so those always mean killed, under the control too. Don't use them for failures,
  as `exit $lost_count` could. If your check hides a kill behind another code, as a pipeline or
  `|| exit 1` does, that code counts.

## Leaving clutter out
Swap files, logs and caches can be most of a recording, and they slow every replay. Give `record`
`--ignore PATTERN` for each kind, in quotes so that the shell leaves the `*` alone:

    storm record tmp/inbox -o tmp/forms.storm --for 5s \
      --ignore '*.swp' --ignore .DS_Store --ignore cache

- A pattern is compared with each whole name inside the folder, at any depth, as it's spelled on
  disk. It can't be empty or have a `/`.
- `*` stands for any run of characters, even an empty one or one that begins with a dot. Every other
  character stands for itself, and case matters.
- A file, a link or a folder whose name matches is left out, and so is all that's in such a folder.
  A symbolic link goes by its own name. The steps that stay keep their distance in time, unless the
  clutter is a flood of writes.
- What's ignored counts as outside the folder. So with `--ignore '*.part'`, an upload that's renamed
  from ann.part to ann.pdf is still there, as a whole file that moves in from ../outside, without
  the steps that made it.

## Saying which failure you mean
A shorter script has to fail with the same exit code. But many checks exit with 1 for anything, so
shrinking can slip to another failure, such as an unfinished upload that no watcher would take.
`replay` and `shrink` have two options for that, which work alone or together. These examples go on
from the demo.

**Use `--expect TEXT` if your check says what went wrong.** A failure then only counts if the check
printed that exact text, anywhere in its standard output or error, before its shell ended. It costs
no extra replay. The demo's check names each lost file, so this gives a script that loses a photo:

    storm shrink tmp/rush.storm --ready watching --settle 0s --check 'sh demo/check.sh' \
      --watcher 'python3 demo/watcher.py "$STORM_FOLDER" "$STORM_STATE"' \
      --expect photo.jpg

**Use `--control COMMAND` if you have a watcher that you trust,** such as the last good version. It
helps when both failures print the same, or the check asks for one particular form. Once your
watcher has failed, the very same steps and pauses are replayed against the control, and the failure
only counts if the check passes there. This gives a script that loses the form of student 13:

    storm shrink tmp/rush.storm --ready watching --settle 0s \
      --check 'sh demo/check.sh; test -e "$STORM_STATE/student13/form.pdf"' \
      --watcher 'python3 demo/watcher.py "$STORM_FOLDER" "$STORM_STATE"' \
      --control 'python3 demo/watcher.py "$STORM_FOLDER" "$STORM_STATE" --fixed'

A check that fails without the text, or under the control too, has failed "in another way", and the
next try follows. If some tries do that and none shows the failure, both commands show the check's
output from the last of them, and exit with 2.

## Scripts
You can write or edit a script. A line is a step, which may begin with a pause and a mark.

    # Setup is what was there before the recording. It's done before the watcher starts.
    setup mkdir forms
    create forms/ann%20lee.tmp
    +0.25ms append forms/ann%20lee.tmp 4096
    overwrite forms/ann%20lee.tmp 100
    truncate forms/ann%20lee.tmp 4000
    close forms/ann%20lee.tmp
    +12ms link forms/ann%20lee.tmp forms/ann.pdf
    remove forms/ann%20lee.tmp
    symlink forms/ann.pdf latest
    inferred create ../outside/1
    rename ../outside/1 forms/bo.pdf

Sizes are in bytes, and the contents are filler. A file stays open from `create` or a write until
`close`, the removal of its name, or the end of the script. ../outside isn't watched, so a rename
from or to it is a move into or out of the folder. A space, a % or an odd byte in a name is written
as %XX.

A step is `inferred` if it was worked out from the disk: after Linux's event queue overflowed, in a
new folder before it could be watched, or for a file that was gone before it could be examined. So
is a move into or out of the folder that may have been half of a rename inside it, and a step that
rests on a guess about a hard link or a file's first size. The
[fine print](#fine-print-on-links-and-sizes) has the rules for those.

## What is proved and what is only tested
It's proved that every script is possible to perform, and that a shortened one has failed your check
on a replay. It's only tested that a recording is true to what happened in the folder.

### Proved
- Every script, whether it's recorded, read or shortened, has only steps that are possible in their
  order. Whatever a step writes, closes, links, renames or removes was made by an earlier step, and
  has that name at the time. "Possible" means the rules in src/linux.stet, which leave out limits
  such as a name's length and the disk's space.
- The script that `shrink` gives, even after Ctrl-C, is yours with steps removed and pauses changed.
  The rest keep their order and their marks.
- Those very steps and pauses failed the check on a replay, with the same exit code as at first.
  Unless it's the script that first failed, they did so `--confirm` times in a row. With
  `--expect`, the text was found each time. With `--control`, they also passed the check under it.
- `replay` answers 0 only if the check passed on all `--tries`, and 1 only if a try showed the
  failure by those two options' rules. Each try is given all of the steps.
- The control is only given a script that the watcher has just failed, with the text if one is
  expected. Its replay has the same options, and the closing count doesn't run it.
- The search for the `--expect` text finds it if it's in the output that was read, and not
  otherwise, even if that came in pieces.
- A replay attempts each step once, in order. It waits for the watcher's start before the steps that
  follow the setup, and waits to settle between the last step and the check. The verdict is the
  exit code of the shell that ran the check. There's none if that shell is killed, or exits with
  126, 127 or 129 to 192.
- Once a watcher or a control has started, its replay doesn't return, even in trouble or after
  Ctrl-C, without the call that sends SIGTERM and allows a second. That the signal arrives, and
  reaches what the watcher's shell left running, is only tested.
- A recording has no more unmarked creations, writes, closes, renames or removals than Linux
  reported of each. That's only a count, in which a link is a creation like any other, and an append
  is a write like any other. It doesn't show that an unmarked step is what really happened.
- When the recorder starts over, as it does after an overflow, nothing that it then finds is called
  setup. That an overflow makes it start over is only tested.
- A move out of the folder counts as inferred if it's read along with an overflow.
- A name is ignored if one of your patterns matches it, and not otherwise. The recorder never notes
  that something was found at such a name, made there or moved there, even after an overflow.
  Turning what it noted into the paths of steps is only tested.
- While it records, it only watches, lists and examines names. It changes nothing and reads no
  file's contents. Afterward it gives the steps just as they were recorded.

The proofs don't cover reading the options, or that a replay uses the very commands, text and waits
that you gave. They end at the calls that format and write a script, perform a step, sleep, run a
command, or read its output.

### Only tested
These hold in the tests. The [known limits](#known-limits) are cases where some of them don't.
- Linux agrees with src/linux.stet, and a script's text reads back as the same steps.
- An unmarked step has the right action and names, and comes in the right place. No event is left
  out, steps aren't marked needlessly, and replaying a recording ends with the same names, kinds and
  sizes. The tests include several writers at once, real queue overflows, and a rush of 10,000
  students. NOTES.md has the intended exceptions.
- With `--ignore`, no step acts on an ignored path, nothing else is left out, and the pauses are
  kept. An ignored name isn't examined, an ignored folder isn't watched, and a bad pattern is
  refused.
- An append is recorded as one.
- Symbolic links, hard links and first sizes follow the fine print below, and their guesses are
  marked.
- The waits last as long as `--warmup`, `--settle` and the script's pauses say, and `--ready`,
  `--timeout` and `--seed` are obeyed.
- The search for the `--expect` text is given all that the check printed, and nothing else.
- The watcher and the control never run at once, apart from the exception in NOTES.md. The control's
  trouble, and a try that fails in another way, are handled and reported as this page and NOTES.md
  say.
- The steps are performed, your commands are run, and the check's result is reported. The script is
  printed or saved, the exit code is right, and the scratch folder is cleaned up.
- Shrinking gets somewhere. No single step of the result can be spared when the failure is a steady
  one, even if some shorter scripts get no verdict.

### Checked as it runs
A step can't open anything outside the scratch folder or follow a link, and the recorder panics
sooner than write a step that isn't possible. Your watcher and check aren't confined, and a file
that's open is still written wherever the watcher moves it.

## Known limits

### In recording
- **A flood of writes, even ignored ones, can delay the start and end of a recording,** and lose its
  pauses. Keep busy files out of the folder, or in a folder that you ignore, which isn't watched.
- **`record .` doesn't notice that its folder was removed.** Name the folder from outside it. If
  another program is still in the folder, the removal is only noticed when the recording ends.
- **A link under /tmp that leads out of /tmp is refused as the folder to record.** Give the real
  path.
- **A folder that's unreadable for a moment isn't watched again.** There's a warning, and what
  happens in it is only inferred at the end. Make it readable from the start.
- **An exchange of two names loses the events that were read along with it,** with no warning. So
  can `mv a b; mv b a`, if `b` existed. Only their lasting changes are inferred.
- **A write's kind and size can be wrong, with no mark.** A form that's rewritten with more bytes is
  recorded as appends, so a replay never empties it. Add `truncate PATH 0` to the script, and mend
  the sizes. And `touch -m` is recorded as an overwrite, which you can delete.
- **A file that leaves before it's measured gets 1 byte for each write.** Those steps are marked. If
  the failure needs a large file, edit their sizes.
- **`--ignore '*.part'` hides how an upload was written,** since it arrives whole. Don't ignore the
  names that your watcher may trip over.
- **A recording is kept in memory until it ends,** at about 600 bytes a step. On four cores, one
  test recorded three writers that made 2.7 million steps in eight seconds.

### In replaying and shrinking
- **`--expect` can miss the text of a check that logs through `exec > >(tee ...)`,** since `tee` is
  killed when the check's shell ends. Use a pipeline, as in `{ ...; } | tee log` with `pipefail`.
- **`--ready` and reports can lose a line that's written by `> /dev/stderr`.** Write `>&2` instead.
- **An empty `--check` or `--ready` is accepted.** The first passes every try. The second skips
  `--warmup` too, so a slow watcher is blamed. For a shell variable, write `"${CHECK:?}"`.
- **A watcher can reach the real folder through a symbolic link** whose target was kept, as the fine
  print describes. Look over the script's `symlink` steps before you replay it.
- **A replay closes files at times when nobody did,** which a watcher may take for a finished
  upload. That happens to a file that was made by `flock`, cut by its path or still open at the end.
  One that's removed while it's open is closed early and loses its later writes. If it has another
  name, those are inferred at the end.
- **Each file that `flock` made stays open for the rest of a replay,** so many locks can use up the
  limit on open files. Raise the hard limit with `ulimit -n`, or ignore the locks.
- **A link from outside keeps two names in a replay,** even if the real source was removed. If your
  watcher waits for there to be one, add a step that removes the name in ../outside.
- **Files are filled in full on every replay,** even a sparse file or one in the setup. Ignore a
  large one, or make its size smaller in the script.
- **A failure that needs a pause is slow to shrink,** since removed steps pass their pauses on. One
  recording of 30 seconds took 23 minutes. First delete any pauses that you can spare.

## Fine print on links and sizes

### Symbolic links
An absolute target is made relative if it goes through the recorded folder's real path, or through
its path as you gave it. A relative path is taken from the current folder, as `pwd -P` prints it.
- A target that reaches the folder through any other link is kept, and leads to the real folder. So
  does one through `$PWD`, if that has a link in it and you gave a relative path.
- Paths are compared name by name, apart from `.` and extra slashes. A `..` is only resolved from
  the current folder or one above it. Elsewhere, as in `x/../inbox`, the target has to have it too.
- A relative target is always kept, even one that climbs far enough to reach the real folder.
- In a replay, a link that was made relative dangles if it's renamed to another depth, until
  inferred steps mend it at the end.

### Hard links
Linux reports a hard link as it does a new file, and doesn't say what it was made from. A `link` has
no mark only if its source was seen to be the same file, was surely there by then, and is that
file's only name in the script. Otherwise these rules guess, and the steps that rest on them are
inferred.
- If the file has several names, the link is from the newest.
- If a file is found in a new folder, and is the same as one that was made or written meanwhile,
  it's linked from that one afterward. If the other name was gone by then, it's made as a file of
  its own.
- If the source was gone before it could be examined, it's taken to be the first such file that's
  removed within 1,000 events of the link, unless that's known to be empty. It gets the link's
  bytes, and may be the wrong one, such as a lock. If there's none, or an ignored file is removed
  first, the link is from ../outside.
- A new name that has bytes over 250 ms before its first write is a link too, unless they're a
  multiple of 4,096, as those of a large write that's under way are.
- A new file is inferred if it may really be a link: it has a name that was never seen, or it's
  empty and never closed while a possible source goes, or it has bytes that its first write
  doesn't plainly explain.

In three cases, a link can't be told from a new file, and is recorded as one with no mark.
- The link is written before it's examined, and its source is gone or was only found in a new
  folder. Marking it would mark nearly every upload.
- Its source is gone, it's written within 250 ms, and it either keeps its size or had a multiple of
  4,096 bytes. A first write that's under way looks the same.
- It's a link to an empty file, and its source was outside the folder and is gone.

An unmarked link has the right file, but may have been made from a name of it that was never seen.

### A file's first size
Linux doesn't say what a write added. So if a file was there at the start or moved in, the bytes
that it has when it's first examined count as already there. The writes up to then are inferred, and
add one byte each unless the file is seen to change further. It's the same for a file that's found
in a new folder, or after an overflow.
- The first size may be too large by all that those writes really added. If one of them cut the
  file or replaced its contents, the earlier size is lost.
- In the setup, that size has no mark but `setup`. The inferred writes after it show it's a guess.
- A file that's gone before it can be examined starts empty.
