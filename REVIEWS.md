# Reviews

## 2027-01-09, of d6915c8

I ran the built program on real inotify, with ext4, four cores, and dash as `sh`. It has five bugs.

These went well:
- 562 random storms, with up to three writers, a stalled recorder, exchanges and `--ignore`. None
  panicked, and each replay ended with the folder's names, kinds and sizes.
- Every byte in a name, 50,000 folders, a folder 1,900 deep, git, vim, O_TMPFILE, files that were
  removed or replaced while open, a folder that moved away, and `record` piped into `verify`.
- The demo, with and without `--control`, Ctrl-C in `shrink`, and 40,000 steps shrunk to 4 in 19 s.
- Watchers that detach, remove the folder or put a pipe in a file's place. None was left running.

### Bugs, worst first

**1. In a rush, a recording has unmarked steps that never happened.** Record a folder while Python
does this in it, for 200 values of `n`, 5 ms apart:

    os.mkdir(f"s{n}")
    with open(f"up{n}", "wb") as file: file.write(b"x" * 2000)
    os.link(f"up{n}", f"s{n}/form.pdf")

Linux reports the creation of `up0`, its write and its close. So the script should have `create up0`
and `append up0 2000`, and then a link from there to the form, which may be inferred. Any guess
should be marked (SPEC.md, and rule 4). But in three runs, 200, 142 and 141 students came out like
this, with exit code 0 and no overflow:

    mkdir s0
    inferred create s0/form.pdf
    inferred append s0/form.pdf 2000
    inferred close s0/form.pdf
    link s0/form.pdf up0
    overwrite up0 2000
    close up0

The link is backward, and neither it nor the overwrite is marked. A replay writes and closes a form
that really arrived as a link, so it hides the fault of a watcher that misses those. One student is
enough if the recorder is held by SIGSTOP meanwhile.

It also happens where nobody makes a link. Three processes shared 9,000 students. For each they made
the folders `sN/forms`, made `sN.lock`, wrote `tN`, removed the lock, renamed `tN` to
`sN/forms/form.pdf` and wrote a photo beside it. Three recordings had 22, 14 and 8 unmarked links,
such as `link s137/forms/form.pdf t137`, which was followed by `overwrite t137 2000` and
`inferred rename t137 ../outside/90`.

**2. A form that arrives as a hard link is recorded as a new, empty file if it's written later.**
Record with `--ignore '*.part'`, and do this in the folder:

    head -c 2000 /dev/zero > a.part; ln a.part a.pdf; rm a.part
    sleep 1; printf 12345 >> a.pdf

NOTES.md says that such a link comes from ../outside. So 2,000 bytes should be linked in by inferred
steps, and 5 appended a second later. But the script has no link and no mark:

    create a.pdf
    +1000.361ms append a.pdf 2005
    close a.pdf

In a replay, the form is empty and open for the second in which it was really whole. It's the same
without `--ignore`, for a link from outside the folder. With no later write, that one is right.

**3. A check that's killed counts as the failure.** Let check.sh be
`if test -e "$STORM_FOLDER/a"; then kill -9 $$; fi`, as if it ran out of memory. Give it as the
README does, by `--check 'sh check.sh'`, with `--watcher 'sleep 30'` and a script that creates `a`.

NOTES.md says that a killed check is trouble and never the failure, so the exit code should be 2.
But it says "the check failed with exit code 137". `replay` exits with 1, and `shrink` prints
`create a` and exits with 0, which blames a watcher that was never judged. `python3 check.py` does
the same. With `exec` before the command, the answer is right.

**4. A flood of writes keeps `record` from starting or stopping, even if they're ignored.** Run
`storm record inbox --for 3s --ignore '*.log'`. Have three Python processes each call
`os.pwrite(fd, b"x", 0)` on a log of their own in the inbox for 12 s, and write two forms 1 s apart.

It should end after about 3 s, with the forms 1 s apart, as the ticket and README.md say. But it ran
until the flood was over, for 12.3 s, and then printed a Stet message about `tasks.yield_now` with a
stack trace. Both forms were inferred, with no pause between them. If the flood came first,
"recording" wasn't printed for 11.9 s, and a form that was there all along became live steps in
place of setup. Writers in C did the same, and two were enough. The delay varies: in a longer flood,
Ctrl-C took 4 s with `--ignore`, and 18 s without. NOTES.md allows an overflow here, but not this.

**5. `--expect` misses the text of a check that logs through `tee`.** Use `--expect lost` and
`--check 'bash check.sh'`, where check.sh is:

    exec > >(tee "$STORM_STATE/log") 2>&1
    echo lost form.pdf
    exit 1

`bash check.sh | cat` prints the text, and NOTES.md says that the check has only ended once both
pipes are closed. So `replay` should exit with 1. But all 20 tries in five runs failed "without the
expected text", and it ended with "no try showed the failure". Without `--expect`, the report lacks
that line too.

### For the owner to decide
I tried these gaps, most of which NOTES.md or README.md names. Each could hurt a user.
- **A form that's sent again is replayed as appends.** Rewriting 1,000 bytes with 3,000 gave two
  unmarked steps of `append a 1000`. The file is never emptied in the replay, so a watcher that
  uploads it at that moment isn't caught. Should steps whose kind is a guess be marked?
- **An exchange of two names loses the events that were read along with it, and nothing says so.**
  A file that came and went just afterward was missing. So it was after `mv a b; mv b a`, where `b`
  existed. The recorder was stalled in both. Should this warn, as an overflow does?
- **A replay's watcher can reach the real inbox.** I recorded `alias`, a link to the inbox, which
  held a symbolic link with an absolute target through `alias`. The check read the real form through
  it. Should the path that the user gave be made relative too?
- **A sparse file is filled on every replay.** One that used no space took 1 GiB each time.
- **A file that leaves before it's measured is replayed with 1 byte,** though it had 50,000. The
  step is marked, but a failure that needs a large upload won't recur.
- **`--ignore '*.part'` hides how an upload was written,** since it arrives whole. That's the open
  question in NOTES.md.
- **Two smaller guesses have no mark.** `touch -m a` is `overwrite a 4096`, though NOTES.md says
  that changes of time aren't recorded. `ln a b; ln a c` is `link a b` and `link b c`. Linux's
  events don't tell these apart.

## 2027-01-09, of 9aece41

This review looked where the one above didn't, at the same code and on the same kind of machine. It
found five more bugs. The five above are still open, and I didn't try them again.

These went well:
- 27 small jobs, by tar, unzip, sqlite3, curl, gzip, `sed -i` and the like, with the real inotify
  events compared with those of a replay. 21 had the same events in the same order, and the other
  six are gaps below.
- Saving by rename, with and without a backup, by up to six writers. Every Unicode character in a
  name. Odd spellings of the folder, of $TMPDIR and of `-o`, a full disk for `-o`, and `nohup`.
- 30,000 folders that were moved out, moved together or copied by `cp -al`, and 60,000 links to one
  file. Each replay ended with the right files and sizes.
- Folders that can't be read, which I tried as root without the right to skip permission checks.
  Each gave a warning, the rest of the script and exit code 2.
- A watcher behind a pipe or a shell script got its SIGTERM after the check. None outlived a
  SIGKILL of `storm`. A check that prints without end was stopped by `--timeout`.

### Bugs, worst first

**1. A file that's being written when it's first seen is recorded as having been empty.** Put 2,000
empty files in a folder, and `up` with 5,000,000 bytes. Append 100 bytes to `up` every millisecond,
and start `record` meanwhile, as one would during a rush.

Setup is what was there before the recording, so it should have about 5,000,000 bytes, and the live
steps only a few hundred each. But in 10 runs of 10, with exit code 0 and no mark, it was like this:

    setup create up
    setup close up
    append up 5001000

So the replay's watcher starts on an empty file, and then gets a 5 MB write that never happened.
With a write every 10 ms, it was 5 runs of 10. In a folder with nothing else, it was right.

It's the same for a form that moves in. Record with `--ignore '*.part'`, and have Python do this:

    with open("a.part", "wb") as file: file.write(b"x" * 50000)
    os.rename("a.part", "a.pdf")
    with open("a.pdf", "ab") as file: file.write(b"12345")

README.md says that it's "a whole file that moves in", and then 5 bytes were appended. But an empty
file moves in, and the write has no mark. A correct watcher that takes a form when it moves in would
upload nothing in the replay.

    inferred create ../outside/1
    rename ../outside/1 a.pdf
    append a.pdf 50005
    close a.pdf

Without `--ignore`, 200 of 200 forms that came from outside the folder, 5 ms apart, were like that.

**2. A lock file is given the form's bytes, and links to other locks, with no mark.** Have three
Python processes share 9,000 values of `n`, 0.1 ms apart. `write` makes a file of that many bytes.

    write(f"{n}.lock", 5); write(f"{n}.tmp", 2000); os.link(f"{n}.tmp", f"{n}.pdf")
    os.remove(f"{n}.lock"); os.remove(f"{n}.tmp")

A lock has 5 bytes and is never linked. NOTES.md says that a write that was never measured is an
inferred append of 1 byte, and SPEC.md wants guesses marked. But in three runs, with exit code 0 and
no overflow, 3,470, 2,840 and 2,664 locks had an unmarked append of 2,000 bytes. There were also 33,
32 and 31 unmarked links from one student's lock to another's, such as `link 124.lock 114.lock`.

One writer with 5 ms between students got about 10 such appends in 200. One student is enough if the
recorder is held by SIGSTOP meanwhile. Unlike the first bug of the last review, it needs no new
folder.

    create 0.lock
    append 0.lock 2000
    close 0.lock
    create 0.tmp
    inferred append 0.tmp 1
    close 0.tmp
    inferred link 0.lock 0.pdf

**3. After a check that times out, the watcher is killed with no SIGTERM, which can end a shrink.**
Let the script create `a`, `b`, `c` and `d`, and let watcher.py be:

    import os, signal, sys, time
    try: os.close(os.open("watcher.pid", os.O_CREAT | os.O_EXCL))
    except FileExistsError: sys.exit("already running")
    def stop(*_): os.remove("watcher.pid"); sys.exit()
    signal.signal(signal.SIGTERM, stop); print("go", flush=True); time.sleep(99)

Then run:

    storm shrink script --ready go --settle 0s --timeout 1s --watcher 'python3 watcher.py' \
      --check 'cd "$STORM_FOLDER"; until test -e a; do sleep .1; done; ! test -e c'

NOTES.md says that the watcher gets SIGTERM after the check, and that `shrink` passes over a shorter
script that has trouble. So it should print `create a` and `create c`, as it does for a watcher with
no such file. But the first timeout left watcher.pid behind. It said "the watcher ended before the
first step: already running", printed no script, and exited with 2. The file is also left after
Ctrl-C, and after a check that can't be run, so the user's next run fails too.

**4. `record .` doesn't notice that its folder was removed.** Run `storm record . --for 2s` in the
inbox. Meanwhile, from its parent, do `rm -rf inbox; mkdir inbox; touch inbox/b`, as a test's reset
would.

NOTES.md says that the recording then ends, with exit code 2. But it ran for its whole time, gave no
warning, and exited with 0. The script lacked all that happened in the new inbox. With `mv` in place
of `rm`, it's right. If the folder is named by its path while some shell is in it, the exit code is
right, but the recording only ends at `--for`, so the rush is missed there too.

**5. `--ready` misses a text that's written to /dev/stderr.** Use `--ready watching --timeout 1s`,
`--check true` and `--watcher 'sh watcher.sh'`, where watcher.sh is:

    echo watching > /dev/stderr
    echo "uploads go to $STORM_STATE" > /dev/stderr
    sleep 99

The watcher has printed the text, so the steps should begin. But 9 runs of 10 said that "the watcher
didn't print" it, and exited with 2. A report loses lines too: for the check
`echo lost a > /dev/stderr; echo lost b > /dev/stderr; exit 1`, it had only "lost b".

### For the owner to decide
- **A failure that needs a pause is slow to shrink.** I recorded 60 forms in 30 s, the last of which
  stalled for half a second and was cut short by the watcher. `shrink` took 23 minutes to reach
  three steps. Removed steps pass their pauses on, so scripts of under ten steps still took 31 s
  each. Should it try shorter pauses again as it goes?
- **A replay closes files at times when nobody did,** and a watcher takes that for a finished
  upload. A file that's made by `flock`, cut by `os.truncate` or still open at the end gets a close
  after writing that Linux never reported. One that's removed while open gets its close early, and
  loses its later writes. If it has another name, those come at the end, inferred.
- **Each file that `flock` makes stays open for the rest of the replay.** So under `ulimit -n 1024`,
  a recording of 1,500 locks, taken one at a time, couldn't be replayed. A higher hard limit cures
  it.
- **A folder that's unreadable for a moment isn't watched again.** After `mkdir -m 0 s`, and a
  `chmod` 0.1 s later, an upload in it was only inferred at the end. There's a warning.
- **An empty `--check` or `--ready` is accepted,** as from a shell variable that isn't set. The
  first passes every try. The second skips `--warmup` too, so a slow watcher is blamed. An empty
  `--expect` is refused.
- **A link from outside keeps two names in a replay,** though the real source was removed. A watcher
  that waits for a form to have just one would wait for ever.
