# Reviews

## 2027-01-09, of d6915c8

I ran the built program on real inotify, with ext4, four cores, and dash as `sh`. It has five bugs.

These went well:
- 562 random storms, with up to three writers, a stalled recorder, exchanges and `--ignore`. None
  panicked, and each replay ended with the folder's names, kinds and sizes.
- Every byte in a name, 50,000 folders, a folder 1,900 deep, git, vim, O_TMPFILE, files that were
  removed or replaced while open, a folder that moved away, and `record` piped into `verify`.
- The demo, with and without `--control`, Ctrl-C in `shrink`, and 40,000 steps shrunk to 4 in 19 s.
- Watchers that detach, remove the folder or put a pipe in a file's place. None was left running.

### Bugs, worst first

**1. In a rush, a recording has unmarked steps that never happened.** Record a folder while Python
does this in it, for 200 values of `n`, 5 ms apart:

    os.mkdir(f"s{n}")
    with open(f"up{n}", "wb") as file: file.write(b"x" * 2000)
    os.link(f"up{n}", f"s{n}/form.pdf")

Linux reports the creation of `up0`, its write and its close. So the script should have `create up0`
and `append up0 2000`, and then a link from there to the form, which may be inferred. Any guess
should be marked (SPEC.md, and rule 4). But in three runs, 200, 142 and 141 students came out like
this, with exit code 0 and no overflow:

    mkdir s0
    inferred create s0/form.pdf
    inferred append s0/form.pdf 2000
    inferred close s0/form.pdf
    link s0/form.pdf up0
    overwrite up0 2000
    close up0

The link is backward, and neither it nor the overwrite is marked. A replay writes and closes a form
that really arrived as a link, so it hides the fault of a watcher that misses those. One student is
enough if the recorder is held by SIGSTOP meanwhile.

It also happens where nobody makes a link. Three processes shared 9,000 students. For each they made
the folders `sN/forms`, made `sN.lock`, wrote `tN`, removed the lock, renamed `tN` to
`sN/forms/form.pdf` and wrote a photo beside it. Three recordings had 22, 14 and 8 unmarked links,
such as `link s137/forms/form.pdf t137`, which was followed by `overwrite t137 2000` and
`inferred rename t137 ../outside/90`.

**2. A form that arrives as a hard link is recorded as a new, empty file if it's written later.**
Record with `--ignore '*.part'`, and do this in the folder:

    head -c 2000 /dev/zero > a.part; ln a.part a.pdf; rm a.part
    sleep 1; printf 12345 >> a.pdf

NOTES.md says that such a link comes from ../outside. So 2,000 bytes should be linked in by inferred
steps, and 5 appended a second later. But the script has no link and no mark:

    create a.pdf
    +1000.361ms append a.pdf 2005
    close a.pdf

In a replay, the form is empty and open for the second in which it was really whole. It's the same
without `--ignore`, for a link from outside the folder. With no later write, that one is right.

**3. A check that's killed counts as the failure.** Let check.sh be
`if test -e "$STORM_FOLDER/a"; then kill -9 $$; fi`, as if it ran out of memory. Give it as the
README does, by `--check 'sh check.sh'`, with `--watcher 'sleep 30'` and a script that creates `a`.

NOTES.md says that a killed check is trouble and never the failure, so the exit code should be 2.
But it says "the check failed with exit code 137". `replay` exits with 1, and `shrink` prints
`create a` and exits with 0, which blames a watcher that was never judged. `python3 check.py` does
the same. With `exec` before the command, the answer is right.

**4. A flood of writes keeps `record` from starting or stopping, even if they're ignored.** Run
`storm record inbox --for 3s --ignore '*.log'`. Have three Python processes each call
`os.pwrite(fd, b"x", 0)` on a log of their own in the inbox for 12 s, and write two forms 1 s apart.

It should end after about 3 s, with the forms 1 s apart, as the ticket and README.md say. But it ran
until the flood was over, for 12.3 s, and then printed a Stet message about `tasks.yield_now` with a
stack trace. Both forms were inferred, with no pause between them. If the flood came first,
"recording" wasn't printed for 11.9 s, and a form that was there all along became live steps in
place of setup. Writers in C did the same, and two were enough. The delay varies: in a longer flood,
Ctrl-C took 4 s with `--ignore`, and 18 s without. NOTES.md allows an overflow here, but not this.

**5. `--expect` misses the text of a check that logs through `tee`.** Use `--expect lost` and
`--check 'bash check.sh'`, where check.sh is:

    exec > >(tee "$STORM_STATE/log") 2>&1
    echo lost form.pdf
    exit 1

`bash check.sh | cat` prints the text, and NOTES.md says that the check has only ended once both
pipes are closed. So `replay` should exit with 1. But all 20 tries in five runs failed "without the
expected text", and it ended with "no try showed the failure". Without `--expect`, the report lacks
that line too.

### For the owner to decide
I tried these gaps, most of which NOTES.md or README.md names. Each could hurt a user.
- **A form that's sent again is replayed as appends.** Rewriting 1,000 bytes with 3,000 gave two
  unmarked steps of `append a 1000`. The file is never emptied in the replay, so a watcher that
  uploads it at that moment isn't caught. Should steps whose kind is a guess be marked?
- **An exchange of two names loses the events that were read along with it, and nothing says so.**
  A file that came and went just afterward was missing. So it was after `mv a b; mv b a`, where `b`
  existed. The recorder was stalled in both. Should this warn, as an overflow does?
- **A replay's watcher can reach the real inbox.** I recorded `alias`, a link to the inbox, which
  held a symbolic link with an absolute target through `alias`. The check read the real form through
  it. Should the path that the user gave be made relative too?
- **A sparse file is filled on every replay.** One that used no space took 1 GiB each time.
- **A file that leaves before it's measured is replayed with 1 byte,** though it had 50,000. The
  step is marked, but a failure that needs a large upload won't recur.
- **`--ignore '*.part'` hides how an upload was written,** since it arrives whole. That's the open
  question in NOTES.md.
- **Two smaller guesses have no mark.** `touch -m a` is `overwrite a 4096`, though NOTES.md says
  that changes of time aren't recorded. `ln a b; ln a c` is `link a b` and `link b c`. Linux's
  events don't tell these apart.
