#!/usr/bin/env python3
"""Records real storms with real inotify, and checks that a replay ends as the folder did."""
import ctypes
import fnmatch
import multiprocessing
import os
import pathlib
import random
import shutil
import signal
import stat
import subprocess
import sys
import threading
import time

PROGRAM = os.environ["PROGRAM"]
SECRET = b"student-secret "


def contents(top):
    """Maps each path to its kind, with a file's size or a link's target."""
    found = {}
    for folder, folders, files in os.walk(top):
        for name in folders + files:
            path = os.path.join(folder, name)
            info = os.lstat(path)
            if stat.S_ISDIR(info.st_mode):
                detail = "folder"
            elif stat.S_ISLNK(info.st_mode):
                detail = "link to " + os.readlink(path)
            else:
                detail = info.st_size
            found[os.path.relpath(path, top)] = detail
    return found


def is_ignored(path, patterns):
    return any(fnmatch.fnmatchcase(name, each) for name in path.split("/") for each in patterns)


def paths_in_folder(line):
    words = [word for word in line.split() if word not in ["setup", "inferred"]]
    paths = {"link": words[1:], "rename": words[1:], "symlink": words[2:]}.get(words[0], words[1:2])
    return [path for path in paths if not path.startswith("../")]


def run_recorder(folder, meanwhile, ignore=()):
    """Records into the file `script` for as long as `meanwhile` takes, and returns the messages."""
    command = [PROGRAM, "record", folder, "-o", "script", "--for", "5m"]
    command += [word for pattern in ignore for word in ["--ignore", pattern]]
    with subprocess.Popen(command, stderr=subprocess.PIPE, text=True) as recorder:
        try:
            assert f"recording {folder}" in recorder.stderr.readline()
            meanwhile(recorder)
        finally:
            recorder.send_signal(signal.SIGCONT)
            recorder.send_signal(signal.SIGTERM)
        messages = recorder.stderr.read()
    assert recorder.returncode == 0, messages
    return messages


def record(activity, before=lambda: None, is_stalled=False, ignore=()):
    """Returns the script's lines and the messages, after checking the script by replaying it."""
    for folder in ["live", "elsewhere", "copy"]:
        shutil.rmtree(folder, ignore_errors=True)
    os.mkdir("live")
    os.mkdir("elsewhere")
    before()

    def meanwhile(recorder):
        if is_stalled:
            recorder.send_signal(signal.SIGSTOP)
            os.waitpid(recorder.pid, os.WUNTRACED)
        activity()

    messages = run_recorder("live", meanwhile, ignore)

    # The check fails on purpose, so that there's one replay and its report is shown.
    replay = subprocess.run(
        [PROGRAM, "replay", "script", "--watcher", "echo up; sleep 300", "--ready", "up"]
        + ["--settle", "0s", "--check", 'mv "$STORM_FOLDER" copy; exit 1'],
        env={**os.environ, "TMPDIR": os.getcwd()}, capture_output=True, text=True)
    assert replay.returncode == 1 and "blocked" not in replay.stderr, replay.stderr
    live = {path: kind for path, kind in contents("live").items() if not is_ignored(path, ignore)}
    copy = contents("copy")
    assert live == copy, sorted(set(live.items()) ^ set(copy.items()), key=str)[:10]

    with open("script", "rb") as file:
        script = file.read()
    assert SECRET.strip() not in script
    lines = [line.split(" ", 1)[1] if line[0] == "+" else line for line in script.decode().splitlines()]
    for line in lines:
        assert not any(is_ignored(path, ignore) for path in paths_in_folder(line)), line
    return lines, messages


def write(path, size, mode="wb"):
    with open(path, mode) as file:
        file.write((SECRET * (size // len(SECRET) + 1))[:size])


def test_each_kind_of_step():
    def activity():
        os.mkdir("live/d")
        write("live/d/Zoë's form", 100)
        os.link("live/old", "live/hard")
        os.symlink(os.path.realpath("live/old"), "live/absolute")
        os.rename("live/d", "live/e")
        os.rename("elsewhere/new", b"live/\xff")
        os.rename("live/leaving", "elsewhere/left")
        os.mkfifo("live/pipe")
        os.remove("live/absolute")

    def before():
        for path in ["live/old", "live/leaving", "elsewhere/new"]:
            write(path, 3)

    # With the recorder stalled, what it can and can't see is the same in every run.
    lines, _ = record(activity, before, is_stalled=True)
    assert [line for line in lines if not line.startswith("setup")] == [
        "mkdir d",
        "inferred create d/Zoë's%20form",
        "inferred append d/Zoë's%20form 100",
        "inferred close d/Zoë's%20form",
        "link old hard",
        "inferred create absolute",
        "rename d e",
        "inferred create ../outside/1",
        "inferred append ../outside/1 3",
        "inferred close ../outside/1",
        "inferred rename ../outside/1 %FF",
        "inferred rename leaving ../outside/2",
        "inferred create pipe",
        "remove absolute",
    ], lines


def test_a_hard_link_and_a_pipe_in_the_setup():
    def before():
        write("live/a", 4)
        os.link("live/a", "live/b")
        os.mkfifo("live/p")

    lines, _ = record(lambda: None, before)
    assert lines == [
        "setup create a", "setup append a 4", "setup close a", "setup link a b",
        "setup create p", "setup close p"], lines


def test_a_link_into_the_folder_leads_into_the_copy():
    os.makedirs("real/d")
    os.symlink("real", "alias")
    os.symlink(os.path.realpath("real/form"), "real/d/link")
    recorded = subprocess.run(
        [PROGRAM, "record", "alias", "--for", "1ms"], capture_output=True, text=True, check=True)
    assert recorded.stdout == "setup mkdir d\nsetup symlink ../form d/link\n", recorded


def test_a_link_through_the_given_path_leads_into_the_copy():
    here = os.fsdecode(b"h\xe9re")
    os.makedirs(f"{here}/in/d")
    os.symlink("in", f"{here}/alias")
    alias = os.path.realpath(here) + "/alias"
    os.symlink(f"{alias}/f", f"{here}/in/l")
    os.symlink(f"{alias}/f", f"{here}/in/d/m")
    os.symlink("/no/alias/f", f"{here}/in/n")
    for given in ["alias", "./alias/", f"../{here}/alias", alias]:
        recorded = subprocess.run(
            [PROGRAM, "record", given, "--for", "1ms"], cwd=here, capture_output=True, check=True)
        assert recorded.stdout.decode().splitlines() == [
            "setup mkdir d", "setup symlink ../f d/m", "setup symlink f l",
            "setup symlink /no/alias/f n"], recorded


def test_a_path_too_long_for_one_call():
    name = "d" * 255
    os.makedirs("/".join(["long"] + [name] * 15))
    folder = os.open("/".join(["long"] + [name] * 15), os.O_RDONLY)
    os.close(os.open("f" * 250, os.O_CREAT, dir_fd=folder))
    subprocess.run([PROGRAM, "record", "long", "--for", "1ms", "-o", "script"], check=True)
    subprocess.run(
        [PROGRAM, "replay", "script", "--watcher", "echo up; sleep 300", "--ready", "up", "--tries", "1"]
        + ["--settle", "0s", "--check", 'find "$STORM_FOLDER" -type f | grep -q ff'], check=True)


def count_watches(recorder):
    infos = pathlib.Path(f"/proc/{recorder.pid}/fdinfo").iterdir()
    found = subprocess.run(["grep", "-sh", "^inotify", *infos], capture_output=True)
    return len(found.stdout.splitlines())


def test_a_folder_that_has_left_is_not_watched():
    def meanwhile(recorder):
        assert count_watches(recorder) == 3
        os.rename("inbox/student", "uploaded")
        deadline = time.monotonic() + 20
        while count_watches(recorder) != 1:
            assert time.monotonic() < deadline, count_watches(recorder)
            time.sleep(0.01)

    os.makedirs("inbox/student/forms")
    run_recorder("inbox", meanwhile)


def max_queued_events():
    with open("/proc/sys/fs/inotify/max_queued_events") as file:
        return int(file.read())


def flood(folder):
    """Makes more events than the queue holds. Two files take turns, so that Linux merges none."""
    with open(f"{folder}/a.log", "ab", 0) as a, open(f"{folder}/b.log", "ab", 0) as b:
        for _ in range(max_queued_events()):
            a.write(b"a")
            b.write(b"b")


def test_overflow():
    def activity():
        write("live/seen", 5)
        flood("live")
        write("live/unseen", 7)
        os.rename("live/old", "live/new")

    lines, messages = record(activity, lambda: write("live/old", 3), is_stalled=True)
    assert "Linux dropped some events" in messages
    assert "create seen" in lines and "inferred rename old new" in lines, lines[-10:]
    assert [line for line in lines if "unseen" in line] == [
        "inferred create unseen", "inferred append unseen 7", "inferred close unseen"]


def test_overflow_between_the_halves_of_a_rename():
    def activity():
        # Each rename has two events, so after this one event, the queue fills in the middle of one.
        os.mkfifo("live/pipe")
        for n in range(max_queued_events()):
            os.rename(f"live/{n}", f"live/{n + 1}")

    lines, _ = record(activity, lambda: write("live/0", 3), is_stalled=True)
    unmarked = [line for line in lines if not line.startswith(("setup", "inferred"))]
    assert unmarked == [
        f"rename {n} {n + 1}" for n in range((max_queued_events() - 1) // 2)], unmarked[-3:]


def exchange(first, second):
    at_fdcwd, rename_exchange = -100, 2
    ctypes.CDLL(None).renameat2(at_fdcwd, first.encode(), at_fdcwd, second.encode(), rename_exchange)


def test_an_exchange_of_two_folders():
    def before():
        os.mkdir("live/a")
        os.mkdir("live/b")

    def activity():
        exchange("live/a", "live/b")
        write("live/b/form", 3)

    lines, _ = record(activity, before, is_stalled=True)
    assert not [line for line in lines if "a/form" in line], lines


def test_a_write_through_an_ignored_link():
    def activity():
        os.link("live/a", "live/a.tmp")
        write("live/a.tmp", 5, "ab")

    lines, _ = record(activity, lambda: write("live/a", 0), ignore=["*.tmp"])
    assert lines[2:] == ["inferred append a 5", "inferred close a"], lines


def test_a_form_that_grows_as_soon_as_it_arrives():
    def activity():
        write("live/a.part", 50000)
        os.rename("live/a.part", "live/a.pdf")
        write("live/a.pdf", 5, "ab")

    lines, _ = record(activity, is_stalled=True, ignore=["*.part"])
    assert lines == [
        "inferred create ../outside/1", "inferred append ../outside/1 50004",
        "rename ../outside/1 a.pdf", "inferred append a.pdf 1", "close a.pdf"], lines


def test_an_upload_that_began_before_the_recording():
    is_over = threading.Event()

    def keep_writing():
        with open("live/up", "ab", 0) as file:
            while not is_over.wait(0.001):
                file.write(b"x" * 100)

    writer = threading.Thread(target=keep_writing, daemon=True)

    def before():
        for n in range(2000):
            write(f"live/{n}", 0)
        write("live/up", 5_000_000)
        writer.start()
        while os.path.getsize("live/up") == 5_000_000:
            time.sleep(0.001)

    def activity():
        is_over.set()
        writer.join()

    lines, _ = record(activity, before)
    sizes = [int(line.split()[-1]) for line in lines if line.startswith("setup append up ")]
    assert sum(sizes) >= 5_000_000, lines[4000:4010]


def test_an_ignored_name_that_is_not_utf8():
    def activity():
        write(b"live/a\xa9", 0)
        write("live/é", 0)

    lines, _ = record(activity, lambda: write(b"live/\xa9", 0), ignore=[os.fsdecode(b"*\xa9")])
    assert lines == ["create é", "close é"], lines


def test_clutter_that_is_too_busy_for_the_queue():
    def record_flood(folder):
        def activity():
            flood(folder)
            write("live/form", 0)

        return record(activity, lambda: os.mkdir("live/cache"), True, ["cache", "*.log"])[0]

    # An ignored folder has no events. Those for ignored names beside a form can still overflow.
    assert record_flood("live/cache") == ["create form", "close form"]
    assert record_flood("live") == ["inferred create form", "inferred close form"]


def meddle(seed):
    """Does random things to a few names, most of which other processes are using too."""
    rng = random.Random(seed)

    def path():
        top = "elsewhere" if rng.random() < 0.1 else "live"
        return "/".join([top] + rng.choices("abcd", k=rng.choice([1, 1, 2, 2, 3])))

    actions = [
        lambda: os.mkdir(path()),
        lambda: os.mkdir(path()),
        lambda: write(path(), rng.randrange(5000)),
        lambda: write(path(), rng.randrange(5000), "ab"),
        lambda: os.rename(path(), path()),
        lambda: os.rename(path(), path()),
        lambda: os.link(path(), path(), follow_symlinks=False),
        lambda: os.symlink("no/where", path()),
        lambda: os.remove(path()),
        lambda: shutil.rmtree(path()),
        lambda: exchange(path(), path()) if seed % 2 else None,
    ]
    for _ in range(3000):
        try:
            rng.choice(actions)()
        except OSError:
            pass  # Many of the random actions aren't possible.
        if rng.random() < 0.02:
            time.sleep(0.002)


def in_parallel(work, arguments):
    with multiprocessing.Pool(len(arguments)) as pool:
        pool.map(work, arguments)


def test_several_writers_at_once():
    for seed in range(int(sys.argv[1]) if len(sys.argv) > 1 else 6):
        record(lambda: in_parallel(meddle, [seed + 1000 * n for n in range(3)]))


def test_several_writers_among_clutter():
    for seed in range(int(sys.argv[1]) if len(sys.argv) > 1 else 4):
        record(lambda: in_parallel(meddle, [seed + 1000 * n for n in range(3)]), ignore=["b*"])


def upload_by_one_name(writer):
    for n in range(1, 1001):
        write(f"live/{writer}.tmp", n)
        os.rename(f"live/{writer}.tmp", f"live/{writer}-{n}")
        if n % 100 == 0:
            time.sleep(0.01)


def test_no_guessing_when_no_event_is_lost():
    # That's 15,000 events, which fit in Linux's usual queue even if the recorder never gets to run.
    lines, _ = record(lambda: in_parallel(upload_by_one_name, "xyz"))
    for writer in "xyz":
        tmp = writer + ".tmp"
        assert [line for line in lines if tmp in line] == [
            line for n in range(1, 1001) for line in
            [f"create {tmp}", f"append {tmp} {n}", f"close {tmp}", f"rename {tmp} {writer}-{n}"]]
    assert len(lines) == 12000


def link_into_new_folders(students):
    for n in students:
        os.mkdir(f"live/s{n}")
        write(f"live/up{n}", 2000)
        os.link(f"live/up{n}", f"live/s{n}/form.pdf")
        time.sleep(0.005)


def test_uploads_that_are_linked_into_new_folders():
    for count, is_stalled in [(1, True), (200, False)]:
        lines, _ = record(lambda: link_into_new_folders(range(count)), is_stalled=is_stalled)
        assert [line.replace("inferred link", "link") for line in lines] == [
            line for n in range(count) for line in
            [f"mkdir s{n}", f"create up{n}", f"append up{n} 2000", f"close up{n}",
             f"link up{n} s{n}/form.pdf"]], lines[:20]


def link_beside_locks(students):
    for n in students:
        write(f"live/{n}.lock", 5)
        write(f"live/{n}.tmp", 2000)
        os.link(f"live/{n}.tmp", f"live/{n}.pdf")
        os.remove(f"live/{n}.lock")
        os.remove(f"live/{n}.tmp")
        time.sleep(0.0001)


def test_uploads_that_are_linked_beside_locks():
    for count, is_stalled in [(1, True), (9000, False)]:
        shares = [range(n, count, 3) for n in range(3)]
        lines, _ = record(lambda: in_parallel(link_beside_locks, shares), is_stalled=is_stalled)
        happened = {
            line for n in range(count) for line in
            [f"create {n}.lock", f"append {n}.lock 5", f"close {n}.lock", f"remove {n}.lock",
             f"create {n}.tmp", f"append {n}.tmp 2000", f"close {n}.tmp", f"remove {n}.tmp",
             f"link {n}.tmp {n}.pdf"]}
        made_up = [line for line in lines if not line.startswith("inferred") and line not in happened]
        assert not made_up, (len(made_up), made_up[:10])


def rename_beside_locks(students):
    for n in students:
        os.makedirs(f"live/s{n}/forms")
        write(f"live/s{n}.lock", 0)
        write(f"live/t{n}", 2000)
        os.remove(f"live/s{n}.lock")
        os.rename(f"live/t{n}", f"live/s{n}/forms/form.pdf")


def test_no_sure_link_where_nobody_made_one():
    lines, _ = record(lambda: in_parallel(rename_beside_locks, [range(n, 3000, 3) for n in range(3)]))
    assert not [line for line in lines if line.startswith("link")]


def test_a_link_from_outside_that_is_written_later():
    def activity():
        write("live/a.part", 2000)
        os.link("live/a.part", "live/a.pdf")
        os.remove("live/a.part")
        time.sleep(2)
        write("live/a.pdf", 5, "ab")

    lines, _ = record(activity, ignore=["*.part"])
    assert lines[:3] == [
        "inferred create ../outside/1", "inferred append ../outside/1 2000",
        "inferred link ../outside/1 a.pdf"], lines


def upload(students):
    for student in students:
        os.mkdir(f"live/{student}")
        write(f"live/{student}/form.tmp", 2000)
        os.rename(f"live/{student}/form.tmp", f"live/{student}/form.pdf")


def test_a_large_rush():
    lines, _ = record(lambda: in_parallel(upload, [range(n, 10000, 4) for n in range(4)]))
    assert len(lines) >= 40000


def test_a_large_rush_of_ignored_uploads():
    shares = [range(n, 10000, 4) for n in range(4)]
    lines, _ = record(lambda: in_parallel(upload, shares), ignore=["*.tmp"])
    assert len(lines) >= 40000


for name, test in list(globals().items()):
    if name.startswith("test_"):
        began = time.monotonic()
        test()
        print(f"{name}: {time.monotonic() - began:.1f} s")
