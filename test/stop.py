#!/usr/bin/env python3
"""However a replay ends, the watcher gets one SIGTERM, and time to remove its pid file."""
import os
import pathlib
import signal
import subprocess
import time

PROGRAM = os.environ["PROGRAM"]

# It won't start beside an old pid file. A second SIGTERM would end it in the middle of cleaning up.
pathlib.Path("watcher.sh").write_text("""
mkdir running || exit 1
trap 'trap - TERM; sleep 0.05; test -d "$STORM_FOLDER" && rmdir running; exit' TERM
touch began; echo go
while :; do sleep 0.02; done
""")
pathlib.Path("script").write_text("create a\ncreate b\ncreate c\n")
TIDY = "sh watcher.sh"
PLAIN = "echo go; sleep 60"


def start(command, *options):
    pathlib.Path("began").unlink(missing_ok=True)
    return subprocess.Popen(
        [PROGRAM, command, "script", "--settle", "0s", "--tries", "1", *options],
        stdout=subprocess.PIPE, stderr=subprocess.PIPE, text=True, start_new_session=True,
        preexec_fn=lambda: signal.signal(signal.SIGINT, signal.SIG_DFL))


def expect_end(storm, code, message):
    output, errors = storm.communicate(timeout=60)
    assert storm.returncode == code and message in errors, (storm.returncode, errors)
    assert os.path.exists("began") and not os.path.exists("running"), errors
    return output


def wait_for(path):
    deadline = time.monotonic() + 60
    while not os.path.exists(path):
        assert time.monotonic() < deadline, path
        time.sleep(0.01)


def test_shrink_goes_on_after_a_check_that_times_out():
    check = 'cd "$STORM_FOLDER"; test -e a || test ! -e c || sleep 60; ! test -e c'
    storm = start("shrink", "--watcher", TIDY, "--ready", "go", "--timeout", "2s", "--check", check)
    assert expect_end(storm, 0, "didn't end within") == "create a\ncreate c\n"


def test_other_trouble():
    storm = start("replay", "--watcher", TIDY, "--ready", "never said", "--timeout", "2s", "--check", "true")
    expect_end(storm, 2, "never said")
    storm = start("replay", "--watcher", TIDY, "--ready", "go", "--check", "no-such-check")
    expect_end(storm, 2, "no-such-check")
    storm = start("replay", "--watcher", PLAIN, "--control", TIDY, "--ready", "go",
                  "--check", "test -d running && exit 137; exit 1")
    expect_end(storm, 2, "in the control's replay, the check was killed")


def test_ctrl_c():
    for options in [["--warmup", "60s"], ["--ready", "go"]]:
        storm = start("replay", "--watcher", TIDY, "--check", "sleep 60", *options)
        wait_for("began")
        os.killpg(storm.pid, signal.SIGINT)
        expect_end(storm, -signal.SIGINT, "interrupted")


def test_a_watcher_whose_shell_ends():
    # What ignores SIGTERM outlives the shell by a second, but the watcher has ended all the same.
    watcher = f"{TIDY} & until test -e began; do sleep 0.01; done; trap '' TERM; sleep 60 &"
    storm = start("replay", "--watcher", watcher, "--ready", "never said", "--check", "false")
    expect_end(storm, 2, "the watcher ended before the first step")
    storm = start("replay", "--watcher", "touch began; trap '' TERM; sleep 60 &", "--warmup", "900ms",
                  "--check", "false")
    expect_end(storm, 2, "the watcher ended before the first step")


def test_a_second_ctrl_c_does_not_wait():
    watcher = "trap 'touch asked' TERM; touch began; while :; do sleep 0.02; done"
    storm = start("replay", "--watcher", watcher, "--warmup", "60s", "--check", "true")
    wait_for("began")
    os.killpg(storm.pid, signal.SIGINT)
    wait_for("asked")

    # Stet takes two that come within 200 ms for one.
    time.sleep(0.25)
    os.killpg(storm.pid, signal.SIGINT)
    _, errors = storm.communicate(timeout=60)
    assert storm.returncode == -signal.SIGINT and "interrupted" not in errors, errors


os.environ["TMPDIR"] = os.getcwd()
for name, test in list(globals().items()):
    if name.startswith("test_"):
        test()
