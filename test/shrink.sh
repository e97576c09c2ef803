#!/bin/sh
# Shrinks with real commands. The check looks only at the folder, so timing can't change the result.
set -eu
. "$(dirname "$0")/helpers.sh"

for n in $(seq 20); do
  printf '+1ms mkdir s%s\ninferred create s%s/tmp\nappend s%s/tmp 10\nrename s%s/tmp s%s/form\n' \
    "$n" "$n" "$n" "$n" "$n"
done > long
options='--ready up --settle 0s --tries 2'
watcher='echo up; exec sleep 60'
check='test ! -e "$STORM_FOLDER/s7/form"'

printf 'mkdir s7\ninferred create s7/tmp\nrename s7/tmp s7/form\n' > expected
expect_exit 0 "$PROGRAM" shrink long --watcher "$watcher" $options --check "$check"
diff expected out
expect_text err 'shrunk from 80 to 3 steps (0 setup, 1 inferred)'
expect_text err 'it failed 5 of 5 more replays'

# A script that can't be saved is printed.
expect_exit 2 "$PROGRAM" shrink expected --watcher "$watcher" $options --check "$check" -o no/short
diff expected out

expect_exit 1 "$PROGRAM" shrink long --watcher "$watcher" $options --check true
expect_text err 'never failed'
test ! -s out
expect_exit 2 "$PROGRAM" shrink long --watcher "$watcher" $options --check false
expect_text err 'with no steps at all'
test ! -s out

# The check's shell outlives a script that's killed, and exits with 128 more than the signal.
printf 'create a\ncreate b\ncreate c\n' > three
echo 'if test -e "$STORM_FOLDER/a"; then echo lost a form; kill -TERM $$; fi' > check.sh
expect_exit 2 "$PROGRAM" shrink three --watcher "$watcher" $options --check 'sh check.sh' \
  --expect 'lost a form'
expect_text err killed
test ! -s out
expect_exit 0 "$PROGRAM" shrink three --watcher "$watcher" $options \
  --check 'if test -e "$STORM_FOLDER/b"; then exit 193; fi'
test "$(cat out)" = 'create b'

# Without a, the check would fail with another exit code.
expect_exit 0 "$PROGRAM" shrink three --watcher "$watcher" $options \
  --check 'cd "$STORM_FOLDER"; test -e c || exit 0; test -e a && exit 3; exit 4'
printf 'create a\ncreate c\n' | diff - out

# A form that moves in needs its making outside, and its folder from the setup.
cat > arrival <<'END'
setup mkdir forms
setup create old
+5ms create forms/ann.pdf
+5ms inferred create ../outside/1
inferred append ../outside/1 10
+5ms rename ../outside/1 forms/bo.pdf
remove old
END
expect_exit 0 "$PROGRAM" shrink arrival --watcher "$watcher" $options \
  --check 'test ! -e "$STORM_FOLDER/forms/bo.pdf"'
printf 'setup mkdir forms\ninferred create ../outside/1\nrename ../outside/1 forms/bo.pdf\n' | diff - out
expect_text err 'from 7 to 3 steps'

# This watcher can't start without a folder that the setup makes.
printf 'setup mkdir in\ncreate in/a\ncreate in/b\ncreate in/c\n' > needy
expect_exit 0 "$PROGRAM" shrink needy --watcher "cd \"\$STORM_FOLDER/in\" || exit; $watcher" $options \
  --check 'test ! -e "$STORM_FOLDER/in/b"'
printf 'setup mkdir in\ncreate in/b\n' | diff - out

# A signal leaves the shortest script so far. The check stalls once there's been some progress.
"$PROGRAM" shrink long --watcher "$watcher" $options -o short \
  --check "if grep -q 'still fails' log; then touch stalled; sleep 60; fi; $check" 2> log &
storm=$!
wait_for test -e stalled
kill -TERM $storm
expect_exit 143 wait $storm
test "$(wc -l < short)" = 40
expect_exit 1 "$PROGRAM" replay short --watcher "$watcher" $options --check "$check"
test -z "$(ls scratch)"
