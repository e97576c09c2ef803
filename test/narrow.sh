#!/bin/sh
# Says which failure is meant, with real commands. The check can fail in two ways.
set -eu
. "$(dirname "$0")/helpers.sh"

for name in a b; do
  printf 'create N.part\nappend N.part 10\nclose N.part\nrename N.part N.pdf\n' | tr N $name
done > rush.storm
printf 'create a.part\nrename a.part a.pdf\ncreate b.part\nrename b.part b.pdf\n' > two_forms

cat > check.sh <<'END'
cd "$STORM_FOLDER"
if ls | grep -q part; then echo "an upload is unfinished"; exit 1; fi
if [ "$(ls | wc -l)" -gt "$(cat "$STORM_STATE/room")" ]; then echo "lost a form"; exit 1; fi
END

# A watcher that has room for that many forms.
room() { echo "echo $1 > \"\$STORM_STATE/room\"; echo go; sleep 60"; }
storm() { "$PROGRAM" "$@" rush.storm --ready go --settle 0s; }

# Left to itself, shrinking slips to the other failure.
expect_exit 0 storm shrink --watcher "$(room 1)" --check 'sh check.sh'
test "$(cat out)" = 'create b.part'

expect_exit 0 storm shrink --watcher "$(room 1)" --check 'sh check.sh' --expect 'lost a form'
diff two_forms out

# A space at the end is part of the text. Without it, student13 would do.
printf 'create student13\ncreate student1\n' > students
expect_exit 0 "$PROGRAM" shrink students --ready go --settle 0s --watcher "$(room 1)" \
  --expect 'student1 ' \
  --check 'code=0; for name in $(ls "$STORM_FOLDER"); do echo "$name was lost"; code=1; done; exit $code'
test "$(cat out)" = 'create student1'

expect_exit 2 storm replay --watcher "echo wrong size; $(room 1)" --check 'sh check.sh' \
  --expect 'wrong size'
expect_text err 'in another way: without the expected text'
test ! -s out

expect_exit 1 storm replay --watcher "$(room 1)" --expect 'lost a form' --tries 2 --check "
  if [ ! -e tried ]; then touch tried; echo 'Lost a form'; exit 1; fi
  printf '\\377 lost a form\\n' >&2; seq 100000; exit 1"
expect_text err 'try 2, with no pauses: the check failed with exit code 1'
test ! -s out

expect_exit 0 storm shrink --watcher "$(room 1)" --check 'sh check.sh' --control "$(room 9)"
diff two_forms out

# With a control, the check may ask for one particular form.
expect_exit 0 storm shrink --watcher "$(room 0)" --control "$(room 9)" \
  --check 'test -e "$STORM_FOLDER/b.pdf" && test "$(cat "$STORM_STATE/room")" -gt 0'
printf 'create b.part\nrename b.part b.pdf\n' | diff - out

expect_exit 2 storm shrink --watcher "$(room 1)" --check 'sh check.sh' --expect 'lost a form' \
  --control "$(room 0)"
expect_text err 'in another way: under the control too'
expect_text err 'check: lost a form'
test ! -s out

expect_exit 0 storm replay --watcher "$(room 9)" --check 'echo lost a form' --expect 'lost a form' \
  --control 'exit 1'
test ! -s out
expect_exit 2 storm replay --watcher "$(room 1)" --check 'sh check.sh' --control 'exit 1'
expect_text err "in the control's replay, the watcher ended before the first step"
test ! -s out

# The watcher and the control never run at once, even after trouble, or if they ignore SIGTERM. The
# lock stands for their port.
locking() {
  echo "exec 9> lock; flock -n 9 || touch overlap; trap '' TERM; setsid sleep 60 & $(room "$1")"
}
printf 'create a\ncreate b\n' > pair
expect_exit 0 "$PROGRAM" shrink pair --ready go --settle 0s --tries 1 --confirm 1 \
  --watcher "$(locking 0)" --control "$(locking 9)" \
  --check 'grep -q 9 "$STORM_STATE/room" || exit 1; test -e "$STORM_FOLDER/b" || exit 127'
expect_text err "a shorter script got no verdict: in the control's replay"
test "$(cat out)" = 'create b'
test ! -e overlap

# The text may be any bytes, and anywhere in the output.
finds() { expect_exit 1 storm replay --watcher "$(room 1)" --expect "$1" --check "$2; exit 1"; }
finds "$(printf '\377\nb')" "printf 'a\\0\\377\\nb'"
finds '--- a' 'echo "--- a"'
finds 'lost' 'echo lost > /dev/stderr; echo done > /dev/stderr'
finds 'lost' 'head -c 300M /dev/zero; printf lo; head -c 300M /dev/zero >&2; printf st; seq 9999'
finds "$(seq 20000)" 'seq 0 30000'
finds 'lost' 'setsid sleep 60 & echo lost'

# A check that never stops printing still runs out of time.
expect_exit 2 storm replay --watcher "$(room 1)" --expect y --check yes --timeout 2s
expect_text err "the check didn't end within 2s"
expect_exit 2 storm replay --watcher "$(room 1)" --expect y --check 'echo y; ./no-such-check'
expect_text err "the check can't be run"
expect_exit 2 storm replay --watcher "$(room 1)" --expect '' --check false
expect_text err "can't be empty"
test -z "$(ls scratch)"
