#!/bin/sh
# Replays against real commands: exit codes, setup, and what's left behind.
set -eu
. "$(dirname "$0")/helpers.sh"

cat > script <<'END'
setup create old
mkdir forms
create ../outside/1
append ../outside/1 3000000
rename ../outside/1 forms/a%20b
link forms/a%20b again
symlink /nowhere/./x dangling
END

expect_exit 2 sh -c '"$PROGRAM" verify script > /dev/full'

# The watcher lists what it starts with, and leaves a process outside its own group.
watcher='ls "$STORM_FOLDER" > "$STORM_STATE/first"; setsid sleep 60 & echo $! > pid; echo up; wait'
replay() { "$PROGRAM" replay script --watcher "$watcher" --ready up --settle 0s "$@"; }
expect_clean() {
  test -z "$(ls scratch)" || { echo "a scratch folder was left"; exit 1; }
  if kill -0 "$(cat pid)" 2> /dev/null; then echo "the watcher's child was left"; exit 1; fi
}

expect_exit 0 replay --check 'cd "$STORM_FOLDER" && test "$(cat "$STORM_STATE/first")" = old &&
  test "$(stat -c "%s %h" "forms/a b")" = "3000000 2" && test "$(readlink dangling)" = /nowhere/./x'
expect_text err 'try 4, with varied pauses: the check passed'
expect_clean

expect_exit 1 replay --check 'echo a form is missing; exit 3'
expect_text err 'try 1, with the pauses as written: the check failed with exit code 3'
expect_text err 'check: a form is missing'
expect_text err 'watcher: up'
expect_clean

# None of these is an answer from the check.
expect_exit 2 replay --check ./no-such-check
expect_text err "the check can't be run"
expect_clean
expect_exit 2 replay --check 'kill -9 $$'
expect_text err 'killed by signal 9'
echo 'echo lost a form; kill -9 $$' > check.sh
expect_exit 2 replay --check 'sh check.sh'
expect_text err 'killed by signal 9'
expect_exit 2 replay --check 'sleep 60' --timeout 2s
expect_text err "the check didn't end within 2s"
expect_clean
expect_exit 2 "$PROGRAM" replay script --watcher 'echo no config' --ready up --check false
expect_text err 'the watcher ended before the first step: no config'
expect_exit 2 "$PROGRAM" replay script --watcher 'sleep 60' --ready up --timeout 100ms --check false
expect_text err "the watcher didn't print"

# A link has the size that each kind of write has left.
printf 'create a\nappend a 10\noverwrite a 4\ntruncate a 7\nclose a\nlink a b\n' > writes
expect_exit 0 "$PROGRAM" replay writes --watcher "$watcher" --ready up --settle 0s --tries 1 \
  --check 'test "$(stat -c "%s %h" "$STORM_FOLDER/b")" = "7 2"'

# A signal in the middle of a replay cleans up too.
rm pid
"$PROGRAM" replay script --watcher "$watcher" --warmup 60s --check true 2> err &
storm=$!
wait_for test -s pid
kill -TERM $storm
expect_exit 143 wait $storm
expect_clean

# Neither the steps nor the cleaning up go through a link that leads out of the scratch folder.
mkdir precious
echo kept > precious/form
cat > script <<END
symlink ../../../precious folder
symlink ../../../precious/form file
link file again
rename folder ../outside/folder
symlink ../../../precious other
create new
rename new again
remove file
END
expect_exit 0 replay --tries 1 --check 'test -f "$STORM_FOLDER/other/form"'
test "$(cat precious/form) $(stat -c %h precious/form) $(ls precious)" = 'kept 1 form'
expect_clean

# A watcher that deletes what it finds can block a step.
printf 'setup create a\nrename a b\n' > script
watcher='rm "$STORM_FOLDER/a"; echo up; sleep 60'
expect_exit 1 replay --check false
expect_text err 'blocked 1 step, from: rename a b'

# Each action works on the longest name and target, and on a path that's too long for one call.
letters() { printf "%$2s" '' | tr ' ' "$1"; }
folder=$(letters d 255)
echo "mkdir $folder" > script
for _ in $(seq 34); do
  folder=$folder/$(letters d 255)
  echo "mkdir $folder" >> script
done
sed 's|mkdir |mkdir ../outside/|' script > outside
cat outside >> script
a=$folder/$(letters a 255) b=$folder/$(letters b 255) c=$folder/$(letters c 255)
cat >> script <<END
create ../outside/$a
rename ../outside/$a $a
close $a
append $a 10
overwrite $a 5
truncate $a 3
link $a $b
remove $a
symlink $(letters t 4095) $c
mkdir $a
END
watcher='echo $$ > pid; echo up; exec sleep 60'
expect_exit 1 replay --check 'find "$STORM_FOLDER" -mindepth 36 -printf %y | fold -w 1 | sort | tr -d "\n"; exit 1'
expect_text err 'check: dfl'
if grep blocked err; then exit 1; fi
expect_clean
