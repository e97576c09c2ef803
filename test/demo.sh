#!/bin/sh
# Goes through the README's demo: record a rush, shrink it, and replay it against the mended watcher.
set -eu
. "$(dirname "$0")/helpers.sh"
project=$(dirname "$0")/..
cp -r "$project/demo" demo

mkdir tmp
ln -s "$PROGRAM" tmp/main

# Prints the README's examples from the line that begins one way to the line that begins another.
examples() { sed -n "/^$1/,/^$2/s/^    //p" "$project/README.md"; }

# The demo runs as it's shown, except that a busy machine gets longer to start the recorder.
cat > examples <<'END'
sleep() { command sleep "$1"; timeout 60 sh -c 'until grep -q recording err; do sleep 0.05; done'; }
END
examples '## Try it' 'After a few seconds' >> examples
expect_exit 0 sh -e examples
mv out short.storm

# Which student and which file are left depends on timing.
printf 'mkdir student\ncreate student/file\n' > expected
sed -E 's/^inferred //; s/student[0-9]+/student/; s/form.pdf|photo.jpg/file/' short.storm | diff expected -

watcher='python3 demo/watcher.py "$STORM_FOLDER" "$STORM_STATE"'
options='--ready watching --settle 0s'
expect_exit 1 "$PROGRAM" replay short.storm --watcher "$watcher" --check 'sh demo/check.sh' $options
expect_text err 'check: Only in watched/student'
expect_exit 0 "$PROGRAM" replay short.storm --watcher "$watcher --fixed" --check 'sh demo/check.sh' $options

# The README's examples of --expect and --control run as they're shown.
examples '## Saying which failure' '## Scripts' > examples
expect_exit 0 env PATH="$PWD/tmp:$PATH" sh -e examples
printf 'mkdir student\ncreate student/photo.jpg\nmkdir student13\ncreate student13/form.pdf\n' > expected
sed -E 's/^inferred //; 1,2s/student[0-9]+/student/' out | diff expected -

# So does its example of --ignore, which leaves just the forms.
"$PROGRAM" record tmp/inbox --for 1ms > expected 2> log
mkdir tmp/inbox/cache
touch tmp/inbox/cache/index tmp/inbox/.DS_Store tmp/inbox/student1/.form.pdf.swp
examples '## Leaving clutter' '## Saying' > examples
expect_exit 0 env PATH="$PWD/tmp:$PATH" sh -e examples
diff expected tmp/forms.storm
