#!/bin/sh
# Passes if the demo's watcher has uploaded everything.
set -e

# Events come in order, so once this file is uploaded, the watcher has caught up.
touch "$STORM_FOLDER/.last"
until test -e "$STORM_STATE/.last"; do sleep 0.01; done

cd "$STORM_FOLDER/.."
diff -r watched state
