#!/bin/sh
# Checks that the built program, $PROGRAM, says so when its output goes to a full disk.
set -eu
example=$(dirname "$0")/../example
[ -c /dev/full ] || { echo "this system has no /dev/full" > "$SKIP_FILE"; exit 0; }

code=0
"$PROGRAM" "$example/release.json" --past "$example/past-11.json" > /dev/full 2> message || code=$?
[ "$code" -eq 3 ] || { echo "expected exit code 3, but got $code"; exit 1; }
head -n 1 message | grep -q '^fairdraw: the output is incomplete' ||
  { echo "expected another message than: $(cat message)"; exit 1; }
