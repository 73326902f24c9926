#!/bin/sh
# Runs README.md's routine, which is its sh blocks, with the built program, $PROGRAM.
set -eu
project=$(dirname "$0")/..
mkdir tmp
ln -s "$PROGRAM" tmp/main
ln -s "$project/example" example
awk '/^```/ { is_shell = ($0 == "```sh"); next } is_shell' "$project/README.md" > routine

tmp/main example/release.json --past example/past-11.json --payments example/payments.json \
  --print json > last.json
sh routine 2> messages
cmp /dev/null messages
cmp last.json tmp/sent-12.json

# Going through it again without the past has both rounds refused, and keeps the good results.
sed 's| --past example/past-11.json||' routine > slip
code=0
sh slip 2> messages || code=$?
[ "$code" -eq 2 ] && [ "$(grep -c "don't follow" messages)" -eq 2 ] ||
  { echo "a round without the past wasn't refused"; exit 1; }
cmp last.json tmp/sent-12.json
grep -qxF "$(tail -n 1 messages)" "$project/README.md" ||
  { echo "README.md shows another message"; exit 1; }
