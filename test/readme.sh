#!/bin/sh
# Runs README.md's routine, which is its sh blocks, with the built program, $PROGRAM.
set -eu
project=$(dirname "$0")/..
mkdir tmp
ln -s "$PROGRAM" tmp/main
ln -s "$project/example" example

# Prints the blocks in one of README.md's sections that open with this fence.
blocks() {
  awk -v heading="## $1" -v fence="$2" '/^## / { in_section = ($0 == heading) }
    /^```/ { is_open = !is_open; is_wanted = is_open && $0 == fence; next }
    in_section && is_wanted' "$project/README.md"
}

blocks "From the first offers to the last payment" '```sh' > routine

tmp/main example/release.json --past example/past-11.json --payments example/payments.json \
  --print json > last.json
sh routine 2> messages
cmp /dev/null messages
cmp last.json tmp/sent-12.json

# Going through it again without the past has both rounds refused, and keeps the good results.
sed 's| --past example/past-11.json||' routine > slip
code=0
sh slip 2> messages || code=$?
[ "$code" -eq 2 ] && [ "$(grep -c "don't follow" messages)" -eq 2 ] ||
  { echo "a round without the past wasn't refused"; exit 1; }
cmp last.json tmp/sent-12.json
grep -qxF "$(tail -n 1 messages)" "$project/README.md" ||
  { echo "README.md shows another message"; exit 1; }

# The third round follows from those results, and leaves the stock that README.md shows.
blocks "Refunds, strikes and recounts" '```sh' | sh > stock 2> messages
cmp /dev/null messages
blocks "Refunds, strikes and recounts" '```' | cmp - stock
grep -q withdrawn tmp/sent-12.json || { echo "the third round wasn't kept"; exit 1; }

# So does the fourth, with its late payment.
blocks "A late payment" '```sh' | sh > results 2> messages
cmp /dev/null messages
blocks "A late payment" '```' | cmp - results
