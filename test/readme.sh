#!/bin/sh
# Runs README.md's steps, which are its sh blocks, with the built program, $PROGRAM.
set -eu
project=$(dirname "$0")/..
mkdir tmp
ln -s "$PROGRAM" tmp/main
ln -s "$project/example" example

# Prints the blocks in one of README.md's sections that open with this fence.
blocks() {
  awk -v heading="## $1" -v fence="$2" '/^## / { in_section = ($0 == heading) }
    /^```/ { is_open = !is_open; is_wanted = is_open && $0 == fence; next }
    in_section && is_wanted' "$project/README.md"
}

# Runs a section's steps in this shell, and compares what they print with what it shows.
run_section() {
  blocks "$1" '```sh' > steps
  set +e
  . ./steps > printed 2> messages
  set -e
  cmp /dev/null messages
  blocks "$1" '```' | cmp - printed
}

# Checks that a file holds what `--print` gives after all the rounds so far.
expect_kept() {
  tmp/main example/release.json --past example/past-11.json --payments tmp/payments.json \
    --print "$1" | cmp - "$2"
}

# The release that's shown is the example's, with one entry.
blocks "Running a release" '```json' > shown.json
tmp/main shown.json | grep -q 'ann .*offered M moss' || { echo "the release isn't drawn"; exit 1; }
[ "$(head -n 10 shown.json)" = "$(head -n 10 example/release.json)" ] ||
  { echo "README.md shows another release"; exit 1; }

run_section "Running a release"
expect_kept json tmp/sent-12.json
expect_kept record tmp/past-12.json

# If the steps lose the past once the first offers are out, both rounds and the record are refused,
# and the good files are kept. In that other order, dee never gets the offer that she pays for.
draw --print json > first.json
mv tmp/sent-12.json last.json
cp first.json tmp/sent-12.json
sed 's| --past example/past-11.json||' steps > slip
code=0
sh slip > printed 2> messages || code=$?
[ "$code" -eq 2 ] || { echo "a run without the past wasn't refused"; exit 1; }
no_offer="fairdraw: payments, round 2: entry dee has no open offer"
{ blocks "When a run is refused" '```'; echo "$no_offer"; echo "$no_offer"; } > expected
grep '^fairdraw:' messages | cmp expected -
cmp first.json tmp/sent-12.json
expect_kept record tmp/past-12.json
mv last.json tmp/sent-12.json

run_section "Refunds, strikes, stock and late payments"
expect_kept json tmp/sent-12.json
