#!/bin/sh
# Runs the built program, $PROGRAM, on a large release. Set ENTRIES to try another size.
set -eu
. "$(dirname "$0")/helpers.sh"
entries=${ENTRIES:-100000}

# Half of the entries are a reseller's, in one long chain: each shares its address with one
# neighbor and its card with the other. The rest are households of one.
awk -v n="$entries" 'BEGIN {
  printf "{\"number\": 1, \"seed\": \"large\", \"household_limit\": 2, \"stock\": ["
  for (v = 0; v < 20; v++)
    printf "%s{\"size\": \"%d\", \"color\": \"red\", \"quantity\": 100}", v ? "," : "", v
  print "], \"entries\": ["
  for (i = 0; i < n; i++) {
    home = i < n / 2 ? int(i / 2) : i
    card = i < n / 2 ? int((i + 1) / 2) : i
    printf "%s{\"id\": \"e%d\", \"address\": \"%d Elm St\", ", i ? "," : "", i, home
    printf "\"payment_token\": \"tok_%d\", \"choices\": [", card
    for (c = 0; c < 3; c++)
      printf "%s{\"size\": \"%d\", \"color\": \"red\"}", c ? "," : "", (i + c) % 20
    print "]}"
  }
  print "]}"
}' > first.json

# Every winner of the first release pays, so that it has a record.
"$PROGRAM" first.json > first_results
payments_from_offers '{"paid": ["ID"]}' < first_results > paid.json
"$PROGRAM" first.json --payments paid.json --print record > past.json
sed '1s/"number": 1/"number": 2/' first.json > second.json
"$PROGRAM" second.json --past past.json > results

# Checks how many rows of the table meet an awk condition.
expect_rows() {
  count=$(awk "NR > 1 && ($2) { n++ } END { print n + 0 }" results)
  [ "$count" -eq "$1" ] || { echo "expected $1 rows with $2, but got $count"; exit 1; }
}

expect_rows "$entries" 1
expect_rows $((entries / 2)) '$3 == "e0"'
expect_rows 2000 '$5 == "offered"'

# Those whose household had no offer in the first release now weigh 2, and the rest weigh 1.
wrong=$(awk 'NR == FNR { if ($5 == "offered") won[$3] = 1; next }
  FNR > 1 && $4 != ($3 in won ? 1 : 2) { n++ } END { print n + 0 }' first_results results)
[ "$wrong" -eq 0 ] || { echo "$wrong entries have the wrong weight"; exit 1; }

# One long id adds little more than itself to the table.
sed "s/\"e$((entries - 1))\"/\"$(printf '%010000d' 0)\"/" first.json > long.json
"$PROGRAM" long.json > long_results
[ "$(wc -c < long_results)" -le $(($(wc -c < first_results) + 21000)) ] ||
  { echo "one long id swamped the table"; exit 1; }

# Every winner fails to pay, each in a round of their own.
payments_from_offers '{"unpaid": ["ID"]}' < results > payments.json
"$PROGRAM" second.json --past past.json --payments payments.json > results
expect_rows 2000 '$6 == "pay"'
expect_rows 2000 '$5 == "offered"'

# The first offers are accepted after all of those rounds.
"$PROGRAM" second.json --past past.json --print json > sent.json
"$PROGRAM" second.json --past past.json --payments payments.json --sent sent.json > checked
cmp results checked

# A rerun that forgets the past is refused.
code=0
"$PROGRAM" second.json --sent sent.json > refused 2> message || code=$?
[ "$code" -eq 2 ] && [ ! -s refused ] && grep -q "don't follow from sent.json at place" message ||
  { echo "a rerun without the past wasn't refused"; exit 1; }
