#!/bin/bash
# Checks that replaying thousands of rounds of payments costs about as much as the draw itself. It
# compares CPU times of the built program, $PROGRAM, so a slow or busy machine doesn't matter.
set -eu
. "$(dirname "$0")/helpers.sh"
export LC_ALL=C
TIMEFORMAT='%U %S'
failed=0

report() {
  echo "$name: $1"
  failed=1
}

# Prints a release of 100,000 entries. It takes awk expressions for entry i's home and size.
print_release() {
  awk -v sizes="$sizes" -v quantity="$quantity" 'BEGIN {
    printf "{\"number\": 1, \"seed\": \"rounds\", \"stock\": ["
    for (v = 0; v < sizes; v++)
      printf "%s{\"size\": \"%d\", \"color\": \"red\", \"quantity\": %d}", v ? "," : "", v, quantity
    print "], \"entries\": ["
    for (i = 0; i < 100000; i++) {
      printf "%s{\"id\": \"e%d\", \"address\": \"%d Elm St\", ", i ? "," : "", i, ('"$1"')
      printf "\"payment_token\": \"tok_%d\", ", i
      printf "\"choices\": [{\"size\": \"%d\", \"color\": \"red\"}]}\n", ('"$2"')
    }
    print "]}"
  }'
}

# Runs the release with these options, writes what it prints to `output`, and sets `seconds`.
timed_run() {
  { time "$PROGRAM" release.json "$@" > output; } 2> times
  seconds=$(awk '{ print $1 + $2 }' times)
}

expect_quick() {
  awk -v run="$seconds" -v draw="$draw_seconds" 'BEGIN { exit !(run <= 4 * draw + 1) }' ||
    report "$draw_seconds s to draw, but $seconds s with $1"
}

# Each winner fails to pay, in a round of their own.
check_unpaid_offers() {
  payments_from_offers '{"unpaid": ["ID"]}' < first_offers > unpaid.json
  timed_run --payments unpaid.json
  [ "$(grep -c "didn't pay" output)" -eq "$winners" ] || report "wrong offers"
  expect_quick "unpaid offers"
}

# Each entry has a round that strikes it out, and refunds and writes off any first offer.
check_strikes() {
  local refund='"paid": ["ID"], "refunded": ["ID"]'
  local write_off='"stock": [{"size": "SIZE", "color": "red", "change": -1}]'
  payments_from_offers '{"struck": ["ID"], '"$refund, $write_off}" '{"struck": ["ID"]}' \
    < first_offers > strikes.json
  timed_run --payments strikes.json --print stock
  [ "$(grep -cE 'red( +0){5}$' output)" -eq "$sizes" ] || report "wrong stock"
  expect_quick "strikes"
}

# Each winner fails to pay, and in the next round pays late for an item that's added.
check_late_payments() {
  local one_more='"stock": [{"size": "SIZE", "color": "red", "change": 1}]'
  payments_from_offers '{"unpaid": ["ID"]}, {"late": ["ID"], '"$one_more}" \
    < first_offers > late.json
  timed_run --payments late.json
  [ "$(grep -c "paid for" output)" -eq "$winners" ] || report "wrong payments"
  expect_quick "late payments"
  mv output late_results
}

# Repeats the late payments, and is sent the results from halfway through them.
check_sent_results() {
  { head -n $((winners / 2)) late.json; echo "]"; } > half.json
  "$PROGRAM" release.json --payments half.json --print json > sent.json
  timed_run --payments late.json --sent sent.json
  cmp late_results output || report "--sent changed the results"
  expect_quick "sent results"
}

# Takes a name, the number of sizes, the stock of each, and the arguments of `print_release`.
check_release() {
  name=$1 sizes=$2 quantity=$3
  winners=$((sizes * quantity))
  print_release "$4" "$5" > release.json
  timed_run
  draw_seconds=$seconds
  mv output first_offers

  check_unpaid_offers
  check_strikes
  check_late_payments
  check_sent_results
}

check_release "a reseller's spare entries" 1 4000 'i < 4001 ? i : 0' 0
check_release "a size that nobody else wants" 2 4000 i 'i < 4000'
check_release "a long line of earlier winners" 1 50000 i 0
check_release "pieces that are all different" 10000 1 i 'i % 10000'
exit $failed
