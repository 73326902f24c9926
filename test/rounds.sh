#!/bin/bash
# Checks that replaying thousands of rounds of payments costs about as much as the draw itself. It
# compares CPU times of the built program, $PROGRAM, so a slow or busy machine doesn't matter.
set -eu
export LC_ALL=C
TIMEFORMAT='%U %S'
failed=0

# Draws 100,000 entries, and then has each winner fail to pay in a round of their own. In another
# run, each entry has a round that strikes it out, and refunds and writes off any first offer. In a
# third, each winner fails to pay, and in the next round pays late for an item that's added. A
# fourth repeats that, and is sent the results from halfway. It takes a name, the number of sizes,
# the stock of each, and awk expressions for entry i's home and size.
check() {
  awk -v sizes="$2" -v quantity="$3" 'BEGIN {
    printf "{\"number\": 1, \"seed\": \"rounds\", \"stock\": ["
    for (v = 0; v < sizes; v++)
      printf "%s{\"size\": \"%d\", \"color\": \"red\", \"quantity\": %d}", v ? "," : "", v, quantity
    print "], \"entries\": ["
    for (i = 0; i < 100000; i++) {
      printf "%s{\"id\": \"e%d\", \"address\": \"%d Elm St\", ", i ? "," : "", i, ('"$4"')
      printf "\"payment_token\": \"tok_%d\", ", i
      printf "\"choices\": [{\"size\": \"%d\", \"color\": \"red\"}]}\n", ('"$5"')
    }
    print "]}"
  }' > release.json

  { time "$PROGRAM" release.json > results; } 2> times
  awk 'BEGIN { print "[" }
    $5 == "offered" { printf "%s{\"unpaid\": [\"%s\"]}\n", n++ ? "," : "", $2 }
    END { print "]" }' results > payments.json
  awk 'NR == 1 { print "["; next }
    { printf "%s{\"struck\": [\"%s\"]", n++ ? "," : "", $2 }
    $5 == "offered" {
      printf ", \"paid\": [\"%s\"], \"refunded\": [\"%s\"], ", $2, $2
      printf "\"stock\": [{\"size\": \"%s\", \"color\": \"red\", \"change\": -1}]", $6
    }
    { print "}" }
    END { print "]" }' results > strikes.json
  awk 'BEGIN { print "[" }
    $5 == "offered" {
      printf "%s{\"unpaid\": [\"%s\"]}, {\"late\": [\"%s\"], ", n++ ? "," : "", $2, $2
      printf "\"stock\": [{\"size\": \"%s\", \"color\": \"red\", \"change\": 1}]}\n", $6
    }
    END { print "]" }' results > late.json
  { time "$PROGRAM" release.json --payments payments.json > results; } 2>> times
  { time "$PROGRAM" release.json --payments strikes.json --print stock > stock; } 2>> times
  { time "$PROGRAM" release.json --payments late.json > late; } 2>> times
  { head -n $(($2 * $3 / 2)) late.json; echo "]"; } > half.json
  "$PROGRAM" release.json --payments half.json --print json > sent.json
  { time "$PROGRAM" release.json --payments late.json --sent sent.json > checked; } 2>> times

  [ "$(grep -c "didn't pay" results)" -eq $(($2 * $3)) ] || { echo "$1: wrong offers"; failed=1; }
  [ "$(grep -cE 'red( +0){5}$' stock)" -eq "$2" ] || { echo "$1: wrong stock"; failed=1; }
  [ "$(grep -c "paid for" late)" -eq $(($2 * $3)) ] || { echo "$1: wrong payments"; failed=1; }
  cmp late checked || failed=1
  awk -v name="$1" '{ cpu[NR] = $1 + $2 } END {
    limit = 4 * cpu[1] + 1
    if (cpu[2] <= limit && cpu[3] <= limit && cpu[4] <= limit && cpu[5] <= limit) exit
    print name ": " cpu[1] " s to draw, " cpu[2] " s with payments, " cpu[3] " s with strikes, " \
      cpu[4] " s with late payments and " cpu[5] " s with sent results"
    exit 1
  }' times || failed=1
}

check "a reseller's spare entries" 1 4000 'i < 4001 ? i : 0' 0
check "a size that nobody else wants" 2 4000 i 'i < 4000'
check "a long line of earlier winners" 1 50000 i 0
check "pieces that are all different" 10000 1 i 'i % 10000'
exit $failed
