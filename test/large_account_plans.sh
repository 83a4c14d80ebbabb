#!/bin/sh
# Runs the built program, $PROGRAM, for the plans of an account with 6,000 holdings and 100 calls,
# and then again with half of those holdings halted.
set -eu
. "$(dirname "$0")/policy.sh"

write_policy '"days_to_meet": 1' '"board_lot": 100' "$(half_discounts 3000 S%04d)"

# Ann pledges 1,000 shares of each of 3,000 securities, and borrows 1,000,000 yen to buy as many
# again. Every price then falls from 1,000 to 700, and on by 1 at each close. A deposit of Ben's
# keeps each close apart from the next.
awk 'function act(action) {
  printf "{\"date\":\"2027-01-04\",\"client\":\"ann\",\"action\":{%s}}\n", action
}
function close_at(date, price) {
  printf "{\"date\":\"%s\",\"close\":{\"S0000\":%d", date, price
  for (at = 1; at < 3000; at++) printf ",\"S%04d\":%d", at, price
  print "}}"
  printf "{\"date\":\"%s\",\"client\":\"ben\",\"action\":{\"deposit\":1}}\n", date
}
BEGIN {
  close_at("2027-01-04", 1000)
  for (at = 2999; at >= 0; at--) {
    act(sprintf("\"pledge\":{\"symbol\":\"S%04d\",\"shares\":1000}", at))
    act(sprintf("\"buy\":{\"symbol\":\"S%04d\",\"shares\":1000,\"price\":1000}", at))
  }
  close_at("2027-01-04", 700)
  for (price = 699; price > 600; price--) close_at("2027-01-06", price)
}' > journal.jsonl

"$PROGRAM" policy.json journal.jsonl --sales > out

# At 601, a position earns 180,300 yen and a pledged holding 300,500. The first call is for 160,000
# yen a security, and the others add 118,800.
awk 'function sell(verb, count) {
  for (at = 0; at < count; at++) printf "  %s 1,000 x S%04d at 601\n", verb, at
}
BEGIN {
  print "Sales on 2027-01-06"
  print "ann: FORCED sales for 480,000,000 yen, through call 1"
  sell("sell", 2662)
  print "  sell 300 x S2662 at 601"
  print "ann: voluntary sales for 836,400,000 yen, through call 100"
  sell("sell", 3000)
  sell("sell pledged", 983)
  print "  sell pledged 400 x S0983 at 601"
}' > expected

sed -n '/^Sales on /,$p' out | cmp - expected

# Every security is halted, from the last symbol to the first, and those from S1500 on resume.
awk 'BEGIN {
  for (at = 2999; at >= 0; at--) printf "{\"date\":\"2027-01-06\",\"halt\":\"S%04d\"}\n", at
  for (at = 1500; at < 3000; at++) printf "{\"date\":\"2027-01-06\",\"resume\":\"S%04d\"}\n", at
}' >> journal.jsonl

"$PROGRAM" policy.json journal.jsonl --sales > out

# The positions that can be sold earn 270,450,000 yen, and the pledged holdings 450,750,000.
awk 'function sell(verb, count) {
  for (at = 1500; at < 1500 + count; at++) printf "  %s 1,000 x S%04d at 601\n", verb, at
}
BEGIN {
  printf "Sales on 2027-01-06\nHalted: S0000"
  for (at = 1; at < 1500; at++) printf ", S%04d", at
  print "\nann: FORCED sales for 480,000,000 yen, through call 1"
  sell("sell", 1500)
  sell("sell pledged", 697)
  print "  sell pledged 400 x S2197 at 601"
  print "ann: voluntary sales for 836,400,000 yen, through call 100"
  sell("sell", 1500)
  sell("sell pledged", 1500)
  print "  deposit 115,200,000 yen"
}' > expected

sed -n '/^Sales on /,$p' out | cmp - expected
