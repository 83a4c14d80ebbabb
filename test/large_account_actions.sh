#!/bin/sh
# Runs the built program, $PROGRAM, on a million actions in one large account, twice. An action
# bears on one holding, so they have to take seconds.
set -eu
. "$(dirname "$0")/policy.sh"

write_policy '"days_to_meet": 2' "$(half_discounts 100000 S%d)"

# $1 is the exit code to expect. A run that's out of time has 124.
report() {
  code=0
  timeout 30 "$PROGRAM" policy.json journal.jsonl > out || code=$?
  [ "$code" = "$1" ] || { echo "expected exit code $1 within 30 s, but got $code"; exit 1; }
}

# A fund buys each of its 4,000 holdings daily for 250 days.
awk 'BEGIN {
  for (day = 0; day < 250; day++) {
    date = sprintf("{\"date\":\"2027-%02d-%02d\",", 1 + day / 21, 1 + day % 21)
    printf "%s\"close\":{\"S0\":1000", date
    for (s = 1; s < 4000; s++) printf ",\"S%d\":1000", s
    print "}}"
    act = date "\"client\":\"fund\",\"action\":{"
    for (s = 0; s < 4000; s++) {
      if (day == 0) print act "\"deposit\":10000000}}"
      print act "\"buy\":{\"symbol\":\"S" s "\",\"shares\":100,\"price\":1000}}}"
    }
  }
}' > journal.jsonl

report 0
cmp - out <<'END'
Accounts on 2027-12-19
fund: not restricted
  collateral 40,000,000,000 yen, positions 100,000,000,000 yen
END

# Every kind of action is taken for each of 100,000 securities, so any kind that visited the other
# holdings would take minutes. Trades are at, below and above the close. Some actions are refused,
# and the last ones meet a call.
awk 'function close_at(price) {
  printf "{\"date\":\"2027-01-04\",\"close\":{\"S0\":%d", price
  for (s = 1; s < 100000; s++) printf ",\"S%d\":%d", s, price
  print "}}"
}
function act(action) { print "{\"date\":\"2027-01-04\",\"client\":\"fund\",\"action\":{" action "}}" }
function pay(verb, yen) { for (s = 0; s < 100000; s++) act("\"" verb "\":" yen) }
function move(verb, shares, price) {
  terms = "\"shares\":" shares (price ? ",\"price\":" price : "")
  for (s = 0; s < 100000; s++) act("\"" verb "\":{\"symbol\":\"S" s "\"," terms "}")
}
BEGIN {
  close_at(1000)
  move("pledge", 120)
  move("buy", 110, 900)
  move("sell", 10, 1100)
  move("release", 10)
  move("sell_pledged", 10, 1000)
  pay("withdraw", 21000)
  pay("withdraw", 1)
  close_at(700)
  move("sell", 10, 690)
  move("sell_pledged", 10, 690)
  pay("deposit", 9600)
}' > journal.jsonl

# For each security, the fund may owe 99,000 yen, which is 60% of 100 shares at 900 and half of 100
# more. At 700 that's 15,000 too much. The two sales earn 2,000 and 3,400 yen, and deposits the rest.
report 1
[ "$(grep -c 'REFUSED to withdraw 1 yen' out)" = 100000 ]
[ "$(grep -c 'call 1 opened for 1,500,000,000 yen' out)" = 1 ]
[ "$(grep -c ' to call 1 ' out)" = 300000 ]
tail -n 5 out > last
cmp - last <<'END'
2027-01-04 fund: deposit 9,600 yen: 9,600 yen to call 1 (met)

Accounts on 2027-01-04
fund: not restricted
  collateral 1,890,000,000 yen, positions 6,300,000,000 yen
END
