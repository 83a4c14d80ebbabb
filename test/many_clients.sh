#!/bin/sh
# Runs the built program, $PROGRAM, on a year of closes for 10,000 clients.
set -eu
. "$(dirname "$0")/policy.sh"

write_policy '"days_to_meet": 2'

# Everyone borrows 600,000 yen for 1,000 shares. The price falls to 700, where the shortfall is
# 110,000 yen. Half of the clients then pay that, and the others pay one yen less.
awk 'function act(date, client, action) {
  printf "{\"date\":\"%s\",\"client\":\"c%d\",\"action\":{%s}}\n", date, client, action
}
function close_at(date, price) {
  printf "{\"date\":\"%s\",\"close\":{\"AUTO\":%d}}\n", date, price
}
BEGIN {
  close_at("2027-01-01", 1000)
  for (client = 0; client < 10000; client++) {
    act("2027-01-01", client, "\"deposit\":400000")
    act("2027-01-01", client, "\"buy\":{\"symbol\":\"AUTO\",\"shares\":1000,\"price\":1000}")
  }
  for (month = 1; month <= 12; month++)
    for (day = 1; day <= 21; day++) close_at(sprintf("2027-%02d-%02d", month, day), 1000 - 25 * month)
  for (client = 0; client < 10000; client++)
    act("2027-12-22", client, "\"deposit\":" (110000 - client % 2))
}' > journal.jsonl

"$PROGRAM" policy.json journal.jsonl > out

expect_lines() {
  found=$(grep -cF -- "$2" out || true)
  [ "$found" = "$1" ] || { echo "expected $1 lines with '$2', but got $found"; exit 1; }
}

expect_lines 40000 ' opened for '
expect_lines 5000 'to call 4 (met)'
expect_lines 5000 'call 4 of 2027-12-01: 1 yen left of 17,500 yen'
expect_lines 10000 RESTRICTED
