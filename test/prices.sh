#!/bin/sh
# Runs the built program, $PROGRAM, on 61 days of prices for 4,000 securities, for 10,000 clients of
# five holdings each. The report has to be the same, and come in seconds, however they're written.
set -eu
. "$(dirname "$0")/policy.sh"

write_policy '"days_to_meet": 2'

# Writes the journal with $1 prices to a line. Every price falls by 4 yen a day. Before each line of
# prices comes each of the further arguments, as a line of that date about its first symbol.
journal() {
  width=$1
  shift
  awk -v width="$width" -v extra="$*" 'BEGIN {
    extras = split(extra, before, " ")
    for (day = 0; day <= 60; day++) {
      date = sprintf("{\"date\":\"2027-%02d-%02d\",", 1 + day / 21, 1 + day % 21)
      for (first = 0; first < 4000; first += width) {
        for (at = 1; at <= extras; at++) printf "%s" before[at] "}\n", date, first
        printf "%s\"close\":{\"S%d\":%d", date, first, 1000 - 4 * day
        for (s = first + 1; s < first + width; s++) printf ",\"S%d\":%d", s, 1000 - 4 * day
        print "}}"
      }
      if (day == 0) for (c = 0; c < 10000; c++) {
        act = date "\"client\":\"c" c "\",\"action\":{"
        print act "\"deposit\":200000}}"
        for (s = 5 * c; s < 5 * c + 5; s++)
          print act "\"buy\":{\"symbol\":\"S" s % 4000 "\",\"shares\":100,\"price\":1000}}}"
      }
    }
  }' > journal.jsonl
}

report() {
  timeout 30 "$PROGRAM" policy.json journal.jsonl || { echo "no report in 30 s for $1" >&2; exit 1; }
}

# Everyone is called on each of the last ten days.
journal 4000
report 4000 > expected
[ "$(grep -c ' opened for ' expected)" = 100000 ]

check() {
  journal "$@"
  report "$*" > out
  cmp out expected
}

check 1
check 10
check 1 '"close":{"S%d":1}'
check 1 '"halt":"S%d"' '"resume":"S%d"'
