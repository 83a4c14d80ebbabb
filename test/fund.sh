#!/bin/sh
# Runs the built program, $PROGRAM, on a million actions in one large account. An action bears on
# one holding, so they have to take seconds.
set -eu

cat > policy.json <<'END'
{"maintenance_ratio": 0.25, "restore_ratio": 0.3, "initial_ratio": 0.4, "days_to_meet": 2,
 "days_to_forced_selling": 1, "restriction": {"late_calls": 2, "within_days": 365, "lasts_days": 90}}
END

report() {
  timeout 30 "$PROGRAM" policy.json journal.jsonl > out || { echo "no report in 30 s"; exit 1; }
}

# A fund buys each of its 4,000 holdings daily for 250 days.
awk 'BEGIN {
  for (day = 0; day < 250; day++) {
    date = sprintf("{\"date\":\"2027-%02d-%02d\",", 1 + day / 21, 1 + day % 21)
    printf "%s\"close\":{\"S0\":1000", date
    for (s = 1; s < 4000; s++) printf ",\"S%d\":1000", s
    print "}}"
    act = date "\"client\":\"fund\",\"action\":{"
    for (s = 0; s < 4000; s++) {
      if (day == 0) print act "\"deposit\":10000000}}"
      print act "\"buy\":{\"symbol\":\"S" s "\",\"shares\":100,\"price\":1000}}}"
    }
  }
}' > journal.jsonl

report
cmp - out <<'END'
Accounts on 2027-12-19
fund: not restricted
  collateral 40,000,000,000 yen, positions 100,000,000,000 yen
END
