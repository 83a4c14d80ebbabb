# The policy that the scripts share. They read this file with `.`, and it isn't run by itself.

# Writes policy.json. Each argument is one more JSON member, and days_to_meet has to be among them.
write_policy() {
  {
    printf '{"maintenance_ratio": 0.25, "restore_ratio": 0.3, "initial_ratio": 0.4,\n'
    printf ' %s,\n' "$@"
    printf ' "days_to_forced_selling": 1,\n'
    printf ' "restriction": {"late_calls": 2, "within_days": 365, "lasts_days": 90}}\n'
  } > policy.json
}

# Prints the member that lets $1 securities be pledged at half their value. $2 is the format that
# makes a symbol of a number.
half_discounts() {
  awk -v count="$1" -v symbol="$2" 'BEGIN {
    printf "\"collateral_discounts\": {"
    for (s = 0; s < count; s++) printf "%s\"" symbol "\": 0.5", (s ? "," : ""), s
    printf "}"
  }'
}
