{
  "maintenance_ratio": 0.25,
  "restore_ratio": 0.30,
  "initial_ratio": 0.40,
  "collateral_discounts": {"BANK": 0.20},
  "days_to_meet": 2,
  "urgent": {"below_ratio": 0.10, "days_to_meet": 1},
  "days_to_forced_selling": 1,
  "holidays": ["2027-01-11"],
  "recovery_cancels_calls": false,
  "restriction": {"late_calls": 2, "within_days": 365, "lasts_days": 90}
}
