// The terms that the back office sets.
import json { Json }
import time { Date }
import ./calendar { Days, Deadline }
import ./money { Ratio }

// Each ratio is of an account's collateral to the market value of its positions.
pub data Policy {
  maintenance_ratio: Ratio,  // A close below this calls for more collateral.
  restore_ratio: Ratio,  // Calls ask for enough to get back to this.
  initial_ratio: Ratio,  // A purchase or a withdrawal has to leave at least this.
  collateral_discounts: Map<Text, Ratio> = Map(),  // Only these symbols may be pledged.
  days_to_meet: Days,  // Business days from a call to its due date.
  urgent: UrgentRule? = none,
  days_to_forced_selling: Days,  // Business days from the due date.
  holidays: Set<Date> = Set(),
  recovery_cancels_calls: Bool = false,
  restriction: RestrictionRule,
}
  // Otherwise an account could be called as soon as it had bought, or had met a call.
  where maintenance_ratio <= restore_ratio <= initial_ratio,
    "must have maintenance_ratio <= restore_ratio <= initial_ratio"

pub Policy is Json

// A call that opens while the account is below this ratio gets no more than this many days.
pub data UrgentRule { below_ratio: Ratio, days_to_meet: Days }

pub type CallCount = Int where it >= 1

// This many late calls, all due within a span of calendar days, restrict a client for `lasts_days`
// calendar days after the last of them was due.
pub data RestrictionRule { late_calls: CallCount, within_days: Days, lasts_days: Days }

// The deadlines of the calls that open on one day.
pub data Deadlines { usual: Deadline, urgent: Deadline }

// Returns none if they'd be past the end of the calendar.
pub fn Policy.deadlines(self, today: Date) -> Deadlines? {
  claim if result is some(deadlines) {
    today < deadlines.usual.due and today < deadlines.urgent.due
  }

  urgent_days = min(@urgent?.days_to_meet else @days_to_meet, @days_to_meet)
  Deadlines {
    usual: try Deadline.after(today, @days_to_meet, @days_to_forced_selling, @holidays),
    urgent: try Deadline.after(today, urgent_days, @days_to_forced_selling, @holidays),
  }
}
