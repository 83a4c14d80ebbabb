// The terms that the back office sets.
import json { Json }
import time { Date }
import ./calendar { Days, Deadline, business_days_between, is_nth_business_day, last_date }
import ./money { PositiveShares, Ratio }

// Each ratio is of an account's collateral to the market value of its positions.
pub data Policy {
  maintenance_ratio: Ratio,  // A close below this calls for more collateral.
  restore_ratio: Ratio,  // Calls ask for enough to get back to this.
  initial_ratio: Ratio,  // A purchase or a withdrawal has to leave at least this.
  collateral_discounts: Map<Text, Ratio> = Map(),  // Only these symbols may be pledged.
  days_to_meet: Days,  // Business days from a call to its due date.
  urgent: UrgentRule? = none,
  days_to_forced_selling: Days,  // Business days from the due date.
  holidays: Set<Date> = Set(),
  recovery_cancels_calls: Bool = false,
  restriction: RestrictionRule,
  board_lot: PositiveShares = 1,  // Sales are suggested in multiples of this.
  board_lot_by_symbol: Map<Text, PositiveShares> = Map(),
}
  // Otherwise an account could be called as soon as it had bought, or had met a call.
  where maintenance_ratio <= restore_ratio <= initial_ratio,
    "must have maintenance_ratio <= restore_ratio <= initial_ratio"

pub Policy is Json

// A call that opens while the account is below this ratio gets no more than this many days.
pub data UrgentRule { below_ratio: Ratio, days_to_meet: Days }

pub type CallCount = Int where it >= 1

// This many late calls, all due within a span of calendar days, restrict a client for `lasts_days`
// calendar days after the last of them was due.
pub data RestrictionRule { late_calls: CallCount, within_days: Days, lasts_days: Days }

pub fn Policy.board_lot_of(self, symbol: Str) -> PositiveShares {
  claim result
    == if @board_lot_by_symbol.has(symbol) { @board_lot_by_symbol[symbol] } else { @board_lot }

  @board_lot_by_symbol.get(symbol) else @board_lot
}

// The deadlines of the calls that open on one day.
pub data Deadlines { usual: Deadline, urgent: Deadline }

// The business days that a client has to meet a call. An urgent rule can only shorten them.
pub spec fn Policy.days_allowed(self, is_urgent: Bool) -> Int {
  if is_urgent and @urgent is some(rule) and rule.days_to_meet < @days_to_meet {
    rule.days_to_meet
  } else {
    @days_to_meet
  }
}

// Whether this is the deadline that the policy sets for a call that opens on that day.
pub spec fn Policy.sets(self, deadline: Deadline, opened: Date, is_urgent: Bool) -> Bool {
  is_nth_business_day(deadline.due, @days_allowed(is_urgent), opened, @holidays)
    and is_nth_business_day(
      deadline.forced_selling_from, @days_to_forced_selling, deadline.due, @holidays,
    )
}

// Returns none if they'd be past the end of the calendar.
pub fn Policy.deadlines(self, today: Date) -> Deadlines? {
  claim if result is some(deadlines) {
    @sets(deadlines.usual, today, false) and @sets(deadlines.urgent, today, true)
  } else {
    business_days_between(today, last_date, @holidays) < @days_to_meet + @days_to_forced_selling
  }

  urgent_days = min(@urgent?.days_to_meet else @days_to_meet, @days_to_meet)
  Deadlines {
    usual: try Deadline.after(today, @days_to_meet, @days_to_forced_selling, @holidays),
    urgent: try Deadline.after(today, urgent_days, @days_to_forced_selling, @holidays),
  }
}
