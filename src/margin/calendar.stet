// Business days, and the deadlines that are counted in them.
import time { Date, date_of_epoch_day, epoch_day }

pub type Days = Int where it >= 1

pub const last_date = Date { year: 9999, month: 12, day: 31 }

// A call may be met until the end of `due`.
pub data Deadline { due: Date, forced_selling_from: Date } where due < forced_selling_from

// Counts the business days after `start`, up to and including `end`.
pub spec fn business_days_between(start: Date, end: Date, holidays: Set<Date>) -> Int {
  range_list(epoch_day(start) + 1, epoch_day(end) + 1)
    .count(day => is_workday(date_of_epoch_day(day), holidays))
}

// Claims use this and not `is_business_day`, so that they'd catch a slip in that.
spec fn is_workday(date: Date, holidays: Set<Date>) -> Bool {
  date.weekday() is not 6 | 7 and not holidays.has(date)
}

pub spec fn is_nth_business_day(date: Date, n: Int, start: Date, holidays: Set<Date>) -> Bool {
  start < date and is_workday(date, holidays) and business_days_between(start, date, holidays) == n
}

// The nth business day has come exactly when n of them have been counted.
pub proof fn nth_day_is_reached(date: Date, n: Int, start: Date, today: Date, holidays: Set<Date>) {
  require is_nth_business_day(date, n, start, holidays), n >= 1

  claim (today >= date) == (business_days_between(start, today, holidays) >= n)
}

fn is_business_day(date: Date, holidays: Set<Date>) -> Bool {
  date.weekday() <= 5 and not holidays.has(date)
}

// Returns none if the calendar, which ends with the year 9999, runs out first.
fn business_days_after(start: Date, days: Days, holidays: Set<Date>) -> Date? {
  claim if result is some(date) {
    is_nth_business_day(date, days, start, holidays)
  } else {
    business_days_between(start, last_date, holidays) < days
  }

  var date = start, left: Int = days
  loop {
    invariant start <= date and left >= 1
    invariant business_days_between(start, date, holidays) == days - left

    date = try date.plus_days(1)
    if is_business_day(date, holidays) {
      if left == 1 { return date }
      left -= 1
    }
  }
}

pub fn Deadline.after(
  opened: Date,
  days_to_meet: Days,
  days_to_forced_selling: Days,
  holidays: Set<Date>,
) -> Deadline? {
  claim if result is some(deadline) {
    is_nth_business_day(deadline.due, days_to_meet, opened, holidays)
      and is_nth_business_day(
        deadline.forced_selling_from, days_to_forced_selling, deadline.due, holidays,
      )
  } else {
    business_days_between(opened, last_date, holidays) < days_to_meet + days_to_forced_selling
  }

  due = try business_days_after(opened, days_to_meet, holidays)
  forced_selling_from = try business_days_after(due, days_to_forced_selling, holidays)
  Deadline { due, forced_selling_from }
}
