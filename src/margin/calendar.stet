// Business days, and the deadlines that are counted in them.
import time { Date }

pub type Days = Int where it >= 1

// A call may be met until the end of `due`.
pub data Deadline { due: Date, forced_selling_from: Date } where due < forced_selling_from

fn is_business_day(date: Date, holidays: Set<Date>) -> Bool {
  date.weekday() <= 5 and not holidays.has(date)
}

// Returns none if the calendar, which ends with the year 9999, runs out first.
fn business_days_after(start: Date, days: Days, holidays: Set<Date>) -> Date? {
  claim if result is some(date) { start < date and is_business_day(date, holidays) }

  var date = start, left: Int = days
  loop {
    invariant start <= date

    date = try date.plus_days(1)
    if is_business_day(date, holidays) {
      if left == 1 { return date }
      left -= 1
    }
  }
}

pub fn Deadline.after(
  opened: Date,
  days_to_meet: Days,
  days_to_forced_selling: Days,
  holidays: Set<Date>,
) -> Deadline? {
  claim if result is some(deadline) {
    opened < deadline.due < deadline.forced_selling_from
      and every date in [deadline.due, deadline.forced_selling_from] {
        date.weekday() is not 6 | 7 and not holidays.has(date)
      }
  }

  due = try business_days_after(opened, days_to_meet, holidays)
  forced_selling_from = try business_days_after(due, days_to_forced_selling, holidays)
  Deadline { due, forced_selling_from }
}
