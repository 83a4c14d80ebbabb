// Late responses and the restrictions that follow. Both are worked out from the calls and aren't
// stored, so a call can't be counted twice, or missed on a day with no close.
part proofs/restrictions

import time { Date, epoch_day }
import ./calendar { last_date }
import ./calls { Call }
import ./policy { RestrictionRule }

pub data Standing {
  has_overdue_call: Bool,
  recent_late_calls: Int,     // Those that were due in the rule's span of days that ends today.
  restricted_through: Date?,  // The last day of a restriction for repeated lateness.
}

pub fn Standing.is_restricted(self) -> Bool { @has_overdue_call or @restricted_through is not none }

pub fn is_overdue(call: Call, today: Date) -> Bool {
  call.status is :open and today > call.deadline.due
}

pub fn may_force_sale(call: Call, today: Date) -> Bool {
  claim if result { call.status is :open and today > call.deadline.due }

  call.status is :open and today >= call.deadline.forced_selling_from
}

// A call that was ever overdue stays late, however it ends.
fn is_late(call: Call, today: Date) -> Bool {
  claim result == not is_on_time(call, today)

  match call.status {
    :open => is_overdue(call, today)
    :met(ended) | :canceled(ended) | :repaid(ended) => ended > call.deadline.due
  }
}

pub spec fn is_on_time(call: Call, today: Date) -> Bool {
  (if call.status is :met(ended) | :canceled(ended) | :repaid(ended) { ended } else { today })
    <= call.deadline.due
}

// Counts the late calls that were due in the span of days that ends with `last`.
spec fn late_calls_up_to(last: Date, calls: [Call], rule: RestrictionRule, today: Date) -> Int {
  calls.count(call => not is_on_time(call, today) and is_in_span(call.deadline.due, last, rule))
}

spec fn is_in_span(due: Date, last: Date, rule: RestrictionRule) -> Bool {
  0 <= epoch_day(last) - epoch_day(due) < rule.within_days
}

// Whether this call was one late call too many, and so restricts the client on `day`.
pub spec fn restricts_on(
  day: Date,
  call: Call,
  calls: [Call],
  rule: RestrictionRule,
  today: Date,
) -> Bool {
  not is_on_time(call, today)
    and late_calls_up_to(call.deadline.due, calls, rule, today) >= rule.late_calls
    and epoch_day(day) <= epoch_day(call.deadline.due) + rule.lasts_days
}

pub fn Standing.on(today: Date, calls: [Call], rule: RestrictionRule) -> Standing {
  claim if every call in calls { is_on_time(call, today) } { not result.is_restricted() }
  claim every call in calls {
    if call.status is :open and call.deadline.due < today { result.is_restricted() }
  }

  claim result.has_overdue_call
    == any call in calls { call.status is :open and call.deadline.due < today }
  claim result.recent_late_calls == calls.count(
    call => not is_on_time(call, today)
      and epoch_day(today) - epoch_day(call.deadline.due) < rule.within_days
  )

  // A restriction for repeated lateness covers just the days that the policy says.
  claim if result.restricted_through is some(last) { last >= today }
  claim every day: Date {
    if day >= today {
      (result.restricted_through is some(last) and day <= last)
        == any call in calls { restricts_on(day, call, calls, rule, today) }
    }
  }

  missed = calls.filter(call => is_late(call, today)).map(call => call.deadline.due).sorted()
  prove every last: Date {
    missed.count(due => is_in_span(due, last, rule)) == late_calls_up_to(last, calls, rule, today)
  }

  prove every call in calls { is_on_time(call, today) or missed.has(call.deadline.due) }
  prove every due in missed {
    any call in calls { not is_on_time(call, today) and call.deadline.due == due }
  }

  Standing {
    has_overdue_call: calls.any(call => is_overdue(call, today)),
    recent_late_calls: missed.count(due => time.days_between(due, today) < rule.within_days),
    restricted_through: restriction_end(missed, rule, today),
  }
}

// `missed` has the due dates of the late calls, in order. The latest run of them ends last.
fn restriction_end(missed: [Date], rule: RestrictionRule, today: Date) -> Date? {
  proved require missed.is_sorted()

  claim if result is some(last) { last >= today }
  claim every day: Date {
    if day >= today {
      (result is some(last) and day <= last) == any due in missed {
        ends_a_run(due, missed, rule) and epoch_day(day) <= epoch_day(due) + rule.lasts_days
      }
    }
  }

  for at, due in reverse missed {
    invariant every later in at..missed.size { not ends_a_run(missed[later], missed, rule) }

    proof run_is_adjacent(missed, at, rule)
    first_of_run = try missed.get(at + 1 - rule.late_calls)
    if time.days_between(first_of_run, due) < rule.within_days {
      // One that outlasts the calendar covers every date that there is.
      end = due.plus_days(rule.lasts_days) else last_date
      prove ends_a_run(due, missed, rule)
      prove every day: Date {
        (day <= end) == (epoch_day(day) <= epoch_day(due) + rule.lasts_days)
      }

      return if today <= end { end } else { none }
    }
  }

  none
}

spec fn ends_a_run(last: Date, missed: [Date], rule: RestrictionRule) -> Bool {
  missed.count(due => is_in_span(due, last, rule)) >= rule.late_calls
}
