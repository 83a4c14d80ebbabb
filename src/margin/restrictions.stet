// Late responses and the restrictions that follow. Both are worked out from the calls and aren't
// stored, so a call can't be counted twice, or missed on a day with no close.
import time { Date }
import ./calendar { last_date }
import ./calls { Call }
import ./policy { RestrictionRule }

pub data Standing {
  has_overdue_call: Bool,
  recent_late_calls: Int,     // Those that were due in the rule's span of days that ends today.
  restricted_through: Date?,  // The last day of a restriction for repeated lateness.
}

pub fn Standing.is_restricted(self) -> Bool { @has_overdue_call or @restricted_through is not none }

pub fn is_overdue(call: Call, today: Date) -> Bool {
  call.status is :open and today > call.deadline.due
}

pub fn may_force_sale(call: Call, today: Date) -> Bool {
  claim if result { call.status is :open and today > call.deadline.due }

  call.status is :open and today >= call.deadline.forced_selling_from
}

// A call that was ever overdue stays late, however it ends.
fn is_late(call: Call, today: Date) -> Bool {
  match call.status {
    :open => is_overdue(call, today)
    :met(ended) | :canceled(ended) => ended > call.deadline.due
  }
}

pub spec fn is_on_time(call: Call, today: Date) -> Bool {
  (if call.status is :met(ended) | :canceled(ended) { ended } else { today }) <= call.deadline.due
}

pub fn Standing.on(today: Date, calls: [Call], rule: RestrictionRule) -> Standing {
  claim if every call in calls { is_on_time(call, today) } { not result.is_restricted() }
  claim every call in calls {
    if call.status is :open and call.deadline.due < today { result.is_restricted() }
  }

  missed = calls.filter(call => is_late(call, today)).map(call => call.deadline.due).sorted()
  Standing {
    has_overdue_call: calls.any(call => is_overdue(call, today)),
    recent_late_calls: missed.count(due => time.days_between(due, today) < rule.within_days),
    restricted_through: restriction_end(missed, rule, today),
  }
}

// `missed` has the due dates of the late calls, in order. The latest run of them ends last.
fn restriction_end(missed: [Date], rule: RestrictionRule, today: Date) -> Date? {
  for at, due in reverse missed {
    first_of_run = try missed.get(at + 1 - rule.late_calls)
    if time.days_between(first_of_run, due) < rule.within_days {
      // One that outlasts the calendar covers every date that there is.
      end = due.plus_days(rule.lasts_days) else last_date
      return if today <= end { end } else { none }
    }
  }

  none
}
