import ./calendar { Deadline }
import ./calls { Status }
import ./samples { january }

const twice = RestrictionRule { late_calls: 2, within_days: 10, lasts_days: 7 }

fn due_on(day: Int, status: Status) -> Call {
  deadline = Deadline { due: january(day), forced_selling_from: january(day + 2) }
  Call { number: 1, opened: january(1), deadline, demanded: 100, status }
}

fn met_late(due: Int) -> Call { due_on(due, :met(january(due + 1))) }

test "an open call restricts trading from the day after it's due" {
  expect not Standing.on(january(6), [due_on(6, :open)], twice).is_restricted()
  expect Standing.on(january(7), [due_on(6, :open)], twice)
    == Standing { has_overdue_call: true, recent_late_calls: 1, restricted_through: none }
}

test "forced selling waits for its date, and ends with the call" {
  expect not may_force_sale(due_on(6, :open), january(7))
  expect may_force_sale(due_on(6, :open), january(8))
  expect not may_force_sale(met_late(6), january(8))
}

test "a call that ends on its due date isn't late, and one that ends after it is" {
  for (day, late_calls) in [(6, 0), (7, 1)] {
    for status in [
      Status.met(january(day)),
      Status.canceled(january(day)),
      Status.repaid(january(day)),
    ] {
      standing = Standing.on(january(8), [due_on(6, status)], twice)
      expect standing.recent_late_calls == late_calls and not standing.is_restricted()
    }
  }
}

test "repeated lateness restricts trading for a while after the calls are met" {
  history = [met_late(14), met_late(5)]
  expect Standing.on(january(21), history, twice).restricted_through == january(21)
  expect not Standing.on(january(22), history, twice).is_restricted()
}

test "late calls that are too far apart don't add up" {
  expect not Standing.on(january(16), [met_late(5), met_late(15)], twice).is_restricted()
}

test "calls that were due together each count, and another one extends the restriction" {
  expect Standing.on(january(9), [met_late(5), met_late(5)], twice).restricted_through
    == january(12)
  history = [met_late(5), met_late(5), met_late(8)]
  expect Standing.on(january(9), history, twice).restricted_through == january(15)
}

test "a lone late call doesn't end a long restriction" {
  rule = RestrictionRule { ..twice, lasts_days: Int.max_value() }
  history = [met_late(4), met_late(5), met_late(25)]
  expect Standing.on(january(28), history, rule).restricted_through == last_date
}
