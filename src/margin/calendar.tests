import ./samples { january }

test "a deadline is counted from the day after the call" {
  expect Deadline.after(january(4), 2, 1, Set())
    == Deadline { due: january(6), forced_selling_from: january(7) }
}

test "weekends and holidays don't count" {
  holidays = Set.of([january(11), january(13)])
  expect Deadline.after(january(7), 2, 1, holidays)
    == Deadline { due: january(12), forced_selling_from: january(14) }
  expect Deadline.after(january(9), 1, 3, holidays)
    == Deadline { due: january(12), forced_selling_from: january(18) }
}

test "there's no deadline past the end of the calendar" {
  expect Deadline.after(Date { year: 9999, month: 12, day: 30 }, 1, 1, Set()) is none
}
