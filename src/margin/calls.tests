import ./samples { january }

fn due_on(day: Int) -> Deadline {
  Deadline { due: january(day), forced_selling_from: january(day + 1) }
}

// Calls for 100 and then 50 yen. The newer one is due first.
fn two_calls() -> Ledger {
  var ledger = Ledger()
  _ = ledger.demand(100, january(4), due_on(8))
  _ = ledger.demand(150, january(5), due_on(6))
  ledger
}

test "a later call asks only for what the shortfall has grown by" {
  expect two_calls().calls.map(call => (call.number, call.demanded)) == [(1, 100), (2, 50)]
}

test "a shortfall that's already demanded opens no call" {
  var ledger = two_calls()
  expect ledger.demand(each(0, 149, 150), january(6), due_on(8)) is none
  expect ledger == two_calls()
}

test "the oldest call is met first, even if a newer one is due sooner" {
  var ledger = two_calls()
  expect ledger.credit(120, january(6))
    == [Credit { call: 1, yen: 100, still_owed: 0 }, Credit { call: 2, yen: 20, still_owed: 30 }]
  expect ledger.calls.map(call => call.status) == [:met(january(6)), :open]
}

test "a call that's one yen short stays open" {
  var ledger = two_calls()
  expect ledger.credit(99, january(6)) == [Credit { call: 1, yen: 99, still_owed: 1 }]
  expect ledger.calls[0].status == :open
}

test "an excess isn't credited, or kept for a later call" {
  var ledger = two_calls()
  expect ledger.credit(1000, january(6)).map(credit => credit.yen) == [100, 50]
  expect ledger.demand(70, january(7), due_on(11))?.demanded == 70
}

test "canceling leaves a met call met, and a canceled call takes no credit" {
  var ledger = two_calls()
  _ = ledger.credit(120, january(5))
  expect ledger.cancel_open(january(6)).map(call => (call.number, call.owed())) == [(2, 30)]
  expect ledger.calls.map(call => call.status) == [:met(january(5)), :canceled(january(6))]
  expect ledger.credit(10, january(7)).is_empty()
}
