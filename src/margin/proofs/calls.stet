// Lemmas on calls that an action both credits and ends.
part of calls

// What's true of the credits stays true once repayment has ended the calls that they left open.
pub proof fn credit_then_repay(
  before: [Call],
  credited: [Call],
  after: [Call],
  credits: [Credit],
  amount: Int,
  today: Date,
) {
  require shares_out(before, credited, amount, today, :open), itemizes(credits, before, credited)
  require ends_open_calls(credited, after, :repaid(today))
  require every at, call in before { call.number == at + 1 },
    every at, call in credited { call.number == at + 1 }

  claim shares_out(before, after, amount, today, :repaid(today)), itemizes(credits, before, after)
  claim lists_repaid(credited.filter(call => call.status is :open), before, after)

  open_calls_are_listed(before, credited, after, today)
}

proof fn open_calls_are_listed(before: [Call], credited: [Call], after: [Call], today: Date) {
  require ends_open_calls(credited, after, :repaid(today))
  require every call in credited {
    if call.status is :open {
      before.get(call.number - 1)?.status is some(:open)
    } else if call.status is :repaid(_) {
      before.get(call.number - 1) == call
    } else {
      true
    }
  }

  claim lists_repaid(credited.filter(call => call.status is :open), before, after)

  if credited.size > 0 {
    open_calls_are_listed(before, credited[..credited.size - 1], after[..after.size - 1], today)
  }
}
