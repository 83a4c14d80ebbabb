// One client's calls. Only this module can change what's demanded or credited.
part proofs/calls

import time { Date }
import ./calendar { Deadline }
import ./money { PositiveYen, Yen, max_yen }

pub type Status =
  | open
  | met(Date)
  | canceled(Date)  // By a recovery in prices.
  | repaid(Date)    // Unmet, but the client was left with no loan.

pub data Call {
  number: Int,  // A client's calls are numbered from 1.
  opened: Date,
  deadline: Deadline,
  demanded: PositiveYen,
  credited: Yen = 0,
  status: Status = :open,
} where credited <= demanded

pub fn Call.owed(self) -> Yen {
  claim if @status is :met(_) | :canceled(_) | :repaid(_) {
    result == 0
  } else {
    @credited + result == @demanded
  }

  if @status is :open { @demanded - @credited } else { 0 }
}

// The part of a deposit or a sale that went to one call.
pub data Credit { call: Int, yen: PositiveYen, still_owed: Yen }

// Every call that the client has had, oldest first.
pub type Ledger { pub readonly calls: List<Call> = [] }
  claim @calls.sum(call => call.owed()) <= max_yen
  claim every at, call in @calls { call.number == at + 1 }
  claim every call in @calls { (call.status is :met(_)) == (call.credited == call.demanded) }
  // No call is ever dropped, raised or given another deadline, and one that has ended is final.
  claim every method {
    @calls.size >= (old @calls).size
      and every at, was in old @calls { is_later_state(was, @calls[at]) }
  }
  claim every method except [cancel_open] { cancels_nothing(old self, self) }

spec fn is_later_state(was: Call, now: Call) -> Bool {
  has_same_terms(was, now) and now.credited >= was.credited and (was.status is :open or now == was)
}

spec fn has_same_terms(was: Call, now: Call) -> Bool {
  now.opened == was.opened and now.deadline == was.deadline and now.demanded == was.demanded
}

pub spec fn cancels_nothing(before: Ledger, after: Ledger) -> Bool {
  every at, call in after.calls {
    if call.status is :canceled(_) { before.calls.get(at) == call }
  }
}

pub spec fn is_new(call: Call, today: Date) -> Bool {
  call.opened == today and call.credited == 0 and call.status is :open
}

// The open calls get this status, with no more credit than they had. The rest are as they were.
pub spec fn ends_open_calls(before: [Call], after: [Call], status: Status) -> Bool {
  before.size == after.size and every at, was in before {
    after[at] == if was.status is :open { Call { ..was, status } } else { was }
  }
}

// Whatever call has ended since `before` is dated today.
pub spec fn dates_each_end(before: [Call], after: [Call], today: Date) -> Bool {
  every at, call in after {
    if call.status is :met(ended) | :canceled(ended) | :repaid(ended) {
      ended == today or before.get(at) == call
    }
  }
}

// No call has got anything while an older one stays open.
pub spec fn is_oldest_first(before: [Call], after: [Call]) -> Bool {
  before.size == after.size and every newer in 0..after.size {
    if after[newer] != before[newer] {
      every older in 0..newer { after[older].status is not :open }
    }
  }
}

// Each call has got what it was owed, or else all that the older calls left of the amount. One that
// this paid off is met today, and any other that was open is left with the status `if_unmet`.
pub spec fn shares_out(
  before: [Call],
  after: [Call],
  amount: Int,
  today: Date,
  if_unmet: Status,
) -> Bool {
  before.size == after.size and every at, was in before {
    has_gained(was, after[at], share_of(amount, before, at), today, if_unmet)
  }
}

spec fn share_of(amount: Int, calls: [Call], at: Int) -> Int {
  require 0 <= at < calls.size

  min(calls[at].owed(), max(amount - calls[..at].sum(older => older.owed()), 0))
}

spec fn has_gained(was: Call, now: Call, yen: Int, today: Date, if_unmet: Status) -> Bool {
  has_same_terms(was, now)
    and now.credited == was.credited + yen
    and now.status == match was.status {
      :open => if yen == was.owed() { :met(today) } else { if_unmet }
      else => was.status
    }
}

// There's one credit for each call that got anything, oldest first, and it says how much.
pub spec fn itemizes(credits: [Credit], before: [Call], after: [Call]) -> Bool {
  before.size == after.size
    and every credit in credits {
      at = credit.call - 1
      0 <= at < after.size
        and credit.yen == after[at].credited - before[at].credited
        and credit.still_owed == after[at].demanded - after[at].credited
    }
    and every at in 1..credits.size { credits[at - 1].call < credits[at].call }
    and every at, call in after {
      call.credited == before[at].credited or any credit in credits { credit.call == at + 1 }
    }
}

// `repaid` has each call that repayment has ended, oldest first, as it was just before that.
pub spec fn lists_repaid(repaid: [Call], before: [Call], after: [Call]) -> Bool {
  repaid
    == after
      .filter(call => call.status is :repaid(_) and before.get(call.number - 1) != call)
      .map(call => Call { ..call, status: :open })
}

pub spec fn Ledger.unmet(self) -> Int { @calls.sum(call => call.owed()) }
pub spec fn Ledger.credited(self) -> Int { @calls.sum(call => call.credited) }

pub fn Ledger.new() -> Ledger { Ledger {} }

// What the open calls still ask for, together.
pub fn Ledger.owed(self) -> Yen {
  claim result == @unmet()

  @calls.sum(call => call.owed())
}

// Opens a call for the part of a shortfall that the open calls don't ask for yet, if there is one.
pub fn Ledger.demand(edit self, shortfall: Yen, today: Date, deadline: Deadline) -> Call? {
  claim @unmet() == max((old self).unmet(), shortfall)
  claim if result is some(call) {
    @calls == old @calls + [call] and is_new(call, today) and call.deadline == deadline
  } else {
    @calls == old @calls
  }

  demanded = try PositiveYen.of(shortfall - @owed())
  call = Call { number: @calls.size + 1, opened: today, deadline, demanded }
  @calls.push(call)
  call
}

// Shares an amount among the open calls, oldest first. Any excess is credited to none.
pub fn Ledger.credit(edit self, amount: Yen, today: Date) -> List<Credit> {
  spec before = old @calls

  claim result.sum(credit => credit.yen) == min(amount, (old self).unmet())
  claim @unmet() == (old self).unmet() - result.sum(credit => credit.yen)
  claim @credited() == (old self).credited() + result.sum(credit => credit.yen)
  claim is_oldest_first(before, @calls)
  claim shares_out(before, @calls, amount, today, :open), itemizes(result, before, @calls)

  var credits = List<Credit>(), left = amount
  for at, edit call in @calls {
    invariant left == max(amount - before[..at].sum(was => was.owed()), 0)
    invariant credits.sum(credit => credit.yen) == amount - left
    invariant @calls.sum(now => now.owed()) == before.sum(was => was.owed()) - (amount - left)
    invariant every i in 0..at {
      has_gained(before[i], @calls[i], share_of(amount, before, i), today, :open)
    }

    invariant itemizes(credits, before, @calls) and every credit in credits { credit.call <= at }
    invariant if left > 0 {
      every older in 0..at { @calls[older].status is not :open }
    }

    yen = PositiveYen.of(min(left, call.owed())) else continue
    left -= yen
    call.credited += yen
    if call.credited == call.demanded { call.status = :met(today) }
    credits.push(Credit { call: call.number, yen, still_owed: call.owed() })
  }

  credits
}

// Cancels every open call, and returns them as they were.
pub fn Ledger.cancel_open(edit self, today: Date) -> List<Call> {
  claim @unmet() == 0, ends_open_calls(old @calls, @calls, :canceled(today))
  claim result == (old @calls).filter(call => call.status is :open)

  end_open(edit @calls, :canceled(today))
}

// Ends every open call by repayment, and returns them as they were.
pub fn Ledger.repay_open(edit self, today: Date) -> List<Call> {
  claim @unmet() == 0, ends_open_calls(old @calls, @calls, :repaid(today))
  claim result == (old @calls).filter(call => call.status is :open)
  claim @credited() == (old self).credited()
  claim result.sum(call => call.owed()) == (old self).unmet()

  end_open(edit @calls, :repaid(today))
}

fn end_open(edit calls: List<Call>, status: Status) -> List<Call> {
  open = calls.filter(call => call.status is :open)
  for edit call in calls {
    if call.status is :open { call.status = status }
  }

  open
}
