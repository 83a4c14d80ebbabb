// One client's account: what a close does to its calls, and what an action is worth against them.
import time { Date }
import ./actions { Action, Refusal, Trade }
import ./calls {
  Call, Credit, Ledger, Status, cancels_nothing, credit_then_repay, ends_open_calls, is_new,
  is_oldest_first, itemizes, lists_repaid, shares_out,
}
import ./money { Yen }
import ./policy { Deadlines, Policy }
import ./portfolio {
  Portfolio, Prices, Valuation, lowest_is_at_most_close, noted_trade_counts_the_same,
  lowest_traded_after,
}
import ./restrictions { Standing, is_on_time, restricts_on }

pub type Account {
  pub readonly portfolio: Portfolio,
  pub readonly ledger: Ledger,
  // For each security that the client has bought or sold below its last close, the lowest price.
  pub readonly lowest_traded: Prices = Map(),
  // The portfolio's value at the last closing prices, and with `lowest_traded` in their place. Each
  // close works these out afresh, and an action only adjusts them.
  pub readonly at_close: Valuation = worthless,
  at_lowest: Valuation = worthless,
}
  // No call stays open for a client with no loan.
  claim if @portfolio.cash >= 0 { @ledger.unmet() == 0 }

const worthless = Valuation { cash: 0, positions: 0, pledged: 0 }

// The values that the account keeps are what valuing all of its holdings would give.
pub spec fn Account.is_valued_at(self, prices: Prices, policy: Policy) -> Bool {
  @portfolio.is_worth(@at_close, prices, policy)
    and @portfolio.is_worth_at_lowest(@at_lowest, none, @lowest_traded, prices, policy)
}

// What a close did. Canceled calls are shown as they were just before it.
pub type Change = opened(Call) | canceled(List<Call>)

// What an action did, oldest call first. The calls that it ended by repayment are shown as they
// were after its credits, so each one's `owed()` is what went unmet.
pub data Outcome { credits: List<Credit>, repaid: List<Call> = [] }

pub fn Account.new() -> Account { Account { portfolio: Portfolio {}, ledger: Ledger() } }

pub fn Account.standing(self, today: Date, policy: Policy) -> Standing {
  claim if every call in @ledger.calls { is_on_time(call, today) } { not result.is_restricted() }
  claim every call in @ledger.calls {
    if call.status is :open and call.deadline.due < today { result.is_restricted() }
  }

  claim result.is_restricted() == any call in @ledger.calls {
    (call.status is :open and call.deadline.due < today)
      or restricts_on(today, call, @ledger.calls, policy.restriction, today)
  }

  Standing.on(today, @ledger.calls, policy.restriction)
}

// Opens or cancels calls, given the portfolio's value at today's `prices`. `closing` has just the
// prices that this close gave.
internal fn Account.close(
  edit self,
  closing: Prices,
  prices: Prices,
  valuation: Valuation,
  today: Date,
  deadlines: Deadlines,
  policy: Policy,
) -> Change? {
  proved require @portfolio.is_worth(valuation, prices, policy)
  proved require policy.sets(deadlines.usual, today, false)
  proved require policy.sets(deadlines.urgent, today, true)

  claim follows_close(old @ledger, @ledger, valuation, today, policy)
  claim tells(result, (old @ledger).calls, @ledger.calls)
  claim identical(@portfolio, old @portfolio)
  claim forgets_closed(old @lowest_traded, @lowest_traded, closing)
  claim @is_valued_at(prices, policy)

  @lowest_traded.retain((symbol, _) => not closing.has(symbol))
  @keep_values(valuation, prices, policy)
  shortfall = valuation.shortfall(policy.restore_ratio)
  if valuation.is_below(policy.maintenance_ratio) {
    is_urgent = policy.urgent is some(rule) and valuation.is_below(rule.below_ratio)
    deadline = if is_urgent { deadlines.urgent } else { deadlines.usual }
    :opened(try @ledger.demand(shortfall, today, deadline))
  } else if policy.recovery_cancels_calls and shortfall <= 0 and @ledger.owed() > 0 {
    :canceled(@ledger.cancel_open(today))
  } else {
    none
  }
}

fn Account.keep_values(edit self, at_close: Valuation, prices: Prices, policy: Policy) {
  proved require @portfolio.is_worth(at_close, prices, policy)

  claim @is_valued_at(prices, policy)
  claim identical(self, Account { ..old self, at_close: @at_close, at_lowest: @at_lowest })

  @at_close = at_close
  @at_lowest = if @lowest_traded.is_empty() {
    at_close
  } else {
    @portfolio.value_at_lowest(none, @lowest_traded, prices, policy) catch _ {
      panic("a fall in price can't leave a portfolio without a value")
    }
  }
}

// A trade's price counts until a close gives its security another, and no longer.
pub spec fn forgets_closed(before: Prices, after: Prices, closing: Prices) -> Bool {
  every symbol: Text {
    after.get(symbol) == if closing.has(symbol) { none } else { before.get(symbol) }
  }
}

// Below the maintenance ratio, the open calls grow to the shortfall, and never beyond it.
pub spec fn follows_close(
  before: Ledger,
  after: Ledger,
  value: Valuation,
  today: Date,
  policy: Policy,
) -> Bool {
  if value.is_below(policy.maintenance_ratio) {
    after.unmet() == max(before.unmet(), value.shortfall(policy.restore_ratio))
      and (after == before or opens_one_call(before.calls, after.calls, value, today, policy))
  } else if policy.recovery_cancels_calls and not value.is_below(policy.restore_ratio) {
    after.unmet() == 0 and ends_open_calls(before.calls, after.calls, :canceled(today))
  } else {
    after == before
  }
}

spec fn opens_one_call(
  before: [Call],
  after: [Call],
  value: Valuation,
  today: Date,
  policy: Policy,
) -> Bool {
  is_urgent = policy.urgent is some(rule) and value.is_below(rule.below_ratio)
  after.last() is some(call)
    and after == before + [call]
    and is_new(call, today)
    and policy.sets(call.deadline, today, is_urgent)
}

// The change says just what happened to the calls, and there's none only if nothing did.
pub spec fn tells(change: Change?, before: [Call], after: [Call]) -> Bool {
  match change {
    none => after == before
    some(:opened(call)) => after == before + [call]
    some(:canceled(calls)) => calls.size > 0
      and calls == before.filter(call => call.status is :open)
      and after.size == before.size
      and every at, was in before {
        if was.status is :open { after[at].status is :canceled(_) }
      }
  }
}

// Takes an action, and credits the calls with what it took off the shortfall. So whatever is
// credited is no longer missing, and the next close can't demand it again. If the action leaves no
// loan, there's nothing left to secure, and the calls that are still open end.
internal fn Account.act(
  edit self,
  action: Action,
  today: Date,
  prices: Prices,
  policy: Policy,
) -> Outcome {
  spec was = old self

  proved require @is_valued_at(prices, policy)

  claim @is_valued_at(prices, policy)
  claim if fails { identical(self, was) }
  claim is_oldest_first(was.ledger.calls, @ledger.calls), cancels_nothing(was.ledger, @ledger)
  claim if succeeds { adds_up(was.ledger, @ledger, result) }
  claim if succeeds and action is :deposit(yen) {
    result.credits.sum(credit => credit.yen) == min(yen, was.ledger.unmet())
  }

  // This follows from the last claim, but Book.act's proof is slow without it.
  claim every at, before in was.ledger.calls {
    @ledger.calls.get(at) is some(now)
      and if now.status != before.status and now.credited < now.demanded {
        action is :deposit(_) | :sell(_) | :sell_pledged(_) and @portfolio.cash >= 0
      }
  }

  claim if action is :buy(_) and was.standing(today, policy).is_restricted() { fails }
  claim if action is :buy(_) | :withdraw(_) | :release(_) and was.ledger.unmet() > 0 { fails }
  claim succeeds == was.allows(action, today, prices, policy)
  claim if fails
      and was.portfolio.is_priced(prices, policy)
      and was.portfolio.can_offer(action, prices, policy) {
    fails Refusal.too_large
  }

  claim if succeeds {
    follows_action(was, self, action, result, today, prices, policy)
  }

  if @bar_to(action, today, policy) is some(refusal) { fail refusal }

  at_close = @portfolio.value_after(action, @at_close, prices, policy)
  at_lowest = @lowest_value_after(action, at_close, prices, policy)
  if borrows_too_much(action, at_lowest, policy) { fail Refusal.below_initial_ratio }

  earned = @earned_by(action, at_close, prices, policy)
  had_loan = @portfolio.has_loan()
  @portfolio.settle(action)
  @at_close = at_close
  @at_lowest = at_lowest
  note_low_price(edit @lowest_traded, action, prices)
  settle_calls(edit @ledger, earned, had_loan, @portfolio.has_loan(), today)
}

// Why the client may take no action of this kind today, whatever its amount.
fn Account.bar_to(self, action: Action, today: Date, policy: Policy) -> Refusal? {
  if action is :buy(_) and @standing(today, policy).is_restricted() { return :restricted }
  if not action.meets_calls() and @ledger.owed() > 0 { return :call_is_open }
  none
}

// The last close may be well above the client's own trades, and the firm doesn't lend on the gap.
fn borrows_too_much(action: Action, at_lowest: Valuation, policy: Policy) -> Bool {
  not action.meets_calls() and at_lowest.is_below(policy.initial_ratio)
}

// What an action would leave at the lowest prices, given what it would leave `at_close`.
fn Account.lowest_value_after(
  self,
  action: Action,
  at_close: Valuation,
  prices: Prices,
  policy: Policy,
) -> Valuation {
  proved require @is_valued_at(prices, policy)
  proved require if @portfolio.after(action) returns next {
    next.is_worth(at_close, prices, policy)
  }

  claim if @portfolio.after(action) returns next {
    succeeds and next.is_worth_at_lowest(result, action.trade(), @lowest_traded, prices, policy)
  }

  claim if fails and @portfolio.can_offer(action, prices, policy) { fails Refusal.too_large }

  // With no trade below a close, this one included, every security's lowest price is its close. So
  // the two values are the same, and most actions needn't work out a second.
  if @lowest_traded.is_empty() and trade_below_close(action, prices) is none {
    proof if @portfolio.after(action) returns next {
      lowest_is_at_most_close(next, action.trade(), @lowest_traded, prices, policy)
    }

    return at_close
  }

  @portfolio.lowest_value_after(action, @at_lowest, @lowest_traded, prices, policy)
}

// The credit that an action would earn, given the value that it would leave `at_close`.
fn Account.earned_by(
  self,
  action: Action,
  at_close: Valuation,
  prices: Prices,
  policy: Policy,
) -> Int {
  proved require @is_valued_at(prices, policy)

  still_missing = at_close.shortfall(policy.restore_ratio)
  taken_off = @at_close.shortfall(policy.restore_ratio) - still_missing
  if action is :buy(_) or trade_below_close(action, prices) is none { return taken_off }

  // After a recovery, the calls ask for more than is missing. So far as a sale's loss only undoes
  // that recovery, it's been called for already, and mustn't be taken off the credit too.
  at_own_price = @portfolio.relief_at_own_price(action, @at_close, prices, policy)
  max(taken_off, min(at_own_price, @ledger.owed() - still_missing))
}

fn note_low_price(edit lowest_traded: Prices, action: Action, prices: Prices) {
  claim every symbol: Text {
    lowest_traded.get(symbol)
      == lowest_traded_after(symbol, action.trade(), old lowest_traded, prices)
  }

  // A value that counted the action's own price is still right once that's among the others.
  claim every portfolio: Portfolio {
    every policy: Policy {
      every value: Valuation {
        portfolio.is_worth_at_lowest(value, none, lowest_traded, prices, policy)
          == portfolio.is_worth_at_lowest(value, action.trade(), old lowest_traded, prices, policy)
      }
    }
  } by {
    noted_trade_counts_the_same(
      portfolio,
      action.trade(),
      old lowest_traded,
      lowest_traded,
      prices,
      policy,
    )
  }

  trade = trade_below_close(action, prices) else return
  lowest_traded[trade.symbol] = min(trade.price, lowest_traded.get(trade.symbol) else trade.price)
}

// Credits the calls with what an action earned, and ends the rest if it repaid the loan.
fn settle_calls(
  edit ledger: Ledger,
  earned: Int,
  had_loan: Bool,
  has_loan: Bool,
  today: Date,
) -> Outcome {
  proved require had_loan or ledger.unmet() == 0

  claim is_credited(earned, has_loan, old ledger, ledger, result, today)
  claim adds_up(old ledger, ledger, result)

  // A client who had no loan has no open call to look for.
  prove if not had_loan {
    every call in ledger.calls { call.status is not :open }
  }

  credits = ledger.credit(max(earned, 0), today)
  if has_loan or not had_loan { return Outcome { credits } }

  spec credited = ledger.calls
  repaid = ledger.repay_open(today)
  proof credit_then_repay((old ledger).calls, credited, ledger.calls, credits, earned, today)
  Outcome { credits, repaid }
}

fn trade_below_close(action: Action, prices: Prices) -> read Trade? {
  trade = try action.trade()
  if trade.price < try prices.get(trade.symbol) { trade } else { none }
}

// A deposit or a sale is taken whenever it can be settled and valued. Any other action also has to
// wait until no call is open, and leave the initial ratio at the lowest prices.
pub spec fn Account.allows(
  self,
  action: Action,
  today: Date,
  prices: Prices,
  policy: Policy,
) -> Bool {
  @portfolio.value(prices, policy) returns _
    and @portfolio.after(action) returns next
    and next.value(prices, policy) returns _
    and {
      is_covered = @ledger.unmet() == 0
        and next.value_at_lowest(action.trade(), @lowest_traded, prices, policy) returns value
        and not value.is_below(policy.initial_ratio)
      match action {
        :deposit(_) | :pledge(_) | :sell(_) | :sell_pledged(_) => true
        :withdraw(_) | :release(_) => is_covered
        :buy(_) => is_covered and not @standing(today, policy).is_restricted()
      }
    }
}

// The action is settled, and what it took off the shortfall is shared out among the calls. A sale
// below the last close counts for up to what it took off at its own price, so long as that leaves
// the calls asking for all that's missing at the last close.
pub spec fn follows_action(
  was: Account,
  now: Account,
  action: Action,
  outcome: Outcome,
  today: Date,
  prices: Prices,
  policy: Policy,
) -> Bool {
  was.portfolio.after(action) returns settled
    and identical(now.portfolio, settled)
    and every symbol: Text {
      now.lowest_traded.get(symbol)
        == lowest_traded_after(symbol, action.trade(), was.lowest_traded, prices)
    }
    and was.portfolio.value(prices, policy) returns before
    and now.portfolio.value(prices, policy) returns after
    and {
      ratio = policy.restore_ratio
      taken_off = before.shortfall(ratio) - after.shortfall(ratio)
      if action is :sell(trade) | :sell_pledged(trade)
          and prices.get(trade.symbol) is some(last)
          and trade.price < last {
        was.portfolio.value_at_trade(trade, prices, policy) returns unsold
          and now.portfolio.value_at_trade(trade, prices, policy) returns sold
          and {
            at_own_price = unsold.shortfall(ratio) - sold.shortfall(ratio)
            most = was.ledger.unmet() - after.shortfall(ratio)
            amount = max(taken_off, min(at_own_price, most))
            is_credited(amount, settled.has_loan(), was.ledger, now.ledger, outcome, today)
          }
      } else {
        is_credited(taken_off, settled.has_loan(), was.ledger, now.ledger, outcome, today)
      }
    }
}

spec fn is_credited(
  amount: Int,
  leaves_loan: Bool,
  was: Ledger,
  now: Ledger,
  outcome: Outcome,
  today: Date,
) -> Bool {
  if_unmet: Status = if leaves_loan { :open } else { :repaid(today) }
  outcome.credits.sum(credit => credit.yen) == min(max(amount, 0), was.unmet())
    and shares_out(was.calls, now.calls, amount, today, if_unmet)
    and itemizes(outcome.credits, was.calls, now.calls)
    and lists_repaid(outcome.repaid, was.calls, now.calls)
}

// The credits come to exactly what the calls have gained. With what repayment left unmet, they come
// to what's no longer owed.
pub spec fn adds_up(before: Ledger, after: Ledger, outcome: Outcome) -> Bool {
  total = outcome.credits.sum(credit => credit.yen)
  after.credited() == before.credited() + total
    and after.unmet() == before.unmet() - total - outcome.repaid.sum(call => call.owed())
}
