// Rules that span several calls of the library. Nothing runs these: each makes the calls that a
// back office would, on any book, and its claim is that the rule held.
part proofs/proved

import time { Date }
import ./account { Account, Change, forgets_closed, tells }
import ./actions { Action, Refusal, Trade, trade_none, trades_any }
import ./book { Book, updated }
import ./calls { Call, shares_out }
import ./money { PositiveShares }
import ./plans { plans }
import ./portfolio {
  Portfolio, Prices, cash_paid_in, covered_at_higher_prices, held, is_market_at,
  lower_prices_leave_more_missing, lowest_traded_after, relief_is_exact, same_prices_same_value,
}
import ./report { statement }
import ./selling { after_steps, fall_short, needed_now }
import ./ways { is_at_close }

// What a client is credited with isn't called for again. After any actions, and a close on that or
// a later day at unchanged prices, what they've paid and what they still owe come to no more than
// was called for or missing at first, plus whatever the actions themselves added to the shortfall.
pub fn credit_is_not_called_again(
  take book: Book,
  client: Str,
  actions: [Action],
  later: Date,
  closing: Prices,
) -> ProofOnly<Bool> {
  proved require repeats_prices(closing, book)
  claim result

  spec at_first = max(owed(book, client), shortfall(book, client))
  spec var paid = 0
  spec var added = 0
  for action in actions {
    invariant paid + max(owed(book, client), shortfall(book, client)) <= at_first + added

    spec before = shortfall(book, client)
    spec was_owed = owed(book, client)
    outcome = book.act(client, action) catch _ { continue }
    spec credited = outcome.credits.sum(credit => credit.yen)
    prove 0 <= owed(book, client) <= was_owed - credited
    prove credited <= max(before, was_owed) - shortfall(book, client) or credited == 0
    spec paid += credited
    spec added += max(shortfall(book, client) - before, 0)
  }

  book.advance_to(later) catch _ { return proof_only(later < book.today) }
  spec unclosed = book
  _ = book.close(closing) catch _ { return proof_only(true) }
  proof same_prices_same_value(
    account_of(book, client).portfolio,
    unclosed.prices,
    book.prices,
    book.policy,
  )
  proof_only(paid + owed(book, client) <= at_first + added)
}

// A fall in price that's been called for isn't charged to a sale as well, whatever the closes in
// between were. At the price that a sale fetched, take what was called for or missing. Afterward,
// the calls ask for no more than the sale left of that.
pub fn called_fall_is_not_charged_again(
  take book: Book,
  client: Str,
  sale: Action,
  market: Prices,
) -> ProofOnly<Bool> {
  proved require sale is :sell(trade) | :sell_pledged(trade)
    and is_market_at(trade, market, book.prices)
    and book.prices.get(trade.symbol) is some(last)
    and trade.price <= last
  claim result

  spec missing = account_of(book, client).portfolio.missing(market, book.policy)
  spec at_first = max(owed(book, client), missing)
  spec was = account_of(book, client)
  outcome = book.act(client, sale) catch _ { return proof_only(true) }
  spec paid = outcome.credits.sum(credit => credit.yen)
  prove 0 <= owed(book, client) <= was.ledger.unmet() - paid
  proof lower_prices_leave_more_missing(
    account_of(book, client).portfolio,
    market,
    book.prices,
    book.policy,
  )
  spec made_good = missing - account_of(book, client).portfolio.missing(market, book.policy)
  spec ratio = book.policy.restore_ratio
  prove if sale is :sell(trade) | :sell_pledged(trade)
      and was.portfolio.value_at_trade(trade, book.prices, book.policy) returns unsold
      and account_of(book, client).portfolio
        .value_at_trade(trade, book.prices, book.policy) returns sold {
    made_good == unsold.shortfall(ratio) - sold.shortfall(ratio)
  }

  proof if sale is :sell(trade) | :sell_pledged(trade)
      and book.prices.get(trade.symbol) == trade.price {
    same_prices_same_value(was.portfolio, market, book.prices, book.policy)
  }

  prove paid >= min(made_good, was.ledger.unmet() - max(shortfall(book, client), 0))
  proof_only(owed(book, client) <= max(at_first - made_good, 0))
}

// A second close at unchanged prices, on that or a later day, does nothing to any call.
pub fn second_close_asks_nothing(
  take book: Book,
  first: Prices,
  later: Date,
  second: Prices,
) -> ProofOnly<Bool> {
  claim result

  _ = book.close(first) catch _ { return proof_only(true) }
  book.advance_to(later) catch _ { return proof_only(later < book.today) }
  spec closed = book
  notices = book.close(second) catch _ { return proof_only(true) }
  prove if repeats_prices(second, closed) {
    every client, was in closed.accounts {
      book.accounts.get(client) is some(now) and now.ledger.calls == was.ledger.calls
    }
  } by {
    prove every client, was in closed.accounts {
      book.accounts.get(client) is some(now) and now.ledger.calls == was.ledger.calls
    } by {
      same_prices_same_value(was.portfolio, closed.prices, book.prices, book.policy)
    }
  }

  proof if notices.size > 0 {
    change_is_never_idle(notices[0].change, account_of(closed, notices[0].client).ledger.calls)
  }

  proof_only(if repeats_prices(second, closed) { notices.is_empty() })
}

pub type Step =
  | advance_to(Date)
  | close(Prices)
  | halt(Text)
  | resume(Text)
  | act(client: Text, action: Action)

// The firm lends nothing against a value that the client's own trades belie. Whatever the back
// office and the clients do, each purchase, withdrawal or release that's accepted leaves the
// initial ratio even if every security is worth only the least that the client has bought or sold
// it for since its last close.
pub fn paper_gain_is_not_lent_on(take book: Book, client: Str, steps: [Step]) -> ProofOnly<Bool> {
  claim result

  var lowest = copy book.prices
  for step in steps {
    invariant is_valued_no_higher(lowest, account_of(book, client).lowest_traded, book.prices)

    spec lowest_traded = account_of(book, client).lowest_traded
    match step {
      :advance_to(date) => book.advance_to(date) catch _ {}
      :close(closing) => {
        _ = book.close(closing) catch _ { continue }
        prove forgets_closed(lowest_traded, account_of(book, client).lowest_traded, closing)
        lowest = updated(lowest, closing)
      }
      :halt(symbol) => book.halt(symbol)
      :resume(symbol) => book.resume(symbol)
      :act(who, action) => {
        _ = book.act(who, action) catch _ { continue }
        if who != client { continue }
        prove every symbol: Text {
          account_of(book, client).lowest_traded.get(symbol)
            == lowest_traded_after(symbol, action.trade(), lowest_traded, book.prices)
        }

        if action is :buy(trade) | :sell(trade) | :sell_pledged(trade)
            and lowest.get(trade.symbol) is some(least) {
          lowest[trade.symbol] = min(least, trade.price)
        }

        if action is not :buy(_) | :withdraw(_) | :release(_) { continue }
        proof covered_at_higher_prices(
          account_of(book, client).portfolio,
          action.trade(),
          lowest_traded,
          lowest,
          book.prices,
          book.policy,
        )
        value = book.accounts[client].portfolio.value(lowest, book.policy) catch _ {
          return proof_only(false)
        }

        if value.is_below(book.policy.initial_ratio) { return proof_only(false) }
      }
    }
  }

  proof_only(true)
}

// Once a security is halted, nobody's position in it changes and no pledged share of it turns into
// cash, whatever the back office and the clients do short of resuming it.
pub fn halted_shares_stay_put(
  take book: Book,
  symbol: Str,
  client: Str,
  steps: [Step],
) -> ProofOnly<Bool> {
  claim result

  book.halt(symbol)
  spec var has_held = true
  for step in steps {
    invariant book.halted.has(symbol) and has_held

    spec was = account_of(book, client).portfolio
    match step {
      :advance_to(date) => book.advance_to(date) catch _ {}
      :close(closing) => _ = book.close(closing) catch _ {}
      :halt(other) => book.halt(other)
      :resume(other) => if other != symbol { book.resume(other) }
      :act(who, action) => _ = book.act(who, action) catch _ {}
    }

    spec has_held = has_held and is_untraded(symbol, was, account_of(book, client).portfolio)
  }

  proof_only(has_held)
}

spec fn is_untraded(symbol: Str, was: Portfolio, now: Portfolio) -> Bool {
  held(now.positions, symbol) == held(was.positions, symbol)
    and (held(now.pledged, symbol) == held(was.pledged, symbol) or now.cash == was.cash)
}

// A client who takes any way in their statement has met or ended that call today, and every older
// one. It can't be refused, unless it would take an amount past 10^18 yen.
pub fn reported_way_meets_the_call(
  take book: Book,
  client: Str,
  which_call: Int,
  which_way: Int,
) -> ProofOnly<Bool> {
  claim result

  found = statement(book, client) else return proof_only(not book.accounts.has(client))
  open = found.open_calls.get(which_call) else return proof_only(true)
  way = open.ways.get(which_way) else return proof_only(true)
  at = open.call.number - 1
  pay_toward(edit book, client, way[0], at) catch refusal {
    return proof_only(refusal is :too_large)
  }

  if way.size > 1 {
    pay_toward(edit book, client, way[1], at) catch refusal {
      return proof_only(refusal is :too_large)
    }
  }

  proof_only(way.size <= 2 and is_settled_on(book.today, calls_of(book, client), at))
}

// A client whose plan is recorded has met or ended its newest call today, and every older one. That
// call is still open before the last step. No step is refused, unless it would take an amount past
// 10^18 yen.
pub fn recorded_plan_meets_its_calls(take book: Book, client: Str, which: Int) -> ProofOnly<Bool> {
  claim result

  found = plans(book, client) else return proof_only(not book.accounts.has(client))
  plan = found.get(which) else return proof_only(true)
  last = plan.steps.last() else return proof_only(false)
  at = plan.through_call - 1
  record_short(edit book, client, plan.steps[..plan.steps.size - 1], at) catch refusal {
    return proof_only(refusal is :too_large)
  }

  spec was_open = calls_of(book, client)[at].status is :open
  pay_toward(edit book, client, last, at) catch refusal { return proof_only(refusal is :too_large) }
  proof_only(was_open and is_settled_on(book.today, calls_of(book, client), at))
}

// With fewer lots in a plan's last sale, or a smaller deposit at its end, its call stays open.
pub fn plan_has_nothing_to_spare(
  take book: Book,
  client: Str,
  which: Int,
  amount: PositiveShares,
) -> ProofOnly<Bool> {
  claim result

  found = plans(book, client) else return proof_only(not book.accounts.has(client))
  plan = found.get(which) else return proof_only(true)
  last = plan.steps.last() else return proof_only(false)
  less: Action = match last {
    :sell(trade) if is_fewer_lots(amount, trade, book) => :sell(Trade { ..trade, shares: amount })
    :sell_pledged(trade) if is_fewer_lots(amount, trade, book) =>
      :sell_pledged(Trade { ..trade, shares: amount })
    :deposit(yen) if amount < yen => :deposit(amount)
    else => return proof_only(true)
  }

  at = plan.through_call - 1
  record_short(edit book, client, plan.steps[..plan.steps.size - 1], at) catch refusal {
    return proof_only(refusal is :too_large)
  }

  pay_toward(edit book, client, less, at) catch refusal { return proof_only(refusal is :too_large) }
  proof_only(calls_of(book, client)[at].status is :open)
}

fn is_fewer_lots(shares: Int, trade: Trade, book: Book) -> Bool {
  shares < trade.shares and shares % book.policy.board_lot_of(trade.symbol) == 0
}

spec fn is_settled_on(day: Date, calls: [Call], at: Int) -> Bool {
  0 <= at < calls.size
    and (calls[at].status == :met(day) or calls[at].status == :repaid(day))
    and every older in 0..at { calls[older].status is not :open }
}

// `lowest` has each priced security at no less than the account does, and no more than its close.
spec fn is_valued_no_higher(lowest: Prices, lowest_traded: Prices, prices: Prices) -> Bool {
  every symbol: Text {
    if prices.get(symbol) is some(last) {
      lowest.get(symbol) is some(least)
        and min(last, lowest_traded.get(symbol) else last) <= least <= last
    } else {
      not lowest.has(symbol)
    }
  }
}

spec fn repeats_prices(closing: Prices, book: Book) -> Bool {
  every symbol, price in closing { book.prices.get(symbol) == price }
}

spec fn account_of(book: Book, client: Str) -> Account { book.accounts.get(client) else Account() }
spec fn calls_of(book: Book, client: Str) -> [Call] { account_of(book, client).ledger.calls }
spec fn owed(book: Book, client: Str) -> Int { account_of(book, client).ledger.unmet() }

spec fn shortfall(book: Book, client: Str) -> Int {
  account_of(book, client).portfolio.missing(book.prices, book.policy)
}
