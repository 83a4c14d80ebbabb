// The library's entry point: every client's account, under one policy and one set of prices.
// It reads no clock and no files, so the caller says what day it is.
import time { Date }
import ./account {
  Account, Change, Outcome, adds_up, follows_action, follows_close, forgets_closed, tells,
}
import ./actions { Action, Refusal, trades_any }
import ./calls { cancels_nothing, dates_each_end, is_oldest_first }
import ./policy { Policy }
import ./portfolio { Prices, Valuation }

pub type Book {
  pub readonly policy: Policy,
  pub readonly today: Date,
  pub readonly prices: Prices = Map(),
  pub readonly halted: Set<Text> = Set(),  // The securities that nobody may buy or sell.
  pub readonly accounts: Map<Text, Account> = Map(),
}
  claim every method { @today >= old @today and identical(@policy, old @policy) }
  // Every call has one of the policy's deadlines, counted from the day that it opened.
  claim every _, account in @accounts { has_policy_deadlines(account, @policy) }
  // Every account has a value, which it keeps, so there's always a statement for it.
  claim every _, account in @accounts { account.is_valued_at(@prices, @policy) }
  // No account is lost, and the date on a call that has ended is the day that it happened.
  claim every method {
    every client, was in old @accounts {
      @accounts.get(client) is some(now)
        and dates_each_end(was.ledger.calls, now.ledger.calls, @today)
    }
  }

spec fn has_policy_deadlines(account: Account, policy: Policy) -> Bool {
  every call in account.ledger.calls {
    policy.sets(call.deadline, call.opened, false) or policy.sets(call.deadline, call.opened, true)
  }
}

// What a close did to one client's calls.
pub data Notice { client: Text, change: Change }

pub type Problem = date_is_before(Date) | calendar_ends | account_too_large(Text)

Problem is Shown {
  fn text(self) -> Text {
    match self {
      :date_is_before(today) => "the date is before {today}"
      :calendar_ends => "a deadline would be after the year 9999"
      :account_too_large(client) => "the account of {client} would be worth over 10^18 yen"
    }
  }
}

pub fn Book.new(take policy: Policy, today: Date) -> Book { Book { policy, today } }

// Moves to a later day. Calls become overdue by this alone.
pub fn Book.advance_to(edit self, date: Date) {
  claim fails == (date < old @today)
  claim identical(self, Book { ..old self, today: if fails { old @today } else { date } })

  if date < @today { fail Problem.date_is_before(@today) }
  @today = date
}

// Refuses every purchase and sale of a security, until it's resumed. It needn't have a price.
pub fn Book.halt(edit self, symbol: Str) {
  claim every one: Text {
    @halted.has(one) == (one == symbol or (old @halted).has(one))
  }

  claim identical(self, Book { ..old self, halted: @halted })

  @halted.add(symbol)
}

// Lifts the halt on a security, if there is one.
pub fn Book.resume(edit self, symbol: Str) {
  claim every one: Text {
    @halted.has(one) == (one != symbol and (old @halted).has(one))
  }

  claim identical(self, Book { ..old self, halted: @halted })

  @halted.swap_remove(symbol)
}

// Takes today's closing prices, and reviews every account. A security that's left out keeps its
// last price.
pub fn Book.close(edit self, closing: Prices) -> List<Notice> {
  claim if fails { identical(self, old self) }
  claim @today == old @today, @accounts.keys() == (old @accounts).keys()
  claim identical(@halted, old @halted)
  claim if succeeds {
    every symbol: Text {
      @prices.get(symbol) == (closing.get(symbol) else (old @prices).get(symbol))
    }
  }

  claim if succeeds {
    every client, was in old @accounts {
      @accounts.get(client) is some(now)
        and identical(now.portfolio, was.portfolio)
        and was.portfolio.value(@prices, @policy) returns value
        and follows_close(was.ledger, now.ledger, value, @today, @policy)
        and forgets_closed(was.lowest_traded, now.lowest_traded, closing)
    }
  }

  claim if succeeds { notifies(result, old @accounts, @accounts) }
  claim succeeds
    == (@policy.deadlines(@today) is not none and every _, was in old @accounts {
      was.portfolio.is_within_limit(updated(old @prices, closing), @policy)
    })

  deadlines = @policy.deadlines(@today) else fail Problem.calendar_ends
  prices = updated(@prices, closing)

  // Every account is valued before any is changed, so that a failure changes nothing.
  valuations = value_accounts(@accounts, prices, @policy)
  @prices = prices
  spec before = @accounts

  var notices = List<Notice>()
  for at, valuation in valuations {
    invariant every i in 0..at {
      follows_close(
        before.value_at(i).ledger,
        @accounts.value_at(i).ledger,
        valuations[i],
        @today,
        @policy,
      )
    }

    invariant every i in 0..at {
      forgets_closed(before.value_at(i).lowest_traded, @accounts.value_at(i).lowest_traded, closing)
    }

    invariant every i in 0..before.size {
      identical(before.value_at(i).portfolio, @accounts.value_at(i).portfolio)
    }

    invariant every i in 0..at { @accounts.value_at(i).is_valued_at(@prices, @policy) }
    invariant notifies(notices, before, @accounts)
    invariant every notice in notices {
      any i in 0..at { before.key_at(i) == notice.client }
    }

    edit account = @accounts.value_at(at)
    change = account.close(closing, @prices, valuation, @today, deadlines, @policy) else continue
    notices.push(Notice { client: @accounts.key_at(at), change })
  }

  notices
}

internal fn updated(last: Prices, closing: Prices) -> Prices {
  claim every symbol: Text {
    result.get(symbol) == (closing.get(symbol) else last.get(symbol))
  }

  var prices = copy last
  for symbol, price in closing { prices[symbol] = price }
  prices
}

// Each client whose calls changed has one notice, which tells how, and nobody else has any.
spec fn notifies(notices: [Notice], before: Map<Text, Account>, after: Map<Text, Account>) -> Bool {
  every notice in notices {
    before.get(notice.client) is some(was)
      and after.get(notice.client) is some(now)
      and tells(notice.change, was.ledger.calls, now.ledger.calls)
  }
    and every client, was in before {
      after.get(client) is some(now)
        and (now.ledger == was.ledger or any notice in notices { notice.client == client })
    }
    and every later, notice in notices {
      every earlier in 0..later { notices[earlier].client != notice.client }
    }
}

fn value_accounts(accounts: Map<Text, Account>, prices: Prices, policy: Policy) -> List<Valuation> {
  proved require every _, account in accounts { account.portfolio.is_priced(prices, policy) }

  claim succeeds
    == every _, account in accounts { account.portfolio.is_within_limit(prices, policy) }
  claim if succeeds {
    result.size == accounts.size and every at, value in result {
      accounts.value_at(at).portfolio.value(prices, policy) returns found and found == value
    }
  }

  accounts.map((client, account) => account.portfolio.value(prices, policy) catch refusal {
    if refusal is :too_large { fail Problem.account_too_large(client) }
    panic("an account only takes securities that can be valued")
  })
}

// Takes a client's action today, and returns what it credited and which calls it ended by
// repayment. A client's first action opens their account. Fails with a Refusal, and then changes
// nothing.
pub fn Book.act(edit self, client: Str, action: Action) -> Outcome {
  spec was_or_new = (old @accounts).get(client) else Account()
  spec is_halted = trades_any(action, old @halted)

  claim if fails { identical(self, old self) }
  claim every other: Text {
    other == client or identical(@accounts.get(other), (old @accounts).get(other))
  }

  claim if succeeds and (old @accounts).get(client) is some(was) {
    @accounts.get(client) is some(now)
      and adds_up(was.ledger, now.ledger, result)
      and is_oldest_first(was.ledger.calls, now.ledger.calls)
      and cancels_nothing(was.ledger, now.ledger)
      and if action is :deposit(yen) {
        result.credits.sum(credit => credit.yen) == min(yen, was.ledger.unmet())
      }
  }

  // Only a deposit or a sale that leaves no loan ends a call that isn't met.
  claim every at, was in was_or_new.ledger.calls {
    @accounts.get(client) is some(account)
      and account.ledger.calls.get(at) is some(now)
      and if now.status != was.status and now.credited < now.demanded {
        action is :deposit(_) | :sell(_) | :sell_pledged(_) and account.portfolio.cash >= 0
      }
  }

  claim identical(self, Book { ..old self, accounts: @accounts })
  claim if is_halted { fails Refusal.halted }
  claim succeeds == (not is_halted and was_or_new.allows(action, @today, @prices, @policy))
  claim if fails and not is_halted and was_or_new.portfolio.can_offer(action, @prices, @policy) {
    fails Refusal.too_large
  }

  claim if succeeds {
    @accounts.get(client) is some(now)
      and follows_action(was_or_new, now, action, result, @today, @prices, @policy)
  }

  claim if action is :buy(_) and (old @accounts).get(client) is some(was) {
    if was.standing(@today, @policy).is_restricted() { fails }
  }

  if action.trade() is some(trade) and @halted.has(trade.symbol) { fail Refusal.halted }

  if edit @accounts.get(client) is some(account) {
    return account.act(action, @today, @prices, @policy)
  }

  var opened = Account()
  outcome = opened.act(action, @today, @prices, @policy)
  @accounts[client] = opened
  outcome
}
