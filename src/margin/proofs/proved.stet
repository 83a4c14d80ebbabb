// Steps in the proofs of the rules that span several calls.
part of proved

// Takes an action, which brings the call at this position nearer to being met, or ends it.
fn pay_toward(edit book: Book, client: Str, action: Action, at: Int) {
  spec before = calls_of(old book, client)
  spec portfolio = account_of(old book, client).portfolio
  spec relief = portfolio.relief(action, (old book).prices, (old book).policy)

  proved require 0 <= at < calls_of(book, client).size
    and calls_of(book, client)[at].status is :open
  proved require account_of(book, client).portfolio.can_offer(action, book.prices, book.policy)
  proved require is_at_close(action, book.prices) and not trades_any(action, book.halted)

  claim if fails { fails Refusal.too_large }
  claim book.today == (old book).today and identical(book.halted, (old book).halted)
  claim identical(book.prices, (old book).prices) and identical(book.policy, (old book).policy)
  claim if succeeds {
    portfolio.after(action) returns next and identical(account_of(book, client).portfolio, next)
  }

  claim if succeeds {
    now = account_of(book, client)
    now.portfolio.cash == portfolio.cash + cash_paid_in(action)
      and if now.portfolio.has_loan() {
        comes_nearer(before, now.ledger.calls, relief, at, book.today)
      } else {
        is_settled_on(book.today, now.ledger.calls, at)
      }
  }

  proof relief_is_exact(portfolio, action, book.prices, book.policy)
  _ = book.act(client, action)
  prove portfolio.after(action) returns next and identical(account_of(book, client).portfolio, next)
  proof if account_of(book, client).portfolio.has_loan() {
    needed_falls(before, calls_of(book, client), relief, at, book.today)
  }
}

// Takes the steps before a plan's last, which leave the call at this position open.
fn record_short(edit book: Book, client: Str, steps: [Action], at: Int) {
  spec was = old book

  proved require 0 <= at < calls_of(book, client).size
    and calls_of(book, client)[at].status is :open
  proved require fall_short(
    steps,
    needed_for(calls_of(book, client), at),
    account_of(book, client).portfolio,
    book.prices,
    book.policy,
    book.halted,
  )
  proved require trade_none(steps, book.halted)

  claim if fails { fails Refusal.too_large }
  claim if succeeds { is_partway(was, book, client, steps, at) }

  for done, step in steps {
    invariant is_partway(was, book, client, steps[..done], at)

    proof relief_is_exact(account_of(book, client).portfolio, step, book.prices, book.policy)
    pay_toward(edit book, client, step, at)
  }
}

spec fn is_partway(was: Book, now: Book, client: Str, steps: [Action], at: Int) -> Bool {
  first = account_of(was, client).portfolio
  portfolio = account_of(now, client).portfolio
  now.today == was.today
    and identical(now.prices, was.prices)
    and identical(now.policy, was.policy)
    and identical(now.halted, was.halted)
    and identical(after_steps(steps, first), portfolio)
    and 0 <= at < calls_of(was, client).size
    and at < calls_of(now, client).size
    and calls_of(now, client)[at].status is :open
    and needed_for(calls_of(now, client), at)
      == needed_now(needed_for(calls_of(was, client), at), first, portfolio, was.prices, was.policy)
}

spec fn needed_for(calls: [Call], at: Int) -> Int {
  require 0 <= at < calls.size

  calls[..at + 1].sum(call => call.owed())
}

spec fn comes_nearer(before: [Call], after: [Call], amount: Int, at: Int, today: Date) -> Bool {
  0 <= at < before.size
    and after.size == before.size
    and if amount >= needed_for(before, at) {
      is_settled_on(today, after, at)
    } else {
      after[at].status is :open and needed_for(after, at) == needed_for(before, at) - max(amount, 0)
    }
}

proof fn needed_falls(before: [Call], after: [Call], amount: Int, at: Int, today: Date) {
  require shares_out(before, after, amount, today, :open), 0 <= at < before.size
  require before[at].status is :open,
    every call in before {
      if call.status is :open { call.owed() > 0 }
    }

  claim comes_nearer(before, after, amount, at, today)

  owed_falls(before, after, amount, at + 1, today)
}

proof fn owed_falls(before: [Call], after: [Call], amount: Int, count: Int, today: Date) {
  require shares_out(before, after, amount, today, :open), 0 <= count <= before.size

  claim after[..count].sum(call => call.owed())
    == max(before[..count].sum(call => call.owed()) - max(amount, 0), 0)

  if count > 0 { owed_falls(before, after, amount, count - 1, today) }
}

proof fn change_is_never_idle(change: Change, calls: [Call]) {
  claim not tells(change, calls, calls)
}
