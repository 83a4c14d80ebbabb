import ./money { Price }
import ./samples { auto_at, january, lot, sample_policy, trade }

const forgiving = Policy { ..sample_policy, recovery_cancels_calls: true }

fn Account.close_at(edit self, day: Int, price: Price, policy: Policy = sample_policy) {
  deadlines = policy.deadlines(january(day)) else panic("2027 is in the calendar")
  prices = auto_at(price)
  _ = @close(prices, prices, @portfolio.value(prices, policy), january(day), deadlines, policy)
}

// Returns the amounts that were credited. The last close needn't be one that the account has seen.
fn Account.act_at(edit self, day: Int, last_close: Price, action: Action) -> List<Int> {
  prices = auto_at(last_close)
  @keep_values(@portfolio.value(prices, sample_policy), prices, sample_policy)
  @act(action, january(day), prices, sample_policy).credits.map(credit => Int(credit.yen))
}

// 1,000 shares at 1,000 yen, with a loan of 600,000.
fn invested() -> Account {
  var account = Account()
  _ = account.act_at(4, 1000, :deposit(400_000))
  _ = account.act_at(4, 1000, :buy(trade("AUTO", 1000, 1000)))
  account
}

// Owes 75,000 yen by the 7th, and 35,000 by the 8th.
fn with_two_open_calls() -> Account {
  var account = invested()
  account.close_at(4, 750)
  account.close_at(5, 700)
  account
}

test "a call opens only below the maintenance ratio, and asks for the restore ratio" {
  var account = invested()
  account.close_at(4, 800)
  expect account.ledger.calls.is_empty()
  account.close_at(5, 799.999)
  expect account.ledger.owed() == 40_001
}

test "a price that falls, recovers and falls back is called for once" {
  var account = with_two_open_calls()
  for price in [700, 1000, 700] { account.close_at(6, Price.units(price * 10_000)) }
  expect account.ledger.calls.map(call => call.owed()) == [75_000, 35_000]
}

test "a full recovery cancels the calls if the policy says so, and a partial one doesn't" {
  var account = with_two_open_calls()
  account.close_at(6, 857, forgiving)
  expect account.ledger.owed() == 110_000
  account.close_at(7, 857.143, forgiving)
  expect account.ledger.calls.all(call => call.status == :canceled(january(7)))
}

test "a call below the urgent ratio is due sooner" {
  var account = with_two_open_calls()
  account.close_at(5, 650)
  expect account.ledger.calls.map(call => call.deadline.due.day) == [7, 8, 6]
}

test "each way to meet a call is credited with what it takes off the shortfall" {
  var account = with_two_open_calls()
  expect account.act_at(6, 700, :deposit(10_000)) == [10_000]
  expect account.act_at(6, 700, :pledge(lot("BANK", 100))) == [40_000]
  expect account.act_at(6, 700, :sell_pledged(trade("BANK", 100, 500))) == [10_000]
  expect account.act_at(6, 700, :sell(trade("AUTO", 100, 700))) == [15_000, 6000]
  expect account.act_at(6, 700, :sell(trade("AUTO", 100, 690))) == [20_000]
  account.close_at(6, 700)
  expect account.ledger.calls.map(call => call.owed()) == [0, 9000]
}

test "a sale at a ruinous price earns no credit, and only the new loss is called" {
  var account = with_two_open_calls()
  expect account.act_at(6, 700, :sell(trade("AUTO", 1000, 400))).is_empty()
  account.close_at(6, 400)
  expect account.ledger.calls.map(call => call.owed()) == [75_000, 35_000, 90_000]
}

test "a sale meets its call even if the price rose and fell back in between" {
  var account = invested()
  account.close_at(4, 750)
  rebound: Price = each(750, 800, 1100)
  account.close_at(5, rebound)
  expect account.act_at(6, rebound, :sell(trade("AUTO", 334, 750))) == [75_000]
}

test "after a recovery, a sale is worth no more than at its own price, and a new loss counts" {
  var account = with_two_open_calls()
  account.close_at(6, 701)
  expect account.act_at(7, 701, :sell(trade("AUTO", 100, 700))) == [21_000]

  // The 900 shares that are left have recovered by 630 yen, which covers that much of 1,400.
  expect account.act_at(7, 701, :sell(trade("AUTO", 100, 681))) == [20_430 - 1400 + 630]
}

test "nothing can be bought or taken out during a call, so it can't be met by a round trip" {
  var account = with_two_open_calls()
  _ = account.act_at(6, 2000, :pledge(lot("BANK", 1)))
  action =
    each(Action.withdraw(1), Action.release(lot("BANK", 1)), Action.buy(trade("AUTO", 1, 2000)))
  expect account.act_at(6, 2000, action) fails :call_is_open
}

test "a restricted client can sell and withdraw, but can't buy until the restriction ends" {
  var account = with_two_open_calls()
  _ = account.act_at(11, 700, :deposit(1_000_000))
  expect account.act_at(15, 700, :buy(trade("AUTO", 1, 700))) fails :restricted
  _ = account.act_at(15, 700, :sell(trade("AUTO", 1, 700)))
  _ = account.act_at(15, 700, :withdraw(1))
  _ = account.act_at(16, 700, :buy(trade("AUTO", 1, 700)))
}

test "a purchase or a withdrawal has to leave the initial ratio" {
  var account = invested()
  expect account.act_at(4, 1000, :withdraw(1)) fails :below_initial_ratio
  expect account.act_at(4, 1000, :buy(trade("AUTO", 1, 1000))) fails :below_initial_ratio
  expect account == invested()
}

test "shares that have fallen since the close don't pay for themselves" {
  var account = Account()
  expect account.act_at(4, 1000, :buy(trade("AUTO", 1000, 500))) fails :below_initial_ratio
}

test "the lower of what was paid and what a sale fetched outlasts the shares" {
  // A sale at 100 leaves 98,400 yen in cash, and 60% of 100 shares at 100 may be borrowed. One at
  // 950 leaves 100,100 yen, and the shares count at the 900 that was paid.
  (fetched, most): (Price, Int) = each((100, 104_400), (950, 154_100))
  var account = Account()
  _ = account.act_at(4, 1000, :deposit(200_000))
  _ = account.act_at(4, 1000, :buy(trade("AUTO", 2, 900)))
  _ = account.act_at(4, 1000, :sell(trade("AUTO", 2, fetched)))
  _ = account.act_at(4, 1000, :buy(trade("AUTO", 100, 1000)))
  expect account.act_at(4, 1000, :withdraw(most + 1)) fails :below_initial_ratio
  _ = account.act_at(4, 1000, :withdraw(most))
}

test "a purchase above the last close is valued at that close" {
  var account = Account()
  _ = account.act_at(4, 1000, :deposit(499))
  expect account.act_at(4, 1000, :buy(trade("AUTO", 1, 1100))) fails :below_initial_ratio
  _ = account.act_at(4, 1000, :buy(trade("AUTO", 1, 1099)))
}

// Still owes 189,000 yen of a call, though the loan is down to 700 yen.
fn left_with_small_loan() -> Account {
  var account = invested()
  account.close_at(4, 280)
  _ = account.act_at(5, 1000, :deposit(50_300))
  _ = account.act_at(5, 1000, :sell(trade("AUTO", 549, 1000)))
  account
}

test "a call stays open until the loan's last yen, and then ends whatever positions remain" {
  var account = left_with_small_loan()
  _ = account.act_at(6, 1000, :deposit(699))
  expect account.ledger.owed() == 188_301
  expect account.act_at(6, 1000, :deposit(1)) == [1]
  expect account.ledger.calls.map(call => call.status) == [:repaid(january(6))]
  account.close_at(6, 0)
  expect account.ledger.owed() == 0
}

test "a sale that earns no credit can end a call by repayment, under any policy" {
  var account = left_with_small_loan()
  policy = Policy {
    ..each(sample_policy, forgiving),
    collateral_discounts: Map.of_pairs([("BANK", 0)]),
  }

  _ = account.act(:pledge(lot("BANK", 2)), january(6), auto_at(1000), policy)
  outcome = account.act(:sell_pledged(trade("BANK", 2, 500)), january(6), auto_at(1000), policy)
  expect outcome.credits.is_empty() and outcome.repaid.map(call => call.owed()) == [188_000]
  expect account.ledger.calls.map(call => (call.credited, call.status))
    == [(216_000, :repaid(january(6)))]
}
