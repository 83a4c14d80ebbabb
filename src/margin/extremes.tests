// Runs a book at every size up to the limits of its types, where the model's sums would overflow.
import random
import ./actions { Action }
import ./book { Book }
import ./money { Price, Ratio, max_yen }
import ./plans { plans }
import ./policy { Policy }
import ./report { Statement, statement }
import ./samples { january, lot, sample_policy, trade }

const symbols: [Str; 2] = ["AUTO", "BANK"]

// From 1 to `most`. Each number of digits is likely, and so is each end.
fn any_size(most: Int, edit rng: random.Rng) -> Int {
  match rng.below(8) {
    0 => most
    1 => 1
    else => 1 + rng.below(min(most, Int(10).pow(rng.below(19))))
  }
}

fn any_ratio(edit rng: random.Rng) -> Ratio {
  Ratio.units([0, 1, 9999, 10_000, rng.below(10_001)][rng.below(5)])
}

fn any_price(edit rng: random.Rng) -> Price { Price.units(any_size(Int.max_value(), edit rng) - 1) }

fn any_policy(edit rng: random.Rng) -> Policy {
  ratios = List.filled_by(3, _ => any_ratio(edit rng)).sorted()
  Policy {
    ..sample_policy,
    maintenance_ratio: ratios[0],
    restore_ratio: ratios[1],
    initial_ratio: ratios[2],
    collateral_discounts: Map.of_pairs([
      ("AUTO", any_ratio(edit rng)),
      ("BANK", any_ratio(edit rng)),
    ]),
    board_lot_by_symbol: Map.of_pairs([("BANK", any_size(Int.max_value(), edit rng))]),
  }
}

// Withdrawing all of this brings a call within reach of the next fall.
fn most_to_withdraw(book: Book) -> Int {
  found = statement(book, "ann") else return max_yen
  (-found.valuation.shortfall(book.policy.initial_ratio)).clamp(1, max_yen)
}

fn any_action(book: Book, edit rng: random.Rng) -> Action {
  symbol = symbols[rng.below(symbols.size)]
  shares = any_size(Int.max_value(), edit rng)
  price = if rng.below(2) == 0 { any_price(edit rng) } else { book.prices.get(symbol) else 0 }
  match rng.below(7) {
    0 => :deposit(any_size(max_yen, edit rng))
    1 => :withdraw(any_size(most_to_withdraw(book), edit rng))
    2 => :pledge(lot(symbol, shares))
    3 => :release(lot(symbol, shares))
    4 => :buy(trade(symbol, shares, price))
    5 => :sell(trade(symbol, shares, price))
    else => :sell_pledged(trade(symbol, shares, price))
  }
}

// Returns how many ways met or ended their call. Any other has to be refused as too large.
fn follow_each_way(book: Book, found: Statement) -> Int {
  found.open_calls.sum(open => open.ways.count(way => follow(book, way, open.call.number)))
}

// Returns false if a step is refused as too large. Otherwise the call has to be met or ended.
fn follow(take book: Book, steps: [Action], call: Int) -> Bool {
  for action in steps {
    _ = book.act("ann", action) catch refusal {
      expect refusal == :too_large
      return false
    }
  }

  account = book.accounts["ann"]
  status = account.ledger.calls[call - 1].status
  expect status is :met(_) or (status is :repaid(_) and not account.portfolio.has_loan())
  true
}

fn run_at_extremes(seed: Int, has_halts: Bool = false) -> Int {
  var rng = random.new(seed), met = 0
  var book = Book(any_policy(edit rng), january(4))
  for _ in 0..200 {
    if rng.below(5) == 0 {
      closing = Map.of_pairs([(copy symbols[rng.below(symbols.size)], any_price(edit rng))])
      _ = book.close(closing) catch problem { expect problem == :account_too_large("ann") }
    } else if has_halts and rng.below(10) == 0 {
      symbol = symbols[rng.below(symbols.size)]
      if book.halted.has(symbol) { book.resume(symbol) } else { book.halt(symbol) }
    } else {
      _ = book.act("ann", any_action(book, edit rng)) catch _ {}
    }

    met += follow_each_way(book, statement(book, "ann") else continue)
    for plan in plans(book, "ann") else continue { _ = follow(book, plan.steps, plan.through_call) }
  }

  met
}

test "no amount makes a book panic, and a way or a plan works unless it's too large" (seed: Int) {
  _ = run_at_extremes(seed)
  _ = run_at_extremes(seed, has_halts: true)
}

test "the extremes reach open calls" {
  var reached = 0
  for seed in 0..200 {
    if run_at_extremes(seed) > 0 { reached += 1 }
  }

  expect reached >= 40
}
