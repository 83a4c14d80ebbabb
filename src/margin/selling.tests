import random
import ./money { Balance, PositiveShares, Price, max_yen }
import ./plan_model { slow_steps }
import ./samples { sample_policy, trade }

const prices: Prices =
  Map.of_pairs([("AUTO", 1000), ("BANK", 500), ("BOND", 100), ("CHIP", 1000), ("DUST", 0)])

const in_hundreds = Policy {
  ..sample_policy,
  collateral_discounts: Map.of_pairs([("BANK", 0.5), ("BOND", 0.1), ("DUST", 0.5)]),
  board_lot: 100,
}

fn steps_for(
  needed: PositiveYen,
  cash: Balance,
  positions: [(Text, PositiveShares)],
  pledged: [(Text, PositiveShares)] = [],
  halted: [Text] = [],
) -> List<Action> {
  portfolio = Portfolio {
    cash,
    positions: Map.of_pairs(copy positions),
    pledged: Map.of_pairs(copy pledged),
  }

  valuation = portfolio.value(prices, in_hundreds)
  steps_to_meet(needed, portfolio, valuation, prices, in_hundreds, Set.of(halted))
}

fn sell(symbol: Str, shares: PositiveShares) -> Action {
  :sell(trade(symbol, shares, prices[symbol]))
}

fn sell_pledged(symbol: Str, shares: PositiveShares) -> Action {
  :sell_pledged(trade(symbol, shares, prices[symbol]))
}

const big_loan = -9_000_000

test "of the holdings that are enough, the least sale that raises the fewest yen is taken" {
  expect steps_for(31_000, big_loan, [("AUTO", 1000), ("BANK", 1000)]) == [sell("BANK", 300)]
  expect steps_for(31_000, big_loan, [("AUTO", 110), ("BANK", 1000)]) == [sell("AUTO", 110)]
}

test "the largest holding is sold whole until one is enough, and ties go by symbol" {
  expect steps_for(270_000, big_loan, [("CHIP", 400), ("BANK", 800), ("AUTO", 400)])
    == [sell("AUTO", 400), sell("BANK", 800), sell("CHIP", 100)]
  expect steps_for(30_000, big_loan, [("CHIP", 400), ("BANK", 800)]) == [sell("BANK", 200)]
}

test "pledged shares wait even for a worthless position" {
  expect steps_for(1, big_loan, [("DUST", 5)], [("BANK", 1000)])
    == [sell("DUST", 5), sell_pledged("BANK", 100)]
}

test "a smaller pledged holding can be enough where the largest isn't" {
  expect steps_for(25_000, big_loan, [], [("BOND", 2000), ("BANK", 100)])
    == [sell_pledged("BANK", 100)]
}

test "a sale that repays the loan is enough, whatever positions it leaves" {
  expect steps_for(900_000, -100, [("AUTO", 250), ("DUST", 300)], [("BANK", 100)])
    == [sell("AUTO", 100)]
  expect steps_for(900_000, -110_001, [("AUTO", 100)], [("BOND", 1000), ("BANK", 10)])
    == [sell("AUTO", 100), sell_pledged("BOND", 200)]
}

test "if everything isn't enough, it's all sold, and the least deposit that's then enough follows" {
  expect steps_for(31_000, big_loan, [("AUTO", 100)], [("DUST", 1)])
    == [sell("AUTO", 100), sell_pledged("DUST", 1), :deposit(1000)]
  expect steps_for(31_000, -100_999, [("AUTO", 100)]) == [sell("AUTO", 100), :deposit(999)]
  expect steps_for(31_000, -40_000, []) == [:deposit(31_000)]
}

test "a plan can repay the largest loan" {
  expect steps_for(max_yen, -max_yen, [("AUTO", 1), ("BANK", 1)])
    == [sell("AUTO", 1), sell("BANK", 1), :deposit(max_yen - 1500)]
}

test "a halted holding is passed over, for other positions, pledged shares and then a deposit" {
  positions: List<(Text, PositiveShares)> = [("AUTO", 1000), ("CHIP", 100)]
  pledged: List<(Text, PositiveShares)> = [("BANK", 100), ("BOND", 100)]
  expect steps_for(1, big_loan, positions, pledged, ["AUTO"]) == [sell("CHIP", 100)]
  expect steps_for(31_000, big_loan, positions, pledged, ["AUTO"])
    == [sell("CHIP", 100), sell_pledged("BOND", 100)]
  expect steps_for(40_000, big_loan, positions, pledged, ["AUTO", "BANK"])
    == [sell("CHIP", 100), sell_pledged("BOND", 100), :deposit(9000)]
}

test "repaying the loan is enough, though a halted position or pledge remains" {
  expect steps_for(90_000, -100, [("AUTO", 100), ("DUST", 1)], [("BANK", 200)], ["DUST"])
    == [sell("AUTO", 100)]
  expect steps_for(90_000, -100, [("AUTO", 100)], [("BANK", 200)], ["AUTO"])
    == [sell_pledged("BANK", 100)]
  expect steps_for(90_000, -100, [("AUTO", 100)], [], ["AUTO"]) == [:deposit(100)]
  expect steps_for(90_000, -100, [], [("BANK", 200)], ["BANK"]) == [:deposit(100)]
}

const symbols: [Str; 6] = ["b", "C", "a", "AB", "A", "c"]

fn some_holdings(edit rng: random.Rng) -> Holdings {
  var holdings: Holdings = Map()
  for _ in 0..rng.below(7) {
    holdings[symbols[rng.below(6)]] = [1, 2, 10, 20, 1 + rng.below(40)][rng.below(5)]
  }

  holdings
}

// The amounts are small and often round, so that ties and rounding decide many of the steps.
test "the steps agree with the model" {
  var rng = random.new(each(0..20))
  has_halts = each(false, true)
  for _ in 0..500 {
    var closes: Prices = Map()
    var policy = Policy { ..sample_policy, board_lot: 1 + rng.below(5) }
    for symbol in symbols {
      closes[symbol] = Price.units([0, 5000, 10_000, 20_000, rng.below(40_000)][rng.below(5)])
      policy.collateral_discounts[symbol] =
        Ratio.units([0, 10_000, rng.below(10_000)][rng.below(3)])
      if rng.below(3) == 0 { policy.board_lot_by_symbol[symbol] = 1 + rng.below(12) }
    }

    portfolio = Portfolio {
      cash: 10 - rng.below(200),
      positions: some_holdings(edit rng),
      pledged: some_holdings(edit rng),
    }

    if not portfolio.has_loan() { continue }
    needed = 1 + rng.below([5, 30, 100][rng.below(3)])
    halted = Set.of(closes.keys().filter(_ => has_halts and rng.below(3) == 0))
    expect steps_to_meet(needed, portfolio, portfolio.value(closes, policy), closes, policy, halted)
      == slow_steps(needed, portfolio, closes, policy, halted)
  }
}
