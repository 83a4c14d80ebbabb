import ./money { PositiveShares, Price, Ratio }
import ./portfolio { Holdings }
import ./samples { auto_at, lot, sample_policy, trade }

const sample = Portfolio {
  cash: -600_000,
  positions: Map.of_pairs([("AUTO", 1000)]),
  pledged: Map.of_pairs([("BANK", 100)]),
}

fn ways_at(price: Price, needed: PositiveYen, portfolio: Portfolio = sample) -> List<Way> {
  prices = auto_at(price)
  ways_to_meet(
    needed,
    portfolio,
    portfolio.value(prices, sample_policy),
    prices,
    sample_policy,
    Set(),
  )
}

test "each way takes just enough shares" {
  expect ways_at(700, 8400) == [
    [:deposit(8400)],
    [:pledge(lot("BANK", 21))],
    [:sell(trade("AUTO", 40, 700))],
    [:sell_pledged(trade("BANK", 84, 500))],
  ]
  expect ways_at(700, 8401) == [
    [:deposit(8401)],
    [:pledge(lot("BANK", 22))],
    [:sell(trade("AUTO", 41, 700))],
    [:sell_pledged(trade("BANK", 85, 500))],
  ]
}

fn ways_in_lots(board_lot: PositiveShares, needed: PositiveYen) -> List<Way> {
  policy = Policy { ..sample_policy, board_lot, board_lot_by_symbol: Map.of_pairs([("BANK", 30)]) }
  ways_to_meet(needed, sample, sample.value(auto_at(700), policy), auto_at(700), policy, Set())
}

test "a sale is in its symbol's board lots, and a pledge in single shares" {
  expect ways_in_lots(100, 8401) == [
    [:deposit(8401)],
    [:pledge(lot("BANK", 22))],
    [:sell(trade("AUTO", 100, 700))],
    [:sell_pledged(trade("BANK", 90, 500))],
  ]
  expect ways_in_lots(100, 21_000)[2] == [:sell(trade("AUTO", 100, 700))]
  expect ways_in_lots(100, 21_001)[2] == [:sell(trade("AUTO", 200, 700))]
}

test "odd shares are sold only with the whole holding" {
  expect ways_in_lots(100, 1000)[3] == [:sell_pledged(trade("BANK", 30, 500))]
  expect ways_in_lots(100, 9001)[3] == [:sell_pledged(trade("BANK", 100, 500))]
  expect ways_in_lots(each(1001, Int.max_value()), 1)[2] == [:sell(trade("AUTO", 1000, 700))]
}

test "a holding that's too small is sold whole, with a deposit for the rest" {
  expect ways_at(700, 210_001, Portfolio { ..sample, cash: -800_000 })[2..] == [
    [:sell(trade("AUTO", 1000, 700)), :deposit(1)],
    [:sell_pledged(trade("BANK", 100, 500)), :deposit(200_001)],
  ]
}

test "a worthless holding isn't offered for sale if the loan is more than the call" {
  expect not ways_at(0, 100).any(way => way[0] is :sell(_))
}

test "a security with no value as collateral isn't offered as a pledge" {
  no_value = Policy { ..sample_policy, collateral_discounts: Map.of_pairs([("BANK", 1)]) }
  expect pledge_to_meet(1, "BANK", sample, auto_at(700), no_value) is none
  expect pledge_to_meet(1, "BANK", sample, Map.of_pairs([("BANK", 0)]), sample_policy) is none
  expect pledge_to_meet(1, "AUTO", sample, auto_at(700), sample_policy) is none
}

// 12 shares on margin and 12 pledged, at a price so low that the rounding matters.
const penny_stock = Portfolio {
  cash: -100,
  positions: Map.of_pairs([("BANK", 12)]),
  pledged: Map.of_pairs([("BANK", 12)]),
}

fn taken_off(action: Action, prices: Prices) -> Int {
  ratio = sample_policy.restore_ratio
  penny_stock.value(prices, sample_policy).shortfall(ratio)
    - penny_stock.after(action).value(prices, sample_policy).shortfall(ratio)
}

test "no smaller sale than the reported one would do, at any price up to 3 yen" {
  policy = Policy { ..sample_policy, board_lot: each(1, 2, 5, 12, 13) }
  for hundredths in 1..=300 {
    prices: Prices = Map.of_pairs([("BANK", Price.units(hundredths * 100))])
    valuation = penny_stock.value(prices, sample_policy)
    for needed in 1..=8 {
      for way in ways_to_meet(needed, penny_stock, valuation, prices, policy, Set()) {
        [:sell(sale) | :sell_pledged(sale)] = way else continue
        expect sale.shares % policy.board_lot == 0 or sale.shares == 12
        for shares in 1..=sale.shares {
          if shares < sale.shares and shares % policy.board_lot != 0 { continue }
          tried = Trade { ..sale, shares }
          action: Action = if way[0] is :sell(_) { :sell(tried) } else { :sell_pledged(tried) }
          expect (taken_off(action, prices) >= needed) == (shares == sale.shares)
        }
      }
    }
  }
}

test "one share can meet a call that two wouldn't" {
  portfolio = Portfolio { cash: -100, positions: Map.of_pairs([("AUTO", 11)]) }
  valuation = portfolio.value(auto_at(1.3), sample_policy)
  expect ways_to_meet(1, portfolio, valuation, auto_at(1.3), sample_policy, Set())[1]
    == [:sell(trade("AUTO", 1, 1.3))]
}

// The ways for a client whose only holding is 100 shares of BANK, each worth 500 yen.
fn ways_with_loan(
  loan: PositiveYen,
  is_pledged: Bool,
  needed: PositiveYen,
  discount: Ratio = 0.2,
) -> List<Way> {
  shares: Holdings = Map.of_pairs([("BANK", 100)])
  portfolio = if is_pledged {
    Portfolio { cash: -loan, pledged: shares }
  } else {
    Portfolio { cash: -loan, positions: shares }
  }

  policy = Policy { ..sample_policy, collateral_discounts: Map.of_pairs([("BANK", discount)]) }
  ways_to_meet(needed, portfolio, portfolio.value(auto_at(0), policy), auto_at(0), policy, Set())
    .filter(way => way[0] is not :pledge(_))
}

test "a deposit or a sale of pledged shares need only repay the loan" {
  expect ways_with_loan(1000, true, 5000)
    == [[:deposit(1000)], [:sell_pledged(trade("BANK", 2, 500))]]
  expect ways_with_loan(1001, true, 5000)
    == [[:deposit(1001)], [:sell_pledged(trade("BANK", 3, 500))]]
  expect ways_with_loan(1001, true, 200)
    == [[:deposit(200)], [:sell_pledged(trade("BANK", 2, 500))]]
}

test "a position is sold whole with the lesser of what meets the call and repays the loan" {
  whole = Action.sell(trade("BANK", 100, 500))
  expect ways_with_loan(50_000, false, 20_000) == [[:deposit(20_000)], [whole]]
  expect ways_with_loan(54_999, false, 20_000)[1] == [whole, :deposit(4999)]
  expect ways_with_loan(55_001, false, 20_000)[1] == [whole, :deposit(5000)]
}

test "a sale that earns no credit is listed just when it makes the deposit smaller" {
  whole = Action.sell_pledged(trade("BANK", 100, 500))
  expect ways_with_loan(69_999, true, 20_000, 0) == [[:deposit(20_000)], [whole, :deposit(19_999)]]
  expect ways_with_loan(70_000, true, 20_000, 0) == [[:deposit(20_000)]]
}
