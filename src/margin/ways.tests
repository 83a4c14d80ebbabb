import ./money { PositiveShares, Price }
import ./portfolio { Holdings }
import ./samples { auto_at, lot, sample_policy, trade }

const sample = Portfolio {
  cash: -600_000,
  positions: Map.of_pairs([("AUTO", 1000)]),
  pledged: Map.of_pairs([("BANK", 100)]),
}

fn ways_for(
  needed: PositiveYen,
  portfolio: Portfolio = sample,
  prices: Prices = auto_at(700),
  policy: Policy = sample_policy,
) -> List<Way> {
  ways_to_meet(needed, portfolio, portfolio.value(prices, policy), prices, policy, Set())
}

test "each way takes just enough shares" {
  expect ways_for(8400) == [
    [:deposit(8400)],
    [:pledge(lot("BANK", 21))],
    [:sell(trade("AUTO", 40, 700))],
    [:sell_pledged(trade("BANK", 84, 500))],
  ]
  expect ways_for(8401) == [
    [:deposit(8401)],
    [:pledge(lot("BANK", 22))],
    [:sell(trade("AUTO", 41, 700))],
    [:sell_pledged(trade("BANK", 85, 500))],
  ]
}

// BANK is sold in lots of 30, whatever the others are.
fn in_lots(board_lot: PositiveShares) -> Policy {
  Policy { ..sample_policy, board_lot, board_lot_by_symbol: Map.of_pairs([("BANK", 30)]) }
}

test "a sale is in its symbol's board lots, and a pledge in single shares" {
  expect ways_for(8401, policy: in_lots(100)) == [
    [:deposit(8401)],
    [:pledge(lot("BANK", 22))],
    [:sell(trade("AUTO", 100, 700))],
    [:sell_pledged(trade("BANK", 90, 500))],
  ]
  expect ways_for(21_000, policy: in_lots(100))[2] == [:sell(trade("AUTO", 100, 700))]
  expect ways_for(21_001, policy: in_lots(100))[2] == [:sell(trade("AUTO", 200, 700))]
}

test "odd shares are sold only with the whole holding" {
  expect ways_for(1000, policy: in_lots(100))[3] == [:sell_pledged(trade("BANK", 30, 500))]
  expect ways_for(9001, policy: in_lots(100))[3] == [:sell_pledged(trade("BANK", 100, 500))]
  expect ways_for(1, policy: in_lots(each(1001, Int.max_value())))[2]
    == [:sell(trade("AUTO", 1000, 700))]
}

test "a holding that's too small is sold whole, with a deposit for the rest" {
  expect ways_for(210_001, Portfolio { ..sample, cash: -800_000 })[2..] == [
    [:sell(trade("AUTO", 1000, 700)), :deposit(1)],
    [:sell_pledged(trade("BANK", 100, 500)), :deposit(200_001)],
  ]
}

test "a worthless holding isn't offered for sale if the loan is more than the call" {
  expect not ways_for(100, prices: auto_at(0)).any(way => way[0] is :sell(_))
}

test "a security with no value as collateral isn't offered as a pledge" {
  no_value = Policy { ..sample_policy, collateral_discounts: Map.of_pairs([("BANK", 1)]) }
  expect pledge_to_meet(1, "BANK", sample, auto_at(700), no_value) is none
  expect pledge_to_meet(1, "BANK", sample, Map.of_pairs([("BANK", 0)]), sample_policy) is none
  expect pledge_to_meet(1, "AUTO", sample, auto_at(700), sample_policy) is none
}

// 12 shares on margin and 12 pledged, at a price so low that the rounding matters.
const penny_stock = Portfolio {
  cash: -100,
  positions: Map.of_pairs([("BANK", 12)]),
  pledged: Map.of_pairs([("BANK", 12)]),
}

fn taken_off(action: Action, prices: Prices) -> Int {
  ratio = sample_policy.restore_ratio
  penny_stock.value(prices, sample_policy).shortfall(ratio)
    - penny_stock.after(action).value(prices, sample_policy).shortfall(ratio)
}

test "no smaller sale than the reported one would do, at any price up to 3 yen" {
  policy = Policy { ..sample_policy, board_lot: each(1, 2, 5, 12, 13) }
  for hundredths in 1..=300 {
    prices: Prices = Map.of_pairs([("BANK", Price.units(hundredths * 100))])
    for needed in 1..=8 {
      for way in ways_for(needed, penny_stock, prices, policy) {
        [:sell(sale) | :sell_pledged(sale)] = way else continue
        expect sale.shares % policy.board_lot == 0 or sale.shares == 12
        for shares in 1..=sale.shares {
          if shares < sale.shares and shares % policy.board_lot != 0 { continue }
          tried = Trade { ..sale, shares }
          action: Action = if way[0] is :sell(_) { :sell(tried) } else { :sell_pledged(tried) }
          expect (taken_off(action, prices) >= needed) == (shares == sale.shares)
        }
      }
    }
  }
}

test "one share can meet a call that two wouldn't" {
  portfolio = Portfolio { cash: -100, positions: Map.of_pairs([("AUTO", 11)]) }
  expect ways_for(1, portfolio, auto_at(1.3))[1] == [:sell(trade("AUTO", 1, 1.3))]
}

// 100 shares, each worth 500 yen.
const bank: Holdings = Map.of_pairs([("BANK", 100)])

fn bought_with(loan: PositiveYen) -> Portfolio { Portfolio { cash: -loan, positions: bank } }
fn pledged_for(loan: PositiveYen) -> Portfolio { Portfolio { cash: -loan, pledged: bank } }

test "a deposit or a sale of pledged shares need only repay the loan" {
  expect ways_for(5000, pledged_for(1000))
    == [[:deposit(1000)], [:pledge(lot("BANK", 13))], [:sell_pledged(trade("BANK", 2, 500))]]
  expect ways_for(5000, pledged_for(1001))
    == [[:deposit(1001)], [:pledge(lot("BANK", 13))], [:sell_pledged(trade("BANK", 3, 500))]]
  expect ways_for(200, pledged_for(1001))
    == [[:deposit(200)], [:pledge(lot("BANK", 1))], [:sell_pledged(trade("BANK", 2, 500))]]
}

test "a position is sold whole with the lesser of what meets the call and repays the loan" {
  whole = Action.sell(trade("BANK", 100, 500))
  expect ways_for(20_000, bought_with(50_000))
    == [[:deposit(20_000)], [:pledge(lot("BANK", 50))], [whole]]
  expect ways_for(20_000, bought_with(54_999))[2] == [whole, :deposit(4999)]
  expect ways_for(20_000, bought_with(55_001))[2] == [whole, :deposit(5000)]
}

test "a sale that earns no credit is listed just when it makes the deposit smaller" {
  policy = Policy { ..sample_policy, collateral_discounts: Map.of_pairs([("BANK", 0)]) }
  deposit: Way = [:deposit(20_000)]
  pledge: Way = [:pledge(lot("BANK", 40))]
  expect ways_for(20_000, pledged_for(69_999), policy: policy)
    == [deposit, pledge, [:sell_pledged(trade("BANK", 100, 500)), :deposit(19_999)]]
  expect ways_for(20_000, pledged_for(70_000), policy: policy) == [deposit, pledge]
}
