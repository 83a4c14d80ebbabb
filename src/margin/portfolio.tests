import ./samples { auto_at, lot, sample_policy, trade }

fn sample() -> Portfolio {
  Portfolio {}
    .after(:deposit(400))
    .after(:buy(trade("AUTO", 10, 100)))
    .after(:pledge(lot("BANK", 2)))
}

test "positions count in full, and pledged securities at their discount" {
  valuation = sample().value(auto_at(70), sample_policy)
  expect valuation == Valuation { cash: -600, positions: 700, pledged: 800 }
  expect valuation.shortfall(0.3) == 210 - 900
}

test "sales repay the loan, and what's sold out leaves the portfolio" {
  sold = sample().after(:sell(trade("AUTO", 10, 90))).after(:sell_pledged(trade("BANK", 1, 500)))
  expect sold == Portfolio { cash: 800, pledged: Map.of_pairs([("BANK", 1)]) }
  expect sold.after(:release(lot("BANK", 1))).after(:withdraw(800)) == Portfolio {}
}

test "nobody can sell or take out shares that they don't have" {
  expect sample().after(:sell(trade("AUTO", 11, 90))) fails :too_few_shares
  expect sample().after(:sell(trade("BANK", 1, 500))) fails :too_few_shares
  expect sample().after(:release(lot("AUTO", 1))) fails :too_few_shares
}

test "a security needs a price, and a pledged one a discount" {
  expect sample().value(Map(), sample_policy) fails :no_price
  pledged = sample().after(:pledge(lot("AUTO", 1)))
  expect pledged.value(auto_at(70), sample_policy) fails :not_collateral
}

test "amounts that don't fit are refused" {
  expect Portfolio { cash: money.max_yen }.after(:deposit(1)) fails :too_large
  expect sample().after(:pledge(lot("BANK", Int.max_value()))) fails :too_large
}
