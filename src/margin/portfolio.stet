// What a client holds, and what it's worth as collateral. The code that runs is here and in
// stake.stet. specs/ defines the terms that its claims use, and proofs/ has the lemmas.
part stake, specs/portfolio, proofs/portfolio, proofs/stake

import ./actions { Action, Refusal, Trade }
import ./money {
  Balance, PositiveShares, Price, Ratio, Shares, Yen, after_discount, discounted, market_value,
  max_yen, portion, required, yen_for,
}
import ./policy { Policy }

// Closing prices, by symbol.
pub type Prices = Map<Text, Price>
pub type Holdings = Map<Text, PositiveShares>

pub data Portfolio {
  cash: Balance = 0,            // Negative for a loan from the firm.
  positions: Holdings = Map(),  // Bought on margin.
  pledged: Holdings = Map(),    // Deposited as collateral.
}

pub fn Portfolio.has_loan(self) -> Bool {
  claim result == (@cash < 0)

  @cash < 0
}

// `pledged` is after discounts.
pub data Valuation { cash: Balance, positions: Yen, pledged: Yen }

pub fn Valuation.collateral(self) -> Int { @cash + @positions + @pledged }

// How much collateral is missing at this ratio. It's negative if there's some to spare.
pub fn Valuation.shortfall(self, ratio: Ratio) -> Int {
  // It's the least whole number of yen that brings the account to the ratio.
  claim (@cash + @positions + @pledged + result) * 10_000 >= @positions * ratio.units
  claim (@cash + @positions + @pledged + result - 1) * 10_000 < @positions * ratio.units

  portion(@positions, ratio) - @collateral()
}

pub fn Valuation.is_below(self, ratio: Ratio) -> Bool {
  claim result == ((@cash + @positions + @pledged) * 10_000 < @positions * ratio.units)

  @shortfall(ratio) > 0
}

pub fn Portfolio.value(self, prices: Prices, policy: Policy) -> Valuation {
  claim succeeds == (@is_priced(prices, policy) and @is_within_limit(prices, policy))
  claim if fails and @is_priced(prices, policy) { fails Refusal.too_large }
  claim if succeeds {
    result.cash == @cash
      and result.positions == positions_value(@positions, prices)
      and result.pledged == pledges_value(@pledged, prices, policy)
      and result.shortfall(policy.restore_ratio) == @missing(prices, policy)
  }

  @value_by(policy, symbol => prices.get(symbol))
}

// The value that the firm lends against, with each security at its *lowest price*. That's the least
// of these three, which have the same names wherever they're passed:
// - its last close, in `prices`
// - its price in `lowest_traded`, if the client has traded it for less since that close
// - its price in `new_trade`, a trade that's being decided and isn't in `lowest_traded` yet
pub fn Portfolio.value_at_lowest(
  self,
  new_trade: Trade?,
  lowest_traded: Prices,
  prices: Prices,
  policy: Policy,
) -> Valuation {
  claim if succeeds {
    @is_worth_at_lowest(result, new_trade, lowest_traded, prices, policy)
  }

  claim if @is_priced(prices, policy) and @is_within_limit(prices, policy) { succeeds }

  @value_by(policy, symbol => lowest_quote(symbol, new_trade, lowest_traded, prices))
}

fn lowest_quote(symbol: Str, new_trade: Trade?, lowest_traded: Prices, prices: Prices) -> Price? {
  var price = try prices.get(symbol)
  if lowest_traded.get(symbol) is some(traded) { price = min(price, traded) }
  if new_trade is some(trade) and trade.symbol == symbol { price = min(price, trade.price) }
  price
}

fn Portfolio.value_by(self, policy: Policy, price_of: fn(Str) -> Price?) -> Valuation {
  spec bought = @positions.entry_list().map(each => yen_for(each.value, price_of(each.key) else 0))
  spec lodged = @pledged.entry_list()
    .map(each => pledge_at(each.key, each.value, price_of(each.key) else 0, policy))
  spec is_priced = every symbol, _ in @positions { price_of(symbol) is not none }
    and every symbol, _ in @pledged {
      price_of(symbol) is not none and policy.collateral_discounts.has(symbol)
    }

  claim succeeds
    == (is_priced
      and bought.sum() <= max_yen
      and lodged.sum() <= max_yen
      and every symbol, shares in @pledged { yen_for(shares, price_of(symbol) else 0) <= max_yen })
  claim if fails and is_priced { fails Refusal.too_large }
  claim if succeeds {
    result.cash == @cash and result.positions == bought.sum() and result.pledged == lodged.sum()
  }

  var positions: Yen = 0, pledged: Yen = 0
  for symbol, shares in @positions { positions = add(positions, worth(shares, price_of(symbol))) }

  for symbol, shares in @pledged {
    pledged = add(pledged, worth_as_pledge(symbol, shares, price_of(symbol), policy))
  }

  Valuation { cash: @cash, positions, pledged }
}

fn worth(shares: PositiveShares, quote: Price?) -> Yen {
  price = quote else fail Refusal.no_price
  market_value(shares, price) else fail Refusal.too_large
}

fn worth_as_pledge(symbol: Str, shares: PositiveShares, quote: Price?, policy: Policy) -> Yen {
  discount = policy.collateral_discounts.get(symbol) else fail Refusal.not_collateral
  discounted(worth(shares, quote), discount)
}

fn add(total: Yen, amount: Yen) -> Yen { Yen.of(total + amount) else fail Refusal.too_large }
