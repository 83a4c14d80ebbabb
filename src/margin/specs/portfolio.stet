// The terms that claims about a portfolio use. The program runs none of this. `after` and
// `value_at_trade` are ordinary functions, but only claims and tests call them.
part of portfolio

pub spec fn held(holdings: Holdings, symbol: Str) -> Int { holdings.get(symbol) else 0 }

pub spec fn position_value(symbol: Str, shares: Int, prices: Prices) -> Int {
  yen_for(shares, prices.get(symbol) else 0)
}

// What pledged shares count for at a price.
spec fn pledge_at(symbol: Str, shares: Int, price: Price, policy: Policy) -> Int {
  after_discount(yen_for(shares, price), policy.collateral_discounts.get(symbol) else 1)
}

pub spec fn pledge_value(symbol: Str, shares: Int, prices: Prices, policy: Policy) -> Int {
  pledge_at(symbol, shares, prices.get(symbol) else 0, policy)
}

pub spec fn positions_value(positions: Holdings, prices: Prices) -> Int {
  positions.entry_list().sum(each => position_value(each.key, each.value, prices))
}

pub spec fn pledges_value(pledged: Holdings, prices: Prices, policy: Policy) -> Int {
  pledged.entry_list().sum(each => pledge_value(each.key, each.value, prices, policy))
}

// The shortfall at the restore ratio.
pub spec fn Portfolio.missing(self, prices: Prices, policy: Policy) -> Int {
  positions = positions_value(@positions, prices)
  required(positions, policy.restore_ratio)
    - @cash
    - positions
    - pledges_value(@pledged, prices, policy)
}

// Every holding has a price, and every pledge a discount.
pub spec fn Portfolio.is_priced(self, prices: Prices, policy: Policy) -> Bool {
  every symbol, _ in @positions { prices.has(symbol) } and every symbol, _ in @pledged {
    prices.has(symbol) and policy.collateral_discounts.has(symbol)
  }
}

pub spec fn Portfolio.is_within_limit(self, prices: Prices, policy: Policy) -> Bool {
  positions_value(@positions, prices) <= max_yen
    and pledges_value(@pledged, prices, policy) <= max_yen
    and every symbol, shares in @pledged { position_value(symbol, shares, prices) <= max_yen }
}

pub spec fn Portfolio.is_worth(self, value: Valuation, prices: Prices, policy: Policy) -> Bool {
  @is_priced(prices, policy)
    and @is_within_limit(prices, policy)
    and value.cash == @cash
    and value.positions == positions_value(@positions, prices)
    and value.pledged == pledges_value(@pledged, prices, policy)
}

// What `lowest_traded` has for a security once `new_trade` is added to it. Only a price below the
// last close is kept.
pub spec fn lowest_traded_after(
  symbol: Str,
  new_trade: Trade?,
  lowest_traded: Prices,
  prices: Prices,
) -> Price? {
  if new_trade is some(trade)
      and trade.symbol == symbol
      and trade.price < (prices.get(symbol) else 0) {
    min(trade.price, lowest_traded.get(symbol) else trade.price)
  } else {
    lowest_traded.get(symbol)
  }
}

// A security's lowest price, as `value_at_lowest` describes it.
pub spec fn lowest_price(
  symbol: Str,
  new_trade: Trade?,
  lowest_traded: Prices,
  prices: Prices,
) -> Price {
  last = prices.get(symbol) else 0
  min(last, lowest_traded_after(symbol, new_trade, lowest_traded, prices) else last)
}

spec fn lowest_positions(
  positions: Holdings,
  new_trade: Trade?,
  lowest_traded: Prices,
  prices: Prices,
) -> Int {
  positions.entry_list()
    .sum(each => yen_for(each.value, lowest_price(each.key, new_trade, lowest_traded, prices)))
}

spec fn lowest_pledges(
  pledged: Holdings,
  new_trade: Trade?,
  lowest_traded: Prices,
  prices: Prices,
  policy: Policy,
) -> Int {
  pledged.entry_list().sum(
    each => pledge_at(
      each.key,
      each.value,
      lowest_price(each.key, new_trade, lowest_traded, prices),
      policy,
    )
  )
}

pub spec fn Portfolio.is_worth_at_lowest(
  self,
  value: Valuation,
  new_trade: Trade?,
  lowest_traded: Prices,
  prices: Prices,
  policy: Policy,
) -> Bool {
  value.cash == @cash
    and value.positions == lowest_positions(@positions, new_trade, lowest_traded, prices)
    and value.pledged == lowest_pledges(@pledged, new_trade, lowest_traded, prices, policy)
}

// `market` has the trade's security at the trade's price, and every other at its last close.
pub spec fn is_market_at(trade: Trade, market: Prices, prices: Prices) -> Bool {
  every symbol: Text {
    market.get(symbol) == if symbol == trade.symbol { trade.price } else { prices.get(symbol) }
  }
}

// The value if one security were at the price of a trade, and not at its last close. The claims
// measure `relief_at_own_price` against this.
pub fn Portfolio.value_at_trade(self, trade: Trade, prices: Prices, policy: Policy) -> Valuation {
  claim if succeeds {
    every market: Prices {
      if is_market_at(trade, market, prices) {
        result.cash == @cash
          and result.positions == positions_value(@positions, market)
          and result.pledged == pledges_value(@pledged, market, policy)
      }
    }
  }

  claim if succeeds and prices.get(trade.symbol) is some(last) and trade.price <= last {
    @is_worth_at_lowest(result, trade, Map(), prices, policy)
  }

  // A fall in price can't leave a portfolio without a value.
  claim if @is_priced(prices, policy)
      and @is_within_limit(prices, policy)
      and prices.get(trade.symbol) is some(last)
      and trade.price <= last {
    succeeds
  }

  @value_by(policy, symbol => if symbol == trade.symbol { trade.price } else { prices.get(symbol) })
}

// The portfolio that an action would leave. Whether the client may take it is the account's job.
// This copies every holding, so an account uses `settle`.
pub fn Portfolio.after(self, action: Action) -> Portfolio {
  claim succeeds == @can_settle(action)
  claim if fails and @has_shares_for(action) { fails Refusal.too_large }
  claim if succeeds {
    result.cash == @cash + cash_paid_in(action) and every symbol: Text {
      held(result.positions, symbol) == held(@positions, symbol) + shares_bought(action, symbol)
        and held(result.pledged, symbol) == held(@pledged, symbol) + shares_pledged(action, symbol)
    }
  }

  var next = self
  next.settle(action)
  next
}

// The client has the shares that the action takes, and no amount gets too large.
pub spec fn Portfolio.can_settle(self, action: Action) -> Bool {
  @has_shares_for(action)
    and -max_yen <= cash_paid_in(action) <= max_yen
    and -max_yen <= @cash + cash_paid_in(action) <= max_yen
    and (if action is :pledge(lot) { held(@pledged, lot.symbol) + lot.shares <= Int.max_value() })
    and (if action is :buy(trade) {
      held(@positions, trade.symbol) + trade.shares <= Int.max_value()
    })
}

pub spec fn Portfolio.has_shares_for(self, action: Action) -> Bool {
  match action {
    :deposit(_) | :withdraw(_) | :pledge(_) | :buy(_) => true
    :release(lot) => lot.shares <= held(@pledged, lot.symbol)
    :sell(trade) => trade.shares <= held(@positions, trade.symbol)
    :sell_pledged(trade) => trade.shares <= held(@pledged, trade.symbol)
  }
}

// It's a deposit, a pledge that the firm accepts, or a sale of shares that the client has.
pub spec fn Portfolio.can_offer(self, action: Action, prices: Prices, policy: Policy) -> Bool {
  match action {
    :deposit(_) | :sell(_) | :sell_pledged(_) => @has_shares_for(action)
    :pledge(lot) => prices.has(lot.symbol) and policy.collateral_discounts.has(lot.symbol)
    :withdraw(_) | :release(_) | :buy(_) => false
  }
}

// Each of these three is negative for what leaves the account.
pub spec fn cash_paid_in(action: Action) -> Int {
  match action {
    :deposit(yen) => yen
    :withdraw(yen) => -yen
    :pledge(_) | :release(_) => 0
    :buy(trade) => -yen_for(trade.shares, trade.price)
    :sell(trade) | :sell_pledged(trade) => yen_for(trade.shares, trade.price)
  }
}

pub spec fn shares_bought(action: Action, symbol: Str) -> Int {
  match action {
    :buy(trade) if trade.symbol == symbol => trade.shares
    :sell(trade) if trade.symbol == symbol => -trade.shares
    else => 0
  }
}

pub spec fn shares_pledged(action: Action, symbol: Str) -> Int {
  match action {
    :pledge(lot) if lot.symbol == symbol => lot.shares
    :release(lot) if lot.symbol == symbol => -lot.shares
    :sell_pledged(trade) if trade.symbol == symbol => -trade.shares
    else => 0
  }
}

// What an action takes off the shortfall. It's negative if the action adds to it.
pub spec fn Portfolio.relief(self, action: Action, prices: Prices, policy: Policy) -> Int {
  cash_paid_in(action) + match action {
    :deposit(_) | :withdraw(_) => 0
    :pledge(lot) => @relief_of_pledged(lot.symbol, lot.shares, prices, policy)
    :release(lot) => @relief_of_pledged(lot.symbol, -lot.shares, prices, policy)
    :sell_pledged(trade) => @relief_of_pledged(trade.symbol, -trade.shares, prices, policy)
    :buy(trade) => @relief_of_bought(trade.symbol, trade.shares, prices, policy)
    :sell(trade) => @relief_of_bought(trade.symbol, -trade.shares, prices, policy)
  }
}

pub spec fn Portfolio.relief_of_pledged(
  self,
  symbol: Str,
  more: Int,
  prices: Prices,
  policy: Policy,
) -> Int {
  shares = held(@pledged, symbol)
  pledge_value(symbol, shares + more, prices, policy) - pledge_value(symbol, shares, prices, policy)
}

pub spec fn Portfolio.relief_of_bought(
  self,
  symbol: Str,
  more: Int,
  prices: Prices,
  policy: Policy,
) -> Int {
  shares = held(@positions, symbol)
  gain = position_value(symbol, shares + more, prices) - position_value(symbol, shares, prices)
  total = positions_value(@positions, prices)
  gain + required(total, policy.restore_ratio) - required(total + gain, policy.restore_ratio)
}
