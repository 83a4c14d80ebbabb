// Settles an action and works out the values that it leaves, from just the security that it names.
// So an action takes no longer in a large account. The claims say that each answer is what valuing
// the whole portfolio would give.
part of portfolio

// All that one action can change: the cash, and the shares of the security that it names, if any.
data Stake { symbol: Str?, cash: Balance, bought: Shares = 0, pledged: Shares = 0 }

fn Portfolio.stake(self, action: Action) -> Stake {
  symbol = action.symbol() else return Stake { symbol: none, cash: @cash }
  Stake {
    symbol,
    cash: @cash,
    bought: @positions.get(symbol) else 0,
    pledged: @pledged.get(symbol) else 0,
  }
}

fn Stake.after(self, action: Action) -> Stake {
  var next = self
  match action {
    :deposit(yen) => next.add_cash(yen)
    :withdraw(yen) => next.add_cash(-yen)
    :pledge(lot) => add_shares(edit next.pledged, lot.shares)
    :release(lot) => add_shares(edit next.pledged, -lot.shares)
    :buy(trade) => {
      add_shares(edit next.bought, trade.shares)
      next.add_cash(-settlement(trade))
    }
    :sell(trade) => {
      add_shares(edit next.bought, -trade.shares)
      next.add_cash(settlement(trade))
    }
    :sell_pledged(trade) => {
      add_shares(edit next.pledged, -trade.shares)
      next.add_cash(settlement(trade))
    }
  }

  next
}

fn settlement(trade: Trade) -> Yen { worth(trade.shares, trade.price) }

fn Stake.add_cash(edit self, change: Balance) {
  @cash = Balance.of(@cash + change) else fail Refusal.too_large
}

fn add_shares(edit shares: Shares, change: Int) {
  total = shares.checked_add(change) else fail Refusal.too_large
  shares = Shares.of(total) else fail Refusal.too_few_shares
}

// Turns the portfolio into the one that `after` returns.
pub fn Portfolio.settle(edit self, action: Action) {
  claim if fails { identical(self, old self) }

  Stake { cash, bought, pledged, .. } = @stake(action).after(action)
  @cash = cash
  match action {
    :deposit(_) | :withdraw(_) => {}
    :pledge(lot) | :release(lot) => set_shares(edit @pledged, lot.symbol, pledged)
    :buy(trade) | :sell(trade) => set_shares(edit @positions, trade.symbol, bought)
    :sell_pledged(trade) => set_shares(edit @pledged, trade.symbol, pledged)
  }
}

fn set_shares(edit holdings: Holdings, symbol: Str, shares: Shares) {
  spec was = held(old holdings, symbol)

  claim every prices: Prices {
    positions_value(holdings, prices) - positions_value(old holdings, prices)
      == position_value(symbol, shares, prices) - position_value(symbol, was, prices)
  }

  claim every prices: Prices {
    every policy: Policy {
      pledges_value(holdings, prices, policy) - pledges_value(old holdings, prices, policy)
        == pledge_value(symbol, shares, prices, policy) - pledge_value(symbol, was, prices, policy)
    }
  }

  if shares == 0 { _ = holdings.swap_remove(symbol) } else { holdings[symbol] = shares }
}

fn Stake.value_by(self, policy: Policy, price_of: fn(Str) -> Price?) -> Valuation {
  var value = Valuation { cash: @cash, positions: 0, pledged: 0 }
  symbol = @symbol else return value
  if @bought > 0 { value.positions = worth(@bought, price_of(symbol)) }
  if @pledged > 0 {
    value.pledged = worth_as_pledge(symbol, @pledged, price_of(symbol), policy)
  }

  value
}

// The whole value, once a stake in it that was worth `was` is worth `now`.
fn Valuation.replacing(self, was: Valuation, now: Valuation) -> Valuation {
  Valuation {
    cash: now.cash,
    positions: add(@positions - was.positions, now.positions),
    pledged: add(@pledged - was.pledged, now.pledged),
  }
}

// The value that an action would leave, given the portfolio's `value` at these prices.
pub fn Portfolio.value_after(
  self,
  action: Action,
  value: Valuation,
  prices: Prices,
  policy: Policy,
) -> Valuation {
  proved require @value(prices, policy) returns whole and whole == value

  claim succeeds == (@after(action) returns next and next.value(prices, policy) returns _)
  claim if succeeds { result == @after(action).value(prices, policy) }
  claim if fails and @can_offer(action, prices, policy) { fails Refusal.too_large }

  stake = @stake(action)
  value.replacing(
    stake.value_by(policy, symbol => prices.get(symbol)),
    stake.after(action).value_by(policy, symbol => prices.get(symbol)),
  )
}

// The same for `lowest`, the portfolio's value at the lowest prices, which the action may lower.
pub fn Portfolio.lowest_value_after(
  self,
  action: Action,
  lowest: Valuation,
  traded: Prices,
  prices: Prices,
  policy: Policy,
) -> Valuation {
  proved require @is_priced(prices, policy) and @is_within_limit(prices, policy)
  proved require @value_at_lowest(none, traded, prices, policy) returns whole and whole == lowest
  proved require @after(action) returns next and next.value(prices, policy) returns _

  claim succeeds
    and result == @after(action).value_at_lowest(action.trade(), traded, prices, policy)

  stake = @stake(action)
  lowest.replacing(
    stake.value_by(policy, symbol => lowest_quote(symbol, none, traded, prices)),
    stake.after(action)
      .value_by(policy, symbol => lowest_quote(symbol, action.trade(), traded, prices)),
  )
}

// What a sale would take off the shortfall if its security had closed at the sale's own price.
// `value` is the portfolio's at the last closing prices.
pub fn Portfolio.relief_at_own_price(
  self,
  sale: Action,
  trade: Trade,
  value: Valuation,
  prices: Prices,
  policy: Policy,
) -> Int {
  proved require sale == :sell(trade) or sale == :sell_pledged(trade)
  proved require prices.get(trade.symbol) is some(last) and trade.price <= last
  proved require @value(prices, policy) returns whole and whole == value
  proved require @after(sale) returns next and next.value(prices, policy) returns _

  claim succeeds
    and result
      == @value_at_trade(trade, prices, policy).shortfall(policy.restore_ratio)
        - @after(sale).value_at_trade(trade, prices, policy).shortfall(policy.restore_ratio)

  stake = @stake(sale)
  at_close = stake.value_by(policy, symbol => prices.get(symbol))
  unsold = value.replacing(at_close, stake.value_by(policy, _ => trade.price))
  sold = value.replacing(at_close, stake.after(sale).value_by(policy, _ => trade.price))
  unsold.shortfall(policy.restore_ratio) - sold.shortfall(policy.restore_ratio)
}
