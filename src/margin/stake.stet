// Settles an action and works out the values that it leaves, from just the security that it names.
// So an action takes no longer in a large account. The claims say that each answer is what valuing
// the whole portfolio would give.
part of portfolio

// All that one action can change: the cash, and the shares of the security that it names, if any.
data Stake { symbol: Str?, cash: Balance, bought: Shares = 0, pledged: Shares = 0 }

fn Portfolio.stake(self, action: Action) -> Stake {
  symbol = action.symbol() else return Stake { symbol: none, cash: @cash }
  Stake {
    symbol,
    cash: @cash,
    bought: @positions.get(symbol) else 0,
    pledged: @pledged.get(symbol) else 0,
  }
}

fn Stake.after(self, action: Action) -> Stake {
  var next = self
  match action {
    :deposit(yen) => next.add_cash(yen)
    :withdraw(yen) => next.add_cash(-yen)
    :pledge(lot) => add_shares(edit next.pledged, lot.shares)
    :release(lot) => add_shares(edit next.pledged, -lot.shares)
    :buy(trade) => {
      add_shares(edit next.bought, trade.shares)
      next.add_cash(-settlement(trade))
    }
    :sell(trade) => {
      add_shares(edit next.bought, -trade.shares)
      next.add_cash(settlement(trade))
    }
    :sell_pledged(trade) => {
      add_shares(edit next.pledged, -trade.shares)
      next.add_cash(settlement(trade))
    }
  }

  next
}

fn settlement(trade: Trade) -> Yen { worth(trade.shares, trade.price) }

fn Stake.add_cash(edit self, change: Balance) {
  @cash = Balance.of(@cash + change) else fail Refusal.too_large
}

fn add_shares(edit shares: Shares, change: Int) {
  total = shares.checked_add(change) else fail Refusal.too_large
  shares = Shares.of(total) else fail Refusal.too_few_shares
}

// Turns the portfolio into the one that `after` returns.
pub fn Portfolio.settle(edit self, action: Action) {
  claim if fails { identical(self, old self) }

  Stake { cash, bought, pledged, .. } = @stake(action).after(action)
  @cash = cash
  match action {
    :deposit(_) | :withdraw(_) => {}
    :pledge(lot) | :release(lot) => set_shares(edit @pledged, lot.symbol, pledged)
    :buy(trade) | :sell(trade) => set_shares(edit @positions, trade.symbol, bought)
    :sell_pledged(trade) => set_shares(edit @pledged, trade.symbol, pledged)
  }
}

fn set_shares(edit holdings: Holdings, symbol: Str, shares: Shares) {
  spec was = held(old holdings, symbol)

  claim every prices: Prices {
    positions_value(holdings, prices) - positions_value(old holdings, prices)
      == position_value(symbol, shares, prices) - position_value(symbol, was, prices)
  }

  claim every prices: Prices {
    every policy: Policy {
      pledges_value(holdings, prices, policy) - pledges_value(old holdings, prices, policy)
        == pledge_value(symbol, shares, prices, policy) - pledge_value(symbol, was, prices, policy)
    }
  }

  claim every new_trade: Trade? {
    every lowest_traded: Prices {
      every prices: Prices {
        price = lowest_price(symbol, new_trade, lowest_traded, prices)
        lowest_positions(holdings, new_trade, lowest_traded, prices)
              - lowest_positions(old holdings, new_trade, lowest_traded, prices)
            == yen_for(shares, price) - yen_for(was, price)
          and every policy: Policy {
            lowest_pledges(holdings, new_trade, lowest_traded, prices, policy)
                - lowest_pledges(old holdings, new_trade, lowest_traded, prices, policy)
              == pledge_at(symbol, shares, price, policy) - pledge_at(symbol, was, price, policy)
          }
      }
    }
  }

  if shares == 0 { _ = holdings.swap_remove(symbol) } else { holdings[symbol] = shares }
}

fn Stake.value_by(self, policy: Policy, price_of: fn(Str) -> Price?) -> Valuation {
  spec is_priced = if @symbol is some(symbol) {
    (@bought + @pledged == 0 or price_of(symbol) is not none)
      and (@pledged == 0 or policy.collateral_discounts.has(symbol))
  }

  claim succeeds
    == (is_priced
      and if @symbol is some(symbol) {
        price = price_of(symbol) else 0
        yen_for(@bought, price) <= max_yen and yen_for(@pledged, price) <= max_yen
      })

  claim if fails and is_priced { fails Refusal.too_large }
  claim if succeeds {
    result.cash == @cash
      and if @symbol is some(symbol) {
        price = price_of(symbol) else 0
        result.positions == yen_for(@bought, price)
          and result.pledged == pledge_at(symbol, @pledged, price, policy)
      } else {
        result.positions == 0 and result.pledged == 0
      }
  }

  var value = Valuation { cash: @cash, positions: 0, pledged: 0 }
  symbol = @symbol else return value
  if @bought > 0 { value.positions = worth(@bought, price_of(symbol)) }
  if @pledged > 0 {
    value.pledged = worth_as_pledge(symbol, @pledged, price_of(symbol), policy)
  }

  value
}

// The whole value, once a stake in it that was worth `was` is worth `now`.
fn Valuation.replacing(self, was: Valuation, now: Valuation) -> Valuation {
  Valuation {
    cash: now.cash,
    positions: add(@positions - was.positions, now.positions),
    pledged: add(@pledged - was.pledged, now.pledged),
  }
}

// The value that an action would leave, given the portfolio's `value` at these prices.
pub fn Portfolio.value_after(
  self,
  action: Action,
  value: Valuation,
  prices: Prices,
  policy: Policy,
) -> Valuation {
  proved require @is_worth(value, prices, policy)

  claim if @after(action) returns next {
    succeeds == (next.is_priced(prices, policy) and next.is_within_limit(prices, policy))
  }

  claim if succeeds and @after(action) returns next { next.is_worth(result, prices, policy) }
  claim if fails and @can_offer(action, prices, policy) { fails Refusal.too_large }

  proof stake_is_part_of_value(self, action, prices, policy)
  proof action_moves_one_value(self, action, prices, policy)
  stake = @stake(action)
  value.replacing(
    stake.value_by(policy, symbol => prices.get(symbol)),
    stake.after(action).value_by(policy, symbol => prices.get(symbol)),
  )
}

// The same for `at_lowest`, the portfolio's `value_at_lowest`. If the action is a trade, its own
// price counts too.
pub fn Portfolio.lowest_value_after(
  self,
  action: Action,
  at_lowest: Valuation,
  lowest_traded: Prices,
  prices: Prices,
  policy: Policy,
) -> Valuation {
  proved require @is_priced(prices, policy) and @is_within_limit(prices, policy)
  proved require @is_worth_at_lowest(at_lowest, none, lowest_traded, prices, policy)

  claim if @after(action) returns next
      and next.is_priced(prices, policy)
      and next.is_within_limit(prices, policy) {
    succeeds and next.is_worth_at_lowest(result, action.trade(), lowest_traded, prices, policy)
  }

  claim if fails and @can_offer(action, prices, policy) { fails Refusal.too_large }

  proof stake_is_part_of_value(self, action, prices, policy)
  proof if @after(action) returns next {
    lowest_is_at_most_close(next, action.trade(), lowest_traded, prices, policy)
  }

  stake = @stake(action)
  was = stake.value_by(policy, symbol => lowest_quote(symbol, none, lowest_traded, prices))
  now = stake.after(action)
    .value_by(policy, symbol => lowest_quote(symbol, action.trade(), lowest_traded, prices))
  proof stake_moves_lowest_value(self, action, was, now, lowest_traded, prices, policy)
  at_lowest.replacing(was, now)
}

// What a sale would take off the shortfall if its security had closed at the sale's own price.
// `value` is the portfolio's at the last closing prices.
pub fn Portfolio.relief_at_own_price(
  self,
  sale: Action,
  value: Valuation,
  prices: Prices,
  policy: Policy,
) -> Int {
  proved require sale is :sell(trade) | :sell_pledged(trade)
    and prices.get(trade.symbol) is some(last)
    and trade.price <= last
  proved require @is_worth(value, prices, policy)

  claim if @after(sale) returns _ { succeeds }
  claim if fails and @can_offer(sale, prices, policy) { fails Refusal.too_large }
  claim if succeeds
      and sale.trade() is some(trade)
      and @after(sale) returns next
      and @value_at_trade(trade, prices, policy) returns unsold
      and next.value_at_trade(trade, prices, policy) returns sold {
    result == unsold.shortfall(policy.restore_ratio) - sold.shortfall(policy.restore_ratio)
  }

  trade = sale.trade() else panic("a sale is a trade")
  proof action_moves_one_holding(self, sale, Map(), prices, policy)
  proof trade_moves_one_price(self, trade, Map(), prices, policy)
  proof lowest_is_at_most_close(self, none, Map(), prices, policy)
  proof stake_is_part_of_value(self, sale, prices, policy)
  prove lowest_price(trade.symbol, trade, Map(), prices) == trade.price
  prove lowest_price(trade.symbol, none, Map(), prices) == prices[trade.symbol]

  stake = @stake(sale)
  at_close = stake.value_by(policy, symbol => prices.get(symbol))
  unsold = value.replacing(at_close, stake.value_by(policy, _ => trade.price))
  sold = value.replacing(at_close, stake.after(sale).value_by(policy, _ => trade.price))
  prove @is_worth_at_lowest(unsold, trade, Map(), prices, policy)
  prove if @after(sale) returns next { next.is_worth_at_lowest(sold, trade, Map(), prices, policy) }
  unsold.shortfall(policy.restore_ratio) - sold.shortfall(policy.restore_ratio)
}
