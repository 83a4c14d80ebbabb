// Lemmas on how actions and prices bear on a whole portfolio's shortfall.
part of portfolio

pub proof fn relief_is_exact(portfolio: Portfolio, action: Action, prices: Prices, policy: Policy) {
  claim if portfolio.after(action) returns next {
    next.missing(prices, policy)
      == portfolio.missing(prices, policy) - portfolio.relief(action, prices, policy)
  }
}

// A value depends on the prices, and not on the order that they came in.
pub proof fn same_prices_same_value(portfolio: Portfolio, a: Prices, b: Prices, policy: Policy) {
  require every symbol: Text { a.get(symbol) == b.get(symbol) }

  claim positions_value(portfolio.positions, a) == positions_value(portfolio.positions, b)
  claim pledges_value(portfolio.pledged, a, policy) == pledges_value(portfolio.pledged, b, policy)
}

pub proof fn lower_prices_leave_more_missing(
  portfolio: Portfolio,
  low: Prices,
  high: Prices,
  policy: Policy,
) {
  require every symbol: Text { (low.get(symbol) else 0) <= (high.get(symbol) else 0) }

  claim portfolio.missing(low, policy) >= portfolio.missing(high, policy)

  prove positions_value(portfolio.positions, low) <= positions_value(portfolio.positions, high)
  prove pledges_value(portfolio.pledged, low, policy)
    <= pledges_value(portfolio.pledged, high, policy)
}

// A portfolio that has a ratio at the lowest prices has it at any prices from there to the close.
pub proof fn covered_at_higher_prices(
  portfolio: Portfolio,
  new_trade: Trade?,
  lowest_traded: Prices,
  market: Prices,
  prices: Prices,
  policy: Policy,
) {
  require portfolio.is_priced(prices, policy), portfolio.is_within_limit(prices, policy)
  require every symbol: Text {
    market.has(symbol) == prices.has(symbol)
      and lowest_price(symbol, new_trade, lowest_traded, prices)
        <= (market.get(symbol) else 0)
        <= (prices.get(symbol) else 0)
  }

  claim portfolio.is_priced(market, policy), portfolio.is_within_limit(market, policy)
  claim if portfolio.value_at_lowest(new_trade, lowest_traded, prices, policy) returns low
      and portfolio.value(market, policy) returns high
      and not low.is_below(policy.initial_ratio) {
    not high.is_below(policy.initial_ratio)
  }

  prove positions_value(portfolio.positions, market) <= positions_value(portfolio.positions, prices)
  prove pledges_value(portfolio.pledged, market, policy)
    <= pledges_value(portfolio.pledged, prices, policy)
  prove if portfolio.value_at_lowest(new_trade, lowest_traded, prices, policy) returns low {
    low.positions <= positions_value(portfolio.positions, market)
      and low.pledged <= pledges_value(portfolio.pledged, market, policy)
  }
}
