// Lemmas on how one security's shares and price bear on a portfolio's value.
part of portfolio

// A trade lowers the price of its own security, and of no other.
proof fn trade_moves_one_price(
  portfolio: Portfolio,
  trade: Trade,
  lowest_traded: Prices,
  prices: Prices,
  policy: Policy,
) {
  spec was = lowest_price(trade.symbol, none, lowest_traded, prices)
  spec now = lowest_price(trade.symbol, trade, lowest_traded, prices)
  spec bought = held(portfolio.positions, trade.symbol)
  spec pledged = held(portfolio.pledged, trade.symbol)

  claim lowest_positions(portfolio.positions, trade, lowest_traded, prices) - yen_for(bought, now)
    == lowest_positions(portfolio.positions, none, lowest_traded, prices) - yen_for(bought, was)
  claim lowest_pledges(portfolio.pledged, trade, lowest_traded, prices, policy)
      - pledge_at(trade.symbol, pledged, now, policy)
    == lowest_pledges(portfolio.pledged, none, lowest_traded, prices, policy)
      - pledge_at(trade.symbol, pledged, was, policy)

  if portfolio.positions.position(trade.symbol) is some(at) {
    sum_differs_at(
      portfolio.positions.entry_list(),
      at,
      each => yen_for(each.value, lowest_price(each.key, trade, lowest_traded, prices)),
      each => yen_for(each.value, lowest_price(each.key, none, lowest_traded, prices)),
    )
  }

  if portfolio.pledged.position(trade.symbol) is some(at) {
    sum_differs_at(
      portfolio.pledged.entry_list(),
      at,
      each => pledge_at(
        each.key,
        each.value,
        lowest_price(each.key, trade, lowest_traded, prices),
        policy,
      ),
      each => pledge_at(
        each.key,
        each.value,
        lowest_price(each.key, none, lowest_traded, prices),
        policy,
      ),
    )
  }
}

// The value at the lowest prices is at most that at the close, and the same if no price is lower.
pub proof fn lowest_is_at_most_close(
  portfolio: Portfolio,
  new_trade: Trade?,
  lowest_traded: Prices,
  prices: Prices,
  policy: Policy,
) {
  spec positions = lowest_positions(portfolio.positions, new_trade, lowest_traded, prices)
  spec pledged = lowest_pledges(portfolio.pledged, new_trade, lowest_traded, prices, policy)

  claim positions <= positions_value(portfolio.positions, prices)
  claim pledged <= pledges_value(portfolio.pledged, prices, policy)
  claim if lowest_traded.is_empty()
      and (if new_trade is some(trade) { trade.price >= (prices.get(trade.symbol) else 0) }) {
    positions == positions_value(portfolio.positions, prices)
      and pledged == pledges_value(portfolio.pledged, prices, policy)
  }
}

// Once the new trade is noted among the others, the value is the same without it.
pub proof fn noted_trade_counts_the_same(
  portfolio: Portfolio,
  new_trade: Trade?,
  lowest_traded: Prices,
  noted: Prices,
  prices: Prices,
  policy: Policy,
) {
  require every symbol: Text {
    noted.get(symbol) == lowest_traded_after(symbol, new_trade, lowest_traded, prices)
  }

  claim lowest_positions(portfolio.positions, none, noted, prices)
    == lowest_positions(portfolio.positions, new_trade, lowest_traded, prices)
  claim lowest_pledges(portfolio.pledged, none, noted, prices, policy)
    == lowest_pledges(portfolio.pledged, new_trade, lowest_traded, prices, policy)
}

// An action changes the value at the lowest prices by that of the shares that it moves.
proof fn action_moves_one_holding(
  portfolio: Portfolio,
  action: Action,
  lowest_traded: Prices,
  prices: Prices,
  policy: Policy,
) {
  spec new_trade = action.trade()

  claim if portfolio.after(action) returns next {
    if action.symbol() is some(symbol) {
      price = lowest_price(symbol, new_trade, lowest_traded, prices)
      lowest_positions(next.positions, new_trade, lowest_traded, prices)
            - yen_for(held(next.positions, symbol), price)
          == lowest_positions(portfolio.positions, new_trade, lowest_traded, prices)
            - yen_for(held(portfolio.positions, symbol), price)
        and lowest_pledges(next.pledged, new_trade, lowest_traded, prices, policy)
            - pledge_at(symbol, held(next.pledged, symbol), price, policy)
          == lowest_pledges(portfolio.pledged, new_trade, lowest_traded, prices, policy)
            - pledge_at(symbol, held(portfolio.pledged, symbol), price, policy)
    } else {
      identical(next.positions, portfolio.positions) and identical(next.pledged, portfolio.pledged)
    }
  }
}

// The same goes for the value at the last closing prices.
proof fn action_moves_one_value(
  portfolio: Portfolio,
  action: Action,
  prices: Prices,
  policy: Policy,
) {
  claim if portfolio.after(action) returns next and action.symbol() is some(symbol) {
    positions_value(next.positions, prices)
          - position_value(symbol, held(next.positions, symbol), prices)
        == positions_value(portfolio.positions, prices)
          - position_value(symbol, held(portfolio.positions, symbol), prices)
      and pledges_value(next.pledged, prices, policy)
          - pledge_value(symbol, held(next.pledged, symbol), prices, policy)
        == pledges_value(portfolio.pledged, prices, policy)
          - pledge_value(symbol, held(portfolio.pledged, symbol), prices, policy)
  }
}

// `was` and `now` are the stake's values at the lowest prices, before and after the action.
proof fn stake_moves_lowest_value(
  portfolio: Portfolio,
  action: Action,
  was: Valuation,
  now: Valuation,
  lowest_traded: Prices,
  prices: Prices,
  policy: Policy,
) {
  require is_lowest_value(was, portfolio.stake(action), none, lowest_traded, prices, policy)
  require if portfolio.after(action) returns next {
    is_lowest_value(now, next.stake(action), action.trade(), lowest_traded, prices, policy)
  }

  claim if portfolio.after(action) returns next {
    lowest_positions(next.positions, action.trade(), lowest_traded, prices) - now.positions
      == lowest_positions(portfolio.positions, none, lowest_traded, prices) - was.positions
  }

  claim if portfolio.after(action) returns next {
    lowest_pledges(next.pledged, action.trade(), lowest_traded, prices, policy) - now.pledged
      == lowest_pledges(portfolio.pledged, none, lowest_traded, prices, policy) - was.pledged
  }

  action_moves_one_holding(portfolio, action, lowest_traded, prices, policy)
  if action.trade() is some(trade) {
    trade_moves_one_price(portfolio, trade, lowest_traded, prices, policy)
  }
}

spec fn is_lowest_value(
  value: Valuation,
  stake: Stake,
  new_trade: Trade?,
  lowest_traded: Prices,
  prices: Prices,
  policy: Policy,
) -> Bool {
  symbol = stake.symbol else return value.positions == 0 and value.pledged == 0
  price = lowest_price(symbol, new_trade, lowest_traded, prices)
  value.positions == yen_for(stake.bought, price)
    and value.pledged == pledge_at(symbol, stake.pledged, price, policy)
}

// An action does to its stake what it does to the portfolio, and the stake has a value if that
// does.
proof fn stake_is_part_of_value(
  portfolio: Portfolio,
  action: Action,
  prices: Prices,
  policy: Policy,
) {
  claim if portfolio.after(action) returns next {
    portfolio.stake(action).after(action) returns moved and moved == next.stake(action)
  }

  claim if action.symbol() is some(symbol) { can_value_holding(portfolio, symbol, prices, policy) }
  claim if action.symbol() is some(symbol) and portfolio.after(action) returns next {
    can_value_holding(next, symbol, prices, policy)
  }
}

// In a portfolio that has a value, each holding has one, at its last close or any lower price.
spec fn can_value_holding(
  portfolio: Portfolio,
  symbol: Str,
  prices: Prices,
  policy: Policy,
) -> Bool {
  bought = held(portfolio.positions, symbol)
  pledged = held(portfolio.pledged, symbol)
  (if portfolio.is_priced(prices, policy) {
    (bought + pledged == 0 or prices.has(symbol))
      and (pledged == 0 or policy.collateral_discounts.has(symbol))
  })
    and every price: Price {
      if portfolio.is_within_limit(prices, policy) and price <= (prices.get(symbol) else 0) {
        yen_for(bought, price) <= position_value(symbol, bought, prices) <= max_yen
          and yen_for(pledged, price) <= max_yen
          and pledge_at(symbol, pledged, price, policy)
            <= pledge_value(symbol, pledged, prices, policy)
      }
    }
}
