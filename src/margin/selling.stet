// What to sell, across a client's holdings, to earn a given credit or else repay the loan.
import ./actions { Action, Trade }
import ./holding { Holding, least_sale, value_of }
import ./money { PositiveYen, Ratio, Yen, portion }
import ./policy { Policy }
import ./portfolio { Holdings, Portfolio, Prices, Valuation }

// Sells the largest holding whose turn it is, until one alone is enough. If none ever is, the last
// step is a deposit. `valuation` is the portfolio's at these prices.
internal fn steps_to_meet(
  needed: PositiveYen,
  portfolio: Portfolio,
  valuation: Valuation,
  prices: Prices,
  policy: Policy,
) -> List<Action> {
  turns = turns_of(portfolio.positions, prices, _ => policy.restore_ratio)
    + turns_of(portfolio.pledged, prices, symbol => policy.collateral_discounts[symbol])
  var steps = List<Action>()
  var left = Remainder {
    needed,
    cash: portfolio.cash,
    positions: portfolio.positions,
    positions_value: valuation.positions,
    pledged: portfolio.pledged,
  }

  while not left.in_turn().is_empty() {
    turn = turns[steps.size]
    if left.is_met_by(turn.largest, prices, policy)
        or left.is_met_by(turn.most_credited, prices, policy) {
      return steps + [left.cheapest_sale(prices, policy) else panic("one holding is enough")]
    }

    steps.push(left.sell_out(turn.largest, prices, policy))
  }

  steps + [:deposit(min(left.needed, -left.cash))]
}

// Of the holdings that are left to choose from, the ones that would raise the most cash and earn
// the most credit. Discounts can set them apart. If neither is enough, no other is, so a step
// needn't try them all.
data Turn { largest: Text, most_credited: Text }

// One turn for each holding, from the greatest market value down, and by symbol where those tie.
fn turns_of(holdings: Holdings, prices: Prices, ratio_of: fn(Str) -> Ratio) -> List<Turn> {
  var values = holdings.map((symbol, shares) => (copy symbol, value_of(shares, prices[symbol])))
  values.sort_by(((symbol, value)) => (-value, symbol[..]))

  var turns = List<Turn>(), most_credited = "", most: Yen = 0
  for (symbol, value) in reverse values {
    credit = portion(value, ratio_of(symbol))
    if credit >= most {
      most = credit
      most_credited = symbol
    }

    turns.push(Turn { largest: symbol, most_credited })
  }

  turns.reversed()
}

// What's still needed, and what the client would still have, after the steps so far. It isn't a
// Portfolio, since a plan goes on past a sale that would be refused for leaving too much cash.
data Remainder {
  needed: PositiveYen,
  cash: Int,
  positions: Holdings,
  positions_value: Yen,
  pledged: Holdings,
}

// Pledged shares are sold only once no position is left.
fn Remainder.in_turn(self) -> read Holdings {
  if @positions.is_empty() { @pledged } else { @positions }
}

fn Remainder.sale(self, take trade: Trade) -> Action {
  if @positions.is_empty() { :sell_pledged(trade) } else { :sell(trade) }
}

fn Remainder.holding(self, symbol: Str, prices: Prices, policy: Policy) -> Holding {
  whole = Trade { symbol, shares: @in_turn()[symbol], price: prices[symbol] }
  if @positions.is_empty() {
    Holding.pledged(whole, has_positions: false, @cash, policy)
  } else {
    Holding.position(whole, @positions_value, @positions.size == 1, @cash, policy)
  }
}

fn Remainder.is_met_by(self, symbol: Str, prices: Prices, policy: Policy) -> Bool {
  holding = @holding(symbol, prices, policy)
  holding.rest(holding.whole.shares, @needed) <= 0
}

// Of the least sales of the holdings that are enough alone, the one that raises the fewest yen.
fn Remainder.cheapest_sale(self, prices: Prices, policy: Policy) -> Action? {
  var sales = List<Trade>()
  for symbol, _ in @in_turn() {
    if @is_met_by(symbol, prices, policy) {
      sales.push(least_sale(@needed, @holding(symbol, prices, policy)))
    }
  }

  @sale(try sales.min_by(sale => (value_of(sale.shares, sale.price), sale.symbol[..])))
}

// Sells all of a holding that isn't enough.
fn Remainder.sell_out(edit self, symbol: Str, prices: Prices, policy: Policy) -> Action {
  holding = @holding(symbol, prices, policy)
  sale = @sale(holding.whole)
  proceeds = value_of(holding.whole.shares, holding.whole.price)
  @needed -= holding.credit(holding.whole.shares)
  @cash += proceeds
  if @positions.is_empty() {
    _ = @pledged.swap_remove(symbol)
  } else {
    _ = @positions.swap_remove(symbol)
    @positions_value -= proceeds
  }

  sale
}
