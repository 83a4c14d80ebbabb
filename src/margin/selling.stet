// What to sell, across a client's holdings, to earn a given credit or else repay the loan.
import ./actions { Action, Trade, trade_none, trades_any }
import ./holding { Holding, least_sale, value_of }
import ./money { PositiveYen, Ratio, Yen, portion, yen_for }
import ./policy { Policy }
import ./portfolio { Holdings, Portfolio, Prices, Valuation, positions_value }
import ./ways { is_at_close, is_just_enough, rest_after, sells_out }

// Each step is taken in its turn. Each but the last sells a whole holding and isn't enough, and the
// last is just enough. Nothing is said of the steps after one that would be refused as too large.
pub spec fn are_just_enough(
  steps: [Action],
  needed: Int,
  portfolio: Portfolio,
  prices: Prices,
  policy: Policy,
  halted: Set<Text>,
) -> Bool {
  trade_none(steps, halted) and steps.last() is some(last) and {
    earlier = steps[..steps.size - 1]
    fall_short(earlier, needed, portfolio, prices, policy, halted)
      and if after_steps(earlier, portfolio) is some(now) {
        is_in_turn(last, now, halted)
          and is_just_enough(
            [last],
            needed_now(needed, portfolio, now, prices, policy),
            now,
            prices,
            policy,
          )
      }
  }
}

pub spec fn fall_short(
  steps: [Action],
  needed: Int,
  portfolio: Portfolio,
  prices: Prices,
  policy: Policy,
  halted: Set<Text>,
) -> Bool {
  every at, step in steps {
    if after_steps(steps[..at], portfolio) is some(now) {
      still_needed = needed_now(needed, portfolio, now, prices, policy)
      falls_short(step, still_needed, now, prices, policy, halted)
    }
  }
}

pub spec fn falls_short(
  step: Action,
  needed: Int,
  portfolio: Portfolio,
  prices: Prices,
  policy: Policy,
  halted: Set<Text>,
) -> Bool {
  is_in_turn(step, portfolio, halted)
    and sells_out(portfolio, step)
    and is_at_close(step, prices)
    and portfolio.relief(step, prices, policy) >= 0
    and rest_after(step, needed, portfolio, prices, policy) > 0
}

pub spec fn is_in_turn(step: Action, portfolio: Portfolio, halted: Set<Text>) -> Bool {
  match step {
    :sell(_) => true
    :sell_pledged(_) => are_halted(portfolio.positions, halted)
    :deposit(_) => are_halted(portfolio.positions, halted) and are_halted(portfolio.pledged, halted)
    else => false
  }
}

spec fn are_halted(holdings: Holdings, halted: Set<Text>) -> Bool {
  every symbol, _ in holdings { halted.has(symbol) }
}

// It's none if a step can't be settled.
pub spec fn after_steps(steps: [Action], portfolio: Portfolio) -> Portfolio? {
  last = steps.last() else return portfolio
  before = try after_steps(steps[..steps.size - 1], portfolio)
  if before.after(last) returns next { next } else { none }
}

// What's left of `needed` once sales have turned the portfolio `first` into `now`.
pub spec fn needed_now(
  needed: Int,
  first: Portfolio,
  now: Portfolio,
  prices: Prices,
  policy: Policy,
) -> Int {
  needed - (first.missing(prices, policy) - now.missing(prices, policy))
}

// Sells the largest holding whose turn it is, until one alone is enough. If none ever is, the last
// step is a deposit. Halted holdings are passed over. `valuation` is the portfolio's at these
// prices.
internal fn steps_to_meet(
  needed: PositiveYen,
  portfolio: Portfolio,
  valuation: Valuation,
  prices: Prices,
  policy: Policy,
  halted: Set<Text>,
) -> List<Action> {
  proved require valuation.positions == positions_value(portfolio.positions, prices)
  proved require portfolio.has_loan()

  claim are_just_enough(result, needed, portfolio, prices, policy, halted)

  positions = for_sale(portfolio.positions, halted)
  pledged = for_sale(portfolio.pledged, halted)
  turns = turns_of(positions, prices, _ => policy.restore_ratio)
    + turns_of(pledged, prices, symbol => policy.collateral_discounts[symbol])
  var steps = List<Action>()
  var left = Remainder {
    needed,
    cash: portfolio.cash,
    halted: proof_only(halted),
    positions,
    positions_value: valuation.positions,
    pledged,
  }

  while not left.in_turn().is_empty() {
    invariant left.is_sound(prices) and identical(left.halted, halted) and trade_none(steps, halted)
    invariant fall_short(steps, needed, portfolio, prices, policy, halted)
    invariant if after_steps(steps, portfolio) is some(now) {
      left.matches(now, prices)
        and left.needed == needed_now(needed, portfolio, now, prices, policy)
    }

    turn = turns[steps.size]
    if left.is_met_by(turn.largest, prices, policy)
        or left.is_met_by(turn.most_credited, prices, policy) {
      return steps + [left.cheapest_sale(prices, policy) else panic("one holding is enough")]
    }

    steps.push(left.sell_out(turn.largest, prices, policy))
  }

  steps + [:deposit(min(left.needed, -left.cash))]
}

fn for_sale(holdings: Holdings, halted: Set<Text>) -> Holdings {
  holdings.filter((symbol, _) => not halted.has(symbol))
}

// Of the holdings that are left to choose from, the ones that would raise the most cash and earn
// the most credit. Discounts can set them apart. If neither is enough, no other is, so a step
// needn't try them all.
data Turn { largest: Text, most_credited: Text }

// One turn for each holding, from the greatest market value down, and by symbol where those tie.
fn turns_of(holdings: Holdings, prices: Prices, ratio_of: fn(Str) -> Ratio) -> List<Turn> {
  var values = holdings.map((symbol, shares) => (copy symbol, value_of(shares, prices[symbol])))
  values.sort_by(((symbol, value)) => (-value, symbol[..]))

  var turns = List<Turn>(), most_credited = "", most: Yen = 0
  for (symbol, value) in reverse values {
    credit = portion(value, ratio_of(symbol))
    if credit >= most {
      most = credit
      most_credited = symbol
    }

    turns.push(Turn { largest: symbol, most_credited })
  }

  turns.reversed()
}

// What's still needed, and what the client would still have, after the steps so far.
data Remainder {
  needed: PositiveYen,
  cash: Int,
  halted: ProofOnly<Set<Text>>,
  positions: Holdings,   // Just those that can be sold.
  positions_value: Yen,  // Of the halted ones too.
  pledged: Holdings,     // Just those that can be sold.
}

spec fn Remainder.is_sound(self, prices: Prices) -> Bool {
  positions_value(@positions, prices) <= @positions_value and @cash < 0 and every symbol: Text {
    if @halted.has(symbol) { not @positions.has(symbol) and not @pledged.has(symbol) }
  }
}

spec fn Remainder.matches(self, portfolio: Portfolio, prices: Prices) -> Bool {
  @cash == portfolio.cash
    and @positions_value == positions_value(portfolio.positions, prices)
    and every symbol: Text {
      if not @halted.has(symbol) {
        @positions.get(symbol) == portfolio.positions.get(symbol)
          and @pledged.get(symbol) == portfolio.pledged.get(symbol)
      }
    }
}

// Pledged shares are sold only once no position is left to sell.
fn Remainder.in_turn(self) -> read Holdings {
  if @positions.is_empty() { @pledged } else { @positions }
}

fn Remainder.sale(self, take trade: Trade) -> Action {
  if @positions.is_empty() { :sell_pledged(trade) } else { :sell(trade) }
}

fn Remainder.holding(self, symbol: Str, prices: Prices, policy: Policy) -> Holding {
  whole = Trade { symbol, shares: @in_turn()[symbol], price: prices[symbol] }
  if @positions.is_empty() {
    Holding.pledged(whole, @cash, policy)
  } else {
    Holding.position(whole, @positions_value, @cash, policy)
  }
}

fn Remainder.is_met_by(self, symbol: Str, prices: Prices, policy: Policy) -> Bool {
  holding = @holding(symbol, prices, policy)
  holding.rest(holding.whole.shares, @needed) <= 0
}

// Of the least sales of the holdings that are enough alone, the one that raises the fewest yen.
fn Remainder.cheapest_sale(self, prices: Prices, policy: Policy) -> Action? {
  proved require @is_sound(prices)

  claim if result is some(sale) { not trades_any(sale, @halted) }
  claim if result is some(sale) {
    every now: Portfolio {
      if @matches(now, prices) {
        is_in_turn(sale, now, @halted) and is_just_enough([sale], @needed, now, prices, policy)
      }
    }
  }

  var sales = List<Trade>()
  for symbol, _ in @in_turn() {
    invariant every trade in sales {
      every now: Portfolio {
        if @matches(now, prices) { is_just_enough([@sale(trade)], @needed, now, prices, policy) }
      }
    }

    if @is_met_by(symbol, prices, policy) {
      sales.push(least_sale(@needed, @holding(symbol, prices, policy)))
    }
  }

  @sale(try sales.min_by(sale => (value_of(sale.shares, sale.price), sale.symbol[..])))
}

// Sells all of a holding that isn't enough.
fn Remainder.sell_out(edit self, symbol: Str, prices: Prices, policy: Policy) -> Action {
  spec was = old self

  proved require @is_sound(prices) and not @is_met_by(symbol, prices, policy)

  claim @is_sound(prices) and not trades_any(result, @halted)
  claim every now: Portfolio {
    if was.matches(now, prices) {
      falls_short(result, was.needed, now, prices, policy, @halted)
        and if now.after(result) returns next {
          @matches(next, prices) and @needed == needed_now(was.needed, now, next, prices, policy)
        }
    }
  }

  holding = @holding(symbol, prices, policy)
  sale = @sale(holding.whole)
  proceeds = value_of(holding.whole.shares, holding.whole.price)
  @needed -= holding.credit(holding.whole.shares)
  @cash += proceeds
  if @positions.is_empty() {
    _ = @pledged.swap_remove(symbol)
  } else {
    _ = @positions.swap_remove(symbol)
    @positions_value -= proceeds
  }

  sale
}
