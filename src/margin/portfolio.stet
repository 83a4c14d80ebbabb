// What a client holds, and what it's worth as collateral.
import ./actions { Action, Refusal, Trade }
import ./money { Balance, PositiveShares, Price, Ratio, Yen, discounted, market_value, portion }
import ./policy { Policy }

// Closing prices, by symbol.
pub type Prices = Map<Text, Price>
pub type Holdings = Map<Text, PositiveShares>

pub data Portfolio {
  cash: Balance = 0,            // Negative for a loan from the firm.
  positions: Holdings = Map(),  // Bought on margin.
  pledged: Holdings = Map(),    // Deposited as collateral.
}

// `pledged` is after discounts.
pub data Valuation { cash: Balance, positions: Yen, pledged: Yen }

pub fn Valuation.collateral(self) -> Int { @cash + @positions + @pledged }

// How much collateral is missing at this ratio. It's negative if there's some to spare.
pub fn Valuation.shortfall(self, ratio: Ratio) -> Int {
  // It's the least whole number of yen that brings the account to the ratio.
  claim (@cash + @positions + @pledged + result) * 10_000 >= @positions * ratio.units
  claim (@cash + @positions + @pledged + result - 1) * 10_000 < @positions * ratio.units

  portion(@positions, ratio) - @collateral()
}

pub fn Valuation.is_below(self, ratio: Ratio) -> Bool { @shortfall(ratio) > 0 }

pub fn Portfolio.value(self, prices: Prices, policy: Policy) -> Valuation {
  @value_by(policy, symbol => prices.get(symbol))
}

// The value if one security were at the price of a trade, and not at its last close.
pub fn Portfolio.value_at_trade(self, trade: Trade, prices: Prices, policy: Policy) -> Valuation {
  @value_by(policy, symbol => if symbol == trade.symbol { trade.price } else { prices.get(symbol) })
}

fn Portfolio.value_by(self, policy: Policy, price_of: fn(Str) -> Price?) -> Valuation {
  var positions: Yen = 0, pledged: Yen = 0
  for symbol, shares in @positions { positions = add(positions, worth(shares, price_of(symbol))) }

  for symbol, shares in @pledged {
    discount = policy.collateral_discounts.get(symbol) else fail Refusal.not_collateral
    pledged = add(pledged, discounted(worth(shares, price_of(symbol)), discount))
  }

  Valuation { cash: @cash, positions, pledged }
}

fn worth(shares: PositiveShares, quote: Price?) -> Yen {
  price = quote else fail Refusal.no_price
  market_value(shares, price) else fail Refusal.too_large
}

fn add(total: Yen, amount: Yen) -> Yen { Yen.of(total + amount) else fail Refusal.too_large }

// The portfolio that an action would leave. Whether the client may take it is the account's job.
pub fn Portfolio.after(self, action: Action) -> Portfolio {
  var next = self
  match action {
    :deposit(yen) => next.add_cash(yen)
    :withdraw(yen) => next.add_cash(-yen)
    :pledge(lot) => add_shares(edit next.pledged, lot.symbol, lot.shares)
    :release(lot) => add_shares(edit next.pledged, lot.symbol, -lot.shares)
    :buy(trade) => {
      add_shares(edit next.positions, trade.symbol, trade.shares)
      next.add_cash(-settlement(trade))
    }
    :sell(trade) => {
      add_shares(edit next.positions, trade.symbol, -trade.shares)
      next.add_cash(settlement(trade))
    }
    :sell_pledged(trade) => {
      add_shares(edit next.pledged, trade.symbol, -trade.shares)
      next.add_cash(settlement(trade))
    }
  }

  next
}

fn settlement(trade: Trade) -> Yen { worth(trade.shares, trade.price) }

fn Portfolio.add_cash(edit self, change: Balance) {
  @cash = Balance.of(@cash + change) else fail Refusal.too_large
}

fn add_shares(edit holdings: Holdings, symbol: Str, change: Int) {
  held: Int = holdings.get(symbol) else 0
  shares = held.checked_add(change) else fail Refusal.too_large
  if shares < 0 { fail Refusal.too_few_shares }
  if shares == 0 { _ = holdings.swap_remove(symbol) } else { holdings[symbol] = shares }
}
