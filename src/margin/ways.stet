// The ways to earn a given credit, at the last closing prices.
import ./actions { Action, Lot, Trade }
import ./money { PositiveShares, PositiveYen, Price, Shares, Yen, discounted, portion }
import ./policy { Policy }
import ./portfolio { Portfolio, Prices, Valuation }

// Actions that are enough together.
pub type Way = List<Action>

// Lists a cash deposit, a pledge of each accepted security that the client has already, and a sale
// of each holding. `valuation` is the portfolio's at these prices.
internal fn ways_to_meet(
  needed: PositiveYen,
  portfolio: Portfolio,
  valuation: Valuation,
  prices: Prices,
  policy: Policy,
) -> List<Way> {
  var ways: List<Way> = [[:deposit(needed)]]
  for symbol in Set.of(portfolio.positions.keys() + portfolio.pledged.keys()).keys().sorted() {
    lot = pledge_to_meet(needed, symbol, portfolio, prices, policy) else continue
    ways.push([:pledge(lot)])
  }

  for symbol in portfolio.positions.keys().sorted() {
    whole = Trade { symbol, shares: portfolio.positions[symbol], price: prices[symbol] }
    sale = plan_sale(
      needed,
      whole,
      shares => position_sale_credit(whole, shares, valuation, policy),
    ) else continue
    ways.push(with_deposit(:sell(sale.trade), sale.remainder))
  }

  for symbol in portfolio.pledged.keys().sorted() {
    whole = Trade { symbol, shares: portfolio.pledged[symbol], price: prices[symbol] }
    sale =
      plan_sale(needed, whole, shares => pledged_sale_credit(whole, shares, policy)) else continue
    ways.push(with_deposit(:sell_pledged(sale.trade), sale.remainder))
  }

  ways
}

// The smallest pledge of any one security that's enough, or none if that can't serve as collateral.
pub fn pledge_to_meet(
  needed: PositiveYen,
  symbol: Str,
  portfolio: Portfolio,
  prices: Prices,
  policy: Policy,
) -> Lot? {
  price = try prices.get(symbol)
  discount = try policy.collateral_discounts.get(symbol)
  held: Shares = portfolio.pledged.get(symbol) else 0
  target = try Yen.of(discounted(try money.market_value(held, price), discount) + needed)
  total = try money.shares_worth(target, price, discount)
  Lot { symbol, shares: total - held }
}

// `remainder` is what's still needed after the trade.
data Sale { trade: Trade, remainder: Yen }

// Sells just enough of a holding, or else all of it. Returns none if that would earn no credit.
fn plan_sale(needed: PositiveYen, whole: Trade, credit_for: fn(Shares) -> Int) -> Sale? {
  most = credit_for(whole.shares)
  if most <= 0 { return none }
  if most < needed { return Sale { trade: whole, remainder: needed - most } }

  var too_few = 0, enough = whole.shares
  while enough - too_few > 1 {
    middle = too_few + (enough - too_few) / 2
    if credit_for(middle) >= needed { enough = middle } else { too_few = middle }
  }

  Sale { trade: Trade { ..whole, shares: enough }, remainder: 0 }
}

// These two predict what `Account.act` will credit, without valuing every holding for each try.
fn position_sale_credit(whole: Trade, sold: Shares, valuation: Valuation, policy: Policy) -> Int {
  given_up = value_of(whole.shares, whole.price) - value_of(whole.shares - sold, whole.price)
  freed = portion(valuation.positions, policy.restore_ratio)
    - portion(valuation.positions - given_up, policy.restore_ratio)
  value_of(sold, whole.price) - given_up + freed
}

fn pledged_sale_credit(whole: Trade, sold: Shares, policy: Policy) -> Int {
  discount = policy.collateral_discounts[whole.symbol]
  given_up = discounted(value_of(whole.shares, whole.price), discount)
    - discounted(value_of(whole.shares - sold, whole.price), discount)
  value_of(sold, whole.price) - given_up
}

fn value_of(shares: Shares, price: Price) -> Yen {
  money.market_value(shares, price) else panic("the whole holding has been valued")
}

fn with_deposit(take sale: Action, remainder: Yen) -> Way {
  if remainder == 0 { [sale] } else { [sale, :deposit(remainder)] }
}
