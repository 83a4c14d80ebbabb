// The ways to earn a given credit, at the last closing prices.
import ./actions { Action, Lot, Trade }
import ./money { PositiveShares, PositiveYen, Price, Ratio, Shares, Yen, discounted, portion }
import ./policy { Policy }
import ./portfolio { Portfolio, Prices, Valuation }

// Actions that are enough together.
pub type Way = List<Action>

// Lists a cash deposit, a pledge of each accepted security that the client has already, and a sale
// of each holding. `valuation` is the portfolio's at these prices.
internal fn ways_to_meet(
  needed: PositiveYen,
  portfolio: Portfolio,
  valuation: Valuation,
  prices: Prices,
  policy: Policy,
) -> List<Way> {
  var ways: List<Way> = [[:deposit(needed)]]
  for symbol in Set.of(portfolio.positions.keys() + portfolio.pledged.keys()).keys().sorted() {
    lot = pledge_to_meet(needed, symbol, portfolio, prices, policy) else continue
    ways.push([:pledge(lot)])
  }

  for symbol in portfolio.positions.keys().sorted() {
    whole = Trade { symbol, shares: portfolio.positions[symbol], price: prices[symbol] }
    holding = Holding { whole, base: valuation.positions, ratio: policy.restore_ratio }
    sale = plan_sale(needed, holding) else continue
    ways.push(with_deposit(:sell(sale.trade), sale.remainder))
  }

  for symbol in portfolio.pledged.keys().sorted() {
    whole = Trade { symbol, shares: portfolio.pledged[symbol], price: prices[symbol] }
    base = value_of(whole.shares, whole.price)
    holding = Holding { whole, base, ratio: policy.collateral_discounts[symbol] }
    sale = plan_sale(needed, holding) else continue
    ways.push(with_deposit(:sell_pledged(sale.trade), sale.remainder))
  }

  ways
}

// The smallest pledge of any one security that's enough, or none if that can't serve as collateral.
pub fn pledge_to_meet(
  needed: PositiveYen,
  symbol: Str,
  portfolio: Portfolio,
  prices: Prices,
  policy: Policy,
) -> Lot? {
  price = try prices.get(symbol)
  discount = try policy.collateral_discounts.get(symbol)
  held: Shares = portfolio.pledged.get(symbol) else 0
  target = try Yen.of(discounted(try money.market_value(held, price), discount) + needed)
  total = try money.shares_worth(target, price, discount)
  Lot { symbol, shares: total - held }
}

// `remainder` is what's still needed after the trade.
data Sale { trade: Trade, remainder: Yen }

// Shares that could be sold. They're part of a value, `base`, of which `ratio` is held against the
// client: the restore ratio of all the positions, or the discount on one pledged security.
data Holding { whole: Trade, base: Yen, ratio: Ratio }

// Sells just enough of a holding, or else all of it. Returns none if that would earn no credit.
fn plan_sale(needed: PositiveYen, holding: Holding) -> Sale? {
  whole = holding.whole
  most = holding.credit(whole.shares)
  if most <= 0 { return none }
  if most < needed { return Sale { trade: whole, remainder: needed - most } }

  // A sale's credit can fall as it grows, so this searches on what's freed, which can't.
  var too_few = 0, enough = whole.shares
  while enough - too_few > 1 {
    middle = too_few + (enough - too_few) / 2
    if holding.freed(middle) >= needed { enough = middle } else { too_few = middle }
  }

  // This takes under 10,000 steps, since a multiple of 10,000 shares loses nothing to rounding.
  while holding.credit(enough) < needed { enough += 1 }

  Sale { trade: Trade { ..whole, shares: enough }, remainder: 0 }
}

// Predicts what `Account.act` will credit, without valuing every holding for each try. It's what's
// freed, or a yen less where the proceeds round down to less than the value that's given up.
fn Holding.credit(self, sold: Shares) -> Int {
  @freed(sold) + value_of(sold, @whole.price) - @given_up(sold)
}

fn Holding.freed(self, sold: Shares) -> Int {
  portion(@base, @ratio) - portion(@base - @given_up(sold), @ratio)
}

fn Holding.given_up(self, sold: Shares) -> Int {
  value_of(@whole.shares, @whole.price) - value_of(@whole.shares - sold, @whole.price)
}

fn value_of(shares: Shares, price: Price) -> Yen {
  money.market_value(shares, price) else panic("the whole holding has been valued")
}

fn with_deposit(take sale: Action, remainder: Yen) -> Way {
  if remainder == 0 { [sale] } else { [sale, :deposit(remainder)] }
}
