// The ways to earn a given credit or else repay the loan, at the last closing prices.
import ./actions { Action, Lot, Trade, trade_none }
import ./holding { Holding, least_sale }
import ./money { PositiveYen, Shares, Yen, discounted, yen_for }
import ./policy { Policy }
import ./portfolio { Portfolio, Prices, Valuation, cash_paid_in, held, positions_value }

// Actions that are enough together.
pub type Way = List<Action>

// One action is enough, and a smaller one wouldn't be, counting only sales in board lots. Or else a
// whole holding is sold, and exactly the rest is deposited, which is less than a deposit alone
// would be.
pub spec fn is_just_enough(
  way: [Action],
  needed: Int,
  portfolio: Portfolio,
  prices: Prices,
  policy: Policy,
) -> Bool {
  way.first() is some(action)
    and portfolio.can_offer(action, prices, policy)
    and is_at_close(action, prices)
    and (is_in_lots(action, policy) or sells_out(portfolio, action))
    and {
      rest = rest_after(action, needed, portfolio, prices, policy)
      if way.size == 1 {
        rest <= 0 and every other: Action {
          if is_less_of(other, action) and is_in_lots(other, policy) {
            rest_after(other, needed, portfolio, prices, policy) > 0
          }
        }
      } else {
        way.size == 2
          and way[1] is :deposit(yen)
          and sells_out(portfolio, action)
          and yen == rest
          and rest_after(way[1], needed, portfolio, prices, policy) > 0
      }
    }
}

// The least deposit that's enough after an action, which is zero or less if the action itself is.
// Enough has been done once `needed` is credited, or there's no loan.
pub spec fn rest_after(
  action: Action,
  needed: Int,
  portfolio: Portfolio,
  prices: Prices,
  policy: Policy,
) -> Int {
  to_meet = needed - portfolio.relief(action, prices, policy)
  if action is :pledge(_) { return to_meet }
  min(to_meet, -(portfolio.cash + cash_paid_in(action)))
}

pub spec fn is_at_close(action: Action, prices: Prices) -> Bool {
  if action is :sell(trade) | :sell_pledged(trade) { prices.get(trade.symbol) == trade.price }
}

spec fn is_in_lots(action: Action, policy: Policy) -> Bool {
  if action is :sell(trade) | :sell_pledged(trade) {
    trade.shares % (policy.board_lot_by_symbol.get(trade.symbol) else policy.board_lot) == 0
  }
}

pub spec fn sells_out(portfolio: Portfolio, action: Action) -> Bool {
  match action {
    :sell(trade) => trade.shares == held(portfolio.positions, trade.symbol)
    :sell_pledged(trade) => trade.shares == held(portfolio.pledged, trade.symbol)
    else => false
  }
}

spec fn is_less_of(less: Action, action: Action) -> Bool {
  match (less, action) {
    (:deposit(a), :deposit(b)) => a < b
    (:pledge(a), :pledge(b)) => a.symbol == b.symbol and a.shares < b.shares
    (:sell(a), :sell(b)) | (:sell_pledged(a), :sell_pledged(b)) =>
      a.symbol == b.symbol and a.price == b.price and a.shares < b.shares
    else => false
  }
}

// Lists a cash deposit, a pledge of each accepted security that the client has already, and a sale
// of each holding that isn't halted. `valuation` is the portfolio's at these prices.
internal fn ways_to_meet(
  needed: PositiveYen,
  portfolio: Portfolio,
  valuation: Valuation,
  prices: Prices,
  policy: Policy,
  halted: Set<Text>,
) -> List<Way> {
  proved require portfolio.is_priced(prices, policy), portfolio.is_within_limit(prices, policy)
  proved require valuation.positions == positions_value(portfolio.positions, prices)
  proved require portfolio.has_loan()

  claim result.first() is some([:deposit(_)])
  claim every way in result { is_just_enough(way, needed, portfolio, prices, policy) }
  claim every way in result { trade_none(way, halted) }

  cash = portfolio.cash
  var ways: List<Way> = [[:deposit(min(needed, -cash))]]
  for symbol in Set.of(portfolio.positions.keys() + portfolio.pledged.keys()).keys().sorted() {
    invariant every way in ways { is_just_enough(way, needed, portfolio, prices, policy) }

    lot = pledge_to_meet(needed, symbol, portfolio, prices, policy) else continue
    ways.push([:pledge(lot)])
  }

  for symbol in portfolio.positions.keys().sorted() {
    invariant every way in ways { is_just_enough(way, needed, portfolio, prices, policy) }

    if halted.has(symbol) { continue }
    whole = Trade { symbol, shares: portfolio.positions[symbol], price: prices[symbol] }
    holding = Holding.position(whole, valuation.positions, cash, policy)
    sale = sale_toward(needed, holding) else continue
    prove every sold: Int {
      holding.earns(sold)
        == yen_for(sold, prices[symbol]) + portfolio.relief_of_bought(symbol, -sold, prices, policy)
    }

    ways.push(with_deposit(:sell(sale.trade), sale.remainder))
  }

  for symbol in portfolio.pledged.keys().sorted() {
    invariant every way in ways { is_just_enough(way, needed, portfolio, prices, policy) }

    if halted.has(symbol) { continue }
    whole = Trade { symbol, shares: portfolio.pledged[symbol], price: prices[symbol] }
    holding = Holding.pledged(whole, cash, policy)
    sale = sale_toward(needed, holding) else continue
    prove every sold in 0..=holding.whole.shares {
      holding.earns(sold)
        == yen_for(sold, prices[symbol])
          + portfolio.relief_of_pledged(symbol, -sold, prices, policy)
    }

    ways.push(with_deposit(:sell_pledged(sale.trade), sale.remainder))
  }

  ways
}

// The smallest pledge of any one security that's enough, or none if that can't serve as collateral.
pub fn pledge_to_meet(
  needed: PositiveYen,
  symbol: Str,
  portfolio: Portfolio,
  prices: Prices,
  policy: Policy,
) -> Lot? {
  claim if result is some(lot) {
    lot.symbol == symbol and is_just_enough([:pledge(lot)], needed, portfolio, prices, policy)
  }

  price = try prices.get(symbol)
  discount = try policy.collateral_discounts.get(symbol)
  had: Shares = portfolio.pledged.get(symbol) else 0
  target = try Yen.of(discounted(try money.market_value(had, price), discount) + needed)
  total = try money.shares_worth(target, price, discount)
  Lot { symbol, shares: total - had }
}

// `remainder` is what's still needed after the trade.
data Sale { trade: Trade, remainder: Yen }

// Sells just enough lots of a holding, or else all of it. Returns none if that would leave as much
// to deposit as selling nothing.
fn sale_toward(needed: PositiveYen, holding: Holding) -> Sale? {
  proved require yen_for(holding.whole.shares, holding.whole.price) <= holding.base
  proved require holding.leaves(0, needed) > 0

  claim (result is none)
    == (holding.leaves(holding.whole.shares, needed) >= holding.leaves(0, needed))
  claim if result is some(sale) {
    sold = sale.trade.shares
    sale.trade == Trade { ..holding.whole, shares: sold }
      and if sale.remainder == 0 {
        holding.may_sell(sold)
          and holding.leaves(sold, needed) <= 0
          and holding.needs_at_least(sold, needed)
      } else {
        sold == holding.whole.shares and sale.remainder == holding.leaves(sold, needed)
      }
  }

  whole = holding.whole
  remainder = holding.rest(whole.shares, needed)
  if remainder >= holding.rest(0, needed) { return none }
  if remainder > 0 { return Sale { trade: whole, remainder } }
  Sale { trade: least_sale(needed, holding), remainder: 0 }
}

fn with_deposit(take sale: Action, remainder: Yen) -> Way {
  if remainder == 0 { [sale] } else { [sale, :deposit(remainder)] }
}
