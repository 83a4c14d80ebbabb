// The ways to earn a given credit or else repay the loan, at the last closing prices.
import ./actions { Action, Lot, Trade }
import ./money {
  Balance, PositiveShares, PositiveYen, Price, Ratio, Shares, Yen, discounted, portion, required,
  yen_for,
}
import ./policy { Policy }
import ./portfolio { Portfolio, Prices, Valuation, cash_paid_in, held, positions_value }

// Actions that are enough together.
pub type Way = List<Action>

// One action is enough, and a smaller one wouldn't be, counting only sales in board lots. Or else a
// whole holding is sold, and exactly the rest is deposited, which is less than a deposit alone
// would be.
pub spec fn is_just_enough(
  way: [Action],
  needed: Int,
  portfolio: Portfolio,
  prices: Prices,
  policy: Policy,
) -> Bool {
  way.first() is some(action)
    and portfolio.can_offer(action, prices, policy)
    and is_at_close(action, prices)
    and (is_in_lots(action, policy) or sells_out(portfolio, action))
    and {
      rest = rest_after(action, needed, portfolio, prices, policy)
      if way.size == 1 {
        rest <= 0 and every other: Action {
          if is_less_of(other, action) and is_in_lots(other, policy) {
            rest_after(other, needed, portfolio, prices, policy) > 0
          }
        }
      } else {
        way.size == 2
          and way[1] is :deposit(yen)
          and sells_out(portfolio, action)
          and yen == rest
          and rest_after(way[1], needed, portfolio, prices, policy) > 0
      }
    }
}

// The least deposit that's enough after an action, which is zero or less if the action itself is.
// Enough has been done once `needed` is credited, or there are no positions and no loan.
pub spec fn rest_after(
  action: Action,
  needed: Int,
  portfolio: Portfolio,
  prices: Prices,
  policy: Policy,
) -> Int {
  to_meet = needed - portfolio.relief(action, prices, policy)
  if action is not :pledge(_) and portfolio.has_no_positions_after(action) {
    min(to_meet, -(portfolio.cash + cash_paid_in(action)))
  } else {
    to_meet
  }
}

pub spec fn is_at_close(action: Action, prices: Prices) -> Bool {
  if action is :sell(trade) | :sell_pledged(trade) { prices.get(trade.symbol) == trade.price }
}

spec fn is_in_lots(action: Action, policy: Policy) -> Bool {
  if action is :sell(trade) | :sell_pledged(trade) {
    trade.shares % policy.board_lot_of(trade.symbol) == 0
  }
}

spec fn sells_out(portfolio: Portfolio, action: Action) -> Bool {
  match action {
    :sell(trade) => trade.shares == held(portfolio.positions, trade.symbol)
    :sell_pledged(trade) => trade.shares == held(portfolio.pledged, trade.symbol)
    else => false
  }
}

spec fn is_less_of(less: Action, action: Action) -> Bool {
  match (less, action) {
    (:deposit(a), :deposit(b)) => a < b
    (:pledge(a), :pledge(b)) => a.symbol == b.symbol and a.shares < b.shares
    (:sell(a), :sell(b)) | (:sell_pledged(a), :sell_pledged(b)) =>
      a.symbol == b.symbol and a.price == b.price and a.shares < b.shares
    else => false
  }
}

// Lists a cash deposit, a pledge of each accepted security that the client has already, and a sale
// of each holding. `valuation` is the portfolio's at these prices.
internal fn ways_to_meet(
  needed: PositiveYen,
  portfolio: Portfolio,
  valuation: Valuation,
  prices: Prices,
  policy: Policy,
) -> List<Way> {
  proved require portfolio.is_priced(prices, policy), portfolio.is_within_limit(prices, policy)
  proved require valuation.positions == positions_value(portfolio.positions, prices)
  proved require not portfolio.is_repaid()

  claim result.first() is some([:deposit(_)])
  claim every way in result { is_just_enough(way, needed, portfolio, prices, policy) }

  cash = portfolio.cash
  has_positions = not portfolio.positions.is_empty()
  var ways: List<Way> = [[:deposit(if has_positions { needed } else { min(needed, -cash) })]]
  for symbol in Set.of(portfolio.positions.keys() + portfolio.pledged.keys()).keys().sorted() {
    invariant every way in ways { is_just_enough(way, needed, portfolio, prices, policy) }

    lot = pledge_to_meet(needed, symbol, portfolio, prices, policy) else continue
    ways.push([:pledge(lot)])
  }

  for symbol in portfolio.positions.keys().sorted() {
    invariant every way in ways { is_just_enough(way, needed, portfolio, prices, policy) }

    whole = Trade { symbol, shares: portfolio.positions[symbol], price: prices[symbol] }
    holding = Holding {
      whole,
      board_lot: policy.board_lot_of(symbol),
      base: valuation.positions,
      ratio: policy.restore_ratio,
      cash,
      closes_out_at: if portfolio.positions.size == 1 { whole.shares } else { none },
    }

    sale = plan_sale(needed, holding) else continue
    prove every sold: Int {
      holding.earns(sold)
        == yen_for(sold, prices[symbol]) + portfolio.relief_of_bought(symbol, -sold, prices, policy)
    }

    ways.push(with_deposit(:sell(sale.trade), sale.remainder))
  }

  for symbol in portfolio.pledged.keys().sorted() {
    invariant every way in ways { is_just_enough(way, needed, portfolio, prices, policy) }

    whole = Trade { symbol, shares: portfolio.pledged[symbol], price: prices[symbol] }
    holding = Holding {
      whole,
      board_lot: policy.board_lot_of(symbol),
      base: value_of(whole.shares, whole.price),
      ratio: policy.collateral_discounts[symbol],
      cash,
      closes_out_at: if has_positions { none } else { 0 },
    }

    sale = plan_sale(needed, holding) else continue
    prove every sold in 0..=holding.whole.shares {
      holding.earns(sold)
        == yen_for(sold, prices[symbol])
          + portfolio.relief_of_pledged(symbol, -sold, prices, policy)
    }

    ways.push(with_deposit(:sell_pledged(sale.trade), sale.remainder))
  }

  ways
}

// The smallest pledge of any one security that's enough, or none if that can't serve as collateral.
pub fn pledge_to_meet(
  needed: PositiveYen,
  symbol: Str,
  portfolio: Portfolio,
  prices: Prices,
  policy: Policy,
) -> Lot? {
  claim if result is some(lot) {
    lot.symbol == symbol and is_just_enough([:pledge(lot)], needed, portfolio, prices, policy)
  }

  price = try prices.get(symbol)
  discount = try policy.collateral_discounts.get(symbol)
  had: Shares = portfolio.pledged.get(symbol) else 0
  target = try Yen.of(discounted(try money.market_value(had, price), discount) + needed)
  total = try money.shares_worth(target, price, discount)
  Lot { symbol, shares: total - had }
}

// `remainder` is what's still needed after the trade.
data Sale { trade: Trade, remainder: Yen }

// Shares that could be sold. They're part of a value, `base`, of which `ratio` is held against the
// client: the restore ratio of all the positions, or the discount on one pledged security.
data Holding {
  whole: Trade,
  board_lot: PositiveShares,
  base: Yen,
  ratio: Ratio,
  cash: Balance,           // The client's, before any sale.
  closes_out_at: Shares?,  // Selling this many or more leaves the client with no positions.
}

// Sells just enough lots of a holding, or else all of it. Returns none if that would leave as much
// to deposit as selling nothing.
fn plan_sale(needed: PositiveYen, holding: Holding) -> Sale? {
  proved require yen_for(holding.whole.shares, holding.whole.price) <= holding.base
  proved require holding.leaves(0, needed) > 0

  claim (result is none)
    == (holding.leaves(holding.whole.shares, needed) >= holding.leaves(0, needed))
  claim if result is some(sale) {
    sold = sale.trade.shares
    sale.trade == Trade { ..holding.whole, shares: sold }
      and if sale.remainder == 0 {
        holding.may_sell(sold)
          and holding.leaves(sold, needed) <= 0
          and holding.needs_at_least(sold, needed)
      } else {
        sold == holding.whole.shares and sale.remainder == holding.leaves(sold, needed)
      }
  }

  whole = holding.whole
  remainder = holding.rest(whole.shares, needed)
  if remainder >= holding.rest(0, needed) { return none }
  if remainder > 0 { return Sale { trade: whole, remainder } }

  // A sale's credit can fall as it grows, so this searches on what's freed and on the loan
  // that's repaid, which can't.
  var too_few = 0, enough = whole.shares
  while enough - too_few > 1 {
    invariant 0 <= too_few < enough <= whole.shares and holding.frees(too_few) < needed
    invariant holding.loan_after(too_few) is none
      or holding.cash + yen_for(too_few, whole.price) < 0

    middle = too_few + (enough - too_few) / 2
    if holding.freed(middle) >= needed or (holding.loan_after(middle) is some(loan) and loan <= 0) {
      enough = middle
    } else {
      too_few = middle
    }
  }

  prove every fewer in 1..enough { holding.leaves(fewer, needed) > 0 } by {
    earns_no_more_than_is_freed(holding, fewer, too_few)
  }

  // This takes under 10,000 steps, since a multiple of 10,000 shares loses nothing to rounding.
  var shares = holding.round_up(enough)
  while holding.rest(shares, needed) > 0 {
    // No smaller sale would do, and selling everything would.
    invariant holding.may_sell(shares) and holding.needs_at_least(shares, needed)

    shares = holding.round_up(shares + 1)
  }

  Sale { trade: Trade { ..whole, shares }, remainder: 0 }
}

// Rounds up to whole lots, or to the whole holding if that's less.
fn Holding.round_up(self, shares: PositiveShares) -> PositiveShares {
  proved require shares <= @whole.shares

  claim result >= shares and @may_sell(result)
  claim every fewer in shares..result { fewer % @board_lot != 0 }

  odd = shares % @board_lot
  if odd == 0 { shares } else { shares + min(@board_lot - odd, @whole.shares - shares) }
}

// What would still have to be deposited after a sale, to meet the call or to end it.
fn Holding.rest(self, sold: Shares, needed: PositiveYen) -> Int {
  claim result == @leaves(sold, needed)

  to_meet = needed - @credit(sold)
  min(to_meet, @loan_after(sold) else to_meet)
}

// It's none if the sale would leave a position, since repaying the loan then ends no call.
fn Holding.loan_after(self, sold: Shares) -> Int? {
  if sold >= try @closes_out_at { -@cash - value_of(sold, @whole.price) } else { none }
}

// Predicts what `Account.act` will credit, without valuing every holding for each try. It's what's
// freed, or a yen less where the proceeds round down to less than the value that's given up.
fn Holding.credit(self, sold: Shares) -> Int {
  claim result == @earns(sold)

  @freed(sold) + value_of(sold, @whole.price) - @given_up(sold)
}

fn Holding.freed(self, sold: Shares) -> Int {
  claim result == @frees(sold)

  portion(@base, @ratio) - portion(@base - @given_up(sold), @ratio)
}

fn Holding.given_up(self, sold: Shares) -> Int {
  value_of(@whole.shares, @whole.price) - value_of(@whole.shares - sold, @whole.price)
}

fn value_of(shares: Shares, price: Price) -> Yen {
  money.market_value(shares, price) else panic("the whole holding has been valued")
}

fn with_deposit(take sale: Action, remainder: Yen) -> Way {
  if remainder == 0 { [sale] } else { [sale, :deposit(remainder)] }
}

spec fn Holding.may_sell(self, sold: Int) -> Bool {
  sold == @whole.shares or (1 <= sold < @whole.shares and sold % @board_lot == 0)
}

// No smaller number of whole lots is enough.
spec fn Holding.needs_at_least(self, sold: Int, needed: Int) -> Bool {
  every fewer in 1..sold {
    if fewer % @board_lot == 0 { @leaves(fewer, needed) > 0 }
  }
}

spec fn Holding.leaves(self, sold: Int, needed: Int) -> Int {
  if @closes_out_at is some(enough) and sold >= enough {
    min(needed - @earns(sold), -@cash - yen_for(sold, @whole.price))
  } else {
    needed - @earns(sold)
  }
}

spec fn Holding.earns(self, sold: Int) -> Int {
  @frees(sold) + yen_for(sold, @whole.price) - @loses(sold)
}

spec fn Holding.frees(self, sold: Int) -> Int {
  required(@base, @ratio) - required(@base - @loses(sold), @ratio)
}

spec fn Holding.loses(self, sold: Int) -> Int {
  yen_for(@whole.shares, @whole.price) - yen_for(@whole.shares - sold, @whole.price)
}

proof fn earns_no_more_than_is_freed(holding: Holding, sold: Int, more: Int) {
  require 0 <= sold <= more <= holding.whole.shares
  require yen_for(holding.whole.shares, holding.whole.price) <= holding.base

  claim holding.earns(sold) <= holding.frees(more)
}
