// What selling one holding at its last closing price would do for a client's calls.
import ./actions { Trade }
import ./money {
  PositiveShares, PositiveYen, Price, Ratio, Shares, Yen, portion, required, yen_for,
}
import ./policy { Policy }

// Shares that could be sold. They're part of a value, `base`, of which `ratio` is held against the
// client: the restore ratio of all the positions, or the discount on one pledged security.
internal data Holding {
  whole: Trade,
  board_lot: PositiveShares,
  base: Yen,
  ratio: Ratio,
  cash: Int,  // The client's, before the sale.
}

// `total` is the value of all the client's positions.
internal fn Holding.position(take whole: Trade, total: Yen, cash: Int, policy: Policy) -> Holding {
  Holding {
    whole,
    board_lot: policy.board_lot_of(whole.symbol),
    base: total,
    ratio: policy.restore_ratio,
    cash,
  }
}

internal fn Holding.pledged(take whole: Trade, cash: Int, policy: Policy) -> Holding {
  Holding {
    whole,
    board_lot: policy.board_lot_of(whole.symbol),
    base: value_of(whole.shares, whole.price),
    ratio: policy.collateral_discounts[whole.symbol],
    cash,
  }
}

// The smallest sale that's enough, of whole lots or else the whole holding.
internal fn least_sale(needed: PositiveYen, holding: Holding) -> Trade {
  proved require yen_for(holding.whole.shares, holding.whole.price) <= holding.base
  proved require holding.leaves(holding.whole.shares, needed) <= 0 < holding.leaves(0, needed)

  claim result == Trade { ..holding.whole, shares: result.shares }
  claim holding.may_sell(result.shares) and holding.leaves(result.shares, needed) <= 0
  claim holding.needs_at_least(result.shares, needed)

  whole = holding.whole

  // A sale's credit can fall as it grows, so this searches on what's freed and on the loan
  // that's repaid, which can't.
  var too_few = 0, enough = whole.shares
  while enough - too_few > 1 {
    invariant 0 <= too_few < enough <= whole.shares and holding.frees(too_few) < needed
    invariant holding.cash + yen_for(too_few, whole.price) < 0

    middle = too_few + (enough - too_few) / 2
    if holding.freed(middle) >= needed or holding.loan_after(middle) <= 0 {
      enough = middle
    } else {
      too_few = middle
    }
  }

  prove every fewer in 1..enough { holding.leaves(fewer, needed) > 0 } by {
    earns_no_more_than_is_freed(holding, fewer, too_few)
  }

  // This takes under 10,000 steps, since a multiple of 10,000 shares loses nothing to rounding.
  var shares = holding.round_up(enough)
  while holding.rest(shares, needed) > 0 {
    // No smaller sale would do, and selling everything would.
    invariant holding.may_sell(shares) and holding.needs_at_least(shares, needed)

    proof if shares % holding.board_lot == 0 { next_multiple(shares, holding.board_lot) }
    shares += min(holding.board_lot, whole.shares - shares)
  }

  Trade { ..whole, shares }
}

// Rounds up to whole lots, or to the whole holding if that's less.
fn Holding.round_up(self, shares: PositiveShares) -> PositiveShares {
  proved require shares <= @whole.shares

  claim result >= shares and @may_sell(result)
  claim every fewer in shares..result { fewer % @board_lot != 0 }

  odd = shares % @board_lot
  if odd == 0 { shares } else { shares + min(@board_lot - odd, @whole.shares - shares) }
}

// What would still have to be deposited after a sale, to meet the call or to end it.
internal fn Holding.rest(self, sold: Shares, needed: PositiveYen) -> Int {
  claim result == @leaves(sold, needed)

  min(needed - @credit(sold), @loan_after(sold))
}

fn Holding.loan_after(self, sold: Shares) -> Int { -@cash - value_of(sold, @whole.price) }

// Predicts what `Account.act` will credit, without valuing every holding for each try. It's what's
// freed, or a yen less where the proceeds round down to less than the value that's given up.
internal fn Holding.credit(self, sold: Shares) -> Int {
  claim result == @earns(sold)

  @freed(sold) + value_of(sold, @whole.price) - @given_up(sold)
}

fn Holding.freed(self, sold: Shares) -> Int {
  claim result == @frees(sold)

  portion(@base, @ratio) - portion(@base - @given_up(sold), @ratio)
}

fn Holding.given_up(self, sold: Shares) -> Int {
  value_of(@whole.shares, @whole.price) - value_of(@whole.shares - sold, @whole.price)
}

internal fn value_of(shares: Shares, price: Price) -> Yen {
  money.market_value(shares, price) else panic("the whole holding has been valued")
}

internal spec fn Holding.may_sell(self, sold: Int) -> Bool {
  sold == @whole.shares or (1 <= sold < @whole.shares and sold % @board_lot == 0)
}

// No smaller number of whole lots is enough.
internal spec fn Holding.needs_at_least(self, sold: Int, needed: Int) -> Bool {
  every fewer in 1..sold {
    if fewer % @board_lot == 0 { @leaves(fewer, needed) > 0 }
  }
}

internal spec fn Holding.leaves(self, sold: Int, needed: Int) -> Int {
  min(needed - @earns(sold), -@cash - yen_for(sold, @whole.price))
}

internal spec fn Holding.earns(self, sold: Int) -> Int {
  @frees(sold) + yen_for(sold, @whole.price) - @loses(sold)
}

spec fn Holding.frees(self, sold: Int) -> Int {
  required(@base, @ratio) - required(@base - @loses(sold), @ratio)
}

spec fn Holding.loses(self, sold: Int) -> Int {
  yen_for(@whole.shares, @whole.price) - yen_for(@whole.shares - sold, @whole.price)
}

proof fn earns_no_more_than_is_freed(holding: Holding, sold: Int, more: Int) {
  require 0 <= sold <= more <= holding.whole.shares
  require yen_for(holding.whole.shares, holding.whole.price) <= holding.base

  claim holding.earns(sold) <= holding.frees(more)
}

proof fn next_multiple(shares: Int, lot: Int) {
  require lot >= 1, shares >= 0, shares % lot == 0

  claim (shares + lot) % lot == 0
  claim every between in shares + 1..shares + lot { between % lot != 0 }
}
