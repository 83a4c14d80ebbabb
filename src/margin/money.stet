// Amounts, prices and ratios. Every rounding to whole yen is here.

// With this limit, a few amounts can be added up within 64 bits.
pub const max_yen = 1_000_000_000_000_000_000

pub type Yen = Int where 0 <= it <= max_yen
pub type PositiveYen = Int where 1 <= it <= max_yen
pub type Balance = Int where -max_yen <= it <= max_yen
pub type Shares = Int where it >= 0
pub type PositiveShares = Int where it >= 1

pub type FourPlaces = Decimal(4)
const units_in_one = 10_000

// Yen for each share. Exchanges quote fractions of a yen.
pub type Price = FourPlaces where it >= 0
pub type Ratio = FourPlaces where 0 <= it <= 1

// Claims use these three and not the code below, so that they'd catch a slip in that.
pub spec fn yen_for(shares: Int, price: Price) -> Int { shares * price.units / 10_000 }

pub spec fn required(value: Int, ratio: Ratio) -> Int { (value * ratio.units + 9_999) / 10_000 }

pub spec fn after_discount(value: Int, discount: Ratio) -> Int {
  value * (10_000 - discount.units) / 10_000
}

// What the shares are worth, rounded down, or none if that's above max_yen.
pub fn market_value(shares: Shares, price: Price) -> Yen? {
  spec whole_yen = yen_for(shares, price)

  claim if result is some(value) { value == whole_yen } else { whole_yen > max_yen }

  Yen.of(i128(shares) * price.units / units_in_one)
}

// What's left of a value after a discount, rounded down.
pub fn discounted(value: Yen, discount: Ratio) -> Yen {
  claim result == after_discount(value, discount)

  value - portion(value, discount)
}

// A ratio of a value, rounded up.
pub fn portion(value: Yen, ratio: Ratio) -> Yen {
  claim (result - 1) * 10_000 < value * ratio.units <= result * 10_000
  claim result <= value, result == required(value, ratio)

  Int((i128(value) * ratio.units + units_in_one - 1) / units_in_one)
}

// The fewest shares that are worth `yen` after a discount, or none if no number of them is.
pub fn shares_worth(yen: Yen, price: Price, discount: Ratio) -> Shares? {
  claim if result is some(shares) {
    after_discount(yen_for(shares, price), discount) >= yen
      and every fewer in 0..shares { after_discount(yen_for(fewer, price), discount) < yen }
  }

  value = try Yen.of(try yen.mul_div(units_in_one, units_in_one - discount.units, :ceiling))
  prove every less in 0..value { after_discount(less, discount) < yen }
  shares = try Shares.of(try value.mul_div(units_in_one, price.units, :ceiling))
  prove every fewer in 0..shares { 0 <= yen_for(fewer, price) < value }
  shares
}
