// Values that the tests share.
import time { Date }
import ./actions { Lot, Trade }
import ./book { Book }
import ./money { PositiveShares, Price }
import ./policy { Policy, RestrictionRule, UrgentRule }
import ./portfolio { Prices }

// A day in January 2027. The 4th is a Monday.
pub fn january(day: Int) -> Date { Date.of(2027, 1, day) else panic("January has 31 days") }

pub const sample_policy = Policy {
  maintenance_ratio: 0.25,
  restore_ratio: 0.3,
  initial_ratio: 0.4,
  collateral_discounts: Map.of_pairs([("BANK", 0.2)]),
  days_to_meet: 3,
  urgent: UrgentRule { below_ratio: 0.1, days_to_meet: 1 },
  days_to_forced_selling: 1,
  restriction: RestrictionRule { late_calls: 2, within_days: 10, lasts_days: 7 },
}

// Closing prices, at which a pledged share of BANK counts for 400 yen.
pub fn auto_at(price: Price) -> Prices { Map.of_pairs([("AUTO", price), ("BANK", 500)]) }

pub fn lot(symbol: Str, shares: PositiveShares) -> Lot { Lot { symbol, shares } }

pub fn trade(symbol: Str, shares: PositiveShares, price: Price) -> Trade {
  Trade { symbol, shares, price }
}

// Ann is called for 75,000 yen on the 4th, due on the 7th, and again after a close on the 5th. At
// 700, the second call is for 35,000 yen by the 8th. At 650, it's an urgent 70,000 by the 6th.
pub fn called_twice(second_close: Price) -> Book {
  var book = Book(sample_policy, january(4))
  _ = book.close(auto_at(1000))
  _ = book.act("ben", :deposit(1))
  _ = book.act("ann", :deposit(400_000))
  _ = book.act("ann", :buy(trade("AUTO", 1000, 1000)))
  _ = book.close(auto_at(750))
  book.advance_to(january(5))
  _ = book.close(auto_at(second_close))
  book
}
