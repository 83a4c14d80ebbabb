import ./calls { Credit }
import ./money { max_yen }
import ./samples { auto_at, january, lot, sample_policy, trade }

// Each has 1,000 shares. Ann borrowed 600,000 yen for hers, and Ben nothing.
fn ann_and_ben() -> Book {
  var book = Book(sample_policy, january(4))
  _ = book.close(auto_at(1000))
  for (client, yen) in [("ann", 400_000), ("ben", 1_000_000)] {
    _ = book.act(client, :deposit(yen))
    _ = book.act(client, :buy(trade("AUTO", 1000, 1000)))
  }

  book
}

test "a close calls only those who are short, and sending it again calls nobody" {
  var book = ann_and_ben()
  expect book.close(auto_at(750)).map(notice => notice.client) == ["ann"]
  expect book.close(auto_at(750)).is_empty()
}

test "one client's deposit doesn't meet another's call" {
  var book = ann_and_ben()
  _ = book.close(auto_at(750))
  expect book.act("ben", :deposit(75_000)).credits.is_empty()
  expect book.act("ann", :deposit(75_000)).credits
    == [Credit { call: 1, yen: 75_000, still_owed: 0 }]
}

test "a security that a close leaves out keeps its price" {
  var book = ann_and_ben()
  expect book.close(Map.of_pairs([("BANK", 1)])).is_empty()
  expect book.prices["AUTO"] == 1000
}

test "time doesn't go back" {
  var book = ann_and_ben()
  book.advance_to(january(4))
  expect book.advance_to(january(3)) fails :date_is_before(_)
}

test "a refused first action opens no account" {
  var book = ann_and_ben()
  expect book.act("cho", :withdraw(1)) fails :below_initial_ratio
  expect book == ann_and_ben()
}

test "a close that can't value a later account calls no earlier one" {
  var book = ann_and_ben()
  _ = book.act("ben", :deposit(max_yen))
  _ = book.act("ben", :buy(trade("BANK", max_yen / 1000, 500)))
  before = book
  expect book.close(Map.of_pairs([("AUTO", 1), ("BANK", 1001)])) fails :account_too_large("ben")
  expect book == before
}

test "a close on the calendar's last day fails" {
  var book = ann_and_ben()
  book.advance_to(Date { year: 9999, month: 12, day: 31 })
  expect book.close(auto_at(750)) fails :calendar_ends
}

// Without the halt, most of these would be refused for another reason. Ann is restricted, Cho has
// no account, nobody has pledged anything, and NEW has no price.
test "a halt refuses every client's trades before any other reason, and changes nothing else" {
  symbol = each("AUTO", "NEW")
  order = trade(symbol, each(1, Int.max_value()), 750)
  var book = ann_and_ben()
  _ = book.close(auto_at(750))
  book.advance_to(january(8))
  before = book

  book.halt(symbol)
  for action in [Action.buy(order), :sell(order), :sell_pledged(order)] {
    for client in ["ann", "ben", "cho"] { expect book.act(client, action) fails :halted }
  }

  book.resume(symbol)
  expect book == before
}

test "a halt lasts through closes and days, until that security's next resume" {
  var book = ann_and_ben()
  sale: Action = :sell(trade("AUTO", 1, 750))
  book.halt("AUTO")
  book.halt("AUTO")
  book.resume("BANK")
  book.resume("auto")
  expect book.close(auto_at(750)).map(notice => notice.client) == ["ann"]
  book.advance_to(january(5))
  expect book.act("ann", sale) fails :halted

  book.resume("AUTO")
  expect book.act("ann", sale).credits == [Credit { call: 1, yen: 225, still_owed: 74_775 }]
}

test "a halted security can be pledged and released, and others can be traded" {
  var book = ann_and_ben()
  book.halt("BANK")
  _ = book.act("ben", :pledge(lot("BANK", 3)))
  _ = book.act("ben", :release(lot("BANK", 1)))
  _ = book.act("ben", :sell(trade("AUTO", 1000, 1000)))
  expect book.accounts["ben"].portfolio.value(book.prices, book.policy)
    == Valuation { cash: 1_000_000, positions: 0, pledged: 800 }
}
