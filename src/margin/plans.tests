import ./money { Price }
import ./samples { auto_at, january, sample_policy, trade }

// Ann is called for 75,000 yen on the 4th, due on the 7th, and again after a close on the 5th. The
// second call is due on the 8th, or on the 6th if it's urgent.
fn called_twice(second_close: Price) -> Book {
  var book = Book(sample_policy, january(4))
  _ = book.close(auto_at(1000))
  _ = book.act("ben", :deposit(1))
  _ = book.act("ann", :deposit(400_000))
  _ = book.act("ann", :buy(trade("AUTO", 1000, 1000)))
  _ = book.close(auto_at(750))
  book.advance_to(january(5))
  _ = book.close(auto_at(second_close))
  book
}

fn outline_on(day: Int, take book: Book) -> List<(Bool, Int, Int)> {
  book.advance_to(january(day))
  found = plans(book, "ann") else panic("ann has an account")
  found.map(plan => (plan.is_forced, plan.through_call, plan.needed))
}

test "a forced plan leaves out the newer calls, which a voluntary one takes in" {
  expect outline_on(7, called_twice(700)) == [(false, 2, 110_000)]
  expect outline_on(8, called_twice(700)) == [(true, 1, 75_000), (false, 2, 110_000)]
  expect outline_on(11, called_twice(700)) == [(true, 2, 110_000)]
}

test "a forced plan takes in an older call that isn't due yet" {
  expect outline_on(6, called_twice(650)) == [(false, 2, 145_000)]
  expect outline_on(7, called_twice(650)) == [(true, 2, 145_000)]
}

test "a call that's been met forces nothing, and what was credited isn't needed again" {
  var book = called_twice(700)
  _ = book.act("ann", :deposit(80_000))
  expect outline_on(8, book) == [(false, 2, 30_000)]
}

test "a client with no open call has no plan" {
  expect plans(called_twice(700), "ben") is some([])
  expect plans(called_twice(700), "cho") is none
}
