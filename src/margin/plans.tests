import ./samples { called_twice, january }

fn outline_on(day: Int, take book: Book) -> List<(Bool, Int, Int)> {
  book.advance_to(january(day))
  found = plans(book, "ann") else panic("ann has an account")
  found.map(plan => (plan.is_forced, plan.through_call, plan.needed))
}

test "a forced plan leaves out the newer calls, which a voluntary one takes in" {
  expect outline_on(7, called_twice(700)) == [(false, 2, 110_000)]
  expect outline_on(8, called_twice(700)) == [(true, 1, 75_000), (false, 2, 110_000)]
  expect outline_on(11, called_twice(700)) == [(true, 2, 110_000)]
}

test "a forced plan takes in an older call that isn't due yet" {
  expect outline_on(6, called_twice(650)) == [(false, 2, 145_000)]
  expect outline_on(7, called_twice(650)) == [(true, 2, 145_000)]
}

test "a call that's been met forces nothing, and what was credited isn't needed again" {
  var book = called_twice(700)
  _ = book.act("ann", :deposit(80_000))
  expect outline_on(8, book) == [(false, 2, 30_000)]
}

test "a client with no open call has no plan" {
  expect plans(called_twice(700), "ben") is some([])
  expect plans(called_twice(700), "cho") is none
}
