import ./samples { called_twice, january, lot, trade }

fn statements(book: Book) -> List<Statement> {
  var all = List<Statement>()
  each_statement(book, found => all.push(found))
  all
}

test "every client has a statement, in order of name" {
  book = called_twice(650)
  expect statements(book).map(found => (found.client, found.open_calls.size))
    == [("ann", 2), ("ben", 0)]
  expect statement(book, "ben") == statements(book)[1]
  expect statement(book, "cho") is none
}

test "meeting a newer call takes meeting the older one too" {
  expect statements(called_twice(650))[0].open_calls.map(open => open.ways[0])
    == [[:deposit(75_000)], [:deposit(145_000)]]
}

test "each call reaches forced selling on its own date, with no close needed" {
  var book = called_twice(650)
  for (day, older, newer) in [(6, false, false), (7, false, true), (8, true, true)] {
    book.advance_to(january(day))
    expect statements(book)[0].open_calls.map(open => open.may_force_sale) == [older, newer]
  }
}

test "no way sells a halted security, though one may pledge it" {
  var book = called_twice(650)
  _ = book.act("ann", :pledge(lot("BANK", 100)))
  deposit: Way = [:deposit(35_000)]
  pledge: Way = [:pledge(lot("BANK", 88))]
  sale: Way = [:sell(trade("AUTO", 180, 650))]
  pledged_sale: Way = [:sell_pledged(trade("BANK", 100, 500)), :deposit(25_000)]

  book.halt("AUTO")
  expect statements(book)[0].open_calls[0].ways == [deposit, pledge, pledged_sale]
  book.halt("BANK")
  expect statements(book)[0].open_calls[0].ways == [deposit, pledge]
  book.resume("AUTO")
  expect statements(book)[0].open_calls[0].ways == [deposit, pledge, sale]
}
