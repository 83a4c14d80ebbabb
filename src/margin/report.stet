// Where each client stands on the book's date.
import ./account { Account }
import ./book { Book }
import ./calls { Call }
import ./money { PositiveYen }
import ./portfolio { Valuation }
import ./restrictions { Standing, is_overdue, may_force_sale }
import ./ways { Way, ways_to_meet }

pub data Statement {
  client: Text,
  valuation: Valuation,
  standing: Standing,
  open_calls: List<OpenCall>,  // Oldest first.
}

pub data OpenCall {
  call: Call,
  is_overdue: Bool,
  may_force_sale: Bool,
  needed: PositiveYen,  // This includes what older calls are owed, since they're credited first.
  ways: List<Way>,
}

// Passes on every client's statement, in order of name. They're made one at a time, since together
// they can be far larger than the book.
pub fn each_statement<E>(book: Book, visit: fn(Statement) fails E) {
  for client in book.accounts.keys().sorted() {
    visit(describe(book, client, book.accounts[client]))
  }
}

pub fn statement(book: Book, client: Str) -> Statement? {
  describe(book, client, try book.accounts.get(client))
}

fn describe(book: Book, client: Str, account: Account) -> Statement {
  claim result.open_calls.map(open => open.call)
    == account.ledger.calls.filter(call => call.status is :open)
  claim every open in result.open_calls {
    if open.may_force_sale { book.today > open.call.deadline.due }
  }

  valuation = account.portfolio.value(book.prices, book.policy) catch _ {
    panic("a book takes no action or price that would leave an account without a value")
  }

  var open_calls = List<OpenCall>(), needed = 0
  for call in account.ledger.calls {
    if call.status is not :open { continue }
    needed += call.owed()
    open_calls.push(OpenCall {
      call,
      is_overdue: is_overdue(call, book.today),
      may_force_sale: may_force_sale(call, book.today),
      needed,
      ways: ways_to_meet(needed, account.portfolio, valuation, book.prices, book.policy),
    })
  }

  Statement { client, valuation, standing: account.standing(book.today, book.policy), open_calls }
}
