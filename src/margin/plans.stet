// What each client with an open call has to sell, or may choose to. Asking sells nothing.
import ./account { Account }
import ./actions { Action }
import ./book { Book }
import ./money { PositiveYen }
import ./restrictions { may_force_sale }
import ./selling { steps_to_meet }

// Meets or ends one call and every older one, starting from the account as it stands.
pub data Plan {
  client: Text,
  is_forced: Bool,
  through_call: Int,    // The number of the plan's newest call.
  needed: PositiveYen,  // What that call and the older ones are still owed.
  steps: List<Action>,  // Sales at the last closing prices, and a deposit if they aren't enough.
}

// Passes on every client's plans, in order of name.
pub fn each_plan<E>(book: Book, visit: fn(Plan) fails E) {
  for client in book.accounts.keys().sorted() {
    for plan in plans_of(book, client, book.accounts[client]) { visit(plan) }
  }
}

// The forced plan if there is one, and then the voluntary one if any open call is outside that.
// Returns none if the client has no account.
pub fn plans(book: Book, client: Str) -> List<Plan>? {
  plans_of(book, client, try book.accounts.get(client))
}

fn plans_of(book: Book, client: Str, account: Account) -> List<Plan> {
  calls = account.ledger.calls
  forced = calls.find_last_where(call => may_force_sale(call, book.today))
  newest = calls.find_last_where(call => call.status is :open)

  var found = List<Plan>()
  if forced is some(at) {
    found.push(plan_through(at, is_forced: true, book, client, account))
  }

  if newest is some(at) and newest != forced {
    found.push(plan_through(at, is_forced: false, book, client, account))
  }

  found
}

// `at` is the position of an open call in the account's ledger.
fn plan_through(at: Int, is_forced: Bool, book: Book, client: Str, account: Account) -> Plan {
  valuation = account.portfolio.value(book.prices, book.policy) catch _ {
    panic("a book takes no action or price that would leave an account without a value")
  }

  calls = account.ledger.calls
  needed = calls[..at + 1].sum(call => call.owed())
  steps = steps_to_meet(needed, account.portfolio, valuation, book.prices, book.policy)
  Plan { client, is_forced, through_call: calls[at].number, needed, steps }
}
