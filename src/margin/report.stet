// Where each client stands on the book's date.
import ./account { Account }
import ./actions { trade_none }
import ./book { Book }
import ./calendar { business_days_between, nth_day_is_reached }
import ./calls { Call }
import ./money { PositiveYen }
import ./portfolio { Valuation }
import ./restrictions { Standing, is_overdue, may_force_sale }
import ./ways { Way, is_just_enough, ways_to_meet }

pub data Statement {
  client: Text,
  valuation: Valuation,
  standing: Standing,
  open_calls: List<OpenCall>,  // Oldest first.
}

pub data OpenCall {
  call: Call,
  is_overdue: Bool,
  may_force_sale: Bool,
  needed: PositiveYen,  // This includes what older calls are owed, since they're credited first.
  ways: List<Way>,
}

// Passes on every client's statement, in order of name. They're made one at a time, since together
// they can be far larger than the book.
pub fn each_statement<E>(book: Book, visit: fn(Statement) fails E) {
  spec names = book.accounts.keys().sorted()

  claim before hand_over(found, _) { is_true_statement(found, book) }
  claim before hand_over(found, _) { names.get(hand_over.calls.size) == found.client }
  claim if succeeds { hand_over.calls.size == book.accounts.size }

  for client in book.accounts.keys().sorted() {
    hand_over(describe(book, client, book.accounts[client]), visit)
  }
}

// A claim can't name a callback's calls, but it can name these.
fn hand_over<E>(found: Statement, visit: fn(Statement) fails E) { visit(found) }

pub fn statement(book: Book, client: Str) -> Statement? {
  claim (result is not none) == book.accounts.has(client)
  claim if result is some(found) { found.client == client and is_true_statement(found, book) }

  describe(book, client, try book.accounts.get(client))
}

// The statement has the account's own value, standing and open calls.
pub spec fn is_true_statement(found: Statement, book: Book) -> Bool {
  book.accounts.get(found.client) is some(account)
    and account.portfolio.value(book.prices, book.policy) returns value
    and found.valuation == value
    and found.standing == account.standing(book.today, book.policy)
    and found.open_calls.map(open => open.call)
      == account.ledger.calls.filter(call => call.status is :open)
    and every open in found.open_calls { is_true_of_call(open, account, book) }
}

spec fn is_true_of_call(open: OpenCall, account: Account, book: Book) -> Bool {
  due = open.call.deadline.due
  open.is_overdue == (due < book.today)
    and open.may_force_sale
      == (business_days_between(due, book.today, book.policy.holidays)
        >= book.policy.days_to_forced_selling)
    and (if open.may_force_sale { due < book.today })
    and 1 <= open.call.number <= account.ledger.calls.size
    and open.needed == account.ledger.calls[..open.call.number].sum(call => call.owed())
    and open.ways.first() is some([:deposit(_)])
    and every way in open.ways {
      is_just_enough(way, open.needed, account.portfolio, book.prices, book.policy)
        and trade_none(way, book.halted)
    }
}

fn describe(book: Book, client: Str, account: Account) -> Statement {
  proved require identical(book.accounts.get(client), account)

  claim result.client == client and is_true_statement(result, book)

  valuation = account.at_close
  var open_calls = List<OpenCall>(), needed = 0
  for at, call in account.ledger.calls {
    invariant needed == account.ledger.calls[..at].sum(older => older.owed())
    invariant every open in open_calls { is_true_of_call(open, account, book) }

    if call.status is not :open { continue }
    proof nth_day_is_reached(
      call.deadline.forced_selling_from, book.policy.days_to_forced_selling, call.deadline.due,
      book.today, book.policy.holidays,
    )
    needed += call.owed()
    open_calls.push(OpenCall {
      call,
      is_overdue: is_overdue(call, book.today),
      may_force_sale: may_force_sale(call, book.today),
      needed,
      ways: ways_to_meet(
        needed, account.portfolio, valuation, book.prices, book.policy, book.halted,
      ),
    })
  }

  Statement { client, valuation, standing: account.standing(book.today, book.policy), open_calls }
}
