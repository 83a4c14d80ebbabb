// What each client with an open call has to sell, or may choose to. Asking sells nothing.
import ./account { Account }
import ./actions { Action }
import ./book { Book }
import ./calendar { business_days_between, nth_day_is_reached }
import ./calls { Call }
import ./money { PositiveYen }
import ./restrictions { may_force_sale }
import ./selling { are_just_enough, steps_to_meet }

// Meets or ends one call and every older one, starting from the account as it stands.
pub data Plan {
  client: Text,
  is_forced: Bool,
  through_call: Int,    // The number of the plan's newest call.
  needed: PositiveYen,  // What that call and the older ones are still owed.
  steps: List<Action>,  // Sales at the last closing prices, and a deposit if they aren't enough.
}

// Passes on every client's plans, in order of name.
pub fn each_plan<E>(book: Book, visit: fn(Plan) fails E) {
  for client in book.accounts.keys().sorted() {
    for plan in plans_of(book, client, book.accounts[client]) { visit(plan) }
  }
}

// The forced plan if there is one, and then the voluntary one if any open call is outside that.
// Returns none if the client has no account.
pub fn plans(book: Book, client: Str) -> List<Plan>? {
  claim (result is not none) == book.accounts.has(client)
  claim if result is some(found) { are_true_plans(found, client, book.accounts[client], book) }

  plans_of(book, client, try book.accounts.get(client))
}

// Each open call is in some plan, and each that allows forced selling is in a forced one. A second
// plan is voluntary, and goes further than a forced first.
pub spec fn are_true_plans(found: [Plan], client: Str, account: Account, book: Book) -> Bool {
  every plan in found { plan.client == client and is_true_plan(plan, account, book) }
    and every call in account.ledger.calls {
      if call.status is :open {
        found.last() is some(last)
          and call.number <= last.through_call
          and if allows_forced_selling(call, book) {
            found[0].is_forced and call.number <= found[0].through_call
          }
      }
    }
    and found.size <= 2
    and if found.size == 2 {
      found[0].is_forced
        and not found[1].is_forced
        and found[0].through_call < found[1].through_call
    }
}

pub spec fn is_true_plan(plan: Plan, account: Account, book: Book) -> Bool {
  1 <= plan.through_call <= account.ledger.calls.size and {
    newest = account.ledger.calls[plan.through_call - 1]
    newest.status is :open
      and (if plan.is_forced {
        allows_forced_selling(newest, book) and newest.deadline.due < book.today
      })
      and plan.needed == account.ledger.calls[..plan.through_call].sum(call => call.owed())
      and are_just_enough(
        plan.steps, plan.needed, account.portfolio, book.prices, book.policy, book.halted,
      )
  }
}

spec fn allows_forced_selling(call: Call, book: Book) -> Bool {
  business_days_between(call.deadline.due, book.today, book.policy.holidays)
    >= book.policy.days_to_forced_selling
}

fn plans_of(book: Book, client: Str, account: Account) -> List<Plan> {
  proved require identical(book.accounts.get(client), account)

  claim are_true_plans(result, client, account, book)

  calls = account.ledger.calls
  prove every call in calls {
    allows_forced_selling(call, book) == (book.today >= call.deadline.forced_selling_from)
  } by {
    nth_day_is_reached(
      call.deadline.forced_selling_from, book.policy.days_to_forced_selling, call.deadline.due,
      book.today, book.policy.holidays,
    )
  }

  forced = calls.find_last_where(call => may_force_sale(call, book.today))
  newest = calls.find_last_where(call => call.status is :open)

  var found = List<Plan>()
  if forced is some(at) {
    found.push(plan_through(at, is_forced: true, book, client, account))
  }

  if newest is some(at) and newest != forced {
    found.push(plan_through(at, is_forced: false, book, client, account))
  }

  found
}

// `at` is the position of an open call in the account's ledger.
fn plan_through(at: Int, is_forced: Bool, book: Book, client: Str, account: Account) -> Plan {
  proved require identical(book.accounts.get(client), account)
  proved require 0 <= at < account.ledger.calls.size and account.ledger.calls[at].status is :open

  claim result.client == client and result.is_forced == is_forced and result.through_call == at + 1
  claim result.needed == account.ledger.calls[..at + 1].sum(call => call.owed())
  claim are_just_enough(
    result.steps, result.needed, account.portfolio, book.prices, book.policy, book.halted,
  )

  calls = account.ledger.calls
  needed = calls[..at + 1].sum(call => call.owed())
  steps = steps_to_meet(
    needed, account.portfolio, account.at_close, book.prices, book.policy, book.halted,
  )
  Plan { client, is_forced, through_call: calls[at].number, needed, steps }
}
