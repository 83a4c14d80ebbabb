# Open Margin Calls

A Stet library that tracks a brokerage's margin calls, and a small command that drives it. Given a
policy, daily prices and client actions, it opens calls, credits deposits and sales against them,
and counts late responses toward restrictions. It reports each open call, the ways to meet it, and
when forced selling may begin. It also plans what to sell, across holdings and in board lots.

## The command

    stet build
    tmp/main sample/policy.json sample/journal.jsonl
    tmp/main sample/policy.json --on 2027-01-12 < sample/journal.jsonl
    tmp/main sample/policy.json sample/journal.jsonl --on 2027-01-12 --sales

The first run prints [sample/report.txt](sample/report.txt). The second reports on a later day,
when a call is overdue. The third prints the same events, and then plans in place of the accounts:

    Sales on 2027-01-12
    ann: FORCED sales for 20,000 yen, through call 2
      sell 75 x AUTO at 900

The exit code is 1 if an action was refused (the rest still run), 2 for input that can't be used
(there's no report), and 3 if output was lost.

A client's *positions* are the shares bought on margin. Their *collateral* is their cash, which is
negative for a loan, plus the market value of their positions, plus their pledged securities after
discounts. The *shortfall* is the collateral that's missing at the restore ratio. A deposit, pledge
or sale is credited with what it takes off the shortfall. If a deposit or a sale leaves no loan, the
calls that are still open end by *repayment*, whatever positions remain.

A *plan* is a list of sales at the last closing prices that meets or ends one call and every older
one. It ends with a deposit if selling all it can isn't enough. A *forced* plan goes through the
newest call that allows forced selling. If an open call is outside that, a *voluntary* plan goes
through the newest open call, as an alternative. [NOTES.md](NOTES.md) says how holdings are chosen.

While a security is *halted*, every purchase and sale of it is refused, so no way or plan sells it.
It can still be pledged and released, and calls fall due as usual. A line under the report's
heading, such as `Halted: AUTO, BANK`, names what's halted on that date.

| In the [policy](sample/policy.json) | Meaning |
|-|-|
| `maintenance_ratio` | If collateral is below this share of the positions at a close, a call opens for whatever part of the shortfall isn't called for yet |
| `restore_ratio` | The ratio that calls ask for |
| `initial_ratio` | The ratio that a purchase, withdrawal or release has to leave, with each security at the lowest of its last close and what the client has bought or sold it for since |
| `collateral_discounts` | The securities that may be pledged. At 0.2, one counts for 80% of its value. Optional |
| `days_to_meet` | Business days from a call to its due date |
| `urgent` | A shorter deadline for calls that open below a lower ratio. Optional |
| `days_to_forced_selling` | Business days from the due date until selling may be forced |
| `holidays` | Dates that, like weekends, aren't business days. Optional |
| `recovery_cancels_calls` | Whether a close at or above the restore ratio cancels open calls. False by default |
| `board_lot` | A suggested sale is a multiple of this many shares, or else a whole holding. 1 by default |
| `board_lot_by_symbol` | Other lots for some symbols, as in `{"REIT": 1}`. Optional |
| `restriction` | `late_calls` that were due within a span of `within_days` calendar days restrict a client for `lasts_days` after the last was due |

Each line of the [journal](sample/journal.jsonl) has a `date`, and either a `close`, a `halt` or a
`resume` of one symbol, or a `client` and an `action`. Dates can't go back. The actions are `deposit`
and `withdraw` (yen), `pledge` and `release` (`symbol`, `shares`), and `buy`, `sell` and
`sell_pledged` (`symbol`, `shares`, `price`).

    {"date":"2027-01-06","halt":"AUTO"}
    {"date":"2027-01-08","resume":"AUTO"}

Close lines of one date, with no client's line between them, are one close. A later price for a
symbol replaces the earlier one, which opens and cancels nothing. A halt or a resume doesn't
separate them. **Any client's line does, even a refused one, so a correction after that is a price
move,** and so is one on a later date. If a close fails, the error names its last close line.

## The library

It's in src/margin/, and uses no clock or files. It's imported by its path, and isn't a package that
`stet add` takes. This program, saved in src/, prints `ann owes 75000 by 2027-01-06`:

```stet
import time { Date }
import ./margin/actions { Trade }
import ./margin/book { Book }
import ./margin/policy { Policy, RestrictionRule }
import ./margin/report { each_statement }

fn main() {
  policy = Policy {
    maintenance_ratio: 0.25,
    restore_ratio: 0.3,
    initial_ratio: 0.4,
    days_to_meet: 1,
    days_to_forced_selling: 1,
    restriction: RestrictionRule { late_calls: 3, within_days: 365, lasts_days: 90 },
  }

  var book = Book(policy, Date { year: 2027, month: 1, day: 4 })
  _ = book.close(Map.of_pairs([("AUTO", 1000)]))
  book.advance_to(Date { year: 2027, month: 1, day: 5 })
  _ = book.act("ann", :deposit(400_000))  // Returns an Outcome, or fails with a Refusal.
  _ = book.act("ann", :buy(Trade { symbol: "AUTO", shares: 1000, price: 1000 }))
  _ = book.close(Map.of_pairs([("AUTO", 750)]))  // Returns the calls that it opened or canceled.
  each_statement(book, statement => for open in statement.open_calls {
    Console.print("{statement.client} owes {open.call.owed()} by {open.call.deadline.due}")
  })
}
```

An `Outcome` has the action's `credits`, and in `repaid` the calls that it ended by repayment. Those
are shown as they were just before they ended, so `owed()` is what went unmet. In the account's
ledger, a call's status is `:open`, or `:met`, `:canceled` or `:repaid` with the date.

Each `book.close` is judged at once, so gather and correct a day's prices before you pass them.

`book.halt(symbol)` and `book.resume(symbol)` start and end a halt, and `book.halted` is the set of
halted symbols. `book.act` refuses a trade in one with `:halted`.

In [plans.stet](src/margin/plans.stet), `plans(book, client)` returns a client's plans, or none if
they have no account, and `each_plan(book, visit)` passes on everyone's. Neither sells anything. To
record a plan, pass each of its `steps` to `book.act`.

## What's proved

These hold for `Book`, its statements and its plans, under any policy and at any prices. The rules
that span several calls of the library are in [proved.stet](src/margin/proved.stet).

**Nothing is demanded twice**
- Below the maintenance ratio, a close calls for just the part of the shortfall that the open calls
  don't ask for yet. Otherwise it opens no call. After a recovery, the calls that are already open
  can ask for more than the shortfall.
- What was credited isn't called for again while prices stay the same. A client's credits and open
  calls together grow only by a shortfall that wasn't called for yet, or by what their own actions
  add to it, as a sale at a loss can.
- A fall that's been called for isn't charged to a sale as well. A sale at or below the last close
  clears the calls, or lowers them by at least what it takes off the shortfall at its own price,
  less any part of that shortfall that wasn't called for yet.
- A second close at unchanged prices, with no action in between, opens and cancels nothing.

**Closes**
- A close leaves existing calls as they were, unless the policy lets a recovery cancel them and the
  account is back at the restore ratio. Then the open ones are marked as canceled, and get no
  credit. No client action cancels a call.
- A close changes no portfolio. It returns one notice for each client whose calls it changed, which
  says how, and no others.
- A call's due date and its first day of forced selling are the policy's numbers of business days
  away, with the urgent rule applied by the account's value at that close.

**Credits**
- An action's credits add up to exactly what it took off the shortfall at the last closing prices,
  or to what was owed if that's less. A cash deposit counts yen for yen.
- The exception is a sale below the last close, which can earn more: up to what it took off the
  shortfall at its own price, so long as the calls still ask for the whole shortfall.
- Each call, oldest first, gets what it's owed or all that's left. Each credit names its call, what
  that call got, and what it's still owed.
- A portfolio's value is the sum of its holdings, rounded as NOTES.md says. An action moves just the
  cash and shares that it names. It revalues just that security, and gets what valuing the whole
  portfolio would.

**Repayment**
- No call is ever open for a client with no loan.
- A deposit or a sale that leaves cash of zero or more is credited as any other is. Then each call
  that's still open is marked as repaid, with no further credit, and the outcome lists just those,
  oldest first. No action ends an unmet call in any other way.

**Restrictions and refusals**
- The date on a met, canceled or repaid call is the day that it happened. It's late just when that's
  after its due date.
- A client is restricted just when a call is overdue, or enough late calls fell due within the
  policy's span and the restriction hasn't run out. So one whose calls were all on time never is.
- A restricted client can't buy. A purchase, withdrawal or release is accepted only if no call is
  open and it leaves the initial ratio, with each security at the lowest of its last close and every
  price at which the client has bought or sold it since, pledged shares included. So a client who
  trades below the close can't then borrow at that close. A trade's price stops counting just when a
  close gives that security another.
- A deposit, a pledge of a priced and accepted security, or a sale of shares that the client has and
  that aren't halted is refused only if an amount would be too large.
- A close fails only if an amount would be too large, or a deadline would be after the year 9999.
- A refused action or a failed close changes nothing, and an action changes no other client's
  account.

**Halts**
- A halt or a resume changes whether that one security is halted, and nothing else in the book. No
  close, action or change of date starts or lifts a halt.
- A purchase or sale of a halted security is refused, with the halt as its reason. A halt has no
  bearing on whether any other action is accepted.
- From a halt until its resume, nobody's position in the security changes, and no pledged share of
  it is sold. A client can still pledge it and withdraw cash against it, at its last closing price.
- No way or plan sells a halted security.

**Statements**
- Every client with an account has one statement, with its own value, standing and open calls.
- It allows forced selling for a call just when the policy's further business days after the due
  date have come, and so never until the due date has passed.
- A cash deposit is always listed as a way to meet a call.
- A way of one step is the smallest deposit, pledge or sale of its kind that meets the call or ends
  it. A sale is whole board lots or a whole holding.
- A way of two steps sells a whole holding, and adds the smallest deposit that's then enough. That's
  less than the plain deposit.

**Plans**
- A client has a forced plan just when one of their open calls allows forced selling, and it goes
  through the newest such call. So there's none until a due date has passed. But it also takes in
  the older calls, even one that isn't due yet.
- They have a voluntary plan just when an open call is outside any forced plan, and it goes through
  the newest open call. A plan's amount is what its calls are still owed.
- A plan's newest call is still open before its last step. If that step is a sale, no fewer lots
  would do, and if it's a deposit, no smaller one would. An earlier sale may be one that the plan
  could do without.
- Each sale is a whole holding or, as the last step, whole lots.
- A plan sells pledged shares only after every position that isn't halted. It asks for a deposit
  only after selling everything that isn't halted.

**Following a way or a plan**
- Every sale in a way or a plan is at the last closing price.
- A client who takes a way or follows a plan, exactly as listed and with nothing in between, has met
  or ended that call and every older one. A sale that fetches less can leave the call open.
- No step is refused, unless an amount would be too large. The rules about ways and plans say
  nothing of what follows such a refusal.

## Where the proofs stop

They cover the calls that return, and don't show that a call never panics or always ends. Overflow
is checked at run time. They rely on the standard library for dates and weekdays. "Too large" means
above 10^18 yen, or a number of shares that doesn't fit in 64 bits.

## What's only tested

- Which reason a refusal gives, other than for a halted trade. That's compared with a plain model on
  random histories, as are the calls, credits, repayments, notices and standings. An unpriced
  security and too large an amount have examples. The histories have prices from under a yen to
  hundreds, routs in which clients sell out, halts, closes that leave securities out, and policies
  with and without an urgent rule. In them, each reported way is followed too.
- That a statement lists a pledge or a sale for every holding that could serve, and the last step of
  `each_statement`, which passes a statement to the caller. Both are checked in those histories.
- Which holding a plan sells next, and that it finishes as soon as one holding is enough. Plans are
  compared with a model that tries every sale, in those histories and on small random portfolios
  that are full of ties. The histories also check that `each_plan` passes on just those plans.
- That nothing panics, on random amounts, prices and ratios up to the limits of their types.
- The whole command: reading the policy and the journal, passing them to the library, and the words
  and numbers that it prints. It's tested by examples, on a year of closes for 10,000 clients, and
  on the plans of an account with 6,000 holdings, with and without halts.
- That splitting or correcting a close gives the report of one right line. That's checked on random
  journals.
- Speed. Scripts time 61 days of prices for 4,000 securities in several layouts, a million purchases
  in one account, and every kind of action in an account with 200,000 holdings. Each close still
  reviews every account, so prices that alternate with clients' lines are slow in a large book.

[NOTES.md](NOTES.md) has the rules that must always hold, and the smaller ones.
