# Open Margin Calls

A brokerage lends its clients money to buy shares, and holds what's in their accounts as collateral.
When prices fall and too little collateral is left, the firm demands more by a due date. That demand
is a *margin call*. The client can meet it by depositing cash, pledging other securities or selling.
If they're late, the firm restricts their trading, and may then sell their shares for them.

This program keeps track of those calls for a back office. You give it the firm's policy, and a
journal of closing prices and client actions. It reports each open call, the ways to meet it, when
forced selling may begin and who is restricted. It can also plan what to sell. It's a Stet library,
with a small command that drives it.

## A first report

Ann puts in 400,000 yen, and borrows 600,000 more to buy 1,000 shares. The price falls to 750, and
she then pays in 30,000 yen. Run this from the top of the project:

```sh
stet build
tmp/main sample/policy.json <<'END'
{"date":"2027-01-04","close":{"AUTO":1000}}
{"date":"2027-01-04","client":"ann","action":{"deposit":400000}}
{"date":"2027-01-04","client":"ann","action":{"buy":{"symbol":"AUTO","shares":1000,"price":1000}}}
{"date":"2027-01-05","close":{"AUTO":750}}
{"date":"2027-01-06","client":"ann","action":{"deposit":30000}}
END
```

The report says what happened to the calls, and then where each account stands:

```text
2027-01-05 ann: call 1 opened for 75,000 yen, due 2027-01-07
2027-01-06 ann: deposit 30,000 yen: 30,000 yen to call 1 (45,000 yen left)

Accounts on 2027-01-06
ann: not restricted
  collateral 180,000 yen, positions 750,000 yen
  call 1 of 2027-01-05: 45,000 yen left of 75,000 yen, due 2027-01-07
    forced selling may begin 2027-01-08
    to meet it, do one of these:
      deposit 45,000 yen
      sell 200 x AUTO at 750
```

A client's *positions* are the shares bought on margin, at their last closing prices. Their
*collateral* is their cash, which is negative for a loan, plus their positions, plus any pledged
securities after discounts. At 750, Ann had 150,000 yen of collateral, or 20% of her positions. The
sample policy makes a call below 25%, and asks for enough to restore 30%. What's missing at that
ratio is the *shortfall*, which was 75,000 yen.

A deposit, pledge or sale is credited with what it takes off the shortfall. If a deposit or a sale
leaves no loan, the calls that are still open end by *repayment*. While any call is open, the client
can't buy, withdraw cash or release a pledge. A client is *restricted* while a call is overdue, and
for a time after repeated lateness. A restriction stops purchases only.

## The command

    tmp/main POLICY [JOURNAL] [--on DATE] [--sales]

The command reads the journal from standard input if you name no file. `--on` chooses the day to
report on, and leaves out what came after it. The exit code is 1 if an action was refused (the rest
still run), 2 for input that can't be used (there's no report), and 3 if output was lost.

The first run below prints [sample/report.txt](sample/report.txt), from a longer journal. The second
reports on a later day, when a call is overdue. The third prints the same events, and then plans in
place of the accounts.

    tmp/main sample/policy.json sample/journal.jsonl
    tmp/main sample/policy.json --on 2027-01-12 < sample/journal.jsonl
    tmp/main sample/policy.json sample/journal.jsonl --on 2027-01-12 --sales

That last report ends like this:

    Sales on 2027-01-12
    ann: FORCED sales for 20,000 yen, through call 2
      sell 75 x AUTO at 900

A *plan* is a list of sales that meets or ends one call and every older one, whether or not those
are due. It ends with a deposit if selling all it can isn't enough. A *forced* plan goes through the
newest call that allows forced selling. If an open call is outside that, a *voluntary* plan goes
through the newest open call, as an alternative. Each starts from the account as it stands. The
program never sells anything itself, so record a forced sale in the journal like any other.

### The policy

The policy is a JSON file, like [the sample](sample/policy.json).

| Setting | Meaning |
|-|-|
| `maintenance_ratio` | If collateral is below this share of the positions at a close, a call opens for whatever part of the shortfall isn't called for yet |
| `restore_ratio` | The ratio that calls ask for |
| `initial_ratio` | The ratio that a purchase, withdrawal or release has to leave, with each security at the lowest of its last close and what the client has bought or sold it for since |
| `collateral_discounts` | The securities that may be pledged. At 0.2, one counts for 80% of its value. Optional |
| `days_to_meet` | Business days from a call to its due date |
| `urgent` | A shorter deadline for calls that open below a lower ratio. Optional |
| `days_to_forced_selling` | Business days from the due date until selling may be forced |
| `holidays` | Dates that, like weekends, aren't business days. Optional |
| `recovery_cancels_calls` | Whether a close at or above the restore ratio cancels open calls. False by default |
| `board_lot` | A suggested sale is a multiple of this many shares, or else a whole holding. 1 by default |
| `board_lot_by_symbol` | Other lots for some symbols, as in `{"REIT": 1}`. Optional |
| `restriction` | `late_calls` that were due within a span of `within_days` calendar days restrict a client for `lasts_days` after the last was due |

### The journal

Each line of the [journal](sample/journal.jsonl) is a JSON object with a `date`. Dates can't go
back, and the lines of one date apply in their order. A line has either a `close`, a `halt`, a
`resume`, or a `client` and an `action`. The actions are `deposit` and `withdraw` (yen), `pledge`
and `release` (`symbol`, `shares`), and `buy`, `sell` and `sell_pledged` (`symbol`, `shares`,
`price`).

    {"date":"2027-01-06","close":{"AUTO":700,"BANK":512.5}}
    {"date":"2027-01-06","client":"ann","action":{"pledge":{"symbol":"BANK","shares":100}}}
    {"date":"2027-01-06","halt":"AUTO"}
    {"date":"2027-01-08","resume":"AUTO"}

Close lines of one date, with no client's line between them, are one close. A later price for a
symbol replaces the earlier one, which opens and cancels nothing. A halt or a resume doesn't
separate them.

While a security is *halted*, every purchase and sale of it is refused, so no way or plan sells it.
It can still be priced, pledged and released, and calls fall due as usual. A line under the report's
heading, such as `Halted: AUTO, BANK`, names what's halted on that date.

## Limits to know about

**In the policy and the journal**
- Every run replays the whole journal, so an edited policy applies to the past. It can even change
  which past trades were accepted, and so erase a real loan or invent one.
- Without `--on`, the report is for the last line's date, even if that line was entered ahead. So a
  resume that's announced for next week can make today's calls look overdue.
- Names and symbols are compared exactly. A mistyped name opens a new account, and a mistyped symbol
  leaves the real one's price as it was, with no warning. Nor is there one for a line that's entered
  twice, or a trade at an unlikely price.
- Any client's line ends a close, even a refused one. A correction after that is a price move, and
  so is one on a later date.
- There are no stock splits, so a split looks like a fall in price. There are no short positions,
  interest or fees either.
- An action is refused as too large if an amount would be above 10^18 yen, or a number of shares
  wouldn't fit in 64 bits. A close fails if it would take an amount in any account past 10^18 yen,
  or a deadline past the year 9999, and then there's no report for anyone.
- Each close reviews every account, so prices that alternate with clients' lines are slow in a large
  book.

**In the report**
- A suggested pledge means further shares, brought in from outside the account.
- Ways and plans assume the last closing prices. A sale that fetches less, even by a yen, can leave
  the call open.
- Only a plan's last step is as small as it can be. An earlier sale may be one that it could do
  without.
- After a recovery that cancels nothing, the open calls can ask for more than the shortfall.
- A halted security still counts at its last closing price, so a client can borrow against it.
- A restriction for lateness runs from the due date, so a client who pays very late may find that
  it's already over.

## The library

The library is in src/margin/, and uses no clock or files. It's imported by its path, and isn't a
package that `stet add` takes. This program, saved in src/, prints
`ann owes 75000 by 2027-01-06`:

```stet
import time { Date }
import ./margin/actions { Trade }
import ./margin/book { Book }
import ./margin/policy { Policy, RestrictionRule }
import ./margin/report { each_statement }

fn main() {
  policy = Policy {
    maintenance_ratio: 0.25,
    restore_ratio: 0.3,
    initial_ratio: 0.4,
    days_to_meet: 1,
    days_to_forced_selling: 1,
    restriction: RestrictionRule { late_calls: 3, within_days: 365, lasts_days: 90 },
  }

  var book = Book(policy, Date { year: 2027, month: 1, day: 4 })
  _ = book.close(Map.of_pairs([("AUTO", 1000)]))
  book.advance_to(Date { year: 2027, month: 1, day: 5 })
  _ = book.act("ann", :deposit(400_000))  // Returns an Outcome, or fails with a Refusal.
  _ = book.act("ann", :buy(Trade { symbol: "AUTO", shares: 1000, price: 1000 }))
  _ = book.close(Map.of_pairs([("AUTO", 750)]))  // Returns the calls that it opened or canceled.
  each_statement(book, statement => for open in statement.open_calls {
    Console.print("{statement.client} owes {open.call.owed()} by {open.call.deadline.due}")
  })
}
```

An `Outcome` has the action's `credits`, and in `repaid` the calls that it ended by repayment. Those
are shown as they were just before they ended, so `owed()` is what went unmet. In the account's
ledger, a call's status is `:open`, or `:met`, `:canceled` or `:repaid` with the date.

Each `book.close` is judged at once, so gather and correct a day's prices before you pass them.

`book.halt(symbol)` and `book.resume(symbol)` start and end a halt, and `book.halted` is the set of
halted symbols. `book.act` refuses a trade in one with `:halted`.

In [plans.stet](src/margin/plans.stet), `plans(book, client)` returns a client's plans, or none if
they have no account, and `each_plan(book, visit)` passes on everyone's. Neither sells anything. To
record a plan, pass each of its `steps` to `book.act`.

## What's proved

The compiler proves these of the library, under any policy and at any prices. The exact claims are
in the code, and `stet prove --list-claims` lists them. Those that span several calls of the library
are in [proved.stet](src/margin/proved.stet).

- **Nothing is demanded twice.** Below the maintenance ratio, a close calls for just the part of the
  shortfall that the open calls don't ask for yet. What was credited isn't called for again while
  prices stay the same, and a fall that's been called for isn't charged to a sale as well.
- **Credits add up exactly, oldest call first.** They come to what the action took off the
  shortfall, or to what was owed if that's less. A sale below the last close can earn more, up to
  what it took off at its own price.
- **An unmet call ends in only two ways.** A full recovery cancels it if the policy says so, or the
  client repays the loan. No call is ever open for a client with no loan.
- **Deadlines and restrictions follow the policy.** Forced selling is allowed for a call only after
  its due date. A client whose calls were all on time is never restricted, and a restricted one
  can't buy.
- **A client who trades below a close can't then borrow at that close.** A purchase, withdrawal or
  release has to leave the initial ratio, with each security at the lowest of its last close and the
  client's own trades since.
- **A halted security isn't traded,** and no way or plan sells it.
- **A statement is true of its account.** It has the account's value, standing and open calls, and a
  cash deposit is always among the ways to meet a call.
- **Doing what a way or a plan says is enough.** If it's recorded as listed, with nothing in
  between, that call and every older one are met or ended, unless a step is refused as too large. No
  smaller last step would do, counting sales in board lots.
- **A refused action or a failed close changes nothing,** and an action changes no other client's
  account. A deposit is only ever refused as too large. So is a pledge of a priced and accepted
  security, or a sale of shares that the client has and that aren't halted.

The proofs cover the calls that return, and don't show that a call never panics or always ends.
Overflow is checked at run time. They rely on the standard library for dates and weekdays.

## What's only tested

- The whole command is only tested: how it reads the policy and the journal, what it passes to the
  library, and the words and numbers that it prints. Random journals check that splitting or
  correcting a close gives the report of one right line.
- Most reasons for a refusal are only tested. Random histories compare them with a plain model,
  along with the calls, credits and restrictions.
- Those histories also check that a statement lists every pledge and sale that could serve, and that
  `each_statement` and `each_plan` hand the caller what they should.
- Which holding a plan sells next, and that it stops as soon as one holding is enough, are compared
  with a model that tries every sale.
- Random amounts, prices and ratios up to the limits of their types check that nothing panics.
- The scripts in test/ check large inputs and their speed. They have 10,000 clients, prices for
  4,000 securities, a million actions in one account, and plans across 6,000 holdings.

`stet prove --thorough` checks the proofs, and `stet test --thorough --scripts` runs the tests.
[NOTES.md](NOTES.md) has the rules that must always hold, and the smaller ones, such as how amounts
are rounded and how a plan chooses what to sell.
