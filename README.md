# Open Margin Calls

A Stet library that tracks a brokerage's margin calls, and a small command that drives it. Given a
policy, daily prices and client actions, it opens calls, credits deposits and sales against them,
and counts late responses toward restrictions. It reports each open call, the ways to meet it, and
when forced selling may begin.

## The command

    stet build
    tmp/main sample/policy.json sample/journal.jsonl
    tmp/main sample/policy.json --on 2027-01-12 < sample/journal.jsonl

The first run prints [sample/report.txt](sample/report.txt). The second reports on a later day,
when a call is overdue. The exit code is 1 if an action was refused (the rest still run), 2 for
input that can't be used (there's no report), and 3 if output was lost.

A client's *positions* are the shares bought on margin. Their *collateral* is their cash, which is
negative for a loan, plus the market value of their positions, plus their pledged securities after
discounts. The *shortfall* is the collateral that's missing at the restore ratio. A deposit, pledge
or sale is credited with what it takes off the shortfall.

| In the [policy](sample/policy.json) | Meaning |
|-|-|
| `maintenance_ratio` | If collateral is below this share of the positions at a close, a call opens for whatever part of the shortfall isn't called for yet |
| `restore_ratio` | The ratio that calls ask for |
| `initial_ratio` | The ratio that a purchase, withdrawal or release has to leave |
| `collateral_discounts` | The securities that may be pledged. At 0.2, one counts for 80% of its value. Optional |
| `days_to_meet` | Business days from a call to its due date |
| `urgent` | A shorter deadline for calls that open below a lower ratio. Optional |
| `days_to_forced_selling` | Business days from the due date until selling may be forced |
| `holidays` | Dates that, like weekends, aren't business days. Optional |
| `recovery_cancels_calls` | Whether a close at or above the restore ratio cancels open calls. False by default |
| `restriction` | `late_calls` that were due within a span of `within_days` calendar days restrict a client for `lasts_days` after the last was due |

Each line of the [journal](sample/journal.jsonl) has a `date`, and either a `close` or a `client`
and an `action`. Dates can't go back. The actions are `deposit` and `withdraw` (yen), `pledge` and
`release` (`symbol`, `shares`), and `buy`, `sell` and `sell_pledged` (`symbol`, `shares`, `price`).

## The library

It's in src/margin/, and uses no clock or files. This program, saved in src/, prints
`ann owes 75000 by 2027-01-06`:

```stet
import time { Date }
import ./margin/actions { Trade }
import ./margin/book { Book }
import ./margin/policy { Policy, RestrictionRule }
import ./margin/report { each_statement }

fn main() {
  policy = Policy {
    maintenance_ratio: 0.25,
    restore_ratio: 0.3,
    initial_ratio: 0.4,
    days_to_meet: 1,
    days_to_forced_selling: 1,
    restriction: RestrictionRule { late_calls: 3, within_days: 365, lasts_days: 90 },
  }

  var book = Book(policy, Date { year: 2027, month: 1, day: 4 })
  _ = book.close(Map.of_pairs([("AUTO", 1000)]))
  book.advance_to(Date { year: 2027, month: 1, day: 5 })
  _ = book.act("ann", :deposit(400_000))  // Returns the credits, or fails with a Refusal.
  _ = book.act("ann", :buy(Trade { symbol: "AUTO", shares: 1000, price: 1000 }))
  _ = book.close(Map.of_pairs([("AUTO", 750)]))  // Returns the calls that it opened or canceled.
  each_statement(book, statement => for open in statement.open_calls {
    Console.print("{statement.client} owes {open.call.owed()} by {open.call.deadline.due}")
  })
}
```

## What's proved

- A close never raises what the open calls ask for above the shortfall, so nothing is demanded
  twice. Below the maintenance ratio, they ask for all of it.
- A close leaves existing calls as they were, unless the policy lets a recovery cancel them and the
  account is back at the restore ratio. No client action cancels a call.
- A call gets no credit while an older one stays open.
- An action's credits add up to exactly what it took off the shortfall, or to what was owed if
  that's less, and the calls fall by the same total. A cash deposit counts yen for yen.
- A client whose calls were all on time isn't restricted, and one with an overdue call is. A
  restricted client can't buy.
- A statement never allows forced selling until the call's due date has passed.
- A refused action or a failed close changes nothing, and an action changes no other client's account.

## What's only tested

Adding up a portfolio's value and settling trades, which the shortfall above comes from; which
actions are accepted; which deadline a call gets; and restrictions for repeated lateness. These
are compared with a plain model on random histories. In such histories, each reported way to meet
a call is also followed, to see that it works and that one share or yen less doesn't. The command's
input and output are tested by examples. Overflow is checked at run time.

[NOTES.md](NOTES.md) has the open questions and the smaller rules.
