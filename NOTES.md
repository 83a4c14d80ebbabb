# Notes

## Rules that must always hold
1. The same shortfall is never demanded twice.
2. A price recovery cancels a call only if the policy says so, and only at a close that's all the
   way back at the restore ratio.
3. Deposits, pledges and sales meet the oldest call first, even if a newer one is due sooner. So
   meeting an urgent call takes meeting every older one.
4. The credited amounts add up exactly, in whole yen.
5. A client who meets every call on time is never restricted, and a restricted client can't buy.
6. Forced selling never begins until a call's deadline has passed. A forced plan's newest call
   always allows forced selling.
7. A client who does what the report says has met or ended the call. So has one whose plan is
   recorded as printed, with nothing in between, unless a step is refused as too large.
8. No purchase, withdrawal or release values a security above its last close, or above a price at
   which that client has traded it since. That counts sales of pledged shares and the purchase in
   hand, but not a refused trade. The price goes for all their shares of it, pledged ones too, even
   if they sell out, until a close gives the security another.
9. No call stays open for a client with no loan. A deposit or a sale that leaves cash of zero or
   more is credited as usual, and then every call that's still open ends that day with no further
   credit, whatever the policy and whatever positions remain. No action of a client's ends an unmet
   call in any other way.
10. A plan never sells too much. Nothing follows the step that's enough, and if that's a sale, no
    fewer lots would do. But a sale isn't dropped merely because it leaves the final deposit no
    smaller.
11. From a security's halt until its next resume, every client's purchase or sale of it is refused,
    with the halt as the reason before any other. Halting or resuming changes no client's cash,
    shares, calls or restriction. Any symbol may be halted, even twice or with no price, and
    resuming one that isn't halted does nothing.
12. Splitting a close over consecutive lines, or correcting a price within them, gives the report
    that one right line would.

## Other rules

### Prices and amounts
- A close may come on any date, and more than once. A security that it leaves out keeps its price.
- A security can't be bought or pledged until it has had a closing price.
- Prices and ratios have up to four decimal places. Each holding's value, its discounted value and
  each trade's amount round down to a yen, and the required collateral rounds up. So even at the
  closing price, a sale can lose the client a yen, and a purchase can gain them one.
- A withdrawal may borrow from the firm, as far as the initial ratio allows.

### Credits
- A sale is worth what it takes off the shortfall, at the price that it really fetched. At the last
  closing price, that's the restore ratio's share of the proceeds. A gain or a loss since that close
  is added in full, since it's now cash. But so far as a loss only undoes a recovery that the calls
  weren't credited with, it's already called for and isn't charged.
- A gain on a sale isn't a price recovery, so it counts even where a recovery cancels nothing. After
  a close at 750, 158 shares sold at 1,000 earn 75,050 yen. After a close at 1,000, they earn
  47,400.
- What's deposited beyond the open calls stays as collateral, and isn't credited to a later call.

### Lateness
- A call may be met until the end of its due date. From the next calendar day it's overdue, and it
  counts as late even if it's then met, canceled or ended by repayment.
- Each late call counts once, even where calls overlap. While an account is below the maintenance
  ratio, any further fall opens another call. So one late deposit can meet calls for 75,000 and 700
  yen, and be two late responses.

### Ways and plans
- A way or a plan is enough if it meets the call or repays the loan. A way of one step is the
  smallest of its kind that's enough.
- A suggested sale is whole board lots, or else the whole holding with its odd shares. So of 275
  shares in lots of 100 it's 100, 200 or 275, and never 75 or 175. A holding's *least sale* is the
  smallest such sale that's enough. Where a price has a fraction and each share earns under a yen, a
  slightly larger sale can earn a yen less and leave the call open.
- Suggested pledges count single shares, and the journal takes any number of shares, whatever the
  board lot.
- Pledges are suggested only for securities that the client already has. The library's
  `ways.pledge_to_meet` answers for any other.
- A way may sell a whole holding that isn't enough, and add the smallest deposit that's then enough.
  It's listed just when that's less than the plain deposit.
- A plan sells positions first, and pledged shares only once no position that isn't halted is left,
  even a worthless one. If any holding whose turn it is would be enough alone, the plan ends with
  the least sale that raises the fewest yen. Otherwise it sells all of the one with the greatest
  market value, and goes on. If selling all that isn't halted isn't enough, it ends with the
  smallest deposit that's then enough.
- A plan compares market values and proceeds in whole yen, and pledged shares before their discount.
  A tie goes to the symbol that the ways list first.

### Errors
- An error in the journal names the journal's line, and no other. A close that fails is named by its
  last close line. A line that can't be read ends a close, so if that close fails, its error is the
  one that's given.
