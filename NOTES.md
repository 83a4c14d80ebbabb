# Notes

## Open questions
None.

## Rules that must always hold
1. The same shortfall is never demanded twice.
2. A price recovery cancels a call only if the policy says so.
3. Deposits meet the oldest call first.
4. The credited amounts add up exactly, in whole yen.
5. A client who meets every call on time is never restricted, and a restricted client can't buy.
6. Forced selling never begins until a call's deadline has passed. A forced plan's newest call always
   allows forced selling.
7. A client who does what the report says has met or ended the call. So has one whose plan is
   recorded as printed, with nothing in between, unless a step is refused as too large.
8. No purchase, withdrawal or release values a security above a price at which that client has
   traded it since its last close.
9. No call stays open for a client with no loan, and no action of a client's ends an unmet call in
   any other way.
10. A plan never sells too much. Nothing follows the step that's enough, and if that's a sale, no
    fewer lots would do. But a sale isn't dropped merely because it leaves the final deposit no
    smaller.
11. No purchase or sale of a security is accepted while it's halted.
12. Halting or resuming changes no client's cash, shares, calls or restriction.
13. Splitting a close over consecutive lines, or correcting a price within them, gives the report
    that one right line would.

## Other rules
- A ratio is measured against the market value of the shares bought on margin, with unrealized gains
  counted. There are no short positions, interest, fees or stock splits.
- A sale is worth what it takes off the shortfall, at the price that it really fetched. At the last
  closing price, that's the restore ratio's share of the proceeds. A gain or a loss since that close
  is added in full, since it's now cash. But so far as a loss only undoes a recovery that the calls
  weren't credited with, it's already called for and isn't charged.
- A gain on a sale isn't a price recovery, so it counts even where a recovery cancels nothing. After
  a close at 750, 158 shares sold at 1,000 earn 75,050 yen. After a close at 1,000, they earn
  47,400.
- A suggested sale is whole board lots, or else the whole holding with its odd shares. So of 275
  shares in lots of 100 it's 100, 200 or 275, and never 75 or 175. A holding's *least sale* is the
  smallest such sale that's enough. Where a price has a fraction and each share earns under a yen, a
  slightly larger sale can earn a yen less and leave the call open.
- Where the policy lets a recovery cancel calls, it has to be all the way to the restore ratio, at a
  close. A partial recovery changes no call.
- The oldest call comes first even if a newer one is due sooner, and for sales too. So meeting an
  urgent call takes meeting every older one.
- Each late call counts once, even where calls overlap. While an account is below the maintenance
  ratio, any further fall opens another call. So one late deposit can meet calls for 75,000 and 700
  yen, and be two late responses.
- A book has one policy. Replaying a journal under an edited policy applies the edit to the past
  too.
- The library is imported by its path, and isn't a package for `stet add`.
- A call may be met until the end of its due date. From the next calendar day it's overdue, and it
  counts as late even if it's then met, canceled or ended by repayment.
- A deposit or a sale that leaves cash of zero or more is credited as usual. Then every call that's
  still open ends that day, with no further credit, under every policy. That's so whatever positions
  remain, halted or not.
- A client is restricted while any call is overdue, as well as for repeated lateness. A restriction
  stops purchases only.
- While any call is open, purchases, withdrawals and releases are refused.
- A purchase, withdrawal or release has to leave the initial ratio with each security at the lowest
  of its last close and every price at which this client has bought or sold it since, counting sales
  of pledged shares and the purchase in hand. That price goes for all their shares of it, pledged
  ones too, until a close gives the security a price. Selling out doesn't lift it, and a refused
  trade sets none.
- Calls, credits, ways and a statement's amounts take no account of the prices of earlier trades.
- A withdrawal may borrow from the firm, as far as the initial ratio allows.
- What's deposited beyond the open calls stays as collateral, and isn't credited to a later call.
- The library never sells anything. The back office records a forced sale as an ordinary sale.
- A security can't be bought or pledged until it has had a closing price, and keeps its last price
  when a close leaves it out.
- A security is halted, for every client, from a halt until its next resume. Any symbol may be
  halted, even one with no price. Halting it again, or resuming one that isn't halted, changes
  nothing.
- A halt is given as the reason for a refusal before any other.
- A halted security can be pledged and released. It counts at its last closing price, and a close
  may give it a new one without lifting the halt. A halt moves no deadline, and excuses no lateness.
- No way or plan sells a security that's halted on the report's date, though a way may pledge it.
  While there's a loan, a plan passes over a halted position, and goes on to pledged shares and then
  a deposit.
- A close may come on any date, and more than once.
- Entries of one date apply in the order given.
- A way or a plan is enough if it meets the call or repays the loan. A whole holding with a deposit
  names the smallest deposit that's then enough, and is listed just when that's less than the plain
  deposit.
- Ways and plans assume the last closing prices. Suggested pledges count single shares, and the
  journal takes any number of shares, whatever the board lot.
- A plan sells positions first, and pledged shares only once no position that can be sold is left,
  even a worthless one. If any holding whose turn it is would be enough alone, the plan ends with
  the least sale that raises the fewest yen. Otherwise it sells all of the one with the greatest
  market value, and goes on. If selling all that isn't halted isn't enough, it ends with the
  smallest deposit that's then enough.
- A plan compares market values and proceeds in whole yen, and pledged shares before their discount.
  A tie goes to the symbol that the ways list first.
- A forced plan goes through the newest call that allows forced selling. It takes in the older
  calls, due or not, and leaves out the newer ones. If any open call is outside it, a voluntary plan
  goes through the newest open call. Each starts from the account as it stands.
- Pledges are suggested only for securities that the client already has. The library's
  `ways.pledge_to_meet` answers for any other.
- Prices and ratios have up to four decimal places. Each holding's value, its discounted value and
  each trade's amount round down to a yen, and the required collateral rounds up. So even at the
  closing price, a sale can lose the client a yen, and a purchase can gain them one.
- An action is refused, and a close fails whole, if an amount would be above 10^18 yen.
- Client names and symbols are compared exactly as they're written.
- An error in the journal names the journal's line, and no other. A line that can't be read ends a
  close, so if that close fails, its error is the one that's given.
