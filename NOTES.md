# Notes

## Open questions
SPEC.md leaves these open. Each has the answer that the program gives today.

- **What is a ratio measured against?** The market value of the shares bought on margin, with
  unrealized gains counted. A firm that measures against contract value would get other amounts.
  There are no short positions, interest, fees or stock splits.
- **What is a sale worth against a call?** What it takes off the shortfall, at the price that it
  really fetched. That's much less than its proceeds, since the shares were collateral already.
- **How far must prices recover,** where the policy lets that cancel calls? All the way to the
  restore ratio, at a close. A partial recovery changes no call.
- **Does the oldest call come first even if a newer one is due sooner?** Yes, and for sales too. So
  meeting an urgent call takes meeting every older one.
- **Are overlapping late calls one late response or several?** Each call counts, once.
- **Can the policy change?** Not within one book. Replaying a journal under an edited policy applies
  the edit to the past too.

## Rules that must always hold
1. The same shortfall is never demanded twice.
2. A price recovery cancels a call only if the policy says so.
3. Deposits meet the oldest call first.
4. The credited amounts add up exactly, in whole yen.
5. A client who meets every call on time is never restricted, and a restricted client can't buy.
6. Forced selling never begins until a call's deadline has passed.
7. A client who does what the report says has met the call.
