# Reviews

## 2027-01-08, at dead905

One bug, of speed. No wrong answer, panic or lost data was found.

### What was tried
- 10,000 random journals, with halts, board lots, fractional prices, ties and ratios from 0 to 1,
  against a separate model that finds each sale by trying every size. Both reports matched, line
  for line. The 24 given cases pass, and README.md's library program prints what it says.
- About 100 odd journal lines and policies: repeated, extra and null fields, exponents, the largest
  numbers and dates, control characters, a byte-order mark and CR LF. Also a journal that's cut
  short, doubled, linked or piped, the report as input, and a full disk.
- A year for 50,000 clients and 4,000 securities (8 s, or 4 s with `--sales`), and 100,000 trades
  in one account with 2,000 holdings (6 s).

### Bug: closing prices that come one to a line take minutes
**Input.** The sample policy, and this journal of 17 MB. It has 10,000 clients with five holdings
each, and 61 days of prices for 4,000 securities. A close may leave securities out and may come more
than once a day, so a price feed with a row for each security can be written this way.

    awk 'BEGIN {
      for (day = 0; day <= 60; day++) {
        date = sprintf("{\"date\":\"2027-%02d-%02d\",", 1 + day / 21, 1 + day % 21)
        for (s = 0; s < 4000; s++) print date "\"close\":{\"S" s "\":1000}}"
        if (day == 0) for (c = 0; c < 10000; c++) {
          act = date "\"client\":\"c" c "\",\"action\":{"
          print act "\"deposit\":200000}}"
          for (s = 5 * c; s < 5 * c + 5; s++)
            print act "\"buy\":{\"symbol\":\"S" s % 4000 "\",\"shares\":100,\"price\":1000}}}"
        }
      }
    }' > journal.jsonl

**Right answer.** The report, in seconds. Each line bears on a dozen clients. With each day's prices
joined in one line, the same report takes 0.1 s.

**What it did.** It printed that report after 150 s. With moving prices it took 178 s. That's about
ten minutes for a year's journal, at every run.

### For the owner to decide
Each of these follows a rule in NOTES.md, but could hurt a user. All were run with the sample policy.
Unless it says otherwise, AUTO closed at 1,000 and BANK at 500, and Ann deposited 400,000 yen and
bought 1,000 AUTO at 1,000. Gaps that a ticket has already settled are left out.

1. **A mistyped close can force the sale of a sound account.** AUTO closes at 100 on 5 January, and
   the next line corrects it to 1,000. The call for 530,000 yen stays. On the 7th Ann is restricted,
   and her forced plan sells all 1,000 shares, though she's at the initial ratio. Only editing the
   journal undoes it. Should a later close on the same day replace the earlier one?
2. **One halted share can force the sale of collateral when nothing is lent.** Ann also pledges 100
   BANK and buys 1 CHIP at 1. AUTO closes at 400 and CHIP at 0, and then AUTO at 700. CHIP is halted,
   and she sells her AUTO, which leaves 99,999 yen of cash and no loan. She's still asked for 70,001
   yen, and is restricted. Her forced plan sells all her BANK and wants 60,001 yen more. Without the
   halt, the plan sells the CHIP share for nothing, and that ends the call. This is the worst case
   found of the open question in NOTES.md. Should a halted position keep a call open with no loan?
3. **A day's prices in two lines can open a call that one line wouldn't.** Ann buys 500 AUTO and
   1,000 BANK instead. One close of AUTO at 500 and BANK at 700 opens nothing. With AUTO's line
   first and BANK's next, she's called for 75,000 yen, and the call stays. Should a day's closes be
   taken together?
4. **A client can borrow cash against a halted security.** BANK is halted. A new client pledges
   1,000 shares and withdraws 400,000 yen, and both are accepted. After a close at 0, the firm has
   nothing for that loan. Should halted shares back a new withdrawal?
5. **A stock split looks like a crash.** After a two-for-one split, AUTO closes at 500, and Ann is
   called for 250,000 yen though she has lost nothing. Recording her new shares then, as a purchase
   at 0, is refused because the call is open. Is a line for splits wanted?
6. **Slips in the journal pass with no warning.** A close for `Auto` at 100 leaves AUTO at 1,000,
   and opens no call. After a close at 750, each of these meets the call for 75,000 yen: a sale of
   AUTO after a halt of `auto`, a sale of 100 shares mistyped at 7,500, and one deposit of 40,000
   entered twice. Should the report name holdings with no recent price, and trades far from the close?
