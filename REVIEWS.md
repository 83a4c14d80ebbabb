# Reviews

## 2027-01-08, at dead905

One bug, of speed. No wrong answer, panic or lost data was found.

### What was tried
- 10,000 random journals, with halts, board lots, fractional prices, ties and ratios from 0 to 1,
  against a separate model that finds each sale by trying every size. Both reports matched, line
  for line. The 24 given cases pass, and README.md's library program prints what it says.
- About 100 odd journal lines and policies: repeated, extra and null fields, exponents, the largest
  numbers and dates, control characters, a byte-order mark and CR LF. Also a journal that's cut
  short, doubled, linked or piped, the report as input, and a full disk.
- A year for 50,000 clients and 4,000 securities (8 s, or 4 s with `--sales`), and 100,000 trades
  in one account with 2,000 holdings (6 s).

### Bug: closing prices that come one to a line take minutes
**Input.** The sample policy, and this journal of 17 MB. It has 10,000 clients with five holdings
each, and 61 days of prices for 4,000 securities. A close may leave securities out and may come more
than once a day, so a price feed with a row for each security can be written this way.

    awk 'BEGIN {
      for (day = 0; day <= 60; day++) {
        date = sprintf("{\"date\":\"2027-%02d-%02d\",", 1 + day / 21, 1 + day % 21)
        for (s = 0; s < 4000; s++) print date "\"close\":{\"S" s "\":1000}}"
        if (day == 0) for (c = 0; c < 10000; c++) {
          act = date "\"client\":\"c" c "\",\"action\":{"
          print act "\"deposit\":200000}}"
          for (s = 5 * c; s < 5 * c + 5; s++)
            print act "\"buy\":{\"symbol\":\"S" s % 4000 "\",\"shares\":100,\"price\":1000}}}"
        }
      }
    }' > journal.jsonl

**Right answer.** The report, in seconds. Each line bears on a dozen clients. With each day's prices
joined in one line, the same report takes 0.1 s.

**What it did.** It printed that report after 150 s. With moving prices it took 178 s. That's about
ten minutes for a year's journal, at every run.

### For the owner to decide
Each of these follows a rule in NOTES.md, but could hurt a user. All were run with the sample policy.
Unless it says otherwise, AUTO closed at 1,000 and BANK at 500, and Ann deposited 400,000 yen and
bought 1,000 AUTO at 1,000. Gaps that a ticket has already settled are left out.

1. **A mistyped close can force the sale of a sound account.** AUTO closes at 100 on 5 January, and
   the next line corrects it to 1,000. The call for 530,000 yen stays. On the 7th Ann is restricted,
   and her forced plan sells all 1,000 shares, though she's at the initial ratio. Only editing the
   journal undoes it. Should a later close on the same day replace the earlier one?
2. **One halted share can force the sale of collateral when nothing is lent.** Ann also pledges 100
   BANK and buys 1 CHIP at 1. AUTO closes at 400 and CHIP at 0, and then AUTO at 700. CHIP is halted,
   and she sells her AUTO, which leaves 99,999 yen of cash and no loan. She's still asked for 70,001
   yen, and is restricted. Her forced plan sells all her BANK and wants 60,001 yen more. Without the
   halt, the plan sells the CHIP share for nothing, and that ends the call. This is the worst case
   found of the open question in NOTES.md. Should a halted position keep a call open with no loan?
3. **A day's prices in two lines can open a call that one line wouldn't.** Ann buys 500 AUTO and
   1,000 BANK instead. One close of AUTO at 500 and BANK at 700 opens nothing. With AUTO's line
   first and BANK's next, she's called for 75,000 yen, and the call stays. Should a day's closes be
   taken together?
4. **A client can borrow cash against a halted security.** BANK is halted. A new client pledges
   1,000 shares and withdraws 400,000 yen, and both are accepted. After a close at 0, the firm has
   nothing for that loan. Should halted shares back a new withdrawal?
5. **A stock split looks like a crash.** After a two-for-one split, AUTO closes at 500, and Ann is
   called for 250,000 yen though she has lost nothing. Recording her new shares then, as a purchase
   at 0, is refused because the call is open. Is a line for splits wanted?
6. **Slips in the journal pass with no warning.** A close for `Auto` at 100 leaves AUTO at 1,000,
   and opens no call. After a close at 750, each of these meets the call for 75,000 yen: a sale of
   AUTO after a halt of `auto`, a sale of 100 shares mistyped at 7,500, and one deposit of 40,000
   entered twice. Should the report name holdings with no recent price, and trades far from the close?

## 2027-01-08, at 87f575e

A second review of the same code, which looked where the first didn't. One more bug, also of speed.
No wrong answer, panic or lost data was found.

### What was tried
- 6,000 random journals through the built command, with amounts up to 10^18 yen, the largest lots
  and spans, leap days and Japanese names. `--on` matched a journal cut at that date, and a client's
  lines were the same without the other clients. The printed events added up to the printed calls.
  18,000 ways and plans, read back from the report and recorded, each met or ended their calls.
- Shift JIS and UTF-16, escaped and look-alike names, keys repeated through escapes, odd dates and
  numbers, misused options, closed streams, a slow pipe, and the report appended to its own journal.
- A caller of the library: pledges of securities that the client doesn't have, copied books, failed
  calls, and a policy and a plan's steps passed through JSON.
- Ten years with 2,000 clients who never pay (15 s), 30,000 calls in one account (7 s), a close of
  500,000 securities (under 1 s), and 50,000 called clients with 2,000 halts (1 s). A policy that
  turns forced selling off with 999,999 days is slow too: 23 s for a year of closes.

### Bug: a year's trades in one large account take minutes
**Input.** The sample policy, and this journal of 113 MB. One fund holds 4,000 securities, and
trades each of them once a day for 250 days. The ticket on plans expects accounts with thousands of
holdings. The first review's smaller trial of one, at 6 s, didn't show this.

    awk -v spread=0 'BEGIN {
      for (day = 0; day < 250; day++) {
        date = sprintf("{\"date\":\"2027-%02d-%02d\",", 1 + day / 21, 1 + day % 21)
        printf "%s\"close\":{\"S0\":1000", date
        for (s = 1; s < 4000; s++) printf ",\"S%d\":1000", s
        print "}}"
        for (s = 0; s < 4000; s++) {
          act = date "\"client\":\"fund" (spread ? s : "") "\",\"action\":{"
          if (day == 0) print act "\"deposit\":10000000}}"
          print act "\"buy\":{\"symbol\":\"S" s "\",\"shares\":100,\"price\":1000}}}"
        }
      }
    }' > journal.jsonl

**Right answer.** The report of three lines, in seconds. Each trade bears on one holding. With
`spread=1`, which gives the same million trades to 4,000 clients, the run takes 1 s.

**What it did.** It printed the right report after 194 s. Every run replays the whole journal, so
this one client would delay everyone's report by three more minutes with each year.

### For the owner to decide
Each of these follows a rule in README.md or NOTES.md, but could hurt a user. The policy, prices
and Ann's account are as in the first review, unless it says otherwise. Her call is the one for
75,000 yen, due on 7 January, after AUTO closes at 750 on the 5th. The numbers go on from that list.

7. **An edit of the policy can erase a real loan, or invent one.** A ticket settled that an edit
   applies to the past, but it also changes which trades happened. Ann pledges 1,000 BANK in place
   of her deposit, AUTO closes at 600, and she's overdue for 180,000 yen. Raise BANK's discount to
   0.3, and her old purchase is refused. Her loan of 1,000,000 yen, her call and her forced plan all
   vanish, with one REFUSED line and exit code 1. The other way has no warning at all. With 350,000
   yen deposited, her purchase is refused. Lower the initial ratio to 0.35, and she gets a forced
   plan for 556 shares that she never bought, with exit code 0. Should a change of policy be dated?
8. **A client can sell in a crash, and then borrow at the old price.** Ann deposits 1,000,000 yen
   instead. The next day she sells 100 AUTO at 300 and withdraws 570,000 yen, which is accepted.
   After a close at 300, the firm is 270,000 yen short. Had she bought one share at 300, the
   withdrawal would have been refused. Should the price of a sale count as that of a purchase does?
9. **A deposit under a mistyped name leads to a forced sale.** Ann pays her call on the 6th, but the
   line says `"ann "`. That opens a new account, and on the 8th she's restricted and has a forced
   plan. With `--sales`, nothing shows the deposit or the new account. The two Unicode spellings of
   が make two accounts as well, and they look the same. Should a new account get an event line?
10. **One line dated ahead makes calls overdue.** On the 5th, the back office enters a halt of CHIP,
    and the resume that's announced for the 12th. Without `--on`, the report is now for the 12th.
    Ann is restricted and has a forced plan, though she really has two days left, and the halt isn't
    shown. Only the heading's date gives it away. Should the default be the day of the last close?
11. **The suggested pledge can be read as shares that are counted already.** Ann buys 2,000 BANK
    instead, and it closes at 375. One way is "pledge 250 x BANK", though her only BANK shares are
    those bought on margin. If she's taken to pledge 250 of those, the call is met and they count
    twice. Should the way say that they have to be further shares, brought in from outside?
12. **A sale that fills one yen lower leaves the client late.** Told to sell 334 AUTO at 750, Ann
    sells them on the 6th at 749. That leaves 184 yen, so on the 8th she's restricted, with a late
    call and a forced plan. With board lots of 100, even 1 yen left forces a sale of 75,000 yen.
    Should a way allow for a lower price, or a very small remainder be let go?
13. **Paying very late escapes the restriction for lateness.** AUTO also closes at 740 on the 6th,
    which opens a second call. If Ann deposits 500,000 yen on 12 January, she can't buy until
    9 April. If she waits until 12 April, she can buy that same day. Should the 90 days run from
    when she pays?
14. **One client's line can stop everyone's report.** CHIP closes at 0, and Bob, who has no money,
    buys 2 x 10^18 shares at 0. That's accepted. When CHIP next closes at 1, there's no report for
    anyone, and the error names Bob and the close's line. Should a number of shares have a limit?
