// Halts and resumes of a security.
import server/scenarios
import ../margin/samples { lot, trade }
import ./runner {
  action_line, after_close, after_purchase, close_line, halt_line, policy_with, printed, rejected,
  resume_line, run,
}

const is_halted = "trading in the security is halted"

test "a halt refuses every client's trades in that security alone" with scenarios {
  lines = [
    action_line(4, "ben", :deposit(500_000)),
    halt_line(5, "AUTO"),
    action_line(5, "ann", :sell(trade("AUTO", 100, 1000))),
    action_line(5, "ben", :buy(trade("AUTO", 100, 1000))),
    action_line(5, "ben", :buy(trade("CHIP", 100, 2000))),
  ]
  expect run(after_purchase(lines)) == printed(1, """
    2027-01-05 ann: REFUSED to sell 100 x AUTO at 1,000: {is_halted}
    2027-01-05 ben: REFUSED to buy 100 x AUTO at 1,000: {is_halted}

    Accounts on 2027-01-05
    Halted: AUTO
    ann: not restricted
      collateral 400,000 yen, positions 1,000,000 yen
    ben: not restricted
      collateral 500,000 yen, positions 200,000 yen
    """)
}

test "a halt and a resume apply in their order within a day" with scenarios {
  sale = action_line(6, "ann", :sell(trade("AUTO", 100, 750)))
  lines = [
    close_line(5, `"AUTO":750`),
    sale,
    halt_line(6, "AUTO"),
    sale,
    resume_line(6, "AUTO"),
    sale,
  ]
  expect run(after_purchase(lines)) == printed(1, """
    2027-01-05 ann: call 1 opened for 75,000 yen, due 2027-01-07
    2027-01-06 ann: sell 100 x AUTO at 750: 22,500 yen to call 1 (52,500 yen left)
    2027-01-06 ann: REFUSED to sell 100 x AUTO at 750: {is_halted}
    2027-01-06 ann: sell 100 x AUTO at 750: 22,500 yen to call 1 (30,000 yen left)

    Accounts on 2027-01-06
    ann: not restricted
      collateral 150,000 yen, positions 600,000 yen
      call 1 of 2027-01-05: 30,000 yen left of 75,000 yen, due 2027-01-07
        forced selling may begin 2027-01-08
        to meet it, do one of these:
          deposit 30,000 yen
          sell 134 x AUTO at 750
    """)
}

test "a halted security is pledged, released and priced, but not sold" with scenarios {
  lines = [
    close_line(4, `"BANK":500`),
    action_line(4, "ann", :pledge(lot("BANK", 100))),
    halt_line(5, "BANK"),
    action_line(5, "ann", :pledge(lot("BANK", 300))),
    action_line(5, "ann", :release(lot("BANK", 50))),
    close_line(5, `"BANK":400`),
    action_line(6, "ann", :sell_pledged(trade("BANK", 100, 400))),
  ]
  expect run(lines) == printed(1, """
    2027-01-06 ann: REFUSED to sell pledged 100 x BANK at 400: {is_halted}

    Accounts on 2027-01-06
    Halted: BANK
    ann: not restricted
      collateral 112,000 yen, positions 0 yen
    """)
}

test "any symbol may be halted, even twice, and that reason comes first" with scenarios {
  lines = [
    halt_line(5, "NEW"),
    halt_line(5, "CHIP"),
    halt_line(5, "CHIP"),
    resume_line(5, "CHIP"),
    resume_line(5, "BANK"),
    halt_line(5, "BANK"),
    halt_line(5, "7203"),
    action_line(5, "ann", :buy(trade("NEW", 100, 300))),
    action_line(5, "ann", :sell(trade("BANK", 100, 500))),
    action_line(5, "ann", :buy(trade("BANK", 100_000, 500))),
    action_line(5, "ann", :sell(trade("CHIP", 100, 2000))),
  ]
  expect run(after_purchase(lines)) == printed(1, """
    2027-01-05 ann: REFUSED to buy 100 x NEW at 300: {is_halted}
    2027-01-05 ann: REFUSED to sell 100 x BANK at 500: {is_halted}
    2027-01-05 ann: REFUSED to buy 100,000 x BANK at 500: {is_halted}
    2027-01-05 ann: REFUSED to sell 100 x CHIP at 2,000: the account has too few shares

    Accounts on 2027-01-05
    Halted: 7203, BANK, NEW
    ann: not restricted
      collateral 400,000 yen, positions 1,000,000 yen
    """)
}

test "a call falls due in a halt, and a report has the halts of its own date" with scenarios {
  lines = [
    halt_line(5, "AUTO"),
    close_line(5, `"AUTO":750`),
    action_line(8, "ann", :buy(trade("AUTO", 1, 750))),
    action_line(8, "ann", :deposit(75_000)),
    resume_line(13, "AUTO"),
    halt_line(13, "BANK"),
  ]
  expect run(after_purchase(lines), "--on 2027-01-12") == printed(1, """
    2027-01-05 ann: call 1 opened for 75,000 yen, due 2027-01-07
    2027-01-08 ann: REFUSED to buy 1 x AUTO at 750: {is_halted}
    2027-01-08 ann: deposit 75,000 yen: 75,000 yen to call 1 (met)

    Accounts on 2027-01-12
    Halted: AUTO
    ann: not restricted
      collateral 225,000 yen, positions 750,000 yen
      recent late calls: 1
    """)
}

test "the sales name what's halted, and sell none of it" with scenarios {
  (symbol, step) = each(("BANK", "sell 400 x AUTO at 750"), ("AUTO", "deposit 75,000 yen"))
  policy = policy_with(`"board_lot": 100`)
  lines = [close_line(5, `"AUTO":750`), halt_line(6, "CHIP"), halt_line(8, symbol)]
  expect run(after_purchase(lines), "--sales", policy) == printed(0, """
    2027-01-05 ann: call 1 opened for 75,000 yen, due 2027-01-07

    Sales on 2027-01-08
    Halted: {symbol}, CHIP
    ann: FORCED sales for 75,000 yen, through call 1
      {step}
    """)
}

test "a halt is no event, and is dated and checked like any line" with scenarios {
  expect run([halt_line(4, "AUTO")]) == printed(0, "Accounts on 2027-01-04\nHalted: AUTO")
  expect run(after_close([halt_line(3, "AUTO")]))
    == rejected("journal line 2: the date is before 2027-01-04")
  expect run(after_close([`{"date":"2027-01-05","halt":"AUTO","resume":"BANK"}`]))
    == rejected("journal line 2: the name at column 36 isn't allowed here")
}
