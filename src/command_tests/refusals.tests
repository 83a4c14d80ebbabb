// Restrictions, and the other reasons to refuse an action.
import server/scenarios
import ../margin/samples { lot, trade }
import ./runner { action_line, after_close, close_line, printed, run }

test "repeated lateness stops purchases alone, through its last day" with scenarios {
  lines = [
    action_line(4, "ann", :deposit(400_000)),
    action_line(4, "ann", :buy(trade("AUTO", 1000, 1000))),
    action_line(4, "ben", :deposit(400_000)),
    action_line(4, "ben", :buy(trade("AUTO", 1000, 1000))),
    close_line(5, `"AUTO":750`),
    close_line(6, `"AUTO":740`),
    action_line(12, "ann", :deposit(500_000)),
    action_line(13, "ann", :withdraw(1000)),
    action_line(13, "ben", :deposit(82_000)),
    `{"date":"2027-04-08","client":"ann","action":{"buy":{"symbol":"AUTO","shares":1,"price":740}}}`,
    `{"date":"2027-04-09","client":"ann","action":{"buy":{"symbol":"AUTO","shares":1,"price":740}}}`,
  ]
  expect run(after_close(lines)) == printed(1, """
    2027-01-05 ann: call 1 opened for 75,000 yen, due 2027-01-07
    2027-01-05 ben: call 1 opened for 75,000 yen, due 2027-01-07
    2027-01-06 ann: call 2 opened for 7,000 yen, due 2027-01-08
    2027-01-06 ben: call 2 opened for 7,000 yen, due 2027-01-08
    2027-01-12 ann: deposit 500,000 yen: 75,000 yen to call 1 (met), 7,000 yen to call 2 (met)
    2027-01-13 ben: deposit 82,000 yen: 75,000 yen to call 1 (met), 7,000 yen to call 2 (met)
    2027-04-08 ann: REFUSED to buy 1 x AUTO at 740: trading is restricted

    Accounts on 2027-04-09
    ann: not restricted
      collateral 639,000 yen, positions 740,740 yen
      recent late calls: 2
    ben: not restricted
      collateral 222,000 yen, positions 740,000 yen
      recent late calls: 2
    """)
}

test "a report gives each client's restriction on its own date, in order of name" with scenarios {
  lines = [
    "",
    action_line(4, "山田", :deposit(360_000)),
    action_line(4, "山田", :pledge(lot("BANK", 100))),
    action_line(4, "山田", :buy(trade("AUTO", 1000, 1000))),
    "",
    action_line(4, "佐藤", :deposit(400_000)),
    action_line(4, "佐藤", :buy(trade("AUTO", 1000, 1000))),
    close_line(5, `"AUTO":750`),
    close_line(6, `"AUTO":700`),
    action_line(12, "佐藤", :deposit(110_000)),
    action_line(13, "山田", :deposit(110_000)),
  ]
  expect run(after_close(lines), "--on 2027-01-12") == printed(0, """
    2027-01-05 山田: call 1 opened for 75,000 yen, due 2027-01-07
    2027-01-05 佐藤: call 1 opened for 75,000 yen, due 2027-01-07
    2027-01-06 山田: call 2 opened for 35,000 yen, due 2027-01-08
    2027-01-06 佐藤: call 2 opened for 35,000 yen, due 2027-01-08
    2027-01-12 佐藤: deposit 110,000 yen: 75,000 yen to call 1 (met), 35,000 yen to call 2 (met)

    Accounts on 2027-01-12
    佐藤: RESTRICTED through 2027-04-08
      collateral 210,000 yen, positions 700,000 yen
      recent late calls: 2
    山田: RESTRICTED while a call is overdue, and at least through 2027-04-08
      collateral 100,000 yen, positions 700,000 yen
      recent late calls: 2
      call 1 of 2027-01-05: 75,000 yen left of 75,000 yen, due 2027-01-07, OVERDUE
        forced selling ALLOWED since 2027-01-08
        to meet it, do one of these:
          deposit 75,000 yen
          pledge 188 x BANK
          sell 358 x AUTO at 700
          sell pledged 100 x BANK at 500 and deposit 65,000 yen
      call 2 of 2027-01-06: 35,000 yen left of 35,000 yen, due 2027-01-08, OVERDUE
        forced selling ALLOWED since 2027-01-12
        to meet it and the older calls, do one of these:
          deposit 110,000 yen
          pledge 275 x BANK
          sell 524 x AUTO at 700
          sell pledged 100 x BANK at 500 and deposit 100,000 yen
    """)
}

test "a restriction is the reason before an open call, and that before any fault of the action"
    with scenarios {
  lines = [
    action_line(4, "ann", :deposit(400_000)),
    action_line(4, "ann", :buy(trade("AUTO", 1000, 1000))),
    action_line(4, "ann", :buy(trade("NEW", 1, 100))),
    action_line(4, "ann", :pledge(lot("AUTO", 1))),
    action_line(4, "ann", :pledge(lot("NEW", 1))),
    action_line(4, "ann", :release(lot("BANK", 1))),
    close_line(5, `"AUTO":750`),
    action_line(6, "ann", :buy(trade("NEW", 1, 100))),
    action_line(6, "ann", :release(lot("BANK", 1))),
    action_line(8, "ann", :buy(trade("NEW", 1, 100))),
    action_line(8, "ann", :withdraw(1)),
    action_line(8, "ann", :deposit(75_000)),
  ]
  expect run(after_close(lines)) == printed(1, """
    2027-01-04 ann: REFUSED to buy 1 x NEW at 100: the security has no closing price yet
    2027-01-04 ann: REFUSED to pledge 1 x AUTO: the security isn't accepted as collateral
    2027-01-04 ann: REFUSED to pledge 1 x NEW: the security isn't accepted as collateral
    2027-01-04 ann: REFUSED to release 1 x BANK: the account has too few shares
    2027-01-05 ann: call 1 opened for 75,000 yen, due 2027-01-07
    2027-01-06 ann: REFUSED to buy 1 x NEW at 100: a call is open
    2027-01-06 ann: REFUSED to release 1 x BANK: a call is open
    2027-01-08 ann: REFUSED to buy 1 x NEW at 100: trading is restricted
    2027-01-08 ann: REFUSED to withdraw 1 yen: a call is open
    2027-01-08 ann: deposit 75,000 yen: 75,000 yen to call 1 (met)

    Accounts on 2027-01-08
    ann: not restricted
      collateral 225,000 yen, positions 750,000 yen
      recent late calls: 1
    """)
}

test "an action is refused just when it would take an amount above 10^18 yen" with scenarios {
  lines = [
    action_line(4, "ann", :deposit(1_000_000_000_000_000_000)),
    action_line(4, "ann", :deposit(1)),
    action_line(4, "ann", :pledge(lot("BANK", 2_000_000_000_000_000))),
    action_line(4, "ann", :pledge(lot("BANK", 1))),
    action_line(4, "ann", :sell_pledged(trade("BANK", 1, 400))),
    action_line(4, "ann", :withdraw(400)),
    action_line(4, "ann", :sell_pledged(trade("BANK", 1, 400))),
  ]
  expect run(after_close(lines)) == printed(1, """
    2027-01-04 ann: REFUSED to deposit 1 yen: an amount would be above 10^18 yen
    2027-01-04 ann: REFUSED to pledge 1 x BANK: an amount would be above 10^18 yen
    2027-01-04 ann: REFUSED to sell pledged 1 x BANK at 400: an amount would be above 10^18 yen

    Accounts on 2027-01-04
    ann: not restricted
      collateral 1,799,999,999,999,999,600 yen, positions 0 yen
    """)
}
