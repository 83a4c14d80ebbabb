// What credits a call, and what cancels one.
import server/scenarios
import ../margin/samples { lot, trade }
import ./runner { action_line, after_close, close_line, policy_with, printed, run }

test "only a recovery to the restore ratio cancels calls, and an overdue one stays late"
    with scenarios {
  policy = policy_with(`"recovery_cancels_calls": true`)
  lines = [
    action_line(4, "ann", :deposit(400_000)),
    action_line(4, "ann", :buy(trade("AUTO", 1000, 1000))),
    close_line(5, `"AUTO":750`),
    close_line(6, `"AUTO":700`),
    action_line(6, "ann", :deposit(10_000)),
    close_line(7, `"AUTO":842`),
    close_line(8, `"AUTO":843`),
  ]
  expect run(after_close(lines), policy: policy) == printed(0, """
    2027-01-05 ann: call 1 opened for 75,000 yen, due 2027-01-07
    2027-01-06 ann: call 2 opened for 35,000 yen, due 2027-01-08
    2027-01-06 ann: deposit 10,000 yen: 10,000 yen to call 1 (65,000 yen left)
    2027-01-08 ann: call 1 canceled by recovery, with 65,000 yen unmet
    2027-01-08 ann: call 2 canceled by recovery, with 35,000 yen unmet

    Accounts on 2027-01-08
    ann: not restricted
      collateral 253,000 yen, positions 843,000 yen
      recent late calls: 1
    """)
}

test "at prices with fractions, credits and ways are in whole yen" with scenarios {
  lines = [
    close_line(4, `"AUTO":152.3,"BANK":99.9999`),
    action_line(4, "ann", :deposit(50_000)),
    action_line(4, "ann", :pledge(lot("BANK", 333))),
    action_line(4, "ann", :buy(trade("AUTO", 1237, 152.3))),
    close_line(5, `"AUTO":110.7,"BANK":87.0625`),
    action_line(6, "ann", :sell(trade("AUTO", 33, 110.7))),
    action_line(6, "ann", :sell_pledged(trade("BANK", 7, 87.0625))),
  ]
  expect run(lines) == printed(0, """
    2027-01-05 ann: call 1 opened for 19,349 yen, due 2027-01-07
    2027-01-06 ann: sell 33 x AUTO at 110.7: 1,096 yen to call 1 (18,253 yen left)
    2027-01-06 ann: sell pledged 7 x BANK at 87.0625: 122 yen to call 1 (18,131 yen left)

    Accounts on 2027-01-06
    ann: not restricted
      collateral 21,854 yen, positions 133,282 yen
      call 1 of 2027-01-05: 18,131 yen left of 19,349 yen, due 2027-01-07
        forced selling may begin 2027-01-08
        to meet it, do one of these:
          deposit 18,131 yen
          pledge 261 x BANK
          sell 546 x AUTO at 110.7
          sell pledged 326 x BANK at 87.0625 and deposit 12,454 yen
    """)
}

test "a sale below the close isn't charged for a fall that's been called for" with scenarios {
  lines = [
    action_line(4, "ann", :pledge(lot("BANK", 1000))),
    action_line(4, "ann", :buy(trade("AUTO", 1000, 1000))),
    close_line(5, `"AUTO":700,"BANK":450`),
    close_line(6, `"AUTO":702,"BANK":450`),
    action_line(7, "ann", :sell(trade("AUTO", 100, 700))),
    action_line(7, "ann", :sell_pledged(trade("BANK", 100, 445))),
    action_line(7, "ann", :sell(trade("AUTO", 100, 652))),
    close_line(7, `"AUTO":702,"BANK":450`),
  ]
  expect run(after_close(lines), "--sales") == printed(0, """
    2027-01-05 ann: call 1 opened for 150,000 yen, due 2027-01-06
    2027-01-07 ann: sell 100 x AUTO at 700: 21,000 yen to call 1 (129,000 yen left)
    2027-01-07 ann: sell pledged 100 x BANK at 445: 8,900 yen to call 1 (120,100 yen left)
    2027-01-07 ann: sell 100 x AUTO at 652: 16,920 yen to call 1 (103,180 yen left)

    Sales on 2027-01-07
    ann: FORCED sales for 103,180 yen, through call 1
      sell 490 x AUTO at 702
    """)
}
