// The sales that ways and plans suggest.
import server/scenarios
import ../margin/samples { lot, trade }
import ./runner { action_line, after_close, close_line, policy_with, printed, run }

test "the ways sell board lots, though the journal takes any number of shares" with scenarios {
  policy = policy_with(`"board_lot": 100, "board_lot_by_symbol": {"BANK": 10}`)
  lines = [
    close_line(4, `"AUTO":1000,"GAME":1000,"BANK":500`),
    action_line(4, "ann", :deposit(110_000)),
    action_line(4, "ann", :pledge(lot("BANK", 1000))),
    action_line(4, "ann", :buy(trade("AUTO", 1000, 1000))),
    action_line(4, "ann", :buy(trade("GAME", 275, 1000))),
    close_line(5, `"AUTO":790,"GAME":790`),
    action_line(6, "ann", :sell(trade("AUTO", 37, 790))),
  ]
  expect run(lines, policy: policy) == printed(0, """
    2027-01-05 ann: call 1 opened for 59,925 yen, due 2027-01-07
    2027-01-06 ann: sell 37 x AUTO at 790: 8,769 yen to call 1 (51,156 yen left)

    Accounts on 2027-01-06
    ann: not restricted
      collateral 242,250 yen, positions 978,020 yen
      call 1 of 2027-01-05: 51,156 yen left of 59,925 yen, due 2027-01-07
        forced selling may begin 2027-01-08
        to meet it, do one of these:
          deposit 51,156 yen
          pledge 128 x BANK
          sell 300 x AUTO at 790
          sell 275 x GAME at 790
          sell pledged 520 x BANK at 500
    """)
}

test "a forced plan sells across holdings, in board lots" with scenarios {
  policy = policy_with(`"board_lot": 100`)
  lines = [
    close_line(4, `"AUTO":1000,"CHIP":5000,"GAME":300,"BANK":500`),
    action_line(4, "ann", :deposit(720_000)),
    action_line(4, "ann", :buy(trade("AUTO", 1000, 1000))),
    action_line(4, "ann", :buy(trade("CHIP", 100, 5000))),
    action_line(4, "ann", :buy(trade("GAME", 1000, 300))),
    action_line(4, "ben", :deposit(900_000)),
    action_line(4, "ben", :buy(trade("AUTO", 1000, 1000))),
    close_line(5, `"AUTO":650,"CHIP":3500,"GAME":220`),
  ]
  expect run(lines, "--sales --on 2027-01-08", policy) == printed(0, """
    2027-01-05 ann: call 1 opened for 226,000 yen, due 2027-01-07

    Sales on 2027-01-08
    ann: FORCED sales for 226,000 yen, through call 1
      sell 1,000 x AUTO at 650
      sell 500 x GAME at 220
    """)
}

test "a newer call gets a voluntary plan, and a refusal keeps its exit code" with scenarios {
  policy = policy_with(`"board_lot": 100, "days_to_forced_selling": 2`)
  lines = [
    close_line(4, `"AUTO":1000,"CHIP":5000,"GAME":300,"BANK":500`),
    action_line(4, "ann", :deposit(720_000)),
    action_line(4, "ann", :buy(trade("AUTO", 1000, 1000))),
    action_line(4, "ann", :buy(trade("CHIP", 100, 5000))),
    action_line(4, "ann", :buy(trade("GAME", 1000, 300))),
    action_line(4, "ben", :deposit(200_000)),
    action_line(4, "ben", :buy(trade("BANK", 1000, 500))),
    close_line(5, `"AUTO":650,"CHIP":3500,"GAME":220`),
    close_line(6, `"AUTO":640,"BANK":380`),
    action_line(6, "ann", :withdraw(1000)),
  ]
  expect run(lines, "--sales --on 2027-01-12", policy) == printed(1, """
    2027-01-05 ann: call 1 opened for 226,000 yen, due 2027-01-07
    2027-01-06 ann: call 2 opened for 7,000 yen, due 2027-01-08
    2027-01-06 ben: call 1 opened for 34,000 yen, due 2027-01-08
    2027-01-06 ann: REFUSED to withdraw 1,000 yen: a call is open

    Sales on 2027-01-12
    ann: FORCED sales for 226,000 yen, through call 1
      sell 1,000 x AUTO at 640
      sell 600 x GAME at 220
    ann: voluntary sales for 233,000 yen, through call 2
      sell 1,000 x AUTO at 640
      sell 700 x GAME at 220
    ben: voluntary sales for 34,000 yen, through call 1
      sell 300 x BANK at 380
    """)
}

test "an urgent call's forced plan takes in an older call that isn't due" with scenarios {
  policy = policy_with(`"board_lot": 100, "days_to_meet": 5`)
  lines = [
    close_line(4, `"AUTO":1000,"GAME":300`),
    action_line(4, "ann", :deposit(640_000)),
    action_line(4, "ann", :buy(trade("AUTO", 1000, 1000))),
    action_line(4, "ann", :buy(trade("GAME", 2000, 300))),
    close_line(5, `"AUTO":750,"GAME":250`),
    close_line(6, `"AUTO":600,"GAME":230`),
  ]
  expect run(lines, "--sales --on 2027-01-08", policy) == printed(0, """
    2027-01-05 ann: call 1 opened for 85,000 yen, due 2027-01-13
    2027-01-06 ann: call 2 opened for 133,000 yen, due 2027-01-07

    Sales on 2027-01-08
    ann: FORCED sales for 218,000 yen, through call 2
      sell 1,000 x AUTO at 600
      sell 600 x GAME at 230
    """)
}

test "a plan sells positions, then pledged shares, and then asks for a deposit" with scenarios {
  policy = policy_with(`"board_lot": 100`)
  lines = [
    close_line(4, `"AUTO":1000,"GAME":300,"BANK":500`),
    action_line(4, "ann", :pledge(lot("BANK", 2000))),
    action_line(4, "ann", :buy(trade("AUTO", 1000, 1000))),
    action_line(4, "ann", :buy(trade("GAME", 300, 300))),
    action_line(4, "ben", :deposit(360_000)),
    action_line(4, "ben", :pledge(lot("BANK", 100))),
    action_line(4, "ben", :buy(trade("AUTO", 1000, 1000))),
    action_line(4, "cho", :deposit(400_000)),
    action_line(4, "cho", :buy(trade("AUTO", 1000, 1000))),
    close_line(5, `"AUTO":260,"GAME":0`),
    action_line(6, "cho", :sell(trade("AUTO", 1000, 260))),
  ]
  expect run(lines, "--sales --on 2027-01-07", policy) == printed(0, """
    2027-01-05 ann: call 1 opened for 108,000 yen, due 2027-01-06
    2027-01-05 ben: call 1 opened for 418,000 yen, due 2027-01-06
    2027-01-05 cho: call 1 opened for 418,000 yen, due 2027-01-06
    2027-01-06 cho: sell 1,000 x AUTO at 260: 78,000 yen to call 1 (340,000 yen left)

    Sales on 2027-01-07
    ann: FORCED sales for 108,000 yen, through call 1
      sell 1,000 x AUTO at 260
      sell 300 x GAME at 0
      sell pledged 300 x BANK at 500
    ben: FORCED sales for 418,000 yen, through call 1
      sell 1,000 x AUTO at 260
      sell pledged 100 x BANK at 500
      deposit 330,000 yen
    cho: FORCED sales for 340,000 yen, through call 1
      deposit 340,000 yen
    """)
}

test "a plan takes the cheapest least sale, and ties go by symbol" with scenarios {
  policy = policy_with(`"board_lot": 100, "board_lot_by_symbol": {"REIT": 1}`)
  lines = [
    close_line(4, `"AUTO":1000,"CHIP":1000,"GAME":1000,"REIT":1000`),
    action_line(4, "ben", :deposit(520_000)),
    action_line(4, "ben", :buy(trade("AUTO", 600, 1000))),
    action_line(4, "ben", :buy(trade("REIT", 500, 1000))),
    action_line(4, "ann", :deposit(480_000)),
    action_line(4, "ann", :buy(trade("GAME", 400, 1000))),
    action_line(4, "ann", :buy(trade("CHIP", 400, 1000))),
    action_line(4, "ann", :buy(trade("AUTO", 400, 1000))),
    close_line(5, `"AUTO":700,"CHIP":700,"GAME":700,"REIT":700`),
  ]
  expect run(lines, "--sales", policy) == printed(0, """
    2027-01-05 ben: call 1 opened for 41,000 yen, due 2027-01-07
    2027-01-05 ann: call 1 opened for 132,000 yen, due 2027-01-07

    Sales on 2027-01-05
    ann: voluntary sales for 132,000 yen, through call 1
      sell 400 x AUTO at 700
      sell 300 x CHIP at 700
    ben: voluntary sales for 41,000 yen, through call 1
      sell 196 x REIT at 700
    """)
}

test "with no open call, the heading of the sales stands alone" with scenarios {
  expect run(after_close([action_line(5, "ann", :deposit(1))]), "--sales")
    == printed(0, "Sales on 2027-01-05")
  expect run([], "--sales") == printed(0, "The journal is empty.")
}
