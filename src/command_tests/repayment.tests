// Calls that end because no loan is left, and the ways and plans that stop there.
import server/scenarios
import ../margin/money { Price }
import ../margin/samples { lot, trade }
import ./runner {
  action_line, after_close, after_purchase, close_line, halt_line, policy_with, printed, run,
}

// Ann is called for 404,000 yen, and then the price recovers.
fn fall_and_recovery() -> List<Text> {
  [
    action_line(5, "ann", :deposit(400_000)),
    action_line(5, "ann", :buy(trade("AUTO", 1000, 1000))),
    close_line(5, `"AUTO":280`),
    close_line(6, `"AUTO":1000`),
  ]
}

// Ann borrows 1,000,000 yen against a pledge, is called twice, and sells her position at a price.
fn sold_out_at(price: Price) -> List<Text> {
  [
    action_line(5, "ann", :pledge(lot("BANK", 1000))),
    action_line(5, "ann", :buy(trade("AUTO", 1000, 1000))),
    close_line(5, `"AUTO":400`),
    close_line(6, `"AUTO":300`),
    close_line(7, "\"AUTO\":{price}"),
    action_line(7, "ann", :sell(trade("AUTO", 1000, price))),
  ]
}

// Ann owes 600,001 yen, is called for 280,001, and holds a worthless share that's then halted.
fn with_halted_chip() -> List<Text> {
  [
    close_line(4, `"CHIP":1`),
    action_line(4, "ann", :pledge(lot("BANK", 100))),
    action_line(4, "ann", :buy(trade("CHIP", 1, 1))),
    close_line(5, `"AUTO":400,"CHIP":0`),
    close_line(6, `"AUTO":700`),
    halt_line(6, "CHIP"),
  ]
}

test "a sale that repays the loan ends the call, and frees the client's cash" with scenarios {
  lines = fall_and_recovery() + [
    action_line(6, "ann", :sell(trade("AUTO", 1000, 1000))),
    action_line(7, "ann", :withdraw(400_000)),
  ]
  expect run(after_close(lines), "--on 2027-01-08") == printed(0, """
    2027-01-05 ann: call 1 opened for 404,000 yen, due 2027-01-06
    2027-01-06 ann: sell 1,000 x AUTO at 1,000: 300,000 yen to call 1 (104,000 yen left)
    2027-01-06 ann: call 1 ended by repayment, with 104,000 yen unmet

    Accounts on 2027-01-08
    ann: not restricted
      collateral 0 yen, positions 0 yen
    """)
}

test "the loan's last yen ends every call, and only an overdue one is late" with scenarios {
  lines =
    sold_out_at(990) + [action_line(7, "ann", :deposit(9999)), action_line(7, "ann", :deposit(1))]
  expect run(after_close(lines), "--on 2027-01-12") == printed(0, """
    2027-01-05 ann: call 1 opened for 320,000 yen, due 2027-01-06
    2027-01-06 ann: call 2 opened for 70,000 yen, due 2027-01-07
    2027-01-07 ann: sell 1,000 x AUTO at 990: 297,000 yen to call 1 (23,000 yen left)
    2027-01-07 ann: deposit 9,999 yen: 9,999 yen to call 1 (13,001 yen left)
    2027-01-07 ann: deposit 1 yen: 1 yen to call 1 (13,000 yen left)
    2027-01-07 ann: call 1 ended by repayment, with 13,000 yen unmet
    2027-01-07 ann: call 2 ended by repayment, with 70,000 yen unmet

    Accounts on 2027-01-12
    ann: not restricted
      collateral 400,000 yen, positions 0 yen
      recent late calls: 1
    """)
}

test "a sale that repays the loan ends the call, though a halted position remains" with scenarios {
  lines = with_halted_chip() + [action_line(6, "ann", :sell(trade("AUTO", 1000, 700)))]
  expect run(after_purchase(lines), "--on 2027-01-08") == printed(0, """
    2027-01-05 ann: call 1 opened for 280,001 yen, due 2027-01-06
    2027-01-06 ann: sell 1,000 x AUTO at 700: 210,000 yen to call 1 (70,001 yen left)
    2027-01-06 ann: call 1 ended by repayment, with 70,001 yen unmet

    Accounts on 2027-01-08
    Halted: CHIP
    ann: not restricted
      collateral 139,999 yen, positions 0 yen
    """)
}

test "a sale is offered with no deposit, and no more shares than repay the loan" with scenarios {
  expect run(after_close(fall_and_recovery())) == printed(0, """
    2027-01-05 ann: call 1 opened for 404,000 yen, due 2027-01-06

    Accounts on 2027-01-06
    ann: not restricted
      collateral 400,000 yen, positions 1,000,000 yen
      call 1 of 2027-01-05: 404,000 yen left of 404,000 yen, due 2027-01-06
        forced selling may begin 2027-01-07
        to meet it, do one of these:
          deposit 404,000 yen
          sell 600 x AUTO at 1,000
    """)
}

test "no deposit or sale asks for more than repays the loan, though a pledge may" with scenarios {
  expect run(after_close(sold_out_at(960))) == printed(0, """
    2027-01-05 ann: call 1 opened for 320,000 yen, due 2027-01-06
    2027-01-06 ann: call 2 opened for 70,000 yen, due 2027-01-07
    2027-01-07 ann: sell 1,000 x AUTO at 960: 288,000 yen to call 1 (32,000 yen left)

    Accounts on 2027-01-07
    ann: RESTRICTED while a call is overdue
      collateral 360,000 yen, positions 0 yen
      recent late calls: 1
      call 1 of 2027-01-05: 32,000 yen left of 320,000 yen, due 2027-01-06, OVERDUE
        forced selling ALLOWED since 2027-01-07
        to meet it, do one of these:
          deposit 32,000 yen
          pledge 80 x BANK
          sell pledged 80 x BANK at 500
      call 2 of 2027-01-06: 70,000 yen left of 70,000 yen, due 2027-01-07
        forced selling may begin 2027-01-08
        to meet it and the older calls, do one of these:
          deposit 40,000 yen
          pledge 255 x BANK
          sell pledged 80 x BANK at 500
    """)
}

test "a loan of one yen keeps a call open, and the ways need only repay it" with scenarios {
  lines = with_halted_chip() + [action_line(6, "ann", :sell(trade("AUTO", 800, 750)))]
  expect run(after_purchase(lines), "--on 2027-01-08") == printed(0, """
    2027-01-05 ann: call 1 opened for 280,001 yen, due 2027-01-06
    2027-01-06 ann: sell 800 x AUTO at 750: 208,000 yen to call 1 (72,001 yen left)

    Accounts on 2027-01-08
    Halted: CHIP
    ann: RESTRICTED while a call is overdue
      collateral 179,999 yen, positions 140,000 yen
      recent late calls: 1
      call 1 of 2027-01-05: 72,001 yen left of 280,001 yen, due 2027-01-06, OVERDUE
        forced selling ALLOWED since 2027-01-07
        to meet it, do one of these:
          deposit 1 yen
          pledge 181 x BANK
          sell 1 x AUTO at 700
          sell pledged 1 x BANK at 500
    """)
}

test "a plan stops once it has repaid the loan" with scenarios {
  policy = policy_with(`"board_lot": 100`)
  lines = [
    close_line(4, `"AUTO":1000,"BANK":500`),
    action_line(4, "ann", :deposit(360_000)),
    action_line(4, "ann", :pledge(lot("BANK", 100))),
    action_line(4, "ann", :buy(trade("AUTO", 1000, 1000))),
    action_line(4, "ben", :pledge(lot("BANK", 1000))),
    action_line(4, "ben", :buy(trade("AUTO", 1000, 1000))),
    close_line(5, `"AUTO":280`),
    close_line(6, `"AUTO":880`),
  ]
  expect run(lines, "--sales --on 2027-01-07", policy) == printed(0, """
    2027-01-05 ann: call 1 opened for 404,000 yen, due 2027-01-06
    2027-01-05 ben: call 1 opened for 404,000 yen, due 2027-01-06

    Sales on 2027-01-07
    ann: FORCED sales for 404,000 yen, through call 1
      sell 800 x AUTO at 880
    ben: FORCED sales for 404,000 yen, through call 1
      sell 1,000 x AUTO at 880
      sell pledged 300 x BANK at 500
    """)
}

test "past a halted position, a plan or a deposit need only repay the loan" with scenarios {
  policy = policy_with(`"board_lot": 100`)
  lines = [
    close_line(4, `"AUTO":1000,"BANK":500,"CHIP":100`),
    action_line(4, "ann", :pledge(lot("BANK", 1100))),
    action_line(4, "ann", :buy(trade("AUTO", 1000, 1000))),
    action_line(4, "ann", :buy(trade("CHIP", 100, 100))),
    action_line(4, "ben", :pledge(lot("BANK", 1100))),
    action_line(4, "ben", :buy(trade("AUTO", 1000, 1000))),
    action_line(4, "ben", :buy(trade("CHIP", 100, 100))),
    close_line(5, `"AUTO":200`),
    close_line(6, `"AUTO":900`),
    halt_line(6, "CHIP"),
    action_line(6, "ben", :sell(trade("AUTO", 1000, 900))),
    action_line(7, "ben", :deposit(110_000)),
  ]
  expect run(lines, "--sales", policy) == printed(0, """
    2027-01-05 ann: call 1 opened for 423,000 yen, due 2027-01-06
    2027-01-05 ben: call 1 opened for 423,000 yen, due 2027-01-06
    2027-01-06 ben: sell 1,000 x AUTO at 900: 270,000 yen to call 1 (153,000 yen left)
    2027-01-07 ben: deposit 110,000 yen: 110,000 yen to call 1 (43,000 yen left)
    2027-01-07 ben: call 1 ended by repayment, with 43,000 yen unmet

    Sales on 2027-01-07
    Halted: CHIP
    ann: FORCED sales for 423,000 yen, through call 1
      sell 1,000 x AUTO at 900
      sell pledged 300 x BANK at 500
    """)
}
