// What a client may buy, withdraw or release after trading below the last close.
import server/scenarios
import ../margin/samples { lot, trade }
import ./runner { action_line, after_close, below_initial, close_line, printed, run }

test "a purchase below the last close is no gain to withdraw or to buy with" with scenarios {
  lines = [
    action_line(5, "ann", :deposit(200_000)),
    action_line(5, "ann", :buy(trade("AUTO", 1000, 500))),
    action_line(5, "ann", :withdraw(300_000)),
    action_line(5, "ann", :buy(trade("BANK", 1, 500))),
  ]
  expect run(after_close(lines)) == printed(1, """
    2027-01-05 ann: REFUSED to withdraw 300,000 yen: {below_initial}
    2027-01-05 ann: REFUSED to buy 1 x BANK at 500: {below_initial}

    Accounts on 2027-01-05
    ann: not restricted
      collateral 700,000 yen, positions 1,000,000 yen
    """)
}

test "a trade's price binds that client alone, until a close gives another" with scenarios {
  lines = [
    action_line(5, "ann", :deposit(250_000)),
    action_line(5, "ann", :buy(trade("AUTO", 1000, 500))),
    action_line(5, "ben", :deposit(50_000)),
    action_line(5, "ben", :buy(trade("AUTO", 100, 1000))),
    action_line(5, "ben", :buy(trade("AUTO", 1, 100))),
    action_line(5, "ben", :withdraw(10_000)),
    close_line(5, `"BANK":500`),
    action_line(6, "ann", :withdraw(50_001)),
    action_line(6, "ann", :withdraw(50_000)),
    close_line(6, `"AUTO":1000`),
    action_line(7, "ann", :withdraw(300_000)),
  ]
  expect run(after_close(lines)) == printed(1, """
    2027-01-05 ben: REFUSED to buy 1 x AUTO at 100: {below_initial}
    2027-01-06 ann: REFUSED to withdraw 50,001 yen: {below_initial}

    Accounts on 2027-01-07
    ann: not restricted
      collateral 400,000 yen, positions 1,000,000 yen
    ben: not restricted
      collateral 40,000 yen, positions 100,000 yen
    """)
}

test "the lowest traded price goes for pledged shares too" with scenarios {
  lines = [
    action_line(5, "ann", :pledge(lot("BANK", 1000))),
    action_line(5, "ann", :buy(trade("BANK", 500, 400))),
    action_line(5, "ann", :buy(trade("BANK", 500, 464))),
    action_line(5, "ann", :release(lot("BANK", 401))),
    action_line(5, "ann", :release(lot("BANK", 400))),
  ]
  expect run(after_close(lines)) == printed(1, """
    2027-01-05 ann: REFUSED to release 401 x BANK: {below_initial}

    Accounts on 2027-01-05
    ann: not restricted
      collateral 308,000 yen, positions 500,000 yen
    """)
}

test "a sale in a crash leaves nothing to borrow at the old price" with scenarios {
  lines = [
    action_line(4, "ann", :deposit(1_000_000)),
    action_line(4, "ann", :buy(trade("AUTO", 1000, 1000))),
    action_line(5, "ann", :sell(trade("AUTO", 100, 300))),
    action_line(5, "ann", :withdraw(570_000)),
    action_line(5, "ann", :withdraw(192_001)),
    action_line(5, "ann", :withdraw(192_000)),
    close_line(5, `"AUTO":300`),
  ]
  expect run(after_close(lines)) == printed(1, """
    2027-01-05 ann: REFUSED to withdraw 570,000 yen: {below_initial}
    2027-01-05 ann: REFUSED to withdraw 192,001 yen: {below_initial}

    Accounts on 2027-01-05
    ann: not restricted
      collateral 108,000 yen, positions 270,000 yen
    """)
}

test "an accepted sale of pledged shares sets a price, until their next close" with scenarios {
  lines = [
    action_line(4, "ann", :pledge(lot("BANK", 1100))),
    action_line(4, "ben", :pledge(lot("BANK", 1000))),
    action_line(5, "ann", :sell_pledged(trade("BANK", 100, 100))),
    action_line(5, "ben", :sell_pledged(trade("BANK", 1001, 100))),
    action_line(5, "ben", :withdraw(400_000)),
    close_line(5, `"AUTO":1000`),
    action_line(6, "ann", :withdraw(90_001)),
    action_line(6, "ann", :withdraw(90_000)),
    action_line(6, "ann", :release(lot("BANK", 1))),
    close_line(6, `"BANK":500`),
    action_line(7, "ann", :withdraw(320_000)),
  ]
  expect run(after_close(lines)) == printed(1, """
    2027-01-05 ben: REFUSED to sell pledged 1,001 x BANK at 100: the account has too few shares
    2027-01-06 ann: REFUSED to withdraw 90,001 yen: {below_initial}
    2027-01-06 ann: REFUSED to release 1 x BANK: {below_initial}

    Accounts on 2027-01-07
    ann: not restricted
      collateral 0 yen, positions 0 yen
    ben: not restricted
      collateral 0 yen, positions 0 yen
    """)
}
