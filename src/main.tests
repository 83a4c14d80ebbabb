// These tests run the real main on a simulated machine.
import random
import server/scenarios { CommandResult }
import ./command_tests/runner {
  action_line, after_close, after_purchase, after_sample, below_initial, close_line, halt_line,
  policy_with, printed, rejected, resume_line, run,
}
import ./margin/actions { Action }
import ./margin/money { Price }
import ./margin/samples { lot, trade }

const sample_report: [u8] = embed "../sample/report.txt"

test "the sample" with scenarios {
  expect run([], "sample.jsonl") == CommandResult { stdout: sample_report.utf8_lossy() }
  expect run(after_sample(["", " "])) == run([], "sample.jsonl")
}

test "a report for a later day shows what has become overdue" with scenarios {
  report = run([], "sample.jsonl --on 2027-01-12").stdout
  expect report.contains("RESTRICTED while a call is overdue, and at least through 2027-04-08\n")
  expect report.contains("due 2027-01-08, OVERDUE\n    forced selling ALLOWED since 2027-01-12\n")
}

test "a report for an earlier day leaves out what came after it" with scenarios {
  report = run([], "sample.jsonl --on 2027-01-06").stdout
  expect report.contains("and the older calls, do one of these:\n      deposit 110,000 yen\n")
  expect not report.contains("BANK")
}

test "a refusal is reported, and the journal goes on" with scenarios {
  result = run(after_sample([
    `{"date":"2027-01-08","client":"ann","action":{"withdraw":5}}`,
    `{"date":"2027-01-08","client":"ann","action":{"deposit":20000}}`,
  ]))
  expect result.exit_code == 1
  expect result.stdout.contains("2027-01-08 ann: REFUSED to withdraw 5 yen: a call is open\n")
  expect result.stdout.contains("20,000 yen to call 2 (met)\n")
}

test "an entry out of order stops the run, even past the report's date" with scenarios {
  backdated = `{"date":"2027-01-06","client":"ann","action":{"deposit":5}}`
  options = each("", "--on 2027-01-06")
  expect run(after_sample([backdated]), options)
    == rejected("journal line 10: the date is before 2027-01-08")
}

test "input that can't be used prints no report" with scenarios {
  expect run([], "x") == rejected(`"x": no such file or folder`)
  expect run(after_sample([`{"date":"2027-01-08","client":"ann","action":{"deposit":0}}`]))
    == rejected(`journal line 10: "action.deposit": must be 1 to 1000000000000000000`)
  expect run([], "sample.jsonl", policy_with(`"restore_ratio": 0.2`))
    == rejected("policy: must have maintenance_ratio <= restore_ratio <= initial_ratio")
}

test "an empty journal" with scenarios {
  expect run([]) == CommandResult { stdout: "The journal is empty.\n" }
}

test "a purchase below the last close is no gain to withdraw or to buy with" with scenarios {
  lines = [
    action_line(5, "ann", :deposit(200_000)),
    action_line(5, "ann", :buy(trade("AUTO", 1000, 500))),
    action_line(5, "ann", :withdraw(300_000)),
    action_line(5, "ann", :buy(trade("BANK", 1, 500))),
  ]
  expect run(after_close(lines)) == printed(1, """
    2027-01-05 ann: REFUSED to withdraw 300,000 yen: {below_initial}
    2027-01-05 ann: REFUSED to buy 1 x BANK at 500: {below_initial}

    Accounts on 2027-01-05
    ann: not restricted
      collateral 700,000 yen, positions 1,000,000 yen
    """)
}

test "a price that was paid binds that client alone, until a close gives another" with scenarios {
  lines = [
    action_line(5, "ann", :deposit(250_000)),
    action_line(5, "ann", :buy(trade("AUTO", 1000, 500))),
    action_line(5, "ben", :deposit(50_000)),
    action_line(5, "ben", :buy(trade("AUTO", 100, 1000))),
    action_line(5, "ben", :buy(trade("AUTO", 1, 100))),
    action_line(5, "ben", :withdraw(10_000)),
    close_line(5, `"BANK":500`),
    action_line(6, "ann", :withdraw(50_001)),
    action_line(6, "ann", :withdraw(50_000)),
    close_line(6, `"AUTO":1000`),
    action_line(7, "ann", :withdraw(300_000)),
  ]
  expect run(after_close(lines)) == printed(1, """
    2027-01-05 ben: REFUSED to buy 1 x AUTO at 100: {below_initial}
    2027-01-06 ann: REFUSED to withdraw 50,001 yen: {below_initial}

    Accounts on 2027-01-07
    ann: not restricted
      collateral 400,000 yen, positions 1,000,000 yen
    ben: not restricted
      collateral 40,000 yen, positions 100,000 yen
    """)
}

test "the lowest price that was paid goes for pledged shares too" with scenarios {
  lines = [
    action_line(5, "ann", :pledge(lot("BANK", 1000))),
    action_line(5, "ann", :buy(trade("BANK", 500, 400))),
    action_line(5, "ann", :buy(trade("BANK", 500, 464))),
    action_line(5, "ann", :release(lot("BANK", 401))),
    action_line(5, "ann", :release(lot("BANK", 400))),
  ]
  expect run(after_close(lines)) == printed(1, """
    2027-01-05 ann: REFUSED to release 401 x BANK: {below_initial}

    Accounts on 2027-01-05
    ann: not restricted
      collateral 308,000 yen, positions 500,000 yen
    """)
}

test "a sale in a crash leaves nothing to borrow at the old price" with scenarios {
  lines = [
    action_line(4, "ann", :deposit(1_000_000)),
    action_line(4, "ann", :buy(trade("AUTO", 1000, 1000))),
    action_line(5, "ann", :sell(trade("AUTO", 100, 300))),
    action_line(5, "ann", :withdraw(570_000)),
    action_line(5, "ann", :withdraw(192_001)),
    action_line(5, "ann", :withdraw(192_000)),
    close_line(5, `"AUTO":300`),
  ]
  expect run(after_close(lines)) == printed(1, """
    2027-01-05 ann: REFUSED to withdraw 570,000 yen: {below_initial}
    2027-01-05 ann: REFUSED to withdraw 192,001 yen: {below_initial}

    Accounts on 2027-01-05
    ann: not restricted
      collateral 108,000 yen, positions 270,000 yen
    """)
}

test "an accepted sale of pledged shares sets a price, until their next close" with scenarios {
  lines = [
    action_line(4, "ann", :pledge(lot("BANK", 1100))),
    action_line(4, "ben", :pledge(lot("BANK", 1000))),
    action_line(5, "ann", :sell_pledged(trade("BANK", 100, 100))),
    action_line(5, "ben", :sell_pledged(trade("BANK", 1001, 100))),
    action_line(5, "ben", :withdraw(400_000)),
    close_line(5, `"AUTO":1000`),
    action_line(6, "ann", :withdraw(90_001)),
    action_line(6, "ann", :withdraw(90_000)),
    action_line(6, "ann", :release(lot("BANK", 1))),
    close_line(6, `"BANK":500`),
    action_line(7, "ann", :withdraw(320_000)),
  ]
  expect run(after_close(lines)) == printed(1, """
    2027-01-05 ben: REFUSED to sell pledged 1,001 x BANK at 100: the account has too few shares
    2027-01-06 ann: REFUSED to withdraw 90,001 yen: {below_initial}
    2027-01-06 ann: REFUSED to release 1 x BANK: {below_initial}

    Accounts on 2027-01-07
    ann: not restricted
      collateral 0 yen, positions 0 yen
    ben: not restricted
      collateral 0 yen, positions 0 yen
    """)
}

// Ann is called for 404,000 yen, and then the price recovers.
fn fall_and_recovery() -> List<Text> {
  [
    action_line(5, "ann", :deposit(400_000)),
    action_line(5, "ann", :buy(trade("AUTO", 1000, 1000))),
    close_line(5, `"AUTO":280`),
    close_line(6, `"AUTO":1000`),
  ]
}

// Ann borrows 1,000,000 yen against a pledge, is called twice, and sells her position at a price.
fn sold_out_at(price: Price) -> List<Text> {
  [
    action_line(5, "ann", :pledge(lot("BANK", 1000))),
    action_line(5, "ann", :buy(trade("AUTO", 1000, 1000))),
    close_line(5, `"AUTO":400`),
    close_line(6, `"AUTO":300`),
    close_line(7, "\"AUTO\":{price}"),
    action_line(7, "ann", :sell(trade("AUTO", 1000, price))),
  ]
}

test "a sale that repays the loan ends the call, and frees the client's cash" with scenarios {
  lines = fall_and_recovery() + [
    action_line(6, "ann", :sell(trade("AUTO", 1000, 1000))),
    action_line(7, "ann", :withdraw(400_000)),
  ]
  expect run(after_close(lines), "--on 2027-01-08") == printed(0, """
    2027-01-05 ann: call 1 opened for 404,000 yen, due 2027-01-06
    2027-01-06 ann: sell 1,000 x AUTO at 1,000: 300,000 yen to call 1 (104,000 yen left)
    2027-01-06 ann: call 1 ended by repayment, with 104,000 yen unmet

    Accounts on 2027-01-08
    ann: not restricted
      collateral 0 yen, positions 0 yen
    """)
}

test "the loan's last yen ends every call, and only an overdue one is late" with scenarios {
  lines =
    sold_out_at(990) + [action_line(7, "ann", :deposit(9999)), action_line(7, "ann", :deposit(1))]
  expect run(after_close(lines), "--on 2027-01-12") == printed(0, """
    2027-01-05 ann: call 1 opened for 320,000 yen, due 2027-01-06
    2027-01-06 ann: call 2 opened for 70,000 yen, due 2027-01-07
    2027-01-07 ann: sell 1,000 x AUTO at 990: 297,000 yen to call 1 (23,000 yen left)
    2027-01-07 ann: deposit 9,999 yen: 9,999 yen to call 1 (13,001 yen left)
    2027-01-07 ann: deposit 1 yen: 1 yen to call 1 (13,000 yen left)
    2027-01-07 ann: call 1 ended by repayment, with 13,000 yen unmet
    2027-01-07 ann: call 2 ended by repayment, with 70,000 yen unmet

    Accounts on 2027-01-12
    ann: not restricted
      collateral 400,000 yen, positions 0 yen
      recent late calls: 1
    """)
}

test "a sale is offered with no deposit, and no more shares than repay the loan" with scenarios {
  expect run(after_close(fall_and_recovery())) == printed(0, """
    2027-01-05 ann: call 1 opened for 404,000 yen, due 2027-01-06

    Accounts on 2027-01-06
    ann: not restricted
      collateral 400,000 yen, positions 1,000,000 yen
      call 1 of 2027-01-05: 404,000 yen left of 404,000 yen, due 2027-01-06
        forced selling may begin 2027-01-07
        to meet it, do one of these:
          deposit 404,000 yen
          sell 600 x AUTO at 1,000
    """)
}

test "with no positions, no deposit or sale asks for more than repays the loan" with scenarios {
  expect run(after_close(sold_out_at(960))) == printed(0, """
    2027-01-05 ann: call 1 opened for 320,000 yen, due 2027-01-06
    2027-01-06 ann: call 2 opened for 70,000 yen, due 2027-01-07
    2027-01-07 ann: sell 1,000 x AUTO at 960: 288,000 yen to call 1 (32,000 yen left)

    Accounts on 2027-01-07
    ann: RESTRICTED while a call is overdue
      collateral 360,000 yen, positions 0 yen
      recent late calls: 1
      call 1 of 2027-01-05: 32,000 yen left of 320,000 yen, due 2027-01-06, OVERDUE
        forced selling ALLOWED since 2027-01-07
        to meet it, do one of these:
          deposit 32,000 yen
          pledge 80 x BANK
          sell pledged 80 x BANK at 500
      call 2 of 2027-01-06: 70,000 yen left of 70,000 yen, due 2027-01-07
        forced selling may begin 2027-01-08
        to meet it and the older calls, do one of these:
          deposit 40,000 yen
          pledge 255 x BANK
          sell pledged 80 x BANK at 500
    """)
}

test "an error names the journal's line alone" with scenarios {
  (members, message) = each(
    (`"acton":{"deposit":1000}`, "acton isn't allowed here. Did you mean action?"),
    (
      `"action":{"buy":{"symbol":"AUTO","shars":1,"price":1}}`,
      `"action.buy": shars isn't allowed here. Did you mean shares?`,
    ),
    (`"action":{"deposit":1},"line 1: x":1`, "the name at column 60 isn't allowed here"),
  )
  line = `{"date":"2027-01-05","client":"ann",` + members + "}"
  expect run(after_close([action_line(5, "ann", :deposit(1000)), line]))
    == rejected("journal line 3: {message}")
}

test "an error in the policy names the policy's own line" with scenarios {
  policy = """
    \{
      "maintenance_ratio": 0.25, "restore_ratio": 0.3, "initial_ratio": 0.4,
      "days_to_meet": 2, "days_to_forced_selling": 1,
      "holydays": ["2027-01-11"],
      "restriction": \{"late_calls": 2, "within_days": 365, "lasts_days": 90}
    }
    """
  expect run([], "sample.jsonl", policy)
    == rejected("policy: line 4: holydays isn't allowed here. Did you mean holidays?")
}

test "the ways sell board lots, though the journal takes any number of shares" with scenarios {
  policy = policy_with(`"board_lot": 100, "board_lot_by_symbol": {"BANK": 10}`)
  lines = [
    close_line(4, `"AUTO":1000,"GAME":1000,"BANK":500`),
    action_line(4, "ann", :deposit(110_000)),
    action_line(4, "ann", :pledge(lot("BANK", 1000))),
    action_line(4, "ann", :buy(trade("AUTO", 1000, 1000))),
    action_line(4, "ann", :buy(trade("GAME", 275, 1000))),
    close_line(5, `"AUTO":790,"GAME":790`),
    action_line(6, "ann", :sell(trade("AUTO", 37, 790))),
  ]
  expect run(lines, policy: policy) == printed(0, """
    2027-01-05 ann: call 1 opened for 59,925 yen, due 2027-01-07
    2027-01-06 ann: sell 37 x AUTO at 790: 8,769 yen to call 1 (51,156 yen left)

    Accounts on 2027-01-06
    ann: not restricted
      collateral 242,250 yen, positions 978,020 yen
      call 1 of 2027-01-05: 51,156 yen left of 59,925 yen, due 2027-01-07
        forced selling may begin 2027-01-08
        to meet it, do one of these:
          deposit 51,156 yen
          pledge 128 x BANK
          sell 300 x AUTO at 790
          sell 275 x GAME at 790
          sell pledged 520 x BANK at 500
    """)
}

test "a board lot is a whole number from 1 up" with scenarios {
  bad = each("0", "-100", "1.5", `"100"`, "null")
  settings = each("\"board_lot\": {bad}", "\"board_lot_by_symbol\": \{\"AUTO\": {bad}}")
  result = run([], "sample.jsonl", policy_with(settings))
  expect result.exit_code == 2 and result.stdout == ""
  expect result.stderr.starts_with("margin-calls: policy: ") and result.stderr.contains("board_lot")
}

test "a forced plan sells across holdings, in board lots" with scenarios {
  policy = policy_with(`"board_lot": 100`)
  lines = [
    close_line(4, `"AUTO":1000,"CHIP":5000,"GAME":300,"BANK":500`),
    action_line(4, "ann", :deposit(720_000)),
    action_line(4, "ann", :buy(trade("AUTO", 1000, 1000))),
    action_line(4, "ann", :buy(trade("CHIP", 100, 5000))),
    action_line(4, "ann", :buy(trade("GAME", 1000, 300))),
    action_line(4, "ben", :deposit(900_000)),
    action_line(4, "ben", :buy(trade("AUTO", 1000, 1000))),
    close_line(5, `"AUTO":650,"CHIP":3500,"GAME":220`),
  ]
  expect run(lines, "--sales --on 2027-01-08", policy) == printed(0, """
    2027-01-05 ann: call 1 opened for 226,000 yen, due 2027-01-07

    Sales on 2027-01-08
    ann: FORCED sales for 226,000 yen, through call 1
      sell 1,000 x AUTO at 650
      sell 500 x GAME at 220
    """)
}

test "a newer call gets a voluntary plan, and a refusal keeps its exit code" with scenarios {
  policy = policy_with(`"board_lot": 100, "days_to_forced_selling": 2`)
  lines = [
    close_line(4, `"AUTO":1000,"CHIP":5000,"GAME":300,"BANK":500`),
    action_line(4, "ann", :deposit(720_000)),
    action_line(4, "ann", :buy(trade("AUTO", 1000, 1000))),
    action_line(4, "ann", :buy(trade("CHIP", 100, 5000))),
    action_line(4, "ann", :buy(trade("GAME", 1000, 300))),
    action_line(4, "ben", :deposit(200_000)),
    action_line(4, "ben", :buy(trade("BANK", 1000, 500))),
    close_line(5, `"AUTO":650,"CHIP":3500,"GAME":220`),
    close_line(6, `"AUTO":640,"BANK":380`),
    action_line(6, "ann", :withdraw(1000)),
  ]
  expect run(lines, "--sales --on 2027-01-12", policy) == printed(1, """
    2027-01-05 ann: call 1 opened for 226,000 yen, due 2027-01-07
    2027-01-06 ann: call 2 opened for 7,000 yen, due 2027-01-08
    2027-01-06 ben: call 1 opened for 34,000 yen, due 2027-01-08
    2027-01-06 ann: REFUSED to withdraw 1,000 yen: a call is open

    Sales on 2027-01-12
    ann: FORCED sales for 226,000 yen, through call 1
      sell 1,000 x AUTO at 640
      sell 600 x GAME at 220
    ann: voluntary sales for 233,000 yen, through call 2
      sell 1,000 x AUTO at 640
      sell 700 x GAME at 220
    ben: voluntary sales for 34,000 yen, through call 1
      sell 300 x BANK at 380
    """)
}

test "an urgent call's forced plan takes in an older call that isn't due" with scenarios {
  policy = policy_with(`"board_lot": 100, "days_to_meet": 5`)
  lines = [
    close_line(4, `"AUTO":1000,"GAME":300`),
    action_line(4, "ann", :deposit(640_000)),
    action_line(4, "ann", :buy(trade("AUTO", 1000, 1000))),
    action_line(4, "ann", :buy(trade("GAME", 2000, 300))),
    close_line(5, `"AUTO":750,"GAME":250`),
    close_line(6, `"AUTO":600,"GAME":230`),
  ]
  expect run(lines, "--sales --on 2027-01-08", policy) == printed(0, """
    2027-01-05 ann: call 1 opened for 85,000 yen, due 2027-01-13
    2027-01-06 ann: call 2 opened for 133,000 yen, due 2027-01-07

    Sales on 2027-01-08
    ann: FORCED sales for 218,000 yen, through call 2
      sell 1,000 x AUTO at 600
      sell 600 x GAME at 230
    """)
}

test "a plan sells positions, then pledged shares, and then asks for a deposit" with scenarios {
  policy = policy_with(`"board_lot": 100`)
  lines = [
    close_line(4, `"AUTO":1000,"GAME":300,"BANK":500`),
    action_line(4, "ann", :pledge(lot("BANK", 2000))),
    action_line(4, "ann", :buy(trade("AUTO", 1000, 1000))),
    action_line(4, "ann", :buy(trade("GAME", 300, 300))),
    action_line(4, "ben", :deposit(360_000)),
    action_line(4, "ben", :pledge(lot("BANK", 100))),
    action_line(4, "ben", :buy(trade("AUTO", 1000, 1000))),
    action_line(4, "cho", :deposit(400_000)),
    action_line(4, "cho", :buy(trade("AUTO", 1000, 1000))),
    close_line(5, `"AUTO":260,"GAME":0`),
    action_line(6, "cho", :sell(trade("AUTO", 1000, 260))),
  ]
  expect run(lines, "--sales --on 2027-01-07", policy) == printed(0, """
    2027-01-05 ann: call 1 opened for 108,000 yen, due 2027-01-06
    2027-01-05 ben: call 1 opened for 418,000 yen, due 2027-01-06
    2027-01-05 cho: call 1 opened for 418,000 yen, due 2027-01-06
    2027-01-06 cho: sell 1,000 x AUTO at 260: 78,000 yen to call 1 (340,000 yen left)

    Sales on 2027-01-07
    ann: FORCED sales for 108,000 yen, through call 1
      sell 1,000 x AUTO at 260
      sell 300 x GAME at 0
      sell pledged 300 x BANK at 500
    ben: FORCED sales for 418,000 yen, through call 1
      sell 1,000 x AUTO at 260
      sell pledged 100 x BANK at 500
      deposit 330,000 yen
    cho: FORCED sales for 340,000 yen, through call 1
      deposit 340,000 yen
    """)
}

test "a plan stops once it has repaid the loan" with scenarios {
  policy = policy_with(`"board_lot": 100`)
  lines = [
    close_line(4, `"AUTO":1000,"BANK":500`),
    action_line(4, "ann", :deposit(360_000)),
    action_line(4, "ann", :pledge(lot("BANK", 100))),
    action_line(4, "ann", :buy(trade("AUTO", 1000, 1000))),
    action_line(4, "ben", :pledge(lot("BANK", 1000))),
    action_line(4, "ben", :buy(trade("AUTO", 1000, 1000))),
    close_line(5, `"AUTO":280`),
    close_line(6, `"AUTO":880`),
  ]
  expect run(lines, "--sales --on 2027-01-07", policy) == printed(0, """
    2027-01-05 ann: call 1 opened for 404,000 yen, due 2027-01-06
    2027-01-05 ben: call 1 opened for 404,000 yen, due 2027-01-06

    Sales on 2027-01-07
    ann: FORCED sales for 404,000 yen, through call 1
      sell 800 x AUTO at 880
    ben: FORCED sales for 404,000 yen, through call 1
      sell 1,000 x AUTO at 880
      sell pledged 300 x BANK at 500
    """)
}

test "a plan takes the cheapest least sale, and ties go by symbol" with scenarios {
  policy = policy_with(`"board_lot": 100, "board_lot_by_symbol": {"REIT": 1}`)
  lines = [
    close_line(4, `"AUTO":1000,"CHIP":1000,"GAME":1000,"REIT":1000`),
    action_line(4, "ben", :deposit(520_000)),
    action_line(4, "ben", :buy(trade("AUTO", 600, 1000))),
    action_line(4, "ben", :buy(trade("REIT", 500, 1000))),
    action_line(4, "ann", :deposit(480_000)),
    action_line(4, "ann", :buy(trade("GAME", 400, 1000))),
    action_line(4, "ann", :buy(trade("CHIP", 400, 1000))),
    action_line(4, "ann", :buy(trade("AUTO", 400, 1000))),
    close_line(5, `"AUTO":700,"CHIP":700,"GAME":700,"REIT":700`),
  ]
  expect run(lines, "--sales", policy) == printed(0, """
    2027-01-05 ben: call 1 opened for 41,000 yen, due 2027-01-07
    2027-01-05 ann: call 1 opened for 132,000 yen, due 2027-01-07

    Sales on 2027-01-05
    ann: voluntary sales for 132,000 yen, through call 1
      sell 400 x AUTO at 700
      sell 300 x CHIP at 700
    ben: voluntary sales for 41,000 yen, through call 1
      sell 196 x REIT at 700
    """)
}

test "with no open call, the heading of the sales stands alone" with scenarios {
  expect run(after_close([action_line(5, "ann", :deposit(1))]), "--sales")
    == printed(0, "Sales on 2027-01-05")
  expect run([], "--sales") == printed(0, "The journal is empty.")
}

const is_halted = "trading in the security is halted"

test "a halt refuses every client's trades in that security alone" with scenarios {
  lines = [
    action_line(4, "ben", :deposit(500_000)),
    halt_line(5, "AUTO"),
    action_line(5, "ann", :sell(trade("AUTO", 100, 1000))),
    action_line(5, "ben", :buy(trade("AUTO", 100, 1000))),
    action_line(5, "ben", :buy(trade("CHIP", 100, 2000))),
  ]
  expect run(after_purchase(lines)) == printed(1, """
    2027-01-05 ann: REFUSED to sell 100 x AUTO at 1,000: {is_halted}
    2027-01-05 ben: REFUSED to buy 100 x AUTO at 1,000: {is_halted}

    Accounts on 2027-01-05
    Halted: AUTO
    ann: not restricted
      collateral 400,000 yen, positions 1,000,000 yen
    ben: not restricted
      collateral 500,000 yen, positions 200,000 yen
    """)
}

test "a halt and a resume apply in their order within a day" with scenarios {
  sale = action_line(6, "ann", :sell(trade("AUTO", 100, 750)))
  lines = [
    close_line(5, `"AUTO":750`),
    sale,
    halt_line(6, "AUTO"),
    sale,
    resume_line(6, "AUTO"),
    sale,
  ]
  expect run(after_purchase(lines)) == printed(1, """
    2027-01-05 ann: call 1 opened for 75,000 yen, due 2027-01-07
    2027-01-06 ann: sell 100 x AUTO at 750: 22,500 yen to call 1 (52,500 yen left)
    2027-01-06 ann: REFUSED to sell 100 x AUTO at 750: {is_halted}
    2027-01-06 ann: sell 100 x AUTO at 750: 22,500 yen to call 1 (30,000 yen left)

    Accounts on 2027-01-06
    ann: not restricted
      collateral 150,000 yen, positions 600,000 yen
      call 1 of 2027-01-05: 30,000 yen left of 75,000 yen, due 2027-01-07
        forced selling may begin 2027-01-08
        to meet it, do one of these:
          deposit 30,000 yen
          sell 134 x AUTO at 750
    """)
}

test "a halted security is pledged, released and priced, but not sold" with scenarios {
  lines = [
    close_line(4, `"BANK":500`),
    action_line(4, "ann", :pledge(lot("BANK", 100))),
    halt_line(5, "BANK"),
    action_line(5, "ann", :pledge(lot("BANK", 300))),
    action_line(5, "ann", :release(lot("BANK", 50))),
    close_line(5, `"BANK":400`),
    action_line(6, "ann", :sell_pledged(trade("BANK", 100, 400))),
  ]
  expect run(lines) == printed(1, """
    2027-01-06 ann: REFUSED to sell pledged 100 x BANK at 400: {is_halted}

    Accounts on 2027-01-06
    Halted: BANK
    ann: not restricted
      collateral 112,000 yen, positions 0 yen
    """)
}

test "any symbol may be halted, even twice, and that reason comes first" with scenarios {
  lines = [
    halt_line(5, "NEW"),
    halt_line(5, "CHIP"),
    halt_line(5, "CHIP"),
    resume_line(5, "CHIP"),
    resume_line(5, "BANK"),
    halt_line(5, "BANK"),
    halt_line(5, "7203"),
    action_line(5, "ann", :buy(trade("NEW", 100, 300))),
    action_line(5, "ann", :sell(trade("BANK", 100, 500))),
    action_line(5, "ann", :buy(trade("BANK", 100_000, 500))),
    action_line(5, "ann", :sell(trade("CHIP", 100, 2000))),
  ]
  expect run(after_purchase(lines)) == printed(1, """
    2027-01-05 ann: REFUSED to buy 100 x NEW at 300: {is_halted}
    2027-01-05 ann: REFUSED to sell 100 x BANK at 500: {is_halted}
    2027-01-05 ann: REFUSED to buy 100,000 x BANK at 500: {is_halted}
    2027-01-05 ann: REFUSED to sell 100 x CHIP at 2,000: the account has too few shares

    Accounts on 2027-01-05
    Halted: 7203, BANK, NEW
    ann: not restricted
      collateral 400,000 yen, positions 1,000,000 yen
    """)
}

test "a call falls due in a halt, and a report has the halts of its own date" with scenarios {
  lines = [
    halt_line(5, "AUTO"),
    close_line(5, `"AUTO":750`),
    action_line(8, "ann", :buy(trade("AUTO", 1, 750))),
    action_line(8, "ann", :deposit(75_000)),
    resume_line(13, "AUTO"),
    halt_line(13, "BANK"),
  ]
  expect run(after_purchase(lines), "--on 2027-01-12") == printed(1, """
    2027-01-05 ann: call 1 opened for 75,000 yen, due 2027-01-07
    2027-01-08 ann: REFUSED to buy 1 x AUTO at 750: {is_halted}
    2027-01-08 ann: deposit 75,000 yen: 75,000 yen to call 1 (met)

    Accounts on 2027-01-12
    Halted: AUTO
    ann: not restricted
      collateral 225,000 yen, positions 750,000 yen
      recent late calls: 1
    """)
}

test "the sales name what's halted, and sell none of it" with scenarios {
  (symbol, step) = each(("BANK", "sell 400 x AUTO at 750"), ("AUTO", "deposit 75,000 yen"))
  policy = policy_with(`"board_lot": 100`)
  lines = [close_line(5, `"AUTO":750`), halt_line(6, "CHIP"), halt_line(8, symbol)]
  expect run(after_purchase(lines), "--sales", policy) == printed(0, """
    2027-01-05 ann: call 1 opened for 75,000 yen, due 2027-01-07

    Sales on 2027-01-08
    Halted: {symbol}, CHIP
    ann: FORCED sales for 75,000 yen, through call 1
      {step}
    """)
}

test "a halt is no event, and is dated and checked like any line" with scenarios {
  expect run([halt_line(4, "AUTO")]) == printed(0, "Accounts on 2027-01-04\nHalted: AUTO")
  expect run(after_close([halt_line(3, "AUTO")]))
    == rejected("journal line 2: the date is before 2027-01-04")
  expect run(after_close([`{"date":"2027-01-05","halt":"AUTO","resume":"BANK"}`]))
    == rejected("journal line 2: the name at column 36 isn't allowed here")
}

// Ann owes 600,001 yen, is called for 280,001, and holds a worthless share that's then halted.
fn with_halted_chip() -> List<Text> {
  [
    close_line(4, `"CHIP":1`),
    action_line(4, "ann", :pledge(lot("BANK", 100))),
    action_line(4, "ann", :buy(trade("CHIP", 1, 1))),
    close_line(5, `"AUTO":400,"CHIP":0`),
    close_line(6, `"AUTO":700`),
    halt_line(6, "CHIP"),
  ]
}

test "a sale that repays the loan ends the call, though a halted position remains" with scenarios {
  lines = with_halted_chip() + [action_line(6, "ann", :sell(trade("AUTO", 1000, 700)))]
  expect run(after_purchase(lines), "--on 2027-01-08") == printed(0, """
    2027-01-05 ann: call 1 opened for 280,001 yen, due 2027-01-06
    2027-01-06 ann: sell 1,000 x AUTO at 700: 210,000 yen to call 1 (70,001 yen left)
    2027-01-06 ann: call 1 ended by repayment, with 70,001 yen unmet

    Accounts on 2027-01-08
    Halted: CHIP
    ann: not restricted
      collateral 139,999 yen, positions 0 yen
    """)
}

test "a loan of one yen keeps a call open, and the ways need only repay it" with scenarios {
  lines = with_halted_chip() + [action_line(6, "ann", :sell(trade("AUTO", 800, 750)))]
  expect run(after_purchase(lines), "--on 2027-01-08") == printed(0, """
    2027-01-05 ann: call 1 opened for 280,001 yen, due 2027-01-06
    2027-01-06 ann: sell 800 x AUTO at 750: 208,000 yen to call 1 (72,001 yen left)

    Accounts on 2027-01-08
    Halted: CHIP
    ann: RESTRICTED while a call is overdue
      collateral 179,999 yen, positions 140,000 yen
      recent late calls: 1
      call 1 of 2027-01-05: 72,001 yen left of 280,001 yen, due 2027-01-06, OVERDUE
        forced selling ALLOWED since 2027-01-07
        to meet it, do one of these:
          deposit 1 yen
          pledge 181 x BANK
          sell 1 x AUTO at 700
          sell pledged 1 x BANK at 500
    """)
}

test "past a halted position, a plan or a deposit need only repay the loan" with scenarios {
  policy = policy_with(`"board_lot": 100`)
  lines = [
    close_line(4, `"AUTO":1000,"BANK":500,"CHIP":100`),
    action_line(4, "ann", :pledge(lot("BANK", 1100))),
    action_line(4, "ann", :buy(trade("AUTO", 1000, 1000))),
    action_line(4, "ann", :buy(trade("CHIP", 100, 100))),
    action_line(4, "ben", :pledge(lot("BANK", 1100))),
    action_line(4, "ben", :buy(trade("AUTO", 1000, 1000))),
    action_line(4, "ben", :buy(trade("CHIP", 100, 100))),
    close_line(5, `"AUTO":200`),
    close_line(6, `"AUTO":900`),
    halt_line(6, "CHIP"),
    action_line(6, "ben", :sell(trade("AUTO", 1000, 900))),
    action_line(7, "ben", :deposit(110_000)),
  ]
  expect run(lines, "--sales", policy) == printed(0, """
    2027-01-05 ann: call 1 opened for 423,000 yen, due 2027-01-06
    2027-01-05 ben: call 1 opened for 423,000 yen, due 2027-01-06
    2027-01-06 ben: sell 1,000 x AUTO at 900: 270,000 yen to call 1 (153,000 yen left)
    2027-01-07 ben: deposit 110,000 yen: 110,000 yen to call 1 (43,000 yen left)
    2027-01-07 ben: call 1 ended by repayment, with 43,000 yen unmet

    Sales on 2027-01-07
    Halted: CHIP
    ann: FORCED sales for 423,000 yen, through call 1
      sell 1,000 x AUTO at 900
      sell pledged 300 x BANK at 500
    """)
}

test "a corrected close, or a day's prices in two lines, opens no call" with scenarios {
  lines = [
    close_line(4, `"AUTO":1000`),
    close_line(4, `"BANK":500,"CHIP":1000`),
    action_line(4, "ann", :deposit(400_000)),
    action_line(4, "ann", :buy(trade("AUTO", 1000, 1000))),
    action_line(4, "ben", :deposit(400_000)),
    action_line(4, "ben", :buy(trade("CHIP", 500, 1000))),
    action_line(4, "ben", :buy(trade("BANK", 1000, 500))),
    close_line(5, `"AUTO":100`),
    close_line(5, `"AUTO":1000`),
    close_line(6, `"CHIP":500`),
    halt_line(6, "GAME"),
    resume_line(6, "GAME"),
    close_line(6, `"BANK":700`),
  ]
  expect run(lines, "--on 2027-01-07") == printed(0, """
    Accounts on 2027-01-07
    ann: not restricted
      collateral 400,000 yen, positions 1,000,000 yen
    ben: not restricted
      collateral 350,000 yen, positions 950,000 yen
    """)
}

test "a replaced price cancels nothing, but even a refused action ends a close" with scenarios {
  policy = policy_with(`"recovery_cancels_calls": true`)
  lines = [
    close_line(5, `"AUTO":75`),
    close_line(5, `"AUTO":750`),
    close_line(6, `"AUTO":7500`),
    close_line(6, `"AUTO":750`),
    close_line(7, `"AUTO":700`),
    action_line(7, "ben", :withdraw(1)),
    close_line(7, `"AUTO":750`),
  ]
  expect run(after_purchase(lines), policy: policy) == printed(1, """
    2027-01-05 ann: call 1 opened for 75,000 yen, due 2027-01-07
    2027-01-07 ann: call 2 opened for 35,000 yen, due 2027-01-12
    2027-01-07 ben: REFUSED to withdraw 1 yen: {below_initial}

    Accounts on 2027-01-07
    ann: not restricted
      collateral 150,000 yen, positions 750,000 yen
      call 1 of 2027-01-05: 75,000 yen left of 75,000 yen, due 2027-01-07
        forced selling may begin 2027-01-08
        to meet it, do one of these:
          deposit 75,000 yen
          sell 334 x AUTO at 750
      call 2 of 2027-01-07: 35,000 yen left of 35,000 yen, due 2027-01-12
        forced selling may begin 2027-01-13
        to meet it and the older calls, do one of these:
          deposit 110,000 yen
          sell 489 x AUTO at 750
    """)
}

test "a close that fails is named by its last close line, whatever follows it" with scenarios {
  next = each(
    action_line(6, "ann", :deposit(1)),
    action_line(5, "ann", :deposit(1)),
    close_line(6, `"BANK":500`),
    close_line(4, `"BANK":500`),
    "",
    "not JSON",
  )
  options = each("", "--on 2027-01-05")
  lines = [
    action_line(4, "ann", :pledge(lot("BANK", 10_000_000_000_000))),
    close_line(5, `"BANK":500000`),
    close_line(5, `"AUTO":1000`),
    halt_line(5, "CHIP"),
    next,
  ]
  expect run(after_close(lines), options)
    == rejected("journal line 4: the account of ann would be worth over 10^18 yen")
}

const symbols: [Str; 3] = ["AUTO", "BANK", "CHIP"]

fn any_symbol(edit rng: random.Rng) -> Str { symbols[rng.below(symbols.size)] }

// At the highest price, a close would fail if anyone had over 1,111 shares.
fn any_quote(symbol: Str, edit rng: random.Rng) -> Text {
  "\"{symbol}\":{[0, 300, 700, 1000, 3000, 900_000_000_000_000][rng.below(6)]}"
}

fn any_action(edit rng: random.Rng) -> Action {
  price: Price = if rng.below(2) == 0 { 700 } else { 1000 }
  order = trade(any_symbol(edit rng), 100 * (1 + rng.below(10)), price)
  match rng.below(6) {
    0 => :deposit(100_000)
    1 => :withdraw(100_000)
    2 => :pledge(lot("BANK", 300))
    3 => :sell(order)
    else => :buy(order)
  }
}

// One history, written twice. `plain` has each close in one line, and `split` spreads it over
// several, among wrong prices, empty closes, blank lines, halts and resumes.
data Journals { plain: List<Text> = [], split: List<Text> = [] }

fn Journals.add(edit self, line: Str) {
  @plain.push(line)
  @split.push(line)
}

fn Journals.add_close(edit self, day: Int, edit rng: random.Rng) {
  var quotes = List<Text>()
  for symbol in symbols {
    if rng.below(4) == 0 { continue }
    for _ in 0..rng.below(3) { @split.push(close_line(day, any_quote(symbol, edit rng))) }
    match rng.below(8) {
      0 => @add(halt_line(day, any_symbol(edit rng)))
      1 | 2 => @add(resume_line(day, any_symbol(edit rng)))
      3 => @split.push("")
      else => {}
    }

    quote = "\"{symbol}\":{500 + 50 * rng.below(12)}"
    quotes.push(quote)
    @split.push(close_line(day, quote))
  }

  if quotes.is_empty() or rng.below(4) == 0 { @split.push(close_line(day, "")) }
  @plain.push(close_line(day, quotes.join(",")))
}

test "splitting or correcting a close gives the report of one right line" with scenarios {
  var rng = random.new(each(0..40))
  var journals = Journals {}
  for day in 5..15 {
    if rng.below(2) == 0 { journals.add_close(day, edit rng) }
    for _ in 0..rng.below(4) {
      journals.add(action_line(day, ["ann", "ben"][rng.below(2)], any_action(edit rng)))
      if rng.below(2) == 0 { journals.add_close(day, edit rng) }
    }
  }

  policy = policy_with("\"recovery_cancels_calls\": {rng.below(2) == 1}")
  for options in ["", "--sales", "--on 2027-01-08"] {
    expected = run(after_purchase(journals.plain), options, policy)
    expect expected.stderr == ""
      and run(after_purchase(journals.split), options, policy) == expected
  }
}
