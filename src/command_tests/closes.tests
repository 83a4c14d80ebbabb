// Close lines that are taken together as one close.
import random
import server/scenarios
import ../margin/actions { Action }
import ../margin/money { Price }
import ../margin/samples { lot, trade }
import ./runner {
  action_line, after_close, after_purchase, below_initial, close_line, halt_line, policy_with,
  printed, rejected, resume_line, run,
}

test "a corrected close, or a day's prices in two lines, opens no call" with scenarios {
  lines = [
    close_line(4, `"AUTO":1000`),
    close_line(4, `"BANK":500,"CHIP":1000`),
    action_line(4, "ann", :deposit(400_000)),
    action_line(4, "ann", :buy(trade("AUTO", 1000, 1000))),
    action_line(4, "ben", :deposit(400_000)),
    action_line(4, "ben", :buy(trade("CHIP", 500, 1000))),
    action_line(4, "ben", :buy(trade("BANK", 1000, 500))),
    close_line(5, `"AUTO":100`),
    close_line(5, `"AUTO":1000`),
    close_line(6, `"CHIP":500`),
    halt_line(6, "GAME"),
    resume_line(6, "GAME"),
    close_line(6, `"BANK":700`),
  ]
  expect run(lines, "--on 2027-01-07") == printed(0, """
    Accounts on 2027-01-07
    ann: not restricted
      collateral 400,000 yen, positions 1,000,000 yen
    ben: not restricted
      collateral 350,000 yen, positions 950,000 yen
    """)
}

test "a replaced price cancels nothing, but even a refused action ends a close" with scenarios {
  policy = policy_with(`"recovery_cancels_calls": true`)
  lines = [
    close_line(5, `"AUTO":75`),
    close_line(5, `"AUTO":750`),
    close_line(6, `"AUTO":7500`),
    close_line(6, `"AUTO":750`),
    close_line(7, `"AUTO":700`),
    action_line(7, "ben", :withdraw(1)),
    close_line(7, `"AUTO":750`),
  ]
  expect run(after_purchase(lines), policy: policy) == printed(1, """
    2027-01-05 ann: call 1 opened for 75,000 yen, due 2027-01-07
    2027-01-07 ann: call 2 opened for 35,000 yen, due 2027-01-12
    2027-01-07 ben: REFUSED to withdraw 1 yen: {below_initial}

    Accounts on 2027-01-07
    ann: not restricted
      collateral 150,000 yen, positions 750,000 yen
      call 1 of 2027-01-05: 75,000 yen left of 75,000 yen, due 2027-01-07
        forced selling may begin 2027-01-08
        to meet it, do one of these:
          deposit 75,000 yen
          sell 334 x AUTO at 750
      call 2 of 2027-01-07: 35,000 yen left of 35,000 yen, due 2027-01-12
        forced selling may begin 2027-01-13
        to meet it and the older calls, do one of these:
          deposit 110,000 yen
          sell 489 x AUTO at 750
    """)
}

test "a close that fails is named by its last close line, whatever follows it" with scenarios {
  next = each(
    action_line(6, "ann", :deposit(1)),
    action_line(5, "ann", :deposit(1)),
    close_line(6, `"BANK":500`),
    close_line(4, `"BANK":500`),
    "",
    "not JSON",
  )
  options = each("", "--on 2027-01-05")
  lines = [
    action_line(4, "ann", :pledge(lot("BANK", 10_000_000_000_000))),
    close_line(5, `"BANK":500000`),
    close_line(5, `"AUTO":1000`),
    halt_line(5, "CHIP"),
    next,
  ]
  expect run(after_close(lines), options)
    == rejected("journal line 4: the account of ann would be worth over 10^18 yen")
}

const symbols: [Str; 3] = ["AUTO", "BANK", "CHIP"]

fn any_symbol(edit rng: random.Rng) -> Str { symbols[rng.below(symbols.size)] }

// At the highest price, a close would fail if anyone had over 1,111 shares.
fn any_quote(symbol: Str, edit rng: random.Rng) -> Text {
  "\"{symbol}\":{[0, 300, 700, 1000, 3000, 900_000_000_000_000][rng.below(6)]}"
}

fn any_action(edit rng: random.Rng) -> Action {
  price: Price = if rng.below(2) == 0 { 700 } else { 1000 }
  order = trade(any_symbol(edit rng), 100 * (1 + rng.below(10)), price)
  match rng.below(6) {
    0 => :deposit(100_000)
    1 => :withdraw(100_000)
    2 => :pledge(lot("BANK", 300))
    3 => :sell(order)
    else => :buy(order)
  }
}

// One history, written twice. `plain` has each close in one line, and `split` spreads it over
// several, among wrong prices, empty closes, blank lines, halts and resumes.
data Journals { plain: List<Text> = [], split: List<Text> = [] }

fn Journals.add(edit self, line: Str) {
  @plain.push(line)
  @split.push(line)
}

fn Journals.add_close(edit self, day: Int, edit rng: random.Rng) {
  var quotes = List<Text>()
  for symbol in symbols {
    if rng.below(4) == 0 { continue }
    for _ in 0..rng.below(3) { @split.push(close_line(day, any_quote(symbol, edit rng))) }
    match rng.below(8) {
      0 => @add(halt_line(day, any_symbol(edit rng)))
      1 | 2 => @add(resume_line(day, any_symbol(edit rng)))
      3 => @split.push("")
      else => {}
    }

    quote = "\"{symbol}\":{500 + 50 * rng.below(12)}"
    quotes.push(quote)
    @split.push(close_line(day, quote))
  }

  if quotes.is_empty() or rng.below(4) == 0 { @split.push(close_line(day, "")) }
  @plain.push(close_line(day, quotes.join(",")))
}

test "splitting or correcting a close gives the report of one right line" with scenarios {
  var rng = random.new(each(0..40))
  var journals = Journals {}
  for day in 5..15 {
    if rng.below(2) == 0 { journals.add_close(day, edit rng) }
    for _ in 0..rng.below(4) {
      journals.add(action_line(day, ["ann", "ben"][rng.below(2)], any_action(edit rng)))
      if rng.below(2) == 0 { journals.add_close(day, edit rng) }
    }
  }

  policy = policy_with("\"recovery_cancels_calls\": {rng.below(2) == 1}")
  for options in ["", "--sales", "--on 2027-01-08"] {
    expected = run(after_purchase(journals.plain), options, policy)
    expect expected.stderr == ""
      and run(after_purchase(journals.split), options, policy) == expected
  }
}
