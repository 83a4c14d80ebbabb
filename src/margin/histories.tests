// Runs long random histories through a book, and checks it after every step.
import random
import ./account { Change }
import ./actions { Action, Trade }
import ./book { Book }
import ./calls { Call }
import ./model { Debt, Model, News }
import ./money { PositiveShares, Price, Ratio }
import ./plan_model { slow_plans }
import ./plans { Plan, each_plan, plans }
import ./policy { Policy, RestrictionRule, UrgentRule }
import ./portfolio { Prices }
import ./report { Statement, each_statement, statement }
import ./samples { january, lot, trade }
import ./ways { Way }

const clients: [Str; 2] = ["ann", "ben"]
const symbols: [Str; 3] = ["AUTO", "BANK", "CHIP"]

// Prices start at a few hundred yen, at a few yen, or below one. Cash amounts are to scale. In a
// rout they swing further, and a client who has been called often sells a whole position.
table Market   | divisor: Int | is_rout: Bool | has_halts: Bool {
  ordinary     | 1            | false         | false
  pennies      | 150          | false         | false
  fractions    | 1000         | false         | false
  rout         | 1            | true          | false
  penny_rout   | 150          | true          | false
  halting_rout | 1            | true          | true
}

fn random_policy(edit rng: random.Rng) -> Policy {
  maintenance = 1500 + rng.below(1500)
  restore = maintenance + rng.below(3) * 333
  urgent = UrgentRule { below_ratio: 0.12, days_to_meet: 1 + rng.below(2) }
  Policy {
    maintenance_ratio: Ratio.units(maintenance),
    restore_ratio: Ratio.units(restore),
    initial_ratio: Ratio.units(restore + rng.below(2) * 250),
    collateral_discounts: Map.of_pairs([("AUTO", Ratio.units(rng.below(5000))), ("BANK", 0.2)]),
    days_to_meet: 1 + rng.below(4),
    urgent: if rng.below(4) == 0 { none } else { urgent },
    days_to_forced_selling: 1 + rng.below(2),
    holidays: Set.of([january(11), january(19)]),
    recovery_cancels_calls: rng.below(2) == 0,
    restriction: RestrictionRule {
      late_calls: 1 + rng.below(3),
      within_days: 1 + rng.below(12),
      lasts_days: 1 + rng.below(20),
    },
  }
}

// A third of the histories count single shares.
fn with_lots(take policy: Policy, seed: Int) -> Policy {
  if seed % 3 == 0 { return policy }
  Policy {
    ..policy,
    board_lot: 2 + seed % 10,
    board_lot_by_symbol: Map.of_pairs([("BANK", 1 + seed % 4)]),
  }
}

fn moved(price: Price, edit rng: random.Rng) -> Price {
  Price.units(price.units * (84 + rng.below(31)) / 100)
}

fn swung(price: Price, edit rng: random.Rng) -> Price {
  Price.units(price.units * [40, 70, 100, 140, 250][rng.below(5)] / 100)
}

// The sale of a whole position, if the client has one and a call is open.
fn sell_out(model: Model, prices: Prices) -> Action? {
  if model.debts.is_empty() { return none }
  symbol = try symbols.first_where(one => (model.positions.get(one) else 0) > 0)
  :sell(trade(symbol, model.positions[symbol], prices[symbol]))
}

fn random_action(market: Market, prices: Prices, edit rng: random.Rng) -> Action {
  symbol = symbols[rng.below(symbols.size)]
  price = if rng.below(4) == 0 { moved(prices[symbol], edit rng) } else { prices[symbol] }
  match rng.below(12) {
    0 => :deposit(1 + rng.below(3000 / market.divisor))
    1 | 2 => :withdraw(1 + rng.below(3000 / market.divisor))
    3 => :pledge(lot(symbol, 1 + rng.below(20)))
    4 => :release(lot(symbol, 1 + rng.below(10)))
    5 => :sell(trade(symbol, 1 + rng.below(40), price))
    6 => :sell_pledged(trade(symbol, 1 + rng.below(10), price))
    else => :buy(trade(symbol, 1 + rng.below(40), price))
  }
}

// Takes the same steps in a book and in a model of each client, and calls `inspect` after each.
fn run_history(market: Market, seed: Int, inspect: fn(Book, Statement, Model)) {
  var rng = random.new(seed)
  var book = Book(with_lots(random_policy(edit rng), seed), january(4))
  var models = clients.map(_ => Model { policy: book.policy, today: book.today })
  var prices: Prices = Map.of_pairs([("AUTO", 300), ("BANK", 152.3), ("CHIP", 710)])
  for _, edit price in prices { price = Price.units(price.units / market.divisor) }

  for step in 0..300 {
    roll = rng.below(7)
    if step == 0 or roll == 0 {
      for _, edit price in prices {
        price = if market.is_rout { swung(price, edit rng) } else { moved(price, edit rng) }
      }

      var closing = copy prices
      if step > 0 { closing.retain((_, _) => rng.below(5) > 0) }
      close_both(edit book, edit models, closing)
    } else if roll == 1 {
      for _ in 0..=rng.below(2) {
        for edit model in models { model.next_day() }
      }

      book.advance_to(models[0].today)
    } else if market.has_halts and rng.below(5) == 0 {
      halt_or_resume_both(edit book, edit models, edit rng)
    } else {
      who = rng.below(clients.size)
      sale = if market.is_rout and rng.below(2) == 0 { sell_out(models[who], prices) } else { none }
      action = sale else random_action(market, prices, edit rng)
      act_in_both(edit book, clients[who], edit models[who], action)
    }

    for who, client in clients {
      inspect(book, statement(book, client) else continue, models[who])
    }
  }
}

fn debt_of(call: Call) -> Debt {
  Debt {
    number: call.number,
    owed: call.owed(),
    due: call.deadline.due,
    forced_selling_from: call.deadline.forced_selling_from,
  }
}

fn news_of(change: Change) -> News {
  match change {
    :opened(call) => :opened(debt_of(call))
    :canceled(calls) => :canceled(calls.map(debt_of))
  }
}

fn close_both(edit book: Book, edit models: List<Model>, prices: Prices) {
  var expected = List<(Text, News)>()
  for who, edit model in models {
    if model.close(prices) is some(news) { expected.push((clients[who], news)) }
  }

  notices = book.close(prices).sorted_by(notice => notice.client[..])
  expect notices.map(notice => (notice.client, news_of(notice.change))) == expected
}

// The security may be halted already, or not be, in either case.
fn halt_or_resume_both(edit book: Book, edit models: List<Model>, edit rng: random.Rng) {
  symbol = symbols[rng.below(symbols.size)]
  if rng.below(3) == 0 {
    book.halt(symbol)
    for edit model in models { model.halted.push(symbol) }
  } else {
    book.resume(symbol)
    for edit model in models { model.halted.retain(one => one != symbol) }
  }
}

fn act_in_both(edit book: Book, client: Str, edit model: Model, action: Action) {
  expected = model.act(action) catch refusal {
    _ = book.act(client, action) catch found {
      expect found == refusal
      return
    }

    panic("the book took an action that the model refused")
  }

  outcome = book.act(client, action)
  expect outcome.credits == expected.credits and outcome.repaid.map(debt_of) == expected.repaid
}

test "a book agrees with the model" {
  run_history(each(Market.all), each(0..100), (book, found, model) => {
    expect found.valuation.cash == model.cash
    expect found.standing.is_restricted() == model.is_restricted()
    expect found.standing.recent_late_calls == model.recent_late_calls()
    expect found.valuation.shortfall(0.5) == model.missing(5000)
    expect book.accounts[found.client].ledger.calls.map(call => call.status) == model.statuses
    expect found.open_calls.map(open => debt_of(open.call)) == model.debts
    for at, open in found.open_calls {
      expect open.is_overdue == (book.today > model.debts[at].due)
      expect open.may_force_sale == (book.today >= model.debts[at].forced_selling_from)
    }
  })
}

test "a client with no loan has no open call" {
  run_history(each(Market.all), each(0..30), (_, found, model) => {
    if model.cash >= 0 { expect found.open_calls.is_empty() }
  })
}

test "no way or plan goes on once the loan is repaid" {
  run_history(each(Market.all), each(0..30), (book, found, _) => {
    ways = found.open_calls.flat_map(open => open.ways)
    for steps in ways + plans_for(book, found.client).map(plan => plan.steps) {
      short = after_following(book, found.client, just_short(steps, book.policy))
      expect short.accounts[found.client].portfolio.cash < 0
    }
  })
}

fn after_following(take book: Book, client: Str, way: Way) -> Book {
  for action in way { _ = book.act(client, action) }
  book
}

// The same sale without its odd shares, or else with one lot less.
fn one_lot_less(sale: Trade, policy: Policy) -> Trade? {
  board_lot = policy.board_lot_by_symbol.get(sale.symbol) else policy.board_lot
  Trade { ..sale, shares: try PositiveShares.of((sale.shares - 1) / board_lot * board_lot) }
}

// The same way, with one yen, one pledged share or one sold lot less in its last action.
fn just_short(take way: Way, policy: Policy) -> Way {
  match way.pop() {
    some(:deposit(yen)) if yen > 1 => way.push(:deposit(yen - 1))
    some(:pledge(all)) if all.shares > 1 => way.push(:pledge(lot(all.symbol, all.shares - 1)))
    some(:sell(all)) => if one_lot_less(all, policy) is some(less) { way.push(:sell(less)) }
    some(:sell_pledged(all)) => if one_lot_less(all, policy) is some(less) {
      way.push(:sell_pledged(less))
    }
    else => {}
  }

  way
}

test "each reported way meets or ends its call, with nothing to spare and no second demand" {
  run_history(each(Market.all), each(0..30), (book, found, _) => {
    is_fully_called = calls_nothing_more(book, found.client)
    for open in found.open_calls {
      at = open.call.number - 1
      for way in open.ways {
        done = after_following(book, found.client, way)
        account = done.accounts[found.client]
        is_repaid = account.portfolio.cash >= 0
        call = account.ledger.calls[at]
        expect call.status
          == if is_repaid and call.credited < call.demanded {
            :repaid(book.today)
          } else {
            :met(book.today)
          }

        if is_fully_called { expect calls_nothing_more(done, found.client) }

        short = after_following(book, found.client, just_short(way, book.policy))
        expect short.accounts[found.client].ledger.calls[at].status == :open
      }
    }
  })
}

// Whether a close at unchanged prices would open no call for the client.
fn calls_nothing_more(take book: Book, client: Str) -> Bool {
  not book.close(Map()).any(notice => notice.client == client and notice.change is :opened(_))
}

// What a way begins with, whatever the amount.
fn kind_of(action: Action) -> Text {
  match action {
    :deposit(_) => "deposit"
    :pledge(lot) => "pledge {lot.symbol}"
    :sell(trade) => "sell {trade.symbol}"
    :sell_pledged(trade) => "sell pledged {trade.symbol}"
    else => panic("nothing else meets a call")
  }
}

test "a statement lists just the pledges that earn anything and the sales that spare a yen" {
  run_history(each(Market.all), each(0..30), (book, found, model) => {
    if found.open_calls.is_empty() { return }
    account = book.accounts[found.client]
    var offers: List<Action> = [:deposit(1)]
    for symbol in Set.of(account.portfolio.positions.keys() + account.portfolio.pledged.keys()) {
      if book.policy.collateral_discounts.has(symbol) {
        offers.push(:pledge(lot(symbol, 1_000_000)))
      }
    }

    offers.retain(offer => owed_after(book, found.client, offer) < account.ledger.owed())
    var sales = List<Action>()
    for symbol, shares in account.portfolio.positions {
      if model.halted.has(symbol) { continue }
      sales.push(:sell(trade(symbol, shares, book.prices[symbol])))
    }

    for symbol, shares in account.portfolio.pledged {
      if model.halted.has(symbol) { continue }
      sales.push(:sell_pledged(trade(symbol, shares, book.prices[symbol])))
    }

    for open in found.open_calls {
      helpful = sales.filter(sale => {
        done = after_following(book, found.client, [sale] + just_short(open.ways[0], book.policy))
        done.accounts[found.client].ledger.calls[open.call.number - 1].status is not :open
      })

      expect open.ways.map(way => kind_of(way[0])).sorted()
        == (offers + helpful).map(kind_of).sorted()
    }
  })
}

test "the whole report has each client's statement once" {
  run_history(each(Market.all), each(0..10), (book, found, _) => {
    var theirs = List<Statement>()
    each_statement(book, one => if one.client == found.client { theirs.push(one) })
    expect theirs == [found]
  })
}

// Sales of a third of each holding, at a little and a lot below the last close.
fn sales_in_a_fall(book: Book, client: Str) -> List<Action> {
  portfolio = book.accounts[client].portfolio
  var sales = List<Action>()
  for percent in [97, 80] {
    for symbol, last in book.prices {
      if book.halted.has(symbol) { continue }
      price = Price.units(last.units * percent / 100)
      if portfolio.positions.get(symbol) is some(shares) {
        sales.push(:sell(trade(symbol, shares.ceil_div(3), price)))
      }

      if portfolio.pledged.get(symbol) is some(shares) {
        sales.push(:sell_pledged(trade(symbol, shares.ceil_div(3), price)))
      }
    }
  }

  sales
}

test "a fall that's been called for costs a sale no more than if it had been in a close" {
  run_history(each(Market.all), each(0..30), (book, found, _) => {
    ledger = book.accounts[found.client].ledger
    if ledger.owed() == 0 { return }
    for sale in sales_in_a_fall(book, found.client) {
      :sell(sold) | :sell_pledged(sold) = sale else panic("each is a sale")
      var closed = copy book
      _ = closed.close(Map.of_pairs([(sold.symbol, sold.price)]))
      account = closed.accounts[found.client]
      value = account.portfolio.value(closed.prices, book.policy)
      if account.ledger == ledger and value.shortfall(book.policy.restore_ratio) <= ledger.owed() {
        expect owed_after(book, found.client, sale) <= owed_after(closed, found.client, sale)
      }
    }
  })
}

fn owed_after(book: Book, client: Str, action: Action) -> Int {
  after_following(book, client, [action]).accounts[client].ledger.owed()
}

test "the histories reach the cases that matter" {
  market = each(Market.all)
  var reached = Set<Text>()
  for seed in 0..30 {
    run_history(market, seed, (book, found, _) => {
      open = found.open_calls
      calls = book.accounts[found.client].ledger.calls
      for (name, is_reached) in [
        ("three open calls", open.size >= 3),
        ("a newer call due sooner", not open.map(one => one.call.deadline.due).is_sorted()),
        ("a partly met call", open.any(one => one.call.credited > 0)),
        ("forced selling", open.any(one => one.may_force_sale)),
        ("a call with no urgent rule", open.size > 0 and book.policy.urgent is none),
        ("a canceled call", calls.any(call => call.status is :canceled(_))),
        ("a restriction with no call open", open.is_empty() and found.standing.is_restricted()),
      ] {
        if is_reached { reached.add(name) }
      }
    })
  }

  expect reached.size == 7
}

fn verb_of(action: Action) -> Text { kind_of(action).cut_last(' ').0 }

test "the routs reach repayment, and each kind of way to it" {
  market = each(Market.rout, Market.penny_rout)
  var reached = Set<Text>()
  for seed in 0..30 {
    run_history(market, seed, (book, found, _) => {
      for call in book.accounts[found.client].ledger.calls {
        if call.status is :repaid(day) {
          reached.add(if day > call.deadline.due { "late" } else { "on time" })
        }
      }

      for open in found.open_calls {
        for way in open.ways {
          calls = after_following(book, found.client, way).accounts[found.client].ledger.calls
          if calls[open.call.number - 1].status is :repaid(_) {
            reached.add(way.map(action => verb_of(action)).join(" and "))
          }
        }
      }
    })
  }

  expect reached == Set.of([
    "late",
    "on time",
    "deposit",
    "sell",
    "sell and deposit",
    "sell pledged",
    "sell pledged and deposit",
  ])
}

fn plans_for(book: Book, client: Str) -> List<Plan> {
  plans(book, client) else panic("the client has an account")
}

test "the plans agree with the model" {
  run_history(each(Market.all), each(0..12), (book, found, model) => {
    expected = slow_plans(found.client, model)
    expect plans_for(book, found.client) == expected

    var theirs = List<Plan>()
    each_plan(book, plan => if plan.client == found.client { theirs.push(plan) })
    expect theirs == expected
  })
}

test "each plan meets or ends its calls, with nothing to spare" {
  run_history(each(Market.all), each(0..30), (book, found, _) => {
    for plan in plans_for(book, found.client) {
      done = after_following(book, found.client, plan.steps).accounts[found.client]
      expect not done.ledger.calls[..plan.through_call].any(call => call.status is :open)

      short = after_following(book, found.client, just_short(plan.steps, book.policy))
      expect short.accounts[found.client].ledger.calls[plan.through_call - 1].status == :open
    }
  })
}

test "the histories reach each kind of plan" {
  var reached = Set<Text>()
  for seed in 0..30 {
    run_history(:rout, seed, (book, found, _) => {
      theirs = plans_for(book, found.client)
      if theirs.size == 2 { reached.add("two plans") }
      for plan in theirs {
        reached.add(plan.steps.last_items(2).map(verb_of).join(" and "))
      }
    })
  }

  expect reached == Set.of([
    "two plans",
    "deposit",
    "sell",
    "sell pledged",
    "sell and sell",
    "sell and sell pledged",
    "sell and deposit",
    "sell pledged and sell pledged",
    "sell pledged and deposit",
  ])
}

test "the halts reach each kind of plan for a client who holds a halted position" {
  var reached = Set<Text>()
  for seed in 0..30 {
    run_history(:halting_rout, seed, (book, found, _) => {
      positions = book.accounts[found.client].portfolio.positions
      if not positions.any((symbol, _) => book.halted.has(symbol)) { return }
      for plan in plans_for(book, found.client) {
        reached.add(plan.steps.last_items(2).map(verb_of).join(" and "))
      }
    })
  }

  expect reached.has_all(Set.of([
    "deposit",
    "sell",
    "sell pledged",
    "sell and sell pledged",
    "sell and deposit",
    "sell pledged and deposit",
  ]))
}
