// A slow, plain model of a plan, which tries every sale in the model of an account.
import ./actions { Action, Trade }
import ./model { Debt, Model }
import ./plans { Plan }
import ./policy { Policy }
import ./portfolio { Portfolio, Prices }
import ./money { Price }
import ./samples { january }

pub fn slow_plans(client: Str, model: Model) -> List<Plan> {
  var found = List<Plan>(), forced = 0
  for debt in model.debts {
    if debt.forced_selling_from <= model.today { forced = debt.number }
  }

  if forced > 0 { found.push(slow_plan(client, true, forced, model)) }
  if model.debts.any(debt => debt.number > forced) {
    found.push(slow_plan(client, false, model.debts[model.debts.size - 1].number, model))
  }

  found
}

fn slow_plan(client: Str, is_forced: Bool, number: Int, model: Model) -> Plan {
  needed = model.debts.filter(debt => debt.number <= number).sum(debt => debt.owed)
  Plan { client, is_forced, through_call: number, needed, steps: slow_steps_through(number, model) }
}

// The steps for a client who has this portfolio, and one call for `needed`.
pub fn slow_steps(
  needed: Int,
  portfolio: Portfolio,
  prices: Prices,
  policy: Policy,
  halted: Set<Text>,
) -> List<Action> {
  var model = Model {
    policy,
    today: january(4),
    halted: halted.keys(),
    cash: portfolio.cash,
    debts: [Debt { number: 1, owed: needed, due: january(5), forced_selling_from: january(6) }],
    statuses: [:open],
  }

  for symbol, price in prices { model.prices[symbol] = price.units }
  for symbol, shares in portfolio.positions { model.positions[symbol] = shares }
  for symbol, shares in portfolio.pledged { model.pledged[symbol] = shares }
  slow_steps_through(1, model)
}

// The steps that meet or end the call with this number.
fn slow_steps_through(number: Int, take model: Model) -> List<Action> {
  var steps = List<Action>()
  while model.debts.any(debt => debt.number == number) {
    step = next_step(number, model)
    _ = model.act(step) catch _ { panic("the model refused its own step") }
    steps.push(step)
  }

  steps
}

fn is_enough(action: Action, number: Int, take model: Model) -> Bool {
  _ = model.act(action) catch _ { panic("the model refused its own step") }
  not model.debts.any(debt => debt.number == number)
}

fn next_step(number: Int, model: Model) -> Action {
  has_positions =
    model.positions.any((symbol, shares) => shares > 0 and not model.halted.has(symbol))
  holdings = if has_positions { model.positions } else { model.pledged }
  var cheapest: Action? = none, fewest_yen = Int.max_value()
  var largest: Action? = none, most_yen = -1
  for symbol in holdings.keys().sorted() {
    if model.halted.has(symbol) { continue }
    board_lot = model.policy.board_lot_by_symbol.get(symbol) else model.policy.board_lot
    for shares in 1..=holdings[symbol] {
      is_whole = shares == holdings[symbol]
      if shares % board_lot != 0 and not is_whole { continue }

      trade = Trade { symbol, shares, price: Price.units(model.prices[symbol]) }
      sale: Action = if has_positions { :sell(trade) } else { :sell_pledged(trade) }
      yen = shares * model.prices[symbol] / 10_000
      if yen < fewest_yen and is_enough(sale, number, model) {
        cheapest = sale
        fewest_yen = yen
      }

      if is_whole and yen > most_yen {
        largest = sale
        most_yen = yen
      }
    }
  }

  cheapest else largest else least_deposit(number, model)
}

fn least_deposit(number: Int, model: Model) -> Action {
  var yen = model.debts.sum(debt => debt.owed)
  for less in [1_000_000, 10_000, 100, 1] {
    while yen > less and is_enough(:deposit(yen - less), number, model) { yen -= less }
  }

  :deposit(yen)
}
