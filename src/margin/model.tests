// A slow, plain model of one account, which calls none of the library's functions. Where the
// library works lateness out from a call's history, this counts it as each day begins.
import time { Date }
import ./actions { Action, Refusal, Trade }
import ./calls { Credit, Status }
import ./money { Price }
import ./policy { Policy }

pub data Debt { number: Int, owed: Int, due: Date, forced_selling_from: Date }

pub type News = opened(Debt) | canceled(List<Debt>)

pub data Receipt { credits: List<Credit>, repaid: List<Debt> }

pub data Model {
  policy: Policy,
  today: Date,
  prices: Map<Text, Int> = Map(),  // In ten-thousandths of a yen.
  halted: List<Text> = [],         // Each halt is kept until its security resumes.
  cash: Int = 0,
  positions: Map<Text, Int> = Map(),
  pledged: Map<Text, Int> = Map(),
  trades: List<Trade> = [],  // Each is kept until a close gives its security a price.
  debts: List<Debt> = [],
  statuses: List<Status> = [],  // Of every call that the client has had.
  missed: List<Date> = [],
  restricted_days_left: Int = 0,
}

fn tomorrow(date: Date) -> Date { Date.from_day_number(date.day_number() + 1) }

fn Model.business_day(self, after: Date, count: Int) -> Date {
  if count == 0 { return after }
  next = tomorrow(after)
  is_closed = next.weekday() > 5 or @policy.holidays.has(next)
  @business_day(next, if is_closed { count } else { count - 1 })
}

pub fn Model.missing(self, ratio: Int) -> Int {
  var held = 0, pledged = 0
  for symbol, shares in @positions { held += shares * @prices[symbol] / 10_000 }
  for symbol, shares in @pledged {
    kept = 10_000 - @policy.collateral_discounts[symbol].units
    pledged += shares * @prices[symbol] / 10_000 * kept / 10_000
  }

  (held * ratio).ceil_div(10_000) - (@cash + held + pledged)
}

pub fn Model.is_restricted(self) -> Bool {
  @restricted_days_left > 0 or @debts.any(debt => debt.due < @today)
}

pub fn Model.recent_late_calls(self) -> Int {
  @missed.count(due => due.day_number() + @policy.restriction.within_days > @today.day_number())
}

pub fn Model.next_day(edit self) {
  @restricted_days_left -= 1
  for _ in 0..@debts.count(debt => debt.due == @today) {
    @missed.push(@today)
    if @recent_late_calls() >= @policy.restriction.late_calls {
      @restricted_days_left = @policy.restriction.lasts_days
    }
  }

  @today = tomorrow(@today)
}

pub fn Model.close(edit self, closing: Map<Text, Price>) -> News? {
  for symbol, price in closing { @prices[symbol] = price.units }
  @trades.retain(trade => not closing.has(trade.symbol))
  shortfall = @missing(@policy.restore_ratio.units)
  if shortfall <= 0 and @policy.recovery_cancels_calls and @debts.size > 0 {
    for debt in @debts { @statuses[debt.number - 1] = :canceled(@today) }
    return :canceled(replace(edit @debts, []))
  }

  owed = shortfall - @debts.sum(debt => debt.owed)
  if @missing(@policy.maintenance_ratio.units) <= 0 or owed <= 0 { return none }

  var days: Int = @policy.days_to_meet
  if @policy.urgent is some(rule) and @missing(rule.below_ratio.units) > 0 {
    days = min(days, rule.days_to_meet)
  }

  @statuses.push(:open)
  debt = Debt {
    number: @statuses.size,
    owed,
    due: @business_day(@today, days),
    forced_selling_from: @business_day(@today, days + @policy.days_to_forced_selling),
  }

  @debts.push(debt)
  :opened(debt)
}

pub fn Model.act(edit self, action: Action) -> Receipt {
  var next = self
  next.settle(action)
  if @refusal(action, next) is some(refusal) { fail refusal }

  var credits = List<Credit>()
  var left = @earned(action, next)
  while left > 0 and next.debts.size > 0 {
    Debt { number, owed, .. } = next.debts[0]
    paid = min(left, owed)
    credits.push(Credit { call: number, yen: paid, still_owed: owed - paid })
    if paid == owed { next.statuses[number - 1] = :met(@today) }
    left -= paid
    next.debts[0].owed -= paid
    next.debts.retain(debt => debt.owed > 0)
  }

  var repaid = List<Debt>()
  if action is :deposit(_) | :sell(_) | :sell_pledged(_) and next.cash >= 0 {
    repaid = replace(edit next.debts, [])
    for debt in repaid { next.statuses[debt.number - 1] = :repaid(@today) }
  }

  self = next
  Receipt { credits, repaid }
}

// Whatever a recovery has left the calls asking for beyond the shortfall absorbs a sale's loss.
fn Model.earned(self, action: Action, take next: Model) -> Int {
  ratio = @policy.restore_ratio.units
  at_close = @missing(ratio) - next.missing(ratio)
  :sell(trade) | :sell_pledged(trade) = action else return at_close
  if trade.price.units >= @prices[trade.symbol] { return at_close }

  var unsold = copy self
  unsold.prices[trade.symbol] = trade.price.units
  next.prices[trade.symbol] = trade.price.units
  loss = unsold.missing(ratio) - next.missing(ratio) - at_close
  recovered = @debts.sum(debt => debt.owed) - @missing(ratio)
  at_close + max(min(loss, recovered), 0)
}

fn Model.refusal(self, action: Action, take next: Model) -> Refusal? {
  if action is :buy(trade) | :sell(trade) | :sell_pledged(trade) and @halted.has(trade.symbol) {
    return :halted
  }

  adds_risk = action is :buy(_) | :withdraw(_) | :release(_)
  if action is :buy(_) and @is_restricted() { return :restricted }
  if adds_risk and @debts.size > 0 { return :call_is_open }
  if (next.positions.values() + next.pledged.values()).any(n => n < 0) { return :too_few_shares }
  if action is :pledge(lot) and not @policy.collateral_discounts.has(lot.symbol) {
    return :not_collateral
  }

  if not adds_risk { return none }
  for symbol, edit price in next.prices {
    for trade in next.trades {
      if trade.symbol == symbol { price = min(price, trade.price.units) }
    }
  }

  if next.missing(@policy.initial_ratio.units) > 0 { :below_initial_ratio } else { none }
}

fn Model.settle(edit self, action: Action) {
  match action {
    :deposit(yen) => @cash += yen
    :withdraw(yen) => @cash -= yen
    :pledge(lot) => @pledged.get_or_insert(lot.symbol, 0) += lot.shares
    :release(lot) => @pledged.get_or_insert(lot.symbol, 0) -= lot.shares
    :buy(trade) => @positions.get_or_insert(trade.symbol, 0) += trade.shares
    :sell(trade) => @positions.get_or_insert(trade.symbol, 0) -= trade.shares
    :sell_pledged(trade) => @pledged.get_or_insert(trade.symbol, 0) -= trade.shares
  }

  if action is :buy(trade) {
    @cash -= trade.shares * trade.price.units / 10_000
    @trades.push(trade)
  }

  if action is :sell(trade) | :sell_pledged(trade) {
    @cash += trade.shares * trade.price.units / 10_000
    @trades.push(trade)
  }
}
