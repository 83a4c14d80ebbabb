// The text that the command prints.
import printf { replace_control_chars }
import ./margin/account { Change }
import ./margin/actions { Action, Trade }
import ./margin/calls { Call, Credit }
import ./margin/plans { Plan }
import ./margin/report { OpenCall, Statement }
import ./margin/restrictions { Standing }

fn yen(amount: Int) -> Text { "{amount.with_commas()} yen" }

fn shares_of(shares: Int, symbol: Str) -> Text {
  "{shares.with_commas()} x {replace_control_chars(symbol)}"
}

fn trade_text(trade: Trade) -> Text {
  price = trade.price.text().without_trailing_zeros().with_commas()
  "{shares_of(trade.shares, trade.symbol)} at {price}"
}

pub fn action_text(action: Action) -> Text {
  match action {
    :deposit(amount) => "deposit {yen(amount)}"
    :withdraw(amount) => "withdraw {yen(amount)}"
    :pledge(lot) => "pledge {shares_of(lot.shares, lot.symbol)}"
    :release(lot) => "release {shares_of(lot.shares, lot.symbol)}"
    :buy(trade) => "buy {trade_text(trade)}"
    :sell(trade) => "sell {trade_text(trade)}"
    :sell_pledged(trade) => "sell pledged {trade_text(trade)}"
  }
}

pub fn credit_text(credit: Credit) -> Text {
  outcome = if credit.still_owed == 0 { "met" } else { "{yen(credit.still_owed)} left" }
  "{yen(credit.yen)} to call {credit.call} ({outcome})"
}

pub fn repaid_text(call: Call) -> Text {
  "call {call.number} ended by repayment, with {yen(call.owed())} unmet"
}

pub fn change_lines(change: Change) -> List<Text> {
  match change {
    :opened(call) => ["call {call.number} opened for {yen(call.demanded)}, due {call.deadline.due}"]
    :canceled(calls) =>
      calls.map(call => "call {call.number} canceled by recovery, with {yen(call.owed())} unmet")
  }
}

// The line under a report's heading, or nothing if no security is halted.
pub fn halted_text(halted: Set<Text>) -> Text {
  if halted.is_empty() { return "" }
  "Halted: {replace_control_chars(halted.keys().sorted().join(", "))}\n"
}

pub fn statement_text(statement: Statement) -> Text {
  Statement { client, valuation, standing, open_calls } = statement
  var text = "{replace_control_chars(client)}: {standing_text(standing)}\n"
  text += "  collateral {yen(valuation.collateral())}, positions {yen(valuation.positions)}\n"
  if standing.recent_late_calls > 0 {
    text += "  recent late calls: {standing.recent_late_calls}\n"
  }

  for open in open_calls { text += open_call_text(open) }
  text
}

fn standing_text(standing: Standing) -> Text {
  match (standing.has_overdue_call, standing.restricted_through) {
    (false, none) => "not restricted"
    (true, none) => "RESTRICTED while a call is overdue"
    (false, some(last)) => "RESTRICTED through {last}"
    (true, some(last)) => "RESTRICTED while a call is overdue, and at least through {last}"
  }
}

fn open_call_text(open: OpenCall) -> Text {
  call = open.call
  overdue = if open.is_overdue { ", OVERDUE" } else { "" }
  selling = if open.may_force_sale { "ALLOWED since" } else { "may begin" }
  older = if open.needed > call.owed() { " and the older calls" } else { "" }

  var text =
    "  call {call.number} of {call.opened}: {yen(call.owed())} left of {yen(call.demanded)}"
  text += ", due {call.deadline.due}{overdue}\n"
  text += "    forced selling {selling} {call.deadline.forced_selling_from}\n"
  text += "    to meet it{older}, do one of these:\n"
  for way in open.ways { text += "      {way.map(action_text).join(" and ")}\n" }
  text
}

pub fn plan_text(plan: Plan) -> Text {
  kind = if plan.is_forced { "FORCED" } else { "voluntary" }
  var text = "{replace_control_chars(plan.client)}: {kind} sales for {yen(plan.needed)}"
  text += ", through call {plan.through_call}\n"
  for step in plan.steps { text += "  {action_text(step)}\n" }
  text
}
