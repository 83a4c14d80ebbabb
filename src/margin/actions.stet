// What a client can do, and why it may be refused.
import json { Json }
import ./money { PositiveShares, PositiveYen, Price }

pub data Lot { symbol: Text, shares: PositiveShares }
pub data Trade { symbol: Text, shares: PositiveShares, price: Price }

pub type Action =
  | deposit(PositiveYen)
  | withdraw(PositiveYen)
  | pledge(Lot)   // Deposits securities as collateral.
  | release(Lot)  // Withdraws pledged securities.
  | buy(Trade)
  | sell(Trade)
  | sell_pledged(Trade)

pub Action is Json

// Deposits and sales count toward calls. Every other action adds to the firm's risk.
pub fn Action.meets_calls(self) -> Bool {
  match self {
    :deposit(_) | :pledge(_) | :sell(_) | :sell_pledged(_) => true
    :withdraw(_) | :release(_) | :buy(_) => false
  }
}

// The security that the action moves, if it isn't just cash.
pub fn Action.symbol(self) -> Str? {
  match self {
    :pledge(lot) | :release(lot) => lot.symbol
    :buy(trade) | :sell(trade) | :sell_pledged(trade) => trade.symbol
    :deposit(_) | :withdraw(_) => none
  }
}

// The purchase or the sale, if the action is one.
pub fn Action.trade(self) -> read Trade? {
  match self {
    :buy(trade) | :sell(trade) | :sell_pledged(trade) => trade
    :deposit(_) | :withdraw(_) | :pledge(_) | :release(_) => none
  }
}

// The action is a purchase or a sale of one of these securities.
pub spec fn trades_any(action: Action, symbols: Set<Text>) -> Bool {
  match action {
    :buy(trade) | :sell(trade) | :sell_pledged(trade) => symbols.has(trade.symbol)
    :deposit(_) | :withdraw(_) | :pledge(_) | :release(_) => false
  }
}

pub spec fn trade_none(actions: [Action], symbols: Set<Text>) -> Bool {
  every action in actions { not trades_any(action, symbols) }
}

pub table Refusal     | message: Str {
  halted              | "trading in the security is halted"
  restricted          | "trading is restricted"
  call_is_open        | "a call is open"
  below_initial_ratio | "it would leave the account below the initial ratio"
  too_few_shares      | "the account has too few shares"
  no_price            | "the security has no closing price yet"
  not_collateral      | "the security isn't accepted as collateral"
  too_large           | "an amount would be above 10^18 yen"
}
