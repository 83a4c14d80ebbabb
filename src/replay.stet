// Runs a journal through a book, and collects what the command will print.
import printf { replace_control_chars }
import time { Date }
import ./journal { Entry }
import ./margin/account { Outcome }
import ./margin/actions { Action }
import ./margin/book { Book, Problem }
import ./margin/plans { each_plan }
import ./margin/policy { Policy }
import ./margin/portfolio { Prices }
import ./margin/report { each_statement }
import ./wording {
  action_text, change_lines, credit_text, halted_text, plan_text, repaid_text, statement_text,
}

const first_date = Date { year: 0, month: 1, day: 1 }

pub type Replay {
  book: Book,
  report_date: Date?,  // Entries after this are checked, but not applied.
  latest_entry: Date? = none,
  pending_close: PendingClose? = none,
  log: Text = "",
  pub readonly has_refusals: Bool = false,
}

// The prices of the close lines so far, which the next line may still add to or correct.
data PendingClose { prices: Prices, last_line: Int }

pub data InvalidLine { line_number: Int, reason: Text }

pub fn Replay.new(take policy: Policy, report_date: Date?) -> Replay {
  Replay { book: Book(policy, first_date), report_date }
}

// Call `finish_close` after the last entry.
pub fn Replay.add(edit self, entry: Entry, line_number: Int) {
  if entry.date != @book.today or entry.event is :action(_, _) { @finish_close() }
  if @latest_entry is some(latest) and entry.date < latest {
    fail InvalidLine { line_number, reason: "{Problem.date_is_before(latest)}" }
  }

  @latest_entry = entry.date
  if @report_date is some(last) and entry.date > last { return }

  @book.advance_to(entry.date) catch _ { panic("the entries are in order") }
  match entry.event {
    :close(quotes) => {
      var pending = @pending_close.take() else PendingClose { prices: Map(), last_line: 0 }
      for symbol, price in quotes { pending.prices[symbol] = price }
      pending.last_line = line_number
      @pending_close = pending
    }
    :halt(symbol) => @book.halt(symbol)
    :resume(symbol) => @book.resume(symbol)
    :action(client, action) => @act(client, action)
  }
}

// Gives the book the close lines since the last action or change of date, as one close.
pub fn Replay.finish_close(edit self) {
  pending = @pending_close.take() else return
  notices = @book.close(pending.prices) catch problem {
    fail InvalidLine { line_number: pending.last_line, reason: "{problem}" }
  }

  for notice in notices {
    for line in change_lines(notice.change) { @note(notice.client, line) }
  }
}

// A refusal is a decision about one client, so the rest of the journal still runs.
fn Replay.act(edit self, client: Str, action: Action) {
  Outcome { credits, repaid } = @book.act(client, action) catch refusal {
    @has_refusals = true
    return @note(client, "REFUSED to {action_text(action)}: {refusal.message}")
  }

  if not credits.is_empty() {
    @note(client, "{action_text(action)}: {credits.map(credit_text).join(", ")}")
  }

  for call in repaid { @note(client, repaid_text(call)) }
}

fn Replay.note(edit self, client: Str, message: Str) {
  @log += "{@book.today} {replace_control_chars(client)}: {message}\n"
}

pub type Report = accounts | sales

// Prints what happened to the calls, and then every client's statement or plans.
pub fn Replay.print_report<E>(edit self, report: Report, print: fn([u8]) fails E) {
  require @pending_close is none

  date = @report_date else @latest_entry else return print("The journal is empty.\n")
  @book.advance_to(date) catch _ { panic("no entry after the report's date is applied") }
  print(@log)
  if not @log.is_empty() { print("\n") }
  match report {
    :accounts => {
      print("Accounts on {date}\n{halted_text(@book.halted)}")
      each_statement(@book, statement => print(statement_text(statement)))
    }
    :sales => {
      print("Sales on {date}\n{halted_text(@book.halted)}")
      each_plan(@book, plan => print(plan_text(plan)))
    }
  }
}
