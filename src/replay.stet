// Runs a journal through a book, and collects what the command will print.
import printf { replace_control_chars }
import time { Date }
import ./journal { Entry, InvalidLine }
import ./margin/account { Outcome }
import ./margin/actions { Action }
import ./margin/book { Book }
import ./margin/plans { each_plan }
import ./margin/policy { Policy }
import ./margin/portfolio { Prices }
import ./margin/report { each_statement }
import ./wording {
  action_text, change_lines, credit_text, halted_text, plan_text, repaid_text, statement_text,
}

// A book needs a date before the first entry is read, and can't go back. No entry is before this.
const earliest_date = Date { year: 0, month: 1, day: 1 }

pub type Replay {
  book: Book,
  report_date: Date?,  // Entries after this aren't applied.
  latest_entry: Date? = none,
  log: Text = "",
  pub readonly has_refusals: Bool = false,
}

pub fn Replay.new(take policy: Policy, report_date: Date?) -> Replay {
  Replay { book: Book(policy, earliest_date), report_date }
}

// Takes the entries in the order that `journal.each_entry` gives them.
pub fn Replay.add(edit self, entry: Entry, line_number: Int) {
  @latest_entry = entry.date
  if @report_date is some(last) and entry.date > last { return }

  @book.advance_to(entry.date) catch _ { panic("the entries are in order") }
  match entry.event {
    :close(prices) => @close(prices, line_number)
    :halt(symbol) => @book.halt(symbol)
    :resume(symbol) => @book.resume(symbol)
    :action(client, action) => @act(client, action)
  }
}

fn Replay.close(edit self, prices: Prices, line_number: Int) {
  notices = @book.close(prices) catch problem {
    fail InvalidLine { line_number, reason: "{problem}" }
  }

  for notice in notices {
    for line in change_lines(notice.change) { @note(notice.client, line) }
  }
}

// A refusal is a decision about one client, so the rest of the journal still runs.
fn Replay.act(edit self, client: Str, action: Action) {
  Outcome { credits, repaid } = @book.act(client, action) catch refusal {
    @has_refusals = true
    return @note(client, "REFUSED to {action_text(action)}: {refusal.message}")
  }

  if not credits.is_empty() {
    @note(client, "{action_text(action)}: {credits.map(credit_text).join(", ")}")
  }

  for call in repaid { @note(client, repaid_text(call)) }
}

fn Replay.note(edit self, client: Str, message: Str) {
  @log += "{@book.today} {replace_control_chars(client)}: {message}\n"
}

pub type Report = accounts | sales

// Prints what happened to the calls, and then every client's statement or plans.
pub fn Replay.print_report<E>(edit self, report: Report, print: fn([u8]) fails E) {
  date = @report_date else @latest_entry else return print("The journal is empty.\n")
  @book.advance_to(date) catch _ { panic("no entry after the report's date is applied") }
  print(@log)
  if not @log.is_empty() { print("\n") }
  match report {
    :accounts => {
      print("Accounts on {date}\n{halted_text(@book.halted)}")
      each_statement(@book, statement => print(statement_text(statement)))
    }
    :sales => {
      print("Sales on {date}\n{halted_text(@book.halted)}")
      each_plan(@book, plan => print(plan_text(plan)))
    }
  }
}
