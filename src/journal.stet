// The command's input: a JSON object on each line, for a close, a halt, a resume or a client's
// action.
import io
import json { Json }
import system
import time { Date }
import ./margin/actions { Action }
import ./margin/book { Problem }
import ./margin/portfolio { Prices }

pub data Entry { date: Date, event: Event }

pub type Event =
  | close(Prices)
  | halt(symbol: Text)
  | resume(symbol: Text)
  | action(client: Text, action: Action)

pub data InvalidLine { line_number: Int, reason: Text }

// Passes on each entry with its line's number, in order of date. Close lines of one date, with no
// client's line between them, are one entry, which has the number of the last. A halt or a resume
// among them is passed on first, since it has no bearing on a close.
pub fn each_entry<E>(take input: io.Reader, visit: fn(Entry, Int) fails E) {
  var line_number = 0, latest: Date? = none, close: PendingClose? = none
  input.each_line(line => {
    line_number += 1
    if line.trim().is_empty() { return }
    entry = read_entry(line, line_number, latest) catch invalid {
      finish(edit close, visit)  // If the close fails too, it's the earlier error.
      fail invalid
    }

    if entry.date != latest or entry.event is :action(_, _) { finish(edit close, visit) }
    latest = entry.date
    if entry.event is :close(prices) {
      gather(edit close, entry.date, prices, line_number)
    } else {
      visit(entry, line_number)
    }
  })

  finish(edit close, visit)
}

// A book checks the order of dates too, but it never sees the entries after the report's date. One
// of those could hide a backdated line from it.
fn read_entry(line: [u8], line_number: Int, latest: Date?) -> Entry {
  entry = Entry.parse(line) catch e { fail InvalidLine { line_number, reason: "{e}" } }
  if latest is some(date) and entry.date < date {
    fail InvalidLine { line_number, reason: "{Problem.date_is_before(date)}" }
  }

  entry
}

// The close lines so far, which the next line may still add to or correct.
data PendingClose { date: Date, prices: Prices, last_line: Int }

fn gather(edit close: PendingClose?, date: Date, take prices: Prices, line_number: Int) {
  if edit close is some(pending) {
    for symbol, price in prices { pending.prices[symbol] = price }
    pending.last_line = line_number
  } else {
    close = PendingClose { date, prices, last_line: line_number }
  }
}

fn finish<E>(edit close: PendingClose?, visit: fn(Entry, Int) fails E) {
  PendingClose { date, prices, last_line } = close.take() else return
  visit(Entry { date, event: :close(prices) }, last_line)
}

data CloseLine is Json { date: Date, close: Prices }
data HaltLine is Json { date: Date, halt: Text }
data ResumeLine is Json { date: Date, resume: Text }
data ActionLine is Json { date: Date, client: Client, action: Action }
type Client = Text where not it.is_blank(), "can't be blank"

fn Entry.parse(line: [u8]) -> Entry {
  match kind_of(json.parse(line).root()) {
    :close => read_as<CloseLine>(line, found => (found.date, :close(found.close)))
    :halt => read_as<HaltLine>(line, found => (found.date, :halt(found.halt)))
    :resume => read_as<ResumeLine>(line, found => (found.date, :resume(found.resume)))
    :action => read_as<ActionLine>(line, found => (found.date, :action(found.client, found.action)))
  }
}

type Kind = close | halt | resume | action

// The names are written out, since a loop over them is slower.
fn kind_of(line: json.Node) -> Kind {
  if line.get("close") is not none { return :close }
  if line.get("halt") is not none { return :halt }
  if line.get("resume") is not none { return :resume }
  :action
}

// Reads strictly, since a misspelled or repeated name could otherwise lose a price or a deposit.
fn read_as<T: Json + Owned>(line: [u8], parts_of: fn(take T) -> (Date, Event)) -> Entry {
  found = json.decode_strict<T>(line) catch e {
    // The decoder counts lines in the text that it's given, so it would call every line the first.
    fail json.Error { ..e, reason: system.unquoted_line("{e.reason}".trim_prefix("line 1: ")) }
  }

  (date, event) = parts_of(found)
  Entry { date, event }
}
