// The command's input: a JSON object on each line, for a close, a halt, a resume or a client's
// action.
import json { Json }
import system
import time { Date }
import ./margin/actions { Action }
import ./margin/portfolio { Prices }

pub data Entry { date: Date, event: Event }

pub type Event =
  | close(Prices)
  | halt(symbol: Text)
  | resume(symbol: Text)
  | action(client: Text, action: Action)

data CloseLine is Json { date: Date, close: Prices }
data HaltLine is Json { date: Date, halt: Text }
data ResumeLine is Json { date: Date, resume: Text }
data ActionLine is Json { date: Date, client: Client, action: Action }
type Client = Text where not it.is_blank(), "can't be blank"

// Reads strictly, since a misspelled or repeated name could otherwise lose a price or a deposit.
pub fn Entry.parse(line: [u8]) -> Entry {
  document = json.parse(line)
  if document.root().get("close") is not none {
    found = decode_line<CloseLine>(line)
    Entry { date: found.date, event: :close(found.close) }
  } else if document.root().get("halt") is not none {
    found = decode_line<HaltLine>(line)
    Entry { date: found.date, event: :halt(found.halt) }
  } else if document.root().get("resume") is not none {
    found = decode_line<ResumeLine>(line)
    Entry { date: found.date, event: :resume(found.resume) }
  } else {
    found = decode_line<ActionLine>(line)
    Entry { date: found.date, event: :action(found.client, found.action) }
  }
}

// The decoder counts lines in the text that it's given, so it would call every line the first.
fn decode_line<T: Json + Owned>(line: [u8]) -> T {
  json.decode_strict<T>(line) catch e {
    fail json.Error { ..e, reason: system.unquoted_line("{e.reason}".trim_prefix("line 1: ")) }
  }
}
