// The command's input: a JSON object on each line, for a close or for a client's action.
import json { Json }
import time { Date }
import ./margin/actions { Action }
import ./margin/portfolio { Prices }

pub data Entry { date: Date, event: Event }
pub type Event = close(Prices) | action(client: Text, action: Action)

data CloseLine is Json { date: Date, close: Prices }
data ActionLine is Json { date: Date, client: Client, action: Action }
type Client = Text where not it.is_blank(), "can't be blank"

// Reads strictly, since a misspelled or repeated name could otherwise lose a price or a deposit.
pub fn Entry.parse(line: [u8]) -> Entry {
  if json.parse(line).root().get("close") is not none {
    found = json.decode_strict<CloseLine>(line)
    Entry { date: found.date, event: :close(found.close) }
  } else {
    found = json.decode_strict<ActionLine>(line)
    Entry { date: found.date, event: :action(found.client, found.action) }
  }
}
