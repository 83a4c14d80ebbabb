// Runs the real main on a simulated machine, and writes the journals and policies that it's given.
import json
import server/scenarios { CommandResult, run_command, write_file }
import ../main
import ../margin/actions { Action }
import ../margin/samples { trade }

const sample_policy_json: [u8] = embed "../../sample/policy.json"
const sample_journal: [u8] = embed "../../sample/journal.jsonl"

// The journal's lines are standard input. `options` may name the file sample.jsonl in their place.
pub fn run(journal: [Text], options: Str = "", policy: [u8] = sample_policy_json) -> CommandResult {
  var result = CommandResult {}
  scenarios.run(main.main, autostart: false, () => {
    write_file("policy", policy)
    write_file("sample.jsonl", sample_journal)
    result = run_command("policy {options}", input: journal.join("\n"))
  })

  result
}

// The sample policy, with these JSON members added or put in place of its own.
pub fn policy_with(settings: Str) -> Text {
  var policy = json.decode<Map<Text, json.RawJson>>(sample_policy_json)
  for name, value in json.decode<Map<Text, json.RawJson>>("\{{settings}}") { policy[name] = value }
  json.encode(policy)
}

pub fn printed(exit_code: u8, report: Str) -> CommandResult {
  CommandResult { exit_code, stdout: "{report}\n" }
}

pub fn rejected(message: Str) -> CommandResult {
  CommandResult { exit_code: 2, stderr: "margin-calls: {message}\n" }
}

pub const below_initial = "it would leave the account below the initial ratio"

// Each line is for a day in January 2027. The 4th is a Monday, and the 11th a holiday.
fn line(day: Int, members: Str) -> Text { "\{\"date\":\"2027-01-{day.zero_pad(2)}\",{members}}" }

pub fn close_line(day: Int, prices: Str) -> Text { line(day, "\"close\":\{{prices}}") }
pub fn halt_line(day: Int, symbol: Str) -> Text { line(day, "\"halt\":\"{symbol}\"") }
pub fn resume_line(day: Int, symbol: Str) -> Text { line(day, "\"resume\":\"{symbol}\"") }

pub fn action_line(day: Int, client: Str, action: Action) -> Text {
  line(day, "\"client\":\"{client}\",\"action\":{json.encode(action)}")
}

// The sample journal, with more lines at its end.
pub fn after_sample(lines: [Text]) -> List<Text> {
  sample_journal.utf8_lossy().lines().map(text => copy text) + lines
}

// A journal that begins with a close of AUTO at 1,000 and BANK at 500.
pub fn after_close(lines: [Text]) -> List<Text> {
  [close_line(4, `"AUTO":1000,"BANK":500`)] + lines
}

// A journal that begins with Ann borrowing 600,000 yen for 1,000 shares of AUTO.
pub fn after_purchase(lines: [Text]) -> List<Text> {
  [
    close_line(4, `"AUTO":1000,"BANK":500,"CHIP":2000`),
    action_line(4, "ann", :deposit(400_000)),
    action_line(4, "ann", :buy(trade("AUTO", 1000, 1000))),
  ] + lines
}
