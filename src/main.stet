// The command that drives the library in margin/.
import cli
import io
import json
import system
import time { Date }
import ./journal { InvalidLine, each_entry }
import ./margin/policy { Policy }
import ./replay { Replay }

// Replays a journal of prices and client actions, and reports the open margin calls.
data Options {
  policy: cli.File,    // ratios, discounts and deadlines, as JSON
  journal: cli.File?,  // JSON lines (default: standard input)
  on: Date?,           // the day to report on (default: the journal's last)
  sales: Bool,         // print what to sell, in place of the accounts
}

Options is cli.Cli { policy as "POLICY", journal as "JOURNAL", on as "--on DATE" }

data InvalidPolicy { reason: Text }

fn read_and_replay(options: Options) -> Replay {
  policy_json = io.read(options.policy.path())
  policy = json.decode_strict<Policy>(policy_json) catch e { fail InvalidPolicy { reason: "{e}" } }

  var replay = Replay(policy, options.on)
  input = io.reader_or_stdin(options.journal?.path())
  each_entry(input, (entry, line_number) => replay.add(entry, line_number))
  replay
}

fn reject(message: Str) -> u8 {
  io.report(2, "margin-calls: {system.unquoted_line(message)}")
}

fn main() -> u8 {
  options = cli.read<Options>("margin-calls") catch e { return cli.report(e) }
  var replay = read_and_replay(options) catch e {
    return match e {
      InvalidPolicy(invalid) => reject("policy: {invalid.reason}")
      InvalidLine(invalid) => reject("journal line {invalid.line_number}: {invalid.reason}")
      io.Error(reason) => io.report(2, "margin-calls: {reason}")
    }
  }

  io.with_stdout(
    print => replay.print_report(if options.sales { :sales } else { :accounts }, print)
  ) catch e {
    return io.report(3, "margin-calls: the output is incomplete: {e}")
  }

  if replay.has_refusals { 1 } else { 0 }
}
