// The command's options, exit codes and errors. The tests in command_tests/ run it on each rule.
import server/scenarios { CommandResult }
import ./command_tests/runner { action_line, after_close, after_sample, policy_with, rejected, run }

const readme: [u8] = embed "../README.md"
const sample_report: [u8] = embed "../sample/report.txt"

test "the sample" with scenarios {
  expect run([], "sample.jsonl") == CommandResult { stdout: sample_report.utf8_lossy() }
  expect run(after_sample(["", " "])) == run([], "sample.jsonl")
}

fn readme_between(start: Str, end: Str) -> Text {
  text = readme.utf8_lossy()
  rest = text.cut_text(start).1 else panic("README.md has the example")
  rest.cut_text(end).0
}

test "README.md's first report is what its journal gives" with scenarios {
  journal = readme_between("tmp/main sample/policy.json <<'END'\n", "END\n")
  expect run([journal]) == CommandResult { stdout: readme_between("```text\n", "```") }
}

test "a report for a later day shows what has become overdue" with scenarios {
  report = run([], "sample.jsonl --on 2027-01-12").stdout
  expect report.contains("RESTRICTED while a call is overdue, and at least through 2027-04-08\n")
  expect report.contains("due 2027-01-08, OVERDUE\n    forced selling ALLOWED since 2027-01-12\n")
}

test "a report for an earlier day leaves out what came after it" with scenarios {
  report = run([], "sample.jsonl --on 2027-01-06").stdout
  expect report.contains("and the older calls, do one of these:\n      deposit 110,000 yen\n")
  expect not report.contains("BANK")
}

test "a refusal is reported, and the journal goes on" with scenarios {
  result = run(after_sample([
    `{"date":"2027-01-08","client":"ann","action":{"withdraw":5}}`,
    `{"date":"2027-01-08","client":"ann","action":{"deposit":20000}}`,
  ]))
  expect result.exit_code == 1
  expect result.stdout.contains("2027-01-08 ann: REFUSED to withdraw 5 yen: a call is open\n")
  expect result.stdout.contains("20,000 yen to call 2 (met)\n")
}

test "an empty journal" with scenarios {
  expect run([]) == CommandResult { stdout: "The journal is empty.\n" }
  expect run(["", "", ""]) == CommandResult { stdout: "The journal is empty.\n" }
}

test "an entry out of order stops the run, even past the report's date" with scenarios {
  backdated = `{"date":"2027-01-06","client":"ann","action":{"deposit":5}}`
  options = each("", "--on 2027-01-06")
  expect run(after_sample([backdated]), options)
    == rejected("journal line 10: the date is before 2027-01-08")
}

test "input that can't be used prints no report" with scenarios {
  expect run([], "x") == rejected(`"x": no such file or folder`)
  expect run(after_sample([`{"date":"2027-01-08","client":"ann","action":{"deposit":0}}`]))
    == rejected(`journal line 10: "action.deposit": must be 1 to 1000000000000000000`)
  expect run([], "sample.jsonl", policy_with(`"restore_ratio": 0.2`))
    == rejected("policy: must have maintenance_ratio <= restore_ratio <= initial_ratio")
}

test "an error names the journal's line alone" with scenarios {
  (members, message) = each(
    (`"acton":{"deposit":1000}`, "acton isn't allowed here. Did you mean action?"),
    (
      `"action":{"buy":{"symbol":"AUTO","shars":1,"price":1}}`,
      `"action.buy": shars isn't allowed here. Did you mean shares?`,
    ),
    (`"action":{"deposit":1},"line 1: x":1`, "the name at column 60 isn't allowed here"),
  )
  line = `{"date":"2027-01-05","client":"ann",` + members + "}"
  expect run(after_close([action_line(5, "ann", :deposit(1000)), line]))
    == rejected("journal line 3: {message}")
}

test "an error in the policy names the policy's own line" with scenarios {
  policy = """
    \{
      "maintenance_ratio": 0.25, "restore_ratio": 0.3, "initial_ratio": 0.4,
      "days_to_meet": 2, "days_to_forced_selling": 1,
      "holydays": ["2027-01-11"],
      "restriction": \{"late_calls": 2, "within_days": 365, "lasts_days": 90}
    }
    """
  expect run([], "sample.jsonl", policy)
    == rejected("policy: line 4: holydays isn't allowed here. Did you mean holidays?")
}

test "a board lot is a whole number from 1 up" with scenarios {
  bad = each("0", "-100", "1.5", `"100"`, "null")
  settings = each("\"board_lot\": {bad}", "\"board_lot_by_symbol\": \{\"AUTO\": {bad}}")
  result = run([], "sample.jsonl", policy_with(settings))
  expect result.exit_code == 2 and result.stdout == ""
  expect result.stderr.starts_with("margin-calls: policy: ") and result.stderr.contains("board_lot")
}
