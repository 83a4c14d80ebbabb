// These tests run the real main on a simulated machine.
import server/scenarios { CommandResult, run_command, write_file }

const policy_json: [u8] = embed "../sample/policy.json"
const journal_lines: [u8] = embed "../sample/journal.jsonl"
const sample_report: [u8] = embed "../sample/report.txt"

fn with_samples(scene: fn()) {
  scenarios.run(main, autostart: false, () => {
    write_file("policy", policy_json)
    write_file("journal", journal_lines)
    scene()
  })
}

// Runs the sample journal from standard input, with more lines at its end.
fn run_with(lines: [Str], options: Str = "") -> CommandResult {
  run_command("policy {options}", input: journal_lines.utf8_lossy() + lines.join("\n"))
}

fn rejected(message: Str) -> CommandResult {
  CommandResult { exit_code: 2, stderr: "margin-calls: {message}\n" }
}

test "the sample" with scenarios {
  with_samples(() => {
    expect run_command("policy journal") == CommandResult { stdout: sample_report.utf8_lossy() }
    expect run_with(["", " "]) == run_command("policy journal")
  })
}

test "a report for a later day shows what has become overdue" with scenarios {
  with_samples(() => {
    report = run_command("policy journal --on 2027-01-12").stdout
    expect report.contains("RESTRICTED while a call is overdue, and at least through 2027-04-08\n")
    expect report.contains("due 2027-01-08, OVERDUE\n    forced selling ALLOWED since 2027-01-12\n")
  })
}

test "a report for an earlier day leaves out what came after it" with scenarios {
  with_samples(() => {
    report = run_command("policy journal --on 2027-01-06").stdout
    expect report.contains("and the older calls, do one of these:\n      deposit 110,000 yen\n")
    expect not report.contains("BANK")
  })
}

test "a refusal is reported, and the journal goes on" with scenarios {
  with_samples(() => {
    result = run_with([
      `{"date":"2027-01-08","client":"ann","action":{"withdraw":5}}`,
      `{"date":"2027-01-08","client":"ann","action":{"deposit":20000}}`,
    ])
    expect result.exit_code == 1
    expect result.stdout.contains("2027-01-08 ann: REFUSED to withdraw 5 yen: a call is open\n")
    expect result.stdout.contains("20,000 yen to call 2 (met)\n")
  })
}

test "an entry out of order stops the run, even past the report's date" with scenarios {
  backdated = `{"date":"2027-01-06","client":"ann","action":{"deposit":5}}`
  options = each("", "--on 2027-01-06")
  with_samples(() => {
    expect run_with([backdated], options)
      == rejected("journal line 10: the date is before 2027-01-08")
  })
}

test "input that can't be used prints no report" with scenarios {
  with_samples(() => {
    expect run_command("policy x") == rejected(`"x": no such file or folder`)
    expect run_with([`{"date":"2027-01-08","client":"ann","action":{"deposit":0}}`])
      == rejected(`journal line 10: "action.deposit": must be 1 to 1000000000000000000`)
    write_file("policy", policy_json.replace("0.30", "0.20"))
    expect run_command("policy journal")
      == rejected("policy: must have maintenance_ratio <= restore_ratio <= initial_ratio")
  })
}

test "an empty journal" with scenarios {
  with_samples(() => {
    expect run_command("policy", input: "") == CommandResult { stdout: "The journal is empty.\n" }
  })
}
