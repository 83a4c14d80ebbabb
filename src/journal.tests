import ./margin/samples { auto_at, january, trade }

test "a line holds a close or an action" {
  expect Entry.parse(`{"date":"2027-01-04","close":{"AUTO":152.3,"BANK":500}}`)
    == Entry { date: january(4), event: :close(auto_at(152.3)) }
  expect Entry.parse(`{"date":"2027-01-05","client":"ann","action":{"deposit":7}}`)
    == Entry { date: january(5), event: :action("ann", :deposit(7)) }
  sale =
    `{"date":"2027-01-05","client":"ann","action":{"sell":{"symbol":"AUTO","shares":3,"price":9}}}`
  expect Entry.parse(sale).event == :action("ann", :sell(trade("AUTO", 3, 9)))
}

test "a line may halt or resume a security" {
  expect Entry.parse(`{"date":"2027-01-06","halt":"AUTO"}`)
    == Entry { date: january(6), event: :halt("AUTO") }
  expect Entry.parse(`{"resume":"AUTO","date":"2027-01-08"}`)
    == Entry { date: january(8), event: :resume("AUTO") }
}

test "a doubtful line is rejected" {
  members = each(
    `"client":"ann","action":{"deposit":0}`,
    `"client":"ann","action":{"deposit":-5}`,
    `"client":"ann","action":{"deposit":1.5}`,
    `"client":"ann","action":{"deposit":1000000000000000001}`,
    `"client":"ann","action":{"deposit":1,"withdraw":1}`,
    `"client":"ann","action":{"deposit":1},"actoin":{"deposit":1}`,
    `"client":"ann"`,
    `"client":" ","action":{"deposit":1}`,
    `"close":{"AUTO":-1}`,
    `"close":{"AUTO":1.00001}`,
    `"close":{"AUTO":1,"AUTO":2}`,
    `"close":{},"client":"ann","action":{"deposit":1}`,
    `"halt":"AUTO","resume":"AUTO"`,
    `"halt":"AUTO","halt":"BANK"`,
    `"halt":"AUTO","close":{}`,
    `"halt":"AUTO","client":"ann"`,
    `"halt":7203`,
    `"halt":null`,
    `"halt":["AUTO"]`,
    `"resume":"AUTO","halt":null`,
    `"resume":"AUTO","reason":"news"`,
    `"resume":"AUTO","client":"ann","action":{"deposit":1}`,
    `"resume":null`,
  )
  expect Entry.parse(`{"date":"2027-01-04",` + members + "}") fails json.Error { .. }
}

test "a line with two faults is rejected for the first" {
  (line, message) = each(
    (`{}`, `"date": is needed`),
    (`{"date":"2027-01-04","halt":null,"x":1}`, `"halt": is null`),
  )
  expect Entry.parse(line) fails e and "{e}" == message
}

// Only the caller knows which line of the journal this is.
test "no damage to a line gives an error with a line number of its own" {
  line = each(
    `{"date":"2027-01-06","halt":"AUTO"}`,
    `{"date":"2027-01-08","resume":"AUTO"}`,
    `{"date":"2027-01-04","close":{"AUTO":152.3,"BANK":500}}`,
    `{"date":"2027-01-05","client":"ann","action":{"deposit":7}}`,
    `{"date":"2027-01-05","client":"ann","action":{"pledge":{"symbol":"BANK","shares":3}}}`,
    `{"date":"2027-01-05","client":"ann","action":{"buy":{"symbol":"AUTO","shares":3,"price":9}}}`,
  )
  for at in 0..line.size {
    for damage in ["", "x", "xxxxxxxx", "\r", `"`, `,"x":1,`, `,"x":1}`] {
      _ = Entry.parse("{line[..at]}{damage}{line[at + 1..]}") catch e {
        expect not "{e}".contains("line")
      }
    }
  }
}
