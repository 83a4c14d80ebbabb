import ./margin/calendar { Deadline }
import ./margin/samples { january, lot, trade }

test "a price shows only the places that it has" {
  expect action_text(:sell(trade("AUTO", 1200, 3000))) == "sell 1,200 x AUTO at 3,000"
  expect action_text(:sell_pledged(trade("BANK", 1, 1520.5))) == "sell pledged 1 x BANK at 1,520.5"
}

test "a symbol can't forge a line" {
  expect not action_text(:pledge(lot("A\nB", 1))).contains("\n")
  expect halted_text(Set.of(["A\nB"])).count("\n") == 1
}

test "a canceled call shows what was left of it" {
  deadline = Deadline { due: january(6), forced_selling_from: january(7) }
  call = Call { number: 2, opened: january(4), deadline, demanded: 5000, credited: 1000 }
  expect change_lines(:canceled([call])) == ["call 2 canceled by recovery, with 4,000 yen unmet"]
}

test "a statement says RESTRICTED exactly when the client is" (standing: Standing) {
  expect standing_text(standing).starts_with("RESTRICTED") == standing.is_restricted()
}

test "a client's name can't forge a line of a plan" {
  plan = Plan { client: "a\nb", is_forced: true, through_call: 1, needed: 1, steps: [] }
  expect plan_text(plan).count("\n") == 1
}
