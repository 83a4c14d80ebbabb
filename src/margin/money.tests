test "a fraction of a yen is dropped from a value, and added to a requirement" {
  expect market_value(3, 152.3) == 456
  expect discounted(456, 0.2) == 364
  expect portion(456, 0.2) == 92
}

test "whole amounts aren't rounded" {
  expect market_value(100, 152.3) == 15_230
  expect discounted(15_230, 0.2) == 12_184
  expect portion(15_230, 0.2) == 3046
}

test "the largest amounts are exact, and larger ones are refused" {
  expect market_value(max_yen, 1) == max_yen
  expect market_value(max_yen + 1, 1) is none
  expect market_value(Int.max_value(), 900_000_000_000_000) is none
  expect portion(max_yen - 1, 0.3) == 300_000_000_000_000_000
}
