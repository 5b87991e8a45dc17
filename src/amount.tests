fn shown(units: u64, units_per_dollar: u64) -> Text {
  Amount { units: Nat.from_u64(units), units_per_dollar: Nat.from_u64(units_per_dollar) }.text()
}

test "an exact amount is shown as it is" {
  expect shown(0, 0) == "NT$0"
  expect shown(3_000_000, 3) == "NT$1,000,000"
  expect shown(21, 20) == "NT$1.05"
}

test "any other amount is rounded to the nearest cent, and says so" {
  expect shown(100, 3) == "about NT$33.33"
  expect shown(200, 3) == "about NT$66.67"
  expect shown(1, 8) == "about NT$0.13"
  expect shown(1, 1_000) == "about NT$0.00"
  expect shown(999_999, 1_000) == "about NT$1,000.00"
}
