test "a payment counts for an hour, against its own address" {
  var quotas = Quotas.new()
  start = Clock.monotonic()
  quotas.charge(1, 2_000, 2_001, start)
  quotas.charge(1, 1, 2_001, start + 30m)
  quotas.charge(2, 2_001, 2_001, start + 30m)
  expect quotas.charge(1, 1, 2_001, start + 1h - 1ms) fails :over_quota

  expect quotas.charge(1, 2_001, 2_001, start + 1h + 2s) fails :over_quota
  quotas.charge(1, 2_000, 2_001, start + 1h + 2s)
}

test "addresses are forgotten once their hour is over, and no sooner" {
  var quotas = Quotas.new()
  start = Clock.monotonic()
  for address in 1..=10 { quotas.charge(u64(address), 1, 2_001, start) }
  quotas.charge(1, 1, 2_001, start + 30m)
  expect quotas.accounts.size() == 10

  for _ in 0..5 { quotas.charge(11, 1, 2_001, start + 61m) }
  expect quotas.accounts.all().keys() == [1, 11]
}
