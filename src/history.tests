const pair: Pair = ("ann@x.test", "zed@y.test")

test "a notice is due again just when the quiet period ends" {
  var history = History {}
  start = Moment.from_seconds(1_800_000_000)
  expect history.record(pair, start, 7)
  expect not history.record(pair, start + each(0s, day * 7 - 1ms, day * -30), 7)
  expect history.record(pair, start + day * 7, 7)
  expect not history.record(pair, start + day * 8, 7)
}

test "one owner's flood of senders doesn't use up another's share" {
  var history = History {}
  for i in 0..max_senders_per_owner { expect history.record(("ann", "{i}"), Moment.epoch(), 7) }

  expect not history.record(("ann", "one more"), Moment.epoch(), 7)
  expect history.record(("ann", "0"), Moment.epoch() + day * 7, 7)
  expect history.record(("anna", "one more"), Moment.epoch(), 7)
}
