const pair: Pair = ("ann@x.test", "zed@y.test")

test "a notice is due again just when the quiet period ends" {
  var history = History {}
  start = Moment.from_seconds(1_800_000_000)
  expect history.record(pair, start, 7)
  expect not history.record(pair, start + each(0s, day * 7 - 1ms, day * -30), 7)
  expect history.record(pair, start + day * 7, 7)
  expect not history.record(pair, start + day * 8, 7)
}

test "one owner's flood of senders doesn't use up another's share" {
  var history = History {}
  for i in 0..max_senders_per_owner { expect history.record(("ann", "{i}"), Moment.epoch(), 7) }

  expect not history.record(("ann", "one more"), Moment.epoch(), 7)
  expect history.record(("ann", "0"), Moment.epoch() + day * 7, 7)
  expect history.record(("anna", "one more"), Moment.epoch(), 7)
}

// Whether the store would save this change to a history whose one notice is `age` old.
fn would_save(age: Duration, change: fn(edit History, Moment)) -> Bool {
  var before = History {}
  expect before.record(pair, Moment.epoch(), 7)
  now = Moment.epoch() + age
  var after = copy before, tx = saved_state.fake_tx("", now)
  change(edit after, now)
  saved_state.run_rules(before, after, edit tx)
  tx.broken_rule is none
}

test "the store refuses a notice with the wrong date, or one that's forgotten early" {
  error = each(0s, 1ms, -1ms)
  expect would_save(day * 30, (state, now) => { expect state.record(pair, now + error, 7) })
    == (error == 0s)
  expect would_save(day * 365 + error, (state, now) => state.forget_if_expired(pair, now + day))
    == (error >= 0s)
}
