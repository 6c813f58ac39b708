// Each test breaks a rule on purpose, so that it's noticed if the rule is weakened.

fn is_allowed(before: State, after: State) -> Bool {
  var tx = saved_state.fake_tx("", Moment.epoch())
  saved_state.run_rules(before, after, edit tx)
  tx.broken_rule is none
}

test "a submitted key never changes" {
  var with_key = State {}
  with_key.keys.append("j", ["a"])
  expect is_allowed(State {}, with_key) and not is_allowed(with_key, State {})
}

test "a job is never removed" {
  var with_job = State {}
  with_job.jobs.insert("j", Job { stretch_size: 1, lease_seconds: 1, slow_seconds: 1 })
  expect is_allowed(State {}, with_job) and not is_allowed(with_job, State {})
}

test "a job can be started, but its lease_seconds never changes" {
  var before = State {}
  before.jobs.insert("j", Job { stretch_size: 1, lease_seconds: 5, slow_seconds: 1 })
  var started = copy before, shorter = copy before
  _ = started.jobs.update("j", job => { job.is_started = true })
  _ = shorter.jobs.update("j", job => { job.lease_seconds = 4 })
  expect is_allowed(before, started) and not is_allowed(before, shorter)
}
