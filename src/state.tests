// Each test breaks a rule on purpose, so that it's noticed if the rule is weakened.

fn is_allowed(before: State, after: State) -> Bool {
  var tx = saved_state.fake_tx("", Moment.epoch())
  saved_state.run_rules(before, after, edit tx)
  tx.broken_rule is none
}

test "a submitted key never changes" {
  var with_key = State {}
  with_key.keys.append("j", ["a"])
  expect is_allowed(State {}, with_key) and not is_allowed(with_key, State {})
}

test "a job is never removed" {
  var with_job = State {}
  with_job.jobs.insert("j", JobSettings { stretch_size: 1, lease_seconds: 1, slow_seconds: 1 })
  expect is_allowed(State {}, with_job) and not is_allowed(with_job, State {})
}

test "a job can be started, and its lease_seconds changed if the first is remembered" {
  var before = State {}
  before.jobs.insert("j", JobSettings { stretch_size: 1, lease_seconds: 5, slow_seconds: 1 })
  var started = copy before, shorter = copy before
  _ = started.jobs.update("j", settings => { settings.is_started = true })
  _ = shorter.jobs.update("j", settings => { settings.lease_seconds = 4 })
  expect is_allowed(before, started) and not is_allowed(before, shorter)

  var remembering = copy shorter
  _ = remembering.jobs.update("j", settings => { settings.first_lease_seconds = 5 })
  expect is_allowed(before, remembering) and not is_allowed(remembering, shorter)
}

test "a change that isn't an operator's can suspend a worker, but can't end a suspension" {
  var listed = State {}
  listed.roster.enroll("j", "ann")
  var suspended = copy listed
  _ = suspended.roster.suspend("j", "ann")
  expect is_allowed(listed, suspended)
  expect not is_allowed(suspended, listed) and not is_allowed(suspended, State {})
}
