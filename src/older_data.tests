// state.tests has the rule that a job's first lease_seconds is never forgotten.
import ./job_routes { NewSettings }
import ./state { State }

test "a claim that's older than changeable leases is renewed for what its job had at first" {
  now = Moment.epoch()
  older = Lease { id: "id", worker: "ann", done_to: 0, claimed_at: now, expires_at: now }
  var settings = JobSettings { stretch_size: 1, lease_seconds: 60, slow_seconds: 1 }
  expect settings.renewed_end(older, now) == now + 60s

  for (lease_seconds, renewal) in [(30, 60s), (90, 90s), (1, 60s)] {
    new = NewSettings { stretch_size: none, lease_seconds, slow_seconds: none, max_streak: none }
    settings = new.applied_to(settings)
    expect settings.renewed_end(older, now) == now + renewal
  }
}

test "the workers that older data names are found, each under its own job" {
  var state = State {}
  now = Moment.epoch()
  lease = Lease { id: "id", worker: "ann", done_to: 0, claimed_at: now, expires_at: now }
  failures = ["bo", "cy", "di"].map(worker => stretch.Failure { worker, reason: "crash" })
  lone_lapses = stretch.LoneLapses { count: 1, last_worker: "ed" }
  pieces = [
    Stretch { start: 0, end: 1, status: :claimed(lease) },
    Stretch { start: 1, end: 2, status: :set_aside(failures[1]), first_failure: failures[0] },
    Stretch { start: 2, end: 3, status: :done, first_failure: failures[2] },
    Stretch { start: 3, end: 4, status: :waiting, lone_lapses },
  ]

  for job in ["i", "j"] { state.ledger.append(job, 4) }
  state.ledger.replace("j", state.ledger.stretch_at("j", 0), pieces)
  found = workers_by_job(state.ledger).map(((job, worker)) => "{job} {worker}")
  expect found.sorted() == ["j ann", "j bo", "j cy", "j di", "j ed"]
}
