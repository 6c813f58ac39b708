// The list of workers and their counts, and an operator's suspending and resuming them.
import tasks
import server/scenarios { kill, start, wait }
import ./scenes {
  ask, counts, create_job, hold, operator, order, rerun_keys, span, standing, start_job,
  with_server,
}

with scenarios

test "the workers that have had a claim in a job are listed by name, in pages" {
  with_server(() => {
    expect operator().get("/jobs/j/workers").status() == 404
    start_job(2, stretch_size: 1)
    create_job("jj")
    _ = hold("cy", "0..1")
    _ = hold("ann", "1..2")
    expect span(ask("bo")) == "wait"

    first = operator().get("/jobs/j/workers?limit=1")
    expect first.int_at("workers.size") == 1 and first.text_at("workers.0.name") == "ann"
    rest = operator().get("/jobs/j/workers?cursor={first.text_at("next")}")
    expect rest.int_at("workers.size") == 1 and rest.text_at("workers.0.name") == "cy"
    expect operator().get("/jobs/jj/workers").body == `{"workers":[]}`
  })
}

test "each kind of report counts the records that it newly finishes, and the counts survive" {
  with_server(() => {
    start_job(10)
    ann = hold("ann", "0..10")
    for _ in 0..2 { _ = ann.progress(1) }
    _ = ann.split(3, 9)
    _ = ann.fail_batch(6, 9)
    kill()
    start([])
    expect standing("ann") == "6 done, 1 failed, streak 1, 0 set aside"
  })
}

test "refused reports and lapses add to no count of records or failures" {
  with_server(() => {
    start_job(8)
    _ = hold("ann", "0..8").fail_batch(2, 8)
    ann = hold("ann", "2..5")
    for done_to in [1, 6, 1 << 56] { expect ann.progress(done_to).status() == 409 }
    expect ann.split(3, 6).status() == 409 and ann.fail_batch(3, 6).status() == 409
    wait(60s)
    _ = ask("bo")
    expect ann.fail_batch(3, 4).status() == 404
    expect standing("ann") == "2 done, 1 failed, streak 1, 0 set aside"
  })
}

test "a record counts toward both of its workers' set_aside, just while it's set aside" {
  with_server(() => {
    start_job(1)
    _ = hold("ann", "0..1").fail_batch(0, 1)
    expect standing("ann") == "0 done, 1 failed, streak 1, 0 set aside"
    _ = hold("bo", "0..1").fail_batch(0, 1)
    expect standing("ann") == "0 done, 1 failed, streak 1, 1 set aside"
    expect standing("bo") == "0 done, 1 failed, streak 0, 1 set aside"

    _ = rerun_keys(["k0"])
    expect standing("ann") == "0 done, 1 failed, streak 1, 0 set aside"
    expect standing("bo") == "0 done, 1 failed, streak 0, 0 set aside"
  })
}

test "a suspended worker gets no work in that job until it's resumed" {
  with_server(() => {
    start_job(4, stretch_size: 2)
    _ = hold("ann", "0..2").fail_batch(0, 2)
    for _ in 0..2 { expect order("suspend", "ann").status() == 204 }
    kill()
    start([])
    expect span(ask("ann")) == "wait"
    expect standing("ann") == "0 done, 1 failed, streak 1, 0 set aside, suspended"
    expect operator().get("/jobs/j").int_at("suspended") == 1
    expect operator().get("/jobs").int_at("jobs.0.suspended") == 1

    for _ in 0..2 { expect order("resume", "ann").status() == 204 }
    expect standing("ann") == "0 done, 1 failed, streak 0, 0 set aside"
    expect operator().get("/jobs/j").int_at("suspended") == 0
    _ = hold("ann", "0..1")
  })
}

test "only a listed worker of a known job can be suspended or resumed" {
  action = each("suspend", "resume")
  with_server(() => {
    expect order(action, "ann").status() == 404
    start_job(1)
    _ = hold("ann", "0..1")
    for name in ["bo", "zed", "Ann", "z".repeat(4_000)] {
      expect order(action, name).status() == 404
    }

    expect operator().get("/jobs/j/workers").int_at("workers.size") == 1
  })
}

test "a suspended worker's request ends lapsed claims, but asks nobody to split" {
  with_server(() => {
    start_job(10)
    _ = hold("ann", "0..10").split(0, 0)
    _ = order("suspend", "ann")
    bo = hold("bo", "0..10")
    wait(30s)
    expect span(ask("ann")) == "wait"
    expect bo.progress(1).body == `{"done_to":1,"end":10}`
    wait(60s)
    expect span(ask("ann")) == "wait"
    expect counts() == "9 waiting, 0 claimed, 1 done, 0 set aside"
  })
}

test "a suspended worker keeps its claims, however many, and is told when the job is finished" {
  with_server(() => {
    start_job(100, stretch_size: 1)
    claims = List.filled_by(100, i => hold("ann", "{i}..{i + 1}"))
    _ = order("suspend", "ann")
    expect span(ask("ann")) == "wait"
    for i, held in claims { expect held.progress(i + 1).status() == 200 }
    expect span(ask("ann")) == "finished"
    expect standing("ann") == "100 done, 0 failed, streak 0, 0 set aside, suspended"
  })
}

test "when a suspension races a worker's requests, neither it nor a count is lost" {
  with_server(() => {
    start_job(3, stretch_size: 1)
    claims = [hold("ann", "0..1"), hold("ann", "1..2")]
    statuses = simulate(only: [], () => tasks.map_index(3, i => {
      reply = if i == 2 { order("suspend", "ann") } else { claims[i].progress(i + 1) }
      reply.status()
    }))

    expect statuses == [200, 200, 204]
    expect standing("ann") == "2 done, 0 failed, streak 0, 0 set aside, suspended"
    expect span(ask("ann")) == "wait"
  })
}
