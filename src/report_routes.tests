import server/scenarios { kill, start, wait }
import ./scenes {
  Held, add_page, ask, client, counts, create_job, hold, numbered, operator, rerun_keys, span,
  start_job, with_server,
}

with scenarios

test "submitted records are waiting, and jobs are listed in pages" {
  with_server(() => {
    expect operator().get("/jobs/j").status() == 404
    create_job()
    expect add_page(0, numbered(0, 10)).status() == 200
    _ = add_page(10, ["more"])
    create_job("k")
    expect counts() == "11 waiting, 0 claimed, 0 done, 0 set aside"

    first = operator().get("/jobs?limit=1")
    expect first.int_at("jobs.size") == 1 and first.int_at("jobs.0.records") == 11
    second = operator().get("/jobs?cursor={first.text_at("next")}")
    expect second.text_at("jobs.0.name") == "k" and second.int_at("jobs.0.records") == 0
  })
}

fn shown(path: Str) -> Text { operator().get("/jobs/j/{path}").body }

test "a record is found by its key" {
  with_server(() => {
    start_job(5, stretch_size: 4)
    _ = hold("ann", "0..4").progress(2)
    expect shown("record?key=k1") == `{"position":1,"state":"done","failures":[]}`
    expect shown("record?key=k2") == `{"position":2,"state":"claimed","worker":"ann","failures":[]}`
    expect shown("record?key=k4") == `{"position":4,"state":"waiting","failures":[]}`
    expect operator().get("/jobs/j/record?key=k5").status() == 404
    expect client("ann").get("/jobs/j/record?key=k1").status() == 403
  })
}

test "the operator can see who holds what, and what needs a second worker" {
  with_server(() => {
    expect operator().get("/jobs/j/stretches/done").status() == 404
    start_job(5, stretch_size: 4)
    _ = hold("ann", "0..4").progress(2)
    _ = hold("bo", "4..5").fail_batch(4, 5)
    expect shown("stretches/done")
      == `{"stretches":[{"start":0,"end":2,"first_key":"k0","failures":[]}]}`
    expect shown("stretches/claimed")
      == `{"stretches":[{"start":2,"end":4,"first_key":"k2","worker":"ann","failures":[]}]}`
    waiting = operator().get("/jobs/j/stretches/waiting")
    expect waiting.text_at("stretches.0.failures.0.worker") == "bo"
    expect operator().get("/jobs/j/stretches/lost").status() == 404
    expect client("ann").get("/jobs/j/stretches/done").status() == 403
  })
}

test "a record that's done still shows its one failure, whichever report finished it" {
  is_by_split = each(false, true)
  with_server(() => {
    start_job(1)
    _ = hold("ann", "0..1").fail_batch(0, 1)
    bo = hold("bo", "0..1")
    _ = if is_by_split { bo.split(1, 1) } else { bo.progress(1) }
    expect shown("record?key=k0")
      == `{"position":0,"state":"done","failures":[{"worker":"ann","reason":"crash on ann"}]}`
  })
}

// Expects the job, the list of jobs and the list of stuck records to show just these as stuck.
fn expect_stuck(records: [Str]) {
  expect shown("stuck") == "\{\"records\":[{records.join(",")}]}"
  expect operator().get("/jobs/j").int_at("stuck") == records.size
  expect operator().get("/jobs").int_at("jobs.0.stuck") == records.size
}

const stuck_k0 = `{"key":"k0","position":0,"lapses":2,"last_worker":"bo"}`

// Ann and then Bo go silent on k0, and k1 gets done. Returns Ann's next claim of k0.
fn lapse_twice_on_k0() -> Held {
  start_job(2, stretch_size: 1, lease_seconds: 1)
  _ = hold("ann", "0..1")
  wait(1s)
  _ = hold("bo", "1..2").progress(2)
  _ = hold("bo", "0..1")
  expect_stuck([])
  wait(1s)
  hold("ann", "0..1")
}

test "a record is stuck once two claims of it alone have lapsed, and until it's done" {
  with_server(() => {
    ann = lapse_twice_on_k0()
    for _ in 0..2 {
      expect counts() == "0 waiting, 1 claimed, 1 done, 0 set aside"
      expect_stuck([stuck_k0])
      kill()
      start([])
    }

    expect ann.progress(1).status() == 200
    expect operator().get("/jobs/j").json_at("is_finished") == "true"
    expect_stuck([])
  })
}

test "a failure leaves a record stuck until it's set aside, and a rerun clears its lapses" {
  with_server(() => {
    _ = lapse_twice_on_k0().fail_batch(0, 1)
    expect counts() == "1 waiting, 0 claimed, 1 done, 0 set aside"
    expect_stuck([stuck_k0])
    _ = hold("bo", "0..1").fail_batch(0, 1)
    expect counts() == "0 waiting, 0 claimed, 1 done, 1 set aside"
    expect_stuck([])

    expect rerun_keys(["k0"]).status() == 204
    _ = hold("ann", "0..1")
    wait(1s)
    _ = hold("bo", "0..1")
    expect_stuck([])
  })
}

test "a split leaves a record stuck" {
  at = each(0, 1)
  with_server(() => {
    expect lapse_twice_on_k0().split(0, at).status() == 200
    expect_stuck([stuck_k0])
  })
}

test "lapses of larger claims don't count toward a record's being stuck" {
  with_server(() => {
    expect operator().get("/jobs/j/stuck").status() == 404
    start_job(8, lease_seconds: 1)
    var lapsed = List<Text>(), turn = 0
    while lapsed.size < 5 {
      worker = ["ann", "bo"][turn % 2]
      turn += 1
      answer = ask(worker)
      expect_stuck([])
      if answer.int_at("start") <= 2 < answer.int_at("end") {
        lapsed.push(span(answer))
        wait(1s)
      } else {
        _ = Held.of(worker, answer).progress(answer.int_at("end"))
      }
    }

    expect lapsed == ["0..8", "0..4", "2..4", "2..3", "2..3"]
    _ = hold("bo", "2..3")
    expect_stuck([`{"key":"k2","position":2,"lapses":2,"last_worker":"bo"}`])
    expect client("ann").get("/jobs/j/stuck").status() == 403
  })
}

test "a claim is of one record if a split has left it one, and not if progress has" {
  with_server(() => {
    start_job(4, stretch_size: 2, lease_seconds: 1)
    _ = hold("ann", "0..2").split(0, 1)
    _ = hold("ann", "1..2").progress(2)
    _ = hold("ann", "2..4").progress(3)
    wait(1s)
    for expected in ["0..1", "3..4"] { _ = hold("bo", expected) }
    wait(1s)
    _ = ask("ann")
    expect_stuck([stuck_k0])
  })
}

test "a job's stuck records are listed by position, in pages, and no lapse is a failure" {
  with_server(() => {
    start_job(3, stretch_size: 1, lease_seconds: 1)
    create_job("k")
    for _ in 0..10 {
      for worker in ["ann", "bo", "cy"] { expect ask(worker).text_at("status") == "claimed" }
      wait(1s)
    }

    _ = hold("ann", "0..1")
    first = operator().get("/jobs/j/stuck?limit=2")
    expect first.int_at("records.size") == 2
    expect first.text_at("records.0.key") == "k0" and first.text_at("records.1.key") == "k1"
    expect shown("stuck?cursor={first.text_at("next")}")
      == `{"records":[{"key":"k2","position":2,"lapses":10,"last_worker":"cy"}]}`
    expect shown("record?key=k2") == `{"position":2,"state":"waiting","failures":[]}`
    expect operator().get("/jobs/k/stuck").int_at("records.size") == 0
    expect operator().get("/jobs/k").int_at("stuck") == 0
  })
}
