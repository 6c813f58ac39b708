// What happens when a lease runs out: to the claim, to its worker's count, and to a record that it
// keeps happening to.
import tasks
import server/scenarios { kill, start, wait }
import ./scenes {
  Held, ask, client, counts, create_job, hold, lapses, operator, order, rerun_keys, span, standing,
  start_job, with_server,
}

with scenarios

test "a silent worker keeps its claim for the lease, and then loses what it hasn't reported" {
  with_server(() => {
    start_job(10)
    ann = hold("ann", "0..10")
    wait(59s)
    _ = ann.progress(2)
    wait(59s)
    expect span(ask("bo")) == "wait"
    wait(1s)
    since = scenarios.checkpoint()
    _ = hold("bo", "2..6")
    expect since.log_lines().any(line => line.contains("ann") and line.contains("silent on 2..10"))
    expect ann.progress(10).text_at("error") == "claim_gone"
    expect counts() == "4 waiting, 4 claimed, 2 done, 0 set aside"
  })
}

test "a late report counts if nobody has asked for work" {
  with_server(() => {
    start_job(10)
    ann = hold("ann", "0..10")
    wait(1h)
    expect ann.progress(2).status() == 200
    expect span(ask("bo")) == "wait"
  })
}

test "when a late report races a request for work, the records go to only one worker" {
  with_server(() => {
    start_job(2)
    ann = hold("ann", "0..2")
    wait(60s)
    replies = simulate(only: [], () => {
      tasks.map_index(2, i => if i == 0 { ann.progress(1) } else { ask("bo") })
    })

    outcome = "{replies[0].status()} {span(replies[1])}"
    expect outcome == "200 wait" or outcome == "404 0..1"
  })
}

test "more lapsed claims than one request ends are all taken back" {
  with_server(() => {
    start_job(101, stretch_size: 1)
    for _ in 0..100 { expect ask("ann").status() == 200 }
    _ = hold("bo", "100..101")
    wait(60s)
    for _ in 0..2 { expect ask("cy").text_at("status") == "claimed" }
    expect counts() == "99 waiting, 2 claimed, 0 done, 0 set aside"
  })
}

test "silence neither counts as a failure nor clears one" {
  with_server(() => {
    start_job(1)
    _ = hold("ann", "0..1").fail_batch(0, 1)
    for worker in ["bo", "cy"] {
      _ = hold(worker, "0..1")
      wait(60s)
    }

    expect span(ask("ann")) == "wait"
    expect counts() == "1 waiting, 0 claimed, 0 done, 0 set aside"
  })
}

test "a record that silently kills every worker doesn't hold up the next one" {
  with_server(() => {
    start_job(2, stretch_size: 1)
    _ = hold("ann", "0..1")
    wait(60s)
    _ = hold("bo", "1..2").progress(2)
    _ = hold("bo", "0..1")
  })
}

test "a worker's lapses are counted once someone asks for work, and survive a resume and a crash" {
  with_server(() => {
    start_job(4, stretch_size: 2, lease_seconds: 1, max_streak: 1)
    for expected in ["0..2", "2..4"] { _ = hold("cy", expected) }
    wait(2s)
    expect lapses() == "cy 0"

    _ = hold("ann", "0..1")
    for step in ["look", "resume", "rerun", "crash"] {
      if step == "resume" { expect order(step, "cy").status() == 204 }
      if step == "rerun" { expect order(step, "cy").status() == 200 }
      if step == "crash" {
        kill()
        start([])
      }

      expect lapses() == "ann 0, cy 2"
      expect standing("cy") == "0 done, 0 failed, streak 0, 0 set aside"
    }
  })
}

test "a lapse is counted once, in its own job, however many workers ask at the same time" {
  with_server(() => {
    start_job(4, stretch_size: 1)
    start_job(1, job: "k")
    _ = hold("cy", "0..1", "k")
    _ = hold("cy", "0..1")
    wait(60s)

    names = ["ann", "bo", "cy"]
    _ = simulate(only: [], () => tasks.map_index(3, i => ask(names[i])))
    expect lapses() == "ann 0, bo 0, cy 1" and lapses("k") == "cy 0"
  })
}

// Expects the job, the list of jobs and the list of stuck records to show just these as stuck.
fn expect_stuck(records: [Str]) {
  expect operator().get("/jobs/j/stuck").body == "\{\"records\":[{records.join(",")}]}"
  expect operator().get("/jobs/j").int_at("stuck") == records.size
  expect operator().get("/jobs").int_at("jobs.0.stuck") == records.size
}

const stuck_k0 = `{"key":"k0","position":0,"lapses":2,"last_worker":"bo"}`

// Ann and then Bo go silent on k0, and k1 gets done. Returns Ann's next claim of k0.
fn lapse_twice_on_k0() -> Held {
  start_job(2, stretch_size: 1, lease_seconds: 1)
  _ = hold("ann", "0..1")
  wait(1s)
  _ = hold("bo", "1..2").progress(2)
  _ = hold("bo", "0..1")
  expect_stuck([])
  wait(1s)
  hold("ann", "0..1")
}

test "a record is stuck once two claims of it alone have lapsed, and until it's done" {
  with_server(() => {
    ann = lapse_twice_on_k0()
    for _ in 0..2 {
      expect counts() == "0 waiting, 1 claimed, 1 done, 0 set aside"
      expect_stuck([stuck_k0])
      kill()
      start([])
    }

    expect ann.progress(1).status() == 200
    expect operator().get("/jobs/j").json_at("is_finished") == "true"
    expect_stuck([])
  })
}

test "a failure leaves a record stuck until it's set aside, and a rerun clears its lapses" {
  with_server(() => {
    _ = lapse_twice_on_k0().fail_batch(0, 1)
    expect counts() == "1 waiting, 0 claimed, 1 done, 0 set aside"
    expect_stuck([stuck_k0])
    _ = hold("bo", "0..1").fail_batch(0, 1)
    expect counts() == "0 waiting, 0 claimed, 1 done, 1 set aside"
    expect_stuck([])

    expect rerun_keys(["k0"]).status() == 204
    _ = hold("ann", "0..1")
    wait(1s)
    _ = hold("bo", "0..1")
    expect_stuck([])
  })
}

test "a split leaves a record stuck" {
  at = each(0, 1)
  with_server(() => {
    expect lapse_twice_on_k0().split(0, at).status() == 200
    expect_stuck([stuck_k0])
  })
}

test "lapses of larger claims don't count toward a record's being stuck" {
  with_server(() => {
    expect operator().get("/jobs/j/stuck").status() == 404
    start_job(8, lease_seconds: 1)
    var lapsed = List<Text>(), turn = 0
    while lapsed.size < 5 {
      worker = ["ann", "bo"][turn % 2]
      turn += 1
      answer = ask(worker)
      expect_stuck([])
      if answer.int_at("start") <= 2 < answer.int_at("end") {
        lapsed.push(span(answer))
        wait(1s)
      } else {
        _ = Held.of(worker, answer).progress(answer.int_at("end"))
      }
    }

    expect lapsed == ["0..8", "0..4", "2..4", "2..3", "2..3"]
    _ = hold("bo", "2..3")
    expect_stuck([`{"key":"k2","position":2,"lapses":2,"last_worker":"bo"}`])
    expect client("ann").get("/jobs/j/stuck").status() == 403
  })
}

test "a claim is of one record if a split has left it one, and not if progress has" {
  with_server(() => {
    start_job(4, stretch_size: 2, lease_seconds: 1)
    _ = hold("ann", "0..2").split(0, 1)
    _ = hold("ann", "1..2").progress(2)
    _ = hold("ann", "2..4").progress(3)
    wait(1s)
    for expected in ["0..1", "3..4"] { _ = hold("bo", expected) }
    wait(1s)
    _ = ask("ann")
    expect_stuck([stuck_k0])
  })
}

test "a job's stuck records are listed by position, in pages, and no lapse is a failure" {
  with_server(() => {
    start_job(3, stretch_size: 1, lease_seconds: 1)
    create_job("k")
    for _ in 0..10 {
      for worker in ["ann", "bo", "cy"] { expect ask(worker).text_at("status") == "claimed" }
      wait(1s)
    }

    _ = hold("ann", "0..1")
    first = operator().get("/jobs/j/stuck?limit=2")
    expect first.int_at("records.size") == 2
    expect first.text_at("records.0.key") == "k0" and first.text_at("records.1.key") == "k1"
    expect operator().get("/jobs/j/stuck?cursor={first.text_at("next")}").body
      == `{"records":[{"key":"k2","position":2,"lapses":10,"last_worker":"cy"}]}`
    expect operator().get("/jobs/j/record?key=k2").body
      == `{"position":2,"state":"waiting","failures":[]}`
    expect operator().get("/jobs/k/stuck").int_at("records.size") == 0
    expect operator().get("/jobs/k").int_at("stuck") == 0
  })
}
