import server/scenarios { kill, start, wait }
import ./scenes { ask, client, hold, operator, span, standing, start_job, with_server }

with scenarios

test "the workers that have had a claim in a job are listed by name, in pages" {
  with_server(() => {
    expect operator().get("/jobs/j/workers").status() == 404
    start_job(2, stretch_size: 1)
    _ = operator().post("/jobs", `{"name":"jj"}`)
    _ = hold("cy", "0..1")
    _ = hold("ann", "1..2")
    expect span(ask("bo")) == "wait"

    first = operator().get("/jobs/j/workers?limit=1")
    expect first.int_at("workers.size") == 1 and first.text_at("workers.0.name") == "ann"
    rest = operator().get("/jobs/j/workers?cursor={first.text_at("next")}")
    expect rest.int_at("workers.size") == 1 and rest.text_at("workers.0.name") == "cy"
    expect operator().get("/jobs/jj/workers").body == `{"workers":[]}`
  })
}

test "each kind of report counts the records that it newly finishes, and the counts survive" {
  with_server(() => {
    start_job(10)
    ann = hold("ann", "0..10")
    for _ in 0..2 { _ = ann.progress(1) }
    _ = ann.split(3, 9)
    _ = ann.fail_batch(6, 9)
    kill()
    start([])
    expect standing("ann") == "6 done, 1 failed, streak 1, 0 set aside"
  })
}

test "a streak ends only when a record is finished, and a retried failure counts once" {
  with_server(() => {
    start_job(8)
    for end in [8, 4] { _ = hold("ann", "0..{end}").fail_batch(0, end) }
    ann = hold("ann", "0..2")
    expect ann.progress(0).status() == 200
    expect standing("ann") == "0 done, 2 failed, streak 2, 0 set aside"

    retrying = client("ann").with_header("idempotency-key", "once")
    for _ in 0..2 {
      batch = `{"done_to":1,"failed_to":2,"reason":"crash"}`
      expect retrying.post("/claims/{ann.id}/failure", batch).status() == 204
    }

    expect standing("ann") == "1 done, 3 failed, streak 1, 0 set aside"
  })
}

test "refused reports and lapses count for nothing" {
  with_server(() => {
    start_job(8)
    _ = hold("ann", "0..8").fail_batch(2, 8)
    ann = hold("ann", "2..5")
    for done_to in [1, 6, 1 << 56] { expect ann.progress(done_to).status() == 409 }
    expect ann.split(3, 6).status() == 409 and ann.fail_batch(3, 6).status() == 409
    wait(60s)
    _ = ask("bo")
    expect ann.fail_batch(3, 4).status() == 404
    expect standing("ann") == "2 done, 1 failed, streak 1, 0 set aside"
  })
}

test "a record counts toward both of its workers' set_aside, just while it's set aside" {
  with_server(() => {
    start_job(1)
    _ = hold("ann", "0..1").fail_batch(0, 1)
    expect standing("ann") == "0 done, 1 failed, streak 1, 0 set aside"
    _ = hold("bo", "0..1").fail_batch(0, 1)
    for name in ["ann", "bo"] {
      expect standing(name) == "0 done, 1 failed, streak 1, 1 set aside"
    }

    _ = operator().post("/jobs/j/rerun", `{"keys":["k0"]}`)
    for name in ["ann", "bo"] {
      expect standing(name) == "0 done, 1 failed, streak 1, 0 set aside"
    }
  })
}

test "a failure of a record that has ever been rerun doesn't add to a streak" {
  with_server(() => {
    start_job(1)
    for round in 1..=3 {
      _ = hold("ann", "0..1").fail_batch(0, 1)

      // Neither giving the record back nor a lapse forgets that it was rerun.
      _ = hold("cy", "0..1").split(0, 0)
      _ = hold("cy", "0..1")
      wait(60s)

      _ = hold("bo", "0..1").fail_batch(0, 1)
      for name in ["ann", "bo"] {
        expect standing(name) == "0 done, {round} failed, streak 1, 1 set aside"
      }

      expect operator().post("/jobs/j/rerun", `{"keys":["k0"]}`).status() == 204
    }
  })
}
