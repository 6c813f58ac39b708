// Which failures add to a worker's streak, and when that suspends it.
import tasks
import server/scenarios { kill, start, wait }
import ./scenes {
  ask, client, counts, hold, operator, order, record, rerun_keys, set, span, standing, start_job,
  with_server,
}

with scenarios

test "a streak ends only when a record is finished, and a retried failure counts once" {
  with_server(() => {
    start_job(8, max_streak: 3)
    for end in [8, 4] { _ = hold("ann", "0..{end}").fail_batch(0, end) }
    ann = hold("ann", "0..2")
    expect ann.progress(0).status() == 200
    expect standing("ann") == "0 done, 2 failed, streak 2, 0 set aside"

    retrying = client("ann").with_header("idempotency-key", "once")
    for _ in 0..2 {
      batch = `{"done_to":1,"failed_to":2,"reason":"crash"}`
      expect retrying.post("/claims/{ann.id}/failure", batch).status() == 204
    }

    expect standing("ann") == "1 done, 3 failed, streak 1, 0 set aside"
  })
}

test "a worker is suspended in one job when its streak there reaches max_streak" {
  with_server(() => {
    start_job(8, max_streak: 3)
    for end in [8, 4, 2] { _ = hold("ann", "0..{end}").fail_batch(0, end) }
    for _ in 0..2 {
      expect span(ask("ann")) == "wait"
      expect counts() == "8 waiting, 0 claimed, 0 done, 0 set aside"
      expect operator().get("/jobs/j").int_at("suspended") == 1
      expect operator().get("/jobs/j/workers").json_at("workers")
        == `[{"name":"ann","is_suspended":true,"done":0,"failures":3,"streak":3,"set_aside":0,`
          + `"lapses":0}]`
      kill()
      start([])
    }

    start_job(1, job: "k")
    _ = hold("ann", "0..1", "k")
    expect operator().get("/jobs/k").int_at("suspended") == 0

    for (from, to) in [(0, 1), (1, 2), (2, 4), (4, 8)] {
      _ = hold("bo", "{from}..{to}").progress(to)
    }

    expect standing("bo") == "8 done, 0 failed, streak 0, 0 set aside"
    expect span(ask("ann")) == "finished"
  })
}

test "with a max_streak of 1, a report that finishes records and then fails suspends" {
  with_server(() => {
    start_job(2, max_streak: 1)
    _ = hold("ann", "0..2").fail_batch(1, 2)
    expect standing("ann") == "1 done, 1 failed, streak 1, 0 set aside, suspended"
    expect record("k1") == "waiting"
  })
}

test "changing max_streak suspends and resumes nobody" {
  with_server(() => {
    start_job(16)
    expect operator().get("/jobs/j").int_at("max_streak") == 50
    for end in [16, 8, 4] { _ = hold("ann", "0..{end}").fail_batch(0, end) }
    expect set("max_streak", 2).status() == 204
    expect standing("ann") == "0 done, 3 failed, streak 3, 0 set aside"
    _ = hold("ann", "0..2").fail_batch(0, 2)
    expect standing("ann") == "0 done, 4 failed, streak 4, 0 set aside, suspended"
    expect set("max_streak", 0).status() == 204
    expect standing("ann") == "0 done, 4 failed, streak 4, 0 set aside, suspended"
  })
}

test "a failure of a record that has ever been rerun doesn't add to a streak" {
  with_server(() => {
    start_job(1, max_streak: 2)
    for round in 1..=3 {
      _ = hold("ann", "0..1").fail_batch(0, 1)

      // Neither giving the record back nor a lapse forgets that it was rerun.
      _ = hold("cy", "0..1").split(0, 0)
      _ = hold("cy", "0..1")
      wait(60s)

      _ = hold("bo", "0..1").fail_batch(0, 1)
      expect standing("ann") == "0 done, {round} failed, streak 1, 1 set aside"
      expect standing("bo") == "0 done, {round} failed, streak 0, 1 set aside"
      expect rerun_keys(["k0"]).status() == 204
    }
  })
}

test "a failure of a rerun record doesn't suspend a worker that's already past max_streak" {
  with_server(() => {
    start_job(1)
    for name in ["ann", "bo"] { _ = hold(name, "0..1").fail_batch(0, 1) }
    _ = rerun_keys(["k0"])
    _ = set("max_streak", 1)
    for name in ["ann", "bo"] { _ = hold(name, "0..1").fail_batch(0, 1) }
    expect record("k0") == "set_aside ann bo"
    expect operator().get("/jobs/j").int_at("suspended") == 0
  })
}

test "a worker that only confirms another's failures isn't suspended, and the job finishes" {
  with_server(() => {
    start_job(6, stretch_size: 2, max_streak: 2)
    for bad in [1, 3, 5] {
      _ = hold("ann", "{bad - 1}..{bad + 1}").fail_batch(bad, bad + 1)
    }

    for bad in [1, 3, 5] { _ = hold("bo", "{bad}..{bad + 1}").fail_batch(bad, bad + 1) }

    shown = operator().get("/jobs/j")
    expect shown.json_at("is_finished") == "true" and shown.int_at("suspended") == 0
    expect counts() == "0 waiting, 0 claimed, 3 done, 3 set aside"
    expect standing("bo") == "0 done, 3 failed, streak 0, 3 set aside"
  })
}

test "a second failure leaves a streak as it was, but not one after a failure that wasn't held" {
  with_server(() => {
    start_job(4, stretch_size: 1, max_streak: 2)
    for name in ["ann", "bo"] { _ = hold(name, "0..1").fail_batch(0, 1) }
    expect standing("bo") == "0 done, 1 failed, streak 0, 1 set aside"

    for name in ["bo", "ann"] { _ = hold(name, "1..2").fail_batch(1, 2) }
    for name in ["ann", "bo"] {
      expect standing(name) == "0 done, 2 failed, streak 1, 2 set aside"
    }

    for name in ["ann", "bo"] {
      _ = hold(name, "2..3").fail_batch(2, 3)
      expect standing(name) == "0 done, 3 failed, streak 2, 2 set aside, suspended"
    }

    expect record("k2") == "waiting"
    expect counts() == "2 waiting, 0 claimed, 0 done, 2 set aside"
    expect operator().get("/jobs/j").int_at("suspended") == 2
  })
}

test "a failure after a suspended worker's doesn't add to a streak either" {
  with_server(() => {
    start_job(1)
    _ = hold("ann", "0..1").fail_batch(0, 1)
    _ = order("suspend", "ann")
    _ = set("max_streak", 1)
    _ = hold("bo", "0..1").fail_batch(0, 1)
    expect record("k0") == "waiting bo"
    expect standing("bo") == "0 done, 1 failed, streak 0, 0 set aside"
  })
}

test "of a worker's failures that arrive at once, only those before its suspension are held" {
  with_server(() => {
    start_job(3, stretch_size: 1, max_streak: 2)
    claims = List.filled_by(3, i => hold("ann", "{i}..{i + 1}"))
    _ = simulate(only: [], () => tasks.map_index(3, i => claims[i].fail_batch(i, i + 1)))
    expect List.filled_by(3, i => record("k{i}")).sorted() == ["waiting", "waiting", "waiting ann"]
    expect standing("ann") == "0 done, 3 failed, streak 3, 0 set aside, suspended"
  })
}
