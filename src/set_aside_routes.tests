// The list of set-aside records, and reruns by key and by worker.
import tasks
import server/scenarios
import ./scenes {
  ask, client, counts, create_job, hold, operator, order, record, rerun_keys, span, standing,
  start_job, start_with, with_server,
}

with scenarios

// Leaves k0 done, and k1 and k2 set aside.
fn finish_with_two_bad_records() {
  start_job(3, stretch_size: 1)
  _ = hold("ann", "0..1").progress(1)
  for bad in 1..3 {
    for worker in ["ann", "bo"] {
      _ = hold(worker, "{bad}..{bad + 1}").fail_batch(bad, bad + 1)
    }
  }
}

test "the operator is shown each bad record, with both of its failures" {
  with_server(() => {
    expect operator().get("/jobs/j/set-aside").status() == 404
    finish_with_two_bad_records()
    first = operator().get("/jobs/j/set-aside?limit=1")
    expect first.int_at("records.size") == 1 and first.text_at("records.0.key") == "k1"
    expect first.json_at("records.0.failures")
      == `[{"worker":"ann","reason":"crash on ann"},{"worker":"bo","reason":"crash on bo"}]`

    rest = operator().get("/jobs/j/set-aside?cursor={first.text_at("next")}")
    expect rest.int_at("records.size") == 1 and rest.int_at("records.0.position") == 2
  })
}

test "a record that's rerun starts afresh, and needs two new failures to be set aside" {
  with_server(() => {
    finish_with_two_bad_records()
    expect span(ask("ann")) == "finished"
    expect rerun_keys(["k2", "k1"]).status() == 204
    _ = hold("ann", "1..2").progress(2)
    _ = hold("bo", "2..3").fail_batch(2, 3)
    expect counts() == "1 waiting, 0 claimed, 2 done, 0 set aside"
    _ = hold("ann", "2..3").fail_batch(2, 3)
    expect counts() == "0 waiting, 0 claimed, 2 done, 1 set aside"
  })
}

test "a rerun that names any other record changes nothing" {
  with_server(() => {
    expect rerun_keys(["k1"]).status() == 404
    finish_with_two_bad_records()
    expect rerun_keys(["k1", "k0"]).text_at("error") == "not_set_aside"
    expect rerun_keys(["k1", "k1"]).text_at("error") == "not_set_aside"
    expect rerun_keys(["k1", "k9"]).text_at("error") == "unknown_key"
    expect client("ann").post("/jobs/j/rerun", `{"keys":["k1"]}`).status() == 403
    expect client("ann").get("/jobs/j/set-aside").status() == 403
    expect counts() == "0 waiting, 0 claimed, 1 done, 2 set aside"
  })
}

test "a rerun needs a key, and leaves another job's record with that key alone" {
  with_server(() => {
    for job in ["a", "b"] {
      create_job(job)
      start_with(["S-1"], job)
      for worker in ["ann", "bo"] { _ = hold(worker, "0..1", job).fail_batch(0, 1) }
    }

    expect rerun_keys([], "a").status() == 400
    expect rerun_keys(["S-1"], "a").status() == 204
    expect record("S-1", "a") == "waiting"
    expect operator().get("/jobs/a").json_at("is_finished") == "false"
    expect record("S-1", "b") == "set_aside ann bo"
    expect operator().get("/jobs/b").json_at("is_finished") == "true"
  })
}

test "starting a job again leaves its records set aside" {
  with_server(() => {
    start_job(1)
    for worker in ["ann", "bo"] { _ = hold(worker, "0..1").fail_batch(0, 1) }
    expect operator().post("/jobs/j/start", "").status() == 204
    expect counts() == "0 waiting, 0 claimed, 0 done, 1 set aside"
    expect operator().get("/jobs/j/set-aside").json_at("records.0.failures")
      == `[{"worker":"ann","reason":"crash on ann"},{"worker":"bo","reason":"crash on bo"}]`
    expect span(ask("cy")) == "finished"
  })
}

test "a worker's rerun puts back what's set aside with its failures, and resumes nobody" {
  with_server(() => {
    expect order("rerun", "bo").status() == 404
    start_job(2, stretch_size: 1, max_streak: 2)
    for worker in ["bo", "ann"] { _ = hold(worker, "0..1").fail_batch(0, 1) }
    for worker in ["bo", "cy"] { _ = hold(worker, "1..2").fail_batch(1, 2) }
    expect record("k0") == "set_aside bo ann" and record("k1") == "waiting cy"
    expect standing("ann") == "0 done, 1 failed, streak 0, 1 set aside"
    expect standing("bo") == "0 done, 2 failed, streak 2, 1 set aside, suspended"
    expect standing("cy") == "0 done, 1 failed, streak 1, 0 set aside"

    expect order("rerun", "bo").body == `{"rerun":1,"left":0}`
    expect record("k0") == "waiting" and record("k1") == "waiting cy"
    expect standing("bo") == "0 done, 2 failed, streak 2, 0 set aside, suspended"
    expect standing("ann") == "0 done, 1 failed, streak 0, 0 set aside"
    expect standing("cy") == "0 done, 1 failed, streak 1, 0 set aside"
  })
}

test "a rerun for any other name, or in another job, puts nothing back" {
  with_server(() => {
    finish_with_two_bad_records()
    for name in ["cy", "zed", "an", "Ann", "ann%2F", "z".repeat(4_000)] {
      expect order("rerun", name).body == `{"rerun":0,"left":0}`
    }

    expect order("rerun", "ann%00").text_at("error") == "odd_path"  // as on every route
    create_job("k")
    expect order("rerun", "ann", "k").body == `{"rerun":0,"left":0}`
    expect counts() == "0 waiting, 0 claimed, 1 done, 2 set aside"
  })
}

test "reruns that arrive at once put each record back once" {
  with_server(() => {
    finish_with_two_bad_records()
    names = ["ann", "bo", "ann"]
    reruns =
      simulate(only: [], () => tasks.map_index(3, i => order("rerun", names[i]).int_at("rerun")))
    expect reruns.sorted() == [0, 0, 2]
    expect counts() == "2 waiting, 0 claimed, 1 done, 0 set aside"
  })
}
