import server/scenarios { Reply }
import ./scenes { ask, client, counts, hold, operator, span, start_job, with_server }

with scenarios

// Leaves k0 done, and k1 and k2 set aside.
fn finish_with_two_bad_records() {
  start_job(3, stretch_size: 1)
  _ = hold("ann", "0..1").progress(1)
  for bad in 1..3 {
    for worker in ["ann", "bo"] {
      _ = hold(worker, "{bad}..{bad + 1}").fail_batch(bad, bad + 1)
    }
  }
}

fn rerun_keys(keys: [Str]) -> Reply {
  operator().post("/jobs/j/rerun", json.object().put("keys", keys).finish())
}

test "the operator is shown each bad record, with both of its failures" {
  with_server(() => {
    expect operator().get("/jobs/j/set-aside").status() == 404
    finish_with_two_bad_records()
    first = operator().get("/jobs/j/set-aside?limit=1")
    expect first.int_at("records.size") == 1 and first.text_at("records.0.key") == "k1"
    expect first.json_at("records.0.failures")
      == `[{"worker":"ann","reason":"crash on ann"},{"worker":"bo","reason":"crash on bo"}]`

    rest = operator().get("/jobs/j/set-aside?cursor={first.text_at("next")}")
    expect rest.int_at("records.size") == 1 and rest.int_at("records.0.position") == 2
  })
}

test "a record that's rerun starts afresh, and needs two new failures to be set aside" {
  with_server(() => {
    finish_with_two_bad_records()
    expect span(ask("ann")) == "finished"
    expect rerun_keys(["k2", "k1"]).status() == 204
    _ = hold("ann", "1..2").progress(2)
    _ = hold("bo", "2..3").fail_batch(2, 3)
    expect counts() == "1 waiting, 0 claimed, 2 done, 0 set aside"
    _ = hold("ann", "2..3").fail_batch(2, 3)
    expect counts() == "0 waiting, 0 claimed, 2 done, 1 set aside"
  })
}

test "a rerun that names any other record changes nothing" {
  with_server(() => {
    expect rerun_keys(["k1"]).status() == 404
    finish_with_two_bad_records()
    expect rerun_keys(["k1", "k0"]).text_at("error") == "not_set_aside"
    expect rerun_keys(["k1", "k1"]).text_at("error") == "not_set_aside"
    expect rerun_keys(["k1", "k9"]).text_at("error") == "unknown_key"
    expect client("ann").post("/jobs/j/rerun", `{"keys":["k1"]}`).status() == 403
    expect client("ann").get("/jobs/j/set-aside").status() == 403
    expect counts() == "0 waiting, 0 claimed, 1 done, 2 set aside"
  })
}

test "starting a job again leaves its records set aside" {
  with_server(() => {
    start_job(1)
    for worker in ["ann", "bo"] { _ = hold(worker, "0..1").fail_batch(0, 1) }
    expect operator().post("/jobs/j/start", "").status() == 204
    expect counts() == "0 waiting, 0 claimed, 0 done, 1 set aside"
    expect operator().get("/jobs/j/set-aside").json_at("records.0.failures")
      == `[{"worker":"ann","reason":"crash on ann"},{"worker":"bo","reason":"crash on bo"}]`
    expect span(ask("cy")) == "finished"
  })
}
