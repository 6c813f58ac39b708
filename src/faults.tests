// Tries the server with crashes, a bad disk, and requests that nobody planned.
import tasks
import server/access_test { Customer }
import server/request_search
import server/scenarios { Reply }
import ./scenes {
  ask, client, counts, create_job, hold, operator, order, rerun_keys, span, standing, start_job,
  with_server,
}

with scenarios

// Each call has its own idempotency key, so sending it again is a retry.
fn post_once(name: Str, path: Str, body: Str) -> Reply {
  client(name).with_header("idempotency-key", path.replace("/", "-")).post(path, body)
}

test "whatever fails, a retried page of keys is added once" {
  with_server(() => {
    create_job()
    page = `{"from":0,"keys":["a","b"]}`
    _ = simulate(() => post_once("olga", "/jobs/j/keys", page))
    expect post_once("olga", "/jobs/j/keys", page).int_at("records") == 2
    expect counts() == "2 waiting, 0 claimed, 0 done, 0 set aside"
    _ = operator().post("/jobs/j/start", "")
    expect ask("ann").json_at("keys") == `["a","b"]`
  })
}

const patient = 86_400  // A lease this long outlasts any outage that's simulated.

test "whatever fails, two workers are never given the same records" {
  with_server(() => {
    start_job(4, stretch_size: 4, lease_seconds: patient)
    names = ["ann", "bo"]
    firsts = simulate(() => tasks.map_index(2, i => post_once(names[i], "/jobs/j/claims", "")))
    retries = names.map(name => post_once(name, "/jobs/j/claims", ""))
    expect retries.map(reply => span(reply)).sorted() == ["0..4", "wait"]
    for i, first in firsts {
      if first.end is :status(200) { expect first.body == retries[i].body }
    }
  })
}

test "whatever fails, a split is saved whole or not at all, and is kept once it's confirmed" {
  with_server(() => {
    start_job(4, stretch_size: 4, lease_seconds: patient)
    ann = hold("ann", "0..4")
    reply = simulate(() => ann.split(1, 3))
    split = "1 waiting, 2 claimed, 1 done, 0 set aside"
    unsplit = "0 waiting, 4 claimed, 0 done, 0 set aside"
    expect counts() == split or (counts() == unsplit and reply.end is not :status(200))
    expect ann.split(1, 3).status() == 200
    _ = hold("bo", "3..4")
  })
}

test "whatever fails, one worker's retried failure doesn't set a record aside" {
  with_server(() => {
    start_job(4, stretch_size: 4, lease_seconds: patient)
    path = "/claims/{hold("ann", "0..4").id}/failure"
    batch = `{"done_to":3,"failed_to":4,"reason":"crash"}`
    _ = simulate(() => post_once("ann", path, batch))
    expect post_once("ann", path, batch).status() == 204
    expect counts() == "1 waiting, 0 claimed, 3 done, 0 set aside"
    expect standing("ann") == "3 done, 1 failed, streak 1, 0 set aside"
    _ = hold("bo", "3..4").fail_batch(3, 4)
    expect counts() == "0 waiting, 0 claimed, 3 done, 1 set aside"
  })
}

test "whatever fails, a worker's retried rerun says what it put back" {
  with_server(() => {
    start_job(4, stretch_size: 4, lease_seconds: patient)
    _ = hold("ann", "0..4").fail_batch(3, 4)
    _ = hold("bo", "3..4").fail_batch(3, 4)
    _ = simulate(() => post_once("olga", "/jobs/j/workers/bo/rerun", ""))
    expect post_once("olga", "/jobs/j/workers/bo/rerun", "").body == `{"rerun":1,"left":0}`
    expect counts() == "1 waiting, 0 claimed, 3 done, 0 set aside"
  })
}

test "whatever fails, new settings are saved together or not at all, and are kept once confirmed" {
  with_server(() => {
    start_job(4, stretch_size: 4, lease_seconds: patient)
    body = `{"stretch_size":2,"lease_seconds":30}`
    reply = simulate(() => operator().post("/jobs/j/settings", body))
    answer = ask("ann")
    told = "{span(answer)} for {answer.int_at("lease_seconds")}"
    expect told == "0..2 for 30" or (told == "0..4 for 86400" and reply.end is not :status(204))
  })
}

// Passes through every route, so that the search has working requests to vary. Everyone shares the
// one job, so only the first call sets it up.
fn set_up(_name: Str) -> Customer {
  if operator().get("/jobs/j").status() == 404 {
    start_job(6)
    ann = hold("ann", "0..6")
    _ = ann.progress(1)
    _ = ann.split(1, 4)
    _ = ann.fail_batch(1, 2)
    _ = hold("bo", "1..2").fail_batch(1, 2)
    _ = rerun_keys(["k1"])
    _ = order("suspend", "bo")
    _ = order("resume", "bo")
    settings = `{"stretch_size":50,"lease_seconds":30,"slow_seconds":5,"max_streak":3}`
    _ = operator().post("/jobs/j/settings", settings)
    for worker in ["ann", "bo"] { _ = hold(worker, "1..2").fail_batch(1, 2) }
    _ = order("rerun", "ann")
    for worker in ["ann", "bo"] { _ = hold(worker, "1..2").fail_batch(1, 2) }
    _ = hold("ann", "2..4")
  }

  Customer { people: [operator(), client("ann"), client("bo")] }
}

test "no sequence of requests breaks a rule or causes a panic" (seed: request_search.Seed) {
  request_search.run(with_server, seed, set_up)
}
