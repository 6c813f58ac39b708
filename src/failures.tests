// What a reported failure does to its records. streaks.tests has what it does to its worker.
import server/scenarios
import ./scenes {
  Held, ask, client, counts, create_job, hold, operator, order, record, span, standing, start_job,
  start_with, with_server,
}

with scenarios

test "a failing batch is halved until its bad record is alone" {
  with_server(() => {
    start_job(10)
    expect hold("ann", "0..10").fail_batch(2, 7).status() == 204
    expect counts() == "8 waiting, 0 claimed, 2 done, 0 set aside"
    _ = hold("ann", "2..4").progress(4)
    _ = hold("ann", "4..7").fail_batch(4, 7)
    _ = hold("bo", "4..5").progress(5)
    _ = hold("bo", "5..7").fail_batch(5, 7)
    _ = hold("ann", "5..6").fail_batch(5, 6)

    // Bo's failure in a batch of two didn't count against the record.
    expect counts() == "5 waiting, 0 claimed, 5 done, 0 set aside"
    _ = hold("bo", "5..6").fail_batch(5, 6)
    expect counts() == "4 waiting, 0 claimed, 5 done, 1 set aside"
  })
}

test "a record that failed alone goes to a different worker, ahead of other work" {
  second = each("ann", "cy")
  with_server(() => {
    start_job(3, stretch_size: 1)
    _ = hold("bo", "0..1").progress(1)
    _ = hold("bo", "1..2").fail_batch(1, 2)
    _ = hold(second, "1..2").progress(2)
    _ = hold("bo", "2..3").fail_batch(2, 3)
    expect span(ask("bo")) == "wait"
    _ = hold(second, "2..3").fail_batch(2, 3)
    expect counts() == "0 waiting, 0 claimed, 2 done, 1 set aside"
    expect span(ask("bo")) == "finished"
  })
}

test "a failed batch has to be inside what's left of the claim, and is counted once" {
  with_server(() => {
    start_job(10, stretch_size: 5)
    ann = hold("ann", "0..5")
    _ = ann.progress(2)
    for (from, to) in [(1, 3), (3, 3), (4, 3), (4, 6)] {
      expect ann.fail_batch(from, to).text_at("error") == "outside_claim"
    }

    expect Held { ..ann, worker: "bo" }.fail_batch(2, 3).text_at("error") == "claim_gone"
    expect ann.fail_batch(2, 3).status() == 204
    expect ann.fail_batch(2, 3).text_at("error") == "claim_gone"
    expect counts() == "8 waiting, 0 claimed, 2 done, 0 set aside"
  })
}

test "a reason is kept whole up to 4,096 bytes, and a report with a longer one changes nothing" {
  longest = "é".repeat(2_048)
  with_server(() => {
    create_job()
    start_with(["S-1", "S-2"])
    ann = hold("ann", "0..2")
    expect ann.fail_batch(1, 2, reason: "{longest}x").status() == 400
    expect counts() == "0 waiting, 2 claimed, 0 done, 0 set aside"
    expect standing("ann") == "0 done, 0 failed, streak 0, 0 set aside"

    expect ann.fail_batch(1, 2, reason: longest).status() == 204
    expect counts() == "1 waiting, 0 claimed, 1 done, 0 set aside"
    expect operator().get("/jobs/j/record?key=S-2").text_at("failures.0.reason") == longest
  })
}

test "a worker can give a whole claim back, and a record's failure isn't forgotten" {
  with_server(() => {
    start_job(1)
    _ = hold("ann", "0..1").fail_batch(0, 1)
    expect hold("bo", "0..1").split(0, 0).body == `{"done_to":0,"end":0}`
    expect span(ask("ann")) == "wait"
    _ = hold("cy", "0..1").fail_batch(0, 1)
    expect counts() == "0 waiting, 0 claimed, 0 done, 1 set aside"
  })
}

test "a suspended worker's reports are accepted, but its failure isn't held against a record" {
  with_server(() => {
    start_job(4, stretch_size: 2)
    retrying = client("ann").with_header("idempotency-key", "first")
    answer = retrying.post("/jobs/j/claims", "")
    expect span(answer) == "0..2"
    for _ in 0..2 { expect order("suspend", "ann").status() == 204 }
    expect retrying.post("/jobs/j/claims", "").body == answer.body
    expect span(ask("ann")) == "wait"

    ann = Held.of("ann", answer)
    expect ann.progress(1).status() == 200
    expect standing("ann") == "1 done, 0 failed, streak 0, 0 set aside, suspended"
    expect ann.fail_batch(1, 2).status() == 204
    expect record("k1") == "waiting"
    expect standing("ann") == "1 done, 1 failed, streak 1, 0 set aside, suspended"

    expect order("resume", "ann").status() == 204
    expect standing("ann") == "1 done, 1 failed, streak 0, 0 set aside"
    _ = hold("ann", "1..2")
  })
}

test "a new failure takes the place of one whose worker is now suspended" {
  with_server(() => {
    start_job(1)
    _ = hold("ann", "0..1").fail_batch(0, 1)
    _ = order("suspend", "ann")
    _ = hold("bo", "0..1").fail_batch(0, 1)
    expect record("k0") == "waiting bo"
    expect span(ask("bo")) == "wait"
    _ = hold("cy", "0..1").fail_batch(0, 1)
    expect record("k0") == "set_aside bo cy"
  })
}

test "what counts is who is suspended when the second failure is reported" {
  (suspended, outcome) = each(
    ("", "set_aside ann bo"),
    ("ann", "waiting bo"),
    ("bo", "waiting ann"),
    ("ann bo", "waiting ann"),
  )

  with_server(() => {
    start_job(1)
    _ = hold("ann", "0..1").fail_batch(0, 1)
    _ = order("suspend", "ann")
    bo = hold("bo", "0..1")
    _ = order("resume", "ann")
    for name in suspended.words() { _ = order("suspend", name) }
    expect bo.fail_batch(0, 1).status() == 204
    expect record("k0") == outcome
  })
}

test "a suspended worker's earlier failure outlasts its rerun, and counts again once it's resumed" {
  with_server(() => {
    create_job()
    start_with(["S-1"])
    _ = hold("ann", "0..1").fail_batch(0, 1)
    expect order("suspend", "ann").status() == 204
    expect order("rerun", "ann").body == `{"rerun":0,"left":0}`
    expect order("resume", "ann").status() == 204
    expect span(ask("ann")) == "wait"
    _ = hold("bo", "0..1").fail_batch(0, 1)
    expect record("S-1") == "set_aside ann bo"
  })
}

// Does what README.md asks of a worker that crashed while it was converting one record.
fn restart(worker: Str, converting: Int) {
  listed = client(worker).get("/claims")
  for i in 0..listed.int_at("claims.size") {
    held = Held.of(worker, listed, "claims.{i}.")
    (done_to, end) = (listed.int_at("claims.{i}.done_to"), listed.int_at("claims.{i}.end"))
    if done_to <= converting < end {
      expect held.fail_batch(converting, converting + 1).status() == 204
    } else {
      expect held.split(done_to, done_to).status() == 200
    }
  }
}

test "workers that crash while they hold other claims set aside only the bad record" {
  bad = each(0, 1)
  with_server(() => {
    start_job(2, stretch_size: 1)
    for worker in ["ann", "bo"] {
      for _ in 0..2 { expect ask(worker).text_at("status") == "claimed" }
      restart(worker, bad)
    }

    expect counts() == "1 waiting, 0 claimed, 0 done, 1 set aside"
    expect operator().get("/jobs/j/set-aside").text_at("records.0.key") == "k{bad}"
  })
}
