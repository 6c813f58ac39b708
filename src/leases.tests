// How long a lease lasts, and what renews it. lapses.tests has what happens once it runs out.
import tasks
import server/scenarios { kill, move_clock, power_loss, start, wait }
import ./scenes {
  Held, ask, client, create_job, hold, set, span, start_job, start_with, with_server,
}

with scenarios

type Renewal = never_renewed | by_progress | by_split | by_declining_a_split

// Renews a claim of 0..10 without finishing a record. A split gives up 8..10.
fn renew(held: Held, renewal: Renewal) {
  match renewal {
    :never_renewed => {}
    :by_progress => expect held.progress(0).status() == 200
    :by_split => expect held.split(0, 8).status() == 200
    :by_declining_a_split => expect held.split(0, 10).status() == 200
  }
}

test "a lease lasts just as long as its worker was told, from the claim or the latest report" {
  seconds = each(2, 45, 600, 86_400)
  renewal = each(Renewal.all)
  with_server(() => {
    start_job(10, lease_seconds: seconds)
    answer = ask("ann")
    expect answer.int_at("lease_seconds") == seconds
    ann = Held.of("ann", answer)

    almost = Duration.from_seconds(seconds) - 500ms
    if renewal is not :never_renewed { wait(almost) }
    renew(ann, renewal)
    if renewal is :by_split { _ = hold("cy", "8..10").progress(10) }

    // Her own request for more work neither shortens the lease nor renews it.
    wait(almost)
    for worker in ["ann", "bo"] { expect span(ask(worker)) == "wait" }
    wait(500ms)
    expect ask("bo").int_at("start") == 0
    expect ann.progress(1).text_at("error") == "claim_gone"
  })
}

// Has a worker ask for work, and expects it to be given these positions and this lease.
fn hold_for(worker: Str, expected: Str, lease_seconds: Int) -> Held {
  answer = ask(worker)
  expect span(answer) == expected and answer.int_at("lease_seconds") == lease_seconds
  Held.of(worker, answer)
}

test "a claim that's made after lease_seconds is lowered lapses sooner" {
  with_server(() => {
    start_job(1, lease_seconds: 3_600)
    expect set("lease_seconds", 2).status() == 204
    ann = hold_for("ann", "0..1", 2)
    wait(1s)
    expect span(ask("bo")) == "wait"
    wait(2s)
    _ = hold("bo", "0..1")
    expect ann.progress(1).text_at("error") == "claim_gone"
  })
}

test "a claim that's made after lease_seconds is raised lasts longer" {
  with_server(() => {
    start_job(2, lease_seconds: 1)
    expect set("lease_seconds", 5).status() == 204
    ann = hold_for("ann", "0..2", 5)
    wait(3s)
    expect span(ask("bo")) == "wait"
    expect ann.progress(1).status() == 200
    wait(3s)
    expect span(ask("bo")) == "wait"
  })
}

test "a held claim is renewed for what its worker was told, or for lease_seconds if that's longer" {
  (changes, seconds) = each(("2", 60), ("600", 600), ("600 2", 60), ("2 61", 61))
  renewal = each(Renewal.all)
  with_server(() => {
    start_job(10, lease_seconds: 5)
    expect set("lease_seconds", 60).status() == 204
    ann = hold_for("ann", "0..10", 60)
    for change in changes.words() {
      expect set("lease_seconds", change.to_int() else panic("it's a number")).status() == 204
    }

    kill()
    start([])
    for _ in 0..2 { renew(ann, renewal) }
    if renewal is :by_split { _ = hold("cy", "8..10").progress(10) }
    wait(Duration.from_seconds(if renewal is :never_renewed { 60 } else { seconds }) - 500ms)
    expect span(ask("bo")) == "wait"
    wait(500ms)
    expect ask("bo").int_at("start") == 0
    expect ann.progress(1).text_at("error") == "claim_gone"
  })
}

test "a new claim with a short lease lapses before an earlier one with a long lease" {
  with_server(() => {
    start_job(2, stretch_size: 1, lease_seconds: 600)
    ann = hold_for("ann", "0..1", 600)
    _ = set("lease_seconds", 2)
    _ = hold_for("bo", "1..2", 2)
    wait(2s)
    _ = hold_for("cy", "1..2", 2)
    expect ann.progress(1).status() == 200
  })
}

test "when a change of settings races requests for work, each claim lasts as its worker was told" {
  with_server(() => {
    start_job(2, stretch_size: 1, lease_seconds: 600)
    replies = simulate(only: [], () => tasks.map_index(3, i => match i {
      0 => ask("ann")
      1 => ask("bo")
      else => set("lease_seconds", 30)
    }))

    expect replies[2].status() == 204
    holds = [0, 1].map(i => Held.of(["ann", "bo"][i], replies[i]))
    for i, held in holds {
      expect held.progress(replies[i].int_at("start")).status() == 200
    }

    wait(30s)
    _ = ask("cy")
    for i, held in holds {
      status = held.progress(replies[i].int_at("end")).status()
      expect (replies[i].int_at("lease_seconds"), status) is (600, 200) | (30, 404)
    }
  })
}

test "each job's claims have that job's lease" {
  with_server(() => {
    start_job(1, lease_seconds: 600)
    create_job("k", lease_seconds: 5)
    start_with(["a"], "k")
    long = hold("ann", "0..1")
    short = ask("ann", "k")
    expect short.int_at("lease_seconds") == 5 and short.json_at("keys") == `["a"]`
    listed = client("ann").get("/claims")
    expect listed.text_at("claims.0.job") == "j" and listed.text_at("claims.1.job") == "k"
    expect long.progress(0).status() == 200
    expect Held.of("ann", short).progress(0).status() == 200

    wait(5s)
    _ = hold("bo", "0..1", "k")
    expect span(ask("bo")) == "wait"
  })
}

test "a renewed lease outlasts a power failure, and isn't lengthened by it" {
  with_server(() => {
    start_job(2, lease_seconds: 600)
    ann = hold("ann", "0..2")
    wait(500s)
    _ = ann.progress(1)
    wait(300s)
    power_loss()
    start([])
    wait(290s)
    expect span(ask("bo")) == "wait"
    wait(10s)
    _ = hold("bo", "1..2")
  })
}

test "setting the clock back doesn't cut a lease short" {
  back = each(30s, 1h)
  with_server(() => {
    start_job(2)
    ann = hold("ann", "0..2")
    move_clock(-back)
    expect ann.progress(1).status() == 200
    wait(59s)
    expect span(ask("bo")) == "wait"
  })
}
