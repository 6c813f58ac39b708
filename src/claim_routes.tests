// Who gets work, how many claims a worker may hold, and listing them.
import tasks
import server/scenarios { kill, start, wait }
import ./scenes {
  add_page, ask, client, counts, create_job, hold, numbered, operator, span, start_job, with_server,
}

with scenarios

test "once a job has started, workers get its stretches in order" {
  with_server(() => {
    expect ask("ann").status() == 404
    create_job(stretch_size: 3)
    expect add_page(0, numbered(0, 5)).status() == 200
    expect span(ask("ann")) == "wait"
    expect operator().post("/jobs/j/start", "").status() == 204
    expect ask("ann").json_at("keys") == `["k0","k1","k2"]`
    expect ask("bo").json_at("keys") == `["k3","k4"]`
    expect span(ask("cy")) == "wait"
    expect counts() == "0 waiting, 5 claimed, 0 done, 0 set aside"
  })
}

test "workers that ask at the same time get different records" {
  with_server(() => {
    start_job(4, stretch_size: 2)
    names = ["ann", "bo", "cy"]
    spans = simulate(only: [], () => tasks.map_index(3, i => span(ask(names[i]))))
    expect spans.sorted() == ["0..2", "2..4", "wait"]
  })
}

test "one worker can't hold more than 100 claims" {
  with_server(() => {
    start_job(101, stretch_size: 1)
    for _ in 0..100 { expect ask("ann").status() == 200 }
    expect ask("ann").text_at("error") == "too_many_claims"
    expect span(ask("bo")) == "100..101"
  })
}

test "a worker can list its own claims, even after the server's crash" {
  with_server(() => {
    start_job(10)
    ann = hold("ann", "0..10")
    _ = ann.progress(3)
    kill()
    start([])
    listed = client("ann").get("/claims")
    expect listed.int_at("claims.size") == 1 and listed.text_at("claims.0.id") == ann.id
    expect listed.int_at("claims.0.done_to") == 3 and listed.int_at("claims.0.end") == 10
    expect client("bo").get("/claims").int_at("claims.size") == 0
  })
}

test "a worker's limit counts neither another job's claims nor those that have run out" {
  with_server(() => {
    start_job(100, stretch_size: 1)
    start_job(1, job: "k")
    for _ in 0..100 { expect ask("ann").status() == 200 }
    _ = hold("ann", "0..1", "k")
    wait(60s)
    _ = hold("ann", "0..1")
  })
}

test "claims that have run out don't count against a worker, however many ran out before them" {
  with_server(() => {
    start_job(200, stretch_size: 1)
    for worker in ["cy", "ann"] {
      for _ in 0..100 { expect ask(worker).status() == 200 }
    }

    wait(60s)
    _ = hold("ann", "0..1")
  })
}

type Name = ann | bo | cy
type Step = ask_once(Name) | ask_past_the_limit(Name) | pause
type Steps = List<Step> where it.size <= 8

// The job has more records than the steps can claim, so there's always work to be had.
test "a worker gets work unless it holds 100 claims whose leases still last" (steps: Steps) {
  set_time_limit(5m)
  with_server(() => {
    start_job(1_000, stretch_size: 1)

    // Who was given each claim since the last pause, and in the stretch of time before that.
    var recent = List<Name>(), older = List<Name>()
    for step in steps {
      (worker, times) = match step {
        :ask_once(name) => (name, 1)
        :ask_past_the_limit(name) => (name, 101)
        :pause => {
          wait(40s)  // One pause is inside a lease, and two are past it.
          older = replace(edit recent, [])
          continue
        }
      }

      for _ in 0..times {
        answer = ask(worker.name)
        if (older + recent).count(holder => holder == worker) == 100 {
          expect answer.text_at("error") == "too_many_claims"
          break
        }

        expect answer.text_at("status") == "claimed"
        recent.push(worker)
      }
    }
  })
}
