// When a claim is asked to split, and what its worker's answer hands over.
import tasks
import server/scenarios { wait }
import ./scenes { Held, ask, counts, hold, set, span, start_job, with_server }

with scenarios

test "an idle worker gets the end of a slow claim, from the point that its owner confirms" {
  with_server(() => {
    start_job(100)
    ann = hold("ann", "0..100")
    wait(20s)
    expect ann.progress(10).body == `{"done_to":10,"end":100}`  // Nobody is idle yet.

    expect span(ask("bo")) == "wait"
    expect ann.progress(20).body == `{"done_to":20,"end":100,"split_at":60}`
    expect span(ask("bo")) == "wait"
    expect counts() == "0 waiting, 80 claimed, 20 done, 0 set aside"

    // Ann already has a batch under way that reaches 70.
    expect ann.split(20, 70).body == `{"done_to":20,"end":70}`
    expect ann.progress(71).text_at("error") == "outside_claim"
    expect ann.progress(30).body == `{"done_to":30,"end":70}`
    _ = hold("bo", "70..100")
  })
}

test "a claim isn't slow until it has lasted its job's slow_seconds" {
  with_server(() => {
    start_job(2, slow_seconds: 30)
    ann = hold("ann", "0..2")
    wait(29s)
    _ = ask("bo")
    expect ann.progress(0).body == `{"done_to":0,"end":2}`
    wait(1s)
    _ = ask("bo")
    expect ann.progress(0).body == `{"done_to":0,"end":2,"split_at":1}`
  })
}

test "a worker that slows down late is relieved at twice its job's slow_seconds" {
  with_server(() => {
    start_job(1_000, stretch_size: 1_000, slow_seconds: 1)
    ann = hold("ann", "0..1000")
    _ = ann.progress(900)
    wait(1.5s)
    expect span(ask("bo")) == "wait"
    expect ann.progress(900).body == `{"done_to":900,"end":1000}`
    wait(1s)
    expect span(ask("bo")) == "wait"
    expect ann.progress(900).body == `{"done_to":900,"end":1000,"split_at":950}`
    expect ann.split(900, 950).status() == 200
    _ = hold("bo", "950..1000")
  })
}

test "a claim with one record left is never asked to split" {
  with_server(() => {
    start_job(1_000, stretch_size: 1_000, slow_seconds: 1)
    ann = hold("ann", "0..1000")
    _ = ann.progress(999)
    for pause in [1.5s, 1s, 50s] {
      wait(pause)
      expect span(ask("bo")) == "wait"
      expect ann.progress(999).body == `{"done_to":999,"end":1000}`
    }
  })
}

test "an idle worker has a claim asked to split exactly when it's slow, by its pace or its age" {
  done = each(0..12)
  age = Duration.from_seconds(each(1..6)) + 500ms  // The time that requests take can't decide.
  with_server(() => {
    start_job(12, slow_seconds: 2)
    ann = hold("ann", "0..12")
    _ = ann.progress(done)
    wait(age)
    expect span(ask("bo")) == "wait"

    left = 12 - done
    is_slow = age >= 4s or (age >= 2s and age * left > 2s * max(done, 1))
    split_at = if is_slow and left >= 2 { ",\"split_at\":{12 - left / 2}" } else { "" }
    expect ann.progress(done).body == "\{\"done_to\":{done},\"end\":12{split_at}}"
  })
}

test "a split can't hand over what's done, or take back what was given up" {
  with_server(() => {
    start_job(10)
    ann = hold("ann", "0..10")
    _ = ann.progress(4)
    for _ in 0..2 { expect ann.split(4, 8).status() == 200 }
    for (done_to, at) in [(3, 3), (4, 3), (6, 5), (4, 9)] {
      expect ann.split(done_to, at).text_at("error") == "outside_claim"
    }

    expect Held { ..ann, worker: "bo" }.split(4, 5).text_at("error") == "claim_gone"
    expect counts() == "2 waiting, 4 claimed, 4 done, 0 set aside"
  })
}

test "when a split races a report past its point, only one is taken" {
  with_server(() => {
    start_job(10)
    ann = hold("ann", "0..10")
    replies = simulate(only: [], () => tasks.map_index(3, i => match i {
      0 => ann.split(2, 5)
      1 => ann.progress(7)
      else => ask("bo")
    }))

    is_split = replies[0].status() == 200
    expect replies.first_items(2).map(reply => reply.status()).sorted() == [200, 409]
    expect span(replies[2]) == "wait" or (is_split and span(replies[2]) == "5..10")
  })
}

test "a lower slow_seconds has a held claim asked to split, and a higher one leaves it asked" {
  with_server(() => {
    start_job(100, slow_seconds: 3_600)
    ann = hold("ann", "0..100")
    _ = ann.progress(20)
    wait(3s)
    expect span(ask("bo")) == "wait"
    expect ann.progress(20).body == `{"done_to":20,"end":100}`

    for seconds in [1, 3_600] {
      expect set("slow_seconds", seconds).status() == 204
      expect span(ask("bo")) == "wait"
      expect ann.progress(20).body == `{"done_to":20,"end":100,"split_at":60}`
    }
  })
}

test "a higher slow_seconds spares a held claim that would have been slow" {
  with_server(() => {
    start_job(100, slow_seconds: 1)
    ann = hold("ann", "0..100")
    wait(3s)
    expect set("slow_seconds", 3_600).status() == 204
    expect span(ask("bo")) == "wait"
    expect ann.progress(20).body == `{"done_to":20,"end":100}`
  })
}
