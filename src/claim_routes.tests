import tasks
import server/scenarios
import ./scenes { ask, client, counts, operator, span, start_job, submit, with_server }

with scenarios

test "once a job has started, workers get its stretches in order" {
  with_server(() => {
    expect ask("ann").status() == 404
    submit(5, stretch_size: 3)
    expect span(ask("ann")) == "wait"
    expect operator().post("/jobs/j/start", "").status() == 204
    expect ask("ann").json_at("keys") == `["k0","k1","k2"]`
    expect ask("bo").json_at("keys") == `["k3","k4"]`
    expect span(ask("cy")) == "wait"
    expect counts() == "0 waiting, 5 claimed, 0 done, 0 set aside"
  })
}

test "workers that ask at the same time get different records" {
  with_server(() => {
    start_job(4, stretch_size: 2)
    names = ["ann", "bo", "cy"]
    spans = simulate(only: [], () => tasks.map_index(3, i => span(ask(names[i]))))
    expect spans.sorted() == ["0..2", "2..4", "wait"]
  })
}

test "an operator can't claim, and a worker can't act as an operator" {
  with_server(() => {
    submit(1)
    expect ask("olga").status() == 403
    expect client("ann").post("/jobs", `{"name":"k"}`).status() == 403
    expect client("ann").post("/jobs/j/keys", `{"from":1,"keys":["a"]}`).status() == 403
    expect client("ann").post("/jobs/j/start", "").status() == 403
  })
}

test "one worker can't hold more than 100 claims" {
  with_server(() => {
    start_job(101, stretch_size: 1)
    for _ in 0..100 { expect ask("ann").status() == 200 }
    expect ask("ann").text_at("error") == "too_many_claims"
    expect span(ask("bo")) == "100..101"
  })
}
