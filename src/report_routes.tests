// Reports of progress. The other two kinds are in splits.tests and failures.tests.
import server/scenarios
import ./scenes { Held, ask, counts, hold, operator, span, start_job, with_server }

with scenarios

test "progress is counted, and the last report finishes the job" {
  with_server(() => {
    start_job(10)
    ann = hold("ann", "0..10")
    for _ in 0..2 { expect ann.progress(4).body == `{"done_to":4,"end":10}` }
    expect counts() == "0 waiting, 6 claimed, 4 done, 0 set aside"
    expect operator().get("/jobs/j").json_at("is_finished") == "false"

    expect ann.progress(10).body == `{"done_to":10,"end":10}`
    expect counts() == "0 waiting, 0 claimed, 10 done, 0 set aside"
    expect operator().get("/jobs/j").json_at("is_finished") == "true"
    expect span(ask("bo")) == "finished"
    expect ann.progress(10).text_at("error") == "claim_gone"
  })
}

test "progress can't go back, leave the claim or come from another worker" {
  with_server(() => {
    start_job(10, stretch_size: 5)
    ann = hold("ann", "0..5")
    _ = ann.progress(3)
    expect ann.progress(2).text_at("error") == "outside_claim"
    expect ann.progress(6).text_at("error") == "outside_claim"
    expect ann.progress(-1).status() == 400
    expect Held { ..ann, worker: "bo" }.progress(5).text_at("error") == "claim_gone"
    expect counts() == "5 waiting, 2 claimed, 3 done, 0 set aside"
  })
}
