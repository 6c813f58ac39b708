import server/scenarios
import ./scenes { counts, operator, submit, with_server }

with scenarios

test "submitted records are waiting, and jobs are listed in pages" {
  with_server(() => {
    expect operator().get("/jobs/j").status() == 404
    submit(10)
    _ = operator().post("/jobs/j/keys", `{"from":10,"keys":["more"]}`)
    _ = operator().post("/jobs", `{"name":"k"}`)
    expect counts() == "11 waiting, 0 claimed, 0 done, 0 set aside"

    first = operator().get("/jobs?limit=1")
    expect first.int_at("jobs.size") == 1 and first.int_at("jobs.0.records") == 11
    second = operator().get("/jobs?cursor={first.text_at("next")}")
    expect second.text_at("jobs.0.name") == "k" and second.int_at("jobs.0.records") == 0
  })
}
