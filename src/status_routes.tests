// The counts and lists that show how a job is going. lapses.tests has the list of stuck records.
import server/scenarios
import ./scenes {
  add_page, client, counts, create_job, hold, numbered, operator, start_job, with_server,
}

with scenarios

test "submitted records are waiting, and jobs are listed in pages" {
  with_server(() => {
    expect operator().get("/jobs/j").status() == 404
    create_job()
    expect add_page(0, numbered(0, 10)).status() == 200
    _ = add_page(10, ["more"])
    create_job("k")
    expect counts() == "11 waiting, 0 claimed, 0 done, 0 set aside"

    first = operator().get("/jobs?limit=1")
    expect first.int_at("jobs.size") == 1 and first.int_at("jobs.0.records") == 11
    second = operator().get("/jobs?cursor={first.text_at("next")}")
    expect second.text_at("jobs.0.name") == "k" and second.int_at("jobs.0.records") == 0
  })
}

test "every list takes a limit from 1 to 5,000" {
  path = each(
    "/jobs",
    "/jobs/j/set-aside",
    "/jobs/j/stuck",
    "/jobs/j/workers",
    "/jobs/j/stretches/waiting",
  )

  with_server(() => {
    create_job()
    for (limit, status) in [("0", 400), ("5001", 400), ("x", 400), ("5000", 200)] {
      expect operator().get("{path}?limit={limit}").status() == status
    }
  })
}

fn shown(path: Str) -> Text { operator().get("/jobs/j/{path}").body }

test "a record is found by its key" {
  with_server(() => {
    start_job(5, stretch_size: 4)
    _ = hold("ann", "0..4").progress(2)
    expect shown("record?key=k1") == `{"position":1,"state":"done","failures":[]}`
    expect shown("record?key=k2") == `{"position":2,"state":"claimed","worker":"ann","failures":[]}`
    expect shown("record?key=k4") == `{"position":4,"state":"waiting","failures":[]}`
    expect operator().get("/jobs/j/record?key=k5").status() == 404
    expect client("ann").get("/jobs/j/record?key=k1").status() == 403
  })
}

test "the operator can see who holds what, and what needs a second worker" {
  with_server(() => {
    expect operator().get("/jobs/j/stretches/done").status() == 404
    start_job(5, stretch_size: 4)
    _ = hold("ann", "0..4").progress(2)
    _ = hold("bo", "4..5").fail_batch(4, 5)
    expect shown("stretches/done")
      == `{"stretches":[{"start":0,"end":2,"first_key":"k0","failures":[]}]}`
    expect shown("stretches/claimed")
      == `{"stretches":[{"start":2,"end":4,"first_key":"k2","worker":"ann","failures":[]}]}`
    waiting = operator().get("/jobs/j/stretches/waiting")
    expect waiting.text_at("stretches.0.failures.0.worker") == "bo"
    expect operator().get("/jobs/j/stretches/lost").status() == 404
    expect client("ann").get("/jobs/j/stretches/done").status() == 403
  })
}

test "a record that's done still shows its one failure, whichever report finished it" {
  is_by_split = each(false, true)
  with_server(() => {
    start_job(1)
    _ = hold("ann", "0..1").fail_batch(0, 1)
    bo = hold("bo", "0..1")
    _ = if is_by_split { bo.split(1, 1) } else { bo.progress(1) }
    expect shown("record?key=k0")
      == `{"position":0,"state":"done","failures":[{"worker":"ann","reason":"crash on ann"}]}`
  })
}
