import server/scenarios { anonymous }
import ./main
import ./scenes { client, hold, operator, start_job, token, with_server }

with scenarios

test "a token that's in both lists is a worker's, under its worker's name" {
  operator_name = each("ann", "otto")
  settings = [
    "OPERATOR_TOKENS=olga:{token("olga")},{operator_name}:{token("ann")}",
    "WORKER_TOKENS=ann:{token("ann")}",
  ]

  scenarios.run(main.main, settings: settings, () => {
    expect client("ann").post("/jobs", `{"name":"k"}`).status() == 403
    start_job(1)
    _ = hold("ann", "0..1")
    expect operator().get("/jobs/j/record?key=k0").text_at("worker") == "ann"
  })
}

test "an operator who has a worker's name can't report on its claim" {
  settings = ["OPERATOR_TOKENS=ann:{token("olga")}", "WORKER_TOKENS=ann:{token("ann")}"]
  scenarios.run(main.main, settings: settings, () => {
    start_job(1)
    held = hold("ann", "0..1")
    expect operator().post("/claims/{held.id}/progress", `{"done_to":1}`).status() == 403
    expect held.progress(1).status() == 200
  })
}

const for_anyone: List<Text> = ["GET /healthz"]
const for_both_roles: List<Text> = ["GET /jobs", "GET /jobs/:job"]

const for_workers: List<Text> = [
  "POST /jobs/:job/claims",
  "GET /claims",
  "POST /claims/:id/progress",
  "POST /claims/:id/split",
  "POST /claims/:id/failure",
]

// A route that's added later has to be for operators alone, or else be listed above.
test "every route refuses strangers, and the role that it isn't for" {
  with_server(() => {
    start_job(1)
    id = hold("ann", "0..1").id
    for (method, pattern) in scenarios.served_routes() {
      route = "{method} {pattern}"
      if for_anyone.has(route) { continue }

      path = pattern
        .replace(":job", "j")
        .replace(":id", id)
        .replace(":state", "done")
        .replace(":name*", "ann")
      for stranger in [anonymous(), client("mallory")] {
        expect stranger.call(method, path, "").status() == 401
      }

      is_for_workers = for_workers.has(route)
      expect (operator().call(method, path, "").status() == 403) == is_for_workers
      expect (client("ann").call(method, path, "").status() == 403)
        == not (is_for_workers or for_both_roles.has(route))
    }
  })
}
