// Helpers for the tests that run the real server on a simulated network, disk and clock.
import json
import server/scenarios { TestClient, as_user }
import ./main

pub fn with_server(scene: fn()) {
  scenarios.run(main.main, settings: ["OPERATOR_TOKENS=olga:olga-0123456789abcdef"], scene)
}

pub fn client(name: Str) -> TestClient {
  as_user(name).with_header("authorization", "Bearer {name}-0123456789abcdef")
}

pub fn operator() -> TestClient { client("olga") }

// Creates the job "j", with the keys "k0", "k1" and so on.
pub fn submit(records: Size, stretch_size: Int = 100) {
  job = json.object().put("name", "j").put("stretch_size", stretch_size).finish()
  expect operator().post("/jobs", job).status() == 201
  page = json.object().put("from", 0).put("keys", List.filled_by(records, i => "k{i}")).finish()
  expect operator().post("/jobs/j/keys", page).status() == 200
}

pub fn counts() -> Text {
  job = operator().get("/jobs/j")
  ["waiting", "claimed", "done", "set_aside"]
    .map(state => "{job.int_at(state)} {state.replace("_", " ")}")
    .join(", ")
}
