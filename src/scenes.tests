// Helpers for the tests that run the real server on a simulated network, disk and clock.
import json
import server/scenarios { Reply, TestClient, as_user }
import ./main

pub fn token(name: Str) -> Text { "{name}-0123456789abcdef" }

pub fn with_server(scene: fn()) {
  workers = ["ann", "bo", "cy"].map(name => "{name}:{token(name)}").join(",")
  settings = ["OPERATOR_TOKENS=olga:{token("olga")}", "WORKER_TOKENS={workers}"]
  scenarios.run(main.main, settings: settings, scene)
}

pub fn client(name: Str) -> TestClient {
  as_user(name).with_header("authorization", "Bearer {token(name)}")
}

pub fn operator() -> TestClient { client("olga") }

// Creates the job "j", with the keys "k0", "k1" and so on.
pub fn submit(
  records: Size,
  stretch_size: Int = 100,
  lease_seconds: Int? = none,
  slow_seconds: Int? = none,
  max_streak: Int? = none,
) {
  var job = json.object().put("name", "j").put("stretch_size", stretch_size)
  if lease_seconds is some(seconds) { job = job.put("lease_seconds", seconds) }
  if slow_seconds is some(seconds) { job = job.put("slow_seconds", seconds) }
  if max_streak is some(streak) { job = job.put("max_streak", streak) }
  expect operator().post("/jobs", job.finish()).status() == 201
  page = json.object().put("from", 0).put("keys", List.filled_by(records, i => "k{i}")).finish()
  expect operator().post("/jobs/j/keys", page).status() == 200
}

pub fn counts() -> Text {
  job = operator().get("/jobs/j")
  ["waiting", "claimed", "done", "set_aside"]
    .map(state => "{job.int_at(state)} {state.replace("_", " ")}")
    .join(", ")
}

// Returns how many of each listed worker's claims in a job have lapsed, as in "ann 0, cy 2".
pub fn lapses(job: Str = "j") -> Text {
  listed = operator().get("/jobs/{job}/workers")
  List
    .filled_by(listed.int_at("workers.size"), i => {
      "{listed.text_at("workers.{i}.name")} {listed.int_at("workers.{i}.lapses")}"
    })
    .join(", ")
}

// Describes a worker as the operator's list for "j" shows it.
pub fn standing(worker: Str) -> Text {
  listed = operator().get("/jobs/j/workers")
  names = List.filled_by(listed.int_at("workers.size"), i => listed.text_at("workers.{i}.name"))
  at = names.find(worker) else return "not listed"
  [done, failures, streak, set_aside] = ["done", "failures", "streak", "set_aside"].map(
    field => listed.int_at("workers.{at}.{field}")
  ) else panic("there are four")
  suspended = if listed.json_at("workers.{at}.is_suspended") == "true" { ", suspended" } else { "" }
  "{done} done, {failures} failed, streak {streak}, {set_aside} set aside{suspended}"
}

// Describes a record of "j" by its state and who it has failed on, as in "set_aside ann bo".
pub fn record(position: Int) -> Text {
  shown = operator().get("/jobs/j/record?key=k{position}")
  failed_on =
    List.filled_by(shown.int_at("failures.size"), i => shown.text_at("failures.{i}.worker"))
  ([shown.text_at("state")] + failed_on).join(" ")
}

// Has the operator suspend, resume or rerun a worker in "j".
pub fn order(action: Str, worker: Str) -> Reply {
  operator().post("/jobs/j/workers/{worker}/{action}", "")
}

pub fn start_job(
  records: Size,
  stretch_size: Int = 100,
  lease_seconds: Int? = none,
  slow_seconds: Int? = none,
  max_streak: Int? = none,
) {
  submit(records, stretch_size, lease_seconds, slow_seconds, max_streak)
  expect operator().post("/jobs/j/start", "").status() == 204
}

pub fn set(setting: Str, value: Int) -> Reply {
  operator().post("/jobs/j/settings", json.object().put(setting, value).finish())
}

pub fn set_max_streak(streak: Int) -> Reply { set("max_streak", streak) }

pub fn ask(worker: Str) -> Reply { client(worker).post("/jobs/j/claims", "") }

// Describes an answer to `ask`, as in "0..10" or "wait".
pub fn span(answer: Reply) -> Text {
  status = answer.text_at("status")
  if status == "claimed" { "{answer.int_at("start")}..{answer.int_at("end")}" } else { status }
}

// A claim, as the worker that holds it knows it.
pub data Held { worker: Text, id: Text }

// Has a worker ask for work, and expects it to be given these positions.
pub fn hold(worker: Str, expected: Str) -> Held {
  answer = ask(worker)
  expect span(answer) == expected
  Held { worker, id: answer.text_at("id") }
}

pub fn Held.progress(self, done_to: Int) -> Reply {
  client(@worker).post("/claims/{@id}/progress", json.object().put("done_to", done_to).finish())
}

pub fn Held.fail_batch(self, done_to: Int, failed_to: Int) -> Reply {
  batch = json.object().put("done_to", done_to).put("failed_to", failed_to)
  client(@worker).post("/claims/{@id}/failure", batch.put("reason", "crash on {@worker}").finish())
}

pub fn Held.split(self, done_to: Int, at: Int) -> Reply {
  split = json.object().put("done_to", done_to).put("at", at).finish()
  client(@worker).post("/claims/{@id}/split", split)
}
