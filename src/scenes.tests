// Helpers for the tests that run the real server on a simulated network, disk and clock. Each
// works on the job "j", unless it's given another.
import json
import server/scenarios { Reply, TestClient, as_user }
import ./main

pub fn token(name: Str) -> Text { "{name}-0123456789abcdef" }

pub fn with_server(scene: fn()) {
  workers = ["ann", "bo", "cy"].map(name => "{name}:{token(name)}").join(",")
  settings = ["OPERATOR_TOKENS=olga:{token("olga")}", "WORKER_TOKENS={workers}"]
  scenarios.run(main.main, settings: settings, scene)
}

pub fn client(name: Str) -> TestClient {
  as_user(name).with_header("authorization", "Bearer {token(name)}")
}

pub fn operator() -> TestClient { client("olga") }

pub fn create_job(
  job: Str = "j",
  stretch_size: Int? = none,
  lease_seconds: Int? = none,
  slow_seconds: Int? = none,
  max_streak: Int? = none,
) {
  var body = json.object().put("name", job)
  if stretch_size is some(size) { body = body.put("stretch_size", size) }
  if lease_seconds is some(seconds) { body = body.put("lease_seconds", seconds) }
  if slow_seconds is some(seconds) { body = body.put("slow_seconds", seconds) }
  if max_streak is some(streak) { body = body.put("max_streak", streak) }
  expect operator().post("/jobs", body.finish()).status() == 201
}

// Returns the keys "k0", "k1" and so on, for the positions from `from` up to `to`.
pub fn numbered(from: Int, to: Int) -> List<Text> { List.filled_by(to - from, i => "k{from + i}") }

pub fn add_page(from: Int, keys: [Text], job: Str = "j") -> Reply {
  operator().post("/jobs/{job}/keys", json.object().put("from", from).put("keys", keys).finish())
}

// Gives a job that has no keys these ones, and starts it.
pub fn start_with(keys: [Text], job: Str = "j") {
  expect add_page(0, keys, job).status() == 200
  expect operator().post("/jobs/{job}/start", "").status() == 204
}

// Creates and starts a job with numbered keys.
pub fn start_job(
  records: Size,
  stretch_size: Int = 100,
  lease_seconds: Int? = none,
  slow_seconds: Int? = none,
  max_streak: Int? = none,
  job: Str = "j",
) {
  create_job(job, stretch_size, lease_seconds, slow_seconds, max_streak)
  start_with(numbered(0, records), job)
}

pub fn counts(job: Str = "j") -> Text {
  shown = operator().get("/jobs/{job}")
  ["waiting", "claimed", "done", "set_aside"]
    .map(state => "{shown.int_at(state)} {state.replace("_", " ")}")
    .join(", ")
}

// Returns how many of each listed worker's claims in a job have lapsed, as in "ann 0, cy 2".
pub fn lapses(job: Str = "j") -> Text {
  listed = operator().get("/jobs/{job}/workers")
  List
    .filled_by(listed.int_at("workers.size"), i => {
      "{listed.text_at("workers.{i}.name")} {listed.int_at("workers.{i}.lapses")}"
    })
    .join(", ")
}

// Describes a worker as the operator's list shows it.
pub fn standing(worker: Str, job: Str = "j") -> Text {
  listed = operator().get("/jobs/{job}/workers")
  names = List.filled_by(listed.int_at("workers.size"), i => listed.text_at("workers.{i}.name"))
  at = names.find(worker) else return "not listed"
  [done, failures, streak, set_aside] = ["done", "failures", "streak", "set_aside"].map(
    field => listed.int_at("workers.{at}.{field}")
  ) else panic("there are four")
  suspended = if listed.json_at("workers.{at}.is_suspended") == "true" { ", suspended" } else { "" }
  "{done} done, {failures} failed, streak {streak}, {set_aside} set aside{suspended}"
}

// Describes a record by its state and who it has failed on, as in "set_aside ann bo".
pub fn record(key: Str, job: Str = "j") -> Text {
  shown = operator().get("/jobs/{job}/record?key={key}")
  failed_on =
    List.filled_by(shown.int_at("failures.size"), i => shown.text_at("failures.{i}.worker"))
  ([shown.text_at("state")] + failed_on).join(" ")
}

// Has the operator suspend, resume or rerun a worker.
pub fn order(action: Str, worker: Str, job: Str = "j") -> Reply {
  operator().post("/jobs/{job}/workers/{worker}/{action}", "")
}

pub fn rerun_keys(keys: [Str], job: Str = "j") -> Reply {
  operator().post("/jobs/{job}/rerun", json.object().put("keys", keys).finish())
}

pub fn set(setting: Str, value: Int, job: Str = "j") -> Reply {
  operator().post("/jobs/{job}/settings", json.object().put(setting, value).finish())
}

pub fn ask(worker: Str, job: Str = "j") -> Reply { client(worker).post("/jobs/{job}/claims", "") }

// Describes an answer to `ask`, as in "0..10" or "wait".
pub fn span(answer: Reply) -> Text {
  status = answer.text_at("status")
  if status == "claimed" { "{answer.int_at("start")}..{answer.int_at("end")}" } else { status }
}

// A claim, as the worker that holds it knows it.
pub data Held { worker: Text, id: Text }

// Returns the claim in an answer to `ask`, or the one at `path` in a list of claims.
pub fn Held.of(worker: Str, reply: Reply, path: Str = "") -> Held {
  Held { worker, id: reply.text_at("{path}id") }
}

// Has a worker ask for work, and expects it to be given these positions.
pub fn hold(worker: Str, expected: Str, job: Str = "j") -> Held {
  answer = ask(worker, job)
  expect span(answer) == expected
  Held.of(worker, answer)
}

pub fn Held.progress(self, done_to: Int) -> Reply {
  client(@worker).post("/claims/{@id}/progress", json.object().put("done_to", done_to).finish())
}

pub fn Held.fail_batch(self, done_to: Int, failed_to: Int, reason: Str? = none) -> Reply {
  batch = json.object()
    .put("done_to", done_to)
    .put("failed_to", failed_to)
    .put("reason", reason else "crash on {@worker}")
  client(@worker).post("/claims/{@id}/failure", batch.finish())
}

pub fn Held.split(self, done_to: Int, at: Int) -> Reply {
  split = json.object().put("done_to", done_to).put("at", at).finish()
  client(@worker).post("/claims/{@id}/split", split)
}
