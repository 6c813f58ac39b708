// Who may call each route, and which names a worker may have.
import json
import shlex
import server/scenarios { anonymous, kill, start, wait }
import ./main
import ./scenes {
  add_page, ask, client, create_job, hold, operator, order, record, span, standing, start_job,
  start_with, token, with_server,
}

with scenarios

test "a token that's in both lists is a worker's, under its worker's name" {
  operator_name = each("ann", "otto")
  settings = [
    "OPERATOR_TOKENS=olga:{token("olga")},{operator_name}:{token("ann")}",
    "WORKER_TOKENS=ann:{token("ann")}",
  ]

  scenarios.run(main.main, settings: settings, () => {
    expect client("ann").post("/jobs", `{"name":"k"}`).status() == 403
    start_job(1)
    _ = hold("ann", "0..1")
    expect operator().get("/jobs/j/record?key=k0").text_at("worker") == "ann"
  })
}

test "an operator who has a worker's name can't report on its claim" {
  settings = ["OPERATOR_TOKENS=ann:{token("olga")}", "WORKER_TOKENS=ann:{token("ann")}"]
  scenarios.run(main.main, settings: settings, () => {
    start_job(1)
    held = hold("ann", "0..1")
    expect operator().post("/claims/{held.id}/progress", `{"done_to":1}`).status() == 403
    expect held.progress(1).status() == 200
  })
}

const for_anyone: List<Text> = ["GET /healthz"]
const for_both_roles: List<Text> = ["GET /jobs", "GET /jobs/:job"]

const for_workers: List<Text> = [
  "POST /jobs/:job/claims",
  "GET /claims",
  "POST /claims/:id/progress",
  "POST /claims/:id/split",
  "POST /claims/:id/failure",
]

// A route that's added later has to be for operators alone, or else be listed above.
test "every route refuses strangers, and the role that it isn't for" {
  with_server(() => {
    start_job(1)
    id = hold("ann", "0..1").id
    for (method, pattern) in scenarios.served_routes() {
      route = "{method} {pattern}"
      if for_anyone.has(route) { continue }

      path = pattern
        .replace(":job", "j")
        .replace(":id", id)
        .replace(":state", "done")
        .replace(":name*", "ann")
      for stranger in [anonymous(), client("mallory")] {
        expect stranger.call(method, path, "").status() == 401
      }

      is_for_workers = for_workers.has(route)
      expect (operator().call(method, path, "").status() == 403) == is_for_workers
      expect (client("ann").call(method, path, "").status() == 403)
        == not (is_for_workers or for_both_roles.has(route))
    }
  })
}

test "an operator can't claim, and a worker can't act as an operator" {
  with_server(() => {
    create_job()
    expect add_page(0, ["k0"]).status() == 200
    expect ask("olga").status() == 403
    expect client("ann").post("/jobs", `{"name":"k"}`).status() == 403
    expect client("ann").post("/jobs/j/keys", `{"from":1,"keys":["a"]}`).status() == 403
    expect client("ann").post("/jobs/j/start", "").status() == 403
  })
}

test "a stranger can't create a job" {
  with_server(() => {
    expect anonymous().post("/jobs", `{"name":"a"}`).status() == 401
    expect client("mallory").post("/jobs", `{"name":"a"}`).status() == 401
  })
}

// The setting that gives Ann's token to a worker with this name.
fn only_worker(name: Str) -> Text {
  "WORKER_TOKENS={json.object().put(token("ann"), name).finish()}"
}

test "a token under a new name is a new worker, with none of the old one's claims or failures" {
  with_server(() => {
    create_job(stretch_size: 1)
    start_with(["S-1", "S-2"])
    _ = hold("ann", "0..1").fail_batch(0, 1)
    earlier = hold("ann", "1..2")

    // From here on, the client that the helpers call "ann" signs in as Anna.
    start([only_worker("anna")])
    expect client("ann").get("/claims").body == `{"claims":[]}`
    refused = earlier.progress(2)
    expect refused.status() == 404 and refused.text_at("error") == "claim_gone"

    _ = hold("ann", "0..1").fail_batch(0, 1)
    expect record("S-1") == "set_aside ann anna" and record("S-2") == "claimed"
    expect standing("ann") == "0 done, 1 failed, streak 1, 1 set aside"
    expect standing("anna") == "0 done, 1 failed, streak 0, 1 set aside"
  })
}

// Expects the server not to start with this worker, and to say so without touching its data.
fn expect_refused(name: Str) {
  server = scenarios.start_command(shlex.join([only_worker(name)]))
  wait(10s)
  expect server.exit_code() == 2
  expect server.stderr().contains(name)
  expect not (server.stdout() + server.stderr()).contains(token("ann"))
}

// Expects the server to start with this worker, and the operator's orders to reach it.
fn expect_obeys(name: Str) {
  start([only_worker(name)])
  _ = hold("ann", "0..1")
  expect order("suspend", name.percent_encode()).status() == 204
  expect span(ask("ann")) == "wait"
  expect order("resume", name.percent_encode()).status() == 204
  _ = hold("ann", "1..2")
  expect order("rerun", name.percent_encode()).status() == 200
}

test "the server doesn't start if a worker's name has . or .. as a part" {
  name = each("./ann", ".", "..", "x/.", "x/../y", `a\..\b`, "a;.", "..;a")
  settings = ["OPERATOR_TOKENS=olga:{token("olga")}", "PORT=8090", "DATA=data"]
  scenarios.run(main.main, autostart: false, settings: settings, () => {
    expect_refused(name)
    expect scenarios.count_writes_containing("") == 0
  })
}

test "a refused name leaves the data as it was, and that opens once the worker is renamed" {
  with_server(() => {
    start_job(1)
    ann = hold("ann", "0..1")
    kill()
    writes = scenarios.count_writes_containing("")
    expect_refused("./ann")
    expect writes > 0 and scenarios.count_writes_containing("") == writes
    start([only_worker("ann")])
    expect ann.progress(1).status() == 200
  })
}

test "a worker can be suspended, resumed and rerun whatever else its name holds" {
  name = each("eu/west 1%é", ".ann", "a..b", "...", "site/conv1", `CORP\conv1`)
  with_server(() => {
    start_job(2, stretch_size: 1)
    expect_obeys(name)
  })
}

// The library that reads the tokens refuses control characters, and a space at either end.
type Printable = u8 where '!' <= it <= '~'
type NamePart = dot | dots | escaped_dot | slash | backslash | accent | other(Printable)
type NameParts = List<NamePart> where 1 <= it.size <= 5

// The running server says whether a path can hold the name, so this doesn't repeat the rule.
fn expect_starts_just_if_reachable(name: Str) {
  is_reachable = order("rerun", name.percent_encode()).status() == 200
  if is_reachable { return expect_obeys(name) }

  kill()
  expect_refused(name)
}

test "the server starts with a worker just if the operator's orders can name it" (
  parts: NameParts,
) {
  name = parts
    .map(part => match part {
      :dot => "."
      :dots => ".."
      :escaped_dot => "%2e"
      :slash => "/"
      :backslash => "\\"
      :accent => "é"
      :other(byte) => "{Char(byte)}"
    })
    .join("")

  with_server(() => {
    start_job(2, stretch_size: 1)
    expect_starts_just_if_reachable(name)
  })
}

test "the same goes for a name with any character next to its dots" {
  between = Char(u8(each(32..127)))
  name = each("a{between}.", "..{between}a")
  with_server(() => {
    start_job(2, stretch_size: 1)
    expect_starts_just_if_reachable(name)
  })
}
