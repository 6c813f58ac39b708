// Creating a job, changing its settings and submitting its keys. What each setting does is tested
// with its rule, in claim_size.tests, leases.tests, splits.tests and streaks.tests.
import tasks
import server/scenarios { kill, power_loss, start, wait }
import ./scenes {
  Held, add_page, ask, client, create_job, hold, numbered, operator, order, rerun_keys, set, span,
  with_server,
}

with scenarios

test "a job survives a crash, and its name can't be used again" {
  with_server(() => {
    expect operator().post("/jobs", `{"name":"renumber"}`).status() == 201
    kill()
    start([])
    expect operator().post("/jobs", `{"name":"renumber"}`).text_at("error") == "name_taken"
  })
}

test "a job's name and settings are checked" {
  body = each(
    `{"name":""}`,
    `{"name":"a/b"}`,
    `{"name":"a","stretch_size":0}`,
    `{"name":"a","stretch_size":5001}`,
    `{"name":"a","lease_seconds":0}`,
    `{"name":"a","slow_seconds":0}`,
    `{"name":"a","max_streak":-1}`,
    `{"name":"a","max_streak":1000001}`,
  )
  with_server(() => { expect operator().post("/jobs", body).status() == 400 })
}

test "a job's name has up to 64 characters, and no capitals" {
  (name, status) = each(("a".repeat(64), 201), ("a".repeat(65), 400), ("A", 400))
  with_server(() => {
    expect operator().post("/jobs", json.object().put("name", name).finish()).status() == status
  })
}

const setting_names: List<Text> = ["stretch_size", "lease_seconds", "slow_seconds", "max_streak"]

fn settings_of(job: Str) -> List<Int> {
  shown = operator().get("/jobs/{job}")
  setting_names.map(name => shown.int_at(name))
}

test "a job has the settings that it was given, or else the defaults" {
  with_server(() => {
    _ = operator().post("/jobs", `{"name":"a"}`)
    given = `{"name":"b","stretch_size":3,"lease_seconds":4,"slow_seconds":5,"max_streak":6}`
    _ = operator().post("/jobs", given)
    expect settings_of("a") == [1_000, 60, 10, 50] and settings_of("b") == [3, 4, 5, 6]
  })
}

test "max_streak can be changed within its range" {
  with_server(() => {
    expect set("max_streak", 1).status() == 404
    create_job()
    for streak in [0, 1_000_000] { expect set("max_streak", streak).status() == 204 }
    for streak in [-1, 1_000_001] { expect set("max_streak", streak).status() == 400 }
    expect operator().post("/jobs/j/settings", `{}`).status() == 400

    kill()
    start([])
    expect settings_of("j") == [1_000, 60, 10, 1_000_000]
  })
}

test "a request changes just the settings that it names, in its own job, and they survive a crash" {
  with_server(() => {
    for job in ["a", "b"] { create_job(job) }

    all = `{"stretch_size":7,"lease_seconds":86400,"slow_seconds":3,"max_streak":0}`
    for body in [all, `{"slow_seconds":4}`, `{"slow_seconds":4}`] {
      expect operator().post("/jobs/a/settings", body).status() == 204
    }

    for _ in 0..2 {
      listed = operator().get("/jobs")
      for i, expected in [[7, 86_400, 4, 0], [1_000, 60, 10, 50]] {
        expect setting_names.map(name => listed.int_at("jobs.{i}.{name}")) == expected
        expect listed.json_at("jobs.{i}.is_started") == "false"
      }

      power_loss()
      start([])
    }
  })
}

test "each setting can be changed alone, within the limits of a new job and no further" {
  (index, lowest, highest) = each((0, 1, 5_000), (1, 1, 86_400), (2, 1, 86_400), (3, 0, 1_000_000))
  with_server(() => {
    name = setting_names[index]
    expect set(name, lowest).status() == 404
    create_job(stretch_size: 3, lease_seconds: 4, slow_seconds: 5, max_streak: 6)
    expect add_page(0, ["k0"]).status() == 200
    var expected: List<Int> = [3, 4, 5, 6]
    for (valid, invalid) in [(lowest, lowest - 1), (highest, highest + 1)] {
      expect set(name, valid).status() == 204 and set(name, invalid).status() == 400
      expected[index] = valid
      expect settings_of("j") == expected
    }
  })
}

test "a refused request changes no setting" {
  with_server(() => {
    create_job()
    refused = [
      `{}`,
      `{"name":"other"}`,
      `{"stretch_size":5001}`,
      `{"slow_seconds":86401}`,
      `{"lease_seconds":"30"}`,
      `{"stretch_size":10,"lease_seconds":0}`,
      `{"stretch_size":10,"lease_seconds":null}`,
      `{"stretch_size":10,"name":"j"}`,
      `{"stretch_size":10,"first_lease_seconds":1}`,
      "",
    ]

    for body in refused {
      expect operator().post("/jobs/j/settings", body).status() == 400
    }

    expect client("ann").post("/jobs/j/settings", `{"stretch_size":10}`).status() == 403
    expect settings_of("j") == [1_000, 60, 10, 50]
  })
}

test "requests that change different settings at the same time all take effect" {
  with_server(() => {
    scenes.start_job(1)
    statuses = simulate(only: [], () => {
      tasks.map_index(4, i => set(setting_names[i], i + 1).status())
    })

    expect statuses == [204, 204, 204, 204] and settings_of("j") == [1, 2, 3, 4]
  })
}

test "a finished job stays finished when its settings change, and a rerun goes by the new ones" {
  with_server(() => {
    scenes.start_job(1)
    for worker in ["ann", "bo"] { _ = hold(worker, "0..1").fail_batch(0, 1) }
    expect order("suspend", "bo").status() == 204
    expect set("lease_seconds", 30).status() == 204

    shown = operator().get("/jobs/j")
    expect shown.json_at("is_finished") == "true"
    expect shown.int_at("set_aside") == 1 and shown.int_at("suspended") == 1

    expect rerun_keys(["k0"]).status() == 204
    answer = ask("ann")
    expect span(answer) == "0..1" and answer.int_at("lease_seconds") == 30
  })
}

test "keys come in pages, and a page out of turn or with a duplicate adds nothing" {
  with_server(() => {
    expect add_page(0, ["a"]).status() == 404
    create_job()
    expect add_page(0, ["b", "a"]).int_at("records") == 2
    expect add_page(0, ["c"]).text_at("error") == "wrong_position"
    expect add_page(3, ["c"]).text_at("error") == "wrong_position"
    expect add_page(2, ["c", "a"]).text_at("error") == "duplicate_key"
    expect add_page(2, ["c", "c"]).text_at("error") == "duplicate_key"
    expect add_page(2, []).status() == 400
    expect add_page(2, [""]).status() == 400
    expect add_page(2, ["c"]).int_at("records") == 3
  })
}

test "a page has up to 5,000 keys, of up to 256 bytes each" {
  longest = "é".repeat(128)
  with_server(() => {
    create_job()
    expect add_page(0, numbered(0, 5_001)).status() == 400
    expect add_page(0, ["a", "{longest}x"]).status() == 400
    added = add_page(0, ["a", longest])
    expect added.status() == 200 and added.int_at("records") == 2
  })
}

test "workers get the keys just as they were submitted, whatever their order and spelling" {
  keys: List<Text> = ["z", "10", "9", " a", "a ", "A", "a", "é", "e\u{301}", "\"\\", "a\u{0}"]
  with_server(() => {
    create_job(stretch_size: 4)
    for (from, to) in [(0, 6), (6, keys.size)] {
      expect add_page(from, keys[from..to]).int_at("records") == to
    }

    _ = operator().post("/jobs/j/start", "")
    power_loss()
    start([])
    for (from, to) in [(0, 4), (4, 8), (8, keys.size)] {
      answer = ask("ann")
      expect answer.int_at("start") == from and answer.int_at("end") == to
      expect json.decode<List<Text>>(answer.json_at("keys")) == keys[from..to]
    }
  })
}

// Adds the numbered keys from `from` up to `to` as one page.
fn add_numbered(job: Str, from: Int, to: Int) {
  expect add_page(from, numbered(from, to), job).int_at("records") == to
}

test "a raised stretch_size gives claims that are larger than the pages of keys" {
  with_server(() => {
    create_job(stretch_size: 1_000)
    for from in 0..10_000 by 1_000 { add_numbered("j", from, from + 1_000) }
    _ = operator().post("/jobs/j/start", "")
    _ = hold("ann", "0..1000").progress(1_000)
    expect set("stretch_size", 5_000).status() == 204
    answer = ask("ann")
    expect span(answer) == "1000..6000"
    expect json.decode<List<Text>>(answer.json_at("keys")) == numbered(1_000, 6_000)
    _ = hold("ann", "6000..10000")
  })
}

test "pages are joined even across a restart, but a failed batch's halves stay apart" {
  with_server(() => {
    create_job(stretch_size: 4)
    for (from, to) in [(0, 3), (3, 6)] { add_numbered("j", from, to) }
    kill()
    start([])
    for (from, to) in [(6, 9), (9, 10)] { add_numbered("j", from, to) }
    _ = operator().post("/jobs/j/start", "")
    _ = hold("ann", "0..4").fail_batch(0, 4)
    for expected in ["0..2", "2..4", "4..8", "8..10"] { _ = hold("ann", expected) }
  })
}

type Few = Int where 1 <= it <= 6

// What becomes of a claim. Ann has first finished one record of it, if it has more.
type Outcome = finishes | fails_on_the_rest | gives_back_the_rest | goes_silent

// At each turn the operator sets `stretch_size`, and Ann asks for work. Returns what she was told.
fn claims_in(job: Str, turns: [(Few, Outcome)]) -> List<Text> {
  _ = operator().post("/jobs/{job}/start", "")
  var told = List<Text>()
  for (size, outcome) in turns {
    expect set("stretch_size", size, job).status() == 204
    answer = ask("ann", job)
    if answer.text_at("status") != "claimed" { break }

    told.push("{span(answer)} {answer.json_at("keys")}")
    held = Held.of("ann", answer)
    end = answer.int_at("end")
    done_to = min(answer.int_at("start") + 1, end - 1)
    match outcome {
      :finishes => expect held.progress(end).status() == 200
      :fails_on_the_rest => expect held.fail_batch(done_to, end).status() == 204
      :gives_back_the_rest => expect held.split(done_to, done_to).status() == 200
      :goes_silent => {
        expect held.progress(done_to).status() == 200
        wait(60s)
      }
    }
  }

  told
}

test "how a job's keys were divided into pages makes no difference to its claims" (
  pages: [Few; 6],
  turns: [(Few, Outcome); 12],
) {
  set_time_limit(5m)
  with_server(() => {
    for job in ["paged", "whole"] { create_job(job) }

    var records = 0
    for size in pages {
      add_numbered("paged", records, records + size)
      records += size
    }

    add_numbered("whole", 0, records)
    expect claims_in("paged", turns) == claims_in("whole", turns)
  })
}

test "of two pages sent at once for the same position, only one is added" {
  with_server(() => {
    create_job()
    pages: List<List<Text>> = [["a", "b"], ["c", "a", "d"]]
    statuses = simulate(only: [], () => tasks.map_index(2, i => add_page(0, pages[i]).status()))

    expect statuses.sorted() == [200, 409]
    _ = operator().post("/jobs/j/start", "")
    expect ask("ann").json_at("keys") == json.encode(pages[if statuses[0] == 200 { 0 } else { 1 }])
    expect span(ask("ann")) == "wait"
  })
}

test "a job takes no keys once it has started" {
  with_server(() => {
    expect operator().post("/jobs/j/start", "").status() == 404
    scenes.start_job(1)
    expect add_page(1, ["a"]).text_at("error") == "already_started"
  })
}

test "a job with no keys is finished as soon as it starts" {
  with_server(() => {
    create_job()
    expect operator().get("/jobs/j").json_at("is_finished") == "false"
    expect span(ask("ann")) == "wait"

    expect operator().post("/jobs/j/start", "").status() == 204
    shown = operator().get("/jobs/j")
    expect shown.json_at("is_finished") == "true" and shown.int_at("records") == 0
    expect span(ask("ann")) == "finished"
    expect operator().get("/jobs/j/workers").body == `{"workers":[]}`

    refused = add_page(0, ["S-1"])
    expect refused.status() == 409 and refused.text_at("error") == "already_started"
  })
}
