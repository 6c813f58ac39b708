import server/scenarios { anonymous, kill, start }
import ./scenes { client, operator, with_server }

with scenarios

test "a job survives a crash, and its name can't be used again" {
  with_server(() => {
    expect operator().post("/jobs", `{"name":"renumber"}`).status() == 201
    kill()
    start([])
    expect operator().post("/jobs", `{"name":"renumber"}`).text_at("error") == "name_taken"
  })
}

test "a job's name and settings are checked" {
  body = each(
    `{"name":""}`,
    `{"name":"a/b"}`,
    `{"name":"a","stretch_size":0}`,
    `{"name":"a","stretch_size":5001}`,
    `{"name":"a","lease_seconds":0}`,
    `{"name":"a","slow_seconds":0}`,
  )
  with_server(() => { expect operator().post("/jobs", body).status() == 400 })
}

test "a stranger can't create a job" {
  with_server(() => {
    expect anonymous().post("/jobs", `{"name":"a"}`).status() == 401
    expect client("mallory").post("/jobs", `{"name":"a"}`).status() == 401
  })
}

fn add_page(body: Str) -> scenarios.Reply { operator().post("/jobs/j/keys", body) }

test "keys come in pages, and a page out of turn or with a duplicate adds nothing" {
  with_server(() => {
    expect add_page(`{"from":0,"keys":["a"]}`).status() == 404
    _ = operator().post("/jobs", `{"name":"j"}`)
    expect add_page(`{"from":0,"keys":["b","a"]}`).int_at("records") == 2
    expect add_page(`{"from":0,"keys":["c"]}`).text_at("error") == "wrong_position"
    expect add_page(`{"from":3,"keys":["c"]}`).text_at("error") == "wrong_position"
    expect add_page(`{"from":2,"keys":["c","a"]}`).text_at("error") == "duplicate_key"
    expect add_page(`{"from":2,"keys":["c","c"]}`).text_at("error") == "duplicate_key"
    expect add_page(`{"from":2,"keys":[]}`).status() == 400
    expect add_page(`{"from":2,"keys":[""]}`).status() == 400
    expect add_page(`{"from":2,"keys":["c"]}`).int_at("records") == 3
  })
}

test "a job takes no keys once it has started" {
  with_server(() => {
    expect operator().post("/jobs/j/start", "").status() == 404
    scenes.start_job(1)
    expect add_page(`{"from":1,"keys":["a"]}`).text_at("error") == "already_started"
  })
}
