import server/scenarios { anonymous, kill, start }
import ./scenes { client, operator, with_server }

with scenarios

test "a job survives a crash, and its name can't be used again" {
  with_server(() => {
    expect operator().post("/jobs", `{"name":"renumber"}`).status() == 201
    kill()
    start([])
    expect operator().post("/jobs", `{"name":"renumber"}`).text_at("error") == "name_taken"
  })
}

test "a job's name and settings are checked" {
  body = each(
    `{"name":""}`,
    `{"name":"a/b"}`,
    `{"name":"a","stretch_size":0}`,
    `{"name":"a","stretch_size":10001}`,
    `{"name":"a","lease_seconds":0}`,
  )
  with_server(() => { expect operator().post("/jobs", body).status() == 400 })
}

test "a stranger can't create a job" {
  with_server(() => {
    expect anonymous().post("/jobs", `{"name":"a"}`).status() == 401
    expect client("mallory").post("/jobs", `{"name":"a"}`).status() == 401
  })
}
