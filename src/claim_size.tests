// How many records a claim has: no more than `stretch_size`, and no more than a reply can carry.
import json
import server/scenarios { Reply }
import ./scenes {
  Held, ask, client, create_job, hold, set, span, start_job, start_with, with_server,
}

with scenarios

test "each new claim has the stretch_size of the moment" {
  with_server(() => {
    start_job(10, stretch_size: 4)
    _ = hold("ann", "0..4").progress(4)
    expect set("stretch_size", 2).status() == 204
    _ = hold("ann", "4..6").progress(6)
    expect set("stretch_size", 5_000).status() == 204
    _ = hold("ann", "6..10")
  })
}

test "a new stretch_size leaves a held claim whole, and a failed batch's halves apart" {
  with_server(() => {
    start_job(4, stretch_size: 4)
    ann = hold("ann", "0..4")
    expect set("stretch_size", 1).status() == 204
    expect ann.progress(0).body == `{"done_to":0,"end":4}`
    expect ann.fail_batch(0, 4).status() == 204
    expect set("stretch_size", 5_000).status() == 204
    for half in ["0..2", "2..4"] { _ = hold("bo", half) }
  })
}

// Gives one page of keys to a job with the largest stretches. Ann sends every request for work
// twice, and then finishes the claim. Returns her claims, which have every key once, in order.
fn claim_with_retries(keys: [Text]) -> List<Reply> {
  create_job(stretch_size: 5_000)
  start_with(keys)

  var claims = List<Reply>(), done_to = 0
  while done_to < keys.size {
    ann = client("ann").with_header("idempotency-key", "from-{done_to}")
    answer = ann.post("/jobs/j/claims", "")
    retry = ann.post("/jobs/j/claims", "")
    expect retry.status() == 200
    expect retry.body == answer.body

    end = answer.int_at("end")
    expect answer.int_at("start") == done_to
    expect json.decode<List<Text>>(answer.json_at("keys")) == keys[done_to..end]
    expect Held.of("ann", answer).progress(end).status() == 200
    claims.push(answer)
    done_to = end
  }

  expect span(ask("ann")) == "finished"
  claims
}

fn keys_after(prefix: Str) -> List<Text> { List.filled_by(5_000, i => "{prefix}{i.zero_pad(4)}") }

test "a request for work can be retried, however long its keys are in JSON" {
  set_time_limit(5m)
  prefix = each("\u{1}".repeat(252), "0".repeat(252), "\"".repeat(120))
  with_server(() => { _ = claim_with_retries(keys_after(prefix)) })
}

test "keys of 100 digits come 5,000 to a claim" {
  with_server(() => {
    expect claim_with_retries(keys_after("0".repeat(96))).map(one => span(one)) == ["0..5000"]
  })
}

type Turn = Int where 0 <= it <= 5_000
type Spread = Int where 1 <= it <= 64

// The keys are filled with one character up to `turn`, and with another from there on.
test "whatever the keys hold, a claim can be retried, and is cut short only when it's near 1 MiB" (
  fillers: (Char, Char),
  turn: Turn,
  spread: Spread,
) {
  set_time_limit(5m)
  keys = List.filled_by(5_000, i => {
    filler = if i < turn { fillers.0 } else { fillers.1 }
    "{i.zero_pad(4)}" + "{filler}".repeat((252 - i % spread) / filler.utf8_size())
  })

  with_server(() => {
    for answer in claim_with_retries(keys) {
      if keys.get(answer.int_at("end")) is some(next) {
        expect answer.body.size + json.encode(next).size > (1 << 20) - 256
      }
    }
  })
}
