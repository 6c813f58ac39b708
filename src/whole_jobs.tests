// Runs whole jobs that have broken workers, or many bad records.
import server/scenarios
import ./scenes {
  Held, ask, counts, operator, order, record, set, standing, start_job, with_server,
}

with scenarios

// Returns false if the worker got no claim. It tries one as a single batch, which fails if it has
// any of the `bad` records.
fn try_a_claim(worker: Str, bad: [Int]) -> Bool {
  answer = ask(worker)
  if answer.text_at("status") != "claimed" { return false }

  (from, to) = (answer.int_at("start"), answer.int_at("end"))
  held = Held.of(worker, answer)
  _ = if bad.any(position => from <= position < to) {
    held.fail_batch(from, to)
  } else {
    held.progress(to)
  }

  true
}

// The workers take turns until none of them gets a claim.
fn work_until_idle(broken: [Str], bad: [Int]) {
  everything = List.filled_by(40, i => i)
  for _ in 0..200 {
    var is_busy = false
    for worker in ["ann", "bo", "cy"] {
      if try_a_claim(worker, if broken.has(worker) { everything[..] } else { bad }) {
        is_busy = true
      }
    }

    if not is_busy { return }
  }

  panic("the workers never ran out of work")
}

test "broken workers spoil few records, and the steps in README.md leave just the bad ones" {
  broken = each("ann", "ann bo", "ann bo cy").words().list()
  stretch_size = each(1, 4, 40)
  bad: List<Int> = [3, 30]
  with_server(() => {
    start_job(40, stretch_size, max_streak: 8)
    work_until_idle(broken, bad)
    for worker in broken { expect standing(worker).ends_with("suspended") }

    // A good record takes two broken workers, and each can be the first to fail on seven.
    spoiled = if broken.size > 1 { broken.size * 7 } else { 0 }
    expect operator().get("/jobs/j").int_at("set_aside") <= bad.size + spoiled

    for worker in broken {
      expect order("rerun", worker).int_at("left") == 0
      expect order("resume", worker).status() == 204
    }

    work_until_idle([], bad)
    expect counts() == "0 waiting, 0 claimed, 38 done, 2 set aside"
    for position in bad { expect record("k{position}").starts_with("set_aside") }
  })
}

test "a long run of bad records suspends every worker, and the job waits for the operator" {
  bad = List.filled_by(30, i => i)
  with_server(() => {
    start_job(40, stretch_size: 1, max_streak: 8)
    work_until_idle([], bad)
    shown = operator().get("/jobs/j")
    expect shown.int_at("suspended") == 3 and shown.json_at("is_finished") == "false"

    _ = set("max_streak", 0)
    for worker in ["ann", "bo"] { _ = order("resume", worker) }
    work_until_idle([], bad)
    expect counts() == "0 waiting, 0 claimed, 10 done, 30 set aside"
  })
}

type Offset = Int where 0 <= it < 5
type Turns = Int where 0 <= it <= 70

// Each ten records have a bad one among their first five. Halving a claim down to it takes too few
// failures in a row to suspend a worker.
test "scattered bad records suspend no healthy worker, however late the second one joins" (
  offsets: [Offset; 10],
  head_start: Turns,
) {
  set_time_limit(5m)
  bad = List.filled_by(offsets.size, i => 10 * i + offsets[i])
  with_server(() => {
    start_job(100, stretch_size: 4, max_streak: 5)
    for _ in 0..head_start { _ = try_a_claim("ann", bad) }
    while try_a_claim("bo", bad) {}
    while try_a_claim("ann", bad) {}
    expect operator().get("/jobs/j").int_at("suspended") == 0
    expect counts() == "0 waiting, 0 claimed, 90 done, 10 set aside"
  })
}
