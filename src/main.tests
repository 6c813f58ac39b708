// Compares the whole server with a plain model, which keeps a state for each record and knows
// nothing of stretches.
import json
import server/scenarios { Reply, kill, start, wait }
import ./scenes {
  Held, ask, client, counts, operator, order, rerun_keys, set, span, start_job, with_server,
}

const record_count = 7
const stretch_size = 4
const lease_seconds = 90  // not the default, so that a lease which ignores the job's is noticed

// It takes one, two or three pauses to outlast these.
table LeaseLength | seconds: Int {
  short           | 65
  middling        | 90
  long            | 155
}

type Name = ann | bo | cy
type Few = Int where 0 <= it <= 3
type Index = Int where 0 <= it < record_count

// `back` picks a claim, counting from the latest, which may have ended. `done` is how many more
// records are reported done, and `size` is how many after those are kept or have failed.
type Step =
  | ask_for_work(Name)
  | progress(back: Few, done: Few)
  | split(back: Few, done: Few, size: Few)
  | fail_batch(back: Few, done: Few, size: Few)
  | fail_alone(Name)
  | go_silent(Name)
  | pause
  | crash
  | rerun(Index)
  | rerun_worker(Name)
  | suspend(Name)
  | resume(Name)
  | set_max_streak(Few)
  | set_stretch_size(Index)
  | set_lease_seconds(LeaseLength)
  | set_slow_seconds(Few)

// `silent_on` has the worker of each claim of this record alone that has lapsed.
data Record {
  state: Text = "waiting",
  failed_on: List<Text> = [],
  silent_on: List<Text> = [],
  was_rerun: Bool = false,
}

// `told` is the lease_seconds that came with the claim.
data Hold { held: Held, start: Int, done_to: Int, end: Int, told: Int, lapses_at: Int }

data Worker {
  is_suspended: Bool = false,
  done: Int = 0,
  failures: Int = 0,
  streak: Int = 0,
  lapses: Int = 0,
}

data Model {
  records: List<Record> = List.filled(record_count, Record {}),
  holds: List<Hold> = [],
  workers: Map<Text, Worker> = Map(),  // those that have had a claim
  stretch_size: Int = stretch_size,
  lease_seconds: Int = lease_seconds,
  slow_seconds: Int = 10,
  max_streak: Int = 50,
  seconds: Int = 0,
}

fn Model.mark(edit self, start: Int, end: Int, state: Str) {
  for position in start..end { @records[position].state = state }
}

// The hold's worker has finished up to `done_to`, and keeps the records from there to `end`.
fn Model.settle(edit self, index: Int, done_to: Int, end: Int) {
  hold = copy @holds[index]
  @mark(hold.done_to, done_to, "done")
  for _ in hold.done_to..done_to {
    edit worker = @workers[hold.held.worker]
    worker.done += 1
    worker.streak = 0
  }

  @mark(end, hold.end, "waiting")
  lapses_at = @seconds + max(hold.told, @lease_seconds)
  @holds[index] = Hold { ..hold, done_to, end, lapses_at }
}

fn Record.is_open_to(self, worker: Str) -> Bool {
  @state == "waiting" and not @failed_on.has(worker)
}

fn Model.is_suspended(self, worker: Str) -> Bool { @workers.get(worker)?.is_suspended == true }

// Returns whether the worker got a claim.
fn Model.ask_for_work(edit self, worker: Str) -> Bool {
  for index in 0..@holds.size {
    hold = copy @holds[index]
    if hold.done_to == hold.end or @seconds < hold.lapses_at { continue }

    @workers[hold.held.worker].lapses += 1
    if hold.end == hold.start + 1 { @records[hold.start].silent_on.push(hold.held.worker) }
    @settle(index, hold.done_to, hold.done_to)
  }

  answer = ask(worker)
  if @is_suspended(worker) or not @records.any(record => record.is_open_to(worker)) {
    is_over = @records.all(record => record.state == "done" or record.state == "set_aside")
    expect span(answer) == if is_over { "finished" } else { "wait" }
    return false
  }

  (start, end) = (answer.int_at("start"), answer.int_at("end"))
  expect start < end and @records[start..end].all(record => record.is_open_to(worker))
  expect end - start <= @stretch_size and answer.int_at("lease_seconds") == @lease_seconds
  expect answer.json_at("keys") == json.encode(List.filled_by(end - start, i => "k{start + i}"))
  @mark(start, end, "claimed")
  if not @workers.has(worker) { @workers[worker] = Worker {} }
  held = Held.of(worker, answer)
  told = @lease_seconds
  @holds.push(Hold { held, start, done_to: start, end, told, lapses_at: @seconds + told })
  true
}

// The status of a report that reaches as far as `position`.
fn Hold.status_for(self, position: Int, accepted: Int) -> Int {
  if @done_to == @end { 404 } else if position > @end { 409 } else { accepted }
}

// Expects a reply or a listed claim, at this path, to say what the worker has left.
fn Hold.expect_in(self, reply: Reply, path: Str = "") {
  expect reply.int_at("{path}done_to") == @done_to and reply.int_at("{path}end") == @end
}

fn Model.progress(edit self, index: Int, done: Int) {
  hold = copy @holds.get(index) else return
  reply = hold.held.progress(hold.done_to + done)
  expect reply.status() == hold.status_for(hold.done_to + done, 200)
  if reply.status() != 200 { return }

  @settle(index, hold.done_to + done, hold.end)
  @holds[index].expect_in(reply)
}

fn Model.split(edit self, index: Int, done: Int, size: Int) {
  hold = copy @holds.get(index) else return
  done_to = hold.done_to + done
  reply = hold.held.split(done_to, done_to + size)
  expect reply.status() == hold.status_for(done_to + size, 200)
  if reply.status() != 200 { return }

  @settle(index, done_to, done_to + size)
  @holds[index].expect_in(reply)
}

fn Model.fail_batch(edit self, index: Int, done: Int, size: Int) {
  hold = copy @holds.get(index) else return
  done_to = hold.done_to + done
  status = hold.held.fail_batch(done_to, done_to + size).status()
  expect status == hold.status_for(done_to + size, if size == 0 { 409 } else { 204 })
  if status != 204 { return }

  @settle(index, done_to, done_to)
  edit worker = @workers[hold.held.worker]
  worker.failures += 1
  is_excused = @records[done_to..done_to + size].any(record => {
    record.was_rerun or record.failed_on.any(name => name != hold.held.worker)
  })

  if not is_excused {
    worker.streak += 1
    if @max_streak != 0 and worker.streak >= @max_streak { worker.is_suspended = true }
  }

  if size == 1 and not worker.is_suspended {
    trusted = @records[done_to].failed_on.filter(name => not @is_suspended(name))
    edit record = @records[done_to]
    record.failed_on = trusted
    record.failed_on.push_unique(hold.held.worker)
    if record.failed_on.size == 2 { record.state = "set_aside" }
  }
}

fn Model.rerun(edit self, position: Int) {
  status = rerun_keys(["k{position}"]).status()
  expect status == if @records[position].state == "set_aside" { 204 } else { 409 }
  if status == 204 { @records[position] = Record { was_rerun: true } }
}

fn Model.rerun_worker(edit self, name: Str) {
  spoiled = @records.count(record => record.is_set_aside_by(name))
  expect order("rerun", name).body == json.object().put("rerun", spoiled).put("left", 0).finish()
  for edit record in @records {
    if record.is_set_aside_by(name) { record = Record { was_rerun: true } }
  }
}

fn Model.suspend(edit self, name: Str) {
  expect order("suspend", name).status() == if @workers.has(name) { 204 } else { 404 }
  if edit @workers.get(name) is some(worker) { worker.is_suspended = true }
}

fn Model.resume(edit self, name: Str) {
  expect order("resume", name).status() == if @workers.has(name) { 204 } else { 404 }
  if edit @workers.get(name) is some(worker) {
    worker.is_suspended = false
    worker.streak = 0
  }
}

// Changes a setting on the server, and returns its new value.
fn set_to(setting: Str, value: Int) -> Int {
  expect set(setting, value).status() == 204
  value
}

fn Model.take_step(edit self, step: Step) {
  latest = @holds.size - 1
  match step {
    :ask_for_work(worker) => _ = @ask_for_work(worker.name)
    :progress(back, done) => @progress(latest - back, done)
    :split(back, done, size) => @split(latest - back, done, size)
    :fail_batch(back, done, size) => @fail_batch(latest - back, done, size)
    :fail_alone(worker) => if @ask_for_work(worker.name) { @fail_batch(latest + 1, 0, 1) }
    :go_silent(worker) => if @ask_for_work(worker.name) { @pause(@lease_seconds) }
    :pause => @pause(65)
    :crash => {
      kill()
      start([])
    }
    :rerun(position) => @rerun(position)
    :rerun_worker(worker) => @rerun_worker(worker.name)
    :suspend(worker) => @suspend(worker.name)
    :resume(worker) => @resume(worker.name)
    :set_max_streak(streak) => @max_streak = set_to("max_streak", streak)
    :set_stretch_size(last) => @stretch_size = set_to("stretch_size", last + 1)
    :set_lease_seconds(length) => @lease_seconds = set_to("lease_seconds", length.seconds)
    :set_slow_seconds(more) => @slow_seconds = set_to("slow_seconds", 1 + more)
  }
}

fn Model.pause(edit self, seconds: Int) {
  wait(Duration.from_seconds(seconds))
  @seconds += seconds
}

fn Model.compare(self) {
  for position, record in @records {
    shown = operator().get("/jobs/j/record?key=k{position}")
    expect shown.text_at("state") == record.state
    failures = shown.int_at("failures.size")
    expect List.filled_by(failures, i => shown.text_at("failures.{i}.worker")) == record.failed_on
  }

  for worker in Name.all { @compare_claims(worker.name) }
  @compare_stuck()
  @compare_workers()

  shown = operator().get("/jobs/j")
  expect ["stretch_size", "lease_seconds", "slow_seconds", "max_streak"].map(
    name => shown.int_at(name)
  ) == [@stretch_size, @lease_seconds, @slow_seconds, @max_streak]

  expect counts()
    == ["waiting", "claimed", "done", "set_aside"]
      .map(state => "{@records.count(record => record.state == state)} {state.replace("_", " ")}")
      .join(", ")
}

fn Model.compare_claims(self, worker: Str) {
  listed = client(worker).get("/claims")
  ids = List.filled_by(listed.int_at("claims.size"), i => listed.text_at("claims.{i}.id"))
  held = @holds.filter(hold => hold.held.worker == worker and hold.done_to < hold.end)
  expect ids.sorted() == held.map(hold => copy hold.held.id).sorted()
  for hold in held {
    hold.expect_in(listed, "claims.{ids.find(hold.held.id) else panic("it's listed")}.")
  }
}

fn Model.compare_stuck(self) {
  var stuck = List<Text>()
  for position, record in @records {
    lapses = record.silent_on.size
    if lapses < 2 or record.state == "done" or record.state == "set_aside" { continue }

    listed = json.object().put("key", "k{position}").put("position", position).put("lapses", lapses)
    stuck.push(listed.put("last_worker", record.silent_on[lapses - 1]).finish())
  }

  expect operator().get("/jobs/j/stuck").json_at("records") == "[{stuck.join(",")}]"
  expect operator().get("/jobs/j").int_at("stuck") == stuck.size
}

fn Record.is_set_aside_by(self, worker: Str) -> Bool {
  @state == "set_aside" and @failed_on.has(worker)
}

fn Model.compare_workers(self) {
  listed = @workers.keys().sorted().map(name => {
    worker = @workers[name]
    json.object()
      .put("name", name)
      .put("is_suspended", worker.is_suspended)
      .put("done", worker.done)
      .put("failures", worker.failures)
      .put("streak", worker.streak)
      .put("set_aside", @records.count(record => record.is_set_aside_by(name)))
      .put("lapses", worker.lapses)
      .finish()
  })

  expect operator().get("/jobs/j/workers").json_at("workers") == "[{listed.join(",")}]"
  expect operator().get("/jobs/j").int_at("suspended")
    == @workers.count((_, worker) => worker.is_suspended)
}

// Two workers that aren't suspended try each claim as one batch, which fails if it has a bad
// record.
fn Model.run_to_end(edit self, bad: [Index]) {
  @pause(LeaseLength.long.seconds)
  @max_streak = set_to("max_streak", 0)
  for worker in ["ann", "bo"] { @resume(worker) }
  for _ in 0..3 * record_count {
    for worker in ["ann", "bo"] {
      if not @ask_for_work(worker) { continue }

      latest = @holds.size - 1
      (start, end) = (@holds[latest].done_to, @holds[latest].end)
      if bad.any(position => start <= position < end) {
        @fail_batch(latest, 0, end - start)
      } else {
        @progress(latest, end - start)
      }
    }
  }
}

test "the server agrees with the model, and two workers can always finish the job" (
  steps: List<Step>,
  bad: List<Index>,
) with scenarios {
  set_time_limit(5m)
  with_server(() => {
    start_job(record_count, stretch_size, lease_seconds)
    var model = Model {}
    for step in steps {
      model.take_step(step)
      model.compare()
    }

    before = copy model.records
    model.run_to_end(bad)
    model.compare()
    for position, was in before {
      is_bad = was.state == "set_aside" or (was.state != "done" and bad.has(position))
      expect model.records[position].state == if is_bad { "set_aside" } else { "done" }
    }
  })
}

// A deadly record takes its worker down for longer than a lease, so it's never reported. A fickle
// one only does that to Bo.
type Kind = good | bad | deadly | fickle

test "whatever the other records do to their workers, each good one gets done" (
  kinds: [Kind; record_count],
) with scenarios {
  set_time_limit(5m)
  with_server(() => {
    start_job(record_count, stretch_size, lease_seconds)
    var model = Model {}
    for _ in 0..4 * record_count {
      for worker in ["ann", "bo"] {
        if not model.ask_for_work(worker) { continue }

        latest = model.holds.size - 1
        batch = kinds[model.holds[latest].done_to..model.holds[latest].end]
        if batch.has(:deadly) or (batch.has(:fickle) and worker == "bo") {
          model.pause(lease_seconds)
        } else if batch.has(:bad) or batch.has(:fickle) {
          model.fail_batch(latest, 0, batch.size)
        } else {
          model.progress(latest, batch.size)
        }
      }
    }

    model.compare()
    for position, kind in kinds {
      state = model.records[position].state
      expect (state == "done") == (kind is :good) and (state == "set_aside") == (kind is :bad)
      if kind is :deadly { expect model.records[position].silent_on.size >= 2 }
    }
  })
}
