// The routes by which an operator submits a job, and changes its settings.
import error
import json { Json }
import server/http { Created, Reply, Request, Response }
import server/verbs { Verbs }
import ./access { Operator }
import ./older_data
import ./record_keys { DuplicateKey, Position, RecordKeys }
import ./requests { check_job, large_body, KeyPage }
import ./roster { MaxStreak }
import ./state { database, JobName, JobSettings, PageSize, Seconds, State }

pub fn add_routes(edit router: http.Router<Text>) {
  router.write("POST /jobs", create)
  router.with(large_body, group => group.write("POST /jobs/:job/keys", add_keys))
  router.write("POST /jobs/:job/start", start_job)
  router.write("POST /jobs/:job/settings", change_settings)
}

data NewJob is Json {
  name: JobName,
  stretch_size: PageSize = 1_000,
  lease_seconds: Seconds = 60,
  slow_seconds: Seconds = 10,
  max_streak: MaxStreak = 50,
}

fn create(operator: Operator, request: Request, new: NewJob) -> Response {
  database.write(request, operator, (state, _) => {
    if state.jobs.has(new.name) {
      fail error.conflict("A job has that name.", code: "name_taken")
    }

    settings = JobSettings {
      stretch_size: new.stretch_size,
      lease_seconds: new.lease_seconds,
      slow_seconds: new.slow_seconds,
      max_streak: new.max_streak,
    }

    state.jobs.insert(new.name, settings)
    Created(new).respond()
  })
}

// `from` is the position of the first key, so that a page that's lost, repeated or overtaken can't
// change the order.
data NewKeys is Json { from: Position, keys: KeyPage }
data Submitted is Json { records: Int }

fn add_keys(operator: Operator, request: Request, job: Str, new: NewKeys) -> Response {
  // The keys are saved as they were sent, from the position that the request gave.
  claim before RecordKeys.append(saved, to_job, keys) {
    to_job == job and keys == new.keys and saved.key_count(job) == new.from
  }

  database.write(request, operator, (state, _) => {
    check_job(state, job)
    if state.settings_of(job).is_started {
      fail error.conflict("The job has started.", code: "already_started")
    }

    size = state.keys.count(job)
    if new.from != size {
      fail error.conflict("The next key's position is {size}.", code: "wrong_position")
    }

    state.keys.append(job, new.keys) catch DuplicateKey(duplicate) {
      fail error.conflict("The job already has keys[{duplicate.index}].", code: "duplicate_key")
    }

    state.ledger.append(job, new.keys.size)
    http.json_of(200, Submitted { records: state.ledger.size(job) })
  })
}

fn start_job(operator: Operator, request: Request, job: Str) -> Response {
  database.write(request, operator, (state, _) => {
    check_job(state, job)
    state.jobs.put(job, JobSettings { ..state.settings_of(job), is_started: true })
    http.empty(204)
  })
}

// A setting that's left out keeps its value.
pub data NewSettings {
  stretch_size: PageSize?,
  lease_seconds: Seconds?,
  slow_seconds: Seconds?,
  max_streak: MaxStreak?,
}
  where stretch_size is not none
      or lease_seconds is not none
      or slow_seconds is not none
      or max_streak is not none, "must have at least one setting"

NewSettings is Json { null_is_none = false }

fn change_settings(operator: Operator, request: Request, job: Str, new: NewSettings) -> Response {
  claim before apply_settings(_, to_job, applied) { to_job == job and applied == new }

  database.write(request, operator, (state, _) => {
    apply_settings(edit state, job, new)
    http.empty(204)
  })
}

fn apply_settings(edit state: State, job: Str, new: NewSettings) {
  claim succeeds == (old state).jobs.has(job)
  claim if fails { identical(state, old state) }

  // No record, worker or other job changes.
  claim identical(state.keys, old state.keys)
    and identical(state.ledger, old state.ledger)
    and identical(state.roster, old state.roster)
  claim every other: Text {
    if other != job { state.jobs.row(other) == (old state).jobs.row(other) }
  }

  // The job has each setting that was sent, and keeps the rest.
  claim if (old state).jobs.row(job) is some(was) {
    state.jobs.row(job) is some(settings)
      and settings.stretch_size == (new.stretch_size else was.stretch_size)
      and settings.lease_seconds == (new.lease_seconds else was.lease_seconds)
      and settings.slow_seconds == (new.slow_seconds else was.slow_seconds)
      and settings.max_streak == (new.max_streak else was.max_streak)
      and settings.is_started == was.is_started
  }

  check_job(state, job)
  state.jobs.put(job, new.applied_to(state.settings_of(job)))
}

pub fn NewSettings.applied_to(self, was: JobSettings) -> JobSettings {
  var settings = was
  if @stretch_size is some(size) { settings.stretch_size = size }
  if @lease_seconds is some(seconds) {
    older_data.remember_first_lease(edit settings)
    settings.lease_seconds = seconds
  }

  if @slow_seconds is some(seconds) { settings.slow_seconds = seconds }
  if @max_streak is some(streak) { settings.max_streak = streak }
  settings
}
