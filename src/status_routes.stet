// The routes that show how jobs are going.
import error
import json { Json }
import server/http { Request, SignedIn }
import server/verbs { Verbs }
import ./access { Operator }
import ./record_keys { RecordKey }
import ./requests { check_job, Paging }
import ./state { database, JobSettings, State }
import ./stretch { Failure, RecordState, Stretch }

pub fn add_routes(edit router: http.Router<Text>) {
  router.read("GET /jobs", list_jobs)
  router.read("GET /jobs/:job", show_job)
  router.read("GET /jobs/:job/record", show_record)
  router.read("GET /jobs/:job/stretches/:state", list_stretches)
  router.read("GET /jobs/:job/stuck", list_stuck)
}

data JobView is Json {
  name: Text,
  stretch_size: Int,
  lease_seconds: Int,
  slow_seconds: Int,
  max_streak: Int,
  is_started: Bool,
  is_finished: Bool,
  records: Int,
  waiting: Int,
  claimed: Int,
  done: Int,
  set_aside: Int,
  stuck: Int,      // These are also counted as waiting or claimed.
  suspended: Int,  // workers
}

fn JobView.of(state: State, job: Str, settings: JobSettings) -> JobView {
  JobView {
    name: job,
    stretch_size: settings.stretch_size,
    lease_seconds: settings.lease_seconds,
    slow_seconds: settings.slow_seconds,
    max_streak: settings.max_streak,
    is_started: settings.is_started,
    is_finished: state.is_finished(job),
    records: state.ledger.size(job),
    waiting: state.ledger.count(job, :waiting),
    claimed: state.ledger.count(job, :claimed),
    done: state.ledger.count(job, :done),
    set_aside: state.ledger.count(job, :set_aside),
    stuck: state.ledger.count_stuck(job),
    suspended: state.roster.count_suspended(job),
  }
}

data JobPage is Json { jobs: List<JobView>, next: Text? }

fn list_jobs(_: SignedIn<Text>, request: Request, paging: Paging) -> JobPage {
  database.read(request, state => {
    page = state.jobs.all()
      .page(paging.cursor, paging.limit, (job, settings) => some(JobView.of(state, job, settings)))
    JobPage { jobs: page.items, next: page.next }
  })
}

fn show_job(_: SignedIn<Text>, request: Request, job: Str) -> JobView {
  database.read(request, state => {
    check_job(state, job)
    JobView.of(state, job, state.settings_of(job))
  })
}

data WantedRecord is http.Query { key: RecordKey }

data RecordView is Json {
  position: Int,
  state: RecordState,
  worker: Text?,
  failures: List<Failure>,
}

fn show_record(_: Operator, request: Request, job: Str, wanted: WantedRecord) -> RecordView {
  database.read(request, saved => {
    position = error.found(saved.keys.position_of(job, wanted.key))
    stretch = saved.ledger.stretch_at(job, position)
    state = stretch.state_of(position)
    RecordView { position, state, worker: holder(stretch, state), failures: stretch.failures() }
  })
}

data StretchView is Json {
  start: Int,
  end: Int,
  first_key: RecordKey,
  worker: Text?,
  failures: List<Failure>,
}

data StretchPage is Json { stretches: List<StretchView>, next: Text? }

// This shows what a job that hasn't finished is waiting for.
fn list_stretches(
  _: Operator,
  request: Request,
  job: Str,
  state: RecordState,
  paging: Paging,
) -> StretchPage {
  database.read(request, saved => {
    check_job(saved, job)

    page = saved.ledger.page(job, state, paging.cursor, paging.limit)
    stretches = page.items.map(stretch => {
      // A claim's records are done up to some point, and claimed from there on.
      start = if state is :claimed { stretch.lease().done_to } else { stretch.start }
      StretchView {
        start,
        end: start + stretch.count(state),
        first_key: saved.keys.at(job, start),
        worker: holder(stretch, state),
        failures: stretch.failures(),
      }
    })

    StretchPage { stretches, next: page.next }
  })
}

fn holder(stretch: Stretch, state: RecordState) -> Text? {
  if state is :claimed { stretch.lease().worker } else { none }
}

data StuckRecord is Json { key: RecordKey, position: Int, lapses: Int, last_worker: Text }
data StuckRecords is Json { records: List<StuckRecord>, next: Text? }

fn list_stuck(_: Operator, request: Request, job: Str, paging: Paging) -> StuckRecords {
  database.read(request, state => {
    check_job(state, job)

    page = state.ledger.stuck_page(job, paging.cursor, paging.limit)
    records = page.items.map(one => {
      lapsed = one.lone_lapses else panic("a stuck record has lapsed alone")
      StuckRecord {
        key: state.keys.at(job, one.start),
        position: one.start,
        lapses: lapsed.count,
        last_worker: lapsed.last_worker,
      }
    })

    StuckRecords { records, next: page.next }
  })
}
