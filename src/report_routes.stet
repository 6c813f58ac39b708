// The routes that show how jobs are going.
import error
import json { Json }
import server/http { Request, SignedIn }
import server/verbs { Verbs }
import ./state { database, Job, PageSize, State }

pub fn add_routes(edit router: http.Router<Text>) {
  router.read("GET /jobs", list_jobs)
  router.read("GET /jobs/:job", show_job)
}

pub data Paging is http.Query { cursor: Text = "", limit: PageSize = 100 }

data JobView is Json {
  name: Text,
  stretch_size: Int,
  lease_seconds: Int,
  slow_seconds: Int,
  is_started: Bool,
  is_finished: Bool,
  records: Int,
  waiting: Int,
  claimed: Int,
  done: Int,
  set_aside: Int,
}

fn JobView.of(state: State, name: Str, job: Job) -> JobView {
  JobView {
    name,
    stretch_size: job.stretch_size,
    lease_seconds: job.lease_seconds,
    slow_seconds: job.slow_seconds,
    is_started: job.is_started,
    is_finished: state.is_finished(name),
    records: state.ledger.size(name),
    waiting: state.ledger.count(name, :waiting),
    claimed: state.ledger.count(name, :claimed),
    done: state.ledger.count(name, :done),
    set_aside: state.ledger.count(name, :set_aside),
  }
}

data JobPage is Json { jobs: List<JobView>, next: Text? }

fn list_jobs(_: SignedIn<Text>, request: Request, paging: Paging) -> JobPage {
  database.read(request, state => {
    page = state.jobs.all()
      .page(paging.cursor, paging.limit, (name, job) => some(JobView.of(state, name, job)))
    JobPage { jobs: page.items, next: page.next }
  })
}

fn show_job(_: SignedIn<Text>, request: Request, job: Str) -> JobView {
  database.read(request, state => JobView.of(state, job, error.found(state.jobs.get(job))))
}
