// The routes by which an operator sees which workers are failing, and stops them.
import error
import json { Json }
import server/http { Request, Response, WithSlashes }
import server/verbs { Verbs }
import ./access { Operator }
import ./requests { check_job, Paging }
import ./roster { Roster }
import ./state { database }

pub fn add_routes(edit router: http.Router<Text>) {
  router.read("GET /jobs/:job/workers", list)

  // `:name` is a worker's name, which may have a slash.
  router.write("POST /jobs/:job/workers/:name*/suspend", suspend)
  router.write("POST /jobs/:job/workers/:name*/resume", resume)
}

data WorkerView is Json {
  name: Text,
  is_suspended: Bool,
  done: Int,
  failures: Int,
  streak: Int,
  set_aside: Int,
  lapses: Int,
}

data WorkerPage is Json { workers: List<WorkerView>, next: Text? }

fn list(_: Operator, request: Request, job: Str, paging: Paging) -> WorkerPage {
  database.read(request, state => {
    check_job(state, job)

    page = state.roster.page(job, paging.cursor, paging.limit)
    workers = page.items.map(((worker, standing)) => {
      WorkerView {
        name: worker,
        is_suspended: standing.is_suspended,
        done: standing.done,
        failures: standing.failures,
        streak: standing.streak,
        set_aside: state.ledger.count_set_aside_by(job, worker),
        lapses: standing.lapsed_claims,
      }
    })

    WorkerPage { workers, next: page.next }
  })
}

fn suspend(operator: Operator, request: Request, job: Str, name: WithSlashes) -> Response {
  database.write(request, operator, (state, _) => {
    if not state.roster.suspend(job, name.text) { fail error.not_found() }
    http.empty(204)
  })
}

fn resume(operator: Operator, request: Request, job: Str, name: WithSlashes) -> Response {
  claim before Roster.resume(_, in_job, worker) { in_job == job and worker == name.text }

  database.write(request, operator, (state, _) => {
    if not state.roster.resume(job, name.text) { fail error.not_found() }
    http.empty(204)
  })
}
