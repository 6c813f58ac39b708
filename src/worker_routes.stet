// The routes by which an operator sees which workers are failing.
import error
import json { Json }
import server/http { Request }
import server/verbs { Verbs }
import ./access { Operator }
import ./report_routes { Paging }
import ./state { database }

pub fn add_routes(edit router: http.Router<Text>) { router.read("GET /jobs/:job/workers", list) }

data WorkerView is Json { name: Text, done: Int, failures: Int, streak: Int, set_aside: Int }
data WorkerPage is Json { workers: List<WorkerView>, next: Text? }

fn list(_: Operator, request: Request, job: Str, paging: Paging) -> WorkerPage {
  database.read(request, state => {
    if not state.jobs.has(job) { fail error.not_found() }

    page = state.roster.page(job, paging.cursor, paging.limit)
    workers = page.items.map(((name, standing)) => {
      WorkerView {
        name,
        done: standing.done,
        failures: standing.failures,
        streak: standing.streak,
        set_aside: state.ledger.count_set_aside_by(job, name),
      }
    })

    WorkerPage { workers, next: page.next }
  })
}
