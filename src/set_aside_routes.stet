// The operator's list of records to fix, and the way to rerun them.
import error
import json { Json }
import server/http { Request, Response }
import server/verbs { Verbs }
import ./access { Operator }
import ./job_routes { KeyPage, large_body }
import ./record_keys { RecordKey }
import ./report_routes { Paging }
import ./state { database }
import ./stretch { Failure }

pub fn add_routes(edit router: http.Router<Text>) {
  router.read("GET /jobs/:job/set-aside", list)
  router.with(large_body, group => group.write("POST /jobs/:job/rerun", rerun))
}

data BadRecord is Json { key: RecordKey, position: Int, failures: List<Failure> }
data BadRecords is Json { records: List<BadRecord>, next: Text? }

fn list(_: Operator, request: Request, job: Str, paging: Paging) -> BadRecords {
  database.read(request, state => {
    if not state.jobs.has(job) { fail error.not_found() }

    page = state.ledger.page(job, :set_aside, paging.cursor, paging.limit)
    records = page.items.map(one => {
      BadRecord {
        key: state.keys.at(job, one.start),
        position: one.start,
        failures: one.failures(),
      }
    })

    BadRecords { records, next: page.next }
  })
}

data Rerun is Json { keys: KeyPage }

fn rerun(operator: Operator, request: Request, job: Str, fixed: Rerun) -> Response {
  database.write(request, operator, (state, tx) => {
    if not state.jobs.has(job) { fail error.not_found() }

    for index, key in fixed.keys {
      position = state.keys.position_of(job, key)
        else fail error.conflict("The job doesn't have keys[{index}].", code: "unknown_key")
      stretch = state.ledger.stretch_at(job, position)
      if stretch.status is not :set_aside(_) {
        fail error.conflict("keys[{index}] isn't set aside.", code: "not_set_aside")
      }

      state.replace(job, stretch, [stretch.rerun()], tx)
    }

    http.empty(204)
  })
}
