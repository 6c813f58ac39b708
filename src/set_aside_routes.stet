// The operator's list of records to fix, and the ways to rerun them.
import error
import json { Json }
import server/http { Request, Response, WithSlashes }
import server/saved_state { Tx }
import server/verbs { Verbs }
import ./access { Operator }
import ./record_keys { RecordKey }
import ./requests { check_job, large_body, Paging }
import ./rerun_orders { Rerun, RerunOrder }
import ./state { database, max_page_size, State }
import ./stretch { Failure, Stretch }

pub fn add_routes(edit router: http.Router<Text>) {
  router.read("GET /jobs/:job/set-aside", list)
  router.with(large_body, group => group.write("POST /jobs/:job/rerun", rerun))
  router.with(http.Options { cpu: large_body.cpu }, group => {
    group.write("POST /jobs/:job/workers/:name*/rerun", rerun_worker)
  })
}

data BadRecord is Json { key: RecordKey, position: Int, failures: List<Failure> }
data BadRecords is Json { records: List<BadRecord>, next: Text? }

fn list(_: Operator, request: Request, job: Str, paging: Paging) -> BadRecords {
  database.read(request, state => {
    check_job(state, job)

    page = state.ledger.page(job, :set_aside, paging.cursor, paging.limit)
    records = page.items.map(one => {
      BadRecord {
        key: state.keys.at(job, one.start),
        position: one.start,
        failures: one.failures(),
      }
    })

    BadRecords { records, next: page.next }
  })
}

fn rerun(operator: Operator, request: Request, job: Str, fixed: Rerun) -> Response {
  orders = rerun_orders.orders_in(operator, job, fixed)
  database.write(request, operator, (state, tx) => {
    check_job(state, job)

    for index, order in orders {
      put_back(edit state, tx, order, find_set_aside(state, job, fixed.keys[index], index))
    }

    http.empty(204)
  })
}

// `index` is where the key was in the request.
fn find_set_aside(state: State, job: Str, key: Str, index: Int) -> Stretch {
  position = state.keys.position_of(job, key)
    else fail error.conflict("The job doesn't have keys[{index}].", code: "unknown_key")
  stretch = state.ledger.stretch_at(job, position)
  if stretch.status is not :set_aside(_) {
    fail error.conflict("keys[{index}] isn't set aside.", code: "not_set_aside")
  }

  stretch
}

data PutBack is Json { rerun: Int, left: Int }

fn rerun_worker(operator: Operator, request: Request, job: Str, name: WithSlashes) -> Response {
  order = rerun_orders.order_for_worker(operator, job, name.text)
  database.write(request, operator, (state, tx) => {
    check_job(state, job)

    positions = state.ledger.set_aside_by(job, name.text, max_page_size)
    for position in positions {
      put_back(edit state, tx, order, state.ledger.stretch_at(job, position))
    }

    left = state.ledger.count_set_aside_by(job, name.text)
    http.json_of(200, PutBack { rerun: positions.size, left })
  })
}

// Puts a set-aside record back to wait.
fn put_back(edit state: State, tx: Tx, order: RerunOrder, stretch: Stretch) {
  claim state.differs_only_in_progress(old state)

  // A proof can't see into the index that found the record.
  is_wanted = match order.wanted {
    :with_key(key) => state.keys.at(order.job, stretch.start) == key
    :failed_on(worker) => stretch.failures().any(failure => failure.worker == worker)
  }

  if not is_wanted { panic("an order finds just the records that it names") }
  state.replace(order.job, stretch, [stretch.rerun()], tx, order: order)
}
