// The routes by which workers get work.
import error
import json { Json }
import server/http { Request, Response }
import server/saved_state { Tx }
import server/verbs { Verbs }
import ./access { Worker }
import ./record_keys { RecordKey }
import ./state { database, Job, State }
import ./stretch { Stretch }

// This stops a worker that's stuck in a loop from claiming a whole job.
const max_claims_per_worker = 100

pub fn add_routes(edit router: http.Router<Text>) {
  router.write("POST /jobs/:job/claims", ask_for_work)
}

data Assignment { id: Text, start: Int, end: Int, lease_seconds: Int, keys: List<RecordKey> }

type Answer = claimed(Assignment) | wait
Answer is Json { tag = :member("status") }

fn ask_for_work(worker: Worker, request: Request, job: Str) -> Response {
  database.write(request, worker.caller, (state, tx) => {
    http.json_of(200, find_work(edit state, edit tx, job))
  })
}

fn find_work(edit state: State, edit tx: Tx, name: Str) -> Answer {
  job = error.found(state.jobs.get(name))
  if not job.is_started { return :wait }
  if state.ledger.count_claims_of(tx.user_id) >= max_claims_per_worker {
    fail error.conflict("You hold too many claims.", code: "too_many_claims")
  }

  waiting = state.ledger.next_waiting(name) else return :wait
  :claimed(assign(edit state, edit tx, name, job, waiting))
}

fn assign(edit state: State, edit tx: Tx, name: Str, job: Job, waiting: Stretch) -> Assignment {
  id = tx.new_id()
  pieces = waiting.hand_out(id, tx.user_id, job.stretch_size, job.lease_end(tx.now))
  state.ledger.replace(name, waiting, pieces, tx)

  (start, end) = (pieces[0].start, pieces[0].end)
  keys = state.keys.between(name, start, end)
  Assignment { id, start, end, lease_seconds: job.lease_seconds, keys }
}
