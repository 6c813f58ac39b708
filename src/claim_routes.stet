// The routes by which workers get work, and see what they hold.
import error
import json { Json }
import server/http { Request, Response }
import server/saved_state { Tx }
import server/verbs { Verbs }
import ./access { Worker }
import ./pace
import ./record_keys { RecordKey }
import ./requests { check_job }
import ./state { database, JobSettings, State }
import ./stretch { Stretch }

// This stops a worker that's stuck in a loop from claiming a whole job.
const max_claims_per_worker = 100

// This keeps one change short. The next request for work ends any others.
const max_lapses_per_request = 100

// The store keeps no larger reply, so a retry wouldn't get it.
pub const max_reply_bytes = 1 << 20

// This leaves room for the rest of a claim's reply.
const max_key_bytes_per_claim = max_reply_bytes - 256

pub fn add_routes(edit router: http.Router<Text>) {
  router.write("POST /jobs/:job/claims", ask_for_work)
  router.read("GET /claims", list_claims)
}

data Assignment { id: Text, start: Int, end: Int, lease_seconds: Int, keys: List<RecordKey> }

spec fn Assignment.is_saved(self, state: State, job: Str, worker: Str, now: Moment) -> Bool {
  state.ledger.stretch_from(job, @start) is some(stretch)
    and stretch.end == @end
    and stretch.status is :claimed(lease)
    and lease.id == @id
    and lease.worker == worker
    and lease.done_to == @start
    and lease.told_seconds == @lease_seconds
    and lease.expires_at == now + Duration.from_seconds(@lease_seconds)
}

type Answer = claimed(Assignment) | wait | finished
Answer is Json { tag = :member("status") }

fn ask_for_work(worker: Worker, request: Request, job: Str) -> Response {
  database.write(request, worker.caller, (state, tx) => {
    http.json_of(200, find_work(edit state, edit tx, job))
  })
}

fn find_work(edit state: State, edit tx: Tx, job: Str) -> Answer {
  claim state.differs_only_in_progress(old state), state.roster.keeps_suspensions(old state.roster)

  // The worker is told of just the claim that was saved for it, and how long that lasts.
  claim if succeeds and result is :claimed(told) { told.is_saved(state, job, tx.user_id, tx.now) }

  // Its keys are those of the records from its start to its end.
  claim if succeeds and result is :claimed(told) and (old state).is_valid() {
    state.keys.are_from(job, told.start, told.end, told.keys)
  }

  check_job(state, job)
  settings = state.settings_of(job)
  if not settings.is_started { return :wait }
  if state.is_finished(job) { return :finished }

  end_lapsed_claims(edit state, edit tx, job)
  if state.roster.is_suspended(job, tx.user_id) { return :wait }
  if state.ledger.count_claims(job, tx.user_id) >= max_claims_per_worker {
    fail error.conflict("You hold too many claims.", code: "too_many_claims")
  }

  waiting = state.ledger.next_waiting(job, tx.user_id) else {
    ask_for_split(edit state, tx, job, settings)
    return :wait
  }

  :claimed(assign(edit state, edit tx, job, waiting))
}

// A claim only lapses when someone asks for work, so until then a late report still counts.
fn end_lapsed_claims(edit state: State, edit tx: Tx, job: Str) {
  claim state.differs_only_in_progress(old state)

  // Silence adds to no streak, and suspends nobody.
  claim state.roster.has_same_streaks(old state.roster)

  // The caller's own are never left for later, since they would count toward its limit.
  for held in state.ledger.claimed_by(job, tx.user_id) {
    _ = end_if_lapsed(edit state, edit tx, job, held)
  }

  for _ in 0..max_lapses_per_request {
    held = state.ledger.next_to_expire(job) else return
    if not end_if_lapsed(edit state, edit tx, job, held) { return }
  }
}

// Returns false if the claim's lease still lasts.
fn end_if_lapsed(edit state: State, edit tx: Tx, job: Str, held: Stretch) -> Bool {
  claim state.differs_only_in_progress(old state), state.roster.has_same_streaks(old state.roster)

  lease = held.lease()
  if tx.now < lease.expires_at { return false }

  state.replace(job, held, held.lapse(), tx)
  state.roster.count_lapse(job, lease.worker)
  tx.log_after_commit("{lease.worker} went silent on {lease.done_to}..{held.end} of {job}")
  true
}

fn assign(edit state: State, edit tx: Tx, job: Str, waiting: Stretch) -> Assignment {
  proved require not state.roster.has_suspended(job, tx.user_id)
  claim state.differs_only_in_progress(old state), state.roster.keeps_suspensions(old state.roster)
  claim result.is_saved(state, job, tx.user_id, tx.now)
  claim if (old state).is_valid() {
    state.keys.are_from(job, result.start, result.end, result.keys)
  }

  settings = state.settings_of(job)
  start = waiting.start
  var keys = state.keys.between(job, start, min(start + settings.stretch_size, waiting.end))
  keys.truncate(count_that_fit(keys))

  id = tx.new_id()
  pieces = waiting.hand_out(id, tx.user_id, keys.size, tx.now, settings.lease_seconds)
  state.replace(job, waiting, pieces, tx)
  state.roster.enroll(job, tx.user_id)
  Assignment { id, start, end: pieces[0].end, lease_seconds: settings.lease_seconds, keys }
}

// Returns how many of the first keys one reply can carry.
fn count_that_fit(keys: [RecordKey]) -> Size {
  var bytes = 0
  for index, key in keys {
    bytes += json.encode(key).size + ",".size
    if bytes > max_key_bytes_per_claim { return index }
  }

  keys.size
}

fn ask_for_split(edit state: State, tx: Tx, job: Str, settings: JobSettings) {
  patience = Duration.from_seconds(settings.slow_seconds)
  slowest = pace.claim_to_split(state.ledger.claimed_in(job), tx.now, patience) else return
  state.replace(job, slowest, [slowest.want_split()], tx)
}

data ClaimView is Json { id: Text, job: Text, done_to: Int, end: Int }
data Claims is Json { claims: List<ClaimView> }

// A worker that has restarted finds here what it was working on.
fn list_claims(worker: Worker, request: Request) -> Claims {
  held = database.read(request, state => state.ledger.claims_of(worker.caller.id))
  claims = held.map(one => {
    lease = one.stretch.lease()
    ClaimView { id: lease.id, job: one.job, done_to: lease.done_to, end: one.stretch.end }
  })

  Claims { claims }
}
