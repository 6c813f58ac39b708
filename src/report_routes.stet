// The routes by which workers report on their claims.
import error
import json { Json }
import server/http { Request, Response }
import server/saved_state { Tx }
import server/verbs { Verbs }
import ./access { Worker }
import ./failures
import ./ledger { Claim }
import ./pace
import ./promises
import ./state { database, State }
import ./stretch { Stretch }
import ./worker_reports { FailedBatch, Progress, Report, Split }

pub fn add_routes(edit router: http.Router<Text>) {
  router.write("POST /claims/:id/progress", report_progress)
  router.write("POST /claims/:id/split", confirm_split)
  router.write("POST /claims/:id/failure", report_failure)
}

// What the worker still holds. The claim is over if the two are equal. `split_at` asks the
// worker to give up the records from there on.
data Remaining is Json { done_to: Int, end: Int, split_at: Int? = none }

fn report_progress(worker: Worker, request: Request, id: Str, progress: Progress) -> Response {
  report = Report(id, :progress(progress))
  database.write(request, worker.caller, (state, tx) => {
    http.json_of(200, take_report(edit state, tx, report))
  })
}

fn confirm_split(worker: Worker, request: Request, id: Str, split: Split) -> Response {
  report = Report(id, :split(split))
  database.write(request, worker.caller, (state, tx) => {
    http.json_of(200, take_report(edit state, tx, report))
  })
}

fn report_failure(worker: Worker, request: Request, id: Str, batch: FailedBatch) -> Response {
  report = Report(id, :failure(batch))
  database.write(request, worker.caller, (state, tx) => {
    _ = take_report(edit state, tx, report)
    http.empty(204)
  })
}

fn take_report(edit state: State, tx: Tx, report: Report) -> Remaining {
  claim state.differs_only_in_progress(old state), state.roster.keeps_suspensions(old state.roster)

  // Whatever the worker is told that it has left, it holds on a lease that has just been renewed.
  claim if succeeds and result.done_to < result.end {
    any job: Text, start: Int {
      state.ledger.stretch_from(job, start) is some(stretch)
        and stretch.end == result.end
        and stretch.status is :claimed(lease)
        and lease.id == report.claim_id
        and lease.worker == tx.user_id
        and lease.done_to == result.done_to
        and state.jobs.row(job) is some(settings)
        and promises.is_renewed(lease, settings, tx.now)
    }
  }

  // No record is set aside by a failure that suspends its worker.
  claim if succeeds {
    every job: Text, start: Int {
      if state.ledger.stretch_from(job, start) is some(stretch)
          and stretch.status is :set_aside(second)
          and state.roster.has_suspended(job, second.worker) {
        (old state).ledger.stretch_from(job, start) == stretch
      }
    }
  }

  // Failing on a record that already has another worker's failure says nothing about a worker.
  claim if succeeds and report.news is :failure(_) {
    every own_claim(_, _, _) returned held {
      if held.stretch.first_failure is some(first) and first.worker != tx.user_id {
        state.roster.has_same_streaks(old state.roster)
      }
    }
  }

  Claim { job, stretch } = own_claim(state, tx, report.claim_id)
  if not stretch.allows(report.news) { fail outside_claim(stretch) }

  settings = state.settings_of(job)
  expires_at = settings.renewed_end(stretch.lease(), tx.now)
  state.roster.count_done(job, tx.user_id, report.news.done_to() - stretch.lease().done_to)

  match report.news {
    :progress(Progress { done_to }) => {
      advanced = stretch.advance(done_to, expires_at)
      state.replace(job, stretch, [advanced], tx, report)
      Remaining { done_to, end: advanced.end, split_at: pace.proposed_split(advanced) }
    }
    :split(Split { done_to, at }) => {
      pieces = stretch.split(done_to, at, expires_at)
      state.replace(job, stretch, pieces, tx, report)
      Remaining { done_to, end: at }
    }
    :failure(FailedBatch { done_to, failed_to, reason }) => {
      verdict = failures.judge(edit state.roster, job, stretch, settings.max_streak)
      pieces = stretch.fail_batch(done_to, failed_to, reason, verdict)
      state.replace(job, stretch, pieces, tx, report)
      Remaining { done_to, end: done_to }
    }
  }
}

fn own_claim(state: State, tx: Tx, id: Str) -> Claim {
  state.ledger.find_claim(id, tx.user_id)
    else fail error.new(404, "You hold no such claim, so stop work on it.", code: "claim_gone")
}

fn outside_claim(held: Stretch) -> error.Error {
  error.conflict(
    "Positions have to be in order, from {held.lease().done_to} to {held.end}.",
    code: "outside_claim",
  )
}
