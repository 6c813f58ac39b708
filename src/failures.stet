// What a reported failure does, first to its worker and then to its record. `Stretch.fail_batch`
// carries out the verdict.
import ./roster { MaxStreak, Roster }
import ./stretch { Stretch }

// What becomes of a record that was a failed batch by itself. A larger batch is halved instead.
pub type Verdict =
  | ignore     // It waits again, as if this failure hadn't happened.
  | hold       // It waits for another worker, with this failure in place of any earlier one.
  | set_aside  // This is its second failure.

// Counts a failure against the worker that holds a claim, and returns the verdict on its record.
pub fn judge(edit roster: Roster, job: Str, held: Stretch, max_streak: MaxStreak) -> Verdict {
  require held.status is :claimed(_)
  claim roster.keeps_suspensions(old roster)

  // A failure is ignored just if its worker is suspended, even by this very failure.
  spec holder = held.lease().worker
  claim (result is :ignore) == roster.has_suspended(job, holder)

  // A record is set aside just if it has failed on another worker, and neither is suspended.
  claim (result is :set_aside)
    == (held.first_failure is some(first)
      and first.worker != holder
      and not roster.has_suspended(job, first.worker)
      and not roster.has_suspended(job, holder))

  worker = held.lease().worker
  other = other_failed_worker(held, worker)

  // The record may be to blame if it has failed on another worker, or if it has been rerun, since
  // the operator's fix may be what's wrong.
  is_record_suspect = other is not none or held.was_rerun
  roster.count_failure(job, worker, is_record_suspect, max_streak)

  // That may have suspended the worker, and a suspended worker's word counts against no record.
  if roster.is_suspended(job, worker) { return :ignore }
  if other is some(earlier) and not roster.is_suspended(job, earlier) { :set_aside } else { :hold }
}

// Returns whose failure is held against a record, unless it's this worker's.
fn other_failed_worker(record: Stretch, worker: Str) -> Text? {
  first = try record.first_failure
  if first.worker == worker { none } else { first.worker }
}
