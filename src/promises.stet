// What has to be true whenever pieces take a stretch's place. `State.replace` has its callers
// prove these, so they cover every route.
import ./record_keys { RecordKey }
import ./rerun_orders { RerunOrder }
import ./roster { Roster }
import ./state { JobSettings }
import ./stretch { Lease, Stretch }
import ./worker_reports { News, Report }

// The pieces have each of the stretch's records once, and no others.
pub spec fn keeps_every_record(whole: Stretch, pieces: [Stretch]) -> Bool {
  pieces.size > 0
    and pieces[0].start == whole.start
    and pieces[pieces.size - 1].end == whole.end
    and every i in 1..pieces.size { pieces[i - 1].end == pieces[i].start }
    and every i in 0..pieces.size {
      every j in 0..i { pieces[j].end <= pieces[i].start }
    }
}

// Returns what a request says of a stretch, if it names that stretch's claim and comes from the
// worker that holds it. The promises below count nothing else as that worker's word.
pub spec fn holders_news(whole: Stretch, caller: Str, report: Report?) -> News? {
  :claimed(lease) = whole.status else return none
  sent = try report
  if lease.worker == caller and lease.id == sent.claim_id { sent.news } else { none }
}

// While a lease lasts, its worker loses only what it gives up itself. Any other request, even one
// of its own, leaves the claim's records and its lease as they were.
pub spec fn respects_lease(whole: Stretch, piece: Stretch, news: News?, now: Moment) -> Bool {
  :claimed(lease) = whole.status else return true
  match news {
    none => now >= lease.expires_at
      or (piece.start == whole.start
        and still_holds(lease, piece, lease.done_to, whole.end)
        and piece.status is :claimed(kept)
        and kept.expires_at == lease.expires_at)
    some(:progress(progress)) => keeps(lease, piece, progress.done_to, whole.end)
    some(:split(split)) => keeps(lease, piece, split.done_to, split.at)
    some(:failure(_)) => true
  }
}

// If the piece has any of the records from `start` to `end`, they're all still under this lease.
spec fn keeps(lease: Lease, piece: Stretch, start: Int, end: Int) -> Bool {
  max(start, piece.start) >= min(end, piece.end) or still_holds(lease, piece, start, end)
}

// Whether the piece is under this lease, with just the records from `start` to `end` left to do.
pub spec fn still_holds(lease: Lease, piece: Stretch, start: Int, end: Int) -> Bool {
  piece.status is :claimed(kept)
    and kept.id == lease.id
    and kept.worker == lease.worker
    and kept.done_to == start
    and piece.end == end
}

// A lease is only given to the worker that's calling, for just the job's `lease_seconds`, and never
// forgets that length. At each report on it, it runs for that long from then, or for the job's
// `lease_seconds` if that's now longer. Nothing else moves its end.
pub spec fn gives_full_lease(
  whole: Stretch,
  piece: Stretch,
  news: News?,
  caller: Str,
  now: Moment,
  saved: JobSettings?,
) -> Bool {
  :claimed(lease) = piece.status else return true
  if whole.status is :claimed(was) and was.id == lease.id {
    if lease.worker != was.worker or lease.told_seconds != was.told_seconds { return false }
    if news is none { return lease.expires_at == was.expires_at }
    return lease.worker == caller and saved is some(settings) and is_renewed(lease, settings, now)
  }

  settings = saved else return false
  lease.worker == caller
    and lease.told_seconds == settings.lease_seconds
    and lease.expires_at == now + Duration.from_seconds(settings.lease_seconds)
}

pub spec fn is_renewed(lease: Lease, settings: JobSettings, now: Moment) -> Bool {
  lease.expires_at
    == now + Duration.from_seconds(max(seconds_told(lease, settings), settings.lease_seconds))
}

// Whatever the settings have become, a worker that counts from its report, by the length that came
// with its claim, never counts past the end of its lease.
pub spec fn lasts_as_told(
  whole: Stretch,
  piece: Stretch,
  news: News?,
  now: Moment,
  saved: JobSettings?,
) -> Bool {
  :claimed(was) = whole.status else return true
  :claimed(lease) = piece.status else return true
  news is none
    or (saved is some(settings)
      and lease.expires_at >= now + Duration.from_seconds(seconds_told(was, settings)))
}

// Returns the `lease_seconds` that came with a claim.
spec fn seconds_told(lease: Lease, settings: JobSettings) -> Int {
  lease.told_seconds else settings.first_lease_seconds else settings.lease_seconds
}

// A record is done exactly when it was already, or the worker that holds it says so.
pub spec fn respects_done(whole: Stretch, piece: Stretch, news: News?) -> Bool {
  every position in piece.start..piece.end {
    (piece.state_of(position) is :done)
      == (whole.state_of(position) is :done or is_reported_done(news, position))
  }
}

spec fn is_reported_done(news: News?, position: Int) -> Bool {
  match news {
    none => false
    some(:progress(progress)) => position < progress.done_to
    some(:split(split)) => position < split.done_to
    some(:failure(batch)) => position < batch.done_to
  }
}

// A failure is held against a record only when the worker that holds it says that it failed alone,
// and setting a record aside takes an earlier failure on another worker.
pub spec fn respects_failures(whole: Stretch, piece: Stretch, news: News?, caller: Str) -> Bool {
  if piece.status is :set_aside(second) {
    return has_failed_alone(piece, news)
      and second.worker == caller
      and whole.end - whole.start == 1
      and whole.first_failure is some(first)
      and first.worker != caller
      and piece.first_failure == first
  }

  first = piece.first_failure else return true
  whole.first_failure == first or (has_failed_alone(piece, news) and first.worker == caller)
}

// Who a record has failed on isn't forgotten, until it has been set aside and is put back to wait,
// or that worker is suspended and another's failure takes its place.
pub spec fn remembers_failure(whole: Stretch, piece: Stretch, roster: Roster, job: Str) -> Bool {
  first = whole.first_failure else return true
  piece.first_failure?.worker == first.worker
    or (whole.status is :set_aside(_) and piece.status is :waiting)
    or (roster.has_suspended(job, first.worker) and piece.first_failure is not none)
}

// No new failure of a suspended worker's is held against a record, and none at all sets one aside.
pub spec fn doubts_suspended(whole: Stretch, piece: Stretch, roster: Roster, job: Str) -> Bool {
  first = piece.first_failure else return true
  if piece.status is :set_aside(second) {
    return not roster.has_suspended(job, first.worker)
      and not roster.has_suspended(job, second.worker)
  }

  whole.first_failure == first or not roster.has_suspended(job, first.worker)
}

// A suspended worker holds a piece only under a claim that it already had.
pub spec fn gives_suspended_nothing(
  whole: Stretch,
  piece: Stretch,
  roster: Roster,
  job: Str,
) -> Bool {
  :claimed(lease) = piece.status else return true
  not roster.has_suspended(job, lease.worker)
    or (whole.status is :claimed(was) and was.id == lease.id and was.worker == lease.worker)
}

// A record is marked as rerun just when it's put back after being set aside, and stays marked.
pub spec fn remembers_rerun(whole: Stretch, piece: Stretch) -> Bool {
  piece.was_rerun
    == (whole.was_rerun or (whole.status is :set_aside(_) and piece.status is :waiting))
}

// Whether an operator has ordered a rerun of this record, by its key or by a worker that it failed
// on.
pub spec fn names_record(order: RerunOrder?, job: Str, whole: Stretch, key: RecordKey?) -> Bool {
  given = order else return false
  given.job == job and match given.wanted {
    :with_key(wanted) => key == wanted
    :failed_on(worker) => whole.first_failure?.worker == worker
      or (whole.status is :set_aside(second) and second.worker == worker)
  }
}

// A record that's set aside stays just as it is, until an operator's rerun puts it back to wait.
pub spec fn stays_set_aside(whole: Stretch, piece: Stretch, is_rerun: Bool) -> Bool {
  whole.status is not :set_aside(_) or piece == whole or (is_rerun and piece.status is :waiting)
}

// A record's count goes up by one when a claim of it alone ends without its worker's word, and is
// cleared when it's put back after being set aside. Nothing else changes it.
pub spec fn counts_lone_lapses(whole: Stretch, piece: Stretch, news: News?) -> Bool {
  if whole.status is :set_aside(_) and piece.status is :waiting { return piece.lone_lapses is none }

  if whole.status is :claimed(lease)
      and whole.end - whole.start == 1
      and news is none
      and not still_holds(lease, piece, whole.start, whole.end) {
    return piece.lone_lapses is some(lapsed)
      and lapsed.count == (whole.lone_lapses?.count else 0) + 1
      and lapsed.last_worker == lease.worker
  }

  piece.lone_lapses == whole.lone_lapses
}

spec fn has_failed_alone(piece: Stretch, news: News?) -> Bool {
  news is some(:failure(batch))
    and batch.done_to == piece.start
    and batch.failed_to == piece.end
    and piece.end - piece.start == 1
}
