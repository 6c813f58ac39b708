// The stored data. Each change is synced to disk before its response is sent.
import server/saved_state { Tx }
import server/store
import ./access
import ./ledger { Ledger }
import ./older_data
import ./promises
import ./record_keys { RecordKeys }
import ./rerun_orders { RerunOrder }
import ./roster { MaxStreak, Roster }
import ./stretch { Lease, Stretch }
import ./worker_reports { Report }

const name_characters = ascii_set_where(c => c is 'a'..='z' | '0'..='9' | '-' | '_')

pub type JobName = Text
  where 1 <= it.size <= 64 and it.skip(0, name_characters) == it.size,
    "must be 1 to 64 lower-case letters, digits, dashes and underscores"

// The most records that one request or reply carries. Saving this many keys has to stay well inside
// the second of CPU time that the store allows a change.
pub const max_page_size = 5_000

pub type PageSize = Int where 1 <= it <= max_page_size
pub type Seconds = Int where 1 <= it <= 86_400

// What an operator has decided about a job. Throughout the code, `job` is a job's name, and
// `settings` is one of these.
pub data JobSettings {
  stretch_size: PageSize,    // the most records in one claim
  lease_seconds: Seconds,    // how long a new claim's lease lasts, and the least for a renewal
  slow_seconds: Seconds,     // how long a claim lasts before it can count as slow
  is_started: Bool = false,  // Keys are added before the start, and claimed after it.
  max_streak: MaxStreak = older_data.max_streak,
  first_lease_seconds: Seconds? = none,  // See older_data.stet.
}

// Returns when a lease ends if it's renewed now. A worker is told the length only with its claim,
// and counts on it at each renewal, so the job's setting can lengthen a lease but not shorten it.
pub fn JobSettings.renewed_end(self, lease: Lease, now: Moment) -> Moment {
  told = older_data.told_seconds(lease, self)
  now + Duration.from_seconds(max(told, @lease_seconds))
}

pub type State {
  pub jobs: store.Table<Text, JobSettings> = store.Table(),  // by job
  pub keys: RecordKeys = RecordKeys(),
  pub ledger: Ledger = Ledger(),
  pub roster: Roster = Roster(),
  pub has_enrolled_old_workers: Bool = false,  // See older_data.stet.
}

pub State is store.Tables

// Returns the settings of a job that's known to exist, such as a claim's.
pub fn State.settings_of(self, job: Str) -> JobSettings {
  @jobs.get(job) else panic("a job is never removed")
}

pub fn State.is_finished(self, job: Str) -> Bool {
  @settings_of(job).is_started
    and @ledger.count(job, :waiting) == 0
    and @ledger.count(job, :claimed) == 0
}

// Puts pieces in a stretch's place. This is the only way that a record's state changes, so every
// route has to prove the promises. Pass `report` if the change is made on a worker's word, and
// `order` if it's a rerun.
pub fn State.replace(
  edit self,
  job: Str,
  whole: Stretch,
  pieces: [Stretch],
  tx: Tx,
  report: Report? = none,
  order: RerunOrder? = none,
) {
  spec news = promises.holders_news(whole, tx.user_id, report)
  proved require promises.keeps_every_record(whole, pieces)
  proved require every piece in pieces { promises.respects_lease(whole, piece, news, tx.now) }
  proved require every piece in pieces { promises.respects_done(whole, piece, news) }
  proved require every piece in pieces {
    promises.respects_failures(whole, piece, news, tx.user_id)
  }

  spec workers = old @roster
  proved require every piece in pieces { promises.remembers_failure(whole, piece, workers, job) }
  proved require every piece in pieces { promises.doubts_suspended(whole, piece, workers, job) }
  proved require every piece in pieces {
    promises.gives_suspended_nothing(whole, piece, workers, job)
  }

  proved require every piece in pieces { promises.remembers_rerun(whole, piece) }
  proved require every piece in pieces { promises.counts_lone_lapses(whole, piece, news) }

  spec is_rerun = promises.names_record(order, job, whole, (old @keys).key_at(job, whole.start))
  proved require every piece in pieces { promises.stays_set_aside(whole, piece, is_rerun) }

  spec settings = (old @jobs).row(job)
  proved require every piece in pieces {
    promises.lasts_as_told(whole, piece, news, tx.now, settings)
  }

  proved require every piece in pieces {
    promises.gives_full_lease(whole, piece, news, tx.user_id, tx.now, settings)
  }

  claim @differs_only_in_progress(old self)
  claim identical(@roster, old @roster)
  claim every piece in pieces { @ledger.stretch_from(job, piece.start) == piece }
  claim @ledger.has_only_put(old @ledger, job, pieces)

  @ledger.replace(job, whole, pieces)
}

pub const database = saved_state.Database<State>.new()

pub State is saved_state.Stored {
  // This runs after every change, whichever route made it.
  fn rules(before: State, after: State, edit tx: Tx) {
    // A new field won't compile until it's listed here.
    State { jobs, keys, ledger, roster, has_enrolled_old_workers: _ } = after

    kept_keys = tx.keeps_rule("a submitted key never changes", keys.extends(before.keys))
    proved require kept_keys

    all_remain = jobs.all_changes(before.jobs, (_, _, settings) => settings is not none)
    kept_jobs = tx.keeps_rule("a job is never removed", all_remain)
    proved require kept_jobs

    same_leases = jobs.all_changes(before.jobs, (_, was, settings) => {
      older_data.keeps_first_lease(was, settings)
    })

    kept_leases = tx.keeps_rule("a job's first lease_seconds is never forgotten", same_leases)
    proved require kept_leases

    may_resume = tx.role >= access.operator_role or roster.resumes_nobody(before.roster)
    kept_suspensions = tx.keeps_rule("only an operator ends a suspension", may_resume)
    proved require kept_suspensions

    // Only an operator changes a job's settings, and that change touches no record or worker.
    proved require if not after.has_same_settings(before) {
      tx.role >= access.operator_role
        and identical(ledger, before.ledger)
        and identical(roster, before.roster)
    }

    // Every record is in exactly one stretch.
    proved require if before.ledger.is_whole() { ledger.is_whole() }

    proved require if before.has_key_for_each_record() { after.has_key_for_each_record() }
  }
}

// State.rules proves that every change keeps this true.
pub spec fn State.is_valid(self) -> Bool { @ledger.is_whole() and @has_key_for_each_record() }

// Whether only records' states and workers' standings have changed since `before`. The jobs and
// keys are the same, and each record is still there once.
pub spec fn State.differs_only_in_progress(self, before: State) -> Bool {
  identical(@jobs, before.jobs)
    and identical(@keys, before.keys)
    and every job: Text { @ledger.record_count(job) == before.ledger.record_count(job) }
    and if before.ledger.is_whole() { @ledger.is_whole() }
}

// Whether each job that was there `before` has the settings that it had then.
spec fn State.has_same_settings(self, before: State) -> Bool {
  every job: Text {
    if before.jobs.row(job) is some(was) and @jobs.row(job) is some(settings) {
      settings == JobSettings { ..was, is_started: settings.is_started }
    }
  }
}

// Each record has a key at its position, and there are no other keys.
spec fn State.has_key_for_each_record(self) -> Bool {
  @keys.has_no_gap() and every job: Text { @keys.key_count(job) == @ledger.record_count(job) }
}

pub proof fn new_state_is_valid() { claim State {}.is_valid() }
