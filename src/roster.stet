// The workers that have taken part in each job, how each has done there, and which are suspended.
// Only this module can edit them.
import server/store

// The streak at which a worker is suspended, or 0 for never.
pub type MaxStreak = Int where 0 <= it <= 1_000_000

pub data Standing {
  is_suspended: Bool = false,
  done: Size = 0,  // records that it has reported done
  failures: Size = 0,  // failed batches that it has reported
  streak: Size = 0,  // failures that it's blamed for since it finished a record or was resumed
  lapsed_claims: Size = 0,  // which the list of workers shows as `lapses`
}

pub Standing is store.Row { lapsed_claims as "lapses" }

data StandingIndexes { suspended: store.Index<Text> }  // by job

StandingIndexes is store.Indexes<(Text, Text), Standing> {
  fn add_keys(edit self, key: (Text, Text), standing: Standing) {
    if standing.is_suspended { @suspended.add(key.0) }
  }
}

pub type Roster {
  // By job and worker.
  standings: store.Table<(Text, Text), Standing, store.InMemory, StandingIndexes> = store.Table(),
}

pub Roster is store.Tables { may edit }

pub fn Roster.new() -> Roster { Roster {} }

pub fn Roster.is_suspended(self, job: Str, worker: Str) -> Bool {
  @standing(job, worker).is_suspended
}

pub fn Roster.count_suspended(self, job: Str) -> Int {
  @standings.count_by(it => it.suspended, job)
}

// Returns a page of a job's workers, by name.
pub fn Roster.page(self, job: Str, cursor: Str, limit: Int) -> store.Page<(Text, Standing)> {
  @standings.all().under(job).page(cursor, limit, (key, standing) => some((copy key.1, standing)))
}

// Lists a worker in a job, unless it's there already.
pub fn Roster.enroll(edit self, job: Str, worker: Str) {
  claim @keeps_suspensions(old self)

  if not @standings.has((job, worker)) { @standings.insert((job, worker), Standing {}) }
}

// Counts the records that a report finishes, which may be none.
pub fn Roster.count_done(edit self, job: Str, worker: Str, records: Size) {
  claim @keeps_suspensions(old self)

  var standing = @standing(job, worker)
  standing.done += records
  if records > 0 { standing.streak = 0 }
  @standings.put((job, worker), standing)
}

// If the record itself is suspect, the failure says nothing of the worker, whose streak stays.
pub fn Roster.count_failure(
  edit self,
  job: Str,
  worker: Str,
  is_record_suspect: Bool,
  max_streak: MaxStreak,
) {
  claim @keeps_suspensions(old self)

  var standing = @standing(job, worker)
  standing.failures += 1
  if not is_record_suspect {
    standing.streak += 1
    if max_streak > 0 and standing.streak >= max_streak { standing.is_suspended = true }
  }

  @standings.put((job, worker), standing)
}

pub fn Roster.count_lapse(edit self, job: Str, worker: Str) {
  claim @has_same_streaks(old self)

  var standing = @standing(job, worker)
  standing.lapsed_claims += 1
  @standings.put((job, worker), standing)
}

// Returns false if the worker isn't listed in this job.
pub fn Roster.suspend(edit self, job: Str, worker: Str) -> Bool {
  claim @keeps_suspensions(old self)

  @standings.update((job, worker), standing => { standing.is_suspended = true })
}

// Returns false if the worker isn't listed in this job.
pub fn Roster.resume(edit self, job: Str, worker: Str) -> Bool {
  claim @standings.differs_only_at(old @standings, (job, worker))

  @standings.update((job, worker), standing => {
    standing.is_suspended = false
    standing.streak = 0
  })
}

// Whether every worker that was suspended `before` still is.
pub fn Roster.resumes_nobody(self, before: Roster) -> Bool {
  @standings.all_changes(before.standings, (_, was, standing) => {
    was?.is_suspended != true or standing?.is_suspended == true
  })
}

// A worker that isn't listed yet starts from nothing.
fn Roster.standing(self, job: Str, worker: Str) -> Standing {
  @standings.get((job, worker)) else Standing {}
}

pub spec fn Roster.has_suspended(self, job: Str, worker: Str) -> Bool {
  @standings.row((job, worker)) is some(standing) and standing.is_suspended
}

pub spec fn Roster.keeps_suspensions(self, before: Roster) -> Bool {
  every job: Text, worker: Text {
    if before.has_suspended(job, worker) { @has_suspended(job, worker) }
  }
}

// Whether each worker has the streak that it had `before`, and is suspended just if it was then.
pub spec fn Roster.has_same_streaks(self, before: Roster) -> Bool {
  every job: Text, worker: Text {
    @standing_of(job, worker).streak == before.standing_of(job, worker).streak
      and @has_suspended(job, worker) == before.has_suspended(job, worker)
  }
}

spec fn Roster.standing_of(self, job: Str, worker: Str) -> Standing {
  @standings.row((job, worker)) else Standing {}
}
