// Support for data that an earlier release wrote. Such data can lack these, newest first:
//
// - `Standing.lapsed_claims`, which then counts from the upgrade.
// - `Lease.told_seconds`, from before `lease_seconds` could be changed. The claim's worker was told
//   what the job was created with, so `JobSettings.first_lease_seconds` keeps that.
// - The roster. The first start lists the workers that stretches name, and then sets
//   `State.has_enrolled_old_workers`. Their counts start from nothing.
// - `JobSettings.max_streak`. The job then suspends nobody.
// - `Stretch.was_rerun`, `lone_lapses` and `demotions`, which then start from nothing.
//
// It may also have a waiting stretch for each page of keys, which needs no code.
//
// All of this file is here just for such data. So are the fields `first_lease_seconds` and
// `has_enrolled_old_workers`, the rule in `State.rules` that guards the first of them,
// `Ledger.for_each_stretch`, and the fallbacks in `promises.seconds_told`, which checks
// `told_seconds` below.
import server/rules
import server/store
import ./ledger { Ledger }
import ./roster { MaxStreak }
import ./state { database, JobSettings, Seconds }
import ./stretch { Lease, Stretch }

// The `max_streak` of a job that was saved without one.
pub const max_streak: MaxStreak = 0

// Returns the `lease_seconds` that a job was created with.
pub fn first_lease_seconds(settings: JobSettings) -> Seconds {
  settings.first_lease_seconds else settings.lease_seconds
}

// Call this before changing a job's `lease_seconds`.
pub fn remember_first_lease(edit settings: JobSettings) {
  settings.first_lease_seconds = first_lease_seconds(settings)
}

// Whether a change to a job leaves its older claims with the length that their workers count on.
pub fn keeps_first_lease(before: JobSettings?, after: JobSettings?) -> Bool {
  was = before else return true
  after is some(settings) and first_lease_seconds(settings) == first_lease_seconds(was)
}

// Returns the `lease_seconds` that came with a claim, even if its lease doesn't record that.
pub fn told_seconds(lease: Lease, settings: JobSettings) -> Seconds {
  lease.told_seconds else first_lease_seconds(settings)
}

// Lists the workers of data that has no roster. They're found before the change, which can't take
// long enough to read every stretch.
pub fn enroll_old_workers() {
  if database.state().has_enrolled_old_workers { return }

  named = store.read_state(database.state(), state => workers_by_job(state.ledger))
  database.change(rules.no_caller(), (state, _) => {
    for (job, worker) in named { state.roster.enroll(job, worker) }
    state.has_enrolled_old_workers = true
  })
}

// Returns each job and worker that some stretch names.
fn workers_by_job(ledger: Ledger) -> Set<(Text, Text)> {
  var found = Set<(Text, Text)>()
  ledger.for_each_stretch((job, stretch) => {
    for worker in workers_of(stretch) { found.add((job, worker)) }
  })

  found
}

// Returns who holds a stretch, who it has failed on, and who last went silent on it alone.
fn workers_of(stretch: Stretch) -> List<Text> {
  var names = stretch.failures().map(failure => copy failure.worker)
  if stretch.status is :claimed(lease) { names.push(lease.worker) }
  if stretch.lone_lapses is some(lapsed) { names.push(lapsed.last_worker) }
  names
}
