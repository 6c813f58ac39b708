// The state of every record. Each job's records are divided into stretches, with no gap and no
// overlap. Only this module can edit them.
import server/store
import ./promises
import ./record_keys { Position }
import ./stretch { RecordState, Stretch }

data StretchIndexes {
  state: store.Index<(Text, Text)>,  // by job and RecordState, with a total of the records in each
  waiting: store.Index<(Text, Int, Text)>,  // by job, demotions and who it failed on alone, or ""
  worker: store.Index<(Text, Text)>,  // by worker and job
  lease_id: store.Index<Text>,
  expiry: store.Index<(Text, Moment)>,      // by job and the end of the lease
  stuck: store.Index<Text>,                 // by job
  set_aside_by: store.Index<(Text, Text)>,  // by job and each worker that it failed on
}

StretchIndexes is store.Indexes<(Text, Int), Stretch> {
  fn add_keys(edit self, key: (Text, Int), stretch: Stretch) {
    claim every id: Text {
      @lease_id.has(id)
        == ((old @lease_id).has(id) or (stretch.status is :claimed(lease) and lease.id == id))
    }

    job = key.0
    for state in RecordState.all {
      if stretch.count(state) > 0 { @state.add_amount((job, state.name), stretch.count(state)) }
    }

    if stretch.is_stuck() { @stuck.add(job) }

    match stretch.status {
      :waiting => @waiting.add((job, stretch.demotions, stretch.first_failure?.worker else ""))
      :claimed(lease) => {
        @worker.add((lease.worker, job))
        @lease_id.add_unique(lease.id)
        @expiry.add((job, lease.expires_at))
      }
      :done => {}
      :set_aside(_) => for failure in stretch.failures() {
        @set_aside_by.add((job, failure.worker))
      }
    }
  }
}

pub type Ledger {
  sizes: store.Table<Text, Position> = store.Table(),  // how many records each job has

  // By job and start. Failures can leave a stretch for every record, so they're kept on disk.
  stretches: store.Table<(Text, Int), Stretch, store.OnDisk, StretchIndexes> = store.Table(),
}

pub Ledger is store.Tables { may edit }

pub fn Ledger.new() -> Ledger {
  claim result.is_whole()
  claim every job: Text { result.record_count(job) == 0 }

  Ledger {}
}

pub fn Ledger.size(self, job: Str) -> Position { @sizes.get(job) else 0 }

pub fn Ledger.count(self, job: Str, state: RecordState) -> Size {
  @stretches.sum_by(it => it.state, (job, state.name))
}

// Returns the stretch that has one of a job's records.
pub fn Ledger.stretch_at(self, job: Str, position: Position) -> Stretch {
  require position < @size(job)
  claim if @is_whole() {
    @stretch_from(job, result.start) == result and result.start <= position < result.end
  }

  earlier = @stretches.all().under(job).through((job, position)).reversed()
  spec rows = earlier.rows_left()
  prove every start: Int {
    if start <= position { rows.get((job, start)) == @stretch_from(job, start) }
  }

  row = earlier.first() else panic("each record is in a stretch")
  spec found = row.key().1
  prove row.key().0 == job and found <= position
  prove every start: Int {
    if found < start <= position { rows.get((job, start)) is none }
  }

  stretch = row.value()
  prove @stretch_from(job, found) == stretch
  prove if @is_whole() { @has_boundary(job, stretch.end) }
  stretch
}

// Returns a page of the stretches that have records in this state.
pub fn Ledger.page(
  self,
  job: Str,
  state: RecordState,
  cursor: Str,
  limit: Int,
) -> store.Page<Stretch> {
  @stretches
    .all_with_key(it => it.state, (job, state.name))
    .page(cursor, limit, (_, stretch) => some(copy stretch))
}

pub fn Ledger.count_stuck(self, job: Str) -> Int { @stretches.count_by(it => it.stuck, job) }

// Returns a page of the stuck records, each of which is a stretch of its own.
pub fn Ledger.stuck_page(self, job: Str, cursor: Str, limit: Int) -> store.Page<Stretch> {
  @stretches
    .all_with_key(it => it.stuck, job)
    .page(cursor, limit, (_, stretch) => some(copy stretch))
}

// Returns how many records are set aside with one of this worker's failures.
pub fn Ledger.count_set_aside_by(self, job: Str, worker: Str) -> Int {
  @stretches.count_by(it => it.set_aside_by, (job, worker))
}

// Returns the first positions of those records.
pub fn Ledger.set_aside_by(self, job: Str, worker: Str, limit: Int) -> List<Int> {
  @stretches
    .all_with_key(it => it.set_aside_by, (job, worker))
    .limit(limit)
    .keys()
    .map(key => key.1)
}

// Calls `visit` with each job's name and each of its stretches. This reads the whole table.
pub fn Ledger.for_each_stretch(self, visit: fn(Str, Stretch)) {
  for row in @stretches.all() { visit(row.key().0, row.value()) }
}

pub fn Ledger.count_claims(self, job: Str, worker: Str) -> Int {
  @stretches.count_by(it => it.worker, (worker, job))
}

pub fn Ledger.claimed_by(self, job: Str, worker: Str) -> List<Stretch> {
  @stretches.all_with_key(it => it.worker, (worker, job)).values()
}

// A claimed stretch, and the job that it's in.
pub data Claim { job: Text, stretch: Stretch }

pub fn Ledger.claims_of(self, worker: Str) -> List<Claim> {
  @stretches
    .all_by(it => it.worker)
    .under(worker)
    .to_list()
    .map((((job, _), stretch)) => Claim { job, stretch })
}

pub fn Ledger.claimed_in(self, job: Str) -> List<Stretch> {
  @stretches.all_by(it => it.expiry).under(job).values()
}

// Returns the claimed stretch whose lease ends first.
pub fn Ledger.next_to_expire(self, job: Str) -> Stretch? {
  @stretches.all_by(it => it.expiry).under(job).first()?.value()
}

// Returns none if the claim has ended, or is another worker's.
pub fn Ledger.find_claim(self, id: Str, worker: Str) -> Claim? {
  claim if result is some(found) {
    found.stretch.status is :claimed(lease) and lease.id == id and lease.worker == worker
  }

  ((job, _), stretch) = try @stretches.find(it => it.lease_id, id)
  lease = stretch.lease()
  if lease.id != id { panic("the index finds a claim by its own id") }
  if lease.worker != worker { return none }
  Claim { job, stretch }
}

// Returns a stretch that this worker hasn't failed on. Those with the fewest demotions come first,
// so that a record which kills its workers can't keep them from the others.
pub fn Ledger.next_waiting(self, job: Str, worker: Str) -> Stretch? {
  var fewest = 0
  loop {
    row = try @stretches.all_by(it => it.waiting).under(job).from((job, fewest)).first()
    demotions = row.value().demotions
    if @next_with_demotions(job, demotions, worker) is some(stretch) { return stretch }
    fewest = demotions + 1
  }
}

// A record that needs a second opinion comes first, so that the operator hears of it early, and
// then the rest in order.
fn Ledger.next_with_demotions(self, job: Str, demotions: Int, worker: Str) -> Stretch? {
  // The two ranges leave out the worker's own failures, of which a broken worker may have millions.
  unfailed = (job, demotions, "")
  own = (job, demotions, worker)
  earlier = @stretches.all_by(it => it.waiting).after(unfailed).before(own)
  later = @stretches.all_by(it => it.waiting).under((job, demotions)).after(own)
  untried = @stretches.all_with_key(it => it.waiting, unfailed)
  earlier.first()?.value() else later.first()?.value() else untried.first()?.value()
}

// Adds waiting records to the end of a job. A claim never spans two stretches, so they lengthen the
// last one, unless something has happened to it.
pub fn Ledger.append(edit self, job: Str, count: Size) {
  require count > 0
  claim if (old self).is_whole() { @is_whole() }
  claim @record_count(job) == (old self).record_count(job) + count

  // However a new job's records are added, they leave the ledger as if they had come all at once.
  claim if (old self).is_whole() and (old self).is_untouched(job) { @is_untouched(job) }

  // Nothing else happens to the records that were there, so the promises still cover every change.
  claim if (old self).is_whole() {
    every other: Text, start: Int {
      @stretch_from(other, start) == (old self).stretch_from(other, start)
        or (other == job
          and @stretch_from(job, start)?.is_untouched() == true
          and (old self).stretch_from(job, start)?.is_untouched() != false)
    }
  }

  size = @size(job)
  var start = size
  if size > 0 {
    last = @stretch_at(job, size - 1)
    if last.is_untouched() { start = last.start }
  }

  @stretches.put((job, start), Stretch { start, end: size + count, status: :waiting })
  @sizes.put(job, size + count)
}

// Puts pieces in a stretch's place. Only `State.replace` may call this.
pub fn Ledger.replace(edit self, job: Str, whole: Stretch, pieces: [Stretch]) {
  proved require promises.keeps_every_record(whole, pieces)
  claim @has_only_put(old self, job, pieces)
  claim if (old self).is_whole() { @is_whole() }

  if @stretches.get((job, whole.start)) != whole { panic("only a saved stretch is replaced") }
  for piece in pieces { @stretches.put((job, piece.start), piece) }

  proof stays_whole(old self, self, job, whole, pieces)
}

// Whether this is the ledger `before` with these pieces saved in it, and nothing else changed.
pub spec fn Ledger.has_only_put(self, before: Ledger, job: Str, pieces: [Stretch]) -> Bool {
  identical(@sizes, before.sizes)
    and every piece in pieces { @stretches.row((job, piece.start)) == piece }
    and every other: Text, start: Int {
      @stretches.row((other, start)) == before.stretches.row((other, start))
        or (other == job and any piece in pieces { piece.start == start })
    }
}

proof fn stays_whole(before: Ledger, after: Ledger, job: Str, whole: Stretch, pieces: [Stretch]) {
  require before.stretches.row((job, whole.start)) == whole
  require promises.keeps_every_record(whole, pieces), after.has_only_put(before, job, pieces)
  claim if before.is_whole() { after.is_whole() }

  prove every piece in pieces { whole.start <= piece.start and piece.end <= whole.end }
  prove if before.is_whole() {
    every i in 0..pieces.size { after.has_boundary(job, pieces[i].end) }
  } by {
    prove every i in 1..pieces.size { after.has_boundary(job, pieces[i - 1].end) }
  }

  prove if before.is_whole() { after.has_no_gap() }
  prove if before.is_whole() { after.has_no_overlap() }
}

pub spec fn Ledger.record_count(self, job: Str) -> Int { @sizes.row(job) else 0 }

pub spec fn Ledger.stretch_from(self, job: Str, start: Int) -> Stretch? {
  @stretches.row((job, start))
}

// Whether any records that a job has are one waiting stretch, with no history.
spec fn Ledger.is_untouched(self, job: Str) -> Bool {
  end = @record_count(job)
  end == 0
    or (@stretch_from(job, 0) is some(stretch) and stretch.end == end and stretch.is_untouched())
}

// Whether a stretch starts at this position, or the job ends there.
spec fn Ledger.has_boundary(self, job: Str, position: Int) -> Bool {
  position == @record_count(job) or @stretches.row((job, position)) is not none
}

// State.rules proves that every change keeps this true.
pub spec fn Ledger.is_whole(self) -> Bool { @has_no_gap() and @has_no_overlap() }

spec fn Ledger.has_no_gap(self) -> Bool {
  every job: Text { @has_boundary(job, 0) } and every job: Text, start: Int {
    if @stretches.row((job, start)) is some(stretch) {
      stretch.start == start
        and stretch.end <= @record_count(job)
        and @has_boundary(job, stretch.end)
    }
  }
}

spec fn Ledger.has_no_overlap(self) -> Bool {
  every job: Text, start: Int, later: Int {
    if @stretches.row((job, start)) is some(stretch) and start < later < stretch.end {
      @stretches.row((job, later)) is none
    }
  }
}

spec fn Ledger.covers(self, job: Str, start: Int, position: Int) -> Bool {
  @stretches.row((job, start)) is some(stretch) and stretch.start <= position < stretch.end
}

// Every record is in exactly one stretch.
pub proof fn record_has_one_stretch(ledger: Ledger, job: Text, position: Int) {
  require ledger.is_whole(), 0 <= position < ledger.record_count(job)
  claim any start: Int { ledger.covers(job, start, position) }
  claim every one: Int, other: Int {
    if ledger.covers(job, one, position) and ledger.covers(job, other, position) { one == other }
  }

  if position > 0 { record_has_one_stretch(ledger, job, position - 1) }
}
