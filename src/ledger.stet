// The state of every record. Each job's records are divided into stretches, with no gap and no
// overlap. Only this module can edit them.
import server/store
import ./record_keys { Position }
import ./stretch { RecordState, Stretch }

data StretchIndexes {
  state: store.Index<(Text, Text)>,  // by job and RecordState, with a total of the records in each
}

StretchIndexes is store.Indexes<(Text, Int), Stretch> {
  fn add_keys(edit self, key: (Text, Int), stretch: Stretch) {
    job = key.0
    for state in RecordState.all {
      if stretch.count(state) > 0 { @state.add_amount((job, state.name), stretch.count(state)) }
    }
  }
}

pub type Ledger {
  sizes: store.Table<Text, Position> = store.Table(),  // how many records each job has

  // By job and start.
  stretches: store.Table<(Text, Int), Stretch, store.InMemory, StretchIndexes> = store.Table(),
}

pub Ledger is store.Tables { may edit }

pub fn Ledger.new() -> Ledger {
  claim result.is_whole()

  Ledger {}
}

pub fn Ledger.size(self, job: Str) -> Position { @sizes.get(job) else 0 }

pub fn Ledger.count(self, job: Str, state: RecordState) -> Size {
  @stretches.sum_by(it => it.state, (job, state.name))
}

// Adds waiting records to the end of a job.
pub fn Ledger.append(edit self, job: Str, count: Size) {
  require count > 0
  claim if (old self).is_whole() { @is_whole() }
  claim @record_count(job) == (old self).record_count(job) + count

  start = @size(job)
  @stretches.insert((job, start), Stretch { start, end: start + count, status: :waiting })
  @sizes.put(job, start + count)
}

spec fn Ledger.record_count(self, job: Str) -> Int { @sizes.row(job) else 0 }

// Whether a stretch starts at this position, or the job ends there.
spec fn Ledger.has_boundary(self, job: Str, position: Int) -> Bool {
  position == @record_count(job) or @stretches.row((job, position)) is not none
}

// State.rules proves that every change keeps this true.
pub spec fn Ledger.is_whole(self) -> Bool { @has_no_gap() and @has_no_overlap() }

spec fn Ledger.has_no_gap(self) -> Bool {
  every job: Text { @has_boundary(job, 0) } and every job: Text, start: Int {
    if @stretches.row((job, start)) is some(stretch) {
      stretch.start == start
        and stretch.end <= @record_count(job)
        and @has_boundary(job, stretch.end)
    }
  }
}

spec fn Ledger.has_no_overlap(self) -> Bool {
  every job: Text, start: Int, later: Int {
    if @stretches.row((job, start)) is some(stretch) and start < later < stretch.end {
      @stretches.row((job, later)) is none
    }
  }
}

spec fn Ledger.covers(self, job: Str, start: Int, position: Int) -> Bool {
  @stretches.row((job, start)) is some(stretch) and stretch.start <= position < stretch.end
}

// Every record is in exactly one stretch.
pub proof fn record_has_one_stretch(ledger: Ledger, job: Text, position: Int) {
  require ledger.is_whole(), 0 <= position < ledger.record_count(job)
  claim any start: Int { ledger.covers(job, start, position) }
  claim every one: Int, other: Int {
    if ledger.covers(job, one, position) and ledger.covers(job, other, position) { one == other }
  }

  if position > 0 { record_has_one_stretch(ledger, job, position - 1) }
}
