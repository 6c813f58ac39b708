// A stretch is a run of neighboring records that are treated alike. Whatever happens to one is a
// pure function here, which returns the pieces that take its place in the ledger.
import json { Json }
import server/store
import ./failures { Verdict }
import ./promises
import ./record_keys { Position }
import ./state { Seconds }
import ./worker_reports { FailedBatch, News }

pub type RecordState = waiting | claimed | done | set_aside
pub RecordState is Json

// A worker's hold on the stretch that it has claimed.
pub data Lease {
  id: Text,
  worker: Text,
  done_to: Position,  // The stretch's records before this one are done.
  claimed_at: Moment,
  expires_at: Moment,
  is_split_wanted: Bool = false,  // An idle worker would take the end.
  // The `lease_seconds` that its worker was told. Read it through `older_data.told_seconds`.
  told_seconds: Seconds? = none,
}

pub type Reason = Text where it.size <= 4_096

// A worker's report that a record failed when it was tried alone.
pub data Failure is Json { worker: Text, reason: Reason }

// How many claims of one record alone have lapsed, and who held the latest. The list of stuck
// records shows these as `lapses` and `last_worker`.
pub data LoneLapses { count: Size, last_worker: Text }

// A record that's set aside has its second failure here.
pub type Status = waiting | claimed(Lease) | done | set_aside(Failure)

// It has the records from `start` up to, but not including, `end`.
pub data Stretch {
  start: Position,
  end: Position,
  status: Status,
  first_failure: Failure? = none,
  // How often a lapse has sent these records behind other work. A failure resets it for every
  // record that goes back to waiting, even those after the failed batch, and so does a rerun.
  demotions: Size = 0,
  lone_lapses: LoneLapses? = none,  // Only a rerun clears these.
  was_rerun: Bool = false,          // This is never cleared.
}
  where start < end
    and (first_failure is none or end - start == 1)
    and (lone_lapses is none or end - start == 1)
    and (not was_rerun or end - start == 1)
    and fits(status, start, end, first_failure)

pub Stretch is store.Row { demotions as "lapses" }

fn fits(status: Status, start: Position, end: Position, first_failure: Failure?) -> Bool {
  match status {
    :waiting | :done => true
    :claimed(lease) => start <= lease.done_to < end
    :set_aside(second) => first_failure is some(first) and first.worker != second.worker
  }
}

pub fn Stretch.size(self) -> Size { @end - @start }

// Returns how many of its records are in this state.
pub fn Stretch.count(self, state: RecordState) -> Size {
  claim result == @tally(state, @end)

  proof tally_so_far(self, state, @end)
  match (@status, state) {
    (:claimed(lease), :done) => lease.done_to - @start
    (:claimed(lease), :claimed) => @end - lease.done_to
    (:waiting, :waiting) | (:done, :done) | (:set_aside(_), :set_aside) => @size()
    else => 0
  }
}

pub fn Stretch.state_of(self, position: Int) -> RecordState {
  match @status {
    :waiting => :waiting
    :claimed(lease) => if position < lease.done_to { :done } else { :claimed }
    :done => :done
    :set_aside(_) => :set_aside
  }
}

pub fn Stretch.failures(self) -> List<Failure> {
  first = @first_failure else return []
  if @status is :set_aside(second) { [first, second] } else { [first] }
}

// Whether it's one record that keeps taking its workers down before they can report.
pub fn Stretch.is_stuck(self) -> Bool {
  @status is :waiting | :claimed(_) and @lone_lapses is some(lapsed) and lapsed.count >= 2
}

// Whether it's waiting, with no failure, lapse or rerun to remember.
pub fn Stretch.is_untouched(self) -> Bool {
  claim if result { @status is :waiting and @first_failure is none }
  claim if result { @lone_lapses is none and not @was_rerun }

  self == Stretch { start: @start, end: @end, status: :waiting }
}

pub fn Stretch.lease(self) -> Lease {
  require @status is :claimed(_)

  :claimed(lease) = @status else panic("the stretch isn't claimed")
  lease
}

// Whether a report's positions are in order, and inside what's left of the claim. The steps below
// that take a report have their callers prove this.
pub fn Stretch.allows(self, news: News) -> Bool {
  require @status is :claimed(_)
  claim result == match news {
    :progress(progress) => @lease().done_to <= progress.done_to <= @end
    :split(split) => @lease().done_to <= split.done_to <= split.at <= @end
    :failure(batch) => @lease().done_to <= batch.done_to < batch.failed_to <= @end
  }

  done_to = news.done_to()
  if done_to < @lease().done_to { return false }

  match news {
    :progress(_) => done_to <= @end
    :split(split) => done_to <= split.at <= @end
    :failure(batch) => done_to < batch.failed_to <= @end
  }
}

// Gives a worker the first records of a waiting stretch. The first piece is the claimed one.
pub fn Stretch.hand_out(
  self,
  id: Str,
  worker: Str,
  most: Size,
  now: Moment,
  told_seconds: Seconds,
) -> List<Stretch> {
  require @status is :waiting, most > 0
  claim result[0].status is :claimed(lease) and lease.worker == worker
  claim all_are(result, @start, @start + most, :claimed)
  claim all_are(result, @start + most, @end, :waiting)

  end = @start + min(most, @size())
  expires_at = now + Duration.from_seconds(told_seconds)
  lease = Lease { id, worker, done_to: @start, claimed_at: now, expires_at, told_seconds }
  var pieces: List<Stretch> = [Stretch { ..self, end, status: :claimed(lease) }]
  add_part(edit pieces, end, @end, :waiting, @demotions)
  pieces
}

// Takes its worker's word that the records before `done_to` are done, and renews the lease.
pub fn Stretch.advance(self, done_to: Position, expires_at: Moment) -> Stretch {
  require @status is :claimed(_)
  proved require @lease().done_to <= done_to <= @end
  claim all_are([result], @start, done_to, :done) and all_are([result], done_to, @end, :claimed)

  if done_to == @end { return Stretch { ..self, status: :done } }
  Stretch { ..self, status: :claimed(Lease { ..@lease(), done_to, expires_at }) }
}

// Notes that an idle worker wants the end of this claim, which stays with its worker for now.
pub fn Stretch.want_split(self) -> Stretch {
  require @status is :claimed(_)

  Stretch { ..self, status: :claimed(Lease { ..@lease(), is_split_wanted: true }) }
}

// Takes its worker's word that the records before `done_to` are done, and that it will never touch
// those from `at` on. It may give up all that's left, or nothing.
pub fn Stretch.split(self, done_to: Position, at: Position, expires_at: Moment) -> List<Stretch> {
  require @status is :claimed(_)
  proved require @lease().done_to <= done_to <= at <= @end
  claim all_are(result, @start, done_to, :done)
    and all_are(result, done_to, at, :claimed)
    and all_are(result, at, @end, :waiting)

  // What the worker may still process stays under its own claim, which is renewed.
  claim every piece in result {
    if max(done_to, piece.start) < min(at, piece.end) or piece.status is :claimed(_) {
      promises.still_holds(@lease(), piece, done_to, at) and piece.lease().expires_at == expires_at
    }
  }

  var pieces = List<Stretch>()
  if done_to < at {
    kept = Lease { ..@lease(), done_to, expires_at, is_split_wanted: false }
    pieces.push(Stretch { ..self, end: at, status: :claimed(kept) })
  } else if @start < at {
    pieces.push(Stretch { ..self, end: at, status: :done })
  }

  if at < @end { pieces.push(Stretch { ..self, start: at, status: :waiting }) }
  pieces
}

// Ends a claim whose worker finished the records before `done_to`, and then failed on the batch
// from there to `failed_to`.
pub fn Stretch.fail_batch(
  self,
  done_to: Position,
  failed_to: Position,
  reason: Reason,
  verdict: Verdict,
) -> List<Stretch> {
  require @status is :claimed(_)
  proved require @lease().done_to <= done_to < failed_to <= @end
  proved require if verdict is :set_aside { @has_failed_elsewhere(@lease().worker) }
  claim all_are(result, @start, done_to, :done) and all_are(result, failed_to, @end, :waiting)

  // The batch is set aside exactly when it's one record, and that's the verdict.
  spec is_alone = failed_to - done_to == 1
  spec is_second = is_alone and verdict is :set_aside
  claim all_are(result, done_to, failed_to, if is_second { :set_aside } else { :waiting })

  // The failure is held against a record exactly when that was the whole batch, and the verdict
  // says so. Otherwise any earlier one stays.
  claim every piece in result {
    if is_alone and piece.start == done_to and verdict is :hold {
      piece.first_failure is some(first) and first.worker == @lease().worker
    } else {
      piece.first_failure == @first_failure
    }
  }

  // State.replace needs these, and they're much quicker to prove here than at its call.
  claim promises.keeps_every_record(self, result)
  spec news = News.failure(FailedBatch { done_to, failed_to, reason })
  claim every piece in result {
    promises.respects_done(self, piece, news)
      and promises.respects_failures(self, piece, news, @lease().worker)
  }

  // No record of the batch is tried again in one of more than half the size, rounded up.
  claim every piece in result {
    if piece.start < failed_to and done_to < piece.end {
      2 * piece.size() <= failed_to - done_to + 1
    }
  }

  var pieces = List<Stretch>()
  add_part(edit pieces, @start, done_to, :done)
  if failed_to - done_to == 1 {
    pieces.push(@failed_alone(done_to, Failure { worker: @lease().worker, reason }, verdict))
  } else {
    add_halves(edit pieces, done_to, failed_to)
  }

  add_part(edit pieces, failed_to, @end, :waiting)
  pieces
}

// Ends a claim whose lease has run out. A bad record may have killed the worker, so what's left is
// halved and goes behind other work. It may just be a bad network, so no failure is counted.
pub fn Stretch.lapse(self) -> List<Stretch> {
  require @status is :claimed(_)
  claim all_are(result, @start, @lease().done_to, :done)
  claim all_are(result, @lease().done_to, @end, :waiting)
  claim every piece in result { piece.first_failure == @first_failure }

  demotions = @demotions + 1
  if @size() == 1 {
    count = (@lone_lapses?.count else 0) + 1
    lone_lapses = LoneLapses { count, last_worker: @lease().worker }
    return [Stretch { ..self, status: :waiting, demotions, lone_lapses }]
  }

  done_to = @lease().done_to
  var pieces = List<Stretch>()
  add_part(edit pieces, @start, done_to, :done)
  add_halves(edit pieces, done_to, @end, demotions)
  pieces
}

// Its failures and lapses were before the fix, so they no longer count.
pub fn Stretch.rerun(self) -> Stretch {
  require @status is :set_aside(_)
  claim result.status is :waiting and result.first_failure is none

  Stretch {
    start: @start,
    end: @end,
    status: :waiting,
    demotions: 0,
    lone_lapses: none,
    was_rerun: true,
  }
}

fn Stretch.failed_alone(
  self,
  position: Position,
  take failure: Failure,
  verdict: Verdict,
) -> Stretch {
  first_failure: Failure? = match verdict {
    :ignore => @first_failure
    :hold => failure
    :set_aside => return Stretch { ..self, status: :set_aside(failure) }
  }

  Stretch {
    start: position,
    end: position + 1,
    status: :waiting,
    first_failure,
    lone_lapses: @lone_lapses,
    was_rerun: @was_rerun,
  }
}

// A claim never spans two stretches, so the halves are tried apart.
fn add_halves(edit pieces: List<Stretch>, start: Position, end: Position, demotions: Size = 0) {
  middle = start + (end - start) / 2
  add_part(edit pieces, start, middle, :waiting, demotions)
  add_part(edit pieces, middle, end, :waiting, demotions)
}

// Adds the records from `start` to `end` as a piece, unless there are none.
fn add_part(
  edit pieces: List<Stretch>,
  start: Position,
  end: Position,
  status: Status,
  demotions: Size = 0,
) {
  if start < end { pieces.push(Stretch { start, end, status, demotions }) }
}

spec fn Stretch.has_failed_elsewhere(self, worker: Str) -> Bool {
  @first_failure is some(first) and first.worker != worker
}

// Whether the pieces give this state to each record from `start` to `end`.
spec fn all_are(pieces: [Stretch], start: Int, end: Int, state: RecordState) -> Bool {
  every piece in pieces {
    every position in piece.start..piece.end {
      if start <= position < end { piece.state_of(position) == state }
    }
  }
}

// Counts the records before `end` that are in this state, one by one.
spec fn Stretch.tally(self, state: RecordState, end: Int) -> Int {
  if end <= @start or end > @end { return 0 }
  @tally(state, end - 1) + if @state_of(end - 1) == state { 1 } else { 0 }
}

proof fn tally_so_far(stretch: Stretch, state: RecordState, end: Int) {
  require stretch.start <= end <= stretch.end

  spec turn = if stretch.status is :claimed(lease) { min(lease.done_to, end) } else { end }
  claim stretch.tally(state, end)
    == (if stretch.state_of(stretch.start) == state { turn - stretch.start } else { 0 })
      + (if state is :claimed { end - turn } else { 0 })

  if end > stretch.start { tally_so_far(stretch, state, end - 1) }
}
