// A stretch is a run of neighboring records that are treated alike. Whatever happens to one is a
// pure function here, which returns the pieces that take its place in the ledger.
import ./record_keys { Position }

pub type RecordState = waiting | claimed | done | set_aside

// A worker's hold on the stretch that it has claimed.
pub data Lease {
  id: Text,
  worker: Text,
  done_to: Position,  // The stretch's records before this one are done.
  expires_at: Moment,
}

pub type Status = waiting | claimed(Lease) | done

// It has the records from `start` up to, but not including, `end`.
pub data Stretch { start: Position, end: Position, status: Status }
  where start < end and fits(status, start, end)

fn fits(status: Status, start: Position, end: Position) -> Bool {
  match status {
    :waiting | :done => true
    :claimed(lease) => start <= lease.done_to < end
  }
}

pub fn Stretch.size(self) -> Size { @end - @start }

// Returns how many of its records are in this state.
pub fn Stretch.count(self, state: RecordState) -> Size {
  match (@status, state) {
    (:claimed(lease), :done) => lease.done_to - @start
    (:claimed(lease), :claimed) => @end - lease.done_to
    (:waiting, :waiting) | (:done, :done) => @size()
    else => 0
  }
}

pub fn Stretch.state_of(self, position: Int) -> RecordState {
  match @status {
    :waiting => :waiting
    :claimed(lease) => if position < lease.done_to { :done } else { :claimed }
    :done => :done
  }
}

pub fn Stretch.lease(self) -> Lease {
  require @status is :claimed(_)

  :claimed(lease) = @status else panic("the stretch isn't claimed")
  lease
}

// A report goes back on an earlier one, or is about records that its worker doesn't hold.
pub data OutsideClaim { done_to: Position, end: Position }

// Gives a worker the first records of a waiting stretch. The first piece is the claimed one.
pub fn Stretch.hand_out(
  self,
  id: Str,
  worker: Str,
  most: Size,
  expires_at: Moment,
) -> List<Stretch> {
  require @status is :waiting, most > 0
  claim result[0].status is :claimed(lease) and lease.worker == worker
  claim all_are(result, @start, @start + most, :claimed)
  claim all_are(result, @start + most, @end, :waiting)

  end = @start + min(most, @size())
  lease = Lease { id, worker, done_to: @start, expires_at }
  var pieces: List<Stretch> = [Stretch { ..self, end, status: :claimed(lease) }]
  @add_part(edit pieces, end, @end, :waiting)
  pieces
}

// Takes its worker's word that the records before `done_to` are done, and renews the lease.
pub fn Stretch.advance(self, done_to: Position, expires_at: Moment) -> Stretch {
  require @status is :claimed(_)
  claim succeeds == (@lease().done_to <= done_to <= @end)
  claim if succeeds {
    all_are([result], @start, done_to, :done) and all_are([result], done_to, @end, :claimed)
  }

  lease = @lease()
  if not (lease.done_to <= done_to <= @end) {
    fail OutsideClaim { done_to: lease.done_to, end: @end }
  }

  if done_to == @end { return Stretch { ..self, status: :done } }
  Stretch { ..self, status: :claimed(Lease { ..lease, done_to, expires_at }) }
}

// Adds the part of this stretch from `start` to `end`, unless that's empty.
fn Stretch.add_part(
  self,
  edit pieces: List<Stretch>,
  start: Position,
  end: Position,
  status: Status,
) {
  if start < end { pieces.push(Stretch { start, end, status }) }
}

// Whether the pieces give this state to each record from `start` to `end`.
spec fn all_are(pieces: [Stretch], start: Int, end: Int, state: RecordState) -> Bool {
  every piece in pieces {
    every position in piece.start..piece.end {
      if start <= position < end { piece.state_of(position) == state }
    }
  }
}
