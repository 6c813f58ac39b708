// What has to be true whenever pieces take a stretch's place. `Ledger.replace` has its callers
// prove these, so they cover every route.
import ./stretch { Stretch }

// The pieces have each of the stretch's records once, and no others.
pub spec fn keeps_every_record(whole: Stretch, pieces: [Stretch]) -> Bool {
  pieces.size > 0
    and pieces[0].start == whole.start
    and pieces[pieces.size - 1].end == whole.end
    and every i in 1..pieces.size { pieces[i - 1].end == pieces[i].start }
    and every i in 0..pieces.size {
      every j in 0..i { pieces[j].end <= pieces[i].start }
    }
}

// While a lease lasts, no other caller can take a record from it or shorten it.
pub spec fn respects_lease(whole: Stretch, piece: Stretch, caller: Str, now: Moment) -> Bool {
  :claimed(lease) = whole.status else return true
  if lease.worker == caller or now >= lease.expires_at { return true }

  piece.start == whole.start
    and piece.end == whole.end
    and piece.status is :claimed(kept)
    and kept.id == lease.id
    and kept.worker == lease.worker
    and kept.expires_at == lease.expires_at
}

// A record that's done stays done, and only the worker that holds a record can make it done.
pub spec fn respects_done(whole: Stretch, piece: Stretch, caller: Str) -> Bool {
  every position in piece.start..piece.end {
    if whole.state_of(position) is :done {
      piece.state_of(position) is :done
    } else {
      piece.state_of(position) is not :done or is_held_by(whole, caller)
    }
  }
}

// A failure comes only from the worker that holds the record, and setting a record aside takes an
// earlier failure on another worker.
pub spec fn respects_failures(whole: Stretch, piece: Stretch, caller: Str) -> Bool {
  if piece.status is :set_aside(second) {
    return is_held_by(whole, caller)
      and second.worker == caller
      and whole.end - whole.start == 1
      and whole.first_failure is some(first)
      and first.worker != caller
  }

  first = piece.first_failure else return true
  whole.first_failure == first or (is_held_by(whole, caller) and first.worker == caller)
}

spec fn is_held_by(stretch: Stretch, worker: Str) -> Bool {
  stretch.status is :claimed(lease) and lease.worker == worker
}
