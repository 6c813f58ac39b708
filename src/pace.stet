// Decides which claim is slow enough to split, and where. These are only proposals: no record
// changes hands until the claim's worker confirms a point.
import ./record_keys { Position }
import ./stretch { Stretch }

// Returns how much longer a claim would take at its pace so far. One that has reported nothing is
// taken to be finishing its first record.
fn time_left(held: Stretch, now: Moment) -> Duration {
  (now - held.lease().claimed_at) * held.count(:claimed) / max(held.count(:done), 1)
}

// A young claim is never slow, since its pace isn't known yet. An old one always is, since a fast
// start would hide a late slowdown.
fn is_slow(held: Stretch, now: Moment, patience: Duration) -> Bool {
  age = now - held.lease().claimed_at
  age >= patience * 2 or (age >= patience and time_left(held, now) > patience)
}

// Returns the slow claim that would finish last, of those that can be split and haven't been asked.
pub fn claim_to_split(claims: [Stretch], now: Moment, patience: Duration) -> Stretch? {
  // However well a claim began, it can't keep a worker idle for more than twice `patience`.
  claim every held in claims {
    if held.status is :claimed(lease)
        and held.end - lease.done_to >= 2
        and not lease.is_split_wanted
        and now - lease.claimed_at >= patience + patience {
      result is not none
    }
  }

  claims
    .filter(held => held.count(:claimed) >= 2 and not held.lease().is_split_wanted)
    .filter(held => is_slow(held, now, patience))
    .max_by(held => time_left(held, now))
}

// Returns the middle of what a claim has left, if an idle worker wants some of it.
pub fn proposed_split(held: Stretch) -> Position? {
  // Both workers would have something to do.
  claim if result is some(at) {
    held.status is :claimed(lease) and lease.done_to < at < held.end
  }

  :claimed(lease) = held.status else return none
  left = held.end - lease.done_to
  if lease.is_split_wanted and left >= 2 { held.end - left / 2 } else { none }
}
