import ./stretch { Lease }

const began = Moment.epoch()

fn held(done_to: Position, end: Position, is_split_wanted: Bool = false) -> Stretch {
  lease = Lease {
    id: "id",
    worker: "ann",
    done_to,
    claimed_at: began,
    expires_at: began + 1h,
    is_split_wanted,
  }

  Stretch { start: 0, end, status: :claimed(lease) }
}

fn chosen(claims: [Stretch], after: Duration) -> Stretch? {
  claim_to_split(claims, began + after, patience: 10s)
}

test "the claim that would finish last is chosen, and not the largest" {
  expect chosen([held(400, 1000), held(1, 10), held(2, 10)], 10s) == held(1, 10)
  expect chosen([held(1, 10), held(0, 10, is_split_wanted: true)], 10s) == held(1, 10)
}

test "a claim that's young, nearly finished or down to one record is left alone" {
  expect chosen([], 1h) is none
  expect chosen([held(0, 10)], 9s) is none and chosen([held(0, 10)], 10s) is not none
  expect chosen([held(5, 10)], 10s) is none and chosen([held(5, 11)], 10s) is not none
  expect chosen([held(0, 1)], 1h) is none
}

test "a claim that has lasted twice as long is slow, but one that would finish later comes first" {
  nearly_done = held(998, 1000)
  expect chosen([nearly_done], 20s - 1ms) is none and chosen([nearly_done], 20s) == nearly_done
  expect chosen([nearly_done, held(1, 10)], 20s) == held(1, 10)
}

test "a clock that jumps either way breaks nothing" {
  expect chosen([held(0, 5000)], -1h) is none
  expect chosen([held(0, 5000)], 24h * 365 * 10_000) is not none
}

expect proposed_split(held(3, 10)) is none
expect proposed_split(held(3, 10, is_split_wanted: true)) == 7
expect proposed_split(held(9, 10, is_split_wanted: true)) is none
