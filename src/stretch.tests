test "records that don't fit in a claim keep their place behind those that have lapsed less" {
  lapsed = Stretch { start: 0, end: 10, status: :waiting, demotions: 3 }
  pieces = lapsed.hand_out("id", "ann", 4, Moment.epoch(), 60)
  expect pieces[1] == Stretch { ..lapsed, start: 4 }
}
