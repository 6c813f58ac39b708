test "keys keep their order, and each job has its own" {
  var keys = RecordKeys()
  keys.append("a", ["9", "10"])
  keys.append("ab", ["10"])
  keys.append("a", ["1"])
  expect keys.count("a") == 3
  expect keys.between("a", 0, 9) == ["9", "10", "1"] and keys.between("a", 1, 2) == ["10"]
  expect keys.position_of("a", "10") == 1 and keys.position_of("ab", "10") == 0
  expect keys.position_of("ab", "9") is none
}

test "adding keys extends them, and changing or dropping one doesn't" {
  var before = RecordKeys(), longer = RecordKeys(), changed = RecordKeys()
  before.append("a", ["1"])
  longer.append("a", ["1", "2"])
  changed.append("a", ["2"])
  expect longer.extends(before)
  expect not changed.extends(before) and not before.extends(longer)
}
