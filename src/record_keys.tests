test "keys keep their order, and each job has its own" {
  var keys = RecordKeys()
  keys.append("a", ["9", "10"])
  keys.append("ab", ["10"])
  keys.append("a", ["1"])
  expect keys.count("a") == 3
  expect keys.between("a", 0, 9) == ["9", "10", "1"] and keys.between("a", 1, 2) == ["10"]
  expect keys.position_of("a", "10") == 1 and keys.position_of("ab", "10") == 0
  expect keys.position_of("ab", "9") is none
}

test "adding keys extends them, and changing or dropping one doesn't" {
  var before = RecordKeys(), longer = RecordKeys(), changed = RecordKeys()
  before.append("a", ["1"])
  longer.append("a", ["1", "2"])
  changed.append("a", ["2"])
  expect longer.extends(before)
  expect not changed.extends(before) and not before.extends(longer)
}

test "the store itself would refuse a key that its job already has" {
  var keys = RecordKeys()
  keys.append("a", ["1"])
  expect keys.rows.has_conflict(("a", 1), "1") and not keys.rows.has_conflict(("b", 0), "1")
}

type Job = a | ab

// Some differ only in case, space or a zero byte, or are the start of another.
const spellings: List<RecordKey> = ["k", "K", "k ", "k\u{0}", "k1", "k10", "é", "e\u{301}"]
type Spelling = Int where 0 <= it < spellings.size

// This tries what the proof takes for granted, that the index finds every key.
test "keys agree with a plain list for each job" (pages: List<(Job, List<Spelling>)>) {
  var keys = RecordKeys(), lists = List.filled(Job.all.size, List<RecordKey>())
  for (job, picks) in pages {
    page = picks.map(pick => copy spellings[pick])
    longer = lists[Int(job)] + page
    var draft = copy keys
    if Set.of(longer).size < longer.size {
      expect draft.append(job.name, page) fails DuplicateKey { .. }
      continue
    }

    draft.append(job.name, page)
    keys = draft
    lists[Int(job)] = longer
  }

  for job in Job.all {
    list = lists[Int(job)]
    expect keys.count(job.name) == list.size and keys.between(job.name, 0, list.size) == list
    for key in spellings { expect keys.position_of(job.name, key) == list.find(key) }
  }
}
