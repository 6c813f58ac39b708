// Each job's record keys, in the order submitted. The rest of the program knows a record by its
// position in that order, so its work doesn't grow with the number of keys.
import server/store

// A record's place in its job, counted from 0.
pub type Position = Size

pub type RecordKey = Text where 1 <= it.size <= 256

data KeyIndexes { key: store.Index<(Text, Text)> }

KeyIndexes is store.Indexes<(Text, Int), RecordKey> {
  fn add_keys(edit self, place: (Text, Int), key: RecordKey) { @key.add_unique((place.0, key)) }
}

// A job has millions of keys, so they're kept on disk, by job and position.
pub type RecordKeys {
  rows: store.Table<(Text, Int), RecordKey, store.OnDisk, KeyIndexes> = store.Table(),
}

pub RecordKeys is store.Tables { may edit }

pub fn RecordKeys.new() -> RecordKeys { RecordKeys {} }

// `index` is where the key is in the list that was being added.
pub data DuplicateKey { index: Int }

pub fn RecordKeys.count(self, job: Str) -> Int { @rows.count_under(job) }

pub fn RecordKeys.position_of(self, job: Str, key: Str) -> Position? {
  ((_, position), _) = try @rows.find(it => it.key, (job, key))
  position
}

pub fn RecordKeys.at(self, job: Str, position: Position) -> RecordKey {
  @rows.get((job, position)) else panic("each record in the ledger has a key")
}

// Returns the keys from `start` up to, but not including, `end`.
pub fn RecordKeys.between(self, job: Str, start: Position, end: Position) -> List<RecordKey> {
  claim if @has_no_gap() and start <= end <= @key_count(job) { @are_from(job, start, end, result) }

  walk = @rows.all().from((job, start)).before((job, end))
  spec rows = walk.rows_left()
  prove every position in start..end { rows.get((job, position)) == @key_at(job, position) }
  prove every other: Text, position: Int {
    if rows.get((other, position)) is not none { other == job and start <= position < end }
  }

  found = walk.to_list()
  spec places = found.map(row => row.0.1)
  prove every row in found {
    row.0.0 == job and start <= row.0.1 < end and @key_at(job, row.0.1) == row.1
  }

  prove every i in 1..found.size { found[i - 1].0 < found[i].0 }
  prove every i in 1..found.size { places[i - 1] < places[i] }
  prove every position in start..end {
    if @key_at(job, position) is not none { found.map(row => row.0).has((job, position)) }
  }

  prove every position in start..end {
    if @key_at(job, position) is not none { places.has(position) }
  }

  prove if @has_no_gap() and start <= end <= @key_count(job) {
    places.size == end - start and every i, place in places { place == start + i }
  } by {
    counts_up(places, start, end)
  }

  found.map(row => row.1)
}

// Adds keys after the job's last. A failure leaves some added, so it has to end the change.
pub fn RecordKeys.append(edit self, job: Str, keys: [RecordKey]) {
  claim if succeeds { @has_only_added(old self, job, keys) }

  // No key is in a job twice. The unique index also refuses any change that would break this.
  claim if succeeds and index_misses_nothing() and (old self).has_no_duplicate() {
    @has_no_duplicate()
  }

  start = @count(job)
  for index, key in keys {
    invariant @has_only_added(old self, job, keys[..index])
    invariant if index_misses_nothing() and (old self).has_no_duplicate() { @has_no_duplicate() }

    if @position_of(job, key) is not none { fail DuplicateKey { index } }
    @rows.insert((job, start + index), key)
  }
}

// Whether every key in `before` is still there, in the same place.
pub fn RecordKeys.extends(self, before: RecordKeys) -> Bool {
  @rows.all_old_rows(before.rows, _ => false)
}

pub spec fn RecordKeys.key_at(self, job: Str, position: Int) -> RecordKey? {
  @rows.row((job, position))
}

pub spec fn RecordKeys.key_count(self, job: Str) -> Int { @rows.count_in(:under(job)) }

// Whether each job has a key at every position from 0 up to its count, and at no other.
pub spec fn RecordKeys.has_no_gap(self) -> Bool {
  every job: Text, position: Int {
    (@key_at(job, position) is not none) == (0 <= position < @key_count(job))
  }
}

// Whether these are the keys `before` with `added` after a job's last, and nothing else changed.
pub spec fn RecordKeys.has_only_added(
  self,
  before: RecordKeys,
  job: Str,
  added: [RecordKey],
) -> Bool {
  start = before.key_count(job)
  every other: Text {
    @key_count(other) == before.key_count(other) + if other == job { added.size } else { 0 }
  }
    and every other: Text, position: Int {
      if other == job and start <= position < start + added.size {
        @key_at(other, position) == added[position - start]
          and before.key_at(other, position) is none
      } else {
        @key_at(other, position) == before.key_at(other, position)
      }
    }
}

// Whether the list is just the job's keys from `start` to `end`, in order.
pub spec fn RecordKeys.are_from(self, job: Str, start: Int, end: Int, keys: [RecordKey]) -> Bool {
  keys.size == end - start and every i, key in keys { @key_at(job, start + i) == key }
}

spec fn RecordKeys.has_no_duplicate(self) -> Bool {
  every job: Text, one: Int, other: Int {
    if @key_at(job, one) is some(key) and @key_at(job, other) == key { one == other }
  }
}

// Whether `position_of` has found every key that was there. A proof can't see into an index on
// disk, so it has to take the store's word for this.
spec fn index_misses_nothing() -> Bool {
  every RecordKeys.position_of(keys, job, key) returned found {
    found is not none or every position: Int { keys.key_at(job, position) != key }
  }
}

// A rising list that has just the numbers from `start` to `end` counts up through them.
proof fn counts_up(numbers: [Int], start: Int, end: Int) {
  require start <= end, every i in 1..numbers.size { numbers[i - 1] < numbers[i] }
  require every number in numbers { start <= number < end }
  require every number in start..end { numbers.has(number) }
  claim numbers.size == end - start and every i, number in numbers { number == start + i }

  all = range_list(start, end)
  prove every number in numbers { all[number - start] == number }
  prove every number in all { numbers.has(number) }
  same_members_sorted(numbers, all, (a, b) => a < b)
}
