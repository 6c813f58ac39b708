// Each job's record keys, in the order submitted. The rest of the program knows a record by its
// position in that order, so its work doesn't grow with the number of keys.
import server/store

// A record's place in its job, counted from 0.
pub type Position = Size

pub type RecordKey = Text where 1 <= it.size <= 256

data KeyIndexes { key: store.Index<(Text, Text)> }

KeyIndexes is store.Indexes<(Text, Int), RecordKey> {
  fn add_keys(edit self, place: (Text, Int), key: RecordKey) { @key.add_unique((place.0, key)) }
}

// A job has millions of keys, so they're kept on disk, by job and position.
pub type RecordKeys {
  rows: store.Table<(Text, Int), RecordKey, store.OnDisk, KeyIndexes> = store.Table(),
}

pub RecordKeys is store.Tables { may edit }

pub fn RecordKeys.new() -> RecordKeys { RecordKeys {} }

// `index` is where the key is in the list that was being added.
pub data DuplicateKey { index: Int }

pub fn RecordKeys.count(self, job: Str) -> Int { @rows.count_under(job) }

pub fn RecordKeys.position_of(self, job: Str, key: Str) -> Position? {
  ((_, position), _) = try @rows.find(it => it.key, (job, key))
  position
}

pub fn RecordKeys.at(self, job: Str, position: Position) -> RecordKey {
  @rows.get((job, position)) else panic("each record in the ledger has a key")
}

// Returns the keys from `start` up to, but not including, `end`.
pub fn RecordKeys.between(self, job: Str, start: Position, end: Position) -> List<RecordKey> {
  @rows.all().from((job, start)).before((job, end)).values()
}

// Adds keys after the job's last. A failure leaves some added, so it has to end the change.
pub fn RecordKeys.append(edit self, job: Str, keys: [RecordKey]) {
  claim if succeeds { @has_only_added(old self, job, keys) }

  start = @count(job)
  for index, key in keys {
    invariant @has_only_added(old self, job, keys[..index])

    if @position_of(job, key) is not none { fail DuplicateKey { index } }
    @rows.insert((job, start + index), key)
  }
}

// Whether every key in `before` is still there, in the same place.
pub fn RecordKeys.extends(self, before: RecordKeys) -> Bool {
  @rows.all_old_rows(before.rows, _ => false)
}

pub spec fn RecordKeys.key_at(self, job: Str, position: Int) -> RecordKey? {
  @rows.row((job, position))
}

pub spec fn RecordKeys.key_count(self, job: Str) -> Int { @rows.count_in(:under(job)) }

// Whether each job has a key at every position from 0 up to its count, and at no other.
pub spec fn RecordKeys.has_no_gap(self) -> Bool {
  every job: Text, position: Int {
    (@key_at(job, position) is not none) == (0 <= position < @key_count(job))
  }
}

// Whether these are the keys `before` with `added` after a job's last, and nothing else changed.
pub spec fn RecordKeys.has_only_added(
  self,
  before: RecordKeys,
  job: Str,
  added: [RecordKey],
) -> Bool {
  start = before.key_count(job)
  every other: Text {
    @key_count(other) == before.key_count(other) + if other == job { added.size } else { 0 }
  }
    and every other: Text, position: Int {
      if other == job and start <= position < start + added.size {
        @key_at(other, position) == added[position - start]
          and before.key_at(other, position) is none
      } else {
        @key_at(other, position) == before.key_at(other, position)
      }
    }
}
