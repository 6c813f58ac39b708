// Each job's record keys, in the order submitted. The rest of the program knows a record by its
// position in that order, so its work doesn't grow with the number of keys.
import server/store

// A record's place in its job, counted from 0.
pub type Position = Size

pub type RecordKey = Text where 1 <= it.size <= 256

data KeyIndexes { key: store.Index<(Text, Text)> }

KeyIndexes is store.Indexes<(Text, Int), RecordKey> {
  fn add_keys(edit self, place: (Text, Int), key: RecordKey) { @key.add_unique((place.0, key)) }
}

// A job has millions of keys, so they're kept on disk, by job and position.
pub type RecordKeys {
  rows: store.Table<(Text, Int), RecordKey, store.OnDisk, KeyIndexes> = store.Table(),
}

pub RecordKeys is store.Tables { may edit }

pub fn RecordKeys.new() -> RecordKeys { RecordKeys {} }

// `index` is where the key is in the list that was being added.
pub data DuplicateKey { index: Int }

pub fn RecordKeys.count(self, job: Str) -> Int { @rows.count_under(job) }

pub fn RecordKeys.position_of(self, job: Str, key: Str) -> Position? {
  ((_, position), _) = try @rows.find(it => it.key, (job, key))
  position
}

pub fn RecordKeys.at(self, job: Str, position: Position) -> RecordKey {
  @rows.get((job, position)) else panic("each record in the ledger has a key")
}

// Returns the keys from `start` up to, but not including, `end`.
pub fn RecordKeys.between(self, job: Str, start: Position, end: Position) -> List<RecordKey> {
  @rows.all().from((job, start)).before((job, end)).values()
}

// Adds keys after the job's last. A failure leaves some added, so it has to end the change.
pub fn RecordKeys.append(edit self, job: Str, keys: [RecordKey]) {
  start = @count(job)
  for index, key in keys {
    if @position_of(job, key) is not none { fail DuplicateKey { index } }
    @rows.insert((job, start + index), key)
  }
}

// Whether every key in `before` is still there, in the same place.
pub fn RecordKeys.extends(self, before: RecordKeys) -> Bool {
  @rows.all_old_rows(before.rows, _ => false)
}
